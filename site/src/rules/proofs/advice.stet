// Why following all the advice leaves no expected day without a pass.
part of advice

// Advice may lean on `cover`, as long as each pass there is paid for or is advised.
proof fn advised_cover_will_do(
  advice: Advice,
  all: [Advice],
  trend: Trend,
  paid: [Pass],
  cover: [Pass],
  today: LogDay,
) {
  require advice.leans_on(trend, cover, today) and covers_all(cover, advice.needed)
  require every pass in cover {
    paid.has(pass) or any other in all { other.advised().has(pass) }
  }

  claim advice.strands_nobody(all, trend, paid, today)
}
