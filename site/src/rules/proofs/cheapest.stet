// Why the plan that the search finds is the cheapest.
part of cheapest

spec fn is_in_order(days: [Day]) -> Bool {
  every late in 0..days.size {
    every early in 0..late { days[early] <= days[late] }
  }
}

// The step covers the day at `at`, skips only days that it covers, and has the right total.
spec fn is_sound(shop: Shop, days: [Day], steps: [Step], at: Size, step: Step) -> Bool {
  at < step.next <= days.size
    and shop.sells(step.pass)
    and (every covered in at..step.next { step.pass.covers(days[covered]) })
    and step.total == step.pass.cost + total_from(steps, step.next)
}

// No offer for the day at `at` leads to less than `total`.
spec fn is_least(shop: Shop, days: [Day], steps: [Step], at: Size, total: Int) -> Bool {
  at < days.size and every pass: Pass {
    if is_offer(shop, pass, days[at]) {
      first_from(days, pass.end) > at
        and total <= pass.cost + total_from(steps, first_from(days, pass.end))
    }
  }
}

spec fn is_offer(shop: Shop, pass: Pass, day: Day) -> Bool {
  pass.covers(day) and shop.sells(pass) and (shop.held.has(pass) or pass.start == day)
}

spec fn is_best_step(shop: Shop, days: [Day], steps: [Step], at: Size) -> Bool {
  at < steps.size
    and is_sound(shop, days, steps, at, steps[at])
    and is_least(shop, days, steps, at, steps[at].total)
}

// Some pass of the other plan covers the day at `at`. The search tried one that costs the same and
// lasts at least as long, and the rest of the other plan has to cover the days after that.
proof fn nothing_is_cheaper(shop: Shop, days: [Day], steps: [Step], at: Size, other: [Pass]) {
  require is_in_order(days) and at <= days.size == steps.size
  require every i in 0..days.size { is_best_step(shop, days, steps, i) }
  require shop.sells_all(other)
  require every i in at..days.size {
    any pass in other { pass.covers(days[i]) }
  }

  decreases days.size - at

  claim total_from(steps, at) <= exact_cost(other)

  if at == days.size { return }
  position = other.find_where(pass => pass.covers(days[at])) else return
  theirs = other[position]
  ours = if shop.held.has(theirs) { theirs } else { shop.prices.pass(theirs.term, days[at]) }

  // Ours starts no earlier than theirs, so it ends no earlier.
  calendar.later_ends_later(theirs.term, theirs.start, days[at])
  prove is_offer(shop, ours, days[at]) and theirs.end <= ours.end and theirs.cost == ours.cost
  nothing_is_cheaper(shop, days, steps, first_from(days, ours.end), other.without(position))
}
