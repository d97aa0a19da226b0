import ./helpers { bought, on, outline, renewing }

test "a renewal can be stopped on its deadline, and is committed the day after" {
  yearly = renewing(:year, "2026-04-01", notice: 30)
  expect yearly.next_renewal(on("2027-03-02"))
    == Renewal { starts: on("2027-04-01"), deadline: on("2027-03-02") }
  expect outline(yearly.committed_passes(on("2027-03-02"))) == ["year 2026-04-01"]
  expect outline(yearly.committed_passes(on("2027-03-03")))
    == ["year 2026-04-01", "year 2027-04-01"]
  expect yearly.next_renewal(on("2027-03-03"))?.starts == on("2028-04-01")
}

test "notice that's longer than a term commits several terms ahead" {
  monthly = renewing(:month, "2027-01-31", notice: 60)
  expect outline(monthly.committed_passes(on("2027-02-01")))
    == ["month 2027-01-31", "month 2027-02-28", "month 2027-03-31"]
  expect outline(monthly.avoidable_passes(on("2027-02-01"), on("2027-06-30")))
    == ["month 2027-04-30", "month 2027-05-31"]
}

test "a purchase that starts in the future is committed already" {
  expect renewing(:year, "2099-12-31").committed_count(on("2027-01-01")) == 1
  block = bought(:month, "2027-01-01", count: 6)
  expect block.committed_count(on("2027-01-01")) == 6
  expect block.next_renewal(on("2027-01-01")) is none
  expect block.avoidable_passes(on("2027-01-01"), on("2030-01-01")).is_empty()
}

test "the oldest subscription with the longest notice can still be counted" {
  expect renewing(:month, "2000-01-01", notice: 365).committed_count(on("2099-12-31")) == 1212
}

test "canceling keeps what's committed, and nothing is added later" (
  purchase: Purchase,
  today: LogDay,
  later: LogDay,
) {
  expect purchase.canceled(today).committed_passes(later) == purchase.committed_passes(today)
}
