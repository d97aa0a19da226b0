import ./helpers { bought, days_from, on, outline, person, prices, renewing }
import ./purchases { Purchase }

test "three months bought for one busy month and two stray days" {
  days = days_from("2026-01-05", 10) + [on("2026-02-20"), on("2026-03-20")]
  ann = person("2026-01-01", days, [bought(:month, "2026-01-01", count: 3)])
  found = review(ann, prices, on("2026-06-01"))
  expect cost_of(found.spent) == 900_00 and found.owed.is_empty() and found.committed == 0
  expect outline(found.cheapest) == ["month 2026-01-01", "day 2026-02-20", "day 2026-03-20"]
  expect found.overspent() == 520_00

  // A month from February 20 runs out the day before March 20, so it takes three.
  expect found.simple_plans.map(plan => cost_of(plan.passes)) == [480_00, 900_00, 2400_00]
}

test "a discount that beats the price list is no overspending" {
  deal = Purchase { ..bought(:month, "2026-01-01"), price: 50_00 }
  found =
    review(person("2026-01-01", days_from("2026-01-05", 10), [deal]), prices, on("2026-06-01"))
  expect cost_of(found.cheapest) == 50_00 and found.overspent() == 0
}

test "the rest of a running year is committed, and isn't called overspent" {
  // March 14 is the 73rd day, so a fifth of the year has gone.
  ann = person("2026-01-01", [on("2026-01-05")], [renewing(:year, "2026-01-01")])
  found = review(ann, prices, on("2026-03-14"))
  expect cost_of(found.spent) == 480_00 and found.committed == 1920_00
  expect found.overspent() == 440_00
}

test "a renewal that's past its deadline is committed in full" {
  ann = person("2026-01-01", [], [renewing(:year, "2026-01-01", notice: 30)])
  found = review(ann, prices, on("2026-12-31"))
  expect found.overspent() == 2400_00 and found.committed == 2400_00
}

test "what was paid for the time before the log began isn't judged" {
  ann = person("2026-10-20", [], [bought(:year, "2025-01-01", count: 2)])
  expect review(ann, prices, on("2027-02-01")).overspent() == 480_00
}

test "days with no purchase are owed at their cheapest, and aren't overspent" {
  found = review(person("2026-01-01", days_from("2026-01-05", 10)), prices, on("2026-06-01"))
  expect found.uncovered_days.size == 10 and outline(found.owed) == ["month 2026-01-05"]
  expect found.overspent() == 0
}

test "ticks from before the log began, or after today, are covered too" {
  ann = person("2026-03-01", [on("2026-01-05"), on("2099-12-31")])
  found = review(ann, prices, on("2026-06-01"))
  expect outline(found.cheapest) == ["day 2026-01-05", "day 2099-12-31"]
}

test "a committed term covers a tick that's dated after today, and none of it is spent yet" {
  ann = person("2026-03-01", [on("2026-07-06")], [bought(:month, "2026-07-01")])
  found = review(ann, prices, on("2026-06-01"))
  expect found.uncovered_days.is_empty() and outline(found.cheapest) == ["month 2026-07-01"]
  expect cost_of(found.as_bought) == 0 and found.committed == 300_00
}

test "a person with nothing logged has nothing to pay" {
  found = review(person("2027-01-01", []), prices, on("2026-06-01"))
  expect found.as_bought.is_empty() and found.cheapest.is_empty() and found.committed == 0
}
