import ./helpers { days_from, on, outline, prices }
import ./passes { cost_of, is_covered }

const shop = Shop { prices }

test "no use needs no passes" { expect shop.cheapest_plan([]).is_empty() }

test "seven days are cheaper by the day, and eight by the month" {
  expect cost_of(shop.cheapest_plan(days_from("2026-03-02", 7))) == 280_00
  expect outline(shop.cheapest_plan(days_from("2026-03-02", 8))) == ["month 2026-03-02"]
}

test "a month waits for the busy spell, whatever order the days come in" {
  days = days_from("2026-03-25", 20) + [on("2026-03-01")]
  expect outline(shop.cheapest_plan(days)) == ["day 2026-03-01", "month 2026-03-25"]
}

test "steady use is cheapest by the year, and a tie goes to the shorter pass first" {
  days = days_from("2026-01-05", 184, step: 2)
  expect outline(shop.cheapest_plan(days)) == ["day 2026-01-05", "year 2026-01-07"]
}

test "a bargain that's held is used, and a dear pass is not" {
  month = prices.pass(:month, on("2026-03-01"))
  days = days_from("2026-03-10", 3)
  bargain = Pass { ..month, cost: 100_00 }
  expect Shop { prices, held: [bargain] }.cheapest_plan(days) == [bargain]
  expect cost_of(Shop { prices, held: [month] }.cheapest_plan(days)) == 120_00
}

type Offset = Int where 0 <= it <= 400
type SmallPrice = Int where 0 <= it <= 12

// Tries every way to buy passes that start on the first day left, or up to two days before it.
fn least_by_trying_all(days: [Day], list: Prices) -> Int {
  first = days.min() else return 0
  var least = Int.max_value()
  for term in Term.all {
    for start in first - 2..=first {
      pass = list.pass(term, start)
      if not pass.covers(first) { continue }
      rest = least_by_trying_all(days.filter(day => not pass.covers(day)), list)
      least = min(least, pass.cost + rest)
    }
  }

  least
}

test "the cheapest plan costs what trying every plan finds" (
  offsets: [Offset; 5],
  day: SmallPrice,
  month: SmallPrice,
  year: SmallPrice,
) {
  list = Prices { day, month, year }
  days: List<Day> = offsets.map(offset => on("2028-01-29") + offset)
  plan = Shop { prices: list }.cheapest_plan(days)
  expect days.all(used => is_covered(used, plan))
  expect cost_of(plan) == least_by_trying_all(days, list)
}
