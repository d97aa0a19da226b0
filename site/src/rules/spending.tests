import ./helpers { bought, day_passes_for, on, person, prices }
import ./hindsight { review }
import ./passes { Prices, cost_of }
import ./purchases { Purchase }

test "a month is spread over its days, and a day pass falls on its own" {
  ann = person("2026-04-01", [on("2026-04-02")], [bought(:month, "2026-04-01")])
  points = running_totals([review(ann, prices, on("2026-04-05"))])
  expect points.map(point => point.as_bought) == [0, 10_00, 20_00, 30_00, 40_00, 50_00]
  expect points.map(point => point.cheapest) == [0, 0, 40_00, 40_00, 40_00, 40_00]
}

test "a firm with nobody in it has no points" { expect running_totals([]).is_empty() }

type Offset = Int where -900 <= it <= 60

test "the lines rise from zero to the totals" (
  used: [Offset],
  purchases: [(Offset, Purchase)],
  list: Prices,
) {
  today = on("2027-03-01")
  days: List<Day> = used.map(offset => today + offset)
  moved = purchases.map(((offset, purchase)) => Purchase { ..purchase, start: today + offset })
  found = review(person("2026-06-01", days, moved), list, today)
  points = running_totals([found])
  expect points.size <= most_steps + 1 and (points[0].as_bought, points[0].cheapest) == (0, 0)
  expect points.last()?.as_bought == cost_of(found.as_bought)
  expect points.last()?.cheapest == cost_of(found.cheapest)
  expect points.last()?.overspent == found.overspent()
    and points.last()?.from_owed() == found.from_owed()
  for i in 1..points.size {
    expect points[i - 1].day < points[i].day and points[i - 1].as_bought <= points[i].as_bought
  }
}

// Days are close enough together for a month to beat day passes.
type Recent = Int where -45 <= it <= 10

test "a tick with nothing bought changes what's overspent on no day of the chart" (
  paid: [Recent],
  unpaid: [Recent],
  month_price: u16,
) {
  today = on("2027-03-01")
  (paid_days, later) = (paid.map(it => Day(today + it)), unpaid.map(it => Day(today + it)))
  list = Prices { ..prices, month: month_price }
  charts = [paid_days, paid_days + later].map(days => {
    ann = person("2027-01-15", days, day_passes_for(paid_days))
    running_totals([review(ann, list, today)])
  })

  expect charts[0].map(point => point.overspent) == charts[1].map(point => point.overspent)
  expect charts[0].all(point => point.from_owed() == 0)
}
