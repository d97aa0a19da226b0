import ./calendar { date_of }
import ./helpers { away, bought, noted, on, outline, pace_on, person, prices, renewing, weekly }
import ./notes { Circumstance }

fn advice_on_monday(ann: Person) -> List<Advice> {
  today = on("2027-03-01")
  advise(ann, pace_on(ann, today), prices, today)
}

// The advice on Monday, March 1, 2027, for someone whose log began 24 weeks before.
fn advice_for(
  days: [Day],
  purchases: List<Purchase>,
  notes: List<Circumstance> = [],
) -> List<Advice> {
  ann = noted(person("2026-09-14", days, purchases), notes)
  advice_on_monday(ann)
}

fn verdicts(per_week: Size, purchases: List<Purchase>) -> List<(Verdict, Int)> {
  advice_for(weekly("2026-09-14", 24, per_week), purchases).map(it => (it.verdict, it.saving()))
}

test "a yearly seat is kept, swapped for day passes or dropped, by how much it's used" {
  yearly = renewing(:year, "2026-04-01", notice: 30)
  expect verdicts(5, [yearly]) == [(:keep, 0)]
  expect verdicts(0, [yearly]) == [(:drop, 2400_00)]

  // There are 52 Mondays in the year from April 1, 2027.
  expect verdicts(1, [yearly]) == [(:go_daily, 2400_00 - 52 * 40_00)]
}

test "a monthly seat in daily use should be yearly" {
  expect verdicts(5, [renewing(:month, "2026-09-14")]) == [(:go_yearly, 1200_00)]
}

test "use that comes in bursts gets a month for each" {
  days = weekly("2026-10-05", 3, 5) + weekly("2027-01-04", 3, 5)
  expect advice_for(days, [renewing(:year, "2026-04-01")]).map(it => it.verdict) == [:go_mixed]
}

test "once a deadline has gone, only the renewal after that can be saved" {
  [advice] = advice_for([], [renewing(:year, "2026-03-15", notice: 30)]) else panic("one is due")
  expect outline(advice.as_before) == ["year 2028-03-15"] and advice.saving() == 2400_00
}

test "a fixed purchase has no deadline and nothing to save" {
  expect verdicts(0, [bought(:year, "2027-02-01", count: 3)]).is_empty()
}

test "when nothing renews, the next purchase is planned from where the cover ends" {
  purchases = [bought(:month, "2027-02-10", count: 2)]
  [advice] = advice_for(weekly("2026-09-14", 24, 5), purchases) else panic("the use goes on")
  expect advice.habit == :lapsing(on("2027-04-10")) and advice.saving() == 0
  expect outline(advice.instead) == ["year 2027-04-12"]
}

test "a change has to save a twentieth" {
  yearly = renewing(:year, "2026-04-01")
  expect verdicts(1, [Purchase { ..yearly, price: 2189_00 }]) == [(:keep, 0)]
  expect verdicts(1, [Purchase { ..yearly, price: 2190_00 }]) == [(:go_daily, 110_00)]
}

test "of two seats for one person, only one is dropped" {
  yearly = renewing(:year, "2026-09-14")
  expect verdicts(5, [renewing(:month, "2026-09-14"), yearly]) == [(:keep, 0), (:drop, 3600_00)]
  expect verdicts(5, [yearly, yearly]) == [(:keep, 0), (:drop, 2400_00)]
}

test "of two seats of one kind, the dearer is dropped" {
  yearly = renewing(:year, "2026-09-14")
  expect verdicts(5, [yearly, Purchase { ..yearly, price: 2000_00 }])
    == [(:keep, 0), (:drop, 2400_00)]
}

test "of two years that renew six months apart, one is kept and the other dropped" {
  expect verdicts(5, [renewing(:year, "2026-04-01"), renewing(:year, "2026-10-01")])
    == [(:keep, 0), (:drop, 2400_00)]
}

test "a monthly seat that's cheaper than a year is the one that's kept" {
  bargain = Purchase { ..renewing(:month, "2026-09-14"), price: 100_00 }
  expect verdicts(5, [renewing(:year, "2026-10-01"), bargain]) == [(:keep, 0), (:drop, 2400_00)]
}

test "someone is on day passes if one came last, and the repeated weeks had no month" {
  expect verdicts(2, [bought(:day, "2027-02-22"), bought(:month, "2026-08-01")])
    == [(:go_yearly, 1800_00)]
  expect verdicts(2, [bought(:day, "2027-02-22"), bought(:month, "2026-10-01")]) == [(:buy_next, 0)]
  expect verdicts(2, [bought(:month, "2026-08-01"), bought(:day, "2026-07-01")]) == [(:buy_next, 0)]
  expect verdicts(2, [bought(:month, "2027-01-04"), bought(:day, "2026-10-01")]) == [(:buy_next, 0)]
}

test "one day pass from long ago doesn't make a habit of them" {
  months = bought(:month, "2026-03-01", count: 12)
  expect verdicts(5, [months, bought(:day, "2026-03-05")]) == [(:buy_next, 0)]
}

test "a month or year from the first of the repeated weeks on rules out a saving on day passes" {
  // Steady use repeats 24 weeks, and growing use 6.
  (days, first_repeated) = each(
    (weekly("2026-09-14", 24, 3), on("2026-09-14")),
    (weekly("2027-01-04", 8, 3), on("2027-01-18")),
  )
  (term, last_day) = (each(Term.month, :year), first_repeated + each(-40, -1, 0, 1, 30, 200))
  start = date_of(last_day + 1).plus_months(if term == :year { -12 } else { -1 }) else panic("fits")
  all = advice_for(days, [bought(term, "{start}"), bought(:day, "2027-02-24")])
  expect all.map(it => it.verdict)
    == [if last_day < first_repeated { :go_yearly } else { :buy_next }]
}

test "a month in the weeks that are reached by skipping rules out a saving on day passes" {
  purchases = [bought(:month, "2026-08-01"), bought(:day, "2027-02-22")]
  (last_away, verdict) = each(("2027-01-17", Verdict.buy_next), ("2027-01-10", :go_yearly))

  // Two skipped weeks take the forecast back to August 31, which is the month's last day.
  ann = noted(person("2026-04-13", weekly("2026-04-13", 46, 2), purchases), [
    away("2027-01-04", last_away),
  ])
  all = advice_on_monday(ann)
  expect all.map(it => it.verdict) == [verdict]
}

test "someone on day passes is only told to change when it pays" {
  pass = bought(:day, "2027-02-22")
  expect verdicts(1, [pass]).is_empty()

  // There are 53 Tuesdays and 52 Mondays in the year from March 2, 2027.
  expect verdicts(2, [pass]) == [(:go_yearly, 105 * 40_00 - 2400_00)]
}

test "day passes that are bought already aren't a saving" {
  [advice] = advice_for(weekly("2026-09-14", 24, 2), [bought(:day, "2027-03-02", count: 7)])
    else panic("a year is still cheaper")
  expect advice.saving() == 103 * 40_00 - 2400_00
}

test "a new log gets its deadline, but no verdict" {
  ann = person("2027-02-22", [], [renewing(:year, "2026-04-01")])
  all = advice_on_monday(ann)
  expect all.map(it => (it.verdict, it.saving())) == [(:too_early, 0)]
}

type DaysAgo = Int where -400 <= it <= 1200

// This doesn't ask how a saving was worked out. It cancels everything, and sees what's left to pay.
test "no saving is more than canceling would take off the bills" (
  used: [DaysAgo],
  held: [(DaysAgo, Purchase)],
) {
  (today, much_later) = (on("2027-03-01"), on("2032-03-01"))
  purchases = held.map(((ago, purchase)) => Purchase { ..purchase, start: today - ago })
  for advice in advice_for(used.map(ago => Day(today - ago)), purchases) {
    :subscription(purchase, _) = advice.habit else continue
    (kept, canceled) =
      (purchase.committed_passes(much_later), purchase.canceled(today).committed_passes(much_later))
    expect advice.saving() <= cost_of(kept) - cost_of(canceled)
    expect advice.as_before.all(pass => kept.has(pass) and not canceled.has(pass))
    expect advice.needed.all(day => is_covered(day, advice.as_before))
  }
}

type Age = Int where 0 <= it <= 800
type Percent = Int where 10 <= it <= 200
type PerWeek = Int where 0 <= it <= 5

// A subscription that has begun, at some share of the list price.
data Seat { is_yearly: Bool, age: Age, price: Percent }

fn Seat.purchase(self) -> Purchase {
  listed = renewing(if @is_yearly { :year } else { :month }, "2027-03-01")
  Purchase { ..listed, start: listed.start - @age, price: listed.price * @price / 100 }
}

test "however many seats someone has, the advice pays for one, and drops no bargain" (
  per_week: PerWeek,
  seats: [Seat],
  leaves_in: Age?,
) {
  notes: List<Circumstance> = if leaves_in is some(count) {
    [:leaving(on("2027-03-01") + count)]
  } else {
    []
  }

  days = weekly("2026-09-14", 24, per_week)
  purchases = seats.map(seat => seat.purchase())
  all = advice_for(days, purchases, notes: notes)
  expect all.count(advice => advice.verdict != :drop) <= 1

  // A seat that would be worth keeping if the others were canceled isn't given up for more.
  still_to_pay = all.sum(advice => cost_of(advice.as_before) - advice.saving())
  for at, purchase in purchases {
    var with_one = purchases.map(it => it.canceled(on("2027-03-01")))
    with_one[at] = purchase
    alone = advice_for(days, with_one, notes: notes)[0]
    if alone.verdict == :keep { expect still_to_pay <= cost_of(alone.as_before) }
  }
}
