import ./calendar { Term, date_of }
import ./helpers { away, bought, noted, on, outline, person, renewing }
import ./notes { Circumstance, Span }
import ./purchases { Purchase, Run }

const today: LogDay = on("2027-03-01")
const monthly = renewing(:month, "2026-04-20")
const summer = away("2027-06-20", "2027-09-19")

fn list_for(
  purchases: List<Purchase>,
  notes: [Circumstance],
  day: LogDay = today,
) -> List<ListedNote> {
  listed_notes(noted(person("2026-04-20", [], purchases), notes), day)
}

fn savings(listed: [ListedNote]) -> List<Int?> { listed.map(it => it.pause()?.saving) }

test "a month counts up to its deadline, and not once it's committed" {
  (day, pause) = each(
    ("2027-06-19", some(Pause { from: on("2027-06-20"), saving: 900_00 })),
    ("2027-06-20", Pause { from: on("2027-07-20"), saving: 600_00 }),
    ("2027-08-19", Pause { from: on("2027-08-20"), saving: 300_00 }),
    ("2027-08-20", none),
    ("2028-01-01", none),
  )
  expect list_for([monthly], [summer], day: on(day))[0].pause() == pause
}

test "long notice commits months that haven't begun" {
  slow_to_stop = renewing(:month, "2026-04-20", notice: 120)
  expect outline(list_for([slow_to_stop], [summer])[0].counted)
    == ["month 2027-07-20", "month 2027-08-20"]
}

test "what was bought outright doesn't count, and nor does a subscription's first month" {
  outright = [bought(:month, "2027-06-20", count: 3), bought(:day, "2027-07-01", count: 5)]
  expect list_for(outright, [summer])[0].counted.is_empty()
  expect outline(list_for([renewing(:month, "2027-06-20")], [summer])[0].counted)
    == ["month 2027-07-20", "month 2027-08-20"]
}

test "two subscriptions that are alike both count, and two notes that are alike count once" {
  expect savings(list_for([monthly, monthly], [summer, summer])) == [1800_00, none]
}

test "a month counts under the note that's listed first, whichever was added first" {
  expect savings(list_for([monthly], [away("2027-07-20", "2027-10-19"), summer]))
    == [900_00, 300_00]
}

test "a month that the first note only overlaps counts under the second" {
  expect savings(list_for([monthly], [away("2027-06-01", "2027-07-01"), summer])) == [none, 900_00]
}

test "a free seat saves nothing by itself, but its months count beside another's" {
  free = Purchase { ..renewing(:month, "2026-04-01"), price: 0 }
  leave = away("2027-06-01", "2027-07-19")
  expect list_for([free], [leave])[0].pause() is none
  both = list_for([monthly, free], [leave])[0]
  expect both.counted.size == 2 and both.pause() == Pause { from: on("2027-06-01"), saving: 300_00 }
}

test "the longest leave and the dearest seat can be worked out, at either end of the century" {
  dear = Purchase { ..renewing(:month, "2000-01-01"), price: 1_000_000_00 }
  century = away("2000-01-01", "2099-12-31")
  expect savings(list_for([dear], [century], day: on("2000-01-01"))) == [1199 * 1_000_000_00]
  expect savings(list_for([dear], [century], day: on("2099-12-31"))) == [none]
}

test "any person's notes can be listed, on any day" (someone: Person, day: LogDay) {
  listed = listed_notes(someone, day)
  expect listed.map(it => it.note) == by_date(someone.notes)
  expect savings(listed).all(saving => saving != 0)
}

// The drawn dates are within a few years of today, so that seats and notes often overlap.
type Offset = Int where -400 <= it <= 400
type Length = Int where 0 <= it <= 800
type Price = Int where 0 <= it <= 3
type SeatKind = renewing_month | renewing_year | months | years | day_passes
data Seat { kind: SeatKind, start: Offset, price: Price, number: Int where 1 <= it <= 90 }
data Stretch { is_leave: Bool, start: Offset, length: Length }
type Seats = List<Seat> where it.size <= 4
type Stretches = List<Stretch> where it.size <= 5

fn Seat.purchase(self) -> Purchase {
  (term, run) = match @kind {
    :renewing_month => (Term.month, Run.renewing(@number))
    :renewing_year => (:year, :renewing(@number))
    :months => (:month, :fixed(@number))
    :years => (:year, :fixed(@number))
    :day_passes => (:day, :fixed(@number))
  }

  Purchase { id: 0, term, start: today + @start, price: @price * 100_00, run }
}

fn Stretch.says(self) -> Circumstance {
  span = Span { first: today + @start, last: today + @start + @length }
  if @is_leave { :away(span) } else { :project(span, [1]) }
}

// Goes through each subscription a term at a time, and gives each term to the first note that has
// every one of its days. No drawn note reaches as far as a sixtieth term.
fn model(purchases: [Purchase], listed: [Note]) -> List<List<Pass>> {
  var counted = listed.map(_ => List<Pass>())
  for purchase in purchases {
    :renewing(notice) = purchase.run else continue
    months = if purchase.term == :year { 12 } else { 1 }
    starts = List.filled_by(61, number => {
      (date_of(purchase.start).plus_months(number * months) else panic("too late")).day_number()
    })

    for number in 1..60 {
      (start, end) = (starts[number], starts[number + 1])
      if start - notice < today { continue }
      days = List.filled_by(end - start, i => start + i)
      at = listed.find_where(
        note => note.says is :away(span) and days.all(day => span.first <= day <= span.last)
      ) else continue
      counted[at].push(Pass { term: purchase.term, start, end, cost: purchase.price })
    }
  }

  counted
}

test "what counts under each note agrees with a plain model" (seats: Seats, stretches: Stretches) {
  purchases = seats.map(seat => seat.purchase())
  listed = list_for(purchases, stretches.map(stretch => stretch.says()))
  expect listed.map(it => it.counted) == model(purchases, listed.map(it => it.note))
}
