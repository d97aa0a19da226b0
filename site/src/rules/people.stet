// One person's side of the log: the days they used the program, what was bought, and any notes.
import ./calendar { Day, LogDay }
import ./notes { Notes, has_left }
import ./passes { Pass, exact_cost }
import ./purchases { Purchase }

pub type Name = Text where not it.is_empty(), "must not be empty"

// Their log begins on `since`, or with their first tick if that's earlier.
pub data Person {
  key id: Int,
  name: Name,
  since: LogDay,
  days: Set<LogDay> = Set(),
  purchases: List<Purchase> = [],
  notes: Notes = [],
}

// `end` is the first day that isn't in the period.
pub data Period { start: Day, end: Day } where start < end

pub fn Person.used_days(self) -> List<Day> {
  claim every day in @days { result.has(day) }
  claim every day in result {
    any logged in @days { logged == day }
  }

  // The page counts these, and takes the last for the latest.
  claim result.size == @days.size
  claim every at in 1..result.size { result[at - 1] < result[at] }

  @days.keys().sorted().map(day => Day(day))
}

// A leaver stays on a later week's sheet only for a tick, so that it can be taken back.
pub fn Person.is_on_sheet(self, monday: Day) -> Bool {
  claim result == (not has_left(@notes, monday) or any day in @days { monday <= day < monday + 7 })

  not has_left(@notes, monday) or @days.keys().any(day => monday <= day < monday + 7)
}

// The stretch whose money is judged. It reaches back to the first tick, and always ends with today.
pub fn Person.period(self, today: LogDay) -> Period {
  claim result.start <= today and result.end == today + 1
  claim every day in @days { result.start <= day }

  // It's no wider than it has to be, or money from outside the log would be judged.
  claim result.start <= @since
  claim result.start == @since or result.start == today or any day in @days { day == result.start }

  days = @days.keys() + [today]
  Period { start: min(@since, days.min() else today), end: today + 1 }
}

pub spec fn Person.total_paid(self, today: LogDay) -> Int {
  @purchases.sum(purchase => purchase.committed_count(today) * purchase.price)
}

// Every pass that has been paid for, or that will have to be.
pub fn Person.paid_passes(self, today: LogDay) -> List<Pass> {
  // It has every committed term of every purchase, and nothing else.
  claim every purchase in @purchases {
    every number in 0..purchase.committed_count(today) { result.has(purchase.pass(number)) }
  }

  claim every pass in result {
    any purchase in @purchases {
      any number in 0..purchase.committed_count(today) { pass == purchase.pass(number) }
    }
  }

  // Each is there once, so none is charged twice, even if two purchases are alike.
  claim result.size == @purchases.sum(purchase => purchase.committed_count(today))
  claim exact_cost(result) == @total_paid(today)

  @purchases.flat_map(purchase => purchase.committed_passes(today))
}

// This is `was` with that one purchase canceled on `day`, if it's theirs. What was committed by
// then is all still there.
pub spec fn Person.has_canceled(self, was: Person, id: Int, day: LogDay) -> Bool {
  identical(self, Person { ..was, purchases: @purchases })
    and @purchases == was.purchases.map(it => if it.id == id { it.canceled(day) } else { it })
    and @total_paid(day) == was.total_paid(day)
}

pub fn Person.cancel(edit self, id: Int, day: LogDay) {
  claim @has_canceled(old self, id, day)

  @purchases = @purchases.map(it => if it.id == id { it.canceled(day) } else { it })
}
