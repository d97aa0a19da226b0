import time
import ./calendar { Day, LogDay, Term }
import ./forecast { Pace, pace_of }
import ./notes { Circumstance, Note, Span, Weekday }
import ./passes { Pass, Prices }
import ./people { Person }
import ./purchases { Notice, Purchase, TermCount }
import ./trend { Trend, trend_of }
import ./weeks { weeks_of }

// A month is worth seven days and a bit, and a year is worth eight months.
pub const prices = Prices { day: 40_00, month: 300_00, year: 2400_00 }

pub fn on(date: Str) -> Day {
  (time.Date.parse(date) else panic("{date} isn't a date")).day_number()
}

pub fn days_from(first: Str, count: Size, step: Size = 1) -> List<Day> {
  List.filled_by(count, i => on(first) + i * step)
}

pub fn outline(plan: [Pass]) -> List<Text> {
  plan.map(pass => "{pass.term.name} {time.Date.from_day_number(pass.start)}")
}

pub fn renewing(term: Term, start: Str, notice: Notice = 1) -> Purchase {
  Purchase { id: 0, term, start: on(start), price: prices.for_term(term), run: :renewing(notice) }
}

pub fn bought(term: Term, start: Str, count: TermCount = 1) -> Purchase {
  Purchase { id: 0, term, start: on(start), price: prices.for_term(term), run: :fixed(count) }
}

pub fn day_passes_for(days: [Day]) -> List<Purchase> {
  days.map(day => bought(:day, "{time.Date.from_day_number(day)}"))
}

pub fn person(since: Str, days: [Day], purchases: List<Purchase> = []) -> Person {
  Person {
    id: 0,
    name: "Ann",
    since: on(since),
    days: Set.of(days.map(day => LogDay(day))),
    purchases,
  }
}

// The first `per_week` weekdays of each week, starting on a Monday.
pub fn weekly(monday: Str, weeks: Size, per_week: Size) -> List<Day> {
  days_from(monday, weeks, step: 7).flat_map(start => List.filled_by(per_week, i => Day(start + i)))
}

pub fn away(first: Str, last: Str) -> Circumstance {
  :away(Span { first: on(first), last: on(last) })
}

pub fn project(first: Str, last: Str, weekdays: List<Weekday> = [1, 2, 3, 4, 5]) -> Circumstance {
  :project(Span { first: on(first), last: on(last) }, weekdays)
}

pub fn leaving(last_day: Str) -> Circumstance { :leaving(on(last_day)) }

pub fn noted(was: Person, notes: [Circumstance]) -> Person {
  Person { ..was, notes: List.filled_by(notes.size, id => Note { id, says: notes[id] }) }
}

pub fn trend_on(ann: Person, today: LogDay) -> Trend { trend_of(weeks_of(ann, today)) }

pub fn pace_on(ann: Person, today: LogDay) -> Pace {
  pace_of(weeks_of(ann, today), trend_on(ann, today).direction, ann.notes)
}
