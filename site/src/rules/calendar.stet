// Days, and the lengths of time that a seat is sold for.
import time

// Days are counted from January 1, 1970, so that they can be compared and subtracted. The upper
// limit leaves room for a term to end before the calendar does.
pub type Day = Int where 0 <= it <= 1_000_000

pub const first_log_day = 10_957
pub const last_log_day = 47_481

// A day that can be entered in the log. The limits turn away a mistyped year, from which a
// subscription would otherwise have renewed for centuries.
pub type LogDay = Int where first_log_day <= it <= last_log_day, "must be in the years 2000 to 2099"

pub table Term | title: Str | noun: Str {
  day          | "Day pass" | "day"
  month        | "Monthly"  | "month"
  year         | "Yearly"   | "year"
}

pub fn date_of(day: time.DayNumber) -> time.Date { time.Date.from_day_number(day) }

pub fn monday_of(day: Day) -> Day {
  claim day - 7 < result <= day and date_of(result).weekday() == 1

  // Day 0 was a Thursday.
  day - (day + 3).floor_mod(7)
}

// Months follow the calendar, so a month from January 31 is the last day of February.
fn months_after(start: Day, months: Int) -> time.Date {
  date_of(start).plus_months(months) else panic("the calendar ends with the year 9999")
}

// `end` has the same day of the month as `start`, or is the last day of a month that's too short.
spec fn are_months_apart(start: Int, end: Int, months: Int) -> Bool {
  (from, to) = (time.date_of_epoch_day(start), time.date_of_epoch_day(end))
  12 * (to.year - from.year) + to.month - from.month == months
    and to.day == min(from.day, time.month_length(to.year, to.month))
}

// By the calendar, it's `count` of these terms from `start` to `end`.
pub spec fn Term.spans(self, start: Int, end: Int, count: Int) -> Bool {
  match self {
    :day => end == start + count
    :month => are_months_apart(start, end, count)
    :year => are_months_apart(start, end, 12 * count)
  }
}

// The first day that `count` terms in a row don't cover, if they begin on `start`.
pub fn Term.after(self, start: Day, count: Size = 1) -> time.DayNumber {
  claim @spans(start, result, count)

  match self {
    :day => start + count
    :month => months_after(start, count).day_number()
    :year => months_after(start, 12 * count).day_number()
  }
}

// The first day that one term doesn't cover.
pub fn Term.end_from(self, start: Day) -> time.DayNumber {
  claim never panics
  claim start < result <= start + 366
  claim @spans(start, result, 1)

  @after(start)
}

// A pass that's bought later never runs out sooner, even at the end of a month.
pub proof fn later_ends_later(term: Term, early: Day, late: Day) {
  require early <= late

  claim term.end_from(early) <= term.end_from(late)
}
