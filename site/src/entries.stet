// What people type into the forms, and how it becomes the log's own values.
import time
import unicode
import ./rules/calendar { LogDay, first_log_day }
import ./rules/passes { Cents }
import ./rules/people { Name }

pub type Amount = Decimal(2) where 0 <= it <= 1_000_000, "Enter an amount from 0 to 1,000,000."

pub fn amount_of(cents: Cents) -> Amount { Amount.units(cents) }

pub fn log_day(date: time.Date?) -> LogDay? { LogDay.of((try date).day_number()) }

// A date on which something has already happened.
pub fn day_up_to(date: time.Date?, today: LogDay) -> LogDay? {
  claim (result is none) != (date is some(given) and first_log_day <= given.day_number() <= today)
  claim if result is some(day) { date?.day_number() == Int(day) }

  day = try log_day(date)
  if day <= today { day } else { none }
}

pub fn name_in(typed: Str) -> Name? { Name.of(unicode.trim(typed)) }
