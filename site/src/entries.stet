// What people type into the forms, and how it becomes the log's own values.
import time
import unicode
import ./rules/calendar { LogDay }
import ./rules/passes { Cents }
import ./rules/people { Name }

pub type Amount = Decimal(2) where 0 <= it <= 1_000_000, "Enter an amount from 0 to 1,000,000."

pub fn amount_of(cents: Cents) -> Amount { Amount.units(cents) }

pub fn log_day(date: time.Date?) -> LogDay? { LogDay.of((try date).day_number()) }

pub fn name_in(typed: Str) -> Name? { Name.of(unicode.trim(typed)) }
