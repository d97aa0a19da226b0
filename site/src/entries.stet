// What people type into the forms, and how it becomes the log's own values.
import time
import ./rules/calendar { LogDay }
import ./rules/passes { Cents }

pub type Amount = Decimal(2) where 0 <= it <= 1_000_000, "Enter an amount from 0 to 1,000,000."

pub fn amount_of(cents: Cents) -> Amount { Amount.units(cents) }

pub fn log_day(date: time.Date?) -> LogDay? { LogDay.of((try date).day_number()) }
