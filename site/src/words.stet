// How amounts and dates are written on the page.
import locale
import time
import ./rules/calendar { date_of }
import ./state

// Cents are left off a whole amount.
pub fn money(cents: Int) -> Text {
  currency = state.log.currency.name.upper_ascii()
  locale.money(F64(cents) / 100.0, currency, decimals: if cents % 100 == 0 { 0 } else { 2 })
}

pub fn date(day: Int) -> Text { locale.date(date_of(day)) }

pub fn short_date(day: Int) -> Text { locale.date(date_of(day), :month_and_day) }

// An axis names the year in place of January.
pub fn month_label(first: time.Date) -> Text {
  if first.month == 1 { "{first.year}" } else { locale.month_name(first.month, short: true) }
}
