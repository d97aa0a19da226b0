// How amounts and dates are written on the page.
import locale
import ./rules/calendar { date_of }
import ./state

// Cents are left off a whole amount.
pub fn money(cents: Int) -> Text {
  currency = state.log.currency.name.upper_ascii()
  locale.money(F64(cents) / 100.0, currency, decimals: if cents % 100 == 0 { 0 } else { 2 })
}

pub fn date(day: Int) -> Text { locale.date(date_of(day)) }
