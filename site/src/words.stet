// How amounts and dates are written on the page.
import locale
import time
import ./rules/calendar { Term, date_of }
import ./rules/log { Conflict }
import ./rules/notes { Circumstance, every_weekday }
import ./rules/passes { Pass }
import ./rules/pauses { Pause }
import ./state

fn currency() -> Text { state.log.currency.name.upper_ascii() }

// Cents are left off a whole amount.
pub fn money(cents: Int) -> Text {
  locale.money(F64(cents) / 100.0, currency(), decimals: if cents % 100 == 0 { 0 } else { 2 })
}

pub fn short_money(cents: Int) -> Text {
  locale.money(F64(cents) / 100.0, currency(), compact: true)
}

pub fn date(day: Int) -> Text { locale.date(date_of(day)) }

pub fn short_date(day: Int) -> Text { locale.date(date_of(day), :month_and_day) }

// An axis names the year in place of January.
pub fn month_label(first: time.Date) -> Text {
  if first.month == 1 { "{first.year}" } else { locale.month_name(first.month, short: true) }
}

pub fn days(count: Int) -> Text { count.with_noun("day", "days") }

// How long there is until a deadline.
pub fn time_left(deadline: Int) -> Text {
  match deadline - state.today {
    0 => "Today"
    1 => "Tomorrow"
    else => "In {days(deadline - state.today)}"
  }
}

// What a plan is made of, as in "1 year and 3 day passes".
pub fn mix(plan: [Pass]) -> Text {
  kinds = [
    (Term.year, "year", "years"),
    (:month, "month", "months"),
    (:day, "day pass", "day passes"),
  ]
  parts = kinds.filter_map(((term, one, many)) => {
    count = plan.count(pass => pass.term == term)
    if count > 0 { count.with_noun(one, many) } else { none }
  })

  if parts.is_empty() { "Nothing" } else { locale.list(parts) }
}

pub fn note_line(says: Circumstance) -> Text {
  match says {
    :away(span) => "Away from {date(span.first)} to {date(span.last)}"
    :project(span, weekdays) => {
      names =
        every_weekday.filter(it => weekdays.has(it)).map(it => locale.weekday_name(it, short: true))
      "Project from {date(span.first)} to {date(span.last)}, on {locale.list(names)}"
    }
    :leaving(last_day) => "Leaving, with a last working day of {date(last_day)}"
  }
}

pub fn pause_line(counted: [Pass], pause: Pause) -> Text {
  "This leave takes in {mix(counted)} of their seat, from {date(pause.from)}. Pausing could save "
    + "{money(pause.saving)}, which isn't on top of any saving in the advice."
}

pub fn rest_line(overspent: Int, from_owed: Int) -> Text {
  "As bought is {money(overspent + from_owed)} more than the cheapest plan. Of that, "
    + "{money(overspent)} is overspent, and the other {money(from_owed)} comes from what's owed."
}

// Why a form can't be saved, where `noun` is what it's about.
pub fn conflict_line(noun: Str, conflict: Conflict) -> Text {
  match conflict {
    :changed => "This {noun} has changed since you opened it, so it can't be saved. "
      + "Close the form, and open it again."
    :gone => "This {noun} is no longer in the log, so it can't be saved."
  }
}
