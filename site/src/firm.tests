// A firm that's small enough to work out by hand. In a page test, today is Monday, March 1, 2027.
// A day pass costs $40, a month $300 and a year $2,400.
import json
import test_tabs { BrowserTab, open_blank_tab }
import ./rules/calendar { Day, LogDay, date_of }
import ./rules/helpers { bought, on, prices, project, renewing, weekly }
import ./rules/log { Log }
import ./rules/notes { Circumstance }
import ./rules/purchases { Purchase }

pub fn add(edit log: Log, name: Str, since: Str, days: [Day], purchases: [Purchase]) {
  id = log.add_person(name, on(since))
  log.set_used(id, days.map(day => LogDay(day)), true)
  for purchase in purchases { log.add_purchase(id, purchase) }
}

pub fn empty_firm() -> Log { Log { program: "Draftline", currency: :usd, prices } }

pub fn small_firm() -> Log {
  var log = empty_firm()

  // Ann's year costs $10 a day. It has run for 335 days, and today is its deadline. She has only
  // used it on the last 24 Mondays, which would have cost $960.
  yearly = Purchase { ..renewing(:year, "2026-04-01", notice: 31), price: 3650_00 }
  add(edit log, "Ann", "2026-04-01", weekly("2026-09-14", 24, 1), [yearly])

  // Bo needs every month, at $280. Five have gone, and 24 days of February's 28.
  monthly = Purchase { ..renewing(:month, "2026-09-06"), price: 280_00 }
  add(edit log, "Bo", "2026-09-06", weekly("2026-09-07", 25, 5), [monthly])

  // Cy began last week, and only one of two days has been paid for.
  add(edit log, "Cy", "2027-02-22", weekly("2027-02-22", 1, 2), [bought(:day, "2027-02-22")])
  log
}

pub fn open_with(log: Log, address: Str, zone: Str = "UTC") -> BrowserTab {
  tab = open_blank_tab()
  tab.set_time_zone(zone)
  tab.store(:local, "seat-log", json.encode(log))
  tab.visit(address)
  tab
}

// Each of these gets advice that the small firm doesn't, or has committed money that isn't a
// saving.
pub fn awkward_firm() -> Log {
  var log = empty_firm()
  every_day = weekly("2026-09-14", 24, 5)

  // Di has never used it. Her year costs $10 a day, and it's too late to stop the next one.
  too_late = Purchase { ..renewing(:year, "2026-03-15", notice: 30), price: 3650_00 }
  add(edit log, "Di", "2026-03-15", [], [too_late])

  // Ed needs a seat, but has two. His year is dearer than the list price.
  dear = Purchase { ..renewing(:year, "2026-09-03"), price: 3650_00 }
  add(edit log, "Ed", "2026-09-14", every_day, [dear, renewing(:month, "2026-09-03")])

  // Flo's 52 Mondays would cost $2,080, which is only $20 less than her year.
  cheap = Purchase { ..renewing(:year, "2026-04-01"), price: 2100_00 }
  add(edit log, "Flo", "2026-09-14", weekly("2026-09-14", 24, 1), [cheap])
  log
}

// A year at the list price, whose next renewal is on April 15, 2027.
pub const seat = renewing(:year, "2026-04-15", notice: 30)

// The days from `first` to `last` that fall on these days of the week, where Monday is 1.
pub fn days_between(first: Str, last: Str, weekdays: List<Int> = [1, 2, 3, 4, 5]) -> List<Day> {
  List
    .filled_by(on(last) - on(first) + 1, i => Day(on(first) + i))
    .filter(day => weekdays.has(date_of(day).weekday()))
}

// A firm of one person, whose id is 1.
pub fn firm_of(
  name: Str,
  days: [Day],
  purchases: [Purchase],
  notes: [Circumstance],
  since: Str = "2026-04-15",
) -> Log {
  var log = empty_firm()
  add(edit log, name, since, days, purchases)
  for says in notes {
    log.save_note(1, none, says) catch _ { panic("a note was refused") }
  }

  log
}

// A firm of one person, who has ticked every weekday from `since` up to last Friday.
pub fn daily_user(
  name: Str,
  purchases: [Purchase],
  notes: [Circumstance],
  since: Str = "2026-04-15",
) -> Log {
  firm_of(name, days_between(since, "2027-02-26"), purchases, notes, since: since)
}

// Flo has the seat, and ticks on every Monday but the `missed` ones.
pub fn open_flo(notes: [Circumstance], missed: List<Text> = []) -> BrowserTab {
  days =
    days_between("2026-04-15", "2027-02-22", [1]).filter(day => not missed.any(it => on(it) == day))
  open_with(firm_of("Flo", days, [seat], notes), "/renewals")
}

// Ana is a daily user with the seat.
pub fn open_ana(notes: [Circumstance]) -> BrowserTab {
  open_with(daily_user("Ana", [seat], notes), "/renewals")
}

pub const midweek = project("2027-05-03", "2027-07-30", [2, 3, 4])
