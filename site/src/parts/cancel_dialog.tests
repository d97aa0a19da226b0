import test_tabs { BrowserTab, css, in_row, open_tab, wait }
import ../firm { add, awkward_firm, empty_firm, open_with, small_firm }
import ../page { Figures, card, figures }
import ../rules/calendar { Term, date_of }
import ../rules/helpers { on, renewing, weekly }
import ../rules/log { Log }

with test_tabs

// Ana's deadline was yesterday, February 28.
fn begin_canceling_for_ana() -> BrowserTab {
  var log = empty_firm()
  yearly = renewing(:year, "2026-03-30", notice: 30)
  add(edit log, "Ana", "2026-03-30", weekly("2026-03-30", 48, 1), [yearly])
  tab = open_with(log, "/renewals")
  tab.click("Mark as canceled")
  tab
}

test "a seat that was canceled on its deadline can be marked the next morning" {
  tab = begin_canceling_for_ana()
  tab.type("Canceled on", "2027-02-28")
  expect tab.texts(css("dialog .alert")) == ["That comes to $2,400, paid for up to Mar 29, 2027."]
  tab.click("Yes, it's canceled")
  expect tab.texts(css("h3")) == ["Plan on 52 day passes"]
  expect figures(tab).committed == "$184.11"
}

test "the form offers today, which is too late for a deadline that has gone" {
  tab = begin_canceling_for_ana()
  expect tab.value("Canceled on") == "2027-03-01"
  expect tab.texts(css("dialog .alert")) == ["That comes to $4,800, paid for up to Mar 29, 2028."]
  tab.click("Yes, it's canceled")
  expect figures(tab).committed == "$2,584.11"
}

test "a date that's later than today, empty or before 2000 is refused" {
  tab = begin_canceling_for_ana()
  before = tab.stored(:local, "seat-log")
  tab.type("Canceled on", each("2027-03-02", "", "1999-12-31"))
  tab.click("Yes, it's canceled")
  expect tab.texts(css("dialog .alert")) == ["Enter a date from the year 2000 up to today."]
  tab.press("escape")
  expect tab.stored(:local, "seat-log") == before and tab.is_disabled("Undo")

  // The next question starts afresh.
  tab.click("Mark as canceled")
  expect tab.value("Canceled on") == "2027-03-01"
}

test "an old cancellation leaves a later tick owed, and one Undo takes it back" {
  var log = empty_firm()
  add(edit log, "Flo", "2026-10-05", [on("2027-01-11")], [renewing(:month, "2026-10-05")])
  tab = open_with(log, "/people/1")
  tab.click("Mark as canceled")
  tab.type("Canceled on", "2026-12-20")
  expect tab.texts(css("dialog .alert")) == ["That comes to $900, paid for up to Jan 4, 2027."]
  tab.click("Yes, it's canceled")
  expect tab.has_text(css("main"), "That's counted as $40 owed.")
  tab.click("Purchases")
  expect tab.texts(css("tbody tr")) == ["Flo Monthly Oct 5, 2026 Jan 4, 2027 $300 $900 Over"]
  tab.click("Undo")
  expect tab.texts(css("tbody tr")) == ["Flo Monthly Oct 5, 2026 Mar 4, 2027 $300 $1,500 Renewing"]

  // That yes doesn't answer the next question.
  tab.click("Renewals")
  tab.click("Mark as canceled")
  tab.click("Not yet")
  expect tab.is_disabled("Undo")
}

test "the question follows another tab's edit, and goes once that tab has canceled the seat" {
  tab = begin_canceling_for_ana()
  other = open_tab("/purchases")
  other.click("Edit Ana's purchase of Mar 30, 2026")
  other.type("Days of notice to cancel", "29")
  other.click("Save")
  expect tab.texts(css("dialog .alert")) == ["That comes to $2,400, paid for up to Mar 29, 2027."]
  other.click("Renewals")
  other.click("Mark as canceled")
  other.click("Yes, it's canceled")
  expect tab.count(css("dialog")) == 0
}

test "the question goes when its screen is left" {
  tab = begin_canceling_for_ana()
  tab.click("Not yet")
  tab.click("Ana")
  tab.click("Mark as canceled")
  tab.back()
  expect tab.count(css("dialog")) == 0 and tab.is_disabled("Undo")
}

test "the terms that stay are the first, and those whose deadline was before the date given" {
  (term, months, notice) = each((Term.month, 1, 1), (:month, 1, 45), (:year, 12, 30))
  start = date_of(on("2025-01-31"))
  starts = List.filled_by(30, n => (start.plus_months(n * months) else panic("fits")).day_number())
  deadline = starts[2] - notice
  given = each(on("2000-01-01"), starts[0], deadline, deadline + 1, on("2027-03-01"))
  kept = 1 + starts[1..].count(day => day - notice < given)

  var log = empty_firm()
  add(edit log, "Di", "2025-01-31", [], [renewing(term, "2025-01-31", notice: notice)])
  tab = open_with(log, "/renewals")
  tab.click("Mark as canceled")
  tab.type("Canceled on", "{date_of(given)}")
  expect tab.has_text(css("dialog .alert"), "up to {written(starts[kept] - 1)}.")
  tab.click("Yes, it's canceled")
  saved = Log.read(tab.stored(:local, "seat-log") else "") else panic("the log reads back")
  expect saved.people[0].purchases.map(it => it.run) == [:fixed(kept)]
}

fn written(day: Int) -> Text {
  date = date_of(day)
  month = "Jan Feb Mar Apr May Jun Jul Aug Sep Oct Nov Dec".words().list()[date.month - 1]
  "{month} {date.day}, {date.year}"
}

test "a canceled subscription has no more to save, and stays committed to its end" {
  tab = open_with(small_firm(), "/renewals")
  tab.click(in_row("Ann", "Mark as canceled"))
  tab.click("Not yet")
  expect tab.count(css(".advice")) == 2
  tab.click(in_row("Ann", "Mark as canceled"))
  tab.click("Yes, it's canceled")
  expect card(tab, "h3", name: "Ann") == ["Plan on 52 day passes"]
    and card(tab, ".saving", name: "Ann") == []
  expect card(tab, ".habit", name: "Ann")
    == ["Nothing renews, and nothing is paid for from Apr 1, 2027."]
  wait(16h)

  // Ann has 29 days left at $10, and Bo has 3. Only Bo's $960 is still to be saved.
  expect figures(tab) is Figures { committed: "$320", saving: "$960", .. }
}

test "a cancellation that's confirmed after midnight goes by the date in the form" {
  tab = open_with(small_firm(), "/renewals")
  tab.click(in_row("Ann", "Mark as canceled"))
  wait(16h)
  expect tab.value("Canceled on") == "2027-03-01"
  is_late = each(false, true)
  if is_late { tab.type("Canceled on", "2027-03-02") }
  tab.click("Yes, it's canceled")
  year = if is_late { 2028 } else { 2027 }
  expect card(tab, ".habit", name: "Ann")
    == ["Nothing renews, and nothing is paid for from Apr 1, {year}."]
}

test "marking one of two seats as canceled leaves the other" {
  tab = open_with(awkward_firm(), "/renewals")
  tab.click(css(".advice:first-of-type button"))
  tab.click("Yes, it's canceled")
  expect card(tab, "h3", name: "Ed") == ["Cancel, and buy again at the list price"]
}
