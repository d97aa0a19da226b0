import test_tabs { BrowserTab, css }
import ../firm { add, empty_firm, open_with }
import ../rules/calendar { Term, date_of }
import ../rules/helpers { on, renewing, weekly }
import ../rules/log { Log }

with test_tabs

// Ana's deadline was yesterday, February 28.
fn begin_canceling_for_ana() -> BrowserTab {
  var log = empty_firm()
  yearly = renewing(:year, "2026-03-30", notice: 30)
  add(edit log, "Ana", "2026-03-30", weekly("2026-03-30", 48, 1), [yearly])
  tab = open_with(log, "/renewals")
  tab.click("Mark as canceled")
  tab
}

fn committed(tab: BrowserTab) -> Text {
  tab.click("Overview")
  tab.texts(css(".stats dd:first-of-type"))[3]
}

test "a seat that was canceled on its deadline can be marked the next morning" {
  tab = begin_canceling_for_ana()
  tab.type("Canceled on", "2027-02-28")
  expect tab.texts(css("dialog .alert")) == ["That comes to $2,400, paid for up to Mar 29, 2027."]
  tab.click("Yes, it's canceled")
  expect tab.texts(css("h3")) == ["Plan on 52 day passes"]
  expect committed(tab) == "$184.11"
}

test "the terms that stay are the first, and those whose deadline was before the date given" {
  (term, months, notice) = each((Term.month, 1, 1), (:month, 1, 45), (:year, 12, 30))
  start = date_of(on("2025-01-31"))
  starts = List.filled_by(30, n => (start.plus_months(n * months) else panic("fits")).day_number())
  deadline = starts[2] - notice
  given = each(on("2000-01-01"), starts[0], deadline, deadline + 1, on("2027-03-01"))
  kept = 1 + starts[1..].count(day => day - notice < given)

  var log = empty_firm()
  add(edit log, "Di", "2025-01-31", [], [renewing(term, "2025-01-31", notice: notice)])
  tab = open_with(log, "/renewals")
  tab.click("Mark as canceled")
  tab.type("Canceled on", "{date_of(given)}")
  expect tab.has_text(css("dialog .alert"), "up to {written(starts[kept] - 1)}.")
  tab.click("Yes, it's canceled")
  saved = Log.read(tab.stored(:local, "seat-log") else "") else panic("the log reads back")
  expect saved.people[0].purchases.map(it => it.run) == [:fixed(kept)]
}

fn written(day: Int) -> Text {
  date = date_of(day)
  month = "Jan Feb Mar Apr May Jun Jul Aug Sep Oct Nov Dec".words().list()[date.month - 1]
  "{month} {date.day}, {date.year}"
}
