import test_tabs { BrowserTab, css }
import ../firm { add, empty_firm, open_with }
import ../rules/helpers { renewing, weekly }

with test_tabs

// Ana's deadline was yesterday, February 28.
fn begin_canceling_for_ana() -> BrowserTab {
  var log = empty_firm()
  yearly = renewing(:year, "2026-03-30", notice: 30)
  add(edit log, "Ana", "2026-03-30", weekly("2026-03-30", 48, 1), [yearly])
  tab = open_with(log, "/renewals")
  tab.click("Mark as canceled")
  tab
}

fn committed(tab: BrowserTab) -> Text {
  tab.click("Overview")
  tab.texts(css(".stats dd:first-of-type"))[3]
}

test "a seat that was canceled on its deadline can be marked the next morning" {
  tab = begin_canceling_for_ana()
  tab.type("Canceled on", "2027-02-28")
  expect tab.texts(css("dialog .alert")) == ["That comes to $2,400, paid for up to Mar 29, 2027."]
  tab.click("Yes, it's canceled")
  expect tab.texts(css("h3")) == ["Plan on 52 day passes"]
  expect committed(tab) == "$184.11"
}
