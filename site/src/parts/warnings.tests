import test_tabs { BrowserTab, css }
import ../firm { add, empty_firm, open_with }
import ../rules/calendar { Day }
import ../rules/helpers { on, renewing, weekly }
import ../rules/log { Log }
import ../rules/purchases { Purchase }

with test_tabs

// Bo ticks every weekday, so the sheet as a whole is up to date. Cy's id is 2.
fn firm_with_cy(days: [Day], purchase: Purchase) -> Log {
  var log = empty_firm()
  add(edit log, "Bo", "2026-09-14", weekly("2026-09-14", 24, 5), [])
  add(edit log, "Cy", "2026-04-15", days, [purchase])
  log
}

// What's said with Cy's advice on Renewals, on his screen, on the overview and in the calendar.
fn everywhere(tab: BrowserTab) -> List<Text> {
  card = css("[aria-label='Advice for Cy']")
  tab.visit("/people/2")
  own = tab.texts(card).join("")
  tab.click("Overview")
  overview = tab.texts(css(".coming-up")).join("")
  tab.click("Renewals")
  tab.click("Add deadlines to my calendar")
  file = tab.downloads().last() else panic("a calendar was downloaded")
  calendar = file.text().replace("\r\n ", "").replace(`\,`, ",")
  [tab.texts(card).join(""), own, overview, calendar]
}

// Every weekday from April 15, 2026 to January 15, 2027.
const until_january: List<Day> = weekly("2026-04-13", 40, 5)[2..]

const yearly = renewing(:year, "2026-04-15", notice: 30)

test "advice to cancel says that the person has stopped ticking, while others go on" {
  tab = open_with(firm_with_cy(until_january, yearly), "/")
  expect tab.texts(css(".stats .saving")) == ["$2,400"]
  for said in everywhere(tab) {
    expect said.contains("Cancel it") and said.contains("Cy hasn't ticked since Jan 15, 2027")
  }
}
