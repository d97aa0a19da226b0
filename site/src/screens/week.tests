import json
import test_tabs { BrowserTab, css, in_row, open_tab, wait }
import ../firm { empty_firm, firm_of, open_with, small_firm }
import ../page { Figures, figures }
import ../rules/calendar { LogDay, date_of }
import ../rules/helpers { away, leaving, on }

with test_tabs

fn days_of(tab: BrowserTab, name: Str, kind: Str) -> List<Text> {
  tab.texts(css("[aria-label={name}] .day{kind} small"))
}

test "the sheet shows which days were used, and which were paid for" {
  tab = open_with(small_firm(), "/week")
  tab.click("Previous week")
  expect tab.texts(css("h2")) == ["Feb 22 – Feb 28, 2027"]
  expect days_of(tab, "Ann", ".used.covered") == ["Mon"]
  expect days_of(tab, "Ann", ".covered").size == 7
  expect days_of(tab, "Cy", ".used") == ["Mon", "Tue"] and days_of(tab, "Cy", ".covered") == ["Mon"]
}

test "a tick is saved, and changes the figures" {
  tab = open_with(small_firm(), "/week")
  tab.click("Ann, Mon Mar 1")
  tab.reload()
  expect tab.is_checked("Ann, Mon Mar 1") and not tab.is_checked("Bo, Mon Mar 1")
  expect figures(tab).overspent == "$2,350"
}

test "days to come can't be ticked, even by filling the week or by its address" {
  tab = open_with(small_firm(), "/week?of=2031-01-01")
  expect tab.is_disabled("Ann, Tue Mar 2") and tab.is_disabled("Next week")
  tab.click(in_row("Ann", "All weekdays"))
  expect days_of(tab, "Ann", ".used") == ["Mon"]
  tab.visit("/week?of=0202-01-01")
  expect tab.texts(css("h2")) == ["Jan 3 – Jan 9, 2000"] and tab.is_disabled("Previous week")
}

test "a tick that's dated after today is pointed out, and can be taken back" {
  var log = small_firm()
  log.set_used(1, [on("2027-03-30")], true)
  tab = open_with(log, each("/", "/people/1"))
  expect tab.texts(css(".alert")).has("Ann has 1 day ticked after today. Go to Mar 30, 2027")
  tab.click("Go to Mar 30, 2027")
  expect tab.is_disabled("Ann, Wed Mar 31") and tab.is_disabled(in_row("Ann", "All weekdays"))
  tab.click("Ann, Tue Mar 30")
  expect tab.texts(css("h2")) == ["Mar 1 – Mar 7, 2027"]
  expect figures(tab).overspent == "$2,390"
}

fn can_take_back(day: LogDay) -> Bool {
  var log = empty_firm()
  id = log.add_person("Di", on("2027-03-01"))
  untouched = json.encode(log)
  log.set_used(id, [day], true)
  tab = open_with(log, "/week?of={date_of(day)}")
  tab.click(css(".day.used input"))
  tab.stored(:local, "seat-log") == untouched
}

test "any tick that a log can hold can be taken back on the sheet" (day: LogDay) {
  set_time_limit(120s)
  expect can_take_back(day)
}

test "a tick can be taken back at either end of the century" {
  expect can_take_back(on(each("2000-01-01", "2099-12-31")))
}

test "filling and clearing the weekdays leaves the weekend alone" {
  tab = open_with(small_firm(), "/week")
  tab.type("Go to a date", "2027-02-17")
  tab.click("Ann, Sat Feb 20")
  tab.click(in_row("Ann", "All weekdays"))
  expect days_of(tab, "Ann", ".used") == ["Mon", "Tue", "Wed", "Thu", "Fri", "Sat"]
  tab.click(in_row("Ann", "Clear weekdays"))
  expect days_of(tab, "Ann", ".used") == ["Sat"]
}

test "day passes for the unpaid days are logged in one press" {
  tab = open_with(small_firm(), "/week?of=2027-02-22")
  tab.click("Cy, Fri Feb 26")
  tab.click("Log 2 day passes, $80")
  expect days_of(tab, "Cy", ".used.covered") == ["Mon", "Tue", "Fri"]
  expect tab.count(css(".unpaid")) == 0
}

test "a change can be undone and redone" {
  tab = open_with(small_firm(), "/week?of=2027-02-22")
  expect tab.is_disabled("Undo")
  tab.click(in_row("Bo", "Clear weekdays"))
  tab.click("Undo")
  expect days_of(tab, "Bo", ".used").size == 5
  tab.press("ctrl+shift+z")
  tab.reload()
  expect days_of(tab, "Bo", ".used").is_empty()
}

test "Undo takes back the last 100 changes, and no more" {
  set_time_limit(120s)
  tab = open_with(firm_of("Ann", [], [], []), "/week")
  for _ in 0..101 { tab.click("Ann, Mon Mar 1") }
  expect tab.is_checked("Ann, Mon Mar 1")
  for _ in 0..99 { tab.click("Undo") }
  expect tab.is_enabled("Undo")
  tab.click("Undo")
  expect tab.is_disabled("Undo") and tab.is_checked("Ann, Mon Mar 1")
}

test "a new change leaves nothing to redo" {
  tab = open_with(firm_of("Ann", [], [], []), "/week")
  tab.click("Ann, Mon Mar 1")
  tab.click("Undo")
  tab.click("Previous week")
  expect tab.is_enabled("Redo")
  tab.click("Ann, Mon Feb 22")
  expect tab.is_disabled("Redo")
}

test "two tabs keep each other's ticks, and neither can undo past them" {
  first = open_with(small_firm(), "/week")
  second = open_tab("/week")
  first.click("Ann, Mon Mar 1")
  second.click("Bo, Mon Mar 1")
  expect first.is_checked("Bo, Mon Mar 1") and first.is_disabled("Undo")
  second.click("Undo")
  expect first.is_checked("Ann, Mon Mar 1") and not first.is_checked("Bo, Mon Mar 1")
}

test "a tab that's left open moves on to the next day" {
  tab = open_with(small_firm(), "/week")
  wait(16h)
  expect tab.is_enabled("Ann, Tue Mar 2")
}

test "a leaver is dropped from the weeks that begin after their last working day" {
  (last_day, is_here) = each(("2027-02-26", false), ("2027-02-28", false), ("2027-03-01", true))
  var log = small_firm()
  log.save_note(3, none, leaving(last_day))
  tab = open_with(log, "/week")
  expect tab.is_visible("Bo") == is_here and tab.is_visible("Ann")
  tab.click("Previous week")
  expect days_of(tab, "Bo", ".used").size == 5
  expect figures(tab) is Figures {
    as_bought: "$5,070",
    cheapest: "$2,680",
    overspent: "$2,390",
    committed: "$340",
    ..,
  }
}

test "a day is ticked whatever a note says, and keeps a leaver on that week's sheet" {
  tab = open_with(firm_of("Kit", [], [], [away("2027-02-22", "2027-02-26")]), "/week?of=2027-02-22")
  tab.click("Kit, Wed Feb 24")
  tab.click("Kit")
  expect tab.has_text(css("main"), "That's counted as $40 owed.")
  tab.click("Add a note")
  tab.type("Kind", "Leaving")
  tab.type("Last working day", "2027-02-19")
  tab.click("Save")
  expect tab.has_text(css("main"), "That's counted as $40 owed.")
  tab.visit("/week?of=2027-02-22")
  tab.click("Kit, Sun Feb 28")
  tab.click("Kit, Wed Feb 24")
  expect days_of(tab, "Kit", ".used") == ["Sun"]
  tab.click("Next week")
  expect tab.is_visible("Everyone in the log had left before this week.")
}
