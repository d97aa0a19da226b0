import json
import test_tabs { BrowserTab, css, open_tab }
import ../firm { open_with, small_firm }
import ../page { choose_backup }
import ../rules/helpers { away, leaving, on, project }
import ../rules/log { Log }

with test_tabs

fn listed(tab: BrowserTab) -> List<Text> { tab.texts(css(".notes li")) }

fn fill_in(tab: BrowserTab, kind: Str, first: Str, last: Str) {
  tab.click("Add a note")
  tab.type("Kind", kind)
  if kind != "Leaving" { tab.type("First day", first) }
  tab.type(if kind == "Leaving" { "Last working day" } else { "Last day" }, last)
}

const leave = "Away from Feb 22, 2027 to Feb 26, 2027"

// Ann has one note, whose id is 7.
fn firm_with_leave() -> Log {
  var log = small_firm()
  log.save_note(1, none, away("2027-02-22", "2027-02-26")) catch _ { panic("Ann is in the log") }
  log
}

test "each kind of note is added for just that person, and they're listed by date" {
  tab = open_with(small_firm(), "/people/1")
  expect tab.is_visible("Tell the advice about leave, a project or a last working day.")
  fill_in(tab, "Leaving", "", "2027-06-16")
  tab.click("Save")
  fill_in(tab, "Project", "2027-03-08", "2027-04-30")
  tab.click("Save")
  fill_in(tab, "Away", "2027-03-10", "2027-03-10")
  tab.click("Save")
  tab.reload()
  expect listed(tab) == [
    "Project from Mar 8, 2027 to Apr 30, 2027, on Mon, Tue, Wed, Thu, and Fri",
    "Away from Mar 10, 2027 to Mar 10, 2027",
    "Leaving, with a last working day of Jun 16, 2027",
  ]
  tab.visit("/people/3")
  expect listed(tab) == []
}

test "a form with a mistake in it isn't saved, and says what the mistake is" {
  (kind, first, last, mistake) = each(
    ("Away", "2027-03-10", "2027-03-09", Mistake.ends_first),
    ("Project", "2027-03-10", "2027-03-09", :ends_first),
    ("Away", "", "2027-03-09", :no_date),
    ("Away", "2027-03-10", "", :no_date),
    ("Away", "1999-12-31", "2027-03-09", :no_date),
    ("Project", "2027-03-10", "2100-01-01", :no_date),
    ("Leaving", "", "", :no_date),
    ("Leaving", "", "2100-01-01", :no_date),
  )
  tab = open_with(small_firm(), "/people/1")
  fill_in(tab, kind, first, last)
  tab.click("Save")
  expect tab.texts(css("dialog .alert.danger")) == [mistake.words] and listed(tab) == []
}

test "a project needs a day of the week, and its form shows the ones that were saved" {
  tab = open_with(small_firm(), "/people/1")
  fill_in(tab, "Project", "2000-01-01", "2099-12-31")
  for weekday in ["Mon", "Tue", "Wed", "Thu", "Fri"] { tab.click(weekday) }
  tab.click("Save")
  expect tab.is_visible("Choose at least one day of the week.") and listed(tab) == []
  tab.click("Sun")
  tab.click("Tue")
  tab.click("Save")
  tab.click("Edit the note: Project from Jan 1, 2000 to Dec 31, 2099, on Tue and Sun")
  expect tab.is_checked("Sun") and tab.is_checked("Tue") and not tab.is_checked("Mon")
  expect tab.value("First day") == "2000-01-01" and tab.value("Last day") == "2099-12-31"
}

test "a second last working day is refused, even if the first came from another tab" {
  tab = open_with(small_firm(), "/people/1")
  fill_in(tab, "Leaving", "", "2027-06-16")
  other = open_tab("/people/1")
  fill_in(other, "Leaving", "", "2027-04-15")
  other.click("Save")
  tab.click("Save")
  expect tab.has_text(css("dialog"), "They have a last working day already.")
  expect listed(tab) == ["Leaving, with a last working day of Apr 15, 2027"]
}

test "a note is corrected and deleted, and Undo takes back each in turn" {
  tab = open_with(firm_with_leave(), "/people/1")
  tab.click("Edit the note: {leave}")
  tab.type("Last day", "2027-03-05")
  tab.click("Save")
  tab.click("Edit the note: Away from Feb 22, 2027 to Mar 5, 2027")
  tab.click("Delete")
  expect listed(tab) == []
  tab.click("Undo")
  expect listed(tab) == ["Away from Feb 22, 2027 to Mar 5, 2027"]
  tab.click("Undo")
  expect listed(tab) == [leave]
}

test "Save changes nothing once another tab has changed or removed the note, and says why" {
  tab = open_with(firm_with_leave(), "/people/1")
  tab.click("Edit the note: {leave}")
  tab.type("Last day", "2027-03-05")
  other = open_tab("/people/1")
  other.click("Edit the note: {leave}")
  other.type("First day", "2027-02-23")
  (button, reason) = each(("Delete", "is no longer in the log"), ("Save", "has changed"))
  other.click(button)
  before = tab.stored(:local, "seat-log")
  tab.click("Save")
  expect tab.has_text(css("dialog"), "This note {reason}") and tab.is_disabled("Undo")
  expect tab.stored(:local, "seat-log") == before
}

test "Save keeps whatever else another tab has done" {
  var log = firm_with_leave()
  tab = open_with(log, "/people/1")
  tab.click("Edit the note: {leave}")
  tab.type("Last day", "2027-03-05")
  log.correct_person(1, "Anne", on("2026-04-01"))
  log.save_note(1, none, leaving("2027-06-16"))
  tab.store(:local, "seat-log", json.encode(log))
  tab.click("Save")
  expect tab.texts(css("h1")) == ["Anne"]
    and listed(tab) == [
      "Away from Feb 22, 2027 to Mar 5, 2027",
      "Leaving, with a last working day of Jun 16, 2027",
    ]
}

test "notes are the same after a new name, a reload and a backup" {
  var log = firm_with_leave()
  log.save_note(1, none, project("2027-01-04", "2027-01-29", [6]))
  log.save_note(1, none, leaving("2027-02-19"))
  tab = open_with(log, "/people/1")
  before = listed(tab)
  tab.click("Edit")
  tab.type("Name", "Kit")
  tab.click("Save")
  tab.reload()
  expect before.size == 3 and listed(tab) == before
  tab.click("Prices")
  tab.click("Save a backup")

  other = open_tab("/settings", browser: "laptop")
  choose_backup(other, tab.downloads()[0].body)
  other.click("Replace")
  other.visit("/people/1")
  expect other.texts(css("h1")) == ["Kit"] and listed(other) == before
}
