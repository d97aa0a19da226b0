// What pausing a seat for leave could save. Today is Monday, March 1, 2027.
import test_tabs { BrowserTab, css, open_tab, wait }
import ../firm { daily_user, firm_of, open_with, seat }
import ../page { calendar_text, figures }
import ../rules/helpers { away, leaving, project, renewing }
import ../rules/notes { Circumstance }
import ../rules/purchases { Purchase }

with test_tabs

const monthly = renewing(:month, "2026-04-20")
const summer = away("2027-06-20", "2027-09-19")

fn open_notes(notes: [Circumstance], purchases: List<Purchase> = [monthly]) -> BrowserTab {
  open_with(firm_of("Lee", [], purchases, notes, since: "2026-04-20"), "/people/1")
}

fn lines(tab: BrowserTab) -> List<Text> { tab.texts(css(".notes .pause")) }

fn line(terms: Str, from: Str, saving: Str) -> Text {
  "This leave takes in {terms} of their seat, from {from}. Pausing could save {saving}, which "
    + "isn't on top of any saving in the advice."
}

const whole_summer = line("3 months", "Jun 20, 2027", "$900")

test "a month counts only if all its days are within the leave, as the note is corrected" {
  tab = open_notes([summer])
  expect lines(tab) == [whole_summer]
  (first, last, expected) = each(
    ("2027-06-21", "2027-09-19", line("2 months", "Jul 20, 2027", "$600")),
    ("2027-06-20", "2027-09-18", line("2 months", "Jun 20, 2027", "$600")),
    ("2027-06-21", "2027-09-10", line("1 month", "Jul 20, 2027", "$300")),
  )
  tab.click("Edit the note: Away from Jun 20, 2027 to Sep 19, 2027")
  tab.type("First day", first)
  tab.type("Last day", last)
  tab.click("Save")
  expect lines(tab) == [expected]
}

test "notes are never joined, and a project or a last working day has no line about pausing" {
  (july, august) = (away("2027-07-01", "2027-07-31"), away("2027-08-01", "2027-08-31"))
  notes: List<Circumstance> =
    each([july], [july, august], [project("2027-06-20", "2027-09-19")], [leaving("2027-06-19")])
  tab = open_notes(notes)
  expect tab.count(css(".notes li")) == notes.size and lines(tab) == []
}

test "what pausing could save follows the subscription's own price, and not the list's" {
  tab = open_notes([summer])
  other = open_tab("/purchases")
  other.click("Edit Lee's purchase of Apr 20, 2026")
  other.type("Price per month", "250")
  other.click("Save")
  expect lines(tab) == [line("3 months", "Jun 20, 2027", "$750")]
  other.click("Prices")
  other.type("Price of a month", "400")
  other.click("Save prices")
  other.reload()
  expect other.value("Price of a month") == "400.00"
  expect lines(tab) == [line("3 months", "Jun 20, 2027", "$750")]
}

test "a year counts only whole, and several subscriptions are added up in one line" {
  (year, a_day_short) = (away("2027-04-15", "2028-04-14"), away("2027-04-15", "2028-04-13"))
  expect lines(open_notes([year], purchases: [seat])) == [line("1 year", "Apr 15, 2027", "$2,400")]
  expect lines(open_notes([a_day_short], purchases: [seat])) == []
  expect lines(open_notes([year], purchases: [monthly, seat]))
    == [line("1 year and 11 months", "Apr 15, 2027", "$5,700")]
}

test "a month within two notes counts under the first, until that's deleted" {
  tab = open_notes([summer, away("2027-07-20", "2027-10-19")])
  rows = [
    "Away from Jun 20, 2027 to Sep 19, 2027 {whole_summer}",
    "Away from Jul 20, 2027 to Oct 19, 2027 {line("1 month", "Sep 20, 2027", "$300")}",
  ]
  expect tab.texts(css(".notes li")) == rows
  tab.click("Edit the note: Away from Jun 20, 2027 to Sep 19, 2027")
  tab.click("Delete")
  expect lines(tab) == [line("3 months", "Jul 20, 2027", "$900")]
  tab.click("Undo")
  expect tab.texts(css(".notes li")) == rows
}

test "of two notes that begin together, the one that was saved first has the months they share" {
  tab = open_notes([summer, away("2027-06-20", "2027-07-19")])
  expect lines(tab) == [whole_summer]
  tab.click("Edit the note: Away from Jun 20, 2027 to Sep 19, 2027")
  tab.type("Last day", "2027-08-19")
  tab.click("Save")
  expect tab.texts(css(".notes li")) == [
    "Away from Jun 20, 2027 to Jul 19, 2027 {line("1 month", "Jun 20, 2027", "$300")}",
    "Away from Jun 20, 2027 to Aug 19, 2027 {line("1 month", "Jul 20, 2027", "$300")}",
  ]
}

test "a seat from the 31st renews on the last day of a short month" {
  (first, expected) = each(
    ("2027-04-30", line("2 months", "Apr 30, 2027", "$600")),
    ("2027-05-01", line("1 month", "May 31, 2027", "$300")),
  )
  tab = open_notes([away(first, "2027-06-29")], purchases: [renewing(:month, "2027-01-31")])
  expect lines(tab) == [expected]
}

fn open_busy_lee(address: Str) -> BrowserTab {
  open_with(daily_user("Lee", [monthly], [summer], since: "2026-04-20"), address)
}

test "what pausing could save is no part of the advice, the total or the calendar file" {
  tab = open_busy_lee("/people/1")
  expect lines(tab) == [whole_summer] and tab.texts(css(".advice h3")) == ["Switch to yearly"]
  expect tab.texts(css(".advice .saving")) == ["Could save $1,200 in that year"]
  expect figures(tab).saving == "$1,200"
  tab.click("Renewals")
  for text in [calendar_text(tab), tab.screen()] {
    expect text.contains("Switch to yearly")
    expect not text.contains("$900") and not text.contains("Pausing")
  }
}

test "the line about pausing goes when the subscription is canceled, and Undo brings it back" {
  tab = open_busy_lee("/people/1")
  tab.click("Mark as canceled")
  tab.click("Yes, it's canceled")
  expect lines(tab) == []
  tab.click("Undo")
  expect lines(tab) == [whole_summer]
}

test "a purchase that's logged on the same screen is counted at once" {
  tab = open_notes([summer], purchases: [])
  expect lines(tab) == []
  tab.click("Log a purchase")
  tab.click("Save")
  expect lines(tab) == [line("2 months", "Jul 1, 2027", "$600")]
}

test "a leave that has begun offers only the months that can still be stopped" {
  tab = open_notes([away("2026-06-20", "2026-09-19"), away("2027-01-20", "2027-05-19")])
  expect tab.texts(css(".notes li")) == [
    "Away from Jun 20, 2026 to Sep 19, 2026",
    "Away from Jan 20, 2027 to May 19, 2027 {line("2 months", "Mar 20, 2027", "$600")}",
  ]
}

test "a month drops out of an open page when its deadline goes by" {
  tab = open_notes([away("2027-03-02", "2027-05-01")], purchases: [renewing(:month, "2027-01-02")])
  expect lines(tab) == [line("2 months", "Mar 2, 2027", "$600")]
  wait(16h)
  expect lines(tab) == [line("1 month", "Apr 2, 2027", "$300")]
}
