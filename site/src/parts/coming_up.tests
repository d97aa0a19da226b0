import test_tabs { css }
import ../firm {
  add, awkward_firm, daily_user, days_between, empty_firm, open_with, seat, small_firm,
}
import ../page { calendar_lines, card }
import ../rules/helpers { leaving, renewing }
import ../rules/purchases { Purchase }

with test_tabs

test "each deadline is given with its advice" {
  tab = open_with(small_firm(), "/")
  expect tab.texts(css(".coming-up li")) == [
    "Mar 1 Ann Today Cancel, and buy day passes to save $1,570 in that year",
    "Mar 5 Bo In 4 days Switch to yearly to save $960 in that year",
  ]
}

test "a saving that comes once isn't called yearly" {
  log = daily_user("Jo", [seat], [leaving("2027-06-16")])
  expect open_with(log, "/").texts(css(".coming-up .saving")) == ["to save $1,800 in that year"]
}

test "each deadline words its saving as its card does" {
  tab = open_with(each(small_firm(), awkward_firm()), "/renewals")
  cards = tab.texts(css(".advice .saving"))
  tab.click("Overview")
  expect not cards.is_empty()
  expect tab.texts(css(".coming-up .saving"))
    == cards.map(it => it.replace("Could save", "to save"))
}

test "the overview has just the four nearest deadlines, and Renewals and the calendar have all" {
  var log = empty_firm()
  for at, name in ["Ed", "Di", "Cy", "Bo", "Al"] {
    later = Purchase { ..seat, start: seat.start + 4 - at }
    add(edit log, name, "2026-04-15", days_between("2026-04-15", "2027-02-26"), [later])
  }

  tab = open_with(log, "/")
  expect tab.texts(css(".coming-up li")) == [
    "Mar 16 Al In 15 days Let it renew",
    "Mar 17 Bo In 16 days Let it renew",
    "Mar 18 Cy In 17 days Let it renew",
    "Mar 19 Di In 18 days Let it renew",
  ]
  tab.click("Renewals")
  expect card(tab, ".who") == ["Al", "Bo", "Cy", "Di", "Ed"]
  expect calendar_lines(tab, ["BEGIN:VEVENT"]).size == 5
}

test "a leaver's later deadline is on their card, and not on the overview or in the calendar" {
  month = Purchase { ..renewing(:month, "2026-04-20"), price: 150_00 }
  tab = open_with(daily_user("Lee", [month], [leaving("2027-07-19")], since: "2026-04-20"), "/")
  expect tab.texts(css(".coming-up li")) == ["Mar 19 Lee In 18 days Let it renew"]
  tab.click("Renewals")
  expect card(tab, ".stop")
    == ["To stop the first renewal after they leave, on Jul 20, 2027, cancel by Jul 19, 2027."]
  expect calendar_lines(tab, ["DTSTART", "DESCRIPTION"]) == [
    "DTSTART;VALUE=DATE:20270319",
    "DESCRIPTION:The advice on Mar 1, 2027 was: Let it renew.",
    "DESCRIPTION:Last day to cancel Draftline for Lee",
  ]
}
