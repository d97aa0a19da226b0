import json
import test_tabs { css }
import ../firm { open_with, small_firm }
import ../rules/helpers { on }

with test_tabs

test "every way to cover a person's days is priced" {
  tab = open_with(small_firm(), "/")
  tab.click("Ann")

  // Her 24 Mondays fall into five months, and a new year is cheaper than 335 days of her own.
  expect tab.is_visible("Ways to cover 24 days")
  expect tab.texts(css(".plans li")) == [
    "Cheapest mix 24 day passes $960",
    "As bought 1 year $3,350",
    "Only days 24 day passes $960",
    "Only months 5 months $1,500",
    "Only years 1 year $2,400",
  ]
  expect tab.texts(css(".plans .best b")) == ["$960", "$960"]
  expect tab.attribute(css(".plans li:nth-child(4) i"), "style") == "width: 44%;"
  expect tab.has_text(css("main"), "Another $300 is committed to later days.")
  expect tab.texts(css("figcaption .key b")) == ["$3,350", "$960", "$2,390"]
  expect tab.texts(css("h3")) == ["Cancel, and buy day passes"]
}

test "the cheapest purchases are listed, and an unpaid day is among them" {
  tab = open_with(small_firm(), "/people/5")
  expect tab.texts(css("tbody tr"))
    == ["Day pass As bought Feb 22, 2027 1 $40", "Day pass Feb 23, 2027 1 $40"]
  expect tab.texts(css(".plans li"))[1] == "As bought and owed 2 day passes $80"
  expect tab.count(css("[aria-label=Bought] .pass")) == 1
  expect tab.texts(css(".chart .month")) == ["Feb 22", "Mar 1"]
  expect tab.attribute(css(".calendar .unpaid"), "data-tip") == "Feb 23, 2027"
}

test "a longer pass is listed with the days that were used in it" {
  // September 7 to October 5 has four whole weeks and a Monday.
  expect open_with(small_firm(), "/people/3").texts(css("tbody tr"))[0]
    == "Monthly As bought Sep 6, 2026 21 $280"
}

test "the timeline draws each day and pass where it belongs" {
  tab = open_with(small_firm(), "/people/1")
  expect tab.count(css(".calendar .used")) == 24
  expect tab.count(css(".calendar .used:nth-child(7n+1)")) == 24
  expect tab.count(css("[aria-label=Cheapest] .pass")) == 24

  // The drawing begins on March 9, 2026, and her year begins 23 of its 364 days later.
  style = tab.attribute(css("[aria-label=Bought] .pass"), "style") else ""
  expect style.contains("left: 6.32%") and style.contains("width: 93.68%")
  expect tab.is_disabled("Earlier year") and tab.is_disabled("Later year")
}

test "a longer log is paged by the year" {
  var log = small_firm()
  log.set_used(1, [on("2026-03-08")], true)
  tab = open_with(log, "/people/1")
  tab.click("Earlier year")
  expect tab.is_visible("Mar 8, 2026 to Mar 8, 2026")
  expect tab.attribute(css(".calendar .used:last-child"), "data-tip") == "Mar 8, 2026"
}

test "the timeline doesn't stay on a year that has left the log" {
  var log = small_firm()
  log.correct_person(1, "Ann", on("2025-01-01"))
  tab = open_with(log, "/people/1")
  tab.click("Earlier year")
  tab.click("Edit")
  tab.type(css("dialog [type=date]"), "2026-09-14")
  tab.click("Save")
  expect tab.texts(css("h2"))[0] == "Sep 14, 2026 to Mar 1, 2027"
}

test "the timeline shows a year of the log, however another tab changes where it begins" {
  var log = small_firm()
  log.correct_person(1, "Ann", on("2023-01-01"))
  tab = open_with(log, "/people/1")
  for _ in 0..each(0..4) { tab.click("Earlier year") }
  log.correct_person(1, "Ann", on(each("2020-01-01", "2025-03-10", "2026-03-08", "2026-03-09")))
  tab.store(:local, "seat-log", json.encode(log))
  expect tab.count(css(".calendar i:not(.unlogged)")) > 0
}

test "an address for nobody says so" {
  expect open_with(small_firm(), "/people/99").is_visible("This person isn't in the log")
}
