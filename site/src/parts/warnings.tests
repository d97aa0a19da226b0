import test_tabs { BrowserTab, css, wait }
import ../firm { add, days_between, empty_firm, firm_of, open_flo, open_with, seat, small_firm }
import ../page { calendar_text, card, figures }
import ../rules/calendar { Day, LogDay }
import ../rules/helpers { away, bought, leaving, on, project, renewing, weekly }
import ../rules/log { Log }
import ../rules/purchases { Purchase }

with test_tabs

const mondays: List<Day> = days_between("2026-04-15", "2027-01-25", [1])

// Nobody has ticked lately.

test "a sheet that hasn't been filled in for over two weeks is pointed out" {
  var log = small_firm()
  log.remove_person(3)
  log.remove_person(5)
  log.set_used(1, [on("2027-02-22")], false)
  tab = open_with(log, "/renewals")
  expect not tab.is_visible("Catch up on the sheet")
  wait(16h)
  tab.click("Catch up on the sheet")
  expect tab.address() == "/week?of=2027-02-15"
}

test "a sheet that has never been filled in is pointed out" {
  var log = empty_firm()
  log.add_purchase(log.add_person("Di", on("2026-09-14")), renewing(:year, "2026-04-01"))
  tab = open_with(log, "/renewals")
  expect card(tab, "h3", name: "Di") == ["Cancel it"]
  expect tab.texts(css(".alert")) == [
    "Nobody has ticked a day since Sep 14, 2026, and the advice takes that to mean no use. Catch up on the sheet",
    "Di hasn't ticked any day so far, and the advice takes that to mean no use. Check the sheet",
  ]
}

test "wherever there's advice, a sheet with no tick in the last two weeks is pointed out" {
  var log = empty_firm()
  (today, logged) = (on("2027-03-01"), each(14, 100))
  id = log.add_person("Di", today - logged)
  log.add_purchase(id, renewing(:year, "2026-04-01"))
  ticks: List<Int> = each([], [0], [14], [15], [-1], [40, -30], [40, 3])
  log.set_used(id, ticks.map(ago => LogDay(today - ago)), true)
  tab = open_with(log, each("/", "/renewals", "/people/{id}"))

  is_new = logged <= 14 and ticks.all(ago => ago <= 14)
  expect tab.is_visible("Catch up on the sheet") == not (is_new or ticks.any(ago => 0 <= ago <= 14))
}

test "the firm's warning stays while anyone has no excuse" {
  var log = firm_of("Hal", mondays, [seat], [away("2027-01-26", "2027-02-15")])
  add(edit log, "Bo", "2026-09-14", [], [])
  expect open_with(log, "/renewals").texts(css(".alert")) == [
    "Nobody has ticked a day since Jan 25, 2027, and the advice takes that to mean no use, except "
      + "in weeks that were skipped. Catch up on the sheet",
  ]
}

// One person hasn't ticked lately.

// Every weekday from April 15, 2026 to January 15, 2027.
const until_january: List<Day> = weekly("2026-04-13", 40, 5)[2..]

// Bo ticks every weekday, so the sheet as a whole is up to date. Cy's id is 2.
fn firm_with_cy(days: [Day], purchase: Purchase) -> Log {
  var log = empty_firm()
  add(edit log, "Bo", "2026-09-14", weekly("2026-09-14", 24, 5), [])
  add(edit log, "Cy", "2026-04-15", days, [purchase])
  log
}

// What's said with Cy's advice on Renewals, on his screen, on the overview and in the calendar.
fn everywhere(tab: BrowserTab) -> List<Text> {
  card = css("[aria-label='Advice for Cy']")
  tab.visit("/people/2")
  own = tab.texts(card).join("")
  tab.click("Overview")
  overview = tab.texts(css(".coming-up")).join("")
  tab.click("Renewals")
  calendar = calendar_text(tab)
  [tab.texts(card).join(""), own, overview, calendar]
}

test "advice to cancel says that the person has stopped ticking, while others go on" {
  tab = open_with(firm_with_cy(until_january, seat), "/")
  expect figures(tab).saving == "$2,400"
  for said in everywhere(tab) {
    expect said.contains("Cancel it") and said.contains("Cy hasn't ticked since Jan 15, 2027")
  }
}

test "wherever a saving is advised, two weeks with no tick are pointed out, and nothing else is" {
  (days, warning): (List<Day>, Text?) = each(
    (until_january + [on("2027-02-14")], "Cy hasn't ticked since Feb 14, 2027"),
    (until_january + [on("2027-02-15")], "Cy has no tick from Jan 16, 2027 to Feb 14, 2027"),
    (until_january + [on("2027-03-01")], "Cy has no tick from Jan 16, 2027 to Feb 28, 2027"),
    (until_january + [on("2027-01-25"), on("2027-02-08"), on("2027-02-15")], none),
    ([on("2027-03-02")] + until_january.reversed(), "Cy hasn't ticked since Jan 15, 2027"),
    ([on("2027-03-02")], "Cy hasn't ticked any day so far"),
    ([], "Cy hasn't ticked any day so far"),
  )

  // A seat that's free is always kept.
  is_saving = each(true, false)
  priced = Purchase { ..seat, price: if is_saving { 2400_00 } else { 0 } }
  for said in everywhere(open_with(firm_with_cy(days, priced), "/")) {
    expect said.contains("Let it renew") != is_saving
    expect said.split_text(" tick").list().size
      == if is_saving and warning is not none { 2 } else { 1 }
    if is_saving and warning is some(words) { expect said.contains(words) }
  }
}

test "a saving on day passes has the warning about ticks from the day that it's due" {
  days = weekly("2026-09-14", 22, 5) + [on("2027-02-15")]
  tab = open_with(firm_with_cy(days, bought(:day, "2027-02-15")), "/people/2")
  expect tab.count(css(".advice .saving")) == 1 and tab.count(css(".advice .alert")) == 0
  wait(16h)
  expect tab.has_text(css(".advice .alert"), "Cy hasn't ticked since Feb 15, 2027")
}

test "a card's warning leads to the week of the last tick, or else to this week" {
  (days, address): (List<Day>, Text) = each((until_january, "/week?of=2027-01-15"), ([], "/week"))
  tab = open_with(firm_with_cy(days, seat), each("/renewals", "/people/2"))
  tab.click("Check the sheet")
  expect tab.address() == address
}

test "leave that ended within two weeks takes the warning away, and leave before that doesn't" {
  (last_away, passes, saving, is_warned) =
    each(("2027-02-14", 48, "$480", true), ("2027-02-15", 50, "$400", false))
  var log = firm_with_cy(mondays, seat)
  log.save_note(2, none, away("2027-01-26", last_away))
  said = everywhere(open_with(log, "/"))
  expect said[0].contains("{passes} day passes") and said[0].contains("Could save {saving} ")
  for words in said {
    expect words.contains(" tick") == is_warned
    expect words.contains(
      "Cy hasn't ticked since Jan 25, 2027, and the advice takes that to mean no use, except in "
        + "weeks that were skipped."
    ) == is_warned
  }
}

test "only having left, or leave that has begun, excuses a quiet person or a quiet firm" {
  (says, is_warned) = each(
    (leaving("2027-02-28"), false),
    (leaving("2027-03-01"), true),
    (away("2027-03-01", "2027-03-05"), false),
    (away("2027-03-02", "2027-03-05"), true),
    (project("2027-02-22", "2027-03-05"), true),
  )
  tab = open_with(firm_of("Hal", mondays, [seat], [says]), "/renewals")
  expect tab.count(css(".advice .saving")) == 1
  expect tab.has_text(css(".advice"), "Hal hasn't ticked since Jan 25, 2027") == is_warned

  // Leave that begins today doesn't explain the four blank weeks before it.
  expect tab.has_text(css(".advice"), "Hal has no tick") == (not is_warned and says is :away(_))
  expect tab.is_visible("Catch up on the sheet") == is_warned
}

test "the warning doesn't say that a short log's advice goes by the ticks" {
  log = firm_of("Jo", [], [seat], [leaving("2027-04-14")], since: "2027-02-22")
  expect open_with(log, "/renewals").texts(css(".alert"))
    == ["Jo hasn't ticked any day so far. Check the sheet"]
}

// Someone has blank weeks.

test "one day away doesn't hide ten blank weeks" {
  var log = firm_with_cy(days_between("2026-04-15", "2026-12-18"), seat)
  log.save_note(2, none, away("2027-02-19", "2027-02-19"))
  tab = open_with(log, "/")
  expect figures(tab).saving == "$2,400"
  for said in everywhere(tab) {
    expect said.contains("Cancel it")
      and said.contains(
        "Cy has no tick from Dec 19, 2026 to Feb 28, 2027, and the advice takes that to mean no use, "
          + "except in weeks that were skipped."
      )
  }
}

const until_january_8: List<Day> = days_between("2026-04-15", "2027-01-08")

test "a tick today doesn't hide seven blank weeks, and the warning doesn't deny it" {
  tab = open_with(firm_of("Di", until_january_8 + [on("2027-03-01")], [seat], []), "/renewals")
  expect tab.texts(css(".cost-bar"))[1] == "Buy afresh 8 day passes $320"
  expect tab.texts(css(".saving")) == ["Could save $2,080 in that year"]
  expect tab.texts(css(".alert")) == [
    "Di has no tick from Jan 9, 2027 to Feb 28, 2027, and the advice takes that to mean no use. "
      + "Check the sheet",
  ]
  tab.click("Check the sheet")
  expect tab.address() == "/week?of=2027-01-09"
}

test "the blank weeks of someone who has left get no warning" {
  log = firm_of("Di", until_january_8, [seat], [leaving("2027-01-08")])
  tab = open_with(log, "/renewals")
  expect tab.texts(css("h3")) == ["Cancel it"] and tab.texts(css(".alert")) == []
}

test "a warning of blank weeks takes two in a row, both among the last six" {
  (missed, saving, when): (List<Text>, Text, Text?) = each(
    (["2027-02-01"], "$400", none),
    (["2027-01-18", "2027-01-25"], "$480", "from Jan 12, 2027 to Jan 31, 2027"),
    (["2027-01-11", "2027-01-18"], "$480", none),
    (["2027-01-25", "2027-02-08"], "$480", none),
  )
  tab = open_flo([], missed: missed)
  expect tab.texts(css(".saving")) == ["Could save {saving} in that year"]
  expect tab.texts(css(".alert")).first() == when.map(
    it => "Flo has no tick {it}, and the advice takes that to mean no use. Check the sheet"
  )
}

test "blank weeks are in a row across one that's skipped, and a tick in that one isn't denied" {
  tab = open_flo([project("2027-02-01", "2027-02-01")], missed: ["2027-01-25", "2027-02-08"])
  expect tab.texts(css(".alert")) == [
    "Flo has no tick from Jan 19, 2027 to Jan 31, 2027 or from Feb 2, 2027 to Feb 14, 2027, and the "
      + "advice takes that to mean no use, except in weeks that were skipped. Check the sheet",
  ]
}

test "a leaver's saving has the warning even when it's too early for a trend" {
  log = firm_of("Jo", [on("2027-03-01")], [seat], [leaving("2027-04-14")], since: "2027-02-15")
  expect open_with(log, "/renewals").texts(css(".alert"))
    == ["Jo has no tick from Feb 15, 2027 to Feb 28, 2027. Check the sheet"]
}

// The other warnings, and how they look.

test "a card's warning stands clear of the text above it" {
  tab = open_with(firm_of("Di", [], [seat], []), "/renewals")
  (above, warning) = (tab.bounding_box(css(".reasons")), tab.bounding_box(css(".advice .alert")))
  expect warning.y - (above.y + above.height) >= 12.0
}

test "the overview points out the days that nothing was bought for" {
  expect open_with(small_firm(), "/").texts(css(".alert"))
    == ["Cy has 1 day of use with nothing bought. That's counted as $40 owed. Go to Feb 23, 2027"]
}
