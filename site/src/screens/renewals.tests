import test_tabs { css }
import ../firm { empty_firm, open_with, small_firm }
import ../page { calendar_lines }
import ../rules/log { Log }

with test_tabs

test "each subscription has its advice, with the nearest deadline first" {
  tab = open_with(small_firm(), "/renewals")
  expect tab.texts(css("h3")) == ["Cancel, and buy day passes", "Switch to yearly"]
  expect tab.texts(css(".habit")) == [
    "Yearly at $3,650, renewing on Apr 1, 2027. The last day to cancel is Mar 1, 2027 (today).",
    "Monthly at $280, renewing on Mar 6, 2027. The last day to cancel is Mar 5, 2027 (in 4 days).",
  ]
}

test "with no subscriptions there's no deadline" {
  tab = open_with(empty_firm(), "/renewals")
  expect tab.is_visible("Nothing is set to renew, so there's no deadline to miss.")
}

test "the deadlines can be put in a calendar" {
  tab = open_with(small_firm(), "/renewals")
  expect calendar_lines(tab, ["DTSTART", "SUMMARY"]) == [
    "DTSTART;VALUE=DATE:20270301",
    "SUMMARY:Last day to cancel Draftline for Ann",
    "DTSTART;VALUE=DATE:20270305",
    "SUMMARY:Last day to cancel Draftline for Bo",
  ]
}

fn event_ids(log: Log) -> List<Text> { calendar_lines(open_with(log, "/renewals"), ["UID:"]) }

test "another program's deadline on the same day is another event" {
  expect event_ids(small_firm())[0] != event_ids(Log { ..small_firm(), program: "Inkwell" })[0]
}

test "two events have one id just when they're the same deadline of the same program" {
  names: List<Text> = ["Draftline", "Draftline-2", "2-Draftline", "Draft,\nline", "é".repeat(60)]
  var ids = List<Text>()
  for name in names {
    var log = Log { ..small_firm(), program: name }
    before = event_ids(log)
    log.prices.day = 1_00
    expect event_ids(log) == before
    ids.extend(before)
  }

  expect Set.of(ids).size == 2 * names.size
}
