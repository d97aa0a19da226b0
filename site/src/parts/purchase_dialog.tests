import json
import test_tabs { css, open_tab, role }
import ../firm { add, empty_firm, firm_of, open_with, seat, small_firm }
import ../page { rows }
import ../rules/helpers { bought, on, renewing, weekly }
import ../rules/log { Log }

with test_tabs

fn field(label: Str) -> Text { role(:field, label) }

test "a subscription is logged, and the form says what it commits to" {
  tab = open_with(small_firm(), "/purchases")
  tab.click("Log a purchase")
  tab.type("For", "Cy")
  tab.type(field("Kind"), "Yearly")
  expect tab.value("Price per year") == "2400.00" and tab.value("Days of notice to cancel") == "30"
  tab.type("Price per year", "1999.99")
  tab.type("First day", "2027-02-23")
  expect tab.texts(css("dialog .alert")) == [
    "That comes to $1,999.99, up to Feb 22, 2028. It renews unless it's canceled by Jan 24, 2028.",
  ]
  tab.click("Save")
  tab.reload()
  expect rows(tab)[0] == "Cy Yearly Feb 23, 2027 Feb 22, 2028 $1,999.99 $1,999.99 Renewing"
}

test "the notice that's typed sets the deadline, and a longer one can commit a renewal" {
  tab = open_with(small_firm(), "/purchases")
  tab.click("Edit Ann's purchase of Apr 1, 2026")
  expect tab.value("Days of notice to cancel") == "31"
  tab.type("Days of notice to cancel", "32")
  expect tab.texts(css("dialog .alert"))
    == ["That comes to $7,300, up to Mar 31, 2028. It renews unless it's canceled by Feb 29, 2028."]
  tab.click("Save")
  expect rows(tab)[0] == "Ann Yearly Apr 1, 2026 Mar 31, 2028 $3,650 $7,300 Renewing"
}

test "day passes never renew, even if the box was ticked" {
  tab = open_with(small_firm(), "/purchases")
  tab.click("Log a purchase")
  tab.type(field("Kind"), "Day pass")
  tab.type("Number of days in a row", "3")
  tab.click("Save")
  expect rows(tab).has("Ann Day pass Mar 1, 2027 Mar 3, 2027 $40 $120 Ending")
}

test "a form with a mistake in it isn't saved" {
  (label, text) = each(
    ("Price per month", ""),
    ("Price per month", "-5"),
    ("Price per month", "lots"),
    ("Days of notice to cancel", "0"),
    ("First day", "1927-03-01"),
  )
  tab = open_with(small_firm(), "/purchases")
  tab.click("Log a purchase")
  tab.type(label, text)
  tab.click("Save")
  expect tab.is_visible("Fill in each field to see what this comes to.")
  tab.click("Close")
  expect rows(tab).size == 3
}

test "a subscription that was canceled long ago is put right" {
  tab = open_with(small_firm(), "/purchases")
  tab.click("Edit Bo's purchase of Sep 6, 2026")
  tab.click("Renews until it's canceled")
  expect tab.value("Number of months in a row") == "6"
  tab.type("Number of months in a row", "2")
  tab.click("Save")
  expect rows(tab)[2..] == ["Bo Monthly Sep 6, 2026 Nov 5, 2026 $280 $560 Over"]
}

test "a deleted purchase comes back with Undo, and not by saving it in another tab" {
  tab = open_with(small_firm(), "/purchases")
  tab.click("Edit Ann's purchase of Apr 1, 2026")
  tab.click("Delete")
  expect rows(tab).size == 2
  tab.click("Undo")
  tab.click("Edit Ann's purchase of Apr 1, 2026")
  other = open_tab("/purchases")
  other.click("Edit Ann's purchase of Apr 1, 2026")
  other.click("Delete")
  tab.click("Save")
  expect rows(tab).size == 2
}

test "Save doesn't undo a cancellation that was marked in another tab" {
  var log = empty_firm()
  add(edit log, "Cy", "2026-04-15", weekly("2026-04-13", 40, 5)[2..], [seat])
  tab = open_with(log, "/purchases")
  tab.click("Edit Cy's purchase of Apr 15, 2026")
  other = open_tab("/renewals")
  other.click("Mark as canceled")
  other.click("Yes, it's canceled")
  tab.click("Save")
  expect rows(tab) == ["Cy Yearly Apr 15, 2026 Apr 14, 2027 $2,400 $2,400 Ending"]
  expect tab.has_text(css("dialog"), "This purchase has changed")
}

// What another tab does while Ann's year is open in the form.
table Meanwhile | refusal: Str? {
  cancel        | "This purchase has changed"
  reprice       | "This purchase has changed"
  move_start    | "This purchase has changed"
  change_term   | "This purchase has changed"
  change_notice | "This purchase has changed"
  give_to_bo    | "This purchase has changed"
  delete        | "This purchase is no longer in the log"
  remove_ann    | "This purchase is no longer in the log"
  start_over    | "This purchase is no longer in the log"
  tick          | none
  rename_ann    | none
  buy_for_ann   | none
  cancel_for_bo | none
}

fn small_firm_after(meanwhile: Meanwhile) -> Log {
  var log = small_firm()
  match meanwhile {
    :cancel => log.cancel_purchase(2, on("2027-03-01"))
    :reprice => log.people[0].purchases[0].price += 1
    :move_start => log.people[0].purchases[0].start += 1
    :change_term => log.people[0].purchases[0].term = :month
    :change_notice => log.people[0].purchases[0].run = :renewing(30)
    :give_to_bo => {
      moved = log.people[0].purchases.remove(0)
      log.people[1].purchases.push(moved)
    }
    :delete => log.remove_purchase(2)
    :remove_ann => log.remove_person(1)
    :start_over => log = empty_firm()
    :tick => log.set_used(1, [on("2027-03-01")], true)
    :rename_ann => log.people[0].name = "Anne"
    :buy_for_ann => log.add_purchase(1, bought(:day, "2026-03-02"))
    :cancel_for_bo => log.cancel_purchase(4, on("2027-03-01"))
  }

  log
}

test "whatever another tab has done, Save keeps it, and is refused just if it was to that purchase" {
  tab = open_with(small_firm(), "/purchases")
  tab.click("Edit Ann's purchase of Apr 1, 2026")
  tab.type("Price per year", "1000")
  meanwhile = each(Meanwhile.all)
  var expected = small_firm_after(meanwhile)
  tab.store(:local, "seat-log", json.encode(expected))
  tab.click("Save")
  if meanwhile.refusal is some(reason) {
    expect tab.has_text(css("dialog"), reason) and tab.is_disabled("Undo")
  } else {
    expect tab.count(css("dialog")) == 0
    var saved = expected.people[0].purchases.remove(0)
    saved.price = 1000_00
    expected.people[0].purchases.push(saved)
  }

  expect Log.read(tab.stored(:local, "seat-log") else "") == expected
}

test "Delete removes a purchase that another tab has given to someone else" {
  var log = firm_of("Ann", [], [seat], [])
  add(edit log, "Bo", "2026-04-15", [], [])
  tab = open_with(log, "/purchases")
  tab.click("Edit Ann's purchase of Apr 15, 2026")
  other = open_tab("/purchases")
  other.click("Edit Ann's purchase of Apr 15, 2026")
  other.type("For", "Bo")
  other.click("Save")
  expect tab.texts(css("dialog .alert.danger")) == [
    "This purchase has changed since you opened it, so it can't be saved. Close the form, and open "
      + "it again.",
  ]
  tab.click("Delete")
  expect tab.is_visible("Nothing has been bought yet.")
  expect other.is_visible("Nothing has been bought yet.")
}

test "a canceled seat that's set to renew again has forgotten its notice" {
  year = renewing(:year, "2026-06-15", notice: 90)
  tab = open_with(firm_of("Ann", [], [year], []), "/renewals")
  tab.click("Mark as canceled")
  tab.click("Yes, it's canceled")
  tab.click("Purchases")
  tab.click("Edit Ann's purchase of Jun 15, 2026")
  tab.click("Renews until it's canceled")
  expect tab.value("Days of notice to cancel") == "30"
  expect tab.texts(css("dialog .alert"))
    == ["That comes to $2,400, up to Jun 14, 2027. It renews unless it's canceled by May 16, 2027."]
}
