import test_tabs
import ../firm { empty_firm, open_with, small_firm }
import ../page { rows }
import ../rules/helpers { bought }

with test_tabs

test "the ledger counts each subscription's renewals" {
  expect rows(open_with(small_firm(), "/purchases")) == [
    "Ann Yearly Apr 1, 2026 Mar 31, 2027 $3,650 $3,650 Renewing",
    "Bo Monthly Sep 6, 2026 Mar 5, 2027 $280 $1,680 Renewing",
    "Cy Day pass Feb 22, 2027 Feb 22, 2027 $40 $40 Over",
  ]
}

test "a pass isn't over on its last day" {
  var log = small_firm()
  log.add_purchase(5, bought(:day, "2027-03-01"))
  expect rows(open_with(log, "/purchases"))
    .has("Cy Day pass Mar 1, 2027 Mar 1, 2027 $40 $40 Ending")
}

test "an empty ledger says so" {
  expect open_with(empty_firm(), "/purchases").is_visible("Nothing has been bought yet.")
}
