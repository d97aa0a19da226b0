import test_tabs { css }
import ../firm { open_with, small_firm }

with test_tabs

test "the firm's figures" {
  tab = open_with(small_firm(), "/")
  expect tab.is_visible("3 people, logged since Apr 1, 2026")

  // Ann could save $3,650 less 52 Mondays, and Bo twelve months less one year.
  expect tab.texts(css(".stats > div")) == [
    "As bought $5,070 Includes $40 owed",
    "Cheapest in hindsight $2,680 For the same days",
    "Overspent $2,390 Already gone",
    "Committed $340 Too late to cancel",
    "You could still save $2,530 A year, at the recent pace",
  ]
}

test "each person's figures, with the most overspent first" {
  tab = open_with(small_firm(), "/")
  expect tab.texts(css("tbody tr")) == [
    "A Ann Steady 24 $3,350 $960 $2,390",
    "B Bo Steady 125 $1,640 $1,640 $0",
    "C Cy Too early to say 2 $80 $80 $0",
  ]
}
