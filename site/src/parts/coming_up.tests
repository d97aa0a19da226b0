import test_tabs { css }
import ../firm { awkward_firm, daily_user, open_with, seat, small_firm }
import ../rules/helpers { leaving }

with test_tabs

test "each deadline is given with its advice" {
  tab = open_with(small_firm(), "/")
  expect tab.texts(css(".coming-up li")) == [
    "Mar 1 Ann Today Cancel, and buy day passes to save $1,570 in that year",
    "Mar 5 Bo In 4 days Switch to yearly to save $960 in that year",
  ]
}

test "a saving that comes once isn't called yearly" {
  log = daily_user("Jo", [seat], [leaving("2027-06-16")])
  expect open_with(log, "/").texts(css(".coming-up .saving")) == ["to save $1,800 in that year"]
}

test "each deadline words its saving as its card does" {
  tab = open_with(each(small_firm(), awkward_firm()), "/renewals")
  cards = tab.texts(css(".advice .saving"))
  tab.click("Overview")
  expect not cards.is_empty()
  expect tab.texts(css(".coming-up .saving"))
    == cards.map(it => it.replace("Could save", "to save"))
}
