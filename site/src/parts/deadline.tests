import test_tabs { css }
import ../firm { awkward_firm, daily_user, open_with, seat }
import ../rules/helpers { on }
import ../rules/purchases { Purchase }

with test_tabs

test "a leaf has its year when that isn't this one" {
  expect open_with(awkward_firm(), "/renewals").texts(css(".leaf"))
    == ["Mar 2", "Mar 31", "Sep 2", "Feb 14 2028"]
}

test "a leaf is marked as near from 14 days before its deadline" {
  (began, time_left, is_near) =
    each(("2026-04-15", "In 15 days", false), ("2026-04-14", "In 14 days", true))
  tab = open_with(daily_user("Ned", [Purchase { ..seat, start: on(began) }], []), "/")
  expect tab.is_visible(time_left) and tab.count(css(".leaf")) == 1
  expect tab.is_visible(css(".leaf.near")) == is_near
  tab.click("Renewals")
  expect tab.is_visible(css(".leaf.near")) == is_near
}
