import test_tabs { css }
import ../firm { awkward_firm, open_with }

with test_tabs

test "a leaf has its year when that isn't this one" {
  expect open_with(awkward_firm(), "/renewals").texts(css(".leaf"))
    == ["Mar 2", "Mar 31", "Sep 2", "Feb 14 2028"]
}
