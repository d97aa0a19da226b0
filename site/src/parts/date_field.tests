import test_tabs { css }
import ../firm { firm_of, open_with, seat }

with test_tabs

test "each form's date is from 2000 to 2099, or up to today if it's about the past" {
  (button, field, latest) = each(
    ("Log a purchase", "First day", "2099-12-31"),
    ("Add a note", "Last day", "2099-12-31"),
    ("Edit", css("dialog [type=date]"), "2027-03-01"),
    ("Mark as canceled", "Canceled on", "2027-03-01"),
  )
  tab = open_with(firm_of("Ann", [], [seat], []), "/people/1")
  tab.click(button)
  expect tab.attribute(field, "min") == "2000-01-01" and tab.attribute(field, "max") == latest
  expect tab.attribute(field, "required") is not none
}
