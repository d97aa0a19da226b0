import test_tabs { css, open_tab }
import ../firm { empty_firm, open_with, small_firm }
import ../page { figures }

with test_tabs

test "the first person is added, ticks a day and has a pass bought" {
  tab = open_with(empty_firm(), "/")
  tab.click("Add a person")
  tab.type("Name", "  Dee ")
  tab.press("enter")
  expect tab.is_visible("1 person, logged since Mar 1, 2027")
  tab.click("Tick some days")
  tab.click("Dee, Mon Mar 1")
  tab.click("Dee")
  tab.click("Log a purchase")
  tab.click("Save")

  // One of March's 31 days has gone.
  expect tab.texts(css(".plans li"))[..2]
    == ["Cheapest mix 1 month $9.67", "As bought 1 month $9.67"]
  expect tab.texts(css("h3")) == ["Too early to advise"]
}

test "a name has to be given, and can't be someone else's" {
  tab = open_with(small_firm(), "/week")
  tab.click("Add a person")
  tab.type("Name", "  ")
  tab.click("Save")
  expect tab.is_visible("Give them a name.")
  tab.type("Name", "ann ")
  tab.click("Save")
  expect tab.is_visible("Someone in the log has that name already.")
  tab.press("escape")
  expect tab.count(css(".person")) == 3
}

test "moving the start of someone's log leaves the earlier money out" {
  tab = open_with(small_firm(), "/people/1")
  tab.click("Edit")
  tab.type(css("dialog [type=date]"), "2026-09-14")
  tab.click("Save")

  // That leaves 169 days at $10.
  expect tab.texts(css("figcaption .key b")) == ["$1,690", "$960", "$730"]
}

test "a person who's removed comes back with Undo" {
  tab = open_with(small_firm(), "/people/1")
  tab.click("Edit")
  tab.click("Remove")
  expect tab.is_visible("2 people, logged since Sep 6, 2026")
  tab.click("Undo")
  expect figures(tab).overspent == "$2,390"
}

test "Save doesn't undo another tab's correction of the same person" {
  (field, text) = each(("Name", "Anne"), (css("dialog [type=date]"), "2026-09-14"))
  tab = open_with(small_firm(), "/people/1")
  tab.click("Edit")
  other = open_tab("/people/1")
  other.click("Edit")
  other.type(field, text)
  other.click("Save")
  tab.click("Save")
  other.click("Edit")
  expect other.value(field) == text
}
