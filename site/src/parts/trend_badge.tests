import test_tabs { css }
import ../firm { daily_user, open_with, seat, small_firm }
import ../rules/helpers { away, leaving, on, project }
import ../rules/notes { Circumstance }

with test_tabs

test "having left comes before being away, that before a project, and that before the trend" {
  (leave, weekends) =
    (away("2027-03-01", "2027-03-01"), project("2027-02-01", "2027-03-01", [6, 7]))
  (notes, badge): (List<Circumstance>, Text) = each(
    ([weekends, leave, leaving("2027-02-28")], "Left"),
    ([weekends, leave, leaving("2027-03-01")], "Away"),
    ([weekends, away("2027-03-02", "2027-03-05")], "On a project"),
    ([away("2027-02-22", "2027-02-28"), project("2027-03-02", "2027-03-05")], "Steady"),
  )
  tab = open_with(daily_user("Ana", [seat], notes), "/")
  expect tab.texts(css("tbody .badge")) == [badge]
  tab.click("Ana")
  expect tab.texts(css("hgroup .badge, .advice .badge")) == [badge, badge]
}

test "people are sorted by the badge that they show" {
  var log = small_firm()
  log.save_note(5, none, leaving("2027-02-26"))
  log.add_person("Di", on("2027-03-01"))
  log.save_note(1, none, away("2027-03-01", "2027-03-05"))
  tab = open_with(log, "/")
  tab.click("Use")
  expect tab.texts(css("tbody .badge")) == ["Too early to say", "Steady", "Away", "Left"]
}
