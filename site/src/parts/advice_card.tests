// What notes do to the advice. Today is Monday, March 1, 2027.
import test_tabs { BrowserTab, css }
import ../firm { daily_user, days_between, firm_of, midweek, open_ana, open_flo, open_with, seat }
import ../page { Figures, card, figures }
import ../rules/helpers { away, bought, day_passes_for, leaving, project, renewing }
import ../rules/notes { Circumstance }
import ../rules/purchases { Notice, Purchase }

with test_tabs

fn reasons(tab: BrowserTab) -> Text { card(tab, ".reasons").join("") }

test "a leaver only needs passes up to their last working day" {
  (last_day, expected, verdict, saving) = each(
    ("2027-06-16", "45 days", "Cancel, and buy months as they're needed", "$1,800"),
    ("2027-04-15", "1 day", "Cancel, and buy day passes", "$2,360"),
    ("2027-04-14", "0 days", "Cancel it", "$2,400"),
    ("2027-02-26", "0 days", "Cancel it", "$2,400"),
  )
  tab = open_ana([leaving(last_day)])
  expect card(tab, "h3") == [verdict] and card(tab, ".noted").size == 1
  expect card(tab, ".badge") == [if last_day == "2027-02-26" { "Left" } else { "Steady" }]
  expect reasons(tab)
    == "Used on 60 days in the last 12 weeks, against 60 in the 12 before. If the "
      + "last 24 weeks repeat, and allowing for what's noted, the year from Apr 15, 2027 will have "
      + "{expected} of use."
  expect figures(tab).committed == "$289.32" and figures(tab).saving == saving
}

test "a project adds its days to those that are repeated" {
  before = open_flo([])
  expect card(before, "h3") == ["Cancel, and buy day passes"]
  expect card(before, ".saving") == ["Could save $320 in that year"]
  tab = open_flo([midweek])
  expect card(tab, "h3") == ["Let it renew"] and reasons(tab).contains("will have 91 days of use.")
}

test "leave takes away both project days and repeated ones" {
  tab = open_flo([away("2027-07-01", "2027-09-30"), midweek])
  expect card(tab, ".noted") == [
    "Project from May 3, 2027 to Jul 30, 2027, on Tue, Wed, and Thu.",
    "Away from Jul 1, 2027 to Sep 30, 2027.",
  ]
  expect reasons(tab).contains("will have 65 days of use.")
  expect card(tab, ".cost-bar")[1] == "Buy afresh 2 months and 30 day passes $1,800"
  expect card(tab, ".saving") == ["Could save $600 in that year"]
}

test "a card names just the notes that reach into its year" {
  (says, is_named) = each(
    (away("2027-04-01", "2027-04-14"), false),
    (away("2027-04-01", "2027-04-15"), true),
    (project("2028-04-14", "2028-05-01"), true),
    (project("2028-04-15", "2028-05-01"), false),
    (leaving("2028-04-14"), true),
    (leaving("2028-04-15"), false),
  )
  tab = open_ana([says])
  expect card(tab, ".noted").size == if is_named { 1 } else { 0 }
  expect reasons(tab).contains("what's noted") == is_named
}

test "when a project makes a year worth buying, the caution counts days and not months" {
  notes = [project("2027-03-02", "2027-12-31")]
  tab = open_with(firm_of("Di", [], [bought(:day, "2027-02-22")], notes), "/renewals")
  expect card(tab, "h3") == ["Switch to yearly"]
  expect reasons(tab).ends_with(
    "will have 219 days of use. A year only pays off if it's used on about 60 days or more."
  )
}

test "weeks of leave are skipped, so a daily user keeps his seat until the note is undone" {
  tab = open_with(firm_of("Cy", days_between("2026-04-15", "2027-01-15"), [seat], []), "/people/1")
  expect card(tab, "h3") == ["Cancel it"]
  tab.click("Add a note")
  tab.type("First day", "2027-01-18")
  tab.type("Last day", "2027-03-05")
  tab.click("Save")
  expect card(tab, "h3") == ["Let it renew"] and card(tab, ".noted") == []
  expect card(tab, ".badge") == ["Away"]
  expect reasons(tab)
    == "Used on 60 days in the last 12 weeks that count, against 60 in the 12 "
      + "before. 6 weeks with leave or a project were skipped. If the last 24 weeks that count "
      + "repeat, the year from Apr 15, 2027 will have 262 days of use."
  kept = Figures {
    as_bought: "$2,110.68",
    cheapest: "$2,110.68",
    overspent: "$0",
    committed: "$289.32",
    saving: "$0",
  }

  expect figures(tab) == kept
  tab.click("Undo")
  expect figures(tab) == Figures { ..kept, saving: "$2,400" }
  tab.click("Renewals")
  expect card(tab, "h3") == ["Cancel it"]
}

fn open_gil(notes: [Circumstance]) -> BrowserTab {
  days = days_between("2026-09-14", "2027-01-11", [1]) + days_between("2027-01-18", "2027-02-26")
  open_with(firm_of("Gil", days, day_passes_for(days), notes, since: "2026-09-14"), "/people/1")
}

test "a finished project isn't taken for growth" {
  tab = open_gil([project("2027-01-18", "2027-02-26")])
  expect tab.texts(css("hgroup p")) == [
    "Steady Used on 9 days in the last 9 weeks that count, against 9 in the 9 before. "
      + "6 weeks with leave or a project were skipped.",
  ]
  expect card(tab, "h3") == [] and figures(tab).overspent == "$720"
}

test "with no note, those busy weeks are taken for growth" {
  tab = open_gil([])
  expect not tab.has_text(css("main"), "skipped")
  expect card(tab, "h3") + card(tab, ".saving")
    == ["Switch to yearly", "Could save $8,080 in that year"]
  expect figures(tab).overspent == "$720"
}

fn tick_today(tab: BrowserTab, name: Str) {
  tab.click("Tick days")
  tab.click("{name}, Mon Mar 1")
}

const blames_notes = "Because of leave or a project, too few weeks count."

test "a project is never repeated, however few weeks it leaves, and whatever is ticked today" {
  (first_day, heading) = each(
    (
      "2026-10-12",
      "Steady Used on 2 days in the last 2 weeks that count, against 2 in the 2 before. 20",
    ),
    ("2026-10-11", "Too early to say {blames_notes} Advice needs 4 whole weeks without either. 21"),
  )
  tab = open_gil([project(first_day, "2027-02-26")])
  if each(false, true) {
    tick_today(tab, "Gil")
    tab.click(css("button.unpaid"))
    tab.visit("/people/1")
  }

  expect card(tab, "h3") == []
  expect tab.texts(css("hgroup p")) == ["{heading} weeks with leave or a project were skipped."]
  expect figures(tab).overspent == "$720"
}

fn open_ann(notes: [Circumstance]) -> BrowserTab {
  (days, leave) = (days_between("2026-12-21", "2027-01-08"), away("2027-01-11", "2027-02-28"))
  open_with(firm_of("Ann", days, [seat], [leave] + notes, since: "2026-12-21"), "/renewals")
}

test "leave that leaves under four weeks makes it too early, and the card says so" {
  tab = open_ann([])
  expect card(tab, "h3") == ["Too early to advise"]
  expect reasons(tab)
    == "{blames_notes} Advice needs 4 whole weeks without either. 7 weeks with leave or a project "
      + "were skipped."
  expect figures(tab).saving == "$0"
}

test "she still gets a verdict if she has left when the seat renews" {
  tab = open_ann([leaving("2027-04-14")])
  expect card(tab, "h3") + card(tab, ".saving") == ["Cancel it", "Could save $2,400 in that year"]
  expect reasons(tab)
    == "{blames_notes} A trend needs 4 whole weeks without either. 7 weeks with leave or a project "
      + "were skipped. Going by the notes alone, the year from Apr 15, 2027 will have 0 days of use."
}

test "with too few weeks and no subscription, there's a plan for the project days alone" {
  tab = open_gil([project("2026-10-11", "2027-03-03")])
  expect card(tab, "h3") == ["Plan on 2 day passes"] and card(tab, ".saving") == []
  expect reasons(tab).starts_with(blames_notes)
}

test "leave is only blamed if the log would be long enough without it" {
  (since, is_blamed) = each(("2027-02-01", true), ("2027-02-02", false))
  notes = [away("2027-02-15", "2027-02-15")]
  log = daily_user("Ann", [seat], notes, since: since)
  tab = open_with(log, "/renewals")
  expect card(tab, "h3") == ["Too early to advise"]
  expect reasons(tab)
    .starts_with(if is_blamed { blames_notes } else { "Advice needs 4 whole weeks in the log." })
}

test "ticking her first day back doesn't cost a daily user her seat" {
  (days, leave) = (days_between("2026-11-02", "2026-11-27"), away("2026-11-30", "2027-02-26"))
  tab = open_with(firm_of("Bea", days, [seat], [leave], since: "2026-11-02"), "/renewals")
  if each(false, true) {
    tick_today(tab, "Bea")
    tab.click("Renewals")
  }

  expect card(tab, "h3") == ["Let it renew"] and reasons(tab).ends_with("have 262 days of use.")
}

test "a newcomer gets a plan for her project, with no saving" {
  expect card(open_with(firm_of("Ivy", [], [], [], since: "2027-03-01"), "/renewals"), "h3") == []
  notes = [project("2027-04-05", "2027-06-08")]
  tab = open_with(firm_of("Ivy", [], [], notes, since: "2027-03-01"), "/people/1")
  expect card(tab, "h3") == ["Plan on 2 months and 2 day passes"]
  expect card(tab, ".cost-bar b") == ["$680"]
  expect reasons(tab)
    == "The log is too short for a trend, which needs 4 whole weeks. Going by the "
      + "notes alone, the year from Mar 2, 2027 will have 47 days of use."
  expect not tab.has_text(css("main"), "Advice needs") and figures(tab).saving == "$0"
}

test "a short log's ticks and day passes add nothing to that plan" {
  (days, passes) = (days_between("2027-02-08", "2027-02-26"), [bought(:day, "2027-02-26")])
  notes = [project("2027-04-05", "2027-06-08"), away("2027-06-08", "2027-06-08")]
  tab = open_with(firm_of("Ivy", days, passes, notes, since: "2027-02-08"), "/renewals")
  expect card(tab, "h3") == ["Plan on 2 months and 1 day pass"] and card(tab, ".saving") == []
}

test "a newcomer's seat only gets a verdict if she has left when its year begins" {
  days = days_between("2027-02-22", "2027-02-26")
  (says, verdict, saving) = each(
    (leaving("2027-04-14"), "Cancel it", "$2,400"),
    (leaving("2027-04-15"), "Too early to advise", "$0"),
    (away("2027-03-01", "2029-01-01"), "Too early to advise", "$0"),
    (project("2027-04-05", "2027-06-08"), "Too early to advise", "$0"),
  )
  tab = open_with(firm_of("Jo", days, [seat], [says], since: "2027-02-22"), "/people/1")
  expect card(tab, "h3") == [verdict]
  expect tab.has_text(css("main"), "Advice needs 4 whole weeks") == (saving == "$0")
  expect figures(tab).saving == saving
}

// Lee uses it daily, and has a month that renews on the 20th.
fn open_lee(price: Int, last_day: Str, notice: Notice = 1) -> BrowserTab {
  month = Purchase { ..renewing(:month, "2026-04-20", notice: notice), price }
  open_with(daily_user("Lee", [month], [leaving(last_day)], since: "2026-04-20"), "/renewals")
}

test "a leaver's seat is kept until they leave, and the card says when to cancel it" {
  (price, last_day, notice, carrying_on, deadline, renews) = each(
    (150_00, "2027-07-19", 1, "4 months $600", "Jul 19, 2027", "Jul 20, 2027"),
    (150_00, "2027-07-20", 1, "5 months $750", "Aug 19, 2027", "Aug 20, 2027"),
    (150_00, "2027-07-19", 30, "3 months $450", "Jun 20, 2027", "Jul 20, 2027"),
    (220_00, "2027-12-17", 1, "9 months $1,980", "Dec 19, 2027", "Dec 20, 2027"),
    (150_00, "2028-02-19", 1, "11 months $1,650", "Feb 19, 2028", "Feb 20, 2028"),
  )
  tab = open_lee(price, last_day, notice: notice)
  expect card(tab, "h3") == ["Let it renew"] and card(tab, ".saving") == []
  expect card(tab, ".cost-bar")[0] == "Carry on {carrying_on}"
  expect card(tab, ".stop")
    == ["To stop the first renewal after they leave, on {renews}, cancel by {deadline}."]
}

test "there's no such date if every renewal of the year is needed" {
  tab = open_lee(150_00, "2028-02-20")
  expect card(tab, "h3") == ["Let it renew"] and card(tab, ".stop") == []
  expect card(tab, ".cost-bar")[0] == "Carry on 12 months $1,800"
  yearly = open_ana([leaving("2028-02-20")])
  expect card(yearly, "h3") == ["Let it renew"] and card(yearly, ".stop") == []
}

test "a leaver's saving, and the time that a year takes to pay off, go by the months that are left" {
  tab = open_lee(300_00, "2027-12-17")
  expect card(tab, "h3") + card(tab, ".saving")
    == ["Switch to yearly", "Could save $300 in that year"]
  expect card(tab, ".cost-bar") == ["Carry on 9 months $2,700", "Buy afresh 1 year $2,400"]
  expect reasons(tab).ends_with("A year only pays off if this pace lasts for about 8 months.")
  expect card(tab, ".stop") == []
}

test "a whole year is compared only if they have left before its first renewal" {
  (last_day, saving) = each(("2027-03-19", "$1,800"), ("2027-03-20", "$150"))
  tab = open_lee(150_00, last_day)
  expect card(tab, "h3") + card(tab, ".saving") == ["Cancel it", "Could save {saving} in that year"]
}
