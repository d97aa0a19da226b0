// What the cards of advice say. Today is Monday, March 1, 2027.
import test_tabs { BrowserTab, css, wait }
import ../firm {
  add, awkward_firm, daily_user, days_between, empty_firm, firm_of, midweek, open_ana, open_flo,
  open_with, seat, small_firm,
}
import ../page { Figures, card, figures }
import ../rules/calendar { Day, Term }
import ../rules/helpers { away, bought, day_passes_for, leaving, on, project, renewing, weekly }
import ../rules/notes { Circumstance }
import ../rules/purchases { Notice, Purchase }

with test_tabs

fn reasons(tab: BrowserTab) -> Text { card(tab, ".reasons").join("") }

// Seats.

test "the advice shows its working" {
  tab = open_with(small_firm(), "/renewals")
  expect card(tab, "li", name: "Ann")
    == ["Carry on 1 year $3,650", "Buy afresh 52 day passes $2,080"]
  expect card(tab, ".best b", name: "Ann") == ["$2,080"]
  expect card(tab, ".saving", name: "Ann") == ["Could save $1,570 in that year"]
  expect card(tab, "li", name: "Bo") == ["Carry on 12 months $3,360", "Buy afresh 1 year $2,400"]
  expect card(tab, ".reasons", name: "Bo") == [
    "Used on 60 days in the last 12 weeks, against 60 in the 12 before. If the last 24 weeks "
      + "repeat, the year from Mar 6, 2027 will have 260 days of use. A year only pays off "
      + "if this pace lasts for about 9 months.",
  ]
}

test "a deadline that goes by overnight turns that renewal into committed money" {
  tab = open_with(small_firm(), "/renewals")
  expect tab.texts(css(".leaf.near")) == ["Mar 1", "Mar 5"]
  wait(16h)
  expect tab.texts(css(".leaf.near")) == ["Mar 5"]
  expect tab.texts(css(".advice .who")) == ["Bo", "Ann"]
  expect card(tab, ".habit b", name: "Ann")
    == ["The last day to cancel is Mar 1, 2028 (in 365 days)."]
  expect card(tab, "footer small", name: "Ann") == [
    "It's too late to stop the $3,650 due from Apr 1, 2027. Everything up to Mar 31, 2028 is "
      + "committed, and isn't counted as a saving.",
  ]
}

test "a deadline goes by at the purchaser's own midnight" {
  // At 13:00 UTC it's March 2 in Auckland. Sixteen hours later it's still March 1 in Honolulu.
  (zone, hours, deadline) = each(
    ("Pacific/Auckland", 4h, "Mar 1, 2028 (in 365 days)"),
    ("Pacific/Honolulu", 20h, "Mar 1, 2027 (today)"),
  )
  tab = open_with(small_firm(), "/renewals", zone: zone)
  wait(hours)
  expect card(tab, ".habit b", name: "Ann") == ["The last day to cancel is {deadline}."]
}

test "a term that began today isn't called due" {
  var log = small_firm()
  log.add_purchase(5, renewing(:month, "2027-02-01"))
  expect card(open_with(log, "/renewals"), "footer small", name: "Cy")
    == ["Everything up to Mar 31, 2027 is committed, and isn't counted as a saving."]
}

test "someone who never used it can only save the renewal that isn't committed" {
  tab = open_with(awkward_firm(), "/renewals")
  expect card(tab, "h3", name: "Di") == ["Cancel it"]
  expect card(tab, ".saving", name: "Di") == ["Could save $3,650 in that year"]
  expect card(tab, ".reasons", name: "Di") == [
    "No day of use has been logged. If the last 6 weeks repeat, the year from Mar 15, 2028 will have 0 days of use.",
  ]
  expect card(tab, "footer small", name: "Di") == [
    "It's too late to stop the $3,650 due from Mar 15, 2027. Everything up to Mar 14, 2028 is "
      + "committed, and isn't counted as a saving.",
  ]
}

test "a change that saves too little isn't offered as a saving" {
  tab = open_with(awkward_firm(), "/renewals")
  expect card(tab, "h3", name: "Flo") == ["Let it renew"]
    and card(tab, ".saving", name: "Flo") == []
  expect card(tab, "li", name: "Flo")
    == ["Carry on 1 year $2,100", "Buy afresh 52 day passes $2,080"]
  expect card(tab, ".best b", name: "Flo") == ["$2,100", "$2,080"]
  expect card(tab, ".reasons", name: "Flo")[0]
    .ends_with("A change would save under 5%, which is less than a forecast can promise.")
}

test "beside a seat that's kept, only a dearer plan has the color of overspending" {
  (price, best): (Int, List<Text>) = each((2400_00, ["$2,400", "$2,400"]), (2399_00, ["$2,399"]))
  tab = open_with(
    firm_of("Di", weekly("2026-09-14", 24, 5), [Purchase { ..seat, price }], []),
    "/renewals",
  )
  expect card(tab, "h3", name: "Di") == ["Let it renew"]
    and card(tab, ".best b", name: "Di") == best
}

test "each of a person's two seats has a card, and the cards add up to the overview's saving" {
  tab = open_with(awkward_firm(), "/renewals")
  expect tab.texts(css(".advice .who")) == ["Ed", "Flo", "Ed", "Di"]
  expect card(tab, "h3", name: "Ed") == ["Cancel it", "Cancel, and buy again at the list price"]
  expect card(tab, ".reasons", name: "Ed")[0]
    .ends_with("Other purchases cover the days that are expected.")
  expect tab.texts(css(".saving")) == [
    "Could save $3,600 in that year",
    "Could save $1,250 in that year",
    "Could save $3,650 in that year",
  ]
  expect figures(tab).saving == "$8,500"
  expect tab.texts(css(".coming-up li")) == [
    "Mar 2 Ed Tomorrow Cancel it to save $3,600 in that year",
    "Mar 31 Flo In 30 days Let it renew",
    "Sep 2 Ed In 185 days Cancel, and buy again at the list price to save $1,250 in that year",
    "Feb 14 2028 Di In 350 days Cancel it to save $3,650 in that year Di hasn't ticked any day so far, and "
      + "the advice takes that to mean no use.",
  ]
}

// Di has used it on every weekday.
fn reasons_with(purchases: [Purchase]) -> Text {
  log = daily_user("Di", purchases, [], since: "2026-09-14")
  card(open_with(log, "/renewals"), ".reasons", name: "Di")[0]
}

test "the forecast counts the days that another purchase covers" {
  // There are 144 weekdays from March 14 to the end of September.
  expect reasons_with([bought(:year, "2026-10-01"), renewing(:month, "2026-09-14")]).ends_with(
    "the year from Mar 14, 2027 will have 261 days of use. Other purchases cover 144 of them."
  )
}

test "what has been bought never changes how much use is forecast" {
  habit =
    each(renewing(:month, "2026-09-02"), bought(:day, "2027-03-01"), bought(:month, "2027-02-02"))
  ahead = each(bought(:day, "2027-06-01", count: 30), bought(:month, "2027-04-01", count: 3))

  // Each habit's year begins on March 2.
  expect reasons_with([habit, ahead]).contains(" will have 262 days of use.")
}

test "a cheaper year in place of a dearer one comes with no warning that it may not pay" {
  dear = Purchase { ..renewing(:year, "2026-09-03"), price: 3650_00 }
  expect not reasons_with([dear]).contains("A year only pays off")
}

test "a year is called a risk just when carrying on could be stopped sooner" {
  term = each(Term.day, :month, :year)
  habit = if term == :day { bought(term, "2027-02-26") } else { renewing(term, "2026-09-03") }
  dearer = Purchase { ..habit, price: habit.price * each(2, 10) }
  expect reasons_with([dearer]).contains("A year only pays off") == (term != :year)
}

// Day passes, and months that have lapsed.

// Di has two busy spells, and two odd days. Her forecast repeats the 24 weeks from September 14.
const busy_spells: List<Day> =
  weekly("2026-10-05", 4, 5) + weekly("2027-01-04", 4, 5) + [on("2026-11-16"), on("2027-02-15")]

fn open_with_busy_spells(purchases: [Purchase]) -> BrowserTab {
  var log = empty_firm()
  add(edit log, "Di", "2026-09-14", busy_spells, purchases)
  open_with(log, "/renewals")
}

test "someone who buys a month for each busy spell isn't offered a saving for doing so" {
  months = [bought(:month, "2026-10-05"), bought(:month, "2027-01-04")]
  tab = open_with_busy_spells(months + [bought(:day, "2026-11-16"), bought(:day, "2027-02-15")])
  expect card(tab, "h3", name: "Di") == ["Plan on 5 months and 4 day passes"]
  expect card(tab, "li", name: "Di") == ["Cheapest 5 months and 4 day passes $1,660"]
  expect figures(tab).saving == "$0"
}

test "someone who buys a day pass for each day of a busy spell is told to buy months" {
  earlier: List<Purchase> = each([], [bought(:month, "2026-08-14")])
  tab = open_with_busy_spells(earlier + day_passes_for(busy_spells))
  expect card(tab, "h3", name: "Di") == ["Buy a month for each busy spell"]
  expect card(tab, ".saving", name: "Di") == ["Could save $2,020 in that year"]
}

test "a month that ends on the first of the repeated days rules out a saving on day passes" {
  tab = open_with_busy_spells([bought(:month, "2026-08-15")] + day_passes_for(busy_spells))
  expect card(tab, "h3", name: "Di") == ["Plan on 5 months and 4 day passes"]
  expect card(tab, ".saving", name: "Di") == []
}

test "someone whose months have lapsed gets a plan, however few days are expected" {
  var log = empty_firm()
  months = [bought(:month, "2026-10-05"), bought(:month, "2027-02-22")]
  add(edit log, "Eve", "2026-09-14", [on("2026-10-05"), on("2027-02-22")], months)
  tab = open_with(log, "/renewals")
  expect card(tab, "h3", name: "Eve") == ["Plan on 5 day passes"]
  expect card(tab, "li", name: "Eve") == ["Cheapest 5 day passes $200"]
}

// Hal has a day pass for each Tuesday and Thursday, at `usual` but for the last one or ones.
fn open_hal(usual: Int, latest: [Int]) -> BrowserTab {
  days = days_between("2026-09-14", "2027-02-25", [2, 4])
  earlier = day_passes_for(days[..days.size - 1]).map(it => Purchase { ..it, price: usual })
  last = latest.map(price => Purchase { ..bought(:day, "2027-02-25"), price })
  open_with(firm_of("Hal", days, last + earlier, [], since: "2026-09-14"), "/renewals")
}

test "day passes go on at what the latest one cost, or at the list price if that's lower" {
  (usual, latest, cost, saving, months): (Int, List<Int>, Text, Text, Int) = each(
    (20_00, [30_00], "$3,150", "$750", 10),
    (50_00, [30_00], "$3,150", "$750", 10),
    (50_00, [50_00], "$4,200", "$1,800", 7),
    (20_00, [35_00, 30_00, 40_00], "$3,150", "$750", 10),
  )
  tab = open_hal(usual, latest)
  expect card(tab, "h3", name: "Hal") == ["Switch to yearly"]
  expect card(tab, "li", name: "Hal")
    == ["Carry on 105 day passes {cost}", "Buy afresh 1 year $2,400"]
  expect card(tab, ".saving", name: "Hal") == ["Could save {saving} in that year"]
  expect card(tab, ".reasons", name: "Hal")[0].ends_with("lasts for about {months} months.")
}

test "someone whose day passes are cheaper than a year has no card" {
  expect open_hal(each(20_00, 40_00), [each(20_00, 0)]).count(css(".advice")) == 0
}

test "the day passes that are advised instead are at the list price" {
  passes = day_passes_for(busy_spells).map(it => Purchase { ..it, price: 30_00 })
  expect card(open_with_busy_spells(passes), "li", name: "Di")
    == ["Carry on 92 day passes $2,760", "Buy afresh 5 months and 4 day passes $1,660"]
}

test "a day pass from before the weeks that are repeated is no habit" {
  (day, is_habit) = each(("2026-04-15", false), ("2026-09-13", false), ("2026-09-14", true))
  log = daily_user("Ivy", [bought(:day, day)], [])
  tab = open_with(log, "/renewals")
  expect card(tab, "h3", name: "Ivy") + card(tab, ".saving", name: "Ivy")
    == if is_habit {
      ["Switch to yearly", "Could save $8,080 in that year"]
    } else {
      ["Plan on 1 year"]
    }
}

// Leave and projects.

test "a project adds its days to those that are repeated" {
  before = open_flo([])
  expect card(before, "h3") == ["Cancel, and buy day passes"]
  expect card(before, ".saving") == ["Could save $320 in that year"]
  tab = open_flo([midweek])
  expect card(tab, "h3") == ["Let it renew"] and reasons(tab).contains("will have 91 days of use.")
}

test "leave takes away both project days and repeated ones" {
  tab = open_flo([away("2027-07-01", "2027-09-30"), midweek])
  expect card(tab, ".noted") == [
    "Project from May 3, 2027 to Jul 30, 2027, on Tue, Wed, and Thu.",
    "Away from Jul 1, 2027 to Sep 30, 2027.",
  ]
  expect reasons(tab).contains("will have 65 days of use.")
  expect card(tab, ".cost-bar")[1] == "Buy afresh 2 months and 30 day passes $1,800"
  expect card(tab, ".saving") == ["Could save $600 in that year"]
}

test "a card names just the notes that reach into its year" {
  (says, is_named) = each(
    (away("2027-04-01", "2027-04-14"), false),
    (away("2027-04-01", "2027-04-15"), true),
    (project("2028-04-14", "2028-05-01"), true),
    (project("2028-04-15", "2028-05-01"), false),
    (leaving("2028-04-14"), true),
    (leaving("2028-04-15"), false),
  )
  tab = open_ana([says])
  expect card(tab, ".noted").size == if is_named { 1 } else { 0 }
  expect reasons(tab).contains("what's noted") == is_named
}

test "when a project makes a year worth buying, the caution counts days and not months" {
  notes = [project("2027-03-02", "2027-12-31")]
  tab = open_with(firm_of("Di", [], [bought(:day, "2027-02-22")], notes), "/renewals")
  expect card(tab, "h3") == ["Switch to yearly"]
  expect reasons(tab).ends_with(
    "will have 219 days of use. A year only pays off if it's used on about 60 days or more."
  )
}

test "weeks of leave are skipped, so a daily user keeps his seat until the note is undone" {
  tab = open_with(firm_of("Cy", days_between("2026-04-15", "2027-01-15"), [seat], []), "/people/1")
  expect card(tab, "h3") == ["Cancel it"]
  tab.click("Add a note")
  tab.type("First day", "2027-01-18")
  tab.type("Last day", "2027-03-05")
  tab.click("Save")
  expect card(tab, "h3") == ["Let it renew"] and card(tab, ".noted") == []
  expect card(tab, ".badge") == ["Away"]
  expect reasons(tab)
    == "Used on 60 days in the last 12 weeks that count, against 60 in the 12 "
      + "before. 6 weeks with leave or a project were skipped. If the last 24 weeks that count "
      + "repeat, the year from Apr 15, 2027 will have 262 days of use."
  kept = Figures {
    as_bought: "$2,110.68",
    cheapest: "$2,110.68",
    overspent: "$0",
    committed: "$289.32",
    saving: "$0",
  }

  expect figures(tab) == kept
  tab.click("Undo")
  expect figures(tab) == Figures { ..kept, saving: "$2,400" }
  tab.click("Renewals")
  expect card(tab, "h3") == ["Cancel it"]
}

fn open_gil(notes: [Circumstance]) -> BrowserTab {
  days = days_between("2026-09-14", "2027-01-11", [1]) + days_between("2027-01-18", "2027-02-26")
  open_with(firm_of("Gil", days, day_passes_for(days), notes, since: "2026-09-14"), "/people/1")
}

test "a finished project isn't taken for growth" {
  tab = open_gil([project("2027-01-18", "2027-02-26")])
  expect tab.texts(css("hgroup p")) == [
    "Steady Used on 9 days in the last 9 weeks that count, against 9 in the 9 before. "
      + "6 weeks with leave or a project were skipped.",
  ]
  expect card(tab, "h3") == [] and figures(tab).overspent == "$720"
}

test "six busy weeks with no note are taken for growth" {
  tab = open_gil([])
  expect not tab.has_text(css("main"), "skipped")
  expect card(tab, "h3") + card(tab, ".saving")
    == ["Switch to yearly", "Could save $8,080 in that year"]
  expect figures(tab).overspent == "$720"
}

// Too few weeks that count.

fn tick_today(tab: BrowserTab, name: Str) {
  tab.click("Tick days")
  tab.click("{name}, Mon Mar 1")
}

const blames_notes = "Because of leave or a project, too few weeks count."

test "a project is never repeated, however few weeks it leaves, and whatever is ticked today" {
  (first_day, heading) = each(
    (
      "2026-10-12",
      "Steady Used on 2 days in the last 2 weeks that count, against 2 in the 2 before. 20",
    ),
    ("2026-10-11", "Too early to say {blames_notes} Advice needs 4 whole weeks without either. 21"),
  )
  tab = open_gil([project(first_day, "2027-02-26")])
  if each(false, true) {
    tick_today(tab, "Gil")
    tab.click(css("button.unpaid"))
    tab.visit("/people/1")
  }

  expect card(tab, "h3") == []
  expect tab.texts(css("hgroup p")) == ["{heading} weeks with leave or a project were skipped."]
  expect figures(tab).overspent == "$720"
}

fn open_ann(notes: [Circumstance]) -> BrowserTab {
  (days, leave) = (days_between("2026-12-21", "2027-01-08"), away("2027-01-11", "2027-02-28"))
  open_with(firm_of("Ann", days, [seat], [leave] + notes, since: "2026-12-21"), "/renewals")
}

test "leave that leaves under four weeks makes it too early, and the card says so" {
  tab = open_ann([])
  expect card(tab, "h3") == ["Too early to advise"]
  expect reasons(tab)
    == "{blames_notes} Advice needs 4 whole weeks without either. 7 weeks with leave or a project "
      + "were skipped."
  expect figures(tab).saving == "$0"
}

test "with too few weeks after leave, someone who has left when the seat renews gets a verdict" {
  tab = open_ann([leaving("2027-04-14")])
  expect card(tab, "h3") + card(tab, ".saving") == ["Cancel it", "Could save $2,400 in that year"]
  expect reasons(tab)
    == "{blames_notes} A trend needs 4 whole weeks without either. 7 weeks with leave or a project "
      + "were skipped. Going by the notes alone, the year from Apr 15, 2027 will have 0 days of use."
}

test "with too few weeks and no subscription, there's a plan for the project days alone" {
  tab = open_gil([project("2026-10-11", "2027-03-03")])
  expect card(tab, "h3") == ["Plan on 2 day passes"] and card(tab, ".saving") == []
  expect reasons(tab).starts_with(blames_notes)
}

test "leave is only blamed if the log would be long enough without it" {
  (since, is_blamed) = each(("2027-02-01", true), ("2027-02-02", false))
  notes = [away("2027-02-15", "2027-02-15")]
  log = daily_user("Ann", [seat], notes, since: since)
  tab = open_with(log, "/renewals")
  expect card(tab, "h3") == ["Too early to advise"]
  expect reasons(tab)
    .starts_with(if is_blamed { blames_notes } else { "Advice needs 4 whole weeks in the log." })
}

test "someone who is always on a project is always too early for advice" {
  tab = open_with(daily_user("Pat", [seat], [project("2026-04-15", "2028-12-31")]), "/renewals")
  expect card(tab, ".badge") + card(tab, "h3") == ["On a project", "Too early to advise"]
  expect reasons(tab)
    == "{blames_notes} Advice needs 4 whole weeks without either. 45 weeks with leave or a project "
      + "were skipped."
  expect card(tab, ".noted")
    == ["Project from Apr 15, 2026 to Dec 31, 2028, on Mon, Tue, Wed, Thu, and Fri."]
  expect tab.count(css(".alert")) == 0 and card(tab, ".saving") == []
}

test "ticking her first day back doesn't cost a daily user her seat" {
  (days, leave) = (days_between("2026-11-02", "2026-11-27"), away("2026-11-30", "2027-02-26"))
  tab = open_with(firm_of("Bea", days, [seat], [leave], since: "2026-11-02"), "/renewals")
  if each(false, true) {
    tick_today(tab, "Bea")
    tab.click("Renewals")
  }

  expect card(tab, "h3") == ["Let it renew"] and reasons(tab).ends_with("have 262 days of use.")
}

test "a newcomer gets a plan for her project, with no saving" {
  expect card(open_with(firm_of("Ivy", [], [], [], since: "2027-03-01"), "/renewals"), "h3") == []
  notes = [project("2027-04-05", "2027-06-08")]
  tab = open_with(firm_of("Ivy", [], [], notes, since: "2027-03-01"), "/people/1")
  expect card(tab, "h3") == ["Plan on 2 months and 2 day passes"]
  expect card(tab, ".cost-bar b") == ["$680"]
  expect reasons(tab)
    == "The log is too short for a trend, which needs 4 whole weeks. Going by the "
      + "notes alone, the year from Mar 2, 2027 will have 47 days of use."
  expect not tab.has_text(css("main"), "Advice needs") and figures(tab).saving == "$0"
}

test "a short log's ticks and day passes add nothing to the plan for a project" {
  (days, passes) = (days_between("2027-02-08", "2027-02-26"), [bought(:day, "2027-02-26")])
  notes = [project("2027-04-05", "2027-06-08"), away("2027-06-08", "2027-06-08")]
  tab = open_with(firm_of("Ivy", days, passes, notes, since: "2027-02-08"), "/renewals")
  expect card(tab, "h3") == ["Plan on 2 months and 1 day pass"] and card(tab, ".saving") == []
}

test "a newcomer's seat only gets a verdict if she has left when its year begins" {
  days = days_between("2027-02-22", "2027-02-26")
  (says, verdict, saving) = each(
    (leaving("2027-04-14"), "Cancel it", "$2,400"),
    (leaving("2027-04-15"), "Too early to advise", "$0"),
    (away("2027-03-01", "2029-01-01"), "Too early to advise", "$0"),
    (project("2027-04-05", "2027-06-08"), "Too early to advise", "$0"),
  )
  tab = open_with(firm_of("Jo", days, [seat], [says], since: "2027-02-22"), "/people/1")
  expect card(tab, "h3") == [verdict]
  expect tab.has_text(css("main"), "Advice needs 4 whole weeks") == (saving == "$0")
  expect figures(tab).saving == saving
}

// Leavers.

test "a leaver only needs passes up to their last working day" {
  (last_day, expected, verdict, saving) = each(
    ("2027-06-16", "45 days", "Cancel, and buy months as they're needed", "$1,800"),
    ("2027-04-15", "1 day", "Cancel, and buy day passes", "$2,360"),
    ("2027-04-14", "0 days", "Cancel it", "$2,400"),
    ("2027-02-26", "0 days", "Cancel it", "$2,400"),
  )
  tab = open_ana([leaving(last_day)])
  expect card(tab, "h3") == [verdict] and card(tab, ".noted").size == 1
  expect card(tab, ".badge") == [if last_day == "2027-02-26" { "Left" } else { "Steady" }]
  expect reasons(tab)
    == "Used on 60 days in the last 12 weeks, against 60 in the 12 before. If the "
      + "last 24 weeks repeat, and allowing for what's noted, the year from Apr 15, 2027 will have "
      + "{expected} of use."
  expect figures(tab).committed == "$289.32" and figures(tab).saving == saving
}

// Lee uses it daily, and has a month that renews on the 20th.
fn open_lee(price: Int, last_day: Str, notice: Notice = 1) -> BrowserTab {
  month = Purchase { ..renewing(:month, "2026-04-20", notice: notice), price }
  open_with(daily_user("Lee", [month], [leaving(last_day)], since: "2026-04-20"), "/renewals")
}

test "a leaver's seat is kept until they leave, and the card says when to cancel it" {
  (price, last_day, notice, carrying_on, deadline, renews) = each(
    (150_00, "2027-07-19", 1, "4 months $600", "Jul 19, 2027", "Jul 20, 2027"),
    (150_00, "2027-07-20", 1, "5 months $750", "Aug 19, 2027", "Aug 20, 2027"),
    (150_00, "2027-07-19", 30, "3 months $450", "Jun 20, 2027", "Jul 20, 2027"),
    (220_00, "2027-12-17", 1, "9 months $1,980", "Dec 19, 2027", "Dec 20, 2027"),
    (150_00, "2028-02-19", 1, "11 months $1,650", "Feb 19, 2028", "Feb 20, 2028"),
  )
  tab = open_lee(price, last_day, notice: notice)
  expect card(tab, "h3") == ["Let it renew"] and card(tab, ".saving") == []
  expect card(tab, ".cost-bar")[0] == "Carry on {carrying_on}"
  expect card(tab, ".stop")
    == ["To stop the first renewal after they leave, on {renews}, cancel by {deadline}."]
}

test "a leaver's card gives no later date for canceling if every renewal of the year is needed" {
  tab = open_lee(150_00, "2028-02-20")
  expect card(tab, "h3") == ["Let it renew"] and card(tab, ".stop") == []
  expect card(tab, ".cost-bar")[0] == "Carry on 12 months $1,800"
  yearly = open_ana([leaving("2028-02-20")])
  expect card(yearly, "h3") == ["Let it renew"] and card(yearly, ".stop") == []
}

test "a leaver's saving, and the time that a year takes to pay off, go by the months that are left" {
  tab = open_lee(300_00, "2027-12-17")
  expect card(tab, "h3") + card(tab, ".saving")
    == ["Switch to yearly", "Could save $300 in that year"]
  expect card(tab, ".cost-bar") == ["Carry on 9 months $2,700", "Buy afresh 1 year $2,400"]
  expect reasons(tab).ends_with("A year only pays off if this pace lasts for about 8 months.")
  expect card(tab, ".stop") == []
}

test "a leaver's whole year is compared only if they have left before its first renewal" {
  (last_day, saving) = each(("2027-03-19", "$1,800"), ("2027-03-20", "$150"))
  tab = open_lee(150_00, last_day)
  expect card(tab, "h3") + card(tab, ".saving") == ["Cancel it", "Could save {saving} in that year"]
}
