import test_tabs { BrowserTab, css, wait }
import ../firm {
  add, awkward_firm, daily_user, days_between, empty_firm, firm_of, open_with, seat, small_firm,
}
import ../page { calendar_lines, card, figures }
import ../rules/calendar { Day, Term }
import ../rules/helpers { bought, day_passes_for, on, renewing, weekly }
import ../rules/log { Log }
import ../rules/purchases { Purchase }

with test_tabs

test "each subscription has its advice, with the nearest deadline first" {
  tab = open_with(small_firm(), "/renewals")
  expect tab.texts(css("h3")) == ["Cancel, and buy day passes", "Switch to yearly"]
  expect tab.texts(css(".habit")) == [
    "Yearly at $3,650, renewing on Apr 1, 2027. The last day to cancel is Mar 1, 2027 (today).",
    "Monthly at $280, renewing on Mar 6, 2027. The last day to cancel is Mar 5, 2027 (in 4 days).",
  ]
}

test "the advice shows its working" {
  tab = open_with(small_firm(), "/renewals")
  expect card(tab, "li", name: "Ann")
    == ["Carry on 1 year $3,650", "Buy afresh 52 day passes $2,080"]
  expect card(tab, ".best b", name: "Ann") == ["$2,080"]
  expect card(tab, ".saving", name: "Ann") == ["Could save $1,570 in that year"]
  expect card(tab, "li", name: "Bo") == ["Carry on 12 months $3,360", "Buy afresh 1 year $2,400"]
  expect card(tab, ".reasons", name: "Bo") == [
    "Used on 60 days in the last 12 weeks, against 60 in the 12 before. If the last 24 weeks "
      + "repeat, the year from Mar 6, 2027 will have 260 days of use. A year only pays off "
      + "if this pace lasts for about 9 months.",
  ]
}

test "a deadline that goes by overnight turns that renewal into committed money" {
  tab = open_with(small_firm(), "/renewals")
  expect tab.texts(css(".leaf.near")) == ["Mar 1", "Mar 5"]
  wait(16h)
  expect tab.texts(css(".leaf.near")) == ["Mar 5"]
  expect tab.texts(css(".advice .who")) == ["Bo", "Ann"]
  expect card(tab, ".habit b", name: "Ann")
    == ["The last day to cancel is Mar 1, 2028 (in 365 days)."]
  expect card(tab, "footer small", name: "Ann") == [
    "It's too late to stop the $3,650 due from Apr 1, 2027. Everything up to Mar 31, 2028 is "
      + "committed, and isn't counted as a saving.",
  ]
}

test "a deadline goes by at the purchaser's own midnight" {
  // At 13:00 UTC it's March 2 in Auckland. Sixteen hours later it's still March 1 in Honolulu.
  (zone, hours, deadline) = each(
    ("Pacific/Auckland", 4h, "Mar 1, 2028 (in 365 days)"),
    ("Pacific/Honolulu", 20h, "Mar 1, 2027 (today)"),
  )
  tab = open_with(small_firm(), "/renewals", zone: zone)
  wait(hours)
  expect card(tab, ".habit b", name: "Ann") == ["The last day to cancel is {deadline}."]
}

test "with no subscriptions there's no deadline" {
  tab = open_with(empty_firm(), "/renewals")
  expect tab.is_visible("Nothing is set to renew, so there's no deadline to miss.")
}

test "the deadlines can be put in a calendar" {
  tab = open_with(small_firm(), "/renewals")
  expect calendar_lines(tab, ["DTSTART", "SUMMARY"]) == [
    "DTSTART;VALUE=DATE:20270301",
    "SUMMARY:Last day to cancel Draftline for Ann",
    "DTSTART;VALUE=DATE:20270305",
    "SUMMARY:Last day to cancel Draftline for Bo",
  ]
}

fn event_ids(log: Log) -> List<Text> { calendar_lines(open_with(log, "/renewals"), ["UID:"]) }

test "another program's deadline on the same day is another event" {
  expect event_ids(small_firm())[0] != event_ids(Log { ..small_firm(), program: "Inkwell" })[0]
}

test "two events have one id just when they're the same deadline of the same program" {
  names: List<Text> = ["Draftline", "Draftline-2", "2-Draftline", "Draft,\nline", "é".repeat(60)]
  var ids = List<Text>()
  for name in names {
    var log = Log { ..small_firm(), program: name }
    before = event_ids(log)
    log.prices.day = 1_00
    expect event_ids(log) == before
    ids.extend(before)
  }

  expect Set.of(ids).size == 2 * names.size
}

test "someone who never used it can only save the renewal that isn't committed" {
  tab = open_with(awkward_firm(), "/renewals")
  expect card(tab, "h3", name: "Di") == ["Cancel it"]
  expect card(tab, ".saving", name: "Di") == ["Could save $3,650 in that year"]
  expect card(tab, ".reasons", name: "Di") == [
    "No day of use has been logged. If the last 6 weeks repeat, the year from Mar 15, 2028 will have 0 days of use.",
  ]
  expect card(tab, "footer small", name: "Di") == [
    "It's too late to stop the $3,650 due from Mar 15, 2027. Everything up to Mar 14, 2028 is "
      + "committed, and isn't counted as a saving.",
  ]
}

test "a change that saves too little isn't offered as a saving" {
  tab = open_with(awkward_firm(), "/renewals")
  expect card(tab, "h3", name: "Flo") == ["Let it renew"]
    and card(tab, ".saving", name: "Flo") == []
  expect card(tab, "li", name: "Flo")
    == ["Carry on 1 year $2,100", "Buy afresh 52 day passes $2,080"]
  expect card(tab, ".best b", name: "Flo") == ["$2,100", "$2,080"]
  expect card(tab, ".reasons", name: "Flo")[0]
    .ends_with("A change would save under 5%, which is less than a forecast can promise.")
}

test "beside a seat that's kept, only a dearer plan has the color of waste" {
  (price, best): (Int, List<Text>) = each((2400_00, ["$2,400", "$2,400"]), (2399_00, ["$2,399"]))
  tab = open_with(
    firm_of("Di", weekly("2026-09-14", 24, 5), [Purchase { ..seat, price }], []),
    "/renewals",
  )
  expect card(tab, "h3", name: "Di") == ["Let it renew"]
    and card(tab, ".best b", name: "Di") == best
}

test "each of a person's two seats has a card, and the cards add up to the overview's saving" {
  tab = open_with(awkward_firm(), "/renewals")
  expect tab.texts(css(".advice .who")) == ["Ed", "Flo", "Ed", "Di"]
  expect card(tab, "h3", name: "Ed") == ["Cancel it", "Cancel, and buy again at the list price"]
  expect card(tab, ".reasons", name: "Ed")[0]
    .ends_with("Other purchases cover the days that are expected.")
  expect tab.texts(css(".saving")) == [
    "Could save $3,600 in that year",
    "Could save $1,250 in that year",
    "Could save $3,650 in that year",
  ]
  expect figures(tab).saving == "$8,500"
  expect tab.texts(css(".coming-up li")) == [
    "Mar 2 Ed Tomorrow Cancel it to save $3,600 in that year",
    "Mar 31 Flo In 30 days Let it renew",
    "Sep 2 Ed In 185 days Cancel, and buy again at the list price to save $1,250 in that year",
    "Feb 14 2028 Di In 350 days Cancel it to save $3,650 in that year Di hasn't ticked any day so far, and "
      + "the advice takes that to mean no use.",
  ]
}

test "a term that began today isn't called due" {
  var log = small_firm()
  log.add_purchase(5, renewing(:month, "2027-02-01"))
  expect card(open_with(log, "/renewals"), "footer small", name: "Cy")
    == ["Everything up to Mar 31, 2027 is committed, and isn't counted as a saving."]
}

// Di has used it on every weekday.
fn reasons_with(purchases: [Purchase]) -> Text {
  log = daily_user("Di", purchases, [], since: "2026-09-14")
  card(open_with(log, "/renewals"), ".reasons", name: "Di")[0]
}

test "the forecast counts the days that another purchase covers" {
  // There are 144 weekdays from March 14 to the end of September.
  expect reasons_with([bought(:year, "2026-10-01"), renewing(:month, "2026-09-14")]).ends_with(
    "the year from Mar 14, 2027 will have 261 days of use. Other purchases cover 144 of them."
  )
}

test "what has been bought never changes how much use is forecast" {
  habit =
    each(renewing(:month, "2026-09-02"), bought(:day, "2027-03-01"), bought(:month, "2027-02-02"))
  ahead = each(bought(:day, "2027-06-01", count: 30), bought(:month, "2027-04-01", count: 3))

  // Each habit's year begins on March 2.
  expect reasons_with([habit, ahead]).contains(" will have 262 days of use.")
}

test "a cheaper year in place of a dearer one comes with no warning that it may not pay" {
  dear = Purchase { ..renewing(:year, "2026-09-03"), price: 3650_00 }
  expect not reasons_with([dear]).contains("A year only pays off")
}

test "a year is called a risk just when carrying on could be stopped sooner" {
  term = each(Term.day, :month, :year)
  habit = if term == :day { bought(term, "2027-02-26") } else { renewing(term, "2026-09-03") }
  dearer = Purchase { ..habit, price: habit.price * each(2, 10) }
  expect reasons_with([dearer]).contains("A year only pays off") == (term != :year)
}

// Di has two busy spells, and two odd days. Her forecast repeats the 24 weeks from September 14.
const busy_spells: List<Day> =
  weekly("2026-10-05", 4, 5) + weekly("2027-01-04", 4, 5) + [on("2026-11-16"), on("2027-02-15")]

fn open_with_busy_spells(purchases: [Purchase]) -> BrowserTab {
  var log = empty_firm()
  add(edit log, "Di", "2026-09-14", busy_spells, purchases)
  open_with(log, "/renewals")
}

test "someone who buys a month for each busy spell isn't offered a saving for doing so" {
  months = [bought(:month, "2026-10-05"), bought(:month, "2027-01-04")]
  tab = open_with_busy_spells(months + [bought(:day, "2026-11-16"), bought(:day, "2027-02-15")])
  expect card(tab, "h3", name: "Di") == ["Plan on 5 months and 4 day passes"]
  expect card(tab, "li", name: "Di") == ["Cheapest 5 months and 4 day passes $1,660"]
  expect figures(tab).saving == "$0"
}

test "someone who buys a day pass for each day of a busy spell is told to buy months" {
  earlier: List<Purchase> = each([], [bought(:month, "2026-08-14")])
  tab = open_with_busy_spells(earlier + day_passes_for(busy_spells))
  expect card(tab, "h3", name: "Di") == ["Buy a month for each busy spell"]
  expect card(tab, ".saving", name: "Di") == ["Could save $2,020 in that year"]
}

test "a month that ends on the first of the repeated days takes that saving away" {
  tab = open_with_busy_spells([bought(:month, "2026-08-15")] + day_passes_for(busy_spells))
  expect card(tab, "h3", name: "Di") == ["Plan on 5 months and 4 day passes"]
  expect card(tab, ".saving", name: "Di") == []
}

test "someone whose months have lapsed gets a plan, however few days are expected" {
  var log = empty_firm()
  months = [bought(:month, "2026-10-05"), bought(:month, "2027-02-22")]
  add(edit log, "Eve", "2026-09-14", [on("2026-10-05"), on("2027-02-22")], months)
  tab = open_with(log, "/renewals")
  expect card(tab, "h3", name: "Eve") == ["Plan on 5 day passes"]
  expect card(tab, "li", name: "Eve") == ["Cheapest 5 day passes $200"]
}

// Hal has a day pass for each Tuesday and Thursday, at `usual` but for the last one or ones.
fn open_hal(usual: Int, latest: [Int]) -> BrowserTab {
  days = days_between("2026-09-14", "2027-02-25", [2, 4])
  earlier = day_passes_for(days[..days.size - 1]).map(it => Purchase { ..it, price: usual })
  last = latest.map(price => Purchase { ..bought(:day, "2027-02-25"), price })
  open_with(firm_of("Hal", days, last + earlier, [], since: "2026-09-14"), "/renewals")
}

test "day passes go on at what the latest one cost, or at the list price if that's lower" {
  (usual, latest, cost, saving, months): (Int, List<Int>, Text, Text, Int) = each(
    (20_00, [30_00], "$3,150", "$750", 10),
    (50_00, [30_00], "$3,150", "$750", 10),
    (50_00, [50_00], "$4,200", "$1,800", 7),
    (20_00, [35_00, 30_00, 40_00], "$3,150", "$750", 10),
  )
  tab = open_hal(usual, latest)
  expect card(tab, "h3", name: "Hal") == ["Switch to yearly"]
  expect card(tab, "li", name: "Hal")
    == ["Carry on 105 day passes {cost}", "Buy afresh 1 year $2,400"]
  expect card(tab, ".saving", name: "Hal") == ["Could save {saving} in that year"]
  expect card(tab, ".reasons", name: "Hal")[0].ends_with("lasts for about {months} months.")
}

test "someone whose day passes are cheaper than a year has no card" {
  expect open_hal(each(20_00, 40_00), [each(20_00, 0)]).count(css(".advice")) == 0
}

test "the day passes that are advised instead are at the list price" {
  passes = day_passes_for(busy_spells).map(it => Purchase { ..it, price: 30_00 })
  expect card(open_with_busy_spells(passes), "li", name: "Di")
    == ["Carry on 92 day passes $2,760", "Buy afresh 5 months and 4 day passes $1,660"]
}

test "a day pass from before the weeks that are repeated is no habit" {
  (day, is_habit) = each(("2026-04-15", false), ("2026-09-13", false), ("2026-09-14", true))
  log = daily_user("Ivy", [bought(:day, day)], [])
  tab = open_with(log, "/renewals")
  expect card(tab, "h3", name: "Ivy") + card(tab, ".saving", name: "Ivy")
    == if is_habit {
      ["Switch to yearly", "Could save $8,080 in that year"]
    } else {
      ["Plan on 1 year"]
    }
}
