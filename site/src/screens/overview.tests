import test_tabs { BrowserTab, css }
import ../firm { add, days_between, firm_of, open_with, small_firm }
import ../page { Figures, figures }
import ../rules/calendar { Day }
import ../rules/helpers { day_passes_for, on }
import ../rules/log { Log }
import ../rules/passes { Prices }

with test_tabs

test "the firm's figures" {
  tab = open_with(small_firm(), "/")
  expect tab.is_visible("3 people, logged since Apr 1, 2026")

  // Ann could save $3,650 less 52 Mondays, and Bo twelve months less one year.
  expect tab.texts(css(".stats > div")) == [
    "As bought $5,070 Includes $40 owed",
    "Cheapest in hindsight $2,680 For the same days",
    "Overspent $2,390 Already gone",
    "Committed $340 Too late to cancel",
    "You could still save $2,530 Adds up years that start on different dates",
  ]

  // Just these two have a color.
  expect tab.texts(css(".stats .overspent")) == ["$2,390"]
  expect tab.texts(css(".stats .saving")) == ["$2,530"]
}

test "a tick that's dated after today leaves the money for later days committed" {
  var log = small_firm()
  log.set_used(1, [on("2027-03-30")], true)

  // Ann's cheapest plan needs one more day pass, and her year still has 30 days to run.
  expect figures(open_with(log, "/")) is Figures {
    as_bought: "$5,070",
    cheapest: "$2,720",
    overspent: "$2,350",
    committed: "$340",
    ..,
  }
}

test "each person's figures, with the most overspent first" {
  tab = open_with(small_firm(), "/")
  expect tab.texts(css("tbody tr")) == [
    "A Ann Steady 24 $3,350 $960 $2,390",
    "B Bo Steady 125 $1,640 $1,640 $0",
    "C Cy Too early to say 2 $80 $80 $0",
  ]

  // The longest bar is Ann's $3,350.
  expect tab.attribute(css("tr:first-of-type .needed"), "style") == "width: 28%;"
  expect tab.attribute(css("tr:first-of-type .overspent-fill"), "style") == "width: 71%;"
}

test "long figures stay in their columns" {
  var log = small_firm()
  (log.currency, log.prices) =
    (:chf, Prices { day: 999_999_99, month: 999_999_99, year: 999_999_99 })
  tab = open_with(log, "/")
  tab.resize(each(360, 1280), 800)
  expect not tab.overflows_horizontally(css(".stats dd"))
}

fn eve(paid: [Day], unpaid: [Day]) -> Log {
  firm_of("Eve", paid + unpaid, day_passes_for(paid), [], since: "2027-02-01")
}

const first_seven: List<Day> = days_between("2027-02-01", "2027-02-09")
const later_seven: List<Day> = days_between("2027-02-15", "2027-02-23")

// What's overspent in the totals, in Eve's row, and at the end of each chart.
fn overspent_everywhere(tab: BrowserTab) -> List<Text> {
  tab.visit("/")
  overview = [figures(tab).overspent] + tab.texts(css("tbody strong, .key.overspent-fill b"))
  tab.visit("/people/1")
  overview + tab.texts(css(".key.overspent-fill b"))
}

test "money that's only owed isn't overspent, until it's spent" {
  tab = open_with(eve(first_seven, later_seven), "/")
  expect tab.texts(css(".stats > div"))[..2]
    == ["As bought $560 Includes $280 owed", "Cheapest in hindsight $300 For the same days"]
  expect overspent_everywhere(tab) == ["$0", "$0", "$0", "$0"]
  for monday in ["2027-02-15", "2027-02-22"] {
    tab.visit("/week?of={monday}")
    tab.click(css("button.unpaid"))
  }

  expect overspent_everywhere(tab) == ["$260", "$260", "$260", "$260"]
}

test "a tick with nothing bought leaves what's overspent as it was" {
  (unpaid, rest): (List<Day>, Text?) =
    each(([], none), ([on("2027-02-15")], "$40"), ([on("2027-03-01")], none))
  tab = open_with(eve(days_between("2027-02-01", "2027-02-10"), unpaid), "/")
  expect tab.texts(css(".rest")).first() == rest.map(
    it => "As bought is $60 more than the cheapest plan. Of that, $20 is overspent, and the other "
      + "{it} comes from what's owed."
  )
  expect overspent_everywhere(tab) == ["$20", "$20", "$20", "$20"]
}

test "a difference that isn't overspent is put down to what's owed, for the firm and each person" {
  var log = eve(first_seven, later_seven)
  eight = days_between("2027-02-01", "2027-02-10")
  add(edit log, "Gus", "2027-02-01", eight, day_passes_for(eight))
  tab = open_with(log, "/")
  expect tab.texts(css(".rest")) == [
    "As bought is $280 more than the cheapest plan. Of that, $20 is overspent, and the other $260 "
      + "comes from what's owed.",
  ]
  expect tab.texts(css("figcaption .key"))
    == ["As bought $880", "Cheapest $600", "Overspent $20", "From what's owed $260"]

  warning = "Eve has 7 days of use with nothing bought. That's counted as $280 owed. As bought is "
    + "$260 more than the cheapest plan. Of that, $0 is overspent, and the other $260 comes from "
    + "what's owed. Go to Feb 23, 2027"
  expect tab.texts(css(".alert")) == [warning]
  tab.click("Eve")
  expect tab.texts(css(".alert")) == [warning]
  expect tab.texts(css("figcaption .key b")) == ["$560", "$300", "$0", "$260"]
  expect tab.texts(css(".plans .best b")) == ["$300", "$300"]
}

test "a chart shades nothing, and reads nothing overspent, on any day of money that's only owed" {
  tab = open_with(eve(first_seven, later_seven), each("/", "/people/1"))
  line = (tab.attribute(css("polyline.bought"), "points") else "").words().list()
  expect tab.attribute(css("polygon.overspent-fill"), "points")
    == (line + line.reversed()).join(" ")
  for _ in 0..tab.count(css(".slice")) {
    expect tab.texts(css(".key.overspent-fill b")) == ["$0"]
    tab.press_in("Day to read off", "left")
  }
}
