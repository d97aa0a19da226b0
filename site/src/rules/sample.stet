// A made-up studio for the first visit. Its dates are counted back from today, so there's always a
// deadline coming up.
import random
import ./calendar { LogDay, Term, date_of, first_log_day, monday_of }
import ./log { Log }
import ./passes { Prices }
import ./purchases { Notice, Purchase }

const weeks_logged = 90

// From any earlier day, the sample's first purchases would fall before the log's first year.
pub const earliest_today = first_log_day + 800

type Character = regular | drifting | busy | gone | rising | seasonal

// The chance in a hundred that they use the program on a weekday, so many weeks ago.
table chance(character: Character, weeks_ago: Int) -> Int {
  :regular  | _                           => 88
  :drifting | 0..=11                      => 6
  :drifting | 12..=48                     => 18
  :drifting | _                           => 60
  :busy     | _                           => 76
  :gone     | 0..=19                      => 0
  :gone     | 20..=34                     => 14
  :gone     | _                           => 55
  :rising   | 0..=11                      => 62
  :rising   | 12..=24                     => 24
  :rising   | _                           => 7
  :seasonal | 2..=4 or 17..=19 or 33..=36 => 92
  :seasonal | 55..=57 or 72..=76          => 92
  :seasonal | _                           => 3
}

pub fn sample_log(today: LogDay) -> Log {
  prices = Prices { day: 45_00, month: 290_00, year: 2280_00 }
  var log = Log { program: "Draftline Pro", currency: :usd, prices, is_sample: true }

  maya = add_character(edit log, "Maya Okafor", :regular, today)
  subscribe(edit log, maya, :year, renews_on: today + 75, terms_before: 2, notice: 30)
  tom = add_character(edit log, "Tom Lindqvist", :drifting, today)
  subscribe(edit log, tom, :year, renews_on: today + 39, terms_before: 2, notice: 30)
  priya = add_character(edit log, "Priya Raman", :busy, today)
  subscribe(edit log, priya, :month, renews_on: today + 19, terms_before: 22, notice: 1)
  luis = add_character(edit log, "Luis Ferreira", :gone, today)
  subscribe(edit log, luis, :month, renews_on: today + 4, terms_before: 22, notice: 1)

  // Owen's deadline was missed, so his next year is committed.
  owen = add_character(edit log, "Owen Clarke", :seasonal, today)
  subscribe(edit log, owen, :year, renews_on: today + 21, terms_before: 2, notice: 30)

  // Hana buys day passes, and last week's haven't been logged yet.
  hana = add_character(edit log, "Hana Sato", :rising, today)
  settled = List.filled_by(7 * (weeks_logged - 1), i => LogDay(first_monday(today) + i))
  log.add_day_passes(hana, settled, today)
  log
}

fn first_monday(today: LogDay) -> LogDay { monday_of(today) - 7 * weeks_logged }

fn add_character(edit log: Log, name: Str, character: Character, today: LogDay) -> Int {
  id = log.add_person(name, first_monday(today))
  var dice = random.new(u64(Int(character) + 1)), days = List<LogDay>()
  for week in 0..weeks_logged {
    for weekday in 0..5 {
      if dice.below(100) < chance(character, weeks_logged - 1 - week) {
        days.push(first_monday(today) + 7 * week + weekday)
      }
    }
  }

  log.set_used(id, days, true)
  id
}

fn subscribe(
  edit log: Log,
  owner: Int,
  term: Term,
  renews_on: Int = 0,
  terms_before: Int = 0,
  notice: Notice = 1,
) {
  months = if term == :year { 12 * terms_before } else { terms_before }
  start = date_of(renews_on).plus_months(-months) else panic("the sample is within the calendar")
  price = log.prices.for_term(term)
  log.add_purchase(owner, Purchase(term, start.day_number(), price, :renewing(notice)))
}
