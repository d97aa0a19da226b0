// Spots use that's growing or dying away, and guesses at the days to come.
import ./calendar { Day, LogDay, monday_of }
import ./people { Person }

// With fewer weeks than this in the log, nothing is said about the future.
pub const least_weeks = 4

const most_weeks_compared = 12

pub table Direction | title: Str {
  too_early         | "Too early to say"
  unused            | "Never used"
  stopped           | "Stopped"
  fading            | "Dying away"
  steady            | "Steady"
  growing           | "Growing"
}

// `recent` is the days of use in the latest `weeks`, and `earlier` in as many weeks before those.
pub data Trend { direction: Direction, weeks: Int, recent: Int, earlier: Int, pace: Pace }

// The weeks that end just before `end`, which a forecast repeats, and the days of use in them.
pub data Pace { end: Day, weeks: Int, days: List<Day> }

pub fn trend_of(person: Person, today: LogDay) -> Trend {
  days = person.used_days()

  // This week may not have been filled in yet, so it only counts as far as its last tick.
  end = max(monday_of(today), (days.last_where(day => day <= today) else 0) + 1)
  logged_weeks = max(0, (end - person.period(today).start) / 7)
  weeks = min(most_weeks_compared, logged_weeks / 2)
  recent = weeks_before(end, weeks, days).size
  earlier = weeks_before(end - 7 * weeks, weeks, days).size

  direction = if logged_weeks < least_weeks {
    Direction.too_early
  } else if days.is_empty() {
    :unused
  } else {
    direction_of(earlier, recent, weeks)
  }

  // Old weeks say little about use that's changing.
  pace_weeks = min(logged_weeks, if direction == :steady { 24 } else { 6 })
  pace = Pace { end, weeks: pace_weeks, days: weeks_before(end, pace_weeks, days) }
  Trend { direction, weeks, recent, earlier, pace }
}

fn weeks_before(end: Int, weeks: Int, days: [Day]) -> List<Day> {
  days.filter(day => end - 7 * weeks <= day < end)
}

// A change has to be large both as a share and in days, so that a holiday isn't taken for one.
fn direction_of(earlier: Int, recent: Int, weeks: Int) -> Direction {
  if recent == 0 { return :stopped }
  change = (recent - earlier).abs()
  if change < max(3, weeks / 2) or 3 * change < max(earlier, recent) { return :steady }
  if recent > earlier { :growing } else { :fading }
}

// The days from `start` until `end` that would be used if these weeks went on repeating.
pub fn Pace.forecast(self, start: Day, end: Day) -> List<Day> {
  claim every day in result { start <= day < end }

  length = 7 * @weeks
  if length == 0 { return [] }
  var expected = List<Day>()
  for day in start..end {
    if @days.has(Day(@end - length + (day - @end).floor_mod(length))) { expected.push(day) }
  }

  expected
}
