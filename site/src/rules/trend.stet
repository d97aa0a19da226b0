// Spots use that's growing or dying away, and guesses at the days to come.
import ./calendar { Day, LogDay, monday_of }
import ./notes { Note, is_absent, is_project_day }
import ./people { Person }

// With fewer weeks than this in the log, nothing is said about the future.
pub const least_weeks = 4

const most_weeks_compared = 12

pub table Direction | title: Str {
  too_early         | "Too early to say"
  unused            | "Never used"
  stopped           | "Stopped"
  fading            | "Dying away"
  steady            | "Steady"
  growing           | "Growing"
}

// `recent` is the days of use in the latest `weeks`, and `earlier` in as many weeks before those.
pub data Trend { direction: Direction, weeks: Int, recent: Int, earlier: Int, pace: Pace }

// The weeks that end just before `end`, which a forecast repeats, the days of use in them, and the
// notes that overrule them.
pub data Pace { end: Day, weeks: Size, days: List<Day>, notes: List<Note> }

pub fn trend_of(person: Person, today: LogDay) -> Trend {
  spec pace = result.pace

  // A forecast repeats the person's own days of use, from whole weeks that the log speaks for.
  claim every day in pace.days {
    any logged in person.days { logged == day }
  }

  claim every day in person.days {
    pace.days.has(day) == (pace.end - 7 * pace.weeks <= day < pace.end)
  }

  claim pace.notes == person.notes
  claim 0 <= pace.weeks <= 24 and monday_of(today) <= pace.end <= today + 1
  claim pace.weeks == 0 or person.period(today).start <= pace.end - 7 * pace.weeks
  claim (result.direction == :too_early) == (pace.end - person.period(today).start < 28)

  // The direction never contradicts the two counts that are shown beside it.
  claim result.recent == person.used_days().count(day => 0 < pace.end - day <= 7 * result.weeks)
  claim result.earlier
    == person.used_days().count(day => 7 * result.weeks < pace.end - day <= 14 * result.weeks)
  claim match result.direction {
    :too_early => pace.weeks < 4
    :unused => person.days.is_empty()
    :stopped => result.recent == 0 and not person.days.is_empty()
    :fading => 0 < result.recent < result.earlier
    :steady => result.recent > 0
    :growing => result.recent > result.earlier
  }

  days = person.used_days()

  // This week may not have been filled in yet, so it only counts as far as its last tick.
  end = max(monday_of(today), (days.last_where(day => day <= today) else 0) + 1)
  logged_weeks = max(0, (end - person.period(today).start) / 7)
  weeks = min(most_weeks_compared, logged_weeks / 2)
  recent = weeks_before(end, weeks, days).size
  earlier = weeks_before(end - 7 * weeks, weeks, days).size

  direction = if logged_weeks < least_weeks {
    Direction.too_early
  } else if days.is_empty() {
    :unused
  } else {
    direction_of(earlier, recent, weeks)
  }

  // Old weeks say little about use that's changing.
  pace_weeks = min(logged_weeks, if direction == :steady { 24 } else { 6 })
  pace = Pace {
    end,
    weeks: pace_weeks,
    days: weeks_before(end, pace_weeks, days),
    notes: person.notes,
  }

  Trend { direction, weeks, recent, earlier, pace }
}

fn weeks_before(end: Int, weeks: Int, days: [Day]) -> List<Day> {
  days.filter(day => end - 7 * weeks <= day < end)
}

// A change has to be large both as a share and in days, so that a holiday isn't taken for one.
fn direction_of(earlier: Int, recent: Int, weeks: Int) -> Direction {
  if recent == 0 { return :stopped }
  change = (recent - earlier).abs()
  if change < max(3, weeks / 2) or 3 * change < max(earlier, recent) { return :steady }
  if recent > earlier { :growing } else { :fading }
}

// Whether the day would be used, if these weeks went on repeating.
spec fn Pace.repeats(self, day: Int) -> Bool {
  @weeks > 0 and any used in @days {
    @end - 7 * @weeks <= used < @end and (day - used).floor_mod(7 * @weeks) == 0
  }
}

pub spec fn Pace.expects(self, day: Day) -> Bool {
  not is_absent(@notes, day) and (is_project_day(@notes, day) or @repeats(day))
}

// There's no use to repeat, and no project.
pub spec fn Pace.is_idle(self) -> Bool {
  @days.is_empty() and every note in @notes { note.says is not :project(_, _) }
}

// The days from `start` until `end` on which use is expected.
pub fn Pace.forecast(self, start: Day, end: Day) -> List<Day> {
  claim every day in result { start <= day < end and @expects(day) }
  claim every day in start..end {
    if @expects(day) { result.has(day) }
  }

  claim result.size <= if @is_idle() { 0 } else { max(0, end - start) }
  claim every late in 0..result.size {
    every early in 0..late { result[early] < result[late] }
  }

  length = 7 * @weeks
  var expected = List<Day>()
  for day in start..end {
    if is_absent(@notes, day) { continue }
    is_repeated = length > 0 and @days.has(Day(@end - length + (day - @end).floor_mod(length)))
    if is_repeated or is_project_day(@notes, day) { expected.push(day) }
  }

  expected
}
