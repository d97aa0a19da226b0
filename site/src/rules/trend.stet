// Spots use that's growing or dying away, and guesses at the days to come.
import ./calendar { Day }
import ./notes { Note, interrupts, is_absent, is_project_day }
import ./weeks { Weeks, falls_in, least_weeks, most_weeks_taken, weeks_for_changing_use }

pub table Direction | title: Str {
  too_early         | "Too early to say"
  unused            | "Never used"
  stopped           | "Stopped"
  fading            | "Dying away"
  steady            | "Steady"
  growing           | "Growing"
}

// `recent` is the days of use in the latest `weeks` that count, and `earlier` in as many before
// those. `skipped` is how many weeks were passed over in counting back. With `is_short_log`, it
// would be too early even if none were.
pub data Trend {
  direction: Direction,
  weeks: Size,
  recent: Int,
  earlier: Int,
  skipped: Int,
  is_short_log: Bool,
  pace: Pace,
} where (direction == :too_early) == pace.weeks.is_empty()

// The weeks that a forecast repeats from `end` on, the days of use in them, and the notes that
// overrule them. A week is known by its first day, and the oldest comes first.
pub type Pace {
  pub readonly end: Day,
  pub readonly weeks: List<Day>,
  pub readonly days: List<Day>,
  pub readonly notes: List<Note>,
}
  claim every week in @weeks { not interrupts(@notes, week) }

pub fn trend_of(weeks: Weeks, notes: [Note]) -> Trend {
  proved require every week in weeks.counted { not interrupts(notes, week) }
  spec pace = result.pace
  spec counted = weeks.counted

  // A forecast repeats the person's own days of use, from the latest weeks that count.
  claim every day: Day {
    pace.days.has(day) == (weeks.ticks.has(day) and falls_in(day, pace.weeks))
  }

  claim pace.notes == notes and pace.end == weeks.end and pace.weeks.size <= 24
  claim pace.weeks.size <= counted.size and pace.weeks == counted[counted.size - pace.weeks.size..]
  claim (result.direction == :too_early) == (counted.size < 4)
  claim result.skipped == weeks.skipped() and result.is_short_log == weeks.is_short_log

  // The direction never contradicts the two counts that are shown beside it.
  spec middle = counted.size - result.weeks
  claim 2 * result.weeks <= counted.size
  claim result.recent == weeks.ticks.count(day => falls_in(day, counted[middle..]))
  claim result.earlier
    == weeks.ticks.count(day => falls_in(day, counted[middle - result.weeks..middle]))
  claim match result.direction {
    :too_early => pace.weeks.is_empty()
    :unused => weeks.ticks.is_empty()
    :stopped => result.recent == 0 and not weeks.ticks.is_empty()
    :fading => 0 < result.recent < result.earlier
    :steady => result.recent > 0
    :growing => result.recent > result.earlier
  }

  half = weeks.latest(most_weeks_taken).size / 2
  compared = weeks.latest(2 * half)
  earlier = weeks.ticks.count(day => falls_in(day, compared[..half]))
  recent = weeks.ticks.count(day => falls_in(day, compared[half..]))
  direction = if weeks.counted.size < least_weeks {
    Direction.too_early
  } else if weeks.ticks.is_empty() {
    :unused
  } else {
    direction_of(earlier, recent, half)
  }

  repeated = weeks.latest(weeks_to_repeat(direction))
  days = weeks.ticks.filter(day => falls_in(day, repeated))
  Trend {
    direction,
    weeks: half,
    recent,
    earlier,
    skipped: weeks.skipped(),
    is_short_log: weeks.is_short_log,
    pace: Pace { end: weeks.end, weeks: repeated, days, notes },
  }
}

// A short log says too little to repeat.
table weeks_to_repeat(direction: Direction) -> Size {
  :too_early => 0
  :steady    => most_weeks_taken
  else       => weeks_for_changing_use
}

// A change has to be large both as a share and in days, so that a holiday isn't taken for one.
fn direction_of(earlier: Int, recent: Int, weeks: Int) -> Direction {
  if recent == 0 { return :stopped }
  change = (recent - earlier).abs()
  if change < max(3, weeks / 2) or 3 * change < max(earlier, recent) { return :steady }
  if recent > earlier { :growing } else { :fading }
}

// The first day of the weeks that are repeated.
pub fn Pace.start(self) -> Day { @weeks.first() else @end }

// Whether the day would be used, if these weeks went on repeating in order.
spec fn Pace.repeats(self, day: Int) -> Bool {
  ahead = day - @end
  not @weeks.is_empty() and any used in @days {
    used == @weeks[ahead.floor_div(7).floor_mod(@weeks.size)] + ahead.floor_mod(7)
  }
}

fn Pace.is_repeated(self, day: Day) -> Bool {
  claim result == @repeats(day)

  if @weeks.is_empty() { return false }
  week = @weeks[(day - @end).floor_div(7).floor_mod(@weeks.size)]
  @days.has(Day(week + (day - @end).floor_mod(7)))
}

// With no gap between the weeks, each day of use just comes round again every so many weeks.
pub proof fn repeats_evenly(pace: Pace, day: Day) {
  spec length = 7 * pace.weeks.size

  require every at, week in pace.weeks { week == pace.end - length + 7 * at }

  claim pace.repeats(day)
    == (length > 0 and any used in pace.days {
      pace.end - length <= used < pace.end and (day - used).floor_mod(length) == 0
    })

  if length == 0 { return }
  ahead = day - pace.end
  prove ahead.floor_mod(length)
    == 7 * ahead.floor_div(7).floor_mod(pace.weeks.size) + ahead.floor_mod(7)
  prove pace.repeats(day)
    == any used in pace.days { used == pace.end - length + ahead.floor_mod(length) }
}

pub spec fn Pace.expects(self, day: Day) -> Bool {
  not is_absent(@notes, day) and (is_project_day(@notes, day) or @repeats(day))
}

// There's no use to repeat, and no project.
pub spec fn Pace.is_idle(self) -> Bool {
  @days.is_empty() and every note in @notes { note.says is not :project(_, _) }
}

// The days from `start` until `end` on which use is expected.
pub fn Pace.forecast(self, start: Day, end: Day) -> List<Day> {
  claim every day in result { start <= day < end and @expects(day) }
  claim every day in start..end {
    if @expects(day) { result.has(day) }
  }

  claim result.size <= if @is_idle() { 0 } else { max(0, end - start) }
  claim every late in 0..result.size {
    every early in 0..late { result[early] < result[late] }
  }

  var expected = List<Day>()
  for day in start..end {
    if is_absent(@notes, day) { continue }
    if @is_repeated(day) or is_project_day(@notes, day) { expected.push(day) }
  }

  expected
}
