// Spots use that's growing or dying away, and guesses at the days to come.
import ./calendar { Day, LogDay, monday_of }
import ./gaps { gaps_in, has_no_tick, is_blank }
import ./notes { Note, interrupts, is_absent, is_project_day }
import ./people { Period, Person }

// With fewer weeks than this that count, only notes say anything about the future.
pub const least_weeks = 4

const most_weeks_compared = 12
const most_weeks_taken = 2 * most_weeks_compared

pub table Direction | title: Str {
  too_early         | "Too early to say"
  unused            | "Never used"
  stopped           | "Stopped"
  fading            | "Dying away"
  steady            | "Steady"
  growing           | "Growing"
}

// `recent` is the days of use in the latest `weeks` that count, and `earlier` in as many before
// those. `skipped` is how many weeks were passed over in counting back. With `is_short_log`, it
// would be too early even if none were. `gaps` is where the latest weeks look forgotten.
pub data Trend {
  direction: Direction,
  weeks: Size,
  recent: Int,
  earlier: Int,
  skipped: Int,
  is_short_log: Bool,
  gaps: List<Period>,
  pace: Pace,
} where (direction == :too_early) == pace.weeks.is_empty()

// The weeks that a forecast repeats from `end` on, the days of use in them, and the notes that
// overrule them. A week is known by its first day, and the oldest comes first.
pub type Pace {
  pub readonly end: Day,
  pub readonly weeks: List<Day>,
  pub readonly days: List<Day>,
  pub readonly notes: List<Note>,
}
  claim every week in @weeks { not interrupts(@notes, week) }

pub fn trend_of(person: Person, today: LogDay) -> Trend {
  spec pace = result.pace
  spec first_day = person.period(today).start
  spec counted = weeks_that_count(first_day, pace.end, person.notes)

  // Four whole weeks before this one are always enough, whatever is ticked this week.
  claim if weeks_that_count(first_day, monday_of(today), person.notes).size >= 4 {
    result.direction != :too_early
  }

  // A forecast repeats the person's own days of use, from the latest weeks that count.
  claim every day in pace.days {
    any logged in person.days { logged == day }
  }

  claim every day in person.days { pace.days.has(day) == falls_in(day, pace.weeks) }
  claim every week in pace.weeks { first_day <= week <= pace.end - 7 }
  claim pace.notes == person.notes
  claim pace.weeks.size <= 24 and monday_of(today) <= pace.end <= today + 1
  claim pace.weeks.size <= counted.size and pace.weeks == counted[counted.size - pace.weeks.size..]
  claim (result.direction == :too_early) == (counted.size < 4)
  claim if person.notes.is_empty() { result.is_short_log == (result.direction == :too_early) }
  claim if result.is_short_log { result.direction == :too_early }

  // Blank weeks are always found, and a gap never takes in a day that was ticked.
  claim result.gaps.is_empty() != result.has_blank_weeks(person, today)
  claim every gap in result.gaps { has_no_tick(gap, person.used_days()) }
  claim if not pace.weeks.is_empty() and pace.days.is_empty() { not result.gaps.is_empty() }

  // With no notes, the weeks that are repeated are those just before the end.
  claim if person.notes.is_empty() {
    result.skipped == 0
      and every at, week in pace.weeks { week == pace.end - 7 * (pace.weeks.size - at) }
  }

  // The direction never contradicts the two counts that are shown beside it.
  spec middle = counted.size - result.weeks
  claim 2 * result.weeks <= counted.size
  claim result.recent == person.used_days().count(day => falls_in(day, counted[middle..]))
  claim result.earlier
    == person.used_days().count(day => falls_in(day, counted[middle - result.weeks..middle]))
  claim match result.direction {
    :too_early => pace.weeks.is_empty()
    :unused => person.days.is_empty()
    :stopped => result.recent == 0 and not person.days.is_empty()
    :fading => 0 < result.recent < result.earlier
    :steady => result.recent > 0
    :growing => result.recent > result.earlier
  }

  (start, days) = (person.period(today).start, person.used_days())

  // This week may not have been filled in yet, so it only counts as far as its last tick. That
  // shifts every week, and can push one into a note. If too few are left, it doesn't count at all.
  monday = monday_of(today)
  filled_to = max(monday, (days.last_where(day => day <= today) else 0) + 1)
  from_tick = weeks_that_count(start, filled_to, person.notes)
  (end, all) = if from_tick.size >= least_weeks {
    (filled_to, from_tick)
  } else {
    (monday, weeks_that_count(start, monday, person.notes))
  }

  weeks = min(most_weeks_compared, all.size / 2)
  recent = days.count(day => falls_in(day, all[all.size - weeks..]))
  earlier = days.count(day => falls_in(day, all[all.size - 2 * weeks..all.size - weeks]))

  direction = if all.size < least_weeks {
    Direction.too_early
  } else if days.is_empty() {
    :unused
  } else {
    direction_of(earlier, recent, weeks)
  }

  repeated = all[all.size - min(all.size, weeks_to_repeat(direction))..]
  pace = Pace {
    end,
    weeks: repeated,
    days: days.filter(day => falls_in(day, repeated)),
    notes: person.notes,
  }

  // Counting back stops when it has enough weeks, or else where the log begins.
  reach = if all.size >= most_weeks_taken { all[all.size - most_weeks_taken] } else { start }
  skipped = max(0, end - reach) / 7 - min(all.size, most_weeks_taken)
  is_short_log = filled_to - start < 7 * least_weeks
  gaps = gaps_in(days, all, start, end)

  prove if not repeated.is_empty() and not days.any(day => falls_in(day, repeated)) {
    is_blank(all[all.size - 2], days) and is_blank(all[all.size - 1], days)
  }

  Trend { direction, weeks, recent, earlier, skipped, is_short_log, gaps, pace }
}

// Old weeks say little about use that's changing, and a short log says too little to repeat.
table weeks_to_repeat(direction: Direction) -> Size {
  :too_early => 0
  :steady    => most_weeks_taken
  else       => 6
}

// Two weeks in a row, among the last 6 that count, have no tick.
pub spec fn Trend.has_blank_weeks(self, person: Person, today: LogDay) -> Bool {
  counted = weeks_that_count(person.period(today).start, @pace.end, person.notes)
  any at in max(1, counted.size - 5)..counted.size {
    every day in person.days {
      not (counted[at - 1] <= day < counted[at - 1] + 7)
        and not (counted[at] <= day < counted[at] + 7)
    }
  }
}

// The whole weeks back from `end` that begin no earlier than `start`.
fn logged_weeks(start: Day, end: Day) -> List<Day> {
  claim result.size == max(0, end - start) / 7
  claim every at, week in result { week == end - 7 * (result.size - at) }

  count = max(0, end - start) / 7
  List.filled_by(count, at => Day(end - 7 * (count - at)))
}

// Leave and projects say nothing about the other weeks, so they're skipped.
fn weeks_that_count(start: Day, end: Day, notes: [Note]) -> List<Day> {
  spec whole = logged_weeks(start, end)
  claim result == whole.filter(week => not interrupts(notes, week))
  claim if notes.is_empty() { result == whole }
  claim result.size <= max(0, end - start) / 7
  claim every week in result { start <= week <= end - 7 and not interrupts(notes, week) }

  logged_weeks(start, end).filter(week => not interrupts(notes, week))
}

fn falls_in(day: Int, weeks: [Day]) -> Bool { weeks.any(week => week <= day < week + 7) }

// A change has to be large both as a share and in days, so that a holiday isn't taken for one.
fn direction_of(earlier: Int, recent: Int, weeks: Int) -> Direction {
  if recent == 0 { return :stopped }
  change = (recent - earlier).abs()
  if change < max(3, weeks / 2) or 3 * change < max(earlier, recent) { return :steady }
  if recent > earlier { :growing } else { :fading }
}

// The first day of the weeks that are repeated.
pub fn Pace.start(self) -> Day { @weeks.first() else @end }

// Whether the day would be used, if these weeks went on repeating in order.
spec fn Pace.repeats(self, day: Int) -> Bool {
  ahead = day - @end
  not @weeks.is_empty() and any used in @days {
    used == @weeks[ahead.floor_div(7).floor_mod(@weeks.size)] + ahead.floor_mod(7)
  }
}

fn Pace.is_repeated(self, day: Day) -> Bool {
  claim result == @repeats(day)

  if @weeks.is_empty() { return false }
  week = @weeks[(day - @end).floor_div(7).floor_mod(@weeks.size)]
  @days.has(Day(week + (day - @end).floor_mod(7)))
}

// With no gap between the weeks, each day of use just comes round again every so many weeks.
pub proof fn repeats_evenly(pace: Pace, day: Day) {
  spec length = 7 * pace.weeks.size

  require every at, week in pace.weeks { week == pace.end - length + 7 * at }

  claim pace.repeats(day)
    == (length > 0 and any used in pace.days {
      pace.end - length <= used < pace.end and (day - used).floor_mod(length) == 0
    })

  if length == 0 { return }
  ahead = day - pace.end
  prove ahead.floor_mod(length)
    == 7 * ahead.floor_div(7).floor_mod(pace.weeks.size) + ahead.floor_mod(7)
  prove pace.repeats(day)
    == any used in pace.days { used == pace.end - length + ahead.floor_mod(length) }
}

pub spec fn Pace.expects(self, day: Day) -> Bool {
  not is_absent(@notes, day) and (is_project_day(@notes, day) or @repeats(day))
}

// There's no use to repeat, and no project.
pub spec fn Pace.is_idle(self) -> Bool {
  @days.is_empty() and every note in @notes { note.says is not :project(_, _) }
}

// The days from `start` until `end` on which use is expected.
pub fn Pace.forecast(self, start: Day, end: Day) -> List<Day> {
  claim every day in result { start <= day < end and @expects(day) }
  claim every day in start..end {
    if @expects(day) { result.has(day) }
  }

  claim result.size <= if @is_idle() { 0 } else { max(0, end - start) }
  claim every late in 0..result.size {
    every early in 0..late { result[early] < result[late] }
  }

  var expected = List<Day>()
  for day in start..end {
    if is_absent(@notes, day) { continue }
    if @is_repeated(day) or is_project_day(@notes, day) { expected.push(day) }
  }

  expected
}
