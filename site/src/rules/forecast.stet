// Guesses at a person's days to come, by repeating their latest weeks and allowing for their notes.
import ./calendar { Day, Term }
import ./notes { Note, interrupts, is_absent, is_project_day }
import ./trend { Direction }
import ./weeks { Weeks, falls_in, most_weeks_taken, weeks_for_changing_use }

// The weeks that a forecast repeats from `end` on, the days of use in them, and the notes that
// overrule them. A week is known by its first day, and the oldest comes first.
pub type Pace {
  pub readonly end: Day,
  pub readonly weeks: List<Day>,
  pub readonly days: List<Day>,
  notes: List<Note>,
}
  claim every week in @weeks { not interrupts(@notes, week) }

pub spec fn Pace.allows_for(self, notes: [Note]) -> Bool { @notes == notes }

pub fn pace_of(weeks: Weeks, direction: Direction, notes: [Note]) -> Pace {
  proved require every week in weeks.counted { not interrupts(notes, week) }
  spec counted = weeks.counted
  claim result.allows_for(notes) and result.end == weeks.end

  // It repeats the person's own days of use, from the latest weeks that count.
  claim result.weeks.size <= min(24, counted.size)
    and result.weeks == counted[counted.size - result.weeks.size..]
  claim if direction == :too_early {
    result.weeks.is_empty()
  } else {
    result.weeks.size >= min(4, counted.size)
  }

  claim every day: Day {
    result.days.has(day) == (weeks.ticks.has(day) and falls_in(day, result.weeks))
  }

  repeated = weeks.latest(weeks_to_repeat(direction))
  days = weeks.ticks.filter(day => falls_in(day, repeated))
  Pace { end: weeks.end, weeks: repeated, days, notes }
}

// A short log says too little to repeat.
table weeks_to_repeat(direction: Direction) -> Size {
  :too_early => 0
  :steady    => most_weeks_taken
  else       => weeks_for_changing_use
}

// Too few weeks count, so it goes by the notes alone.
pub fn Pace.is_too_early(self) -> Bool { @weeks.is_empty() }

// The first day of the weeks that are repeated.
pub fn Pace.start(self) -> Day { @weeks.first() else @end }

// Whether the day would be used, if these weeks went on repeating in order.
spec fn Pace.repeats(self, day: Int) -> Bool {
  ahead = day - @end
  not @weeks.is_empty() and any used in @days {
    used == @weeks[ahead.floor_div(7).floor_mod(@weeks.size)] + ahead.floor_mod(7)
  }
}

fn Pace.is_repeated(self, day: Day) -> Bool {
  claim result == @repeats(day)

  if @weeks.is_empty() { return false }
  week = @weeks[(day - @end).floor_div(7).floor_mod(@weeks.size)]
  @days.has(Day(week + (day - @end).floor_mod(7)))
}

// With no gap between the weeks, each day of use just comes round again every so many weeks.
pub proof fn repeats_evenly(pace: Pace, day: Day) {
  spec length = 7 * pace.weeks.size

  require every at, week in pace.weeks { week == pace.end - length + 7 * at }

  claim pace.repeats(day)
    == (length > 0 and any used in pace.days {
      pace.end - length <= used < pace.end and (day - used).floor_mod(length) == 0
    })

  if length == 0 { return }
  ahead = day - pace.end
  prove ahead.floor_mod(length)
    == 7 * ahead.floor_div(7).floor_mod(pace.weeks.size) + ahead.floor_mod(7)
  prove pace.repeats(day)
    == any used in pace.days { used == pace.end - length + ahead.floor_mod(length) }
}

pub spec fn Pace.expects(self, day: Day) -> Bool {
  not is_absent(@notes, day) and (is_project_day(@notes, day) or @repeats(day))
}

// There's no use to repeat, and no project.
pub spec fn Pace.is_idle(self) -> Bool {
  @days.is_empty() and every note in @notes { note.says is not :project(_, _) }
}

// The days from `start` until `end` on which use is expected.
pub fn Pace.forecast(self, start: Day, end: Day) -> List<Day> {
  claim every day in result { start <= day < end and @expects(day) }
  claim every day in start..end {
    if @expects(day) { result.has(day) }
  }

  claim result.size <= if @is_idle() { 0 } else { max(0, end - start) }
  claim every late in 0..result.size {
    every early in 0..late { result[early] < result[late] }
  }

  var expected = List<Day>()
  for day in start..end {
    if is_absent(@notes, day) { continue }
    if @is_repeated(day) or is_project_day(@notes, day) { expected.push(day) }
  }

  expected
}

// The year from `start` until `end`, and the days of it on which use is expected if so many weeks
// repeat.
pub data Year { start: Day, end: Day, expected: List<Day>, weeks_repeated: Size }

pub fn Pace.year_from(self, start: Day) -> Year {
  claim result.start == start and @gives(result)

  end = Term.year.end_from(start)
  Year { start, end, expected: @forecast(start, end), weeks_repeated: @weeks.size }
}

// It's a whole year, with all the days that this pace expects in it.
pub spec fn Pace.gives(self, year: Year) -> Bool {
  year.end == Term.year.end_from(year.start)
    and year.expected == @forecast(year.start, year.end)
    and year.weeks_repeated == @weeks.size
    and every day in year.start..year.end { year.expected.has(day) == @expects(day) }
}
