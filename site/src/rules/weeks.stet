// Which of a person's past weeks say something about their use. Their trend, their forecast and the
// warning about blank weeks all go by these.
import ./calendar { Day, LogDay, monday_of }
import ./notes { Note, interrupts }
import ./people { Person }

// With fewer weeks than this that count, only notes say anything about the future.
pub const least_weeks = 4

// Old weeks say little about use that's changing, so its forecast repeats just this many. That's
// also where blank weeks weigh the most, so it's among these that they're pointed out.
pub const weeks_for_changing_use = 6

// Nothing looks further back than this many weeks that count.
pub const most_weeks_taken = 24

pub type Weeks {
  // Where the log begins, and the day that the weeks are counted back from.
  pub readonly start: Day,
  pub readonly end: Day,
  // The weeks that count. A week is known by its first day, and the oldest comes first.
  pub readonly counted: List<Day>,
  // Every day that was ticked, whether or not its week counts.
  pub readonly ticks: List<Day>,
  // There would be too few weeks even if none were skipped.
  pub readonly is_short_log: Bool,
}
  claim every week in @counted { @start <= week <= @end - 7 }

pub fn weeks_of(person: Person, today: LogDay) -> Weeks {
  claim result.start == person.period(today).start and monday_of(today) <= result.end <= today + 1
  claim result.counted == weeks_that_count(result.start, result.end, person.notes)
  claim every week in result.counted { not interrupts(person.notes, week) }
  claim result.ticks == person.used_days()

  // Four whole weeks before this one are always enough, whatever is ticked this week.
  claim if weeks_that_count(result.start, monday_of(today), person.notes).size >= 4 {
    result.counted.size >= 4
  }

  claim if result.is_short_log { result.counted.size < 4 }

  // With no notes, every week counts, up to the end.
  claim if person.notes.is_empty() {
    result.is_short_log == (result.counted.size < 4)
      and result.skipped() == 0
      and every at, week in result.counted { week == result.end - 7 * (result.counted.size - at) }
  }

  (start, ticks) = (person.period(today).start, person.used_days())

  // This week may not have been filled in yet, so it only counts as far as its last tick. That
  // shifts every week, and can push one into a note. If too few are left, it doesn't count at all.
  monday = monday_of(today)
  filled_to = max(monday, (ticks.last_where(day => day <= today) else 0) + 1)
  from_tick = weeks_that_count(start, filled_to, person.notes)
  (end, counted) = if from_tick.size >= least_weeks {
    (filled_to, from_tick)
  } else {
    (monday, weeks_that_count(start, monday, person.notes))
  }

  Weeks { start, end, counted, ticks, is_short_log: filled_to - start < 7 * least_weeks }
}

// The last `count` weeks that count, or all of them if there are fewer.
pub fn Weeks.latest(self, count: Size) -> [Day] {
  @counted[@counted.size - min(@counted.size, count)..]
}

// How many weeks were passed over in counting back. That stops when it has enough weeks, or else
// where the log begins.
pub fn Weeks.skipped(self) -> Int {
  taken = @latest(most_weeks_taken)
  reach = if taken.size == most_weeks_taken { taken[0] } else { @start }
  max(0, @end - reach) / 7 - taken.size
}

pub fn falls_in(day: Int, weeks: [Day]) -> Bool { weeks.any(week => week <= day < week + 7) }

// Leave and projects say nothing about the other weeks, so they're skipped.
fn weeks_that_count(start: Day, end: Day, notes: [Note]) -> List<Day> {
  spec whole = logged_weeks(start, end)
  claim result == whole.filter(week => not interrupts(notes, week))
  claim if notes.is_empty() { result == whole }
  claim result.size <= max(0, end - start) / 7
  claim every week in result { start <= week <= end - 7 and not interrupts(notes, week) }

  logged_weeks(start, end).filter(week => not interrupts(notes, week))
}

// The whole weeks back from `end` that begin no earlier than `start`.
fn logged_weeks(start: Day, end: Day) -> List<Day> {
  claim result.size == max(0, end - start) / 7
  claim every at, week in result { week == end - 7 * (result.size - at) }

  count = max(0, end - start) / 7
  List.filled_by(count, at => Day(end - 7 * (count - at)))
}
