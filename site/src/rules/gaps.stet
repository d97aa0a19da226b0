// Finds the stretches in which a sheet may have been forgotten, even if it has been ticked since.
import ./calendar { Day }
import ./people { Period }
import ./weeks { Weeks, weeks_for_changing_use }

// The stretches with no tick that take in two blank weeks in a row, among the latest. Weeks are in
// a row even if one between them was skipped, and that one may have ticks, so two weeks can give
// two stretches.
pub fn gaps_in(weeks: Weeks) -> List<Period> {
  claim result.is_empty() != has_blank_weeks(weeks)
  claim every gap in result { has_no_tick(gap, weeks.ticks) }

  (counted, ticks) = (weeks.counted, weeks.ticks)
  var gaps = List<Period>()
  for at in max(1, counted.size - weeks_for_changing_use + 1)..counted.size {
    if not (is_blank(counted[at - 1], ticks) and is_blank(counted[at], ticks)) { continue }
    for week in counted[at - 1..=at] {
      gap = gap_around(week, ticks, weeks.start, weeks.end)
      if not gaps.has(gap) { gaps.push(gap) }
    }
  }

  gaps
}

// Two weeks in a row, among the last 6 that count, have no tick.
pub spec fn has_blank_weeks(weeks: Weeks) -> Bool {
  counted = weeks.counted
  any at in max(1, counted.size - 5)..counted.size {
    every day in weeks.ticks {
      not (counted[at - 1] <= day < counted[at - 1] + 7)
        and not (counted[at] <= day < counted[at] + 7)
    }
  }
}

fn is_blank(week: Day, days: [Day]) -> Bool { not days.any(day => week <= day < week + 7) }

pub spec fn has_no_tick(gap: Period, days: [Day]) -> Bool {
  every day in days { day < gap.start or gap.end <= day }
}

// A gap runs from tick to tick, so that the warning says all that there is to fill in.
fn gap_around(week: Day, days: [Day], start: Day, end: Day) -> Period {
  proved require start <= week <= end - 7 and is_blank(week, days)
  claim start <= result.start <= week and week + 7 <= result.end <= end
  claim has_no_tick(result, days)

  before = days.filter(day => start <= day < week).max()
  after = days.filter(day => week < day < end).min()
  Period { start: if before is some(day) { day + 1 } else { start }, end: after else end }
}
