// Finds the stretches in which a sheet may have been forgotten, even if it has been ticked since.
import ./calendar { Day }
import ./people { Period }

// A forecast of use that's changing repeats this many weeks, so blanks there weigh the most.
const weeks_checked = 6

// The stretches with no tick that take in two blank weeks in a row, among the last of `weeks`.
// Those lie from `start` until `end`. Weeks are in a row even if one between them was skipped, and
// that one may have ticks, so two weeks can give two stretches.
pub fn gaps_in(days: [Day], weeks: [Day], start: Day, end: Day) -> List<Period> {
  require every week in weeks { start <= week <= end - 7 }
  claim result.is_empty() != any at in max(1, weeks.size - 5)..weeks.size {
    is_blank(weeks[at - 1], days) and is_blank(weeks[at], days)
  }

  claim every gap in result { has_no_tick(gap, days) }

  var gaps = List<Period>()
  for at in max(1, weeks.size - weeks_checked + 1)..weeks.size {
    if not (is_blank(weeks[at - 1], days) and is_blank(weeks[at], days)) { continue }
    for week in weeks[at - 1..=at] {
      gap = gap_around(week, days, start, end)
      if not gaps.has(gap) { gaps.push(gap) }
    }
  }

  gaps
}

pub fn is_blank(week: Day, days: [Day]) -> Bool { not days.any(day => week <= day < week + 7) }

pub spec fn has_no_tick(gap: Period, days: [Day]) -> Bool {
  every day in days { day < gap.start or gap.end <= day }
}

// A gap runs from tick to tick, so that the warning says all that there is to fill in.
fn gap_around(week: Day, days: [Day], start: Day, end: Day) -> Period {
  proved require start <= week <= end - 7 and is_blank(week, days)
  claim start <= result.start <= week and week + 7 <= result.end <= end
  claim has_no_tick(result, days)

  before = days.filter(day => start <= day < week).max()
  after = days.filter(day => week < day < end).min()
  Period { start: if before is some(day) { day + 1 } else { start }, end: after else end }
}
