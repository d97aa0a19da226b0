// Spots use that's growing or dying away.
import ./weeks { Weeks, falls_in, least_weeks, most_weeks_taken }

pub table Direction | title: Str {
  too_early         | "Too early to say"
  unused            | "Never used"
  stopped           | "Stopped"
  fading            | "Dying away"
  steady            | "Steady"
  growing           | "Growing"
}

// `recent` is the days of use in the latest `weeks` that count, and `earlier` in as many before
// those. `skipped` is how many weeks were passed over in counting back. With `is_short_log`, it
// would be too early even if none were.
pub data Trend {
  direction: Direction,
  weeks: Size,
  recent: Int,
  earlier: Int,
  skipped: Int,
  is_short_log: Bool,
}

pub fn trend_of(weeks: Weeks) -> Trend {
  spec counted = weeks.counted
  claim (result.direction == :too_early) == (counted.size < 4)
  claim result.skipped == weeks.skipped() and result.is_short_log == weeks.is_short_log

  // The direction never contradicts the two counts that are shown beside it.
  spec middle = counted.size - result.weeks
  claim 2 * result.weeks <= counted.size
  claim result.recent == weeks.ticks.count(day => falls_in(day, counted[middle..]))
  claim result.earlier
    == weeks.ticks.count(day => falls_in(day, counted[middle - result.weeks..middle]))
  claim match result.direction {
    :too_early => true
    :unused => weeks.ticks.is_empty()
    :stopped => result.recent == 0 and not weeks.ticks.is_empty()
    :fading => 0 < result.recent < result.earlier
    :steady => result.recent > 0
    :growing => result.recent > result.earlier
  }

  half = weeks.latest(most_weeks_taken).size / 2
  compared = weeks.latest(2 * half)
  earlier = weeks.ticks.count(day => falls_in(day, compared[..half]))
  recent = weeks.ticks.count(day => falls_in(day, compared[half..]))
  direction = if weeks.counted.size < least_weeks {
    Direction.too_early
  } else if weeks.ticks.is_empty() {
    :unused
  } else {
    direction_of(earlier, recent, half)
  }

  Trend {
    direction,
    weeks: half,
    recent,
    earlier,
    skipped: weeks.skipped(),
    is_short_log: weeks.is_short_log,
  }
}

// A change has to be large both as a share and in days, so that a holiday isn't taken for one.
fn direction_of(earlier: Int, recent: Int, weeks: Int) -> Direction {
  if recent == 0 { return :stopped }
  change = (recent - earlier).abs()
  if change < max(3, weeks / 2) or 3 * change < max(earlier, recent) { return :steady }
  if recent > earlier { :growing } else { :fading }
}
