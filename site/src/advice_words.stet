// Advice, put into sentences.
import ./rules/advice { Advice, least_percent_saved }
import ./rules/calendar { Term }
import ./rules/passes { cost_of }
import ./rules/report { Decision }
import ./rules/silence { Silence }
import ./rules/trend { Trend }
import ./rules/weeks { least_weeks }
import ./words { date, days, mix, money }

pub fn headline(advice: Advice) -> Text {
  term = if advice.habit is :subscription(purchase, _) { purchase.term } else { Term.day }
  match advice.verdict {
    :too_early => "Too early to advise"
    :keep => "Let it renew"
    :buy_next => "Plan on {mix(advice.instead)}"
    :drop => "Cancel it"
    :go_daily => "Cancel, and buy day passes"
    :go_mixed if term == :day => "Buy a month for each busy spell"
    :go_mixed => "Cancel, and buy months as they're needed"
    :go_yearly if term == :year => "Cancel, and buy again at the list price"
    :go_yearly => "Switch to yearly"
  }
}

pub fn habit_line(advice: Advice) -> Text {
  match advice.habit {
    :subscription(purchase, renewal) =>
      "{purchase.term.title} at {money(purchase.price)}, renewing on {date(renewal.starts)}"
    :day_passes => "Buys day passes"
    :lapsing(starts) => "Nothing renews, and nothing is paid for from {date(starts)}"
  }
}

// A leaver's seat may only be worth keeping if it's stopped when they go.
pub fn stop_line(advice: Advice) -> Text? {
  if advice.verdict != :keep { return none }
  renewal = try advice.renewal_after_leaving
  "To stop the first renewal after they leave, on {date(renewal.starts)}, "
    + "cancel by {date(renewal.deadline)}."
}

// `is_advised` says that there's a verdict beside it.
pub fn trend_line(trend: Trend, is_advised: Bool) -> Text {
  line = match trend.direction {
    :too_early if not trend.is_short_log => {
      what = if is_advised { "A trend" } else { "Advice" }
      "Because of leave or a project, too few weeks count. "
        + "{what} needs {least_weeks} whole weeks without either."
    }
    :too_early if is_advised =>
      "The log is too short for a trend, which needs {least_weeks} whole weeks."
    :too_early => "Advice needs {least_weeks} whole weeks in the log."
    :unused => "No day of use has been logged."
    else => "Used on {days(trend.recent)} in {last_weeks(trend.weeks, trend)}, "
      + "against {trend.earlier} in the {trend.weeks} before."
  }

  match trend.skipped {
    0 => line
    1 => "{line} 1 week with leave or a project was skipped."
    else => "{line} {trend.skipped} weeks with leave or a project were skipped."
  }
}

fn last_weeks(count: Int, trend: Trend) -> Text {
  if trend.skipped == 0 { "the last {count} weeks" } else { "the last {count} weeks that count" }
}

pub fn forecast_line(decision: Decision) -> Text {
  (advice, trend) = (decision.advice, decision.trend)
  expected = advice.year.expected.size
  if advice.needed.is_empty() and expected > 0 {
    return "Other purchases cover the days that are expected."
  }

  repeating = "If {last_weeks(advice.year.weeks_repeated, trend)} repeat"
  basis = if trend.direction == :too_early {
    "Going by the notes alone"
  } else if decision.notes.is_empty() {
    repeating
  } else {
    "{repeating}, and allowing for what's noted"
  }

  which = if advice.habit == :day_passes { "ahead" } else { "from {date(advice.year.start)}" }
  covered = expected - advice.needed.size
  line = "{basis}, the year {which} will have {days(expected)} of use."
  if covered == 0 { line } else { "{line} Other purchases cover {covered} of them." }
}

// What someone should know before they act on the verdict, if anything.
pub fn caution(decision: Decision) -> Text? {
  advice = decision.advice
  if advice.verdict == :keep and cost_of(advice.instead) < cost_of(advice.as_before) {
    return "A change would save under {least_percent_saved}%, which is less than a forecast can promise."
  }

  match try advice.payoff(not decision.notes.is_empty()) {
    :days(least) => "A year only pays off if it's used on about {days(least)} or more."
    :months(least) =>
      "A year only pays off if this pace lasts for about {least.with_noun("month", "months")}."
  }
}

pub fn silence_line(name: Str, silence: Silence, trend: Trend) -> Text {
  missing = match silence {
    :since(last_tick) => "{name} hasn't ticked since {date(last_tick)}"
    :never_ticked => "{name} hasn't ticked any day so far"
    :gaps(periods) => {
      when = periods.map(gap => "from {date(gap.start)} to {date(gap.end - 1)}")
      "{name} has no tick {when.join(" or ")}"
    }
  }

  // With too few weeks, advice doesn't go by the ticks.
  if trend.direction == :too_early { return "{missing}." }
  "{missing}, and {taken_as_no_use(trend.skipped > 0)}."
}

pub table taken_as_no_use(has_skipped: Bool) -> Str {
  false => "the advice takes that to mean no use"
  true  => "the advice takes that to mean no use, except in weeks that were skipped"
}
