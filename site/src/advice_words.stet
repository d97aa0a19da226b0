// Advice, put into sentences.
import ./rules/advice { Advice, least_percent_saved }
import ./rules/calendar { Day, Term }
import ./rules/passes { cost_of }
import ./rules/people { Silence }
import ./rules/trend { Trend, least_weeks }
import ./state
import ./words { date, days, mix, money }

pub fn headline(advice: Advice) -> Text {
  term = if advice.habit is :subscription(purchase, _) { purchase.term } else { Term.day }
  match advice.verdict {
    :too_early => "Too early to advise"
    :keep => "Let it renew"
    :buy_next => "Plan on {mix(advice.instead)}"
    :drop => "Cancel it"
    :go_daily => "Cancel, and buy day passes"
    :go_mixed if term == :day => "Buy a month for each busy spell"
    :go_mixed => "Cancel, and buy months as they're needed"
    :go_yearly if term == :year => "Cancel, and buy again at the list price"
    :go_yearly => "Switch to yearly"
  }
}

pub fn habit_line(advice: Advice) -> Text {
  match advice.habit {
    :subscription(purchase, renewal) =>
      "{purchase.term.title} at {money(purchase.price)}, renewing on {date(renewal.starts)}"
    :day_passes => "Buys day passes"
    :lapsing(starts) => "Nothing renews, and nothing is paid for from {date(starts)}"
  }
}

pub fn trend_line(trend: Trend) -> Text {
  match trend.direction {
    :too_early => "Advice needs {least_weeks} whole weeks in the log."
    :unused => "No day of use has been logged."
    else => "Used on {days(trend.recent)} in the last {trend.weeks} weeks, "
      + "against {trend.earlier} in the {trend.weeks} before."
  }
}

pub fn forecast_line(advice: Advice, trend: Trend) -> Text {
  if advice.needed.is_empty() and not trend.pace.days.is_empty() {
    return "Other purchases cover the days that are expected."
  }

  (starts, which) = match advice.habit {
    :subscription(_, renewal) => (Day(renewal.starts), "from {date(renewal.starts)}")
    :lapsing(day) => (day, "from {date(day)}")
    :day_passes => (Day(state.today + 1), "ahead")
  }

  expected = trend.pace.forecast(starts, Term.year.end_from(starts)).size
  covered = expected - advice.needed.size
  line = "If the last {trend.pace.weeks} weeks repeat, the year {which} will have {days(expected)} of use."
  if covered == 0 { line } else { "{line} Other purchases cover {covered} of them." }
}

// What someone should know before they act on the verdict, if anything.
pub fn caution(advice: Advice) -> Text? {
  (before, instead) = (cost_of(advice.as_before), cost_of(advice.instead))
  match advice.verdict {
    :keep if instead < before =>
      "A change would save under {least_percent_saved}%, which is less than a forecast can promise."
    :go_yearly if advice.as_before.all(pass => pass.term != :year) => {
      months = (12 * instead).ceil_div(before).with_noun("month", "months")
      "A year only pays off if this pace lasts for about {months}."
    }
    else => none
  }
}

pub fn silence_line(name: Str, silence: Silence) -> Text {
  when = match silence {
    :since(last_tick) => "since {date(last_tick)}"
    :never_ticked => "any day so far"
  }

  "{name} hasn't ticked {when}, and the advice takes that to mean no use."
}
