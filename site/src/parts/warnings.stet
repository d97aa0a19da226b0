// Points out what would make the log's figures mislead. rules/silence.stet decides who is warned
// about the sheet.
import icons { Icon }
import ../advice_words { silence_line, taken_as_no_use }
import ../rules/calendar { date_of }
import ../rules/passes { cost_of }
import ../rules/report { Report }
import ../rules/silence { Silence, firm_silent_since }
import ../rules/trend { Trend }
import ../state
import ../words { date, days, money, rest_line }

// Nobody has filled in the sheet lately.
pub view StaleWarning() {
  live silent_since = firm_silent_since(state.log.people, state.today)
  live has_skipped = state.reports.any(report => report.trend.skipped > 0)

  if @silent_since is some(day) {
    <p class="alert warning">
      <Icon name={icons.calendar_clock}/>
      <span>
        "Nobody has ticked a day since {date(day)}, and {taken_as_no_use(@has_skipped)}. "
        <a href="/week?of={date_of(day)}">"Catch up on the sheet"</a>
      </span>
    </p>
  }
}

// One person's row looks forgotten, even if the others go on ticking.
pub view SilenceWarning(name: Str, silence: Silence, trend: Trend) {
  <p class="alert warning">
    <Icon name={icons.calendar_clock}/>
    <span>
      "{silence_line(name, silence, trend)} "
      match silence {
        :since(last_tick) => <a href="/week?of={date_of(last_tick)}">"Check the sheet"</a>
        :never_ticked => <a href="/week">"Check the sheet"</a>
        :gaps(periods) => <a href="/week?of={date_of(periods[0].start)}">"Check the sheet"</a>
      }
    </span>
  </p>
}

pub view UnpaidWarning(report: Report) {
  unpaid = report.review.uncovered_days
  latest = unpaid.last() else return
  from_owed = report.review.from_owed()

  <p class="alert warning">
    <Icon name={icons.receipt}/>
    <span>
      "{report.person.name} has {days(unpaid.size)} of use with nothing bought. "
      "That's counted as {money(cost_of(report.review.owed))} owed. "
      if from_owed > 0 { "{rest_line(report.review.overspent(), from_owed)} " }
      <a href="/week?of={date_of(latest)}">"Go to {date(latest)}"</a>
    </span>
  </p>
}

// Only a backup or a wrong clock can bring such a tick.
pub view LaterTickWarning(report: Report) {
  later = report.review.days.filter(day => day > state.today)
  first = later.first() else return

  <p class="alert warning">
    <Icon name={icons.calendar_clock}/>
    <span>
      "{report.person.name} has {days(later.size)} ticked after today. "
      <a href="/week?of={date_of(first)}">"Go to {date(first)}"</a>
    </span>
  </p>
}
