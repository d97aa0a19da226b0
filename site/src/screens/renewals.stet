import browser
import icons { Icon }
import ../advice_words { headline, silence_line }
import ../parts/warnings { StaleWarning }
import ../reminders { Reminder, calendar_file }
import ../words { date }
import ../parts/advice_card { AdviceCard }
import ../parts/layout { Layout }
import ../rules/report { Decision }
import ../state

view Renewals() at "/renewals" in Layout {
  live reminders = state.decisions.filter_map(reminder_for)

  fn download_reminders() {
    Files.download(File([calendar_file(@reminders, state.today)], "seat-deadlines.ics"))
  }

  <title>"Renewals · Seat Log"</title>
  <header>
    <hgroup>
      <h1>"Before the next renewal"</h1>
      <p>
        "The nearest deadline comes first. Savings are estimates, from each person's recent use and notes."
      </p>
    </hgroup>
    <button disabled={@reminders.is_empty()} on.click={download_reminders()}>
      <Icon name={icons.calendar_plus}/>"Add deadlines to my calendar"
    </button>
  </header>
  <StaleWarning/>
  <div class="stack" tabindex="-1">
    for decision in state.decisions { <AdviceCard decision={decision}/> }
    if state.decisions.is_empty() {
      <p class="empty">"Nothing is set to renew, so there's no deadline to miss."</p>
    }
  </div>
}

fn reminder_for(decision: Decision) -> Reminder? {
  day = try decision.advice.deadline()
  warning = decision.silence.map(
    silence => " {silence_line(decision.name, silence, decision.trend)}"
  ) else ""
  Reminder {
    uid: "seat-log-{decision.id}-{day}-{state.log.program}",
    day,
    title: "Last day to cancel {state.log.program} for {decision.name}",
    detail: "The advice on {date(state.today)} was: {headline(decision.advice)}.{warning}",
  }
}
