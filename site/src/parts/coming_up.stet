import ../advice_words { headline, silence_line }
import ../state
import ../words { money, time_left }
import ./deadline { DeadlineLeaf }

const most_shown = 4

// The nearest deadlines, in brief.
pub view ComingUp() {
  live with_deadlines = state.decisions.filter(decision => decision.advice.deadline() is not none)

  <ul class="coming-up">
    for decision in @with_deadlines[..min(most_shown, @with_deadlines.size)] {
      deadline = decision.advice.deadline() else continue
      <li>
        <DeadlineLeaf deadline={deadline}/>
        <div>
          <p><b>{decision.name}</b> " " <span class="muted">{time_left(deadline)}</span></p>
          <p>
            {headline(decision.advice)}
            if decision.advice.is_change() {
              " "
              <span class="saving">"to save {money(decision.advice.saving())} in that year"</span>
            }
          </p>
          if decision.silence is some(silence) {
            <p class="warning">{silence_line(decision.name, silence, decision.trend)}</p>
          }
        </div>
      </li>
    }
  </ul>
  if @with_deadlines.is_empty() { <p class="muted">"Nothing is set to renew."</p> }
  if not state.decisions.is_empty() { <p><a href="/renewals">"See all the advice"</a></p> }
}
