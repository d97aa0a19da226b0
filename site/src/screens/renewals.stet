import ../parts/advice_card { AdviceCard }
import ../parts/layout { Layout }
import ../state

view Renewals() at "/renewals" in Layout {
  <title>"Renewals · Seat Log"</title>
  <header>
    <hgroup>
      <h1>"Before the next renewal"</h1>
      <p>
        "The nearest deadline comes first. Savings are estimates, from each person's recent use."
      </p>
    </hgroup>
  </header>
  <div class="stack" tabindex="-1">
    for decision in state.decisions { <AdviceCard decision={decision}/> }
    if state.decisions.is_empty() {
      <p class="empty">"Nothing is set to renew, so there's no deadline to miss."</p>
    }
  </div>
}
