import icons { Icon }
import ../advice_words { caution, forecast_line, habit_line, headline, stop_line, trend_line }
import ../rules/advice { Advice }
import ../rules/passes { cost_of }
import ../rules/purchases { Purchase, Renewal }
import ../rules/report { Decision }
import ../state
import ../words { date, money, note_line, time_left }
import ./cancel_dialog { ask_when_canceled }
import ./cost_bar { CostBar }
import ./deadline { DeadlineLeaf }
import ./shopping_list { ShoppingList }
import ./trend_badge { TrendBadge }
import ./warnings { SilenceWarning }

pub view AdviceCard(decision: Decision) {
  (advice, trend) = (decision.advice, decision.trend)

  <article class="card advice" aria-label="Advice for {decision.name}">
    <DeadlineLeaf deadline={advice.deadline()}/>
    <div class="story">
      <p class="row">
        <a class="who" href="/people/{decision.person_id}">{decision.name}</a>
        <TrendBadge direction={trend.direction} standing={decision.standing}/>
      </p>
      <h3>{headline(advice)}</h3>
      <p class="habit">
        "{habit_line(advice)}. "
        if advice.deadline() is some(deadline) {
          <b>"The last day to cancel is {date(deadline)} ({time_left(deadline).lower_ascii()})."</b>
        }
      </p>
      if stop_line(advice) is some(words) { <p class="stop">{words}</p> }
      <p class="reasons muted">
        {trend_line(trend, advice.verdict != :too_early)}
        if advice.verdict != :too_early { " {forecast_line(decision)}" }
        if caution(decision) is some(words) { " {words}" }
      </p>
      for note in decision.notes {
        <p class="noted"><Icon name={icons.sticky_note}/>"{note_line(note.says)}."</p>
      }
      if decision.silence is some(silence) {
        <SilenceWarning name={decision.name} silence={silence} trend={trend}/>
      }
    </div>
    if advice.verdict != :too_early { <Comparison advice={advice}/> }
    if not advice.to_buy().is_empty() { <ShoppingList plan={advice.to_buy()}/> }
    if advice.habit is :subscription(purchase, renewal) {
      <Commitment key={purchase.id} purchase={purchase} renewal={renewal}/>
    }
  </article>
}

view Comparison(advice: Advice) {
  most = max(cost_of(advice.as_before), cost_of(advice.instead))

  <div class="comparison">
    <ul class="cost-bars">
      if advice.verdict == :buy_next {
        <CostBar label="Cheapest" plan={advice.instead} most={most} is_best={true}/>
      } else {
        <CostBar
          label="Carry on"
          plan={advice.as_before}
          most={most}
          is_best={not advice.is_change()}
        />
        <CostBar
          label="Buy afresh"
          plan={advice.instead}
          most={most}
          is_best={cost_of(advice.instead) <= cost_of(advice.as_before)}
        />
      }
    </ul>
    if advice.is_change() {
      <p class="saving">"Could save {money(advice.saving())} in that year"</p>
    }
  </div>
}

view Commitment(purchase: Purchase, renewal: Renewal) {
  var is_asking = false
  live not_begun = purchase.committed_passes(state.today).filter(pass => pass.start > state.today)

  // A task stops if the card goes, and takes its question with it.
  task cancel {
    run while @is_asking

    id = purchase.id
    if await ask_when_canceled(id) is some(day) {
      state.change(log => log.cancel_purchase(id, day))
    }

    @is_asking = false
  }

  <footer>
    <Icon name={icons.lock}/>
    <small>
      if @not_begun.first() is some(pass) {
        "It's too late to stop the {money(cost_of(@not_begun))} due from {date(pass.start)}. "
      }
      "Everything up to {date(renewal.starts - 1)} is committed, and isn't counted as a saving."
    </small>
    <button class="small" on.click={@is_asking = true}>"Mark as canceled"</button>
  </footer>
}
