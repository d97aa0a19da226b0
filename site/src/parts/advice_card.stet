import icons { Icon }
import widgets/dialog
import ../advice_words { caution, forecast_line, habit_line, headline, trend_line }
import ../rules/advice { Advice }
import ../rules/passes { cost_of }
import ../rules/purchases { Purchase, Renewal }
import ../rules/report { Decision }
import ../state
import ../words { date, money, time_left }
import ./cost_bar { CostBar }
import ./deadline { DeadlineLeaf }
import ./trend_badge { TrendBadge }

pub view AdviceCard(decision: Decision) {
  (advice, trend) = (decision.advice, decision.trend)

  <article class="card advice" aria-label="Advice for {decision.name}">
    <DeadlineLeaf deadline={advice.deadline()}/>
    <div class="story">
      <p class="row">
        <a class="who" href="/people/{decision.person_id}">{decision.name}</a>
        <TrendBadge direction={trend.direction}/>
      </p>
      <h3>{headline(advice)}</h3>
      <p class="habit">
        "{habit_line(advice)}. "
        if advice.deadline() is some(deadline) {
          <b>"The last day to cancel is {date(deadline)} ({time_left(deadline).lower_ascii()})."</b>
        }
      </p>
      <p class="reasons muted">
        {trend_line(trend)}
        if advice.verdict != :too_early { " {forecast_line(advice, trend)}" }
        if caution(advice) is some(words) { " {words}" }
      </p>
    </div>
    if advice.verdict != :too_early { <Comparison advice={advice}/> }
    if advice.habit is :subscription(purchase, renewal) {
      <Commitment name={decision.name} purchase={purchase} renewal={renewal}/>
    }
  </article>
}

view Comparison(advice: Advice) {
  most = max(cost_of(advice.as_before), cost_of(advice.instead))

  <div class="comparison">
    <ul class="cost-bars">
      if advice.verdict == :buy_next {
        <CostBar label="Cheapest" plan={advice.instead} most={most} is_best={true}/>
      } else {
        <CostBar
          label="Carry on"
          plan={advice.as_before}
          most={most}
          is_best={not advice.is_change()}
        />
        <CostBar label="Buy afresh" plan={advice.instead} most={most} is_best={advice.is_change()}/>
      }
    </ul>
    if advice.is_change() {
      <p class="saving">"Could save {money(advice.saving())} in that year"</p>
    }
  </div>
}

view Commitment(name: Text, purchase: Purchase, renewal: Renewal) {
  live not_begun = purchase.committed_passes(state.today).filter(pass => pass.start > state.today)

  action cancel() {
    skip if running

    id = purchase.id
    is_canceled = await dialog.confirm(
      "Have you canceled {name}'s subscription with the vendor?",
      detail: "This page can't do that for you. The seat stays paid for until its committed term ends.",
      accept: "Yes, it's canceled",
      decline: "Not yet",
    )
    if not is_canceled { return }
    today = state.today
    state.change(log => log.cancel_purchase(id, today))
  }

  <footer>
    <Icon name={icons.lock}/>
    <small>
      if @not_begun.first() is some(pass) {
        "It's too late to stop the {money(cost_of(@not_begun))} due from {date(pass.start)}. "
      }
      "Everything up to {date(renewal.starts - 1)} is committed, and isn't counted as a saving."
    </small>
    <button class="small" on.click={cancel()}>"Mark as canceled"</button>
  </footer>
}
