// One person's use, and the plans that would have covered it.
import icons { Icon }
import ../parts/person_dialog { PersonDialog }
import ../parts/purchase_dialog { PurchaseDialog }
import ../advice_words { trend_line }
import ../parts/advice_card { AdviceCard }
import ../parts/cost_bar { CostBar }
import ../parts/layout { Layout }
import ../parts/note_list { NoteList }
import ../parts/plan_table { PlanTable }
import ../parts/spending_chart { SpendingChart }
import ../parts/timeline { Timeline }
import ../parts/trend_badge { TrendBadge }
import ../parts/warnings { LaterTickWarning, StaleWarning, UnpaidWarning }
import ../rules/hindsight { Review }
import ../rules/passes { cost_of }
import ../rules/report { Report }
import ../rules/spending { running_totals }
import ../state
import ../words { date, days, money }

type Form = person | purchase

view PersonScreen(id: Int) at "/people/{id}" in Layout {
  if state.reports.first_where(report => report.id == id) is some(report) {
    <PersonReport report={report}/>
  } else {
    <title>"Not found · Seat Log"</title>
    <div class="empty">
      <h1>"This person isn't in the log"</h1><a href="/">"Go to the overview"</a>
    </div>
  }
}

view PersonReport(report: Report) {
  var open: Form? = none
  live review = report.review
  live points = running_totals([@review])
  live is_advised = report.advice.any(advice => advice.verdict != :too_early)

  <title>"{report.person.name} · Seat Log"</title>
  <header>
    <hgroup>
      <h1>{report.person.name}</h1>
      <p>
        <TrendBadge direction={report.trend.direction} standing={report.standing}/>
        " {trend_line(report.trend, @is_advised)}"
      </p>
    </hgroup>
    <button class="ghost" on.click={@open = :person}><Icon name={icons.pencil}/>"Edit"</button>
    <button on.click={@open = :purchase}><Icon name={icons.plus}/>"Log a purchase"</button>
  </header>
  <StaleWarning/>
  <UnpaidWarning report={report}/>
  <LaterTickWarning report={report}/>
  <section><Timeline key={@review.period.start} review={@review}/></section>
  <div class="columns two-to-one">
    <section>
      <h2>"Running cost"</h2>
      <SpendingChart points={@points}/>
    </section>
    <section>
      <h2>"Ways to cover {days(@review.days.size)}"</h2>
      <Plans review={@review}/>
    </section>
  </div>
  <NoteList key={report.id} person={report.person}/>
  for decision in state.decisions if decision.person_id == report.id {
    <AdviceCard decision={decision}/>
  }
  <section>
    <h2>"The cheapest purchases, in hindsight"</h2>
    <PlanTable review={@review}/>
  </section>
  if @open == :person {
    // The key refills the form when another tab changes what it's about.
    <PersonDialog
      key={(report.id, report.person.name, report.person.since)}
      shown={copy report.person}
      on.close={@open = none}
    />
  }
  if @open == :purchase {
    <PurchaseDialog key="new" owner={report.id} shown={none} on.close={@open = none}/>
  }
}

view Plans(review: Review) {
  costs = review.simple_plans.map(plan => cost_of(plan.passes)) + [cost_of(review.as_bought)]
  most = costs.max() else 0

  <ul class="cost-bars plans">
    <CostBar label="Cheapest mix" plan={review.cheapest} most={most} is_best={true}/>
    <CostBar
      label={if review.owed.is_empty() { "As bought" } else { "As bought and owed" }}
      plan={review.as_bought}
      most={most}
      is_best={cost_of(review.as_bought) == cost_of(review.cheapest)}
    />
    for plan in review.simple_plans {
      is_best = cost_of(plan.passes) == cost_of(review.cheapest)
      <CostBar label="Only {plan.term.noun}s" plan={plan.passes} most={most} is_best={is_best}/>
    }
  </ul>
  <p class="muted">
    <small>
      "A real purchase counts only for its days since {date(review.period.start)}, up to today. "
      if review.committed > 0 {
        "Another {money(review.committed)} is committed to later days. "
      }
      "Any other pass counts in full, at the list price."
    </small>
  </p>
}
