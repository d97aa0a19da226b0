import ../parts/coming_up { ComingUp }
import ../parts/warnings { StaleWarning, UnpaidWarning }
import ../parts/person_dialog { AddPersonButton, NobodyYet }
import ../parts/layout { Layout }
import ../parts/people_table { PeopleTable }
import ../parts/spending_chart { SpendingChart }
import ../rules/spending { running_totals }
import ../state
import ../words { date, money }

view Overview() at "/" in Layout {
  live since = state.reports.map(report => report.review.period.start).min()

  <title>"Seat Log"</title>
  <header>
    <hgroup>
      <h1>"What {state.log.program} has cost you"</h1>
      if @since is some(day) {
        <p>"{state.reports.size.with_noun("person", "people")}, logged since {date(day)}"</p>
      }
    </hgroup>
    if not state.reports.is_empty() { <AddPersonButton/> }
  </header>
  if state.reports.is_empty() { <NobodyYet/> } else { <Findings/> }
}

view Findings() {
  live points = running_totals(state.reports.map(report => report.review))

  <StaleWarning/>
  <Figures/>
  <div class="columns two-to-one">
    <section>
      <h2>"How the overspending built up"</h2>
      <SpendingChart points={@points}/>
    </section>
    <section>
      <h2>"Next deadlines"</h2>
      <ComingUp/>
    </section>
  </div>
  <section>
    <h2>"Person by person"</h2>
    <PeopleTable/>
    for report in state.reports { <UnpaidWarning report={report}/> }
  </section>
}

view Figures() {
  live totals = state.totals

  <dl class="stats">
    <div>
      <dt>"As bought"</dt>
      <dd>{money(@totals.as_bought)}</dd>
      <dd>
        if @totals.owed > 0 { "Includes {money(@totals.owed)} owed" } else { "Up to today" }
      </dd>
    </div>
    <div>
      <dt>"Cheapest in hindsight"</dt>
      <dd>{money(@totals.cheapest)}</dd>
      <dd>"For the same days"</dd>
    </div>
    <div>
      <dt>"Overspent"</dt>
      <dd class="overspent">{money(@totals.overspent)}</dd>
      <dd>"Already gone"</dd>
    </div>
    <div>
      <dt>"Committed"</dt>
      <dd>{money(@totals.committed)}</dd>
      <dd>"Too late to cancel"</dd>
    </div>
    <div>
      <dt>"You could still save"</dt>
      <dd class="saving">{money(@totals.saving)}</dd>
      <dd>"A year, at the recent pace"</dd>
    </div>
  </dl>
}
