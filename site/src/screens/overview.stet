import ../parts/coming_up { ComingUp }
import ../parts/warnings { LaterTickWarning, StaleWarning, UnpaidWarning }
import ../parts/person_dialog { AddPersonButton, NobodyYet }
import ../parts/layout { Layout }
import ../parts/people_table { PeopleTable }
import ../parts/spending_chart { SpendingChart }
import ../rules/spending { running_totals }
import ../state
import ../words { date, money, rest_line }

view Overview() at "/" in Layout {
  live since = state.reports.map(report => report.review.period.start).min()

  <title>"Seat Log"</title>
  <header>
    <hgroup>
      <h1>"What {state.log.program} has cost you"</h1>
      if @since is some(day) {
        <p>"{state.reports.size.with_noun("person", "people")}, logged since {date(day)}"</p>
      }
    </hgroup>
    if not state.reports.is_empty() { <AddPersonButton/> }
  </header>
  if state.reports.is_empty() { <NobodyYet/> } else { <Findings/> }
}

view Findings() {
  live points = running_totals(state.reports.map(report => report.review))

  <StaleWarning/>
  <Figures/>
  <div class="columns two-to-one">
    <section>
      <h2>"How the overspending built up"</h2>
      <SpendingChart points={@points}/>
    </section>
    <section>
      <h2>"Next deadlines"</h2>
      <ComingUp/>
    </section>
  </div>
  <section>
    <h2>"Person by person"</h2>
    <PeopleTable/>
    for report in state.reports {
      <UnpaidWarning report={report}/>
      <LaterTickWarning report={report}/>
    }
  </section>
}

view Figures() {
  live totals = state.totals
  live owed = if @totals.owed > 0 { "Includes {money(@totals.owed)} owed" } else { "Up to today" }

  // The figures shrink together, to fit the largest with cents after it.
  live largest = max(@totals.as_bought, max(@totals.committed, @totals.saving))
  live characters = money(@largest / 100 * 100 + 99).char_count()

  <dl class="stats" style.--characters="{@characters}">
    <Figure name="As bought" cents={@totals.as_bought} note={@owed}/>
    <Figure name="Cheapest in hindsight" cents={@totals.cheapest} note="For the same days"/>
    <Figure name="Overspent" cents={@totals.overspent} note="Already gone" class="overspent"/>
    <Figure name="Committed" cents={@totals.committed} note="Too late to cancel"/>
    <Figure
      name="You could still save"
      cents={@totals.saving}
      note="Adds up years that start on different dates"
      class="saving"
    />
  </dl>
  if @totals.from_owed > 0 {
    <p class="rest muted">{rest_line(@totals.overspent, @totals.from_owed)}</p>
  }
}

view Figure(name: Str, cents: Int, note: Str, ...dd) {
  <div><dt>{name}</dt><dd ...>{money(cents)}</dd><dd>{note}</dd></div>
}
