import ./calendar { Term }
import ./helpers { away, bought, leaving, noted, on, person, prices, project, renewing }
import ./purchases { Purchase, Run }
import ./spending { running_totals }

const today: LogDay = on("2027-03-01")

// A firm of people who each bought one thing, and never used it.
fn idle_firm(purchases: List<Purchase>) -> Log {
  people = purchases.map(purchase => person("2026-03-15", [], [purchase]))
  Log { program: "Draftline", currency: :usd, prices, people }
}

test "what's committed for someone who never used the program isn't a saving" {
  // Each year costs $10 a day, and the first has 13 days to run.
  three_years = Purchase { ..bought(:year, "2026-03-15", count: 3), price: 3650_00 }
  too_late = Purchase { ..renewing(:year, "2026-03-15", notice: 30), price: 3650_00 }

  fixed = totals_of(reports_for(idle_firm([three_years]), today))
  expect (fixed.overspent, fixed.committed, fixed.saving) == (3520_00, 130_00 + 7300_00, 0)

  // Only the renewal of March 2028 can still be stopped.
  both = totals_of(reports_for(idle_firm([three_years, too_late]), today))
  expect (both.overspent, both.committed, both.saving) == (7040_00, 260_00 + 10_950_00, 3650_00)
}

// The proofs say nothing of a calculation that panics, and one that did would blank every screen.
test "any log can be worked out, on any day" (log: Log, day: LogDay) {
  reports = reports_for(log, day)
  totals = totals_of(reports)
  expect decisions_in(reports).sum(decision => decision.advice.saving()) == totals.saving
  expect (running_totals(reports.map(report => report.review)).last()?.as_bought else 0)
    == totals.as_bought
}

test "notes change nothing in hindsight" (log: Log, day: LogDay) {
  without = Log { ..log, people: log.people.map(it => Person { ..it, notes: [] }) }
  expect reports_for(log, day).map(it => it.review)
    == reports_for(without, day).map(it => it.review)
}

test "notes that span the century can be worked out, at either end of it" {
  (first, last) = ("2000-01-01", "2099-12-31")
  says = each(away(first, last), project(first, last), leaving(first), leaving(last))
  ann = noted(person(first, [on(first), on(last)], [renewing(:year, first)]), [says])
  log = Log { program: "Draftline", currency: :usd, prices, people: [ann] }
  expect decisions_in(reports_for(log, on(each(first, last)))).size == 1
}

test "the longest and dearest purchases can be worked out, at either end of the century" {
  (first, last) = (on("2000-01-01"), on("2099-12-31"))
  term = each(Term.month, :year)
  run = each(Run.fixed(1300), :renewing(365))
  purchase = Purchase { id: 2, term, start: each(first, last), price: 1_000_000_00, run }
  day = each(first, last)
  ann = person("2000-01-01", [first, last - 8, last - 1, last], [purchase])
  reports = reports_for(Log { program: "Draftline", currency: :usd, prices, people: [ann] }, day)
  totals = totals_of(reports)

  // Her log runs for the whole century, so all that's paid is either spent or committed.
  expect totals.as_bought - totals.owed + totals.committed
    == purchase.committed_count(day) * 1_000_000_00
  expect running_totals([reports[0].review]).last()?.cheapest == totals.cheapest
}
