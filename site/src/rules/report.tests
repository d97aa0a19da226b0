import ./helpers { bought, on, person, prices, renewing }
import ./purchases { Purchase }

const today: LogDay = on("2027-03-01")

// A firm of people who each bought one thing, and never used it.
fn idle_firm(purchases: List<Purchase>) -> Log {
  people = purchases.map(purchase => person("2026-03-15", [], [purchase]))
  Log { program: "Draftline", currency: :usd, prices, people }
}

test "what's committed for someone who never used the program isn't a saving" {
  // Each year costs $10 a day, and the first has 13 days to run.
  three_years = Purchase { ..bought(:year, "2026-03-15", count: 3), price: 3650_00 }
  too_late = Purchase { ..renewing(:year, "2026-03-15", notice: 30), price: 3650_00 }

  fixed = totals_of(reports_for(idle_firm([three_years]), today))
  expect (fixed.overspent, fixed.committed, fixed.saving) == (3520_00, 130_00 + 7300_00, 0)

  // Only the renewal of March 2028 can still be stopped.
  both = totals_of(reports_for(idle_firm([three_years, too_late]), today))
  expect (both.overspent, both.committed, both.saving) == (7040_00, 260_00 + 10_950_00, 3650_00)
}
