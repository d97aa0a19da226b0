// Running totals for the chart of overspending.
import ./calendar { Day }
import ./hindsight { Review, cost_before }
import ./passes { Pass, exact_cost }
import ./people { Period }

const most_steps = 100

// What the two plans had cost by the start of `day`, and how much had been overspent.
pub data Point { key day: Day, as_bought: Int, cheapest: Int, overspent: Int }

// The rest of the difference between the two plans, which comes from what's owed.
pub fn Point.from_owed(self) -> Int { max(0, @as_bought - @cheapest - @overspent) }

spec fn Point.is_zero(self) -> Bool { @as_bought == 0 and @cheapest == 0 and @overspent == 0 }

spec fn Point.is_whole_cost(self, reviews: [Review]) -> Bool {
  @as_bought == reviews.sum(review => exact_cost(review.as_bought))
    and @cheapest == reviews.sum(review => exact_cost(review.cheapest))
    and @overspent
      == reviews.sum(review => exact_cost(review.spent) - exact_cost(review.cheapest_for_covered))
}

// The first point is zero, and the last has each plan's whole cost.
pub fn running_totals(reviews: [Review]) -> List<Point> {
  claim result.is_empty() == reviews.is_empty()
  claim if result.first() is some(first) { first.is_zero() }
  claim if result.last() is some(last) { last.is_whole_cost(reviews) }

  start = reviews.map(review => review.period.start).min() else return []
  end = reviews.map(review => review.period.end).max() else return []
  sample_days(start, end).map(day => point_on(day, reviews))
}

fn point_on(day: Day, reviews: [Review]) -> Point {
  claim if every review in reviews { day <= review.period.start } { result.is_zero() }
  claim if every review in reviews { day >= review.period.end } { result.is_whole_cost(reviews) }

  proof totals_add_up(reviews)
  spent = reviews.sum(review => cost_by(day, review.spent, review.period))
  Point {
    day,
    as_bought: spent + reviews.sum(review => cost_by(day, review.owed, review.period)),
    cheapest: reviews.sum(review => cost_by(day, review.cheapest, review.period)),
    // Partway through, the cheapest plan may have just paid for a pass that pays off later.
    overspent: max(
      0,
      spent - reviews.sum(review => cost_by(day, review.cheapest_for_covered, review.period)),
    ),
  }
}

// Every day of a short log, and whole weeks back from the end of a long one.
fn sample_days(start: Day, end: Day) -> List<Day> {
  proved require start < end
  claim result.first() == start and result.last() == end

  step = if end - start <= most_steps { 1 } else { 7 * (end - start).ceil_div(7 * most_steps) }
  count = (end - start).ceil_div(step)
  List.filled_by(count + 1, i => Day(max(start, end - (count - i) * step)))
}

// A pass's cost is spread over its days in the period, so that a yearly bill isn't a cliff. One
// for a tick that's dated after today falls on the last day.
fn cost_by(day: Day, plan: [Pass], period: Period) -> Int {
  claim if day <= period.start { result == 0 }
  claim if day >= period.end { result == exact_cost(plan) }

  plan.sum(pass => {
    (start, end) = (pass.start.clamp(period.start, period.end - 1), min(pass.end, period.end))
    cost_before(Pass { ..pass, start, end }, day)
  })
}

// A point adds up each plan over the firm, and then takes one sum from another. That comes to the
// same as adding up each person's figures.
proof fn totals_add_up(reviews: [Review]) {
  spec spent = reviews.sum(review => exact_cost(review.spent))
  spec overspent =
    reviews.sum(review => exact_cost(review.spent) - exact_cost(review.cheapest_for_covered))
  claim reviews.sum(review => exact_cost(review.as_bought))
    == spent + reviews.sum(review => exact_cost(review.owed))
  claim overspent == spent - reviews.sum(review => exact_cost(review.cheapest_for_covered))
  claim overspent >= 0
}
