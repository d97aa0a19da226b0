// Running totals for the chart of overspending.
import ./calendar { Day }
import ./hindsight { Review, cost_before }
import ./passes { Pass, exact_cost }
import ./people { Period }

const most_steps = 100

// What the two plans had cost by the start of `day`.
pub data Point { key day: Day, as_bought: Int, cheapest: Int }

spec fn Point.is_zero(self) -> Bool { @as_bought == 0 and @cheapest == 0 }

spec fn Point.is_whole_cost(self, reviews: [Review]) -> Bool {
  @as_bought == reviews.sum(review => exact_cost(review.as_bought))
    and @cheapest == reviews.sum(review => exact_cost(review.cheapest))
}

// The first point is zero, and the last has each plan's whole cost.
pub fn running_totals(reviews: [Review]) -> List<Point> {
  claim result.is_empty() == reviews.is_empty()
  claim if result.first() is some(first) { first.is_zero() }
  claim if result.last() is some(last) { last.is_whole_cost(reviews) }

  start = reviews.map(review => review.period.start).min() else return []
  end = reviews.map(review => review.period.end).max() else return []
  sample_days(start, end).map(day => point_on(day, reviews))
}

fn point_on(day: Day, reviews: [Review]) -> Point {
  claim if every review in reviews { day <= review.period.start } { result.is_zero() }
  claim if every review in reviews { day >= review.period.end } { result.is_whole_cost(reviews) }

  Point {
    day,
    as_bought: reviews.sum(review => cost_by(day, review.as_bought, review.period)),
    cheapest: reviews.sum(review => cost_by(day, review.cheapest, review.period)),
  }
}

// Every day of a short log, and whole weeks back from the end of a long one.
fn sample_days(start: Day, end: Day) -> List<Day> {
  proved require start < end
  claim result.first() == start and result.last() == end

  step = if end - start <= most_steps { 1 } else { 7 * (end - start).ceil_div(7 * most_steps) }
  count = (end - start).ceil_div(step)
  List.filled_by(count + 1, i => Day(max(start, end - (count - i) * step)))
}

// A pass's cost is spread over its days in the period, so that a yearly bill isn't a cliff. One
// for a tick that's dated after today falls on the last day.
fn cost_by(day: Day, plan: [Pass], period: Period) -> Int {
  claim if day <= period.start { result == 0 }
  claim if day >= period.end { result == exact_cost(plan) }

  plan.sum(pass => {
    (start, end) = (pass.start.clamp(period.start, period.end - 1), min(pass.end, period.end))
    cost_before(Pass { ..pass, start, end }, day)
  })
}
