// Running totals for the chart of overspending.
import ./calendar { Day }
import ./hindsight { Review, cost_before }
import ./passes { Pass }
import ./people { Period }

const most_steps = 100

// What the two plans had cost by the start of `day`.
pub data Point { key day: Day, as_bought: Int, cheapest: Int }

// The first point is zero, and the last has each plan's whole cost.
pub fn running_totals(reviews: [Review]) -> List<Point> {
  start = reviews.map(review => review.period.start).min() else return []
  end = reviews.map(review => review.period.end).max() else return []
  sample_days(start, end).map(day => Point {
    day,
    as_bought: reviews.sum(review => cost_by(day, review.as_bought, review.period)),
    cheapest: reviews.sum(review => cost_by(day, review.cheapest, review.period)),
  })
}

// Every day of a short log, and whole weeks back from the end of a long one.
fn sample_days(start: Day, end: Day) -> List<Day> {
  step = if end - start <= most_steps { 1 } else { 7 * (end - start).ceil_div(7 * most_steps) }
  count = (end - start).ceil_div(step)
  List.filled_by(count + 1, i => Day(max(start, end - (count - i) * step)))
}

// A pass's cost is spread over its days in the period, so that a yearly bill isn't a cliff.
fn cost_by(day: Day, plan: [Pass], period: Period) -> Int {
  plan.sum(pass => {
    (start, end) = (max(pass.start, period.start), min(pass.end, period.end))
    cost_before(Pass { ..pass, start, end }, day)
  })
}
