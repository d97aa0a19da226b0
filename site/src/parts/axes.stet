// Where a chart's labels go.
import time
import ../rules/calendar { Day, date_of }

// Round amounts from zero up to the first that reaches `most`, in at most five steps.
pub fn amount_ticks(most: Int) -> List<Int> {
  var scale = 100
  loop {
    for step in [scale, 2 * scale, 5 * scale] {
      if most <= 5 * step {
        return List.filled_by(max(1, most.ceil_div(step)) + 1, i => i * step)
      }
    }

    scale *= 10
  }
}

// The first days of at most `most` evenly spaced months, from `start` until `end`.
pub fn month_ticks(start: Day, end: Day, most: Size) -> List<time.Date> {
  firsts = date_of(start)
    .year_month()
    .through(date_of(end).year_month())
    .map(month => month.first_day())
    .filter(first => start <= first.day_number() < end)
  gap = [1, 2, 3, 6].first_where(months => firsts.size <= months * most)
    else (12 * firsts.size.ceil_div(12 * most))
  firsts.filter(first => (12 * first.year + first.month - 1) % gap == 0)
}

// How far along from `start` to `end` a value is, as a percentage.
pub fn percent_along(value: Int, start: Int, end: Int) -> F64 {
  (10_000.0 * F64(value - start) / F64(end - start)).round() / 100.0
}

expect amount_ticks(0) == [0, 100]
expect amount_ticks(5070_00) == [0, 2000_00, 4000_00, 6000_00]
expect amount_ticks(500_00) == [0, 100_00, 200_00, 300_00, 400_00, 500_00]
expect month_ticks(0, 365, 4).map(date => date.month) == [1, 4, 7, 10]
expect month_ticks(1, 20, 4).is_empty()
expect month_ticks(0, 3650, 5).map(date => date.year) == [1970, 1972, 1974, 1976, 1978]
