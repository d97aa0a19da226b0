// A year of one person's days, with what was bought and what would have done drawn underneath.
import icons { Icon }
import ../rules/calendar { Day, monday_of }
import ../rules/hindsight { Review }
import ../rules/passes { Pass }
import ../words { date, money, month_label }
import ./axes { month_ticks, percent_along }

const weeks_shown = 52
const days_shown = 7 * weeks_shown

pub view Timeline(review: Review) {
  var years_back = 0
  live end = monday_of(review.period.end - 1) + 7 - @years_back * days_shown
  live start = @end - days_shown

  <header>
    <h2>"{date(max(@start, review.period.start))} to {date(min(@end, review.period.end) - 1)}"</h2>
    <button
      class="icon"
      aria-label="Earlier year"
      disabled={@start <= review.period.start}
      on.click={@years_back += 1}
    >
      <Icon name={icons.chevron_left}/>
    </button>
    <button
      class="icon"
      aria-label="Later year"
      disabled={@years_back == 0}
      on.click={@years_back -= 1}
    >
      <Icon name={icons.chevron_right}/>
    </button>
  </header>
  <div class="timeline">
    <div class="months">
      for month in month_ticks(@start, @end - 7, 12) key month.day_number() {
        <span style.left="{percent_along(month.day_number(), @start, @end)}%">
          {month_label(month)}
        </span>
      }
    </div>
    <span class="name">"Used"</span>
    <Calendar review={review} start={@start}/>
    <span class="name">"Bought"</span>
    <Lane label="Bought" plan={review.spent} start={@start}/>
    <span class="name">"Cheapest"</span>
    <Lane label="Cheapest" plan={review.cheapest} start={@start}/>
  </div>
}

// A column for each week, from Monday at the top.
view Calendar(review: Review, start: Int) {
  (used, unpaid) = (Set.of(review.days), Set.of(review.uncovered_days))
  count = review.days.count(day => start <= day < start + days_shown)

  <div class="calendar" role="img" aria-label="Days used: {count}">
    for day in start..start + days_shown {
      <i
        class.used={used.has(Day(day))}
        class.unpaid={unpaid.has(Day(day))}
        class.unlogged={not (review.period.start <= day < review.period.end)}
        data-tip={if used.has(Day(day)) { date(day) }}
      ></i>
    }
  </div>
}

view Lane(label: Str, plan: List<Pass>, start: Int) {
  end = start + days_shown

  <div class="lane" class.cheapest={label == "Cheapest"} role="group" aria-label={label}>
    for at, pass in plan.filter(pass => pass.start < end and start < pass.end) key at {
      (from, to) = (max(pass.start, start), min(pass.end, end))
      <span
        class="pass"
        style.left="{percent_along(from, start, end)}%"
        style.width="{percent_along(to - from, 0, days_shown)}%"
        data-tip="{pass.term.title} from {date(pass.start)}, {money(pass.cost)}"
      >
        if to - from >= 24 { <span class="wide-only">{pass.term.noun}</span> }
      </span>
    }
  </div>
}
