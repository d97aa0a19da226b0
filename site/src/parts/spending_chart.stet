// Two running totals. The overspending is shaded, and the rest of the gap between them comes from
// what's owed.
import ../rules/spending { Point }
import ../words { date, money, month_label, short_date, short_money }
import ./axes { amount_ticks, month_ticks, percent_along }

pub view SpendingChart(points: List<Point>) {
  var pointed_day: Int? = none

  first = points.first() else return
  last = points.last() else return

  if last.as_bought == 0 {
    <p class="empty">
      <span>
        "There's nothing to chart yet. " <a href="/week">"Tick some days"</a> ", even from past "
        "weeks, and " <a href="/purchases">"log what was bought"</a> "."
      </span>
    </p>
    return
  }

  shown_at = points.find_where(point => point.day == @pointed_day) else (points.size - 1)
  shown = points[shown_at]
  ticks = amount_ticks(points.map(point => max(point.as_bought, point.cheapest)).max() else 0)
  frame = Frame { start: first.day, end: last.day, top: ticks[ticks.size - 1] }
  bought = points.map(point => frame.corner(point.day, point.as_bought))
  cheapest = points.map(point => frame.corner(point.day, point.cheapest))
  less_overspent = points.map(point => frame.corner(point.day, point.as_bought - point.overspent))

  <figure class="chart">
    <Readout point={shown} has_rest={points.any(point => point.from_owed() > 0)}/>
    <div class="plot" on.pointerleave={@pointed_day = none}>
      for tick in ticks {
        <span class="level" style.top="{frame.y(tick)}%"><span>{short_money(tick)}</span></span>
      }
      <svg
        viewBox="0 0 100 100"
        preserveAspectRatio="none"
        role="img"
        aria-label="Running cost as bought, and of the cheapest plan"
      >
        <polygon class="needed" points="{cheapest.join(" ")} 100,100"/>
        <polygon class="overspent-fill" points={(bought + less_overspent.reversed()).join(" ")}/>
        <polyline class="bought" points={bought.join(" ")}/>
        <polyline class="cheapest" points={cheapest.join(" ")}/>
      </svg>
      for at in 1..points.size {
        (left, right) = (frame.x(points[at - 1].day), frame.x(points[at].day))
        <span
          class="slice"
          class.pointed={points[at].day == @pointed_day}
          style.left="{left}%"
          style.width="{right - left}%"
          on.pointerenter={@pointed_day = points[at].day}
        ></span>
      }
      <DateLabels frame={frame}/>
      <input
        type="range"
        aria-label="Day to read off"
        aria-valuetext="{date(shown.day - 1)}: {money(shown.as_bought)} as bought, {money(shown.cheapest)} at the cheapest"
        min="1"
        max="{points.size - 1}"
        value={Int(shown_at)}
        on.input={@pointed_day = points[value].day}
        on.blur={@pointed_day = none}
      />
    </div>
  </figure>
}

// A log of a few weeks has too few months to go by.
view DateLabels(frame: Frame) {
  months = month_ticks(frame.start, frame.end, 6)

  if months.size < 2 {
    <span class="month" style.left="0%">{short_date(frame.start)}</span>
    <span class="month last">{short_date(frame.end - 1)}</span>
  } else {
    for month in months key month.day_number() {
      <span class="month" style.left="{frame.x(month.day_number())}%">{month_label(month)}</span>
    }
  }
}

// `has_rest` goes by the whole chart, so that the plot stays put as the pointer moves.
view Readout(point: Point, has_rest: Bool) {
  <figcaption>
    <span>"By " <b>{date(point.day - 1)}</b></span>
    <span class="key bought">"As bought " <b>{money(point.as_bought)}</b></span>
    <span class="key cheapest">"Cheapest " <b>{money(point.cheapest)}</b></span>
    <span class="key overspent-fill">"Overspent " <b>{money(point.overspent)}</b></span>
    if has_rest {
      <span class="key owed">"From what's owed " <b>{money(point.from_owed())}</b></span>
    }
  </figcaption>
}

// The drawing is 100 units each way, and is stretched to fit.
data Frame { start: Int, end: Int, top: Int }

fn Frame.x(self, day: Int) -> F64 { percent_along(day, @start, @end) }

fn Frame.y(self, amount: Int) -> F64 { percent_along(@top - amount, 0, @top) }

fn Frame.corner(self, day: Int, amount: Int) -> Text { "{@x(day)},{@y(amount)}" }
