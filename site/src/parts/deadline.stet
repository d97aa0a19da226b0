import locale
import ../rules/calendar { date_of }
import ../state

// A deadline is called near from this many days ahead.
const near_days = 14

// A leaf from a desk calendar.
pub view DeadlineLeaf(deadline: Int?) {
  <span
    class="leaf"
    aria-hidden="true"
    class.near={deadline is some(day) and day - state.today <= near_days}
  >
    if deadline is some(day) {
      <small>{locale.month_name(date_of(day).month, short: true)}</small>
      <b>"{date_of(day).day}"</b>
      if date_of(day).year != date_of(state.today).year {
        <span class="year">"{date_of(day).year}"</span>
      }
    } else {
      <small>"Any"</small>
      <b>"day"</b>
    }
  </span>
}
