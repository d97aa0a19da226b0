import time
import ../rules/calendar { LogDay, date_of, first_log_day, last_log_day }

// A date that the log can hold, which has to be filled in, and can't be after `latest`.
pub view DateField(
  label: Str,
  edit date: time.Date?,
  latest: LogDay = last_log_day,
  hint: Str? = none,
) {
  <label>
    {label}
    <input
      type="date"
      required
      min="{date_of(first_log_day)}"
      max="{date_of(latest)}"
      value={edit @date}
    />
    if hint is some(words) { <small>{words}</small> }
  </label>
}
