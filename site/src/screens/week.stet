// The sheet on which staff tick the days that they used the program.
import avatar { Avatar }
import icons { Icon }
import locale
import time
import ../parts/person_dialog { AddPersonButton, NobodyYet }
import ../parts/layout { Layout }
import ../rules/calendar { LogDay, date_of, first_log_day, monday_of }
import ../rules/passes { is_covered }
import ../rules/people { Person }
import ../state
import ../words { date, money, short_date }

// `of` is any date in the week. Without one, the sheet follows the present week.
view Week(edit of: time.Date? = none) at "/week" in Layout {
  <title>"Tick days · Seat Log"</title>
  <header>
    <hgroup>
      <h1>"Who used {state.log.program}?"</h1>
      <p>"Tick each day that you needed it, even for a few minutes."</p>
    </hgroup>
    if not state.log.people.is_empty() { <AddPersonButton/> }
  </header>
  if state.log.people.is_empty() { <NobodyYet/> } else { <Sheet of={edit @of}/> }
}

view Sheet(edit of: time.Date?) {
  live this_monday = monday_of(state.today)

  // The sheet reaches every tick, even one that it couldn't have made, so that it can be taken
  // back.
  live ticks = state.log.people.flat_map(person => person.days.keys())
  live first_monday = monday_of(min(first_log_day + 6, @ticks.min() else state.today))
  live last_monday = monday_of(max(state.today, @ticks.max() else state.today))
  live monday = monday_of((@of?.day_number() else state.today).clamp(@first_monday, @last_monday))
  live staff = state.log.people.filter(person => person.is_on_sheet(@monday))

  fn go_to(day: Int) {
    @of = if day == @this_monday { none } else { date_of(day) }
  }

  <div class="row">
    <button
      class="icon"
      aria-label="Previous week"
      disabled={@monday <= @first_monday}
      on.click={go_to(@monday - 7)}
    >
      <Icon name={icons.chevron_left}/>
    </button>
    <button
      class="icon"
      aria-label="Next week"
      disabled={@monday >= @last_monday}
      on.click={go_to(@monday + 7)}
    >
      <Icon name={icons.chevron_right}/>
    </button>
    <h2 aria-live="polite">"{short_date(@monday)} – {date(@monday + 6)}"</h2>
    <button class="ghost end wide-only" disabled={@monday == @this_monday} on.click={@of = none}>
      "This week"
    </button>
    <input type="date" class="jump wide-only" aria-label="Go to a date" value={edit @of}/>
  </div>
  <div class="sheet">
    for person in @staff { <PersonWeek person={person} monday={@monday}/> }
    if @staff.is_empty() {
      <p class="empty">"Everyone in the log had left before this week."</p>
    }
  </div>
  <p class="legend muted">
    <span><i class="day covered"></i>"Paid for"</span>
    <span><i class="day covered used"></i>"Used"</span>
    <span><i class="day used"></i>"Used, with nothing bought"</span>
  </p>
}

view PersonWeek(person: Person, monday: Int) {
  live paid = person.paid_passes(state.today)
  live week = List.filled_by(7, i => monday + i).filter_map(day => LogDay.of(day))
  live past = @week.filter(day => day <= state.today)
  live workdays = @past.filter(day => day < monday + 5)
  live unpaid = @past.filter(day => person.days.has(day) and not is_covered(day, @paid))
  live has_every_workday = not @workdays.is_empty() and @workdays.all(day => person.days.has(day))

  fn set_used(days: [LogDay], is_used: Bool) {
    id = person.id
    state.change(log => log.set_used(id, days, is_used))
  }

  fn add_day_passes() {
    (id, days, today) = (person.id, copy @unpaid, state.today)
    state.change(log => log.add_day_passes(id, days, today))
  }

  <div class="person" role="group" aria-label={person.name}>
    <a class="who" href="/people/{person.id}">
      <Avatar name={person.name} aria-hidden="true"/>
      {person.name}
    </a>
    <div class="days">
      for day in monday..monday + 7 {
        is_used = LogDay.of(day) is some(logged) and person.days.has(logged)
        weekday = locale.weekday_name(date_of(day).weekday(), short: true)
        <label
          class="day"
          class.covered={is_covered(day, @paid)}
          class.used={is_used}
          class.today={day == state.today}
        >
          <input
            type="checkbox"
            aria-label="{person.name}, {weekday} {short_date(day)}"
            checked={is_used}
            disabled={not is_used and not @past.any(it => it == day)}
            on.change={set_used([day], checked)}
          />
          <small>{weekday}</small>
          if is_used { <Icon name={icons.check}/> } else { <b>"{date_of(day).day}"</b> }
        </label>
      }
    </div>
    <div class="row actions">
      <button
        class="ghost small"
        disabled={@workdays.is_empty()}
        on.click={set_used(@workdays, not @has_every_workday)}
      >
        if @has_every_workday { "Clear weekdays" } else { "All weekdays" }
      </button>
      if not @unpaid.is_empty() {
        <button class="small unpaid" on.click={add_day_passes()}>
          "Log {@unpaid.size.with_noun("day pass", "day passes")}, "
          {money(@unpaid.size * state.log.prices.day)}
        </button>
      }
    </div>
  </div>
}
