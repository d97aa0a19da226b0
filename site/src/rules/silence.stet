// Who is warned that the sheet may have been forgotten, since that looks just like a program that
// nobody needs. There's a warning for the whole firm, and one beside each person's advice.
import ./advice { Advice }
import ./calendar { Day, LogDay }
import ./notes { has_left, is_away_in }
import ./people { Period, Person }
import ./weeks { Weeks, weeks_for_changing_use }

// After this many days with no tick, the sheet may just have been forgotten.
const most_quiet_days = 14

// The day of the firm's last tick, or else the one on which its log began, if that's too long ago.
// It's none if everyone is excused.
pub fn firm_silent_since(people: [Person], today: LogDay) -> Day? {
  if people.all(person => is_excused(person, today)) { return none }
  last = people.filter_map(person => last_tick(person, today)).max()
  since: Day = if last is some(day) {
    day
  } else {
    try people.map(person => person.period(today).start).min()
  }

  if today - since > most_quiet_days { since } else { none }
}

// With `gaps`, they have ticked lately or are excused, but the weeks before that have blanks.
pub type Silence = since(last_tick: LogDay) | never_ticked | gaps(periods: List<Period>)

// One warning is enough, so gaps are only given for someone who would otherwise have none.
pub fn silence_of(person: Person, weeks: Weeks, today: LogDay) -> Silence? {
  claim (result is some(:since(_) | :never_ticked)) == is_quiet(person, today)
  claim (result is some(:never_ticked))
    == (not is_excused(person, today) and every day in person.days { day > today })
  claim if result is some(:since(last)) {
    person.days.has(last)
      and last <= today
      and every day in person.days { day <= last or day > today }
  }

  // Blank weeks are always found, and a gap never takes in a day that was ticked.
  claim (result is some(:gaps(_)))
    == (not is_quiet(person, today)
      and has_blank_weeks(weeks)
      and not has_left(person.notes, today))
  claim if result is some(:gaps(periods)) {
    not periods.is_empty() and every gap in periods { has_no_tick(gap, weeks.ticks) }
  }

  if has_left(person.notes, today) { return none }
  if not is_excused(person, today) {
    last = last_tick(person, today) else return :never_ticked
    if today - last > most_quiet_days { return :since(last) }
  }

  gaps = gaps_in(weeks)
  if gaps.is_empty() { none } else { :gaps(gaps) }
}

// A person's warning is only shown beside advice that offers a saving.
pub fn silence_beside(advice: Advice, silence: Silence?) -> Silence? {
  if advice.is_change() { silence } else { none }
}

// A note explains why they may not have ticked lately.
fn is_excused(person: Person, today: LogDay) -> Bool {
  claim result == any note in person.notes {
    match note.says {
      :away(span) => any day in today - 14..=today { span.first <= day <= span.last }
      :project(_, _) => false
      :leaving(last_day) => last_day < today
    }
  }

  has_left(person.notes, today) or is_away_in(person.notes, today - most_quiet_days, today + 1)
}

// A tick after today doesn't count.
fn last_tick(person: Person, today: LogDay) -> LogDay? {
  person.days.keys().filter(day => day <= today).max()
}

// The stretches with no tick that take in two blank weeks in a row, among the latest. Weeks are in
// a row even if one between them was skipped, and that one may have ticks, so two weeks can give
// two stretches.
fn gaps_in(weeks: Weeks) -> List<Period> {
  claim result.is_empty() != has_blank_weeks(weeks)
  claim every gap in result { has_no_tick(gap, weeks.ticks) }

  (counted, ticks) = (weeks.counted, weeks.ticks)
  var gaps = List<Period>()
  for at in max(1, counted.size - weeks_for_changing_use + 1)..counted.size {
    if not (is_blank(counted[at - 1], ticks) and is_blank(counted[at], ticks)) { continue }
    for week in counted[at - 1..=at] {
      gap = gap_around(week, ticks, weeks.start, weeks.end)
      if not gaps.has(gap) { gaps.push(gap) }
    }
  }

  gaps
}

fn is_blank(week: Day, days: [Day]) -> Bool { not days.any(day => week <= day < week + 7) }

// A gap runs from tick to tick, so that the warning says all that there is to fill in.
fn gap_around(week: Day, days: [Day], start: Day, end: Day) -> Period {
  proved require start <= week <= end - 7 and is_blank(week, days)
  claim start <= result.start <= week and week + 7 <= result.end <= end
  claim has_no_tick(result, days)

  before = days.filter(day => start <= day < week).max()
  after = days.filter(day => week < day < end).min()
  Period { start: if before is some(day) { day + 1 } else { start }, end: after else end }
}

// They have no tick from 14 days ago up to today, and no excuse.
pub spec fn is_quiet(person: Person, today: LogDay) -> Bool {
  not is_excused(person, today) and not any day in person.days { today - 14 <= day <= today }
}

// Two weeks in a row, among the last 6 that count, have no tick.
pub spec fn has_blank_weeks(weeks: Weeks) -> Bool {
  counted = weeks.counted
  any at in max(1, counted.size - 5)..counted.size {
    every day in weeks.ticks {
      not (counted[at - 1] <= day < counted[at - 1] + 7)
        and not (counted[at] <= day < counted[at] + 7)
    }
  }
}

pub spec fn has_no_tick(gap: Period, days: [Day]) -> Bool {
  every day in days { day < gap.start or gap.end <= day }
}
