// What the purchaser knows about a person's days, and the ticks can't show.
import ./calendar { Day, LogDay, date_of }

// Both ends count.
pub data Span { first: LogDay, last: LogDay } where first <= last, "must not end before it starts"

// 1 is Monday, and 7 is Sunday.
pub type Weekday = Int where 1 <= it <= 7, "must be from 1 to 7"
pub type Weekdays = List<Weekday> where not it.is_empty(), "must have a day of the week"

pub const every_weekday: List<Weekday> = [1, 2, 3, 4, 5, 6, 7]

pub type Circumstance =
  | away(span: Span)
  | project(span: Span, weekdays: Weekdays)
  | leaving(last_day: LogDay)

pub data Note { key id: Int, says: Circumstance }

pub type Notes = List<Note>
  where it.count(note => note.says is :leaving(_)) <= 1, "must have one last working day at most"

pub fn by_date(notes: [Note]) -> List<Note> {
  notes.sorted_by(note => match note.says {
    :away(span) | :project(span, _) => span.first
    :leaving(last_day) => last_day
  })
}

// `end` is the first day that isn't asked about.
fn Span.overlaps(self, start: Int, end: Int) -> Bool { @first < end and start <= @last }

pub fn has_left(notes: [Note], day: Int) -> Bool {
  notes.any(note => note.says is :leaving(last_day) and last_day < day)
}

// They're away on some day from `start` until `end`.
pub fn is_away_in(notes: [Note], start: Int, end: Int) -> Bool {
  notes.any(note => note.says is :away(span) and span.overlaps(start, end))
}

pub fn is_absent(notes: [Note], day: Day) -> Bool {
  has_left(notes, day) or is_away_in(notes, day, day + 1)
}

pub fn is_project_day(notes: [Note], day: Day) -> Bool {
  notes.any(
    note => note.says is :project(span, weekdays)
      and span.overlaps(day, day + 1)
      and weekdays.has(date_of(day).weekday())
  )
}

// Some of the seven days from `week` are within an Away or a Project.
pub fn interrupts(notes: [Note], week: Day) -> Bool {
  claim result == any note in notes {
    note.says is (:away(span) | :project(span, _))
      and any day in week..week + 7 { span.first <= day <= span.last }
  }

  notes.any(
    note => note.says is (:away(span) | :project(span, _)) and span.overlaps(week, week + 7)
  )
}

// The notes that have something to say about the days from `start` until `end`.
pub fn bearing_on(notes: [Note], start: Int, end: Int) -> List<Note> {
  by_date(notes.filter(note => match note.says {
    :away(span) | :project(span, _) => span.overlaps(start, end)
    :leaving(last_day) => last_day < end
  }))
}

pub table Standing | title: Str {
  on_project       | "On a project"
  away             | "Away"
  left             | "Left"
}

// What the notes say of someone on a day, if anything.
pub fn standing_on(notes: [Note], day: Day) -> Standing? {
  if has_left(notes, day) { return :left }
  if is_away_in(notes, day, day + 1) { return :away }
  is_on_project = notes.any(note => note.says is :project(span, _) and span.overlaps(day, day + 1))
  if is_on_project { :on_project } else { none }
}
