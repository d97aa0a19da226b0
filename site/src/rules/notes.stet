// What the purchaser knows about a person's days, and the ticks can't show.
import ./calendar { LogDay }

// Both ends count.
pub data Span { first: LogDay, last: LogDay } where first <= last, "must not end before it starts"

// 1 is Monday, and 7 is Sunday.
pub type Weekday = Int where 1 <= it <= 7, "must be from 1 to 7"
pub type Weekdays = List<Weekday> where not it.is_empty(), "must have a day of the week"

pub const every_weekday: List<Weekday> = [1, 2, 3, 4, 5, 6, 7]

pub type Circumstance =
  | away(span: Span)
  | project(span: Span, weekdays: Weekdays)
  | leaving(last_day: LogDay)

pub data Note { key id: Int, says: Circumstance }

pub type Notes = List<Note>
  where it.count(note => note.says is :leaving(_)) <= 1, "must have one last working day at most"

pub fn by_date(notes: [Note]) -> List<Note> {
  notes.sorted_by(note => match note.says {
    :away(span) | :project(span, _) => span.first
    :leaving(last_day) => last_day
  })
}
