// What could be saved by pausing someone's subscriptions while they're away. The advice already
// allows for leave, so this is no part of a report, or of any total.
import ./calendar { Day, LogDay }
import ./notes { Note, by_date }
import ./passes { Pass, cost_of }
import ./people { Person }

// A note, and the months and years that count under it.
pub data ListedNote { note: Note, counted: List<Pass> }

// Each of a person's notes, in the order that they're listed.
pub fn listed_notes(person: Person, today: LogDay) -> List<ListedNote> {
  // Committed money is never a saving, so only the renewals that can still be stopped are counted.
  limit = end_of_leave(person.notes) else today
  var left = person.purchases.flat_map(purchase => purchase.avoidable_passes(today, limit))
  var listed = List<ListedNote>()
  for note in by_date(person.notes) {
    listed.push(ListedNote { note, counted: left.filter(pass => takes_in(note, pass)) })
    left.retain(pass => not takes_in(note, pass))
  }

  listed
}

// The day after the last one on which they're away.
fn end_of_leave(notes: [Note]) -> Int? {
  notes.filter_map(note => if note.says is :away(span) { span.last + 1 } else { none }).max()
}

fn takes_in(note: Note, pass: Pass) -> Bool {
  note.says is :away(span) and span.first <= pass.start and pass.end <= span.last + 1
}

pub data Pause { from: Day, saving: Int }

// It's none if there's nothing to save.
pub fn ListedNote.pause(self) -> Pause? {
  from = try @counted.map(pass => pass.start).min()
  saving = cost_of(@counted)
  if saving > 0 { Pause { from, saving } } else { none }
}
