// What could be saved by pausing someone's subscriptions while they're away. The advice already
// allows for leave, so this is no part of a report, or of any total.
import ./calendar { Day, LogDay, last_log_day }
import ./notes { Note, by_date }
import ./passes { Pass, cost_of, exact_cost }
import ./people { Person }
import ./purchases { Purchase, TermCount }

part specs/pauses

// No leave runs past the end of the log's century.
type Limit = Int where it <= last_log_day + 1

// A note, and the months and years that count under it.
pub data ListedNote { note: Note, counted: List<Pass> }

// Each of a person's notes, in the order that they're listed.
pub fn listed_notes(person: Person, today: LogDay) -> List<ListedNote> {
  claim result.map(it => it.note) == by_date(person.notes)

  // Each term that can be stopped counts under the first note that has all its days.
  claim every at, it in result {
    every pass: Pass {
      is_first = is_first_for(by_date(person.notes), at, pass)
      copies(it.counted, pass) == if is_first { times_due(person, pass, today) } else { 0 }
    }
  }

  // Nothing is offered that's committed, that has a day outside the leave, or that's offered twice.
  claim every it in result {
    every pass in it.counted {
      is_away_for_all_of(it.note, pass)
        and pass.term != :day
        and pass.start > today
        and any purchase in person.purchases { can_stop(purchase, pass, today) }
    }
  }

  claim every pass: Pass {
    result.sum(it => copies(it.counted, pass)) <= times_due(person, pass, today)
  }

  limit = end_of_leave(person.notes) else today
  share_out(stoppable_passes(person, today, limit), by_date(person.notes))
}

// Committed money is never a saving, so only the renewals that can still be stopped are counted.
fn stoppable_passes(person: Person, today: LogDay, limit: Limit) -> List<Pass> {
  claim every pass: Pass {
    copies(result, pass) == if pass.start < limit { times_due(person, pass, today) } else { 0 }
  }

  claim every pass in result {
    pass.term != :day
      and pass.start > today
      and any purchase in person.purchases { can_stop(purchase, pass, today) }
  }

  var passes = List<Pass>()
  for done, purchase in person.purchases {
    invariant every pass: Pass {
      due = person.purchases[..done].count(it => can_stop(it, pass, today))
      copies(passes, pass) == if pass.start < limit { due } else { 0 }
    }

    invariant every pass in passes {
      pass.term != :day
        and pass.start > today
        and any it in person.purchases { can_stop(it, pass, today) }
    }

    passes.append(renewals_of(purchase, today, limit))
  }

  passes
}

// Those of its renewals that begin before `limit` and can be stopped, each once.
fn renewals_of(purchase: Purchase, today: LogDay, limit: Limit) -> List<Pass> {
  claim every pass: Pass {
    copies(result, pass) == Int(pass.start < limit and can_stop(purchase, pass, today))
  }

  claim every pass in result {
    pass.term != :day and pass.start > today and can_stop(purchase, pass, today)
  }

  renewals = purchase.avoidable_passes(today, limit)
  spec first = purchase.committed_count(today)
  prove every late in 0..renewals.size {
    every early in 0..late { renewals[early].start < renewals[late].start }
  }

  prove every at, pass in renewals { first + at <= 1300 and can_stop(purchase, pass, today) }
  prove every number: TermCount {
    if purchase.run is :renewing(_) and first <= number and purchase.start_of(number) < limit {
      number - first < renewals.size
        and renewals[number - first].start == purchase.start_of(number)
        and renewals[number - first].end == purchase.start_of(number + 1)
    }
  }

  prove every pass: Pass { copies(renewals, pass) <= 1 } by { once_if_in_order(renewals, pass) }
  renewals
}

// Gives each pass to the first note that takes it in, if any does.
fn share_out(passes: [Pass], notes: [Note]) -> List<ListedNote> {
  claim result.map(it => it.note) == notes
  claim every at, it in result {
    every pass: Pass {
      copies(it.counted, pass)
        == if is_first_for(notes, at, pass) { copies(passes, pass) } else { 0 }
    }
  }

  claim every pass: Pass {
    result.sum(it => copies(it.counted, pass)) <= copies(passes, pass)
  }

  var left = passes.list(), listed = List<ListedNote>()
  for done, note in notes {
    invariant listed.map(it => it.note) == notes[..done]
    invariant every pass: Pass {
      is_taken = any at in 0..done { is_away_for_all_of(notes[at], pass) }
      copies(left, pass) == if is_taken { 0 } else { copies(passes, pass) }
    }

    invariant every at, it in listed {
      every pass: Pass {
        copies(it.counted, pass)
          == if is_first_for(notes, at, pass) { copies(passes, pass) } else { 0 }
      }
    }

    invariant every pass: Pass {
      listed.sum(it => copies(it.counted, pass)) + copies(left, pass) == copies(passes, pass)
    }

    listed.push(ListedNote { note, counted: left.filter(pass => takes_in(note, pass)) })
    left.retain(pass => not takes_in(note, pass))
  }

  listed
}

// The day after the last one on which they're away.
fn end_of_leave(notes: [Note]) -> Limit? {
  notes.filter_map(note => if note.says is :away(span) { span.last + 1 } else { none }).max()
}

fn takes_in(note: Note, pass: Pass) -> Bool {
  claim result == is_away_for_all_of(note, pass)

  note.says is :away(span) and span.first <= pass.start and pass.end <= span.last + 1
}

pub data Pause { from: Day, saving: Int }

// It's none if there's nothing to save.
pub fn ListedNote.pause(self) -> Pause? {
  claim (result is none) == every pass in @counted { pass.cost == 0 }
  claim if result is some(pause) {
    pause.saving == exact_cost(@counted)
      and (any pass in @counted { pass.start == pause.from })
      and every pass in @counted { pause.from <= pass.start }
  }

  from = try @counted.map(pass => pass.start).min()
  saving = cost_of(@counted)
  if saving > 0 { Pause { from, saving } } else { none }
}
