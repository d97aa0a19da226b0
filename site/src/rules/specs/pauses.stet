// The words in which the claims say what counts under a note.
part of pauses

spec fn is_away_for_all_of(note: Note, pass: Pass) -> Bool {
  note.says is :away(span) and every day in pass.start..pass.end { span.first <= day <= span.last }
}

spec fn is_first_for(notes: [Note], at: Int, pass: Pass) -> Bool {
  is_away_for_all_of(notes[at], pass)
    and every earlier in 0..at { not is_away_for_all_of(notes[earlier], pass) }
}

spec fn copies(passes: [Pass], pass: Pass) -> Int { passes.count(it => it == pass) }

// The pass is one of this subscription's terms, and isn't committed.
spec fn can_stop(purchase: Purchase, pass: Pass, today: LogDay) -> Bool {
  purchase.run is :renewing(_)
    and pass.term == purchase.term
    and pass.cost == purchase.price
    and any number: TermCount {
      pass.start == purchase.start_of(number)
        and pass.end == purchase.start_of(number + 1)
        and not purchase.is_committed(number, today)
    }
}

// Two subscriptions can have terms that are just alike, and each of those is paid for.
spec fn times_due(person: Person, pass: Pass, today: LogDay) -> Int {
  person.purchases.count(purchase => can_stop(purchase, pass, today))
}

proof fn once_if_in_order(passes: [Pass], pass: Pass) {
  require every late in 0..passes.size {
    every early in 0..late { passes[early].start < passes[late].start }
  }

  claim copies(passes, pass) <= 1

  if passes.size > 0 { once_if_in_order(passes[..passes.size - 1], pass) }
}
