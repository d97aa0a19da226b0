// What carrying on with a subscription would buy. That's a year of renewals, unless its holder
// leaves partway through, since nobody would go on paying for a leaver.
import ./calendar { Day, LogDay, Term }
import ./notes { Note, has_left }
import ./passes { Pass, exact_cost, is_covered }
import ./purchases { Purchase, Renewal }

// If the renewals stop short of a year, `after_leaving` is the first that's left out.
pub data CarryingOn { renewals: List<Pass>, after_leaving: Renewal? }

// `year_end` ends the year from the first renewal that can still be stopped.
pub fn carry_on(purchase: Purchase, notes: [Note], today: LogDay, year_end: Day) -> CarryingOn {
  spec first = purchase.committed_count(today)
  proved require purchase.is_renewing() and year_end == Term.year.end_from(purchase.start_of(first))
  claim is_count_compared(result.renewals.size, purchase, notes, today)
  claim is_first_left_out(result.after_leaving, result.renewals.size, purchase, notes, today)
  claim exact_cost(result.renewals) == result.renewals.size * purchase.price
  claim every at, pass in result.renewals {
    pass == purchase.pass(first + at) and purchase.start_of(first) <= pass.start < year_end
  }

  // They cover each day of the year until the person has left.
  claim every day in purchase.start_of(first)..year_end {
    has_left(notes, day) or is_covered(day, result.renewals)
  }

  whole_year = purchase.avoidable_passes(today, year_end)
  match whole_year.find_where(pass => has_left(notes, pass.start)) {
    // If they're gone before the first, a whole year shows what forgetting to cancel would cost.
    none | some(0) => CarryingOn { renewals: whole_year, after_leaving: none }
    some(kept) => CarryingOn {
      renewals: purchase.avoidable_passes(today, whole_year[kept].start),
      after_leaving: purchase.renewal(purchase.committed_count(today) + kept),
    }
  }
}

// A year's renewals end with the last that begins on or before the last working day, if any does.
pub spec fn is_count_compared(
  count: Size,
  purchase: Purchase,
  notes: [Note],
  today: LogDay,
) -> Bool {
  (first, most) = (purchase.committed_count(today), purchase.renewals_a_year())
  if has_left(notes, purchase.start_of(first)) { return count == most }
  1 <= count <= most
    and not has_left(notes, purchase.start_of(first + count - 1))
    and (count == most or has_left(notes, purchase.start_of(first + count)))
}

// There's such a renewal just when the year was cut short, and it's the one after the last that's
// counted.
pub spec fn is_first_left_out(
  after_leaving: Renewal?,
  count: Size,
  purchase: Purchase,
  notes: [Note],
  today: LogDay,
) -> Bool {
  starts = purchase.start_of(purchase.committed_count(today) + count)
  match after_leaving {
    some(renewal) => purchase.run is :renewing(notice)
      and count < purchase.renewals_a_year()
      and renewal.starts == starts
      and renewal.deadline == starts - notice
      and has_left(notes, starts)
    none => count == purchase.renewals_a_year()
  }
}
