// Why the plans' costs come in the order that they do, and why what's owed is never overspent.
part of hindsight

// Each of the three plans is the cheapest for its days, so it costs no more than any other way to
// cover them. Review's claims about costs all come from picking such a way.
proof fn plans_bound_each_other(
  shop: Shop,
  days: [Day],
  owed: [Pass],
  cheapest: [Pass],
  for_covered: [Pass],
) {
  spec spent = shop.held
  spec covered = days.filter(day => is_covered(day, spent))
  spec uncovered = days.filter(day => not is_covered(day, spent))

  require shop.is_cheapest(owed, uncovered) and shop.is_cheapest(cheapest, days)
  require shop.is_cheapest(for_covered, covered)
  require uncovered.is_empty() or (owed.size <= uncovered.size and for_covered.size <= covered.size)

  claim exact_cost(cheapest) <= exact_cost(spent) + exact_cost(owed)
  claim exact_cost(for_covered) <= exact_cost(spent)
  claim exact_cost(owed) <= exact_cost(cheapest) and exact_cost(for_covered) <= exact_cost(cheapest)
  claim exact_cost(cheapest) <= exact_cost(for_covered) + exact_cost(owed)
  claim if uncovered.is_empty() { exact_cost(owed) == 0 }

  // What was bought does for the covered days.
  prove shop.sells_all(spent) and covers_all(spent, covered)

  // With what's owed, it does for all the days.
  prove shop.sells_all(spent + owed) and covers_all(spent + owed, days)

  // A plan for all the days does for either part of them.
  prove covers_all(cheapest, uncovered) and covers_all(cheapest, covered)

  // The plans for the two parts do for all the days, and are short enough to make one list.
  prove shop.sells_all(for_covered + owed) and covers_all(for_covered + owed, days)
  prove covered.size + uncovered.size == days.size

  // With no day uncovered, buying nothing will do.
  prove if uncovered.is_empty() { covers_all([], uncovered) }
}

// Ticking days that no purchase covers, from "Logged since" on, never changes what's overspent. Nor
// does taking such ticks back.
pub proof fn uncovered_ticks_overspend_nothing(
  person: Person,
  days: Set<LogDay>,
  prices: Prices,
  today: LogDay,
) {
  spec ticked = Person { ..person, days }

  require every day: LogDay {
    if days.has(day) != person.days.has(day) {
      day >= person.since and not is_covered(day, person.paid_passes(today))
    }
  }

  claim if review(person, prices, today) returns first
      and review(ticked, prices, today) returns second
      and first.overspent() returns was
      and second.overspent() returns now {
    now == was
  }

  paid = person.paid_passes(today)
  prove ticked.period(today) == person.period(today)
  prove ticked.paid_passes(today) == paid
  (before, after) = (review(person, prices, today), review(ticked, prices, today))
  prove every day: Day {
    if is_covered(day, paid) { before.days.has(day) == after.days.has(day) }
  }

  prove every pass in paid {
    before.days.any(day => pass.start <= day < pass.end)
      == after.days.any(day => pass.start <= day < pass.end)
  }

  proof shares_go_by_covered_days(paid, before.period, before.days, after.days)
  prove before.spent == after.spent
  covered_before = before.days.filter(day => is_covered(day, paid))
  covered_after = after.days.filter(day => is_covered(day, paid))
  prove every day in covered_before { covered_after.has(day) }
  prove every day in covered_after { covered_before.has(day) }
  shop = Shop { prices, held: before.spent }
  prove shop.is_cheapest(before.cheapest_for_covered, covered_before)
  prove shop.is_cheapest(after.cheapest_for_covered, covered_after)
  prove covers_all(before.cheapest_for_covered, covered_after)
    and covers_all(after.cheapest_for_covered, covered_before)
  prove exact_cost(before.cheapest_for_covered) == exact_cost(after.cheapest_for_covered)
}

proof fn shares_go_by_covered_days(paid: [Pass], period: Period, days: [Day], others: [Day]) {
  require every pass in paid {
    days.any(day => pass.start <= day < pass.end) == others.any(day => pass.start <= day < pass.end)
  }

  claim shares_in(paid, period, days) == shares_in(paid, period, others)

  filter_same(
    paid,
    pass => max(pass.start, period.start) < min(pass.end, period.end)
      or days.any(day => pass.start <= day < pass.end),
    pass => max(pass.start, period.start) < min(pass.end, period.end)
      or others.any(day => pass.start <= day < pass.end),
  )
}
