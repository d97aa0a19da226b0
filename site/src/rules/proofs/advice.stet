// Why a leaver is never advised to spend more than keeping their seat would cost.
part of advice

proof fn no_change_costs_a_leaver_more(facts: Facts, advice: Advice) {
  spec notes = facts.notes
  spec today = facts.today

  require advice.carries_on(notes, facts.paid, facts.prices, today)
  require advice.needs_only_unpaid(facts.pace, facts.paid, today)
  require advice.offers_the_cheapest(facts.prices)

  claim advice.beats_keeping_until_gone(notes, today)

  :subscription(purchase, renewal) = advice.habit else return
  if has_left(notes, renewal.starts) {
    // Someone who's gone needs nothing, so what they're told to buy costs nothing.
    prove covers_all([], advice.needed) and exact_cost(advice.instead) == 0
  } else {
    // For anyone else a change is cheaper than carrying on, which has no renewal too many.
    prove every kept in 0..advice.as_before.size {
      not has_left(notes, purchase.start_of(purchase.committed_count(today) + kept))
    }
  }
}
