// Compares what was bought for a person with what would have been enough.
import ./calendar { Day, LogDay, Term }
import ./cheapest { Shop }
import ./passes { Cents, Pass, Prices, cost_of, covers_all, exact_cost, is_covered }
import ./people { Period, Person }

part proofs/hindsight

// A plan that makes do with one kind of pass.
pub data SimplePlan { key term: Term, passes: List<Pass> }

pub type Review {
  pub readonly period: Period,
  pub readonly days: List<Day>,
  // The passes that were paid for, each at the share of its price that falls in the period.
  pub readonly spent: List<Pass>,
  // The days of use that no purchase covers, and the cheapest way to put that right.
  pub readonly uncovered_days: List<Day>,
  pub readonly owed: List<Pass>,
  pub readonly as_bought: List<Pass>,
  pub readonly cheapest: List<Pass>,
  // The cheapest plan for just the days of use that purchases cover.
  pub readonly cheapest_for_covered: List<Pass>,
  pub readonly simple_plans: List<SimplePlan>,
  // What has been paid or promised for the days still to come.
  pub readonly committed: Int,
}
  claim @as_bought == @spent + @owed
  // Every plan that's compared covers every day of use.
  claim covers_all(@as_bought, @days) and covers_all(@cheapest, @days)
  claim every plan in @simple_plans { covers_all(plan.passes, @days) }
  claim @simple_plans.map(plan => plan.term) == [:day, :month, :year]
  claim every plan in @simple_plans {
    every pass in plan.passes { pass.term == plan.term }
  }
  // None of them beats the hindsight plan.
  claim exact_cost(@cheapest) <= exact_cost(@spent) + exact_cost(@owed)
  claim every plan in @simple_plans { exact_cost(@cheapest) <= exact_cost(plan.passes) }
  claim if @uncovered_days.is_empty() { exact_cost(@owed) == 0 }
  claim exact_cost(@owed) <= exact_cost(@cheapest)
  claim exact_cost(@cheapest_for_covered) <= exact_cost(@spent)
  // The days with no purchase add no more than what's owed for them.
  claim 0 <= exact_cost(@cheapest) - exact_cost(@cheapest_for_covered) <= exact_cost(@owed)

// What's owed is no part of this, since nobody has spent it.
pub fn Review.overspent(self) -> Int {
  claim result == exact_cost(@spent) - exact_cost(@cheapest_for_covered)
  claim 0 <= result <= exact_cost(@spent)

  cost_of(@spent) - cost_of(@cheapest_for_covered)
}

// The rest of the difference between the plan as bought and the cheapest. It comes from what's
// owed.
pub fn Review.from_owed(self) -> Int {
  claim result == exact_cost(@owed) + exact_cost(@cheapest_for_covered) - exact_cost(@cheapest)
  claim 0 <= result <= exact_cost(@owed)

  cost_of(@as_bought) - cost_of(@cheapest) - @overspent()
}

pub fn review(person: Person, prices: Prices, today: LogDay) -> Review {
  spec paid = person.paid_passes(today)
  spec on_sale = Shop { prices, held: result.spent }
  claim result.days == person.used_days()

  // "As bought" is the real purchases, and the least that would cover the days which they miss.
  claim result.spent == shares_in(paid, result.period, result.days)
  claim result.uncovered_days == result.days.filter(day => not is_covered(day, paid))
  claim result.uncovered_days.is_empty() == every day in person.days { is_covered(day, paid) }
  claim on_sale.is_cheapest(result.owed, result.uncovered_days)

  // The hindsight plan could really have been bought, and so could those with one kind of pass.
  claim on_sale.is_cheapest(result.cheapest, result.days)
  claim every plan in result.simple_plans {
    on_sale.sells_all(plan.passes) and plan.is_cheapest(on_sale, result.days)
  }

  // What was spent is only judged by the days that it covers.
  claim on_sale.is_cheapest(
    result.cheapest_for_covered,
    result.days.filter(day => is_covered(day, paid)),
  )

  // When the purchases cover every day, the hindsight plan costs no more than they did.
  claim if covers_all(paid, result.days) {
    exact_cost(result.owed) == 0 and exact_cost(result.cheapest) <= exact_cost(paid)
  }

  // Money that's committed to later days is no part of what was spent, or overspent.
  claim result.period == person.period(today)
  claim result.committed == paid.sum(pass => pass.cost - cost_before(pass, result.period.end))
  claim result.committed >= 0 and exact_cost(result.spent) + result.committed <= exact_cost(paid)
  claim exact_cost(result.spent) + result.committed <= person.total_paid(today)

  (period, days) = (person.period(today), person.used_days())
  (spent, committed) = split_costs(person.paid_passes(today), period, days)

  // On a day of use, the shares cover just what the passes do.
  prove every day in days { is_covered(day, spent) == is_covered(day, paid) }
  proof filter_same(days, day => not is_covered(day, spent), day => not is_covered(day, paid))
  proof filter_same(days, day => is_covered(day, spent), day => is_covered(day, paid))
  prove covers_all(paid, days) == every day in person.days { is_covered(day, paid) }
  compare_plans(period, days, spent, committed, prices)
}

fn compare_plans(
  period: Period,
  days: [Day],
  spent: [Pass],
  committed: Int,
  prices: Prices,
) -> Review {
  spec on_sale = Shop { prices, held: spent }
  claim result.period == period and result.committed == committed
  claim result.days == days and result.spent == spent
  claim result.uncovered_days == days.filter(day => not is_covered(day, spent))
  claim result.uncovered_days.is_empty() == covers_all(spent, days)
  claim on_sale.is_cheapest(result.owed, result.uncovered_days)
    and on_sale.is_cheapest(result.cheapest, days)
  claim on_sale.is_cheapest(result.cheapest_for_covered, days.filter(day => is_covered(day, spent)))
  claim every plan in result.simple_plans {
    on_sale.sells_all(plan.passes) and plan.is_cheapest(on_sale, days)
  }

  // The hindsight plan may keep any real purchase at its real price. Otherwise a discount, or a
  // price that has gone up since, could make it dearer than what was paid.
  shop = Shop { prices, held: spent }
  uncovered_days = days.filter(day => not is_covered(day, spent))
  owed = shop.cheapest_plan(uncovered_days)
  cheapest = shop.cheapest_plan(days)

  // Usually every day is covered. It's then the same search, and doing it twice slows a large log.
  cheapest_for_covered = if uncovered_days.is_empty() {
    cheapest
  } else {
    shop.cheapest_plan(days.filter(day => is_covered(day, spent)))
  }

  proof plans_bound_each_other(shop, days, owed, cheapest, cheapest_for_covered)

  // `shop.held` is `spent` as a List. Where each field makes its own copy of the slice, the prover
  // runs out of time in showing that `as_bought == spent + owed`.
  Review {
    period,
    days,
    spent: shop.held,
    uncovered_days,
    owed,
    as_bought: shop.held + owed,
    cheapest,
    cheapest_for_covered,
    simple_plans: Term.all.map(term => simple_plan(shop, term, days)),
    committed,
  }
}

fn simple_plan(shop: Shop, term: Term, days: [Day]) -> SimplePlan {
  proved require shop.terms.has(term)
  claim covers_all(result.passes, days) and shop.sells_all(result.passes)
  claim every pass in result.passes { pass.term == term }
  claim result.term == term and result.is_cheapest(shop, days)

  held = shop.held.filter(pass => pass.term == term)
  SimplePlan { term, passes: Shop { prices: shop.prices, terms: [term], held }.cheapest_plan(days) }
}

// The plan is the cheapest that the shop has with just its one kind of pass.
spec fn SimplePlan.is_cheapest(self, shop: Shop, days: [Day]) -> Bool {
  every other: List<Pass> {
    if shop.sells_all(other) and covers_all(other, days) and other.all(pass => pass.term == @term) {
      exact_cost(@passes) <= exact_cost(other)
    }
  }
}

// The passes that have a day in the period or a day of use, each at the share of its price for the
// period. So one that has yet to begin still covers a tick that's dated after today, at no cost.
pub spec fn shares_in(paid: [Pass], period: Period, days: [Day]) -> [Pass] {
  paid
    .filter(
      pass => max(pass.start, period.start) < min(pass.end, period.end)
        or days.any(day => pass.start <= day < pass.end)
    )
    .map(pass => Pass {
      ..pass,
      cost: cost_before(pass, period.end) - cost_before(pass, period.start),
    })
}

// Gives the passes that count, each at its share, and the cost of all that comes after the period.
fn split_costs(paid: [Pass], period: Period, days: [Day]) -> (List<Pass>, Int) {
  claim result.0 == shares_in(paid, period, days)
  claim result.1 == paid.sum(pass => pass.cost - cost_before(pass, period.end))
  claim result.1 >= 0 and exact_cost(result.0) + result.1 <= exact_cost(paid)
  claim every day in days { is_covered(day, paid) == is_covered(day, result.0) }

  var spent = List<Pass>(), committed = 0
  for at, pass in paid {
    invariant committed >= 0 and exact_cost(spent) + committed <= exact_cost(paid[..at])

    committed += pass.cost - cost_before(pass, period.end)
    if (pass.start < period.end and period.start < pass.end) or days.any(day => pass.covers(day)) {
      cost = cost_before(pass, period.end) - cost_before(pass, period.start)
      spent.push(Pass { ..pass, cost })
    }
  }

  (spent, committed)
}

// The part of a pass's price that belongs to its days before `day`.
pub fn cost_before(pass: Pass, day: Day) -> Cents {
  claim result <= pass.cost
  claim if day <= pass.start { result == 0 }
  claim if day >= pass.end { result == pass.cost }

  // Each day of the pass has an equal share, and the sum is rounded down to a cent.
  claim if pass.start <= day <= pass.end {
    0 <= pass.cost * (day - pass.start) - result * (pass.end - pass.start) < pass.end - pass.start
  }

  pass.cost * (day.clamp(pass.start, pass.end) - pass.start) / (pass.end - pass.start)
}
