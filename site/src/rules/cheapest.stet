// Finds the cheapest passes that cover a list of days.
import ./calendar { Day, Term }
import ./passes { Pass, Prices, covers_all, exact_cost }

part proofs/cheapest

// What a plan may be made of: a new pass of one of the `terms`, starting on any day at its list
// price, or one of the passes that are `held` already, at whatever that one cost.
pub data Shop { prices: Prices, terms: List<Term> = Term.all, held: List<Pass> = [] }
  where not terms.is_empty()

pub spec fn Shop.sells(self, pass: Pass) -> Bool {
  @held.has(pass)
    or (@terms.has(pass.term)
      and pass.end == pass.term.end_from(pass.start)
      and pass.cost == @prices.for_term(pass.term))
}

pub spec fn Shop.sells_all(self, plan: [Pass]) -> Bool {
  every pass in plan { @sells(pass) }
}

// The plan covers the days with passes that the shop sells, and no other such plan costs less.
pub spec fn Shop.is_cheapest(self, plan: [Pass], days: [Day]) -> Bool {
  covers_all(plan, days) and @sells_all(plan) and every other: List<Pass> {
    if @sells_all(other) and covers_all(other, days) { exact_cost(plan) <= exact_cost(other) }
  }
}

// The best way to go on from one day of use: buy `pass`, and go on from the day at position `next`.
// `total` is the cost of that pass and of all those after it.
data Step { pass: Pass, next: Size, total: Int }

pub fn Shop.cheapest_plan(self, days: [Day]) -> List<Pass> {
  claim covers_all(result, days)
  claim @sells_all(result) and result.size <= days.size
  claim every other: List<Pass> {
    if @sells_all(other) and covers_all(other, days) { exact_cost(result) <= exact_cost(other) }
  }

  in_order = days.sorted()
  steps = best_steps(self, in_order)
  plan = follow(self, in_order, steps)
  prove every other: List<Pass> {
    if @sells_all(other) and covers_all(other, days) { exact_cost(plan) <= exact_cost(other) }
  } by {
    nothing_is_cheaper(self, in_order, steps, 0, other)
  }

  plan
}

// The passes that are worth trying for a day that isn't covered yet. A new one may as well start on
// that day. Those that are held come first and the shortest term next, which settles any tie.
fn Shop.offers_for(self, day: Day) -> List<Pass> {
  claim not result.is_empty()
  claim every pass in result { @sells(pass) and pass.covers(day) }
  claim every pass in @held {
    if pass.covers(day) { result.has(pass) }
  }

  claim every term in @terms { result.has(@prices.pass(term, day)) }

  @held.filter(pass => pass.covers(day)) + @terms.map(term => @prices.pass(term, day))
}

// Works back from the last day, so that each step can build on the ones after it.
fn best_steps(shop: Shop, days: [Day]) -> List<Step> {
  proved require is_in_order(days)
  claim result.size == days.size
  claim every at in 0..days.size { is_best_step(shop, days, result, at) }

  var steps = days.map(day => Step { pass: shop.prices.pass(:day, day), next: 0, total: 0 })
  for at in reverse 0..days.size {
    // The steps from `at` on are final, and those before it are still placeholders.
    invariant every done in at..days.size { is_best_step(shop, days, steps, done) }

    steps[at] = best_step(shop, days, steps, at)
  }

  steps
}

fn best_step(shop: Shop, days: [Day], steps: [Step], at: Size) -> Step {
  proved require is_in_order(days) and at < days.size == steps.size
  claim is_sound(shop, days, steps, at, result) and is_least(shop, days, steps, at, result.total)

  choices = shop.offers_for(days[at]).map(pass => {
    next = first_from(days, pass.end)
    Step { pass, next, total: pass.cost + total_from(steps, next) }
  })

  choices.min_by(step => step.total) else panic("a shop always has something to offer")
}

fn follow(shop: Shop, days: [Day], steps: [Step]) -> List<Pass> {
  proved require is_in_order(days) and steps.size == days.size
  proved require every at in 0..days.size { is_best_step(shop, days, steps, at) }
  claim covers_all(result, days) and shop.sells_all(result) and result.size <= days.size
  claim exact_cost(result) == total_from(steps, 0)

  var plan = List<Pass>(), at: Size = 0
  while at < steps.size {
    invariant exact_cost(plan) + total_from(steps, at) == total_from(steps, 0)

    plan.push(steps[at].pass)
    at = steps[at].next
  }

  plan
}

fn total_from(steps: [Step], at: Size) -> Int { steps.get(at)?.total else 0 }

// The position of the first day that isn't before `limit`.
fn first_from(days: [Day], limit: Int) -> Size { days.partition_point(day => day < limit) }
