// What to do before each deadline. Carrying on as before is compared with the cheapest passes for
// the same year of expected use. That year begins where the committed money ends.
import ./calendar { Day, LogDay, Term }
import ./carrying_on { CarryingOn, carry_on, is_count_compared, is_first_left_out }
import ./cheapest { Shop }
import ./forecast { Pace, Year }
import ./notes { Note, has_left }
import ./passes { Cents, Pass, Prices, cost_of, covers_all, exact_cost, is_covered }
import ./people { Person }
import ./purchases { Purchase, Renewal }

part specs/advice
part proofs/advice

// A forecast is rough, so a change that saves less than this isn't worth the trouble.
pub const least_percent_saved = 5

// With `lapsing`, nothing renews, and `starts` is the first day to come that isn't paid for.
pub type Habit =
  | subscription(purchase: Purchase, renewal: Renewal)
  | day_passes
  | lapsing(starts: Day)

pub type Verdict = too_early | keep | buy_next | drop | go_daily | go_mixed | go_yearly

pub type Advice {
  pub readonly habit: Habit,
  pub readonly verdict: Verdict,
  // The year that's compared, and those of its expected days that nothing else will cover.
  pub readonly year: Year,
  pub readonly needed: List<Day>,
  // What the habit would go on to buy, and the cheapest passes that would do in its place.
  pub readonly as_before: List<Pass>,
  pub readonly instead: List<Pass>,
  // If `as_before` stops short of a year, this is the first renewal after the person has left.
  pub readonly renewal_after_leaving: Renewal? = none,
}
  claim covers_all(@instead, @needed)
  claim if @habit is not :lapsing(_) { covers_all(@as_before, @needed) }
  claim if @is_change() { exact_cost(@instead) < exact_cost(@as_before) }
  // The verdict says what the figures beside it do. So a seat that's needed is never just dropped.
  claim (@verdict == :buy_next) == (@habit is :lapsing(_))
  claim match @verdict {
    :too_early | :buy_next => true
    :keep => not is_worth_changing(exact_cost(@as_before), exact_cost(@instead))
    :drop => @needed.is_empty() and @instead.is_empty()
    :go_daily => not @instead.is_empty() and every pass in @instead { pass.term == :day }
    :go_mixed => (any pass in @instead { pass.term == :month })
      and every pass in @instead { pass.term != :year }
    :go_yearly => any pass in @instead { pass.term == :year }
  }
  claim if @is_change() {
    is_worth_changing(exact_cost(@as_before), exact_cost(@instead))
  }

// The new plan is cheaper, by a twentieth or more.
spec fn is_worth_changing(before: Int, after: Int) -> Bool {
  after < before and 20 * after <= 19 * before
}

pub fn Advice.is_change(self) -> Bool {
  claim result == (@verdict is (:drop | :go_daily | :go_mixed | :go_yearly))

  @verdict is not (:too_early | :keep | :buy_next)
}

// The passes that someone has to buy to follow the advice.
pub fn Advice.to_buy(self) -> List<Pass> {
  claim result == if @verdict is (:too_early | :keep) { [] } else { @instead }

  if @is_change() or @verdict == :buy_next { @instead } else { [] }
}

pub fn Advice.deadline(self) -> Int? {
  claim (result is none) == (@habit is not :subscription(_, _))
  claim if @habit is :subscription(_, renewal) { result == renewal.deadline }

  if @habit is :subscription(_, renewal) { renewal.deadline } else { none }
}

// How much use it takes before a year costs no more than carrying on.
pub type Payoff = days(Int) | months(Int)

// It's none unless a year is advised in place of something that could be stopped sooner. `is_noted`
// says that a note bears on the year. Notes bunch the days together, so a share of the day passes
// is then no longer that share of the year.
pub fn Advice.payoff(self, is_noted: Bool) -> Payoff? {
  if @verdict != :go_yearly or @as_before.any(pass => pass.term == :year) { return none }
  (before, instead) = (cost_of(@as_before), cost_of(@instead))
  if @habit == :day_passes and is_noted { return :days((@needed.size * instead).ceil_div(before)) }
  months = if @habit == :day_passes { 12 } else { @as_before.size }
  :months((months * instead).ceil_div(before))
}

pub fn Advice.saving(self) -> Int {
  claim 0 <= result <= exact_cost(@as_before)
  claim (result > 0) == @is_change()
  claim if @is_change() { result == exact_cost(@as_before) - exact_cost(@instead) }

  if @is_change() { cost_of(@as_before) - cost_of(@instead) } else { 0 }
}

// All that one person's advice goes by. `paid` has each pass that's bought or committed.
type Facts { notes: List<Note>, paid: List<Pass>, pace: Pace, prices: Prices, today: LogDay }
  claim @pace.allows_for(@notes)

pub fn advise(person: Person, pace: Pace, prices: Prices, today: LogDay) -> List<Advice> {
  proved require pace.allows_for(person.notes)

  // specs/advice.stet says what each of these means.
  claim every advice in result { advice.spares_committed(person.paid_passes(today), today) }
  claim every advice in result {
    advice.carries_on(person.notes, person.paid_passes(today), prices, today)
  }

  claim every advice in result { advice.invents_no_passes(person.paid_passes(today), pace) }
  claim every advice in result { advice.says_when_to_stop(person.notes, today) }
  claim every advice in result { advice.beats_keeping_until_gone(person.notes, today) }
  claim every advice in result { advice.offers_the_cheapest(prices) }
  claim every advice in result { advice.waits_only_if_it_must(person.notes, pace) }

  claim every advice in result { advice.has_its_year(pace, today) }
  claim every advice in result {
    advice.needs_only_unpaid(pace, person.paid_passes(today), today)
  }

  claim every advice in result {
    advice.strands_nobody(result, pace, person.paid_passes(today), today)
  }

  // No saving is offered twice. There's one entry for each subscription, and for nothing else. With
  // no subscription there's at most one entry.
  claim is_permutation(subjects_of(result), person.purchases.filter(it => it.is_renewing()))
  claim if any advice in result { advice.habit is not :subscription(_, _) } {
    result.size == 1 and every purchase in person.purchases { purchase.run is :fixed(_) }
  }

  claim if any advice in result { advice.habit == :day_passes } {
    is_on_day_passes(person.paid_passes(today), pace)
  }

  // With no subscription, there's advice just when there's something to change or to buy.
  claim if person.purchases.all(it => it.run is :fixed(_)) {
    result.is_empty() != has_cause_for_advice(person.paid_passes(today), pace, prices, today)
  }

  // That's the change for someone on day passes, and for anyone else a plan from where cover ends.
  claim every advice in result {
    paid_for = person.paid_passes(today)
    match advice.habit {
      :subscription(_, _) => true
      :day_passes => advice.is_change()
      :lapsing(starts) =>
        not is_on_day_passes(paid_for, pace) and is_end_of_cover(starts, paid_for, today)
    }
  }

  claim result.sum(advice => advice.saving()) <= most_to_save(person, pace, prices)

  facts = Facts { notes: person.notes, paid: person.paid_passes(today), pace, prices, today }
  spec paid = facts.paid
  var all = List<Advice>()

  // Each subscription may lean on what's advised for the ones before it. So of two that overlap,
  // one is kept and the other dropped, and their savings can be added up.
  in_turn = person.purchases.sorted_by(purchase => facts.turn_of(purchase))
  for at, purchase in in_turn {
    invariant subjects_of(all) == in_turn[..at].filter(it => it.is_renewing())
    invariant all.sum(advice => advice.saving())
      <= in_turn[..at].sum(it => it.renewals_a_year() * it.price)
    invariant every advice in all { advice.strands_nobody(all, pace, paid, today) }

    renewal = purchase.next_renewal(today) else continue
    all.push(facts.weigh_subscription(purchase, renewal, all))
  }

  proof permutation_sum(in_turn, person.purchases, it => it.renewals_a_year() * it.price)
  prove all.is_empty() == every purchase in person.purchases { purchase.run is :fixed(_) }
  if not all.is_empty() { return all }

  if buys_day_passes(facts.paid, pace) {
    advice = facts.weigh_day_passes()
    prove advice.is_change() == has_cause_for_advice(paid, pace, prices, today)
    prove if advice.is_change() { advice.strands_nobody([advice], pace, paid, today) }
    if advice.is_change() { all.push(advice) }
  } else {
    advice = facts.plan_next_purchase()
    if not advice.needed.is_empty() { all.push(advice) }
  }

  all
}

// The habit is whatever runs out last, and on a tie it's the longer pass. But the forecast's days
// can't all be priced as day passes if a month or year was held for the weeks that it repeats, or
// if no day pass has been bought since they began.
fn buys_day_passes(paid: [Pass], pace: Pace) -> Bool {
  claim result == is_on_day_passes(paid, pace)

  latest = paid.max_by(pass => (pass.end, Int(pass.term))) else return false
  not pace.is_too_early()
    and latest.term == :day
    and latest.end > pace.start()
    and paid.all(pass => pass.term == :day or pass.end <= pace.start())
}

// What their next day pass is taken to cost: the least of the list price and of their latest ones.
fn day_rate(paid: [Pass], prices: Prices) -> Cents {
  claim result <= prices.day
  claim every pass in paid {
    if is_latest_day_pass(pass, paid) { result <= pass.cost }
  }

  claim result == prices.day
    or any pass in paid { is_latest_day_pass(pass, paid) and result == pass.cost }

  day_passes = paid.filter(pass => pass.term == :day)
  latest = day_passes.max_by(pass => (pass.end, -pass.cost)) else return prices.day
  min(latest.cost, prices.day)
}

// The cheapest seat that's worth keeping goes first. If there's none, it's the one that renews
// last, since that one is paid for until then, and what replaces it will do for the others too.
fn Facts.turn_of(self, purchase: Purchase) -> (Int, Int) {
  renewal = purchase.next_renewal(@today) else return (0, 0)
  alone = @weigh_subscription(purchase, renewal, [])
  (if alone.is_change() { Int.max_value() } else { cost_of(alone.as_before) }, -renewal.starts)
}

// A seat that's kept goes on renewing, even after the year that was compared.
fn Advice.leaves_covered(self, day: Day) -> Bool {
  claim result == @provides_for(day)

  if @is_change() or @verdict == :buy_next { return is_covered(day, @instead) }
  is_covered(day, @as_before) or (@habit is :subscription(_, renewal) and renewal.starts <= day)
}

fn Facts.weigh_subscription(
  self,
  purchase: Purchase,
  renewal: Renewal,
  earlier: [Advice],
) -> Advice {
  proved require purchase.next_renewal(@today) == renewal
  claim result.habit == :subscription(purchase, renewal)
  claim result.spares_committed(@paid, @today) and result.carries_on(@notes, @paid, @prices, @today)
  claim result.needs_only_unpaid(@pace, @paid, @today)
    and result.leans_on(earlier, @pace, @paid, @today)
  claim result.has_its_year(@pace, @today) and result.offers_the_cheapest(@prices)
  claim result.waits_only_if_it_must(@notes, @pace)
  claim result.says_when_to_stop(@notes, @today) and result.beats_keeping_until_gone(@notes, @today)

  year = @pace.year_from(renewal.starts)
  needed = @needed_in(year, earlier)
  CarryingOn { renewals, after_leaving } = carry_on(purchase, @notes, @today, year.end)

  // No use is expected once they have left, so the renewals cover every day that's needed.
  prove every day in needed {
    renewal.starts <= day < year.end and not has_left(@notes, day)
  }

  prove every day in needed { is_covered(day, renewals) }

  // It takes no weeks of ticks to tell that someone who has left won't need a seat.
  is_too_early = @pace.is_too_early() and not has_left(@notes, renewal.starts)
  advice = @weigh(:subscription(purchase, renewal), year, needed, renewals, is_too_early)
  proof no_change_costs_a_leaver_more(self, advice)
  Advice { ..advice, renewal_after_leaving: after_leaving }
}

fn Facts.weigh_day_passes(self) -> Advice {
  claim result.spares_committed(@paid, @today) and result.carries_on(@notes, @paid, @prices, @today)
  claim result.needs_only_unpaid(@pace, @paid, @today) and result.leans_on([], @pace, @paid, @today)
  claim result.has_its_year(@pace, @today) and result.offers_the_cheapest(@prices)
  claim result.habit == :day_passes and result.needed == unpaid_in_year(@today + 1, @paid, @pace)
  claim exact_cost(result.as_before) == result.needed.size * day_rate(@paid, @prices)
  claim exact_cost(result.as_before) <= if @pace.is_idle() { 0 } else { 366 * @prices.day }
  claim result.verdict != :too_early and result.renewal_after_leaving is none

  year = @pace.year_from(@today + 1)
  needed = @needed_in(year, [])
  rate = day_rate(@paid, @prices)
  day_passes = needed.map(day => Pass { ..@prices.pass(:day, day), cost: rate })
  @weigh(:day_passes, year, needed, day_passes, false)
}

// There's no habit to compare this with, so it promises no saving.
fn Facts.plan_next_purchase(self) -> Advice {
  claim result.habit is :lapsing(_)
    and result.as_before.is_empty()
    and result.renewal_after_leaving is none
  claim result.needs_only_unpaid(@pace, @paid, @today) and result.leans_on([], @pace, @paid, @today)
  claim result.has_its_year(@pace, @today) and result.offers_the_cheapest(@prices)
  claim result.habit is :lapsing(first)
    and is_end_of_cover(first, @paid, @today)
    and result.needed == unpaid_in_year(first, @paid, @pace)
  claim every first: Day {
    if is_end_of_cover(first, @paid, @today) {
      Day.of(Term.year.end_from(first)) is not none and result.habit == :lapsing(first)
    }
  }

  var starts: Day = @today + 1
  while @paid.first_where(pass => pass.covers(starts)) is some(pass) { starts = pass.end }
  year = @pace.year_from(starts)
  needed = @needed_in(year, [])
  instead = Shop { prices: @prices }.cheapest_plan(needed)
  Advice { habit: :lapsing(starts), verdict: :buy_next, year, needed, as_before: [], instead }
}

// The year's expected days that aren't paid for, or left to the `earlier` advice.
fn Facts.needed_in(self, year: Year, earlier: [Advice]) -> List<Day> {
  proved require @pace.gives(year)
  claim result.all_distinct(day => day)
  claim every day in result {
    year.start <= day < year.end and @pace.expects(day) and not is_covered(day, @paid)
  }

  claim every day in year.start..year.end {
    if @pace.expects(day) {
      result.has(day)
        or is_covered(day, @paid)
        or any advice in earlier { advice.provides_for(day) }
    }
  }

  claim if earlier.is_empty() { result == unpaid_in_year(year.start, @paid, @pace) }

  unpaid = year.expected.filter(day => not is_covered(day, @paid))
  unpaid.filter(day => not earlier.any(advice => advice.leaves_covered(day)))
}

fn Facts.weigh(
  self,
  habit: Habit,
  year: Year,
  needed: [Day],
  as_before: [Pass],
  is_too_early: Bool,
) -> Advice {
  proved require covers_all(as_before, needed) and habit is not :lapsing(_)
  claim result.offers_the_cheapest(@prices)
  claim (result.verdict == :too_early) == is_too_early
  claim result.habit == habit and result.year == year
  claim result.as_before == as_before and result.needed == needed
  claim result.renewal_after_leaving is none

  instead = Shop { prices: @prices }.cheapest_plan(needed)
  saved = cost_of(as_before) - cost_of(instead)
  verdict = if is_too_early {
    Verdict.too_early
  } else if saved <= 0 or 100 * saved < least_percent_saved * cost_of(as_before) {
    :keep
  } else {
    change_to(instead)
  }

  Advice { habit, verdict, year, needed, as_before, instead }
}

fn change_to(plan: [Pass]) -> Verdict {
  if plan.is_empty() { return :drop }
  if plan.any(pass => pass.term == :year) { return :go_yearly }
  if plan.any(pass => pass.term == :month) { :go_mixed } else { :go_daily }
}
