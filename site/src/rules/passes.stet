// A pass is the right to use the program for one term, and a plan is a list of passes.
import time
import ./calendar { Day, Term }

// Money is counted in cents, or in whatever the currency's hundredths are called.
pub type Cents = Int where 0 <= it <= 100_000_000, "must be from 0 to 1,000,000.00"

// `end` is the first day that the pass doesn't cover.
pub data Pass { term: Term, start: Day, end: time.DayNumber, cost: Cents } where start < end

pub data Prices { day: Cents, month: Cents, year: Cents }

pub fn Pass.covers(self, day: Day) -> Bool { @start <= day < @end }

pub fn is_covered(day: Day, plan: [Pass]) -> Bool {
  claim result == any pass in plan { pass.start <= day < pass.end }

  plan.any(pass => pass.covers(day))
}

pub spec fn covers_all(plan: [Pass], days: [Day]) -> Bool {
  every day in days {
    any pass in plan { pass.start <= day < pass.end }
  }
}

pub spec fn exact_cost(plan: [Pass]) -> Int { plan.sum(pass => pass.cost) }

pub fn cost_of(plan: [Pass]) -> Int {
  claim result == exact_cost(plan)

  plan.sum(pass => pass.cost)
}

pub fn Prices.for_term(self, term: Term) -> Cents {
  match term {
    :day => @day
    :month => @month
    :year => @year
  }
}

pub fn Prices.pass(self, term: Term, start: Day) -> Pass {
  claim result.term == term and result.start == start and result.end == term.end_from(start)
  claim if term == :day { result.cost == @day }
  claim if term == :month { result.cost == @month }
  claim if term == :year { result.cost == @year }

  Pass { term, start, end: term.end_from(start), cost: @for_term(term) }
}
