// What the purchaser bought, and how much of it can no longer be called off.
import time
import ./calendar { LogDay, Term }
import ./passes { Cents, Pass, exact_cost }

// The limit allows for a monthly subscription that lasts for the log's whole century.
pub type TermCount = Int where 1 <= it <= 1300, "must be from 1 to 1,300"

// How many days before a renewal it has to be canceled. With 1, the day before is the last chance.
pub type Notice = Int where 1 <= it <= 365, "must be from 1 to 365 days"

pub type Run = fixed(count: TermCount) | renewing(notice: Notice)

// Terms that follow each other from `start`, each at `price`. They are numbered from 0.
pub data Purchase { key id: Int, term: Term, start: LogDay, price: Cents, run: Run }
  where term != :day or run is :fixed(_), "a day pass can't renew"

// It has no id yet. The log gives it one when it's saved.
pub fn Purchase.new(term: Term, start: LogDay, price: Cents, run: Run) -> Purchase {
  Purchase { id: 0, term, start, price, run }
}

pub fn Purchase.is_renewing(self) -> Bool { @run is :renewing(_) }

pub fn Purchase.start_of(self, number: Size) -> time.DayNumber {
  claim @term.spans(@start, result, number)

  @term.after(@start, count: number)
}

pub fn Purchase.pass(self, number: Size) -> Pass {
  claim result.term == @term and result.cost == @price
  claim @term.spans(@start, result.start, number) and @term.spans(@start, result.end, number + 1)

  Pass { term: @term, start: @start_of(number), end: @start_of(number + 1), cost: @price }
}

// Whether a term has to be paid for, whatever is decided today. The first one was bought outright,
// and a renewal is committed as soon as its deadline has gone, even if it hasn't begun.
pub spec fn Purchase.is_committed(self, number: Size, today: LogDay) -> Bool {
  match @run {
    :fixed(count) => number < count
    :renewing(notice) => number == 0 or @start_of(number) - notice < today
  }
}

// This is also the number of the first renewal that can still be canceled.
pub fn Purchase.committed_count(self, today: LogDay) -> TermCount {
  claim never panics
  claim terminates
  claim every number in 0..result { @is_committed(number, today) }
  claim not @is_committed(result, today)
  claim every number: TermCount { @is_committed(number, today) == (number < result) }

  match @run {
    :fixed(count) => count
    :renewing(notice) => {
      var count: TermCount = 1
      while @start_of(count) - notice < today { count += 1 }
      count
    }
  }
}

pub fn Purchase.committed_passes(self, today: LogDay) -> List<Pass> {
  claim never panics
  claim result.size == @committed_count(today)
  claim every number, pass in result { pass == @pass(number) }

  List.filled_by(@committed_count(today), number => @pass(number))
}

// What the committed terms come to, and the last day that they pay for.
pub data Committed { cost: Int, last_day: time.DayNumber }

pub fn Purchase.committed_on(self, day: LogDay) -> Committed {
  spec passes = @committed_passes(day)
  claim result.cost == exact_cost(passes) and result.last_day == passes[passes.size - 1].end - 1

  count = @committed_count(day)
  Committed { cost: count * @price, last_day: @start_of(count) - 1 }
}

// The first day of a renewal, and the last day on which to stop it.
pub data Renewal { starts: time.DayNumber, deadline: time.DayNumber }

// The renewal that begins the term with this number. It's none if the purchase doesn't renew.
pub fn Purchase.renewal(self, number: Size) -> Renewal? {
  :renewing(notice) = @run else return none
  starts = @start_of(number)
  Renewal { starts, deadline: starts - notice }
}

// The next renewal that can still be stopped.
pub fn Purchase.next_renewal(self, today: LogDay) -> Renewal? {
  claim (result is none) == (@run is :fixed(_))
  claim if result is some(renewal) { today <= renewal.deadline < renewal.starts }
  claim if result is some(renewal) and @run is :renewing(notice) {
    renewal.starts == @start_of(@committed_count(today))
      and renewal.deadline == renewal.starts - notice
  }

  @renewal(@committed_count(today))
}

// The renewals that canceling today would stop, of those that begin before `limit`.
pub fn Purchase.avoidable_passes(self, today: LogDay, limit: Int) -> List<Pass> {
  claim match @run {
    :fixed(_) => result.is_empty()
    :renewing(notice) => every pass in result { pass.start - notice >= today }
  }

  claim every pass in result { pass.start >= @start_of(@committed_count(today)) }
  claim every at, pass in result { pass == @pass(@committed_count(today) + at) }
  claim every pass in result { pass.start < limit }

  // They leave no gap before `limit`.
  claim if @run is :renewing(_) { @start_of(@committed_count(today) + result.size) >= limit }
  claim if @run is :renewing(_) {
    every day in @start_of(@committed_count(today))..limit {
      any pass in result { pass.start <= day < pass.end }
    }
  }

  claim exact_cost(result) == result.size * @price
  claim if limit == Term.year.end_from(@start_of(@committed_count(today))) {
    result.size == @renewals_a_year()
  }

  claim if limit <= Term.year.end_from(@start_of(@committed_count(today))) {
    result.size <= @renewals_a_year()
  }

  :renewing(notice) = @run else return []
  first = @committed_count(today)
  var passes = List<Pass>()
  while @start_of(first + passes.size) < limit { passes.push(@pass(first + passes.size)) }

  prove if limit == Term.year.end_from(@start_of(first)) { passes.size == @renewals_a_year() } by {
    fills_a_year(self, first, passes.size)
  }

  passes
}

// How many renewals a year of carrying on has.
pub spec fn Purchase.renewals_a_year(self) -> Int {
  if @run is :fixed(_) { 0 } else if @term == :month { 12 } else { 1 }
}

// Canceling on `day` stops every renewal that it can, and gets nothing back.
pub fn Purchase.canceled(self, day: LogDay) -> Purchase {
  claim result == Purchase { ..self, run: result.run } and result.run is :fixed(_)

  // Whenever it's looked at again, it has just the terms that were committed on this day.
  claim every later: LogDay { result.committed_passes(later) == @committed_passes(day) }

  Purchase { ..self, run: :fixed(@committed_count(day)) }
}

// Waiting never frees money that was committed.
pub proof fn stays_committed(purchase: Purchase, today: LogDay, later: LogDay) {
  require today <= later

  claim purchase.committed_passes(later).starts_with(purchase.committed_passes(today))
}

// The year from any renewal has just a year's renewals in it, even when a short month or a leap day
// moves their dates.
proof fn fills_a_year(purchase: Purchase, first: TermCount, count: Size) {
  spec end = Term.year.end_from(purchase.start_of(first))

  require purchase.run is :renewing(_) and count >= 1
  require purchase.start_of(first + count - 1) < end <= purchase.start_of(first + count)

  claim count == purchase.renewals_a_year()
}
