// What it means for advice to be right. The claims in ../advice.stet are stated in these terms.
part of advice

// A saving comes out of `as_before`, so nothing there may be committed. A renewal has to come after
// every committed term, with its deadline still ahead. A day pass has to be for a later day that
// nothing has been bought for.
pub spec fn Advice.spares_committed(self, paid: [Pass], today: LogDay) -> Bool {
  match @habit {
    :subscription(purchase, _) => purchase.run is :renewing(notice) and every pass in @as_before {
      pass.start - notice >= today
        and pass.start >= purchase.start_of(purchase.committed_count(today))
    }
    :day_passes => every pass in @as_before {
      pass.start > today and not is_covered(pass.start, paid)
    }
    :lapsing(_) => @as_before.is_empty()
  }
}

// Nor may `as_before` be padded. For a subscription it's that one's own renewals, in order from the
// first that can be stopped, each once and at its price, for one year or until the person leaves.
// For day passes it's one at their own rate for each day that's needed.
pub spec fn Advice.carries_on(
  self,
  notes: [Note],
  paid: [Pass],
  prices: Prices,
  today: LogDay,
) -> Bool {
  match @habit {
    :subscription(purchase, renewal) => purchase.next_renewal(today) == renewal
      and is_count_compared(@as_before.size, purchase, notes, today)
      and exact_cost(@as_before) == @as_before.size * purchase.price
      and every at, pass in @as_before {
        pass == purchase.pass(purchase.committed_count(today) + at)
          and renewal.starts <= pass.start < Term.year.end_from(renewal.starts)
      }
    :day_passes => @as_before.size == @needed.size and every at, pass in @as_before {
      pass == Pass { ..prices.pass(:day, @needed[at]), cost: day_rate(paid, prices) }
    }
    :lapsing(_) => @as_before.is_empty()
  }
}

// A card gives a later date for canceling just when its year was cut short. That's the deadline of
// the first renewal that was left out.
pub spec fn Advice.says_when_to_stop(self, notes: [Note], today: LogDay) -> Bool {
  if @habit is :subscription(purchase, _) {
    is_first_left_out(@renewal_after_leaving, @as_before.size, purchase, notes, today)
  } else {
    @renewal_after_leaving is none
  }
}

// Someone could keep their seat, and stop it at any renewal that begins when they have left. What
// they're told to buy in its place never costs more than that.
pub spec fn Advice.beats_keeping_until_gone(self, notes: [Note], today: LogDay) -> Bool {
  if @habit is :subscription(purchase, _) and @is_change() {
    every kept in 0..=purchase.renewals_a_year() {
      if has_left(notes, purchase.start_of(purchase.committed_count(today) + kept)) {
        exact_cost(@instead) <= kept * purchase.price
      }
    }
  }
}

// Carrying on with day passes takes one that was bought lately, and never prices one above the
// latest, or above any that ties for latest.
pub spec fn Advice.invents_no_passes(self, paid: [Pass], pace: Pace) -> Bool {
  if @habit == :day_passes {
    (any pass in paid { pass.term == :day and pass.end > pace.start() }) and every pass in paid {
      if is_latest_day_pass(pass, paid) {
        every more in @as_before { more.cost <= pass.cost }
      }
    }
  }
}

spec fn is_latest_day_pass(pass: Pass, paid: [Pass]) -> Bool {
  pass.term == :day and every other in paid { other.term != :day or other.end <= pass.end }
}

// A short log gives no verdict on a subscription, unless the person has left when its year begins.
// With no subscription, it gives nothing but a plan.
pub spec fn Advice.waits_only_if_it_must(self, notes: [Note], pace: Pace) -> Bool {
  match @habit {
    :subscription(_, renewal) =>
      (@verdict == :too_early) == (pace.weeks.is_empty() and not has_left(notes, renewal.starts))
    :day_passes => not pace.weeks.is_empty() and @verdict != :too_early
    :lapsing(_) => @verdict == :buy_next
  }
}

// A saving on day passes is only real for someone who has bought one since their last month or year
// ran out, and since the start of the weeks that are repeated. Nor may a month or year cover any
// day from that start on, and a log that's too short to repeat shows no habit.
pub spec fn is_on_day_passes(paid: [Pass], pace: Pace) -> Bool {
  not pace.weeks.is_empty() and any latest in paid {
    latest.term == :day and latest.end > pace.start() and every pass in paid {
      pass.term == :day or (pass.end < latest.end and pass.end <= pace.start())
    }
  }
}

// For someone on day passes, other passes would save a twentieth of the year ahead. For anyone
// else, use is expected on an unpaid day of the year from where their cover ends.
pub spec fn has_cause_for_advice(paid: [Pass], pace: Pace, prices: Prices, today: LogDay) -> Bool {
  if is_on_day_passes(paid, pace) {
    unpaid = unpaid_in_year(today + 1, paid, pace)
    any plan: List<Pass> {
      Shop { prices }.sells_all(plan)
        and covers_all(plan, unpaid)
        and is_worth_changing(unpaid.size * day_rate(paid, prices), exact_cost(plan))
    }
  } else {
    any starts: Day {
      is_end_of_cover(starts, paid, today) and not unpaid_in_year(starts, paid, pace).is_empty()
    }
  }
}

// The days of the year from `starts` on which use is expected, and nothing is paid for.
spec fn unpaid_in_year(starts: Day, paid: [Pass], pace: Pace) -> [Day] {
  pace.forecast(starts, Term.year.end_from(starts)).filter(day => not is_covered(day, paid))
}

// It's the first day after today that isn't paid for.
spec fn is_end_of_cover(starts: Day, paid: [Pass], today: LogDay) -> Bool {
  starts > today
    and not is_covered(starts, paid)
    and every day in today + 1..starts { is_covered(day, paid) }
}

// The first day of the year that's compared.
pub spec fn Advice.starts(self, today: LogDay) -> Int {
  match @habit {
    :subscription(_, renewal) => renewal.starts
    :day_passes => today + 1
    :lapsing(starts) => starts
  }
}

// `year` is that year, with all the days that the forecast expects in it.
pub spec fn Advice.has_its_year(self, pace: Pace, today: LogDay) -> Bool {
  @year.start == @starts(today) and pace.gives(@year)
}

// The day is in that year, and use is expected on it.
pub spec fn Advice.is_expected(self, day: Day, pace: Pace, today: LogDay) -> Bool {
  0 <= @starts(today) <= day < Term.year.end_from(@starts(today)) and pace.expects(day)
}

// `needed` has only expected days that aren't paid for, each once.
pub spec fn Advice.needs_only_unpaid(self, pace: Pace, paid: [Pass], today: LogDay) -> Bool {
  @starts(today) > today
    and @needed.all_distinct(day => day)
    and every day in @needed { @is_expected(day, pace, today) and not is_covered(day, paid) }
}

// Each other expected day is paid for, or is left to the `earlier` advice.
spec fn Advice.leans_on(self, earlier: [Advice], pace: Pace, paid: [Pass], today: LogDay) -> Bool {
  every day: Day {
    if @is_expected(day, pace, today) {
      @needed.has(day)
        or is_covered(day, paid)
        or any advice in earlier { advice.provides_for(day) }
    }
  }
}

// Someone who follows the advice has a pass for this day. A subscription that isn't canceled has
// one for every day from its next renewal on.
pub spec fn Advice.provides_for(self, day: Day) -> Bool {
  if @verdict is (:too_early | :keep) {
    is_covered(day, @as_before) or (@habit is :subscription(_, renewal) and renewal.starts <= day)
  } else {
    is_covered(day, @instead)
  }
}

// Someone who follows `all` the advice has a pass for each expected day of this one's year.
pub spec fn Advice.strands_nobody(
  self,
  all: [Advice],
  pace: Pace,
  paid: [Pass],
  today: LogDay,
) -> Bool {
  every day: Day {
    if @is_expected(day, pace, today) {
      is_covered(day, paid) or any advice in all { advice.provides_for(day) }
    }
  }
}

// `instead` can be bought at the list prices, and nothing cheaper can.
pub spec fn Advice.offers_the_cheapest(self, prices: Prices) -> Bool {
  Shop { prices }.is_cheapest(@instead, @needed)
}

// The subscriptions that the advice is about.
pub spec fn subjects_of(all: [Advice]) -> [Purchase] {
  all.filter_map(advice => if advice.habit is :subscription(purchase, _) { purchase } else { none })
}

// What a person's habit could cost in a year, out of money that nobody has promised yet. A purchase
// that doesn't renew adds nothing to it, however much is committed there.
pub spec fn most_to_save(person: Person, pace: Pace, prices: Prices) -> Int {
  if any purchase in person.purchases { purchase.run is :renewing(_) } {
    person.purchases.sum(purchase => purchase.renewals_a_year() * purchase.price)
  } else if pace.is_idle() {
    0
  } else {
    366 * prices.day
  }
}
