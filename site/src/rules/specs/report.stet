// The brief's three rules, carried from the saved log to the figures that the page is given.
part of report

// Each part is for this report's own person, so all that's claimed of that part holds here too.
spec fn Report.is_worked_out(self, prices: Prices, today: LogDay) -> Bool {
  weeks = weeks_of(@person, today)
  @id == @person.id
    and @review == review(@person, prices, today)
    and @trend == trend_of(weeks)
    and @pace == pace_of(weeks, @trend.direction, @person.notes)
    and @standing == standing_on(@person.notes, today)
    and @silence == silence_of(@person, weeks, today)
    and @advice == advise(@person, @pace, prices, today)
}

// Every compared plan covers every day that was ticked.
spec fn Report.covers_every_day(self) -> Bool {
  every day in @person.days {
    is_covered(day, @review.cheapest)
      and is_covered(day, @review.as_bought)
      and every plan in @review.simple_plans { is_covered(day, plan.passes) }
  }
}

// What's spent and what's committed are separate parts of what was paid. Money is only owed for a
// ticked day that nothing was bought for.
spec fn Report.is_within_paid(self, today: LogDay) -> Bool {
  exact_cost(@review.spent) + @review.committed <= @person.total_paid(today)
    and @review.uncovered_days.is_empty()
      == every day in @person.days { is_covered(day, @person.paid_passes(today)) }
}

// Whatever is ticked, all the money for the days after today is committed, and none of it is spent.
spec fn Report.judges_only_the_past(self, today: LogDay) -> Bool {
  to_come = @person.paid_passes(today).sum(pass => pass.cost - cost_before(pass, today + 1))
  @review.committed == to_come and exact_cost(@review.spent) + to_come <= @person.total_paid(today)
}

// No saving comes out of committed money, and no use is repeated for someone who has had none.
spec fn Report.spares_committed(self, prices: Prices, today: LogDay) -> Bool {
  paid = @person.paid_passes(today)
  (every advice in @advice {
    advice.spares_committed(paid, today) and advice.carries_on(@person.notes, paid, prices, today)
  })
    and @advice.sum(advice => advice.saving()) <= most_to_save(@person, @pace, prices)
    and if @person.days.is_empty() { @pace.days.is_empty() }
}

// There's a warning just when they haven't ticked lately, or have blank weeks and haven't left.
spec fn Report.warns_of_blanks(self, today: LogDay) -> Bool {
  (@silence is not none)
    == (is_quiet(@person, today)
      or (has_blank_weeks(weeks_of(@person, today)) and not has_left(@person.notes, today)))
}

// Nobody who's still here is taken to have no use for the program without a word about the sheet.
spec fn Report.questions_no_use(self, today: LogDay) -> Bool {
  if @trend.direction != :too_early and @pace.days.is_empty() {
    @silence is not none or has_left(@person.notes, today)
  }
}

// If the weeks that a forecast repeats have no use, the last two of them are blank.
proof fn no_use_has_blank_weeks(weeks: Weeks, pace: Pace) {
  spec counted = weeks.counted

  require pace.weeks.size != 1 and pace.weeks.size <= counted.size
  require pace.weeks == counted[counted.size - pace.weeks.size..]
  require every day in weeks.ticks {
    if falls_in(day, pace.weeks) { pace.days.has(day) }
  }

  claim if not pace.weeks.is_empty() and pace.days.is_empty() { has_blank_weeks(weeks) }
}

// Nobody is advised to pay for a day when they're away or have left, and nobody who follows their
// advice is without a pass on any other project day of a year that's compared.
spec fn heeds_notes(person: Person, all: [Advice], today: LogDay) -> Bool {
  every advice in all {
    (every day in advice.needed { is_at_work(person, day) }) and every day: Day {
      if 0 <= advice.starts(today) <= day < Term.year.end_from(advice.starts(today))
          and is_at_work(person, day)
          and has_project_on(person, day) {
        is_covered(day, person.paid_passes(today)) or any it in all { it.provides_for(day) }
      }
    }
  }
}

proof fn heeds_by_its_pace(person: Person, pace: Pace, all: [Advice], today: LogDay) {
  spec paid = person.paid_passes(today)

  require pace.allows_for(person.notes)
  require every advice in all { advice.needs_only_unpaid(pace, paid, today) }
  require every advice in all { advice.strands_nobody(all, pace, paid, today) }

  claim heeds_notes(person, all, today)

  prove every day: Day {
    if pace.expects(day) { is_at_work(person, day) }
  }
}

spec fn is_at_work(person: Person, day: Day) -> Bool {
  every note in person.notes {
    match note.says {
      :away(span) => day < span.first or span.last < day
      :project(_, _) => true
      :leaving(last_day) => day <= last_day
    }
  }
}

spec fn has_project_on(person: Person, day: Day) -> Bool {
  any note in person.notes {
    note.says is :project(span, weekdays)
      and span.first <= day <= span.last
      and any weekday in weekdays { weekday == date_of(day).weekday() }
  }
}

// A review has the hindsight plan, and all that was bought, owed, overspent or committed.
pub proof fn notes_change_no_review(person: Person, notes: Notes, prices: Prices, today: LogDay) {
  claim if review(person, prices, today) returns plain
      and review(Person { ..person, notes }, prices, today) returns noted {
    noted == plain
  }
}

spec fn Decision.is_from(self, report: Report) -> Bool {
  @person_id == report.id
    and @name == report.person.name
    and @notes == bearing_on(report.person.notes, @advice.year.start, @advice.year.end)
    and @trend == report.trend
    and @standing == report.standing
    and @silence == (if @advice.is_change() { report.silence } else { none })
    and report.advice.has(@advice)
    and @id == if @advice.habit is :subscription(purchase, _) { purchase.id } else { report.id }
}

// The last two rules hold for the firm's totals as well.
pub proof fn totals_keep_the_rules(log: Log, today: LogDay) {
  claim if reports_for(log, today) returns reports and totals_of(reports) returns totals {
    paid = reports.sum(it => it.person.total_paid(today))
    totals.cheapest + totals.overspent + totals.from_owed + totals.committed <= paid + totals.owed
      and (if reports.all(it => it.review.uncovered_days.is_empty()) { totals.owed == 0 })
      and totals.saving <= reports.sum(it => most_to_save(it.person, it.pace, log.prices))
  }
}
