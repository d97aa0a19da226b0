// All that's worked out from the log, for each person and for the firm.
import ./advice { Advice, advise, most_to_save }
import ./calendar { Day, LogDay, Term, date_of }
import ./forecast { Pace, pace_of }
import ./hindsight { Review, cost_before, review }
import ./log { Log }
import ./notes { Note, Notes, Standing, bearing_on, has_left, standing_on }
import ./passes { Prices, cost_of, exact_cost, is_covered }
import ./people { Person }
import ./silence { Silence, has_blank_weeks, is_quiet, silence_beside, silence_of }
import ./trend { Trend, trend_of }
import ./weeks { Weeks, falls_in, weeks_of }

part specs/report

pub data Report {
  key id: Int,
  person: Person,
  review: Review,
  trend: Trend,
  pace: Pace,
  standing: Standing?,
  silence: Silence?,
  advice: List<Advice>,
} where (trend.direction == :too_early) == pace.weeks.is_empty()

pub data Totals {
  as_bought: Int,
  owed: Int,
  cheapest: Int,
  overspent: Int,
  from_owed: Int,
  committed: Int,
  saving: Int,
}

pub fn reports_for(log: Log, today: LogDay) -> List<Report> {
  claim result.size == log.people.size
  claim every at, report in result { report.person == log.people[at] }
  claim every report in result { report.is_worked_out(log.prices, today) }
  claim every report in result { report.covers_every_day() and report.is_within_paid(today) }
  claim every report in result { report.judges_only_the_past(today) }
  claim every report in result { report.spares_committed(log.prices, today) }
  claim every report in result { heeds_notes(report.person, report.advice, today) }
  claim every report in result {
    report.warns_of_blanks(today) and report.questions_no_use(today)
  }

  log.people.map(person => report_for(person, log.prices, today))
}

fn report_for(person: Person, prices: Prices, today: LogDay) -> Report {
  claim result.person == person and result.is_worked_out(prices, today)
  claim result.covers_every_day()
  claim result.is_within_paid(today)
  claim result.judges_only_the_past(today)
  claim result.spares_committed(prices, today)
  claim heeds_notes(person, result.advice, today)
  claim result.warns_of_blanks(today)
  claim result.questions_no_use(today)

  weeks = weeks_of(person, today)
  trend = trend_of(weeks)
  pace = pace_of(weeks, trend.direction, person.notes)
  advice = advise(person, pace, prices, today)
  proof no_use_has_blank_weeks(weeks, pace)
  proof heeds_by_its_pace(person, pace, advice, today)
  (standing, silence) = (standing_on(person.notes, today), silence_of(person, weeks, today))
  Report {
    id: person.id,
    person,
    review: review(person, prices, today),
    trend,
    pace,
    standing,
    silence,
    advice,
  }
}

pub fn totals_of(reports: [Report]) -> Totals {
  claim result.as_bought == reports.sum(it => exact_cost(it.review.spent)) + result.owed
  claim result.owed == reports.sum(it => exact_cost(it.review.owed))
  claim result.cheapest == reports.sum(it => exact_cost(it.review.cheapest))
  claim result.overspent
    == reports.sum(it => exact_cost(it.review.spent) - exact_cost(it.review.cheapest_for_covered))
  claim result.overspent + result.from_owed == result.as_bought - result.cheapest
  claim 0 <= result.from_owed <= result.owed
  claim 0 <= result.overspent <= result.as_bought - result.owed
  claim result.committed == reports.sum(it => it.review.committed)
  claim result.saving == reports.sum(it => it.advice.sum(advice => advice.saving()))

  Totals {
    as_bought: reports.sum(report => cost_of(report.review.as_bought)),
    owed: reports.sum(report => cost_of(report.review.owed)),
    cheapest: reports.sum(report => cost_of(report.review.cheapest)),
    overspent: reports.sum(report => report.review.overspent()),
    from_owed: reports.sum(report => report.review.from_owed()),
    committed: reports.sum(report => report.review.committed),
    saving: reports.sum(report => report.advice.sum(advice => advice.saving())),
  }
}

// One piece of advice, and whom it's for. Its key is its subscription's id, or else the person's.
pub data Decision {
  key id: Int,
  person_id: Int,
  name: Text,
  // Just the notes that bear on the year that's compared.
  notes: List<Note>,
  trend: Trend,
  standing: Standing?,
  silence: Silence?,
  advice: Advice,
}

// The nearest deadline comes first, and advice that has none comes last.
pub fn decisions_in(reports: [Report]) -> List<Decision> {
  // Each piece of advice is listed once, under the name of the person that it's for.
  spec given = reports.flat_map(report => report.advice.map(advice => (report.id, advice)))
  claim is_permutation(result.map(it => (it.person_id, it.advice)), given)
  claim every decision in result {
    any report in reports { decision.is_from(report) }
  }

  claim every late in 0..result.size {
    every early in 0..late {
      if result[late].advice.deadline() is some(later) {
        result[early].advice.deadline() is some(earlier) and earlier <= later
      }
    }
  }

  all = reports.flat_map(report => report.advice.map(advice => Decision {
    id: if advice.habit is :subscription(purchase, _) { purchase.id } else { report.id },
    person_id: report.id,
    name: report.person.name,
    notes: bearing_on(report.person.notes, advice.year.start, advice.year.end),
    trend: report.trend,
    standing: report.standing,
    silence: silence_beside(advice, report.silence),
    advice,
  }))

  prove all.map(it => (it.person_id, it.advice)) == given
  all.sorted_by(decision => decision.advice.deadline() else Int.max_value())
}
