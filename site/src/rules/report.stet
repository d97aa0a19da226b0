// All that's worked out from the log, for each person and for the firm.
import ./advice { Advice, advise }
import ./calendar { LogDay }
import ./hindsight { Review, review }
import ./log { Log }
import ./passes { cost_of }
import ./people { Person }
import ./trend { Trend, trend_of }

pub data Report { key id: Int, person: Person, review: Review, trend: Trend, advice: List<Advice> }

pub data Totals {
  as_bought: Int,
  owed: Int,
  cheapest: Int,
  overspent: Int,
  committed: Int,
  saving: Int,
}

pub fn reports_for(log: Log, today: LogDay) -> List<Report> {
  log.people.map(person => {
    trend = trend_of(person, today)
    advice = advise(person, trend, log.prices, today)
    Report { id: person.id, person, review: review(person, log.prices, today), trend, advice }
  })
}

pub fn totals_of(reports: [Report]) -> Totals {
  Totals {
    as_bought: reports.sum(report => cost_of(report.review.as_bought)),
    owed: reports.sum(report => cost_of(report.review.owed)),
    cheapest: reports.sum(report => cost_of(report.review.cheapest)),
    overspent: reports.sum(report => report.review.overspent()),
    committed: reports.sum(report => report.review.committed),
    saving: reports.sum(report => report.advice.sum(advice => advice.saving())),
  }
}

// One piece of advice, and whom it's for. Its key is its subscription's id, or else the person's.
pub data Decision { key id: Int, person_id: Int, name: Text, trend: Trend, advice: Advice }

// The nearest deadline comes first, and advice that has none comes last.
pub fn decisions_in(reports: [Report]) -> List<Decision> {
  all = reports.flat_map(report => report.advice.map(advice => Decision {
    id: if advice.habit is :subscription(purchase, _) { purchase.id } else { report.id },
    person_id: report.id,
    name: report.person.name,
    trend: report.trend,
    advice,
  }))

  all.sorted_by(decision => decision.advice.deadline() else Int.max_value())
}
