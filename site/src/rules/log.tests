import ./helpers { bought, on, outline, prices, renewing }

// Ann's id is 1, Bo's is 2, and Ann's subscription's is 3.
fn small_firm() -> Log {
  var log = Log { program: "Draftline", currency: :usd, prices }
  log.add_person("Ann", on("2027-01-04"))
  log.add_person("Bo", on("2027-01-04"))
  log.add_purchase(1, renewing(:month, "2027-01-04"))
  log
}

test "ticking twice is the same as once, and is only for that person" {
  var log = small_firm()
  log.set_used(2, [on("2027-01-05"), on("2027-01-06")], true)
  log.set_used(2, [on("2027-01-05")], true)
  log.set_used(2, [on("2027-01-06"), on("2027-01-07")], false)
  expect log.people.map(person => person.used_days()) == [[], [on("2027-01-05")]]
}

test "a corrected purchase can move to someone else" {
  var log = small_firm()
  yearly = Purchase { ..bought(:year, "2027-01-04"), id: 3 }
  log.correct_purchase(2, yearly)
  expect log.people.map(person => person.purchases) == [[], [yearly]]
}

test "a change to something that has gone loses nothing and brings nothing back" {
  var log = small_firm()
  log.correct_purchase(9, Purchase { ..bought(:year, "2027-01-04"), id: 3 })
  log.correct_purchase(1, Purchase { ..bought(:year, "2027-01-04"), id: 9 })
  log.set_used(9, [on("2027-01-05")], true)
  expect log == small_firm()
}

test "canceling ends a subscription after its committed terms" {
  var log = small_firm()
  log.cancel_purchase(3, on("2027-02-10"))
  expect outline(log.people[0].paid_passes(on("2028-01-01")))
    == ["month 2027-01-04", "month 2027-02-04"]
}

test "day passes are only logged for days that need one, and only once" {
  var log = small_firm()
  log.set_used(1, [on("2027-01-02"), on("2027-01-05")], true)
  days: List<LogDay> = [on("2027-01-01"), on("2027-01-02"), on("2027-01-05")]
  log.add_day_passes(1, days, on("2027-01-10"))
  log.add_day_passes(1, days, on("2027-01-10"))
  expect outline(log.people[0].paid_passes(on("2027-01-10")))
    == ["month 2027-01-04", "day 2027-01-02"]
}

test "a log reads back, unless an id is repeated" {
  var log = small_firm()
  log.set_used(1, [on("2027-01-05")], true)
  text = json.encode(log)
  expect Log.read(text) == log
  expect Log.read(text.replace(`"id":2`, `"id":1`)) is none
}
