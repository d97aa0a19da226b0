import ./drawn { Drawn, Model, monday }
import ./helpers { away, noted, on, pace_on, person, trend_on, weekly }

test "a forecast keeps the days of the week" {
  ann = person("2026-09-14", weekly("2026-09-14", 24, 2))
  expect pace_on(ann, on("2027-03-01")).forecast(on("2027-06-01"), on("2027-06-09"))
    == [on("2027-06-01"), on("2027-06-07"), on("2027-06-08")]
}

test "use that ended six weeks ago isn't expected again" {
  (ann, today) = (person("2026-09-14", weekly("2026-09-14", 18, 5)), on("2027-03-01"))
  expect trend_on(ann, today).direction == :fading
  expect pace_on(ann, today).forecast(on("2027-04-01"), on("2028-04-01")).is_empty()
}

test "the weeks that are taken repeat in order, from the day after the last tick" {
  // Her weeks run from Thursday to Wednesday, and the third of five is skipped.
  days =
    ["2027-01-28", "2027-02-05", "2027-02-11", "2027-02-22", "2027-03-03"].map(date => on(date))
  ann = noted(person("2027-01-28", days), [away("2027-02-17", "2027-02-17")])
  expect pace_on(ann, on("2027-03-05")).forecast(on("2027-03-04"), on("2027-04-02"))
    == ["2027-03-04", "2027-03-12", "2027-03-22", "2027-03-31", "2027-04-01"].map(date => on(date))
}

test "a forecast agrees with counting back a day at a time" (drawn: Drawn) {
  (ann, today) = (drawn.person(), drawn.today())
  is_steady = trend_on(ann, today).direction == :steady
  Model { end, taken, .. } = drawn.model()
  ticks = drawn.ticks()
  most = if taken.size < 4 { 0 } else if is_steady { 24 } else { 6 }
  pattern = taken[..min(most, taken.size)].reversed().flat_map(week => week)
  expected = List.filled_by(400, i => end + i).filter(day => {
    holding = drawn.spells.filter(spell => spell.has(day))
    is_there =
      holding.all(spell => not spell.weekdays.is_empty()) and day <= (drawn.last_day else day)
    is_repeated = not pattern.is_empty() and ticks.has(pattern[(day - end) % pattern.size])
    is_there and (is_repeated or holding.any(spell => spell.weekdays.has(day % 7 + 1)))
  })

  expect pace_on(ann, today).forecast(monday + end, monday + end + 400)
    == expected.map(day => Day(monday + day))
}
