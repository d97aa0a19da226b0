import ./drawn { Drawn, monday }
import ./weeks { weeks_of }

test "the stretches with no tick agree with counting back a day at a time" (drawn: Drawn) {
  (model, ticks) = (drawn.model(), drawn.ticks())
  var blank_days = List<Int>()
  for at in 1..min(6, model.taken.size) {
    if model.counts[at - 1] + model.counts[at] == 0 {
      blank_days.extend(model.taken[at - 1] + model.taken[at])
    }
  }

  // Each such day is in just one gap, and each gap has some of them and no tick.
  gaps = gaps_in(weeks_of(drawn.person(), drawn.today()))
  expect blank_days.all(day => gaps.count(gap => gap.start <= monday + day < gap.end) == 1)
  for gap in gaps {
    expect blank_days.any(day => gap.start <= monday + day < gap.end)
    expect not ticks.any(day => gap.start <= monday + day < gap.end)
  }
}
