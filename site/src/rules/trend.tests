import ./drawn { Drawn }
import ./helpers { away, leaving, noted, on, pace_on, person, project, trend_on, weekly }

// September 14 and December 7 are 24 and 12 weeks before Monday, March 1.
fn trend_after(earlier: Size, recent: Size) -> Trend {
  days = weekly("2026-09-14", 12, earlier) + weekly("2026-12-07", 12, recent)
  trend_on(person("2026-09-14", days), on("2027-03-01"))
}

test "the latest twelve weeks are compared with the twelve before" {
  found = trend_after(1, 4)
  expect (found.weeks, found.earlier, found.recent) == (12, 12, 48)
  expect found.direction == :growing
  expect trend_after(3, 2).direction == :fading
  expect trend_after(4, 3).direction == :steady
  expect trend_after(4, 0).direction == :stopped
  expect trend_after(0, 0).direction == :unused
}

test "a few days more or less are no trend" {
  expect direction_of(1, 6, 12) == :steady and direction_of(1, 7, 12) == :growing
  expect direction_of(3, 1, 2) == :steady and direction_of(4, 1, 2) == :fading
}

test "four whole weeks are needed" {
  ann = person("2027-02-01", weekly("2027-02-01", 3, 5))
  expect trend_on(ann, on("2027-02-28")).direction == :too_early
  expect trend_on(ann, on("2027-03-01")).direction == :fading
  expect trend_on(person("2027-06-01", []), on("2027-03-03")).direction == :too_early
}

test "a week that isn't filled in yet isn't a quiet week" {
  ann = person("2026-09-14", weekly("2026-09-14", 24, 5))
  expect trend_on(ann, on("2027-03-05")).recent == 60
}

test "a tick this week ends a stop" {
  ann = person("2026-01-05", weekly("2026-01-05", 10, 5) + [on("2027-03-02")])
  expect trend_on(ann, on("2027-03-05")).direction == :steady
}

test "a week is skipped if even one of its days is within an Away or a Project" {
  (says, skipped) = each(
    (away("2027-02-21", "2027-02-21"), 1),
    (away("2027-02-21", "2027-02-22"), 2),
    (project("2027-02-22", "2027-02-22", [3]), 1),
    (project("2027-03-01", "2027-04-01"), 0),
    (leaving("2027-01-01"), 0),
    // The 24 weeks that are taken begin on September 14.
    (away("2026-09-14", "2026-09-14"), 1),
    (away("2026-05-01", "2026-09-13"), 0),
  )
  ann = noted(person("2026-04-13", weekly("2026-04-13", 46, 5)), [says])
  found = trend_on(ann, on("2027-03-01"))
  expect (found.skipped, found.recent, found.earlier) == (skipped, 60, 60)
  expect pace_on(ann, on("2027-03-01")).start() == on("2026-09-14") - 7 * skipped
}

test "a trend agrees with counting back a day at a time" (drawn: Drawn) {
  (found, model) = (trend_on(drawn.person(), drawn.today()), drawn.model())
  (half, counts) = (model.taken.size / 2, model.counts)
  expect (found.weeks, found.skipped) == (half, model.skipped)
  expect (found.recent, found.earlier) == (counts[..half].sum(), counts[half..2 * half].sum())
  expect (found.direction == :too_early) == (model.taken.size < 4)
  expect found.is_short_log == model.is_short_log
}
