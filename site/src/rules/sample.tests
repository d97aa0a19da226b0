import ./helpers { on }
import ./report { reports_for }

test "the sample tells the same story on any day" {
  today =
    each(earliest_today, on("2027-01-25"), on("2027-01-31"), on("2028-02-29"), on("2099-12-31"))
  reports = reports_for(sample_log(today), today)
  expect reports.map(it => it.trend.direction)
    == [:steady, :fading, :steady, :stopped, :steady, :growing]
  expect reports.flat_map(it => it.advice.map(advice => advice.verdict))
    == [:keep, :go_daily, :go_yearly, :drop, :go_mixed, :go_yearly]
  expect reports.map(it => it.review.uncovered_days.is_empty())
    == [true, true, true, true, true, false]
}
