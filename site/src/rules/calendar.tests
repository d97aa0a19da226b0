import ./helpers { on }

test "terms follow the calendar" {
  expect Term.day.after(on("2027-02-28")) == on("2027-03-01")
  expect Term.month.after(on("2027-01-15")) == on("2027-02-15")
  expect Term.year.after(on("2027-03-01")) == on("2028-03-01")
}

test "a short month doesn't move the later renewals" {
  expect Term.month.after(on("2027-01-31")) == on("2027-02-28")
  expect Term.month.after(on("2027-01-31"), count: 2) == on("2027-03-31")
  expect Term.year.after(on("2028-02-29")) == on("2029-02-28")
}

test "a week begins on a Monday" (day: LogDay) {
  expect date_of(monday_of(day)) == date_of(day).monday()
}

test "the log takes the years 2000 to 2099" {
  expect LogDay.of(on("2000-01-01")) is not none and LogDay.of(on("2099-12-31")) is not none
  expect LogDay.of(on("1999-12-31")) is none and LogDay.of(on("2100-01-01")) is none
}
