import test_tabs { css, open_blank_tab, open_tab, wait }
import ./page { card }
import ./rules/calendar { date_of }
import ./rules/helpers { on }

with test_tabs

test "README.md's example gives its advice on each day of the week, and at the ends of months" {
  week = List.filled_by(7, i => on("2027-03-01") + i)
  today = each(week + [on("2027-12-31"), on("2028-01-31"), on("2028-02-29")])
  tab = open_blank_tab()
  wait(24h * (today - on("2027-03-01")))
  tab.visit("/")
  tab.click("Start my own log")
  tab.type("Program", "Draftline")
  tab.type("Price of a day", "40")
  tab.type("Price of a month", "300")
  tab.type("Price of a year", "2400")
  tab.click("Start the log")
  tab.click("Add a person")
  tab.type("Name", "Ann")
  tab.click("Save")
  tab.click("Tick days")
  for _ in 0..4 {
    tab.click("Previous week")
    tab.click("All weekdays")
  }

  tab.click("Purchases")
  tab.click("Log a purchase")
  expect tab.value("First day") == "{date_of(today)}"
  tab.click("Save")
  tab.click("Renewals")
  expect card(tab, "h3") + card(tab, ".saving")
    == ["Switch to yearly", "Could save $1,200 in that year"]
  expect card(tab, ".cost-bar") == ["Carry on 12 months $3,600", "Buy afresh 1 year $2,400"]
  tab.click("Overview")
  expect tab.has_text(css(".alert"), "Ann has 20 days of use with nothing bought.")
}

test "an unknown address leads back to the overview" {
  tab = open_tab("/nowhere")
  tab.click("Go to the overview")
  expect tab.is_visible("What Draftline Pro has cost you")
}

test "every screen fits a phone" {
  tab = open_tab(each("/", "/week", "/purchases", "/renewals", "/settings", "/people/3"))
  tab.resize(360, 740)
  expect not tab.overflows_horizontally(css("html"))
}

test "clicking about at random never breaks the page" {
  set_time_limit(120s)
  open_tab(each("/", "/week", "/people/3")).run_random_steps(40)
}
