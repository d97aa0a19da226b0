import test_tabs { css, open_tab }

with test_tabs

test "an unknown address leads back to the overview" {
  tab = open_tab("/nowhere")
  tab.click("Go to the overview")
  expect tab.is_visible("What Draftline Pro has cost you")
}

test "every screen fits a phone" {
  tab = open_tab(each("/", "/week", "/purchases", "/renewals", "/settings", "/people/3"))
  tab.resize(360, 740)
  expect not tab.overflows_horizontally(css("html"))
}

test "clicking about at random never breaks the page" {
  set_time_limit(120s)
  open_tab(each("/", "/week", "/people/3")).run_random_steps(40)
}
