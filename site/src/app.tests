import test_tabs { open_tab }

with test_tabs

test "an unknown address leads back to the overview" {
  tab = open_tab("/nowhere")
  tab.click("Go to the overview")
  expect tab.is_visible("What Draftline Pro has cost you")
}
