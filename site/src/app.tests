import test_tabs { open_blank_tab, wait }
import ./visitor { draw_bar, is_seen_within, open_page, shows_bar, shows_greeting }

with test_tabs

test "the rings can be paused and played" {
  tab = open_page()
  tab.click("Pause")
  tab.click("Play")
  expect tab.is_visible("Pause")
}

test "a greeting gathers by itself, and makes way for the visitor's first line" {
  tab = open_page()
  expect not shows_greeting(tab)
  expect is_seen_within(5, () => shows_greeting(tab))
  draw_bar(tab, 0)
  expect shows_bar(tab, 0) and not shows_greeting(tab)
}

test "somebody who prefers less motion finds the greeting clear and still" {
  tab = open_blank_tab()
  tab.set_reduced_motion(true)
  tab.visit("/")
  wait(200ms)
  expect tab.is_visible("Play") and shows_greeting(tab)
}
