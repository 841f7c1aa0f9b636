import test_tabs
import ./visitor { open_page }

with test_tabs

test "the rings can be paused and played" {
  tab = open_page()
  tab.click("Pause")
  tab.click("Play")
  expect tab.is_visible("Pause")
}
