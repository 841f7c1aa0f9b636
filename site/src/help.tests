import test_tabs { css, role, wait }
import ./screen { has_ink, shows_bar }
import ./visitor { begin_bar, draw_bar, open_page, point_to }

with test_tabs

test "the help opens by its button or its key, and gives the lanes' real figures" {
  tab = open_page()
  tab.click("How it works")
  expect tab.has_text(role(:dialog), "from 108 at the inner edge to 3 at the outer")
  tab.press("escape")
  expect tab.count(role(:dialog)) == 0
  tab.press("?")
  tab.click("Back to the rings")
}

test "the shortcuts work, except while words are being typed" {
  tab = open_page()
  tab.type("Words to write", "pn?")
  expect tab.is_visible("Pause") and tab.count(css(".pin")) == 3

  draw_bar(tab, 0)
  tab.press("ctrl+z")
  expect not shows_bar(tab, 0)
  tab.press("ctrl+shift+z")
  expect shows_bar(tab, 0)
  tab.press("space")
  expect tab.is_visible("Pause")
  tab.press("p")
  expect tab.is_visible("Play")
  tab.press_in("Play", "space")
  expect tab.is_visible("Pause")
  tab.press("n")
  expect tab.is_visible("Your dust is at its most scattered. Write the next message here.")
}

test "a key that's pressed in the middle of a line ends it, and keeps it at its own moment" {
  tab = open_page()
  begin_bar(tab, 0)
  tab.press(each("p", "n"))
  wait(2s)
  point_to(tab, 150, 340)
  tab.pointer_up()
  tab.click("Show the gold drawing")
  wait(3s)
  expect shows_bar(tab, 0) and not has_ink(tab, 75.0, 340.0) and tab.count(css(".pin")) == 1
}
