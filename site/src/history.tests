import test_tabs { css, wait }
import ./screen { lines_on_card, order_of_play, shows_bar }
import ./visitor {
  address_of, click_at, copied_address, draw_bar, go_to_moment, open_page, open_with_hi_and_sam,
  point_to, rings_with_bar,
}

with test_tabs

test "undo and redo take one line at a time, and a new line ends the redos" {
  tab = open_page()
  expect tab.is_disabled("Undo") and tab.is_disabled("Erase everything")
  draw_bar(tab, -100)
  draw_bar(tab, 100)
  tab.click("Undo")
  expect shows_bar(tab, -100) and not shows_bar(tab, 100)
  tab.click("Undo")
  expect not shows_bar(tab, -100) and tab.is_disabled("Undo") and tab.is_disabled("Share")
  tab.click("Redo")
  expect shows_bar(tab, -100) and not shows_bar(tab, 100)
  draw_bar(tab, 0)
  expect tab.is_disabled("Redo")
}

test "undoing an erasure brings the message back, shows it and saves it" {
  tab = open_page()
  go_to_moment(tab, 20)
  draw_bar(tab, 0)
  go_to_moment(tab, 25)
  if each(true, false) {
    tab.click("Erase everything")
  } else {
    tab.click("Show the gold drawing")
    tab.click("Erase the gold drawing")
    go_to_moment(tab, 25)
  }

  expect tab.is_visible("The rings are yours. Draw across them, or type a few words.")
  tab.click("Undo")
  wait(2s)
  expect shows_bar(tab, 0) and tab.value("Moment in the cycle") == "20"
  tab.reload()
  expect tab.is_visible("Show the gold drawing")
}

test "undo can't take back what another tab has written" {
  set_time_limit(120s)
  (first, second) = (open_page(), open_page())
  draw_bar(first, 0)
  expect first.is_enabled("Undo")
  draw_bar(second, 100)
  wait(400ms)
  expect first.is_disabled("Undo")
}

test "Undo goes back 200 steps, and no further" {
  set_time_limit(600s)
  tab = open_page(size: (1280, 800))
  tab.click("New message")
  click_at(tab, -100, 300)

  // Double clicks take half as long.
  for x in 0..100 {
    point_to(tab, x, 300)
    tab.double_click(css(".stage"))
  }

  expect tab.count(css(".pin")) == 1 and lines_on_card(tab).size == 201
  for _ in 0..100 { tab.double_click("Undo") }
  expect tab.is_disabled("Undo") and lines_on_card(tab) == ["-100 300h0"]
}

test "following a link empties Undo and Redo, and leaving it doesn't bring them back" {
  set_time_limit(120s)
  tab = open_with_hi_and_sam()
  tab.click("Undo")
  expect tab.is_enabled("Undo") and tab.is_enabled("Redo")
  tab.visit(address_of(rings_with_bar(0)))
  expect tab.is_disabled("Undo") and tab.is_disabled("Redo")
  tab.click("Go to my own")
  expect order_of_play(tab) == "“HI” 1" and tab.is_disabled("Undo") and tab.is_disabled("Redo")
}

test "Redo can't carry a reply from a visitor's own link into their own rings" {
  tab = open_page()
  draw_bar(tab, -100)
  tab.click("Share")
  tab.visit(copied_address(tab))
  draw_bar(tab, 100)
  tab.click("Undo")
  expect tab.is_enabled("Redo")
  tab.click("Go to my own")
  expect tab.is_disabled("Redo")
}
