import test_tabs { css, wait }
import ./packing { old_link, unpack }
import ./screen {
  is_seen_within, is_stopped_at, next_rest, order_of_play, shows_bar, shows_greeting,
}
import ./visitor {
  copied_address, draw_bar, go_to_moment, hi_and_sam, open_page, open_still, open_with_hi_and_sam,
  rings_with_bar, submit_words, type_words,
}
import ./windows { lies_within, window_sizes }

with test_tabs

test "the README's example goes from a new page to a link with two messages" {
  set_time_limit(300s)
  tab = open_with_hi_and_sam()
  tab.click("Play")
  expect List.filled_by(2, _ => next_rest(tab).0) == ["1", "89"]
  tab.click("Share")
  address = copied_address(tab)
  tab.close()

  other_tab = open_page(address: address)
  expect address.starts_with("/#rings=") and other_tab.texts(css(".show")) == ["?", "?"]
  expect List.filled_by(2, _ => next_rest(other_tab).0) == ["1", "89"]
  expect order_of_play(other_tab) == hi_and_sam
}

test "the rings can be paused and played" {
  tab = open_page()
  tab.click("Pause")
  tab.click("Play")
  expect tab.is_visible("Pause")
}

test "a greeting gathers by itself, and makes way for the visitor's first line" {
  tab = open_page()
  expect not shows_greeting(tab)
  expect is_seen_within(5, () => shows_greeting(tab))
  draw_bar(tab, 0)
  expect shows_bar(tab, 0) and not shows_greeting(tab)
}

test "New message clears the greeting away, which is no step and isn't saved" {
  tab = open_page(size: (1280, 800))
  tab.click("New message")
  wait(3s)
  expect order_of_play(tab) == "" and is_stopped_at(tab, 1) and tab.is_disabled("Undo")
  expect tab.is_visible("The rings are yours. Draw across them, or type a few words.")
  tab.reload()
  expect order_of_play(tab) == "“HELLO, EARTH” 13, “NOTHING HERE IS EVER LOST” 53, “YOUR TURN” 97"
}

test "somebody who prefers less motion finds the greeting clear and still" {
  tab = open_page(size: (1280, 800), is_still: true)
  expect tab.is_visible("Play") and shows_greeting(tab)
}

test "the page fits small screens, and the picture keeps its size as messages are added" {
  set_time_limit(120s)
  tab = open_page()
  (width, height) = each((360, 640), (820, 380), (768, 1024))
  tab.resize(width, height)
  wait(400ms)
  stage = tab.bounding_box(css(".stage"))
  for words in ["1", "2", "3", "4", "5", "6"] {
    submit_words(tab, words)
    expect tab.bounding_box(css(".stage")) == stage
  }

  expect not tab.overflows_horizontally(css("html")) and stage.height > F64(height) / 2.0
}

test "the page fits a window that's both narrow and low" {
  tab = open_page()
  tab.resize(360, 400)
  wait(400ms)
  expect not tab.overflows_horizontally(css("html")) and tab.is_visible("Show “YOUR TURN”")
}

test "in a window of any shape, every control is in view, and the shelf and picture have room" {
  set_time_limit(180s)
  tab = open_still(unpack(old_link) else panic("the link was refused"))
  for (width, height) in window_sizes {
    tab.resize(width, height)
    for box in tab.bounding_boxes(
      css(".tools button, .play, .timeline, .shelf, .controls > *, .order, .new, .words > *")
    ) {
      expect lies_within(box, width, height)
    }

    expect tab.bounding_box(css(".shelf")).width >= 110.0
    expect tab.bounding_box(css(".stage")).height >= 100.0
  }
}

test "the Tab key reaches every control" {
  set_time_limit(120s)
  tab = open_still(rings_with_bar(0))
  (width, height) = each((320, 480), (1000, 700))
  tab.resize(width, height)
  for (moment, words) in [(100, "YES"), (50, "NO"), (70, "SO")] {
    go_to_moment(tab, moment)
    type_words(tab, words)
  }

  tab.click("Undo")
  tab.click("Show “NO”")
  expect tab.count(css(":disabled")) == 0

  var reached = Set<Text>()
  tab.focus("Undo")
  control_count = tab.count(css("button, input"))
  for _ in 0..control_count {
    reached.add(tab.name_of(css(":is(button, input):focus")))
    tab.press("tab")
  }

  expect reached.size == control_count and reached.has("Go to my own")
}

test "a drawing stays in its place on the rings when the window changes" {
  tab = open_page()
  draw_bar(tab, 150)
  tab.resize(700, 900, pixel_ratio: 2.0)
  wait(400ms)
  expect shows_bar(tab, 150)
}

test "nothing panics, whatever is pressed" {
  set_time_limit(120s)
  open_page().run_random_steps(40)
}
