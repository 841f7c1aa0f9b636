import test_tabs { BrowserTab, css, wait }
import ./ink { line_through }
import ./lettering { lines_for }
import ./packing { old_link, unpack }
import ./rings { Rings }
import ./scatter { plain_scatter }
import ./screen { is_seen_within, moments_under, shows_bar, shows_greeting }
import ./visitor { click_bar, draw_bar, go_to_moment, open_page, open_still, type_words }
import ./windows { lies_within, window_sizes }

with test_tabs

expect bar_heights([10, 30, 20]) == [14.0, 100.0, 57.0]
expect bar_heights([0, 0]) == [14.0, 14.0]

fn page_with_two_bars() -> BrowserTab {
  tab = open_page()
  go_to_moment(tab, 20)
  draw_bar(tab, -100)
  go_to_moment(tab, 70)
  draw_bar(tab, 100)
  tab
}

test "the timeline marks each message, and the free moment where they're most scattered" {
  tab = page_with_two_bars()
  var model = Rings()
  model.write(19, [line_through([(-100, 220), (-100, 340)])])
  model.write(69, [line_through([(100, 220), (100, 340)])])
  scatter = List.filled_by(127, moment => plain_scatter(model, moment))
  best = 1 + (scatter.find(scatter.max() else 0) else panic("it's in the list"))

  expect moments_under(tab, ".pin") == [20, 70] and moments_under(tab, ".playhead") == [70]
  expect moments_under(tab, ".suggestion") == [best]
  expect tab.texts(css(".best")) == ["✦ Most scattered at {best}"]
  for moment in [5, 20, 45, best] {
    height = bar_heights(scatter)[moment - 1].round_to(1)
    expect tab.attribute(css(".bars span:nth-child({moment})"), "style")
      == "height: {height.without_exponent()}%;"
  }

  tab.click("New message")
  expect tab.texts(css(".now")) == ["Moment {best} of 127"]
  expect tab.is_visible("Your dust is at its most scattered. Write the next message here.")
}

test "with five messages, every bar and the suggestion count them all" {
  set_time_limit(120s)
  var rings = unpack(old_link) else panic("the link was refused")
  rings.erase(0)
  tab = open_still(rings)
  scatter = List.filled_by(127, moment => plain_scatter(rings, moment))
  for moment, height in bar_heights(scatter) {
    expect tab.attribute(css(".bars span:nth-child({moment + 1})"), "style")
      == "height: {height.round_to(1).without_exponent()}%;"
  }

  free =
    List.filled_by(127, moment => moment).filter(moment => not [17, 40, 41, 90, 126].has(moment))
  best = 1 + (free.min_by(moment => -scatter[moment]) else panic("some are free"))
  expect moments_under(tab, ".pin") == [18, 41, 42, 91, 127]
  tab.click("New message")
  expect moments_under(tab, ".suggestion") == [best] and moments_under(tab, ".playhead") == [best]
}

test "two messages play in turn, and each is scrambled while the other is clear" {
  set_time_limit(120s)
  tab = page_with_two_bars()
  tab.click("Play")
  expect is_seen_within(25, () => shows_bar(tab, -100))
  expect not shows_bar(tab, 100) and tab.value("Moment in the cycle") == "20"
  expect is_seen_within(25, () => shows_bar(tab, 100))
  expect not shows_bar(tab, -100) and tab.value("Moment in the cycle") == "70"
}

test "a click on a bar goes to that bar's moment" {
  tab = open_page()
  for moment in [1, 9, 64, 120, 127] {
    click_bar(tab, moment)
    expect tab.texts(css(".now")) == ["Moment {moment} of 127"] and tab.is_visible("Play")
  }
}

test "a click on the bar of the message that's on show holds it there" {
  tab = open_page()
  expect is_seen_within(5, () => shows_greeting(tab))
  click_bar(tab, 13)
  wait(4s)
  expect tab.is_visible("Play") and shows_greeting(tab)
}

test "wherever the playhead has got to, a click on or beside it pauses at that very bar" {
  set_time_limit(120s)
  tab = open_page()
  for step in [0, 1, -1] {
    for playing_for in [0s, 1s, 5s] {
      wait(playing_for)
      moment = step + (tab.value("Moment in the cycle").to_int() else panic("it's a number"))
      click_bar(tab, moment)
      expect tab.texts(css(".now")) == ["Moment {moment} of 127"] and tab.is_visible("Play")
      tab.click("Play")
    }
  }
}

test "a line that's begun while the rings are still gliding belongs to the chosen moment" {
  tab = open_page()
  tab.type("Moment in the cycle", "80")
  draw_bar(tab, 0)
  wait(3s)
  expect moments_under(tab, ".pin") == [80] and shows_bar(tab, 0)
}

test "one moment along, a message is scrambled and the moment is free" {
  tab = open_page()
  draw_bar(tab, 0)
  expect tab.is_visible("This message gathers here. Add to it, or press Play to let it go.")
  tab.press_in("Moment in the cycle", "right")
  wait(1s)
  expect not shows_bar(tab, 0)
  expect tab.is_visible("This moment is free. What you write now will gather here in every cycle.")
  tab.press("left")
  wait(1s)
  expect shows_bar(tab, 0)
}

// The legend's words can spill out of its own box, so each is measured too.
const timeline_parts = ".timeline, .bars, .pin, .suggestion, .playhead, .legend, .legend span"

test "on a small phone, the timeline and its legend stay in place and on the page" {
  tab = open_page()
  tab.resize(320, 640)
  go_to_moment(tab, 13)
  type_words(tab, "HI")
  strip = tab.bounding_box(css(".timeline"))
  for moment in [5, 50, 127] {
    go_to_moment(tab, moment)
    expect tab.bounding_box(css(".timeline")) == strip
    expect tab.bounding_boxes(css(timeline_parts)).all(box => lies_within(box, 320, 640))
    expect tab.texts(css(".legend span")) == ["Moment {moment} of 127", "✦ Most scattered at 101"]
  }
}

// Their suggestion has three digits, so the legend is as long as it gets.
fn open_with_longest_legend() -> BrowserTab {
  var rings = Rings()
  rings.write(12, lines_for("HI"))
  tab = open_still(rings)
  expect tab.texts(css(".best")) == ["✦ Most scattered at 101"]
  tab
}

fn expect_timeline_in_view(tab: BrowserTab, width: Int, height: Int) {
  play = tab.bounding_box(css(".play"))
  for box in tab.bounding_boxes(css(timeline_parts)) {
    expect lies_within(box, width, height) and not box.overlaps(play)
  }

  expect not tab.overflows_horizontally(css("html, .legend, .legend span"))
}

test "in a window of any shape, the timeline is in view and keeps its place, whatever it shows" {
  set_time_limit(720s)
  tab = open_with_longest_legend()
  for (width, height) in window_sizes {
    tab.resize(width, height)
    places = tab.bounding_boxes(css(".timeline, .stage"))
    for moment in [1, 50, 127] {
      tab.type("Moment in the cycle", "{moment}")
      expect tab.bounding_boxes(css(".timeline, .stage")) == places
      expect_timeline_in_view(tab, width, height)
    }

    tab.click("Erase everything")
    expect tab.bounding_boxes(css(".timeline, .stage")) == places
    tab.click("Undo")
  }
}

test "on a screen 320 pixels wide, every moment can be seen and chosen" {
  set_time_limit(300s)
  tab = open_with_longest_legend()
  tab.resize(320, 640)
  strip = tab.bounding_box(css(".timeline"))
  for moment in 1..=127 {
    click_bar(tab, moment)
    expect tab.texts(css(".now")) == ["Moment {moment} of 127"]
    expect moments_under(tab, ".playhead") == [moment]
    expect tab.bounding_box(css(".timeline")) == strip
    expect_timeline_in_view(tab, 320, 640)
  }
}
