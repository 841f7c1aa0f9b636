import test_tabs { BrowserTab, css, wait }
import ./ink { line_through }
import ./packing { old_link, unpack }
import ./screen { card, shows_bar }
import ./visitor { draw_bar, go_to_moment, open_page, open_still, submit_words, type_words }
import ./windows { lies_within, window_sizes }

with test_tabs

expect outline([line_through([(1, 2), (3, 4)]), line_through([(5, 6)])]) == "M1 2h0L3 4M5 6h0"
expect bounds([line_through([(-50, 200), (30, 300)])]) == "-58 102 96 71"

fn cards(tab: BrowserTab) -> List<Text> {
  List.filled_by(tab.count(css(".shelf li")), place => tab.name_of(card(place + 1)))
}

test "the shelf lists messages in order of time, and each card goes to its own" {
  tab = open_page()
  expect cards(tab)
    == ["Show “HELLO, EARTH”", "Show “NOTHING HERE IS EVER LOST”", "Show “YOUR TURN”"]
  go_to_moment(tab, 100)
  draw_bar(tab, 120)
  go_to_moment(tab, 30)
  type_words(tab, "hi")
  expect cards(tab) == ["Show “HI”", "Show the gold drawing"]
  expect tab.attribute(css(".current .show"), "data-tip") == "Gathers at moment 30"
  expect tab.attribute(css("li:nth-child(2) .show path"), "d") == "M120 220h0L120 340"

  tab.click("Show the gold drawing")
  wait(3s)
  expect shows_bar(tab, 120) and tab.value("Moment in the cycle") == "100"
}

test "words never land on another message" {
  tab = open_page()
  draw_bar(tab, 120)
  suggestion = tab.texts(css(".best"))
  type_words(tab, "hi")
  expect suggestion == ["✦ Most scattered at {tab.value("Moment in the cycle")}"]
  expect cards(tab).size == 2
}

test "full rings refuse a seventh message, however it's begun, until one is erased" {
  set_time_limit(120s)
  tab = open_page()
  for words in ["1", "2", "3", "4", "5", "6", "7"] { submit_words(tab, words) }

  refusal = css(".toast", showing: "The rings hold six messages. Erase one to make room.")
  expect tab.count(refusal) == 1 and tab.value("Words to write") == "7"
  wait(6s)
  tab.click("New message")
  expect tab.count(refusal) == 1
  wait(3s)
  go_to_moment(tab, 2)
  draw_bar(tab, 0)
  expect tab.count(refusal) == 1 and cards(tab).size == 6 and not shows_bar(tab, 0)
  expect tab.is_visible("The rings are full. Erase a message to write another.")

  tab.click("Show “3”")
  tab.click("Erase “3”")
  draw_bar(tab, 0)
  expect shows_bar(tab, 0) and cards(tab).has("Show the rose drawing")
}

test "in a window of any shape, all six cards are in view, with 36 pixels for each picture" {
  set_time_limit(180s)
  tab = open_still(unpack(old_link) else panic("the link was refused"))
  for place in 1..=6 { tab.click(card(place)) }
  for (width, height) in window_sizes {
    tab.resize(width, height)
    pictures = tab.bounding_boxes(css(".show svg"))
    expect pictures.size == 6 and not tab.overflows_horizontally(css("html, .shelf"))
    expect pictures.all(box => box.width >= 36.0 and lies_within(box, width, height))
  }
}
