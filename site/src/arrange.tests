import test_tabs { css, role, wait }
import ./packing { old_proposal }
import ./rings { rings_with_spokes }
import ./screen { card, is_stopped_at, next_rest, order_of_play, says_unsent, suggests }
import ./visitor {
  draw_bar, go_to_moment, has_no_save, has_saved, moment_field, move_by_field, open_page,
  open_still, open_with_the_four, put_save, rings_with_bar, tab_to, the_four, the_four_as_written,
  type_words,
}
import ./windows { lies_within, window_sizes }

with test_tabs

test "a keyboard moves the same message again and again" {
  set_time_limit(120s)
  tab = open_with_the_four()
  tab_to(tab, "Show “MARRY”")
  tab.press("enter")
  expect tab.is_disabled("Later") and tab.value(moment_field) == "90"
  tab_to(tab, "Earlier")
  tab.press("enter")
  tab.press("enter")
  moved = "“WILL” 1, “MARRY” 17, “YOU” 37, “ME?” 90"
  expect order_of_play(tab) == moved and suggests(tab, 109) and is_stopped_at(tab, 17)

  tab_to(tab, role(:button, "Undo"))
  tab.press("enter")
  tab.press("enter")
  expect order_of_play(tab) == the_four and is_stopped_at(tab, 90)
}

test "the buttons stop at the ends, where another press does nothing" {
  tab = open_still(rings_with_spokes([0, 126]))
  expect tab.is_disabled("Earlier")
  tab.press_in("Later", "space")
  tab.press("space")
  expect tab.is_disabled("Later") and is_stopped_at(tab, 127)
  tab.press("tab")
  expect tab.is_focused("Earlier")
  tab.press("space")
  expect order_of_play(tab) == "the gold drawing 1, the hidden ice blue message 127"
}

test "the controls show just while paused on a message that isn't the greeting" {
  tab = open_page()
  tab.click("Show “YOUR TURN”")
  controls = css(".controls :is(button, input)")
  expect tab.count(controls) == 0
  draw_bar(tab, 0)
  expect tab.count(controls) == 5
  tab.click("Play")
  expect tab.count(controls) == 0
  go_to_moment(tab, 5)
  expect tab.count(controls) == 0
}

test "a trade on a link's rings is a reply, and gives away no hidden message" {
  tab = open_still(rings_with_spokes([20, 60, 100]))
  own = rings_with_bar(100)
  put_save(tab, own)
  sent = "the gold drawing 21, the hidden ice blue message 61, the hidden rose message 101"
  traded = "the hidden ice blue message 21, the gold drawing 61, the hidden rose message 101"
  expect order_of_play(tab) == sent
  for press, button in ["Later", "Earlier", "Undo", "Undo", "Redo", "Redo"] {
    tab.click(button)
    wait(400ms)
    is_traded = press % 2 == 0
    expect order_of_play(tab) == if is_traded { traded } else { sent }
    expect says_unsent(tab) == is_traded and is_stopped_at(tab, if is_traded { 61 } else { 21 })
  }

  expect has_saved(tab, own)
}

test "Play as written puts the four in order, as one step for Undo" {
  set_time_limit(300s)
  tab = open_with_the_four()
  tab.click("Play as written")
  expect order_of_play(tab) == the_four_as_written and suggests(tab, 72)
  expect is_stopped_at(tab, 1) and tab.is_disabled("Play as written")
  tab.click("Play")
  expect List.filled_by(4, _ => next_rest(tab).0) == ["17", "37", "90", "1"]
  tab.click("Undo")
  expect order_of_play(tab) == the_four and tab.is_enabled("Play as written")
}

test "a new message comes last in the order of writing, and undoing an erase restores its place" {
  set_time_limit(120s)
  tab = open_with_the_four()
  tab.click("Show “YOU”")
  tab.click("Erase “YOU”")
  go_to_moment(tab, 5)
  type_words(tab, "DO")
  tab.click("Play as written")
  expect order_of_play(tab) == "“WILL” 1, “MARRY” 5, “ME?” 37, “DO” 90"
  for _ in 0..3 { tab.click("Undo") }
  tab.click("Play as written")
  expect order_of_play(tab) == the_four_as_written
}

test "the greeting, and a link from before the order of writing was kept, play as written" {
  set_time_limit(120s)
  tab = open_page()
  expect tab.is_disabled("Play as written")
  tab.set_reduced_motion(true)
  tab.visit("/#rings={old_proposal}")
  for place in 1..=4 { tab.click(card(place)) }
  expect order_of_play(tab) == the_four and tab.is_disabled("Play as written")
}

test "Play as written on a link's rings is a reply, and its Undo gives away no hidden message" {
  tab = open_still(rings_with_spokes([100, 60, 20]))
  tab.click("Play as written")
  dealt = "the gold drawing 21, the hidden ice blue message 61, the rose drawing 101"
  expect order_of_play(tab) == dealt and says_unsent(tab) and has_no_save(tab)
  tab.click("Undo")
  expect tab.texts(css(".show")) == ["", "?", ""] and is_stopped_at(tab, 101)
  expect not says_unsent(tab)
}

test "on a small phone, each of six messages can be chosen, moved and erased by touch" {
  set_time_limit(180s)
  tab = open_page(size: (320, 480), has_touch: true)
  places = tab.bounding_boxes(css(".stage, .timeline"))
  typed = ["WILL", "YOU", "MARRY", "ME?", "LOVE FROM", "SAM"]
  for words in typed {
    tab.type("Words to write", words)
    tab.tap("Write")
  }

  expect tab.bounding_boxes(css(".show")).count(box => lies_within(box, 320, 480)) == 6
  tab.tap("Play as written")
  dealt = "“WILL” 1, “YOU” 17, “MARRY” 37, “ME?” 55, “LOVE FROM” 90, “SAM” 109"
  for words in typed {
    expect order_of_play(tab) == dealt
    tab.tap("Show “{words}”")
    tab.tap(if words == "SAM" { "Earlier" } else { "Later" })
    expect order_of_play(tab) != dealt and tab.bounding_boxes(css(".stage, .timeline")) == places
    tab.tap("Erase “{words}”")
    expect tab.count(css(".show")) == 5 and not order_of_play(tab).contains(words)
    expect tab.bounding_boxes(css(".stage, .timeline")) == places
    for _ in 0..2 { tab.tap("Undo") }
  }
}

test "in a window of any shape, the controls fit, and move nothing as they come and go" {
  set_time_limit(600s)
  tab = open_still(rings_with_spokes([126, 60, 20, 30, 40, 50]))
  fixed = css(".stage, .timeline, .show, .order, .new")
  for (width, height) in window_sizes {
    tab.resize(width, height)
    tab.type("Moment in the cycle", "1")
    places = tab.bounding_boxes(fixed)
    tab.type("Moment in the cycle", "127")
    boxes = tab.bounding_boxes(css(".dock :is(button, input)"))
    for box in boxes {
      expect lies_within(box, width, height) and min(box.width, box.height) >= 30.0
      expect boxes.count(other => other.overlaps(box)) == 1
    }

    expect tab.bounding_box("Words to write").width >= 120.0
    expect not tab.overflows_horizontally(
      css("html, .controls, .controls :is(button, input), .order")
    )
    move_by_field(tab, "0")
    expect lies_within(tab.bounding_box(css(".complaint")), width, height)
    expect tab.bounding_boxes(fixed) == places
  }
}
