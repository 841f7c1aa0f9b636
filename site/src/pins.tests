import test_tabs { BrowserTab, css, wait }
import ./lettering { lines_for }
import ./rings { rings_with_spokes }
import ./screen {
  card, has_ink, is_stopped_at, moments_under, order_of_play, rgb, says_unsent, suggests,
}
import ./visitor {
  across_to, address_of, carry_pin, click_bar, copied_address, drag_pin, has_no_save, has_saved,
  hi_and_sam, open_page, open_still, open_with_hi, open_with_hi_and_sam, open_with_the_four,
  point_above, put_save, rings_with_bar, the_four_as_written,
}
import ./windows { lies_within }

with test_tabs

// Each stroke begins with a dot, where it's always bright enough for `has_ink`.
fn shows_words(tab: BrowserTab, words: Str) -> Bool {
  lines_for(words).all(line => has_ink(tab, F64(line.points[0].x), F64(line.points[0].y)))
}

test "a pin is dragged to a free moment, stops at the ends, and Escape abandons its drag" {
  set_time_limit(120s)
  tab = open_with_the_four()
  expect not shows_words(tab, "ME?")
  drag_pin(tab, 37, 110)
  expect order_of_play(tab) == "“WILL” 1, “YOU” 17, “MARRY” 90, “ME?” 110"
  expect is_stopped_at(tab, 110) and shows_words(tab, "ME?") and suggests(tab, 37)
  drag_pin(tab, 110, 131)
  expect moments_under(tab, ".pin") == [1, 17, 90, 127]

  carry_pin(tab, 127, 60)
  expect moments_under(tab, ".pin") == [1, 17, 90, 60] and tab.texts(css(".aim")) == ["60"]
  tab.press("escape")
  point_above(tab, 50)
  tab.pointer_up()
  expect moments_under(tab, ".pin") == [1, 17, 90, 127]
  tab.click("Undo")
  expect moments_under(tab, ".pin") == [1, 17, 90, 110]
  drag_pin(tab, 17, -9)
  expect order_of_play(tab) == "“YOU” 1, “WILL” 17, “MARRY” 90, “ME?” 110"
}

test "a pin that's dropped on another trades with it, and the order of writing is saved and sent" {
  set_time_limit(120s)
  tab = open_with_the_four()
  drag_pin(tab, 1, 90)
  traded = "“MARRY” 1, “YOU” 17, “ME?” 37, “WILL” 90"
  expect order_of_play(tab) == traded and suggests(tab, 53) and is_stopped_at(tab, 90)
  expect tab.attribute(css(".shelf li:first-child"), "style") == "color: rgb(255, 159, 189);"
  expect tab.attribute(css(".shelf li:last-child"), "style") == "color: rgb(255, 212, 137);"

  tab.set_reduced_motion(true)
  tab.reload()
  tab.click("Share")
  if each(false, true) { tab.visit(copied_address(tab)) }
  for place in 1..=4 { tab.click(card(place)) }
  expect order_of_play(tab) == traded
  tab.click("Play as written")
  expect order_of_play(tab) == the_four_as_written
}

test "a press without a drag only goes to the message, and a drag that comes home is no step" {
  tab = open_still(rings_with_spokes([20, 60]))
  point_above(tab, 62)
  tab.pointer_down()
  tab.pointer_up()
  expect is_stopped_at(tab, 61)
  drag_pin(tab, 21, 21)
  expect is_stopped_at(tab, 21) and tab.is_disabled("Undo") and not says_unsent(tab)
}

test "a right click on a pin does nothing" {
  tab = open_with_hi_and_sam()
  tab.right_click(css(":nth-child(1 of .pin)"))
  wait(3s)
  expect is_stopped_at(tab, 89) and order_of_play(tab) == hi_and_sam
}

test "the bars under a pin still choose their own moments, and a drag along them moves no pin" {
  tab = open_still(rings_with_spokes([20, 60]))
  for moment in [62, 60, 61] {
    click_bar(tab, moment)
    expect is_stopped_at(tab, moment)
  }

  tab.pointer_down()
  point_above(tab, 90)
  tab.pointer_up()
  expect is_stopped_at(tab, 90) and moments_under(tab, ".pin") == [21, 61]
}

test "the greeting's pins go to their messages, but can't be dragged" {
  tab = open_page()
  drag_pin(tab, 53, 70)
  expect moments_under(tab, ".pin") == [13, 53, 97] and tab.value("Moment in the cycle") == "53"
  expect tab.is_disabled("Undo") and has_no_save(tab)
}

fn carry_by_finger(tab: BrowserTab, from: Int, to: Int, finger: Int = 1) {
  tab.finger_down(css(".timeline"), across_to(tab, from), 5.0, finger: finger)
  tab.finger_move(css(".timeline"), across_to(tab, to), 5.0, finger: finger)
}

test "on a small phone, a finger drags the nearest pin, unless its touch is cancelled" {
  tab = open_still(rings_with_spokes([19, 20, 21]))
  tab.resize(320, 480)
  carry_by_finger(tab, 21, 100)
  tab.cancel_touch()
  expect moments_under(tab, ".pin") == [20, 21, 22] and tab.is_disabled("Undo")
  carry_by_finger(tab, 21, 100)
  tab.finger_up()
  expect moments_under(tab, ".pin") == [20, 22, 100] and is_stopped_at(tab, 100)
}

test "a second finger on another pin doesn't spoil the first one's drag" {
  tab = open_still(rings_with_spokes([20, 60]))
  carry_by_finger(tab, 21, 100)
  carry_by_finger(tab, 61, 40, finger: 2)
  tab.finger_up(finger: 2)
  tab.finger_up()
  expect order_of_play(tab) == "the hidden ice blue message 61, the gold drawing 100"
}

// Whether the number on the dragged pin is in view, and clear of all other words.
fn is_aim_legible(tab: BrowserTab, moment: Int, width: Int, height: Int) -> Bool {
  aim = tab.bounding_box(css(".aim"))
  words = tab.bounding_boxes(css("h1, .tools, .guest, .unsent p, .legend, .desk"))
  tab.texts(css(".aim")) == ["{moment}"]
    and lies_within(aim, width, height)
    and not tab.is_visible(css(".hint"))
    and not words.any(box => box.overlaps(aim))
}

test "the hint makes way for a dragged pin's number, and is back when the drag ends" {
  tab = open_with_hi()
  hint = "This message gathers here. Add to it, or press Play to let it go."
  places = tab.bounding_boxes(css(".stage, .timeline"))
  expect tab.is_visible(hint)
  carry_pin(tab, 1, 60)
  expect is_aim_legible(tab, 60, 1280, 800)
  expect tab.bounding_boxes(css(".stage, .timeline")) == places
  if each(true, false) { tab.pointer_up() } else { tab.press("escape") }
  expect tab.is_visible(hint)
}

test "a dragged pin's number is clear of what's said on a link's rings too" {
  set_time_limit(120s)

  // A touch screen has larger buttons, which push the way home down.
  tab = open_page(address: address_of(rings_with_bar(0)), is_still: true, has_touch: true)
  drag_pin(tab, 6, 30)
  for (width, height) in [(320, 480), (320, 497), (703, 495), (705, 495), (705, 497), (844, 390)] {
    tab.resize(width, height)
    carry_pin(tab, 30, 30)
    for moment in [1, 60, 127] {
      point_above(tab, moment)
      expect is_aim_legible(tab, moment, width, height) and says_unsent(tab)
    }

    tab.press("escape")
    tab.pointer_up()
    expect tab.is_visible("Go to my own")
  }
}

type Interruption = link | back | way_home | same_link | own_tab_saves | guest_tab_saves | undo

// The link holds the very same rings as the visitor's own, so that a drop would find its message.
test "whatever interrupts a drag, letting go moves nothing" {
  set_time_limit(180s)
  var own = rings_with_bar(0)
  link = address_of(own)
  tab = open_page()
  put_save(tab, own)
  interruption = each(Interruption.all)
  if interruption is not :link | :own_tab_saves { tab.visit(link) }
  if interruption == :undo { drag_pin(tab, 6, 30) }
  carry_pin(tab, if interruption == :undo { 30 } else { 6 }, 60)
  expect tab.texts(css(".aim")) == ["60"]

  match interruption {
    :link | :same_link => tab.visit(link)
    :back => tab.back()
    :way_home => tab.press_in("Go to my own", "enter")
    :undo => tab.press("ctrl+z")
    :own_tab_saves | :guest_tab_saves => {
      own = rings_with_bar(100)
      put_save(tab, own)
    }
  }

  point_above(tab, 70)
  tab.pointer_up()
  expect moments_under(tab, ".pin") == [6] and tab.is_disabled("Undo")
  expect has_saved(tab, own)
}
