import test_tabs { BrowserTab, css, role, wait }
import ./rings { rings_with_spokes }
import ./screen { camera_of, is_stopped_at, lines_on_card, order_of_play, shows_bar, shows_tints }
import ./visitor {
  across_to, address_of, bar, choose_color, click_at, drag_pin, draw_bar, go_to_moment, has_saved,
  hi_and_sam, moment_field, move_by_field, open_page, open_still, open_with_hi,
  open_with_hi_and_sam, point_to, put_save, rings_with_bar, tab_to,
}

with test_tabs

expect ["1", " 127 ", "017"].map(parse_moment) == [0, 126, 16]
expect ["", "-1", "1e2", "1 2", "-9223372036854775808"].all(typed => parse_moment(typed) is none)

const reason = "A moment is a whole number from 1 to 127."

test "the field moves or trades, on Enter or when it's left, and the move is saved" {
  tab = open_page()
  draw_bar(tab, -100)
  move_by_field(tab, "127")
  expect is_stopped_at(tab, 127) and shows_bar(tab, -100) and tab.is_focused(moment_field)
  go_to_moment(tab, 40)
  draw_bar(tab, 100)
  tab.type(moment_field, "127")
  tab.press("tab")
  expect is_stopped_at(tab, 127) and shows_bar(tab, 100) and not shows_bar(tab, -100)
  tab.reload()
  expect order_of_play(tab) == "the gold drawing 40, the ice blue drawing 127"
}

test "the field refuses what's no moment, and neither that nor the message's own is a step" {
  set_time_limit(120s)
  tab = open_with_hi_and_sam()
  tab_to(tab, moment_field)
  for typed in ["0", "128", "2.5", "soon", "", "89"] {
    move_by_field(tab, typed)
    expect tab.texts(role(:alert)).has(reason) == (typed != "89")
    expect order_of_play(tab) == hi_and_sam
  }

  tab.click("Undo")
  expect order_of_play(tab) == "“HI” 1"
}

test "what's typed for a message is dropped by Escape, by another message, or once it's refused" {
  tab = open_still(rings_with_spokes([20, 60]))
  tab.resize(320, 480)
  tab.type(moment_field, "5")
  tab.press("escape")
  expect tab.value(moment_field) == "21"
  move_by_field(tab, "soon")
  tab.click("Show the hidden ice blue message")
  expect tab.value(moment_field) == "61" and not tab.is_visible(reason)
  move_by_field(tab, "soon")
  expect tab.is_visible(reason)
  wait(6s)
  expect tab.value(moment_field) == "61" and not tab.is_visible(reason) and tab.is_disabled("Undo")
}

test "a moment that's been typed and not entered doesn't cut a line short" {
  tab = open_still(rings_with_bar(0))
  tab.type(moment_field, "50")
  draw_bar(tab, 100)
  expect shows_bar(tab, 100) and is_stopped_at(tab, 6) and tab.value(moment_field) == "6"
}

test "a line that the mouse begins on the globe counts, and drops a moment that was typed" {
  tab = open_with_hi()
  lines = lines_on_card(tab).size
  tab.type(moment_field, "100")
  point_to(tab, 0, 0)
  tab.pointer_down()
  point_to(tab, 0, 340)
  tab.pointer_up()
  expect order_of_play(tab) == "“HI” 1" and lines_on_card(tab).size == lines + 1
  expect tab.value(moment_field) == "1"
  tab.click("Undo")
  expect order_of_play(tab) == "“HI” 1" and lines_on_card(tab).size == lines
}

test "a pin's drag by mouse drops a moment that was typed, and a click on the sky takes it" {
  tab = open_with_hi()
  lines = lines_on_card(tab).size
  tab.type(moment_field, "100")
  drag_pin(tab, 1, 60)
  expect order_of_play(tab) == "“HI” 60"
  tab.click("Undo")
  expect order_of_play(tab) == "“HI” 1"
  tab.type(moment_field, "100")
  click_at(tab, -400, 300)
  expect order_of_play(tab) == "“HI” 100" and lines_on_card(tab).size == lines
}

test "a moment that's been typed is taken as the menu opens, and the color goes to that message" {
  tab = open_still(rings_with_spokes([20, 60]))
  tab.type(moment_field, "61")
  choose_color(tab, :ember)
  expect shows_tints(tab, [:ice, :ember]) and is_stopped_at(tab, 61)
}

test "a moment that's typed on a link's rings doesn't follow the visitor Back to their own" {
  tab = open_page()
  tab.set_reduced_motion(true)
  own = rings_with_bar(0)
  put_save(tab, own)
  tab.visit(address_of(rings_with_bar(0)))
  tab.type(moment_field, "50")
  tab.back()
  tab.press("enter")
  tab.press("tab")
  expect tab.value(moment_field) == "6" and has_saved(tab, own)
}

type Hand = mouse | finger

// A place in the rings' plane, or on the timeline at the height of the pins' heads or of the bars.
type Spot = stage(x: F64, y: F64) | head(moment: Int) | bar(moment: Int)

const on_rings = Spot.stage(0.0, 300.0)
const on_globe = Spot.stage(0.0, 0.0)
const on_sky = Spot.stage(-400.0, 300.0)

// Presses at the first spot, and lets go at the last.
fn pass_through(tab: BrowserTab, hand: Hand, spots: [Spot]) {
  for index, spot in spots {
    (target, (x, y)) = match spot {
      :stage(x, y) => (css(".stage"), camera_of(tab).to_screen(x, y))
      :head(moment) => (css(".timeline"), (across_to(tab, moment), 5.0))
      :bar(moment) => (css(".timeline"), (across_to(tab, moment), 30.0))
    }

    if hand == :mouse {
      tab.point_at(target, x, y)
      if index == 0 { tab.pointer_down() }
    } else if index == 0 {
      tab.finger_down(target, x, y)
    } else {
      tab.finger_move(target, x, y)
    }
  }

  if hand == :mouse { tab.pointer_up() } else { tab.finger_up() }
}

// A link's address holds its rings, down to each grain.
data Outcome { address: Text, moment: Text, field: Text, alerts: List<Text>, steps: Int }

// Notes what has happened, once the field has surely been left, and then undoes it.
fn take_outcome(tab: BrowserTab) -> Outcome {
  field = if tab.is_visible(moment_field) { tab.value(moment_field) } else { "" }
  tab.focus("Play")
  var outcome = Outcome {
    address: tab.address(),
    moment: tab.value("Moment in the cycle"),
    field,
    alerts: tab.texts(role(:alert)),
    steps: 0,
  }

  while tab.is_enabled("Undo") {
    tab.click("Undo")
    outcome.steps += 1
  }

  // Going away first clears a refused moment from the field.
  for moment in ["1", "21"] { tab.type("Moment in the cycle", moment) }
  outcome
}

const uses_of_the_hand: List<List<Spot>> = [
  [on_rings],
  [on_rings, on_globe],
  [on_globe, on_rings],
  [on_sky, on_rings],
  [:head(21), :head(40)],
  [:head(21), :head(40), :head(21)],
  [:head(61), :head(40)],
  [:head(61)],
  [:bar(21)],
  [:bar(40)],
]

test "a line, a drag or a press on a bar does just what it would have with nothing typed" {
  set_time_limit(300s)
  tab = open_still(rings_with_spokes([20, 60]))
  hand = each(Hand.all)
  for spots in uses_of_the_hand {
    pass_through(tab, hand, spots)
    untyped = take_outcome(tab)
    for typed in ["100", "soon"] {
      tab.type(moment_field, typed)
      pass_through(tab, hand, spots)
      expect take_outcome(tab) == untyped
    }
  }
}

test "a click or a tap that only leaves the field does just what Enter would" {
  set_time_limit(180s)
  tab = open_still(rings_with_spokes([20, 60]))
  hand = each(Hand.all)
  for typed in ["100", "soon"] {
    move_by_field(tab, typed)
    entered = take_outcome(tab)
    expect entered.moment == "100" or entered.alerts.size == 1
    for spot in [on_sky, on_globe, :head(21)] {
      tab.type(moment_field, typed)
      pass_through(tab, hand, [spot])
      expect tab.value("Moment in the cycle") == entered.moment and take_outcome(tab) == entered
    }
  }
}

test "a card, New message or Play takes a typed moment, and another message's pin drops it" {
  set_time_limit(300s)
  tab = open_with_hi_and_sam()
  hand = each(Hand.all)
  for button in ["Show “HI”", "New message", "Play"] {
    tab.type(moment_field, "100")
    if hand == :mouse { tab.click(button) } else { tab.tap(button) }
    wait(3s)
    expect order_of_play(tab) == "“HI” 1, “SAM” 100"
    expect tab.is_visible("Pause") == (button == "Play")
    if button == "Show “HI”" { expect is_stopped_at(tab, 1) }
    tab.click(role(:button, "Undo"))
  }

  tab.type(moment_field, "100")
  pass_through(tab, hand, [:head(1)])
  wait(3s)
  expect order_of_play(tab) == hi_and_sam and is_stopped_at(tab, 1)
}

test "Enter in the field doesn't cut short a line that's being drawn" {
  tab = open_still(rings_with_bar(0))
  point_to(tab, 100, 220)
  tab.pointer_down()
  move_by_field(tab, "100")
  point_to(tab, 100, 340)
  tab.pointer_up()
  expect lines_on_card(tab)[1] == "100 220h0L100 340" and is_stopped_at(tab, 6)
}

type Interruption = back | other_tab_saves | play

// The link holds the very same rings as the visitor's own, so the moment would find its message.
test "if the rings change or play while the mouse is down on the sky, what was typed is dropped" {
  set_time_limit(120s)
  own = rings_with_spokes([20])
  tab = open_page()
  tab.set_reduced_motion(true)
  put_save(tab, own)
  interruption = each(Interruption.all)
  if interruption == :back { tab.visit(address_of(own)) }
  tab.type(moment_field, "100")
  point_to(tab, -400, 300)
  tab.pointer_down()

  match interruption {
    :back => tab.back()
    :other_tab_saves => put_save(tab, rings_with_spokes([20, 60]))
    :play => tab.press("p")
  }

  tab.pointer_up()
  expect order_of_play(tab).starts_with("the gold drawing 21") and tab.is_disabled("Undo")
}
