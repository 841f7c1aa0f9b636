import test_tabs { BrowserTab, css, role, wait }
import ./rings { rings_with_spokes }
import ./screen { camera_of, is_stopped_at, lines_on_card, order_of_play }
import ./visitor {
  across_to, address_of, bar, hi_and_sam, moment_field, move_by_field, open_page, open_still,
  open_with_hi_and_sam, point_to, put_save, rings_with_bar,
}

with test_tabs

expect ["1", " 127 ", "017"].map(parse_moment) == [0, 126, 16]
expect ["", "-1", "1e2", "1 2", "-9223372036854775808"].all(typed => parse_moment(typed) is none)

type Hand = mouse | finger

// A place in the rings' plane, or on the timeline at the height of the pins' heads or of the bars.
type Spot = stage(x: F64, y: F64) | head(moment: Int) | bar(moment: Int)

const on_rings = Spot.stage(0.0, 300.0)
const on_globe = Spot.stage(0.0, 0.0)
const on_sky = Spot.stage(-400.0, 300.0)

// Presses at the first spot, and lets go at the last.
fn pass_through(tab: BrowserTab, hand: Hand, spots: [Spot]) {
  for index, spot in spots {
    (target, (x, y)) = match spot {
      :stage(x, y) => (css(".stage"), camera_of(tab).to_screen(x, y))
      :head(moment) => (css(".timeline"), (across_to(tab, moment), 5.0))
      :bar(moment) => (css(".timeline"), (across_to(tab, moment), 30.0))
    }

    if hand == :mouse {
      tab.point_at(target, x, y)
      if index == 0 { tab.pointer_down() }
    } else if index == 0 {
      tab.finger_down(target, x, y)
    } else {
      tab.finger_move(target, x, y)
    }
  }

  if hand == :mouse { tab.pointer_up() } else { tab.finger_up() }
}

// A link's address holds its rings, down to each grain.
data Outcome { address: Text, moment: Text, field: Text, alerts: List<Text>, steps: Int }

// Notes what has happened, once the field has surely been left, and then undoes it.
fn take_outcome(tab: BrowserTab) -> Outcome {
  field = if tab.is_visible(moment_field) { tab.value(moment_field) } else { "" }
  tab.focus("Play")
  var outcome = Outcome {
    address: tab.address(),
    moment: tab.value("Moment in the cycle"),
    field,
    alerts: tab.texts(role(:alert)),
    steps: 0,
  }

  while tab.is_enabled("Undo") {
    tab.click("Undo")
    outcome.steps += 1
  }

  // Going away first clears a refused moment from the field.
  for moment in ["1", "21"] { tab.type("Moment in the cycle", moment) }
  outcome
}

const uses_of_the_hand: List<List<Spot>> = [
  [on_rings],
  [on_rings, on_globe],
  [on_globe, on_rings],
  [on_sky, on_rings],
  [:head(21), :head(40)],
  [:head(21), :head(40), :head(21)],
  [:head(61), :head(40)],
  [:head(61)],
  [:bar(21)],
  [:bar(40)],
]

test "a line, a drag or a press on a bar does just what it would have with nothing typed" {
  set_time_limit(300s)
  tab = open_still(rings_with_spokes([20, 60]))
  hand = each(Hand.all)
  for spots in uses_of_the_hand {
    pass_through(tab, hand, spots)
    untyped = take_outcome(tab)
    for typed in ["100", "soon"] {
      tab.type(moment_field, typed)
      pass_through(tab, hand, spots)
      expect take_outcome(tab) == untyped
    }
  }
}

test "a click or a tap that only leaves the field does just what Enter would" {
  set_time_limit(180s)
  tab = open_still(rings_with_spokes([20, 60]))
  hand = each(Hand.all)
  for typed in ["100", "soon"] {
    move_by_field(tab, typed)
    entered = take_outcome(tab)
    expect entered.moment == "100" or entered.alerts.size == 1
    for spot in [on_sky, on_globe, :head(21)] {
      tab.type(moment_field, typed)
      pass_through(tab, hand, [spot])
      expect tab.value("Moment in the cycle") == entered.moment and take_outcome(tab) == entered
    }
  }
}

test "a card, New message or Play takes a typed moment, and another message's pin drops it" {
  set_time_limit(300s)
  tab = open_with_hi_and_sam()
  hand = each(Hand.all)
  for button in ["Show “HI”", "New message", "Play"] {
    tab.type(moment_field, "100")
    if hand == :mouse { tab.click(button) } else { tab.tap(button) }
    wait(3s)
    expect order_of_play(tab) == "“HI” 1, “SAM” 100"
    expect tab.is_visible("Pause") == (button == "Play")
    if button == "Show “HI”" { expect is_stopped_at(tab, 1) }
    tab.click(role(:button, "Undo"))
  }

  tab.type(moment_field, "100")
  pass_through(tab, hand, [:head(1)])
  wait(3s)
  expect order_of_play(tab) == hi_and_sam and is_stopped_at(tab, 1)
}

test "Enter in the field doesn't cut short a line that's being drawn" {
  tab = open_still(rings_with_bar(0))
  point_to(tab, 100, 220)
  tab.pointer_down()
  move_by_field(tab, "100")
  point_to(tab, 100, 340)
  tab.pointer_up()
  expect lines_on_card(tab)[1] == "100 220h0L100 340" and is_stopped_at(tab, 6)
}

type Interruption = back | other_tab_saves | play

// The link holds the very same rings as the visitor's own, so the moment would find its message.
test "if the rings change or play while the mouse is down on the sky, what was typed is dropped" {
  set_time_limit(120s)
  own = rings_with_spokes([20])
  tab = open_page()
  tab.set_reduced_motion(true)
  put_save(tab, own)
  interruption = each(Interruption.all)
  if interruption == :back { tab.visit(address_of(own)) }
  tab.type(moment_field, "100")
  point_to(tab, -400, 300)
  tab.pointer_down()

  match interruption {
    :back => tab.back()
    :other_tab_saves => put_save(tab, rings_with_spokes([20, 60]))
    :play => tab.press("p")
  }

  tab.pointer_up()
  expect order_of_play(tab).starts_with("the gold drawing 21") and tab.is_disabled("Undo")
}
