import test_tabs { BrowserTab, css, role, wait }
import ./packing { pack }
import ./rings { rings_with_spokes }
import ./visitor {
  address_of, draw_bar, go_to_moment, is_stopped_at, moment_field, move_by_field, open_page,
  open_still, open_with_the_four, order_of_play, rings_with_bar, says_unsent, shows_bar, suggests,
  the_four,
}

with test_tabs

expect ["1", " 127 ", "017"].map(parse_moment) == [0, 126, 16]
expect ["", "-1", "1e2", "1 2", "-9223372036854775808"].all(typed => parse_moment(typed) is none)

const reason = "A moment is a whole number from 1 to 127."

fn tab_to(tab: BrowserTab, control: Str) {
  for _ in 0..30 {
    if tab.is_focused(control) { return }
    tab.press("tab")
  }

  expect tab.is_focused(control)
}

test "a keyboard moves the same message again and again, and the field refuses what's no moment" {
  set_time_limit(120s)
  tab = open_with_the_four()
  tab_to(tab, "Show “MARRY”")
  tab.press("enter")
  expect tab.is_disabled("Later") and tab.value(moment_field) == "90"
  tab_to(tab, "Earlier")
  tab.press("enter")
  tab.press("enter")
  moved = "“WILL” 1, “MARRY” 17, “YOU” 37, “ME?” 90"
  expect order_of_play(tab) == moved and suggests(tab, 109) and is_stopped_at(tab, 17)

  tab_to(tab, moment_field)
  for typed in ["0", "128", "2.5", "soon", "", "17"] {
    move_by_field(tab, typed)
    expect tab.texts(role(:alert)).has(reason) == (typed != "17") and order_of_play(tab) == moved
  }

  tab_to(tab, role(:button, "Undo"))
  tab.press("enter")
  tab.press("enter")
  expect order_of_play(tab) == the_four and is_stopped_at(tab, 90)
}

test "the buttons stop at the ends, where another press does nothing" {
  tab = open_still(rings_with_spokes([0, 126]))
  expect tab.is_disabled("Earlier")
  tab.press_in("Later", "space")
  tab.press("space")
  expect tab.is_disabled("Later") and is_stopped_at(tab, 127)
  tab.press("tab")
  expect tab.is_focused("Earlier")
  tab.press("space")
  expect order_of_play(tab) == "the gold drawing 1, the hidden ice blue message 127"
}

test "the field moves or trades, on Enter or when it's left, and the move is saved" {
  tab = open_page()
  draw_bar(tab, -100)
  move_by_field(tab, "127")
  expect is_stopped_at(tab, 127) and shows_bar(tab, -100) and tab.is_focused(moment_field)
  go_to_moment(tab, 40)
  draw_bar(tab, 100)
  tab.type(moment_field, "127")
  tab.press("tab")
  expect is_stopped_at(tab, 127) and shows_bar(tab, 100) and not shows_bar(tab, -100)
  tab.reload()
  expect order_of_play(tab) == "the gold drawing 40, the ice blue drawing 127"
}

test "what's typed for a message is dropped by Escape, by another message, or once it's refused" {
  tab = open_still(rings_with_spokes([20, 60]))
  tab.type(moment_field, "5")
  tab.press("escape")
  expect tab.value(moment_field) == "21"
  move_by_field(tab, "soon")
  tab.click("Show the hidden ice blue message")
  expect tab.value(moment_field) == "61" and not tab.is_visible(reason)
  move_by_field(tab, "soon")
  expect tab.is_visible(reason)
  wait(6s)
  expect tab.value(moment_field) == "61" and not tab.is_visible(reason) and tab.is_disabled("Undo")
}

test "a moment that's been typed and not entered doesn't cut a line short" {
  tab = open_still(rings_with_bar(0))
  tab.type(moment_field, "50")
  draw_bar(tab, 100)
  expect shows_bar(tab, 100) and is_stopped_at(tab, 6) and tab.value(moment_field) == "6"
}

test "a moment that's typed on a link's rings doesn't follow the visitor Back to their own" {
  tab = open_page()
  tab.set_reduced_motion(true)
  own = "\"{pack(rings_with_bar(0))}\""
  tab.store(:unsent, "rings", own)
  tab.visit(address_of(rings_with_bar(0)))
  tab.type(moment_field, "50")
  tab.back()
  tab.press("enter")
  tab.press("tab")
  expect tab.value(moment_field) == "6" and tab.stored(:unsent, "rings") == own
}

test "the controls show just while paused on a message that isn't the greeting" {
  tab = open_page()
  tab.click("Show “YOUR TURN”")
  controls = css(".controls :is(button, input)")
  expect tab.count(controls) == 0
  draw_bar(tab, 0)
  expect tab.count(controls) == 4
  tab.click("Play")
  expect tab.count(controls) == 0
  go_to_moment(tab, 5)
  expect tab.count(controls) == 0
}

test "a trade on a link's rings is a reply, and gives away no hidden message" {
  tab = open_still(rings_with_spokes([20, 60, 100]))
  own = "\"{pack(rings_with_bar(100))}\""
  tab.store(:unsent, "rings", own)
  sent = "the gold drawing 21, the hidden ice blue message 61, the hidden rose message 101"
  traded = "the hidden ice blue message 21, the gold drawing 61, the hidden rose message 101"
  expect order_of_play(tab) == sent
  for press, button in ["Later", "Earlier", "Undo", "Undo", "Redo", "Redo"] {
    tab.click(button)
    wait(400ms)
    is_traded = press % 2 == 0
    expect order_of_play(tab) == if is_traded { traded } else { sent }
    expect says_unsent(tab) == is_traded and is_stopped_at(tab, if is_traded { 61 } else { 21 })
  }

  expect tab.stored(:unsent, "rings") == own
}
