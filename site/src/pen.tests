import test_tabs { BrowserTab, css, wait }
import ./packing { pack }
import ./rings { Rings }
import ./screen { camera_of, has_ink, lines_on_card, shows_bar }
import ./visitor {
  address_of, bar, begin_bar, draw_bar, go_to_moment, has_saved, open_page, open_still,
  open_with_hi, point_to, put_save, rings_with_bar, type_words,
}

with test_tabs

test "two tabs that are drawn on at the same time keep both lines" {
  set_time_limit(120s)
  (first, second) = (open_page(), open_page())
  go_to_moment(first, 10)
  go_to_moment(second, 60)
  begin_bar(first, -100)
  begin_bar(second, 100)
  first.pointer_up()
  wait(400ms)
  second.pointer_up()
  wait(400ms)

  var both = Rings()
  both.write(9, [bar(-100)])
  both.write(59, [bar(100)])
  expect has_saved(first, both)
  expect first.count(css(".pin")) == 2 and second.count(css(".pin")) == 2
}

type Interruption = reload | help | other_tab_writes | other_tab_erases

test "whatever interrupts a line, it's saved at its own moment, with whatever else is there" {
  set_time_limit(120s)
  tab = open_page()
  tab.set_reduced_motion(true)
  var rings = Rings()
  rings.write(5, [bar(-100)])
  put_save(tab, rings)
  tab.type("Moment in the cycle", "60")
  begin_bar(tab, 100)

  match each(Interruption.all) {
    :reload => tab.reload()
    :help => tab.press("?")
    :other_tab_writes => {
      rings.write(59, [bar(0)])
      put_save(tab, rings)
    }
    :other_tab_erases => {
      rings = Rings()
      put_save(tab, rings)
    }
  }

  tab.pointer_up()
  rings.write(59, [bar(100)])
  expect has_saved(tab, rings)
}

test "a line ends where it was when the window lost the focus, as one step" {
  tab = open_with_hi()
  letters = lines_on_card(tab)
  expect letters.size == 4
  begin_bar(tab, 100)
  tab.hide()
  tab.show()
  point_to(tab, 200, 250)
  tab.pointer_up()
  expect lines_on_card(tab) == letters + ["100 220h0L100 340"]
  tab.click("Undo")
  expect lines_on_card(tab) == letters
}

test "on a link's rings, a reload drops the line that's still being drawn" {
  tab = open_still(rings_with_bar(0))
  begin_bar(tab, 100)
  expect shows_bar(tab, 100)
  tab.reload()
  tab.pointer_up()
  expect lines_on_card(tab) == ["0 220h0L0 340"]
}

test "a line that's begun while the rings play belongs to the nearest moment" {
  tab = open_page()
  go_to_moment(tab, 30)
  draw_bar(tab, -100)
  tab.click("Play")
  wait(each(600ms, 5s))
  nearest = tab.value("Moment in the cycle")
  draw_bar(tab, 100)
  expect tab.attribute(css(".current .show"), "data-tip") == "Gathers at moment {nearest}"
  expect shows_bar(tab, 100) and shows_bar(tab, -100) == (nearest == "30")
}

test "a line that's half drawn when a link is followed isn't written on the link's rings" {
  tab = open_page()
  begin_bar(tab, 0)
  var sent = Rings()
  sent.write(5, [bar(100)])
  tab.visit(address_of(sent))
  tab.pointer_up()
  expect tab.count(css(".pin")) == 1 and tab.address().ends_with(pack(sent))
}

test "a line that's half drawn on a link's rings doesn't follow the visitor Back to their own" {
  tab = open_page()
  type_words(tab, "MINE")
  saved = tab.stored(:unsent, "rings")
  tab.visit(address_of(rings_with_bar(-100)))
  begin_bar(tab, 100)
  expect shows_bar(tab, 100)
  tab.back()
  tab.pointer_up()
  expect tab.count(css(".pin")) == 1 and tab.is_visible("Show “MINE”")
  expect tab.stored(:unsent, "rings") == saved

  tab.reload()
  expect tab.count(css(".pin")) == 1 and tab.is_visible("Show “MINE”")
}

type WayHome = back | button | damaged_link

// The visitor's own rings are empty, or the very same as the link's. The pen is in mid-line, or is
// down on the globe and hasn't reached the rings yet.
test "however a link is left with the pen down, the rest of the stroke leaves own rings alone" {
  set_time_limit(180s)
  own = if each(false, true) { rings_with_bar(-100) } else { Rings() }
  tab = open_page()
  put_save(tab, own)
  tab.visit(address_of(rings_with_bar(-100)))
  point_to(tab, 0, 0)
  tab.pointer_down()
  if each(true, false) { point_to(tab, 0, 280) }

  match each(WayHome.all) {
    :back => tab.back()
    :button => tab.press_in("Go to my own", "enter")
    :damaged_link => tab.visit("/#rings=cut")
  }

  point_to(tab, 0, 340)
  tab.pointer_up()
  expect not tab.is_visible("Go to my own") and has_saved(tab, own) and tab.is_disabled("Undo")
}

fn put_finger(tab: BrowserTab, finger: Int, x: F64, y: F64) {
  (screen_x, screen_y) = camera_of(tab).to_screen(x, y)
  tab.finger_down(css(".stage"), screen_x, screen_y, finger: finger)
}

fn slide_finger(tab: BrowserTab, finger: Int, x: F64, y: F64) {
  (screen_x, screen_y) = camera_of(tab).to_screen(x, y)
  tab.finger_move(css(".stage"), screen_x, screen_y, finger: finger)
}

test "a thumb that rests on the sky doesn't stop a finger from drawing" {
  tab = open_page()
  put_finger(tab, 1, -400.0, 300.0)
  put_finger(tab, 2, 0.0, 220.0)
  slide_finger(tab, 2, 0.0, 340.0)
  tab.finger_up(finger: 2)
  expect shows_bar(tab, 0)
}

// The finger begins on the rings or on the globe, and the thumb comes down before it or after.
test "the first pointer to reach the rings draws its whole line, whatever another does" {
  set_time_limit(120s)
  tab = open_page()
  start = each(220, 0)
  for finger in each([1, 2], [2, 1]) {
    if finger == 1 {
      put_finger(tab, 1, -400.0, 300.0)
    } else {
      put_finger(tab, 2, 0.0, F64(start))
    }
  }

  slide_finger(tab, 1, -420.0, 300.0)
  slide_finger(tab, 2, 0.0, 280.0)
  slide_finger(tab, 1, -200.0, 250.0)
  tab.finger_up(finger: 1)
  slide_finger(tab, 2, 0.0, 340.0)
  tab.finger_up(finger: 2)
  expect shows_bar(tab, 0) and not has_ink(tab, -200.0, 250.0)
}
