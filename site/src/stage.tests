import test_tabs { BrowserTab, TestColor, css, wait }
import ./ink { Line, Point, line_through }
import ./rings { Rings }
import ./screen { camera_of, has_ink, is_seen_within, shows_bar }
import ./visitor {
  bar, begin_bar, click_at, draw_bar, go_to_moment, open_page, open_still, point_to,
}

with test_tabs

fn pixels_along_bar(tab: BrowserTab, x: Int) -> List<TestColor> {
  lens = camera_of(tab)
  List.filled_by(12, step => {
    (screen_x, screen_y) = lens.to_screen(F64(x), F64(225 + 10 * step))
    tab.color_at(css("#dust"), screen_x, screen_y)
  })
}

test "the globe is lit from the left" {
  tab = open_page()
  lens = camera_of(tab)
  (x, y) = lens.to_screen(-70.0, -40.0)
  expect tab.color_at(css("#backdrop"), x, y).r > 150
  expect tab.color_at(css("#backdrop"), lens.width - x + 50.0, y).r < 60
}

test "a drawing stops the rings, scatters when they play, and comes back pixel for pixel" {
  set_time_limit(120s)
  tab = open_page()
  expect not shows_bar(tab, 60)
  draw_bar(tab, 60)
  wait(1s)
  expect shows_bar(tab, 60) and not shows_bar(tab, -60)
  drawn = pixels_along_bar(tab, 60)

  tab.click("Play")
  wait(4s)
  expect not shows_bar(tab, 60)
  wait(10s)
  expect is_seen_within(10, () => shows_bar(tab, 60) and pixels_along_bar(tab, 60) == drawn)
}

// Its first grains and its last make two bars, and those between are heaped on the far side.
fn bars_with_heap(dots: Size) -> Rings {
  var rings = Rings()
  rings.write(7, [bar(-60)] + List.filled(dots, line_through([(250, -200)])) + [bar(60)])
  rings
}

test "a message of 10,000 grains is painted as fully as a small one" {
  set_time_limit(120s)

  // A grain's glint repeats with every fifth, so the heaps differ by a multiple of five.
  (small, large) = (bars_with_heap(4), bars_with_heap(599))
  expect large.messages[0].grains.size == 10_000
  (small_tab, large_tab) = (open_still(small), open_still(large))
  for x in [-60, 60] {
    expect shows_bar(small_tab, x)
    expect pixels_along_bar(large_tab, x) == pixels_along_bar(small_tab, x)
  }
}

test "ink shows under the pen before it's lifted" {
  tab = open_page()
  begin_bar(tab, 0)
  expect shows_bar(tab, 0)
}

test "a click on the sky or the globe doesn't stop the rings, and nor does a right click" {
  tab = open_page()
  for (x, y) in [(400, 300), (0, -200), (0, 0)] { click_at(tab, x, y) }

  point_to(tab, 0, 300)
  tab.right_click(css(".stage"))
  expect tab.is_visible("Pause")
}

test "a line may start on the globe and run onto the rings" {
  tab = open_page()
  point_to(tab, 0, 0)
  tab.pointer_down()
  point_to(tab, 0, 340)
  tab.pointer_up()
  point_to(tab, 200, 250)
  expect shows_bar(tab, 0) and not has_ink(tab, 100.0, 295.0)
}

test "a second finger is ignored, and an interrupted line is kept" {
  tab = open_page()
  lens = camera_of(tab)
  for (finger, x) in [(1, -80.0), (2, 80.0)] {
    (screen_x, screen_y) = lens.to_screen(x, 220.0)
    tab.finger_down(css(".stage"), screen_x, screen_y, finger: finger)
  }

  for (finger, x) in [(1, -80.0), (2, 80.0)] {
    (screen_x, screen_y) = lens.to_screen(x, 340.0)
    tab.finger_move(css(".stage"), screen_x, screen_y, finger: finger)
  }

  tab.cancel_touch()
  expect shows_bar(tab, -80) and not shows_bar(tab, 80)
  draw_bar(tab, 0)
  expect shows_bar(tab, -80) and shows_bar(tab, 0)
}

test "a line ends when its message runs out of dust" {
  tab = open_page()
  point_to(tab, -200, 250)
  tab.pointer_down()
  for pass in 0..16 {
    point_to(tab, if pass % 2 == 0 { 200 } else { -200 }, 250)
  }

  expect tab.is_visible("This message has used all of its dust. Start a new one to write more.")
  point_to(tab, -200, 330)
  tab.pointer_up()
  expect has_ink(tab, 0.0, 250.0) and not has_ink(tab, -200.0, 320.0)
}

test "the first message is gold, and the second is blue" {
  tab = open_page()
  draw_bar(tab, 60)
  gold = pixels_along_bar(tab, 60)
  go_to_moment(tab, 50)
  draw_bar(tab, 60)
  blue = pixels_along_bar(tab, 60)
  expect gold.sum(color => color.r - color.b) > 300 and blue.sum(color => color.b - color.r) > 300
}

// A circle looks the same however far it has turned.
test "ink that passes behind the globe is hidden by it, except while it's gathered" {
  circle = List.filled_by(721, step => {
    angle = F64(step).to_radians()
    Point.nearest(220.0 * angle.cos(), 220.0 * angle.sin())
  })

  var rings = Rings()
  rings.write(7, [Line { points: circle }])
  tab = open_still(rings)
  expect has_ink(tab, 0.0, -220.0) and has_ink(tab, -176.0, -132.0)

  tab.type("Moment in the cycle", each("7", "9"))
  expect not has_ink(tab, 0.0, -220.0) and has_ink(tab, -176.0, -132.0)
}

// A phone looks from higher up, so it shows rings that a wide screen has behind the globe.
test "a line that's drawn above the globe on a phone still gathers on a wide screen" {
  tab = open_page()
  tab.resize(390, 800)
  wait(400ms)
  point_to(tab, 0, -260)
  tab.pointer_down()
  point_to(tab, 0, -190)
  tab.pointer_up()
  expect has_ink(tab, 0.0, -200.0) and has_ink(tab, 0.0, -240.0)

  tab.resize(1280, 800)
  wait(400ms)
  expect has_ink(tab, 0.0, -200.0) and has_ink(tab, 0.0, -240.0)
}

// The lane at radius 252 makes 44 turns in a cycle, and the one at 331 makes 17. So in one moment,
// they go 124.7 and 48.2 degrees counterclockwise from the near side.
test "after one moment, an inner dash has gone further round than an outer one" {
  tab = open_page()
  go_to_moment(tab, 30)
  for radius in [252, 331] {
    point_to(tab, -15, radius)
    tab.pointer_down()
    for x in [15, -15] { point_to(tab, x, radius) }
    tab.pointer_up()
  }

  go_to_moment(tab, 31)
  expect has_ink(tab, 207.5, -143.8) and has_ink(tab, 247.1, 221.0)
  expect not has_ink(tab, 0.0, 252.0) and not has_ink(tab, 0.0, 331.0)
}
