// Helpers for the page tests, which read what the page shows.
import test_tabs { BrowserTab, css, wait }
import ./camera { Camera }
import ./rings { Tint }

pub fn camera_of(tab: BrowserTab) -> Camera {
  stage = tab.bounding_box(css(".stage"))
  Camera.fitting(stage.width.round(), stage.height.round())
}

// Whether a bright line of ink passes through a place, where scattered dust would be faint.
pub fn has_ink(tab: BrowserTab, x: F64, y: F64) -> Bool {
  (screen_x, screen_y) = camera_of(tab).to_screen(x, y)
  var opacity = 0
  for (dx, dy) in [(0.0, 0.0), (-1.0, -1.0), (1.0, -1.0), (-1.0, 1.0), (1.0, 1.0)] {
    opacity += tab.color_at(css("#dust"), screen_x + dx, screen_y + dy).a
  }

  opacity > 300
}

pub fn shows_bar(tab: BrowserTab, x: Int) -> Bool {
  [230.0, 280.0, 330.0].all(y => has_ink(tab, F64(x), y))
}

// "HELLO, EARTH" has the stem of an H at each end.
pub fn shows_greeting(tab: BrowserTab) -> Bool {
  [-260.0, 260.0].all(x => has_ink(tab, x, 190.0) and has_ink(tab, x, 225.0))
}

// A message is clear for under two seconds, which `becomes_true` can step over.
pub fn is_seen_within(seconds: Int, condition: fn() -> Bool) -> Bool {
  for _ in 0..2 * seconds {
    wait(500ms)
    if condition() { return true }
  }

  false
}

// The card at a place on the shelf, counting from 1.
pub fn card(place: Int) -> Text { css(".shelf li:nth-child({place}) .show") }

// What each card is called, and the moment that it gives.
pub fn order_of_play(tab: BrowserTab) -> Text {
  List
    .filled_by(tab.count(css(".shelf li")), place => {
      shown = card(place + 1)
      "{tab.name_of(shown)} {tab.attribute(shown, "data-tip") else ""}"
    })
    .join(", ")
    .replace("Show ", "")
    .replace("Gathers at moment ", "")
}

// The lines that the first card shows, each as the SVG path after its "M".
pub fn lines_on_card(tab: BrowserTab) -> List<Text> {
  path = tab.attribute(css(".shelf li:first-child path"), "d") else ""
  path.split('M').list()[1..].map(line => Text(line))
}

pub table rgb(tint: Tint) -> (Int, Int, Int) {
  :gold  => (255, 212, 137)
  :ice   => (143, 220, 255)
  :rose  => (255, 159, 189)
  :mint  => (154, 242, 192)
  :lilac => (198, 169, 255)
  :ember => (255, 154, 102)
}

// Whether the cards and the pins have just these colors, from left to right.
pub fn shows_tints(tab: BrowserTab, tints: [Tint]) -> Bool {
  for place, tint in tints {
    (red, green, blue) = rgb(tint)
    for part in [".shelf li:nth-child({place + 1})", ":nth-child({place + 1} of .pin)"] {
      style = tab.attribute(css(part), "style") else ""
      if not style.contains("color: rgb({red}, {green}, {blue});") { return false }
    }
  }

  tab.count(css(".shelf li")) == tints.size and tab.count(css(".pin")) == tints.size
}

pub fn suggests(tab: BrowserTab, moment: Int) -> Bool {
  tab.texts(css(".best")) == ["✦ Most scattered at {moment}"]
}

// The playhead has to be there already, and not on its way.
pub fn is_stopped_at(tab: BrowserTab, moment: Int) -> Bool {
  (strip, head) = (tab.bounding_box(css(".bars")), tab.bounding_box(css(".playhead")))
  along = (head.x + head.width / 2.0 - strip.x) / strip.width * 127.0
  tab.is_visible("Play")
    and tab.value("Moment in the cycle") == "{moment}"
    and (along + 0.5 - F64(moment)).abs() < 0.1
}

// The moment whose bar an element is drawn over, counting from 1.
pub fn moments_under(tab: BrowserTab, selector: Str) -> List<Int> {
  strip = tab.bounding_box(css(".bars"))
  tab.bounding_boxes(css(selector))
    .map(box => ((box.x + box.width / 2.0 - strip.x) / strip.width * 127.0).ceil().to_int_clamped())
}

// Waits until the playhead stands still, and gives the moment on show and which of some bars are
// clear. Then it waits until the playhead moves on, which has to be about 1.8 seconds later.
pub fn next_rest(tab: BrowserTab, bars: [Int] = []) -> (Text, List<Int>) {
  expect frames_until(tab, is_moving: false) < 125
  seen = (tab.value("Moment in the cycle"), bars.filter(x => shows_bar(tab, x)))
  expect 8 <= frames_until(tab, is_moving: true) <= 10
  seen
}

// Counts the frames until one of them does or doesn't move the playhead, and gives up at 125.
fn frames_until(tab: BrowserTab, is_moving: Bool = true) -> Int {
  for frames in 1..125 {
    before = tab.attribute(css(".playhead"), "style")
    wait(200ms)
    if (tab.attribute(css(".playhead"), "style") != before) == is_moving { return frames }
  }

  125
}

pub const unsent_notice = "Not saved or sent. Share to keep it."

pub fn says_unsent(tab: BrowserTab) -> Bool { tab.is_visible(unsent_notice) }
