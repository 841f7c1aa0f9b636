// Helpers for the page tests, which open the page and act on it. They work in the rings' own
// coordinates.
import test_tabs { BrowserTab, css, open_blank_tab, wait }
import ./ink { Line, line_through }
import ./packing { pack }
import ./rings { Rings, Tint }
import ./screen { camera_of, order_of_play, suggests }

// Every frame has to be painted, so a test has few of them. `is_still` is for somebody who prefers
// less motion, and `has_touch` gives the larger buttons of a touch screen.
pub fn open_page(
  address: Str = "/",
  browser: Str = "tab",
  size: (Int, Int) = (1000, 700),
  is_still: Bool = false,
  has_touch: Bool = false,
) -> BrowserTab {
  tab = open_blank_tab(browser: browser)
  if has_touch { tab.add_touch_screen() }
  if is_still { tab.set_reduced_motion(true) }
  tab.resize(size.0, size.1)
  tab.set_frame_rate(5)
  tab.visit(address)
  wait(400ms)
  tab
}

// Opens a link whose rings stand still at their first message.
pub fn open_still(rings: Rings) -> BrowserTab {
  open_page(address: address_of(rings), is_still: true)
}

pub fn address_of(rings: Rings) -> Text { "/#rings={pack(rings)}" }

pub fn copied_address(tab: BrowserTab) -> Text {
  link = tab.copied() else panic("nothing was copied")
  "/#{link.cut('#').1 else ""}"
}

// What the browser's storage holds for packed rings.
pub fn save_text(packed: Str) -> Text { "\"{packed}\"" }

// The page hears of this as it would of another tab's save.
pub fn put_save(tab: BrowserTab, rings: Rings) {
  tab.store(:unsent, "rings", save_text(pack(rings)))
}

pub fn has_saved(tab: BrowserTab, rings: Rings) -> Bool {
  tab.stored(:unsent, "rings") == save_text(pack(rings))
}

pub fn has_no_save(tab: BrowserTab) -> Bool { tab.stored(:unsent, "rings") is none }

pub fn point_to(tab: BrowserTab, x: Int, y: Int) {
  (screen_x, screen_y) = camera_of(tab).to_screen(F64(x), F64(y))
  tab.point_at(css(".stage"), screen_x, screen_y)
}

pub fn click_at(tab: BrowserTab, x: Int, y: Int) {
  point_to(tab, x, y)
  tab.pointer_down()
  tab.pointer_up()
}

// Draws straight toward the viewer, from 220 lanes in front of the planet's center to 340, and
// leaves the pen down.
pub fn begin_bar(tab: BrowserTab, x: Int) {
  point_to(tab, x, 220)
  tab.pointer_down()
  point_to(tab, x, 340)
}

pub fn draw_bar(tab: BrowserTab, x: Int) {
  begin_bar(tab, x)
  tab.pointer_up()
}

// The line that `draw_bar` makes, which has 208 grains.
pub fn bar(x: Int) -> Line { line_through([(x, 220), (x, 340)]) }

pub fn submit_words(tab: BrowserTab, words: Str) {
  tab.type("Words to write", words)
  tab.click("Write")
}

// It waits for the rings to reach the words' moment.
pub fn type_words(tab: BrowserTab, words: Str) {
  submit_words(tab, words)
  wait(3s)
}

pub fn go_to_moment(tab: BrowserTab, moment: Int) {
  tab.type("Moment in the cycle", "{moment}")
  wait(3s)
}

// Rings that have one bar, at moment 6.
pub fn rings_with_bar(x: Int) -> Rings {
  var rings = Rings()
  rings.write(5, [bar(x)]) catch _ { panic("the bar is on the rings") }
  rings
}

// Types HI on a new page of 1280 by 800, where it lies at 1.
pub fn open_with_hi() -> BrowserTab {
  tab = open_page(size: (1280, 800))
  type_words(tab, "HI")
  tab
}

// It's left paused on SAM.
pub fn open_with_hi_and_sam() -> BrowserTab {
  tab = open_with_hi()
  type_words(tab, "SAM")
  expect order_of_play(tab) == hi_and_sam
  tab
}

pub const hi_and_sam = "“HI” 1, “SAM” 89"

// Types WILL, YOU, MARRY and ME? on a new page, and is left paused on ME?.
pub fn open_with_the_four() -> BrowserTab {
  tab = open_page()
  for words in ["WILL", "YOU", "MARRY", "ME?"] { submit_words(tab, words) }

  expect order_of_play(tab) == the_four and suggests(tab, 55)
  tab
}

pub const the_four = "“WILL” 1, “YOU” 17, “ME?” 37, “MARRY” 90"

pub const the_four_as_written = "“WILL” 1, “YOU” 17, “MARRY” 37, “ME?” 90"

pub const moment_field = "Moment of this message"

pub fn move_by_field(tab: BrowserTab, typed: Str) {
  tab.type(moment_field, typed)
  tab.press("enter")
}

pub const color_button = "Color of this message"

pub fn choose_color(tab: BrowserTab, tint: Tint) {
  tab.click(color_button)
  tab.click(tint.label)
}

pub fn tab_to(tab: BrowserTab, control: Str) {
  for _ in 0..30 {
    if tab.is_focused(control) { return }
    tab.press("tab")
  }

  expect tab.is_focused(control)
}

// Points at a moment on the timeline, at the height of the pins' heads.
pub fn point_above(tab: BrowserTab, moment: Int) {
  tab.point_at(css(".timeline"), across_to(tab, moment), 5.0)
}

pub fn across_to(tab: BrowserTab, moment: Int) -> F64 {
  tab.bounding_box(css(".timeline")).width * (F64(moment) - 0.5) / 127.0
}

pub fn click_bar(tab: BrowserTab, moment: Int) {
  tab.point_at(css(".timeline"), across_to(tab, moment), 25.0)
  tab.pointer_down()
  tab.pointer_up()
}

// It sets off upward, so that even the shortest way counts as a drag, and it doesn't let go.
pub fn carry_pin(tab: BrowserTab, from: Int, to: Int) {
  point_above(tab, from)
  tab.pointer_down()
  tab.point_at(css(".timeline"), across_to(tab, from), -20.0)
  point_above(tab, to)
}

pub fn drag_pin(tab: BrowserTab, from: Int, to: Int) {
  carry_pin(tab, from, to)
  tab.pointer_up()
}

// The address of a link to rings that have one bar, at moment 40.
pub fn shared_bar(x: Int) -> Text {
  tab = open_page(browser: "sender")
  expect tab.is_disabled("Share")
  go_to_moment(tab, 40)
  draw_bar(tab, x)
  tab.click("Share")
  expect tab.is_visible("Link copied. Whoever opens it will see these rings.")
  address = copied_address(tab)
  tab.close()
  address
}
