import test_tabs { BrowserTab, TestColor, css, role, wait }
import ./ink { Line }
import ./lettering { lines_for }
import ./rings { Rings, rings_with_spokes }
import ./screen {
  camera_of, is_stopped_at, order_of_play, rgb, says_unsent, shows_bar, shows_tints, suggests,
}
import ./visitor {
  address_of, bar, begin_bar, choose_color, color_button, copied_address, draw_bar, has_saved,
  open_page, open_still, open_with_the_four, put_save, rings_with_bar, tab_to, the_four,
  the_four_as_written, type_words,
}
import ./windows { lies_within }

with test_tabs

// The canvas across both ends of each line.
fn pixels_at(tab: BrowserTab, lines: [Line]) -> List<TestColor> {
  lens = camera_of(tab)
  var pixels = List<TestColor>()
  for line in lines {
    for point in [line.points[0], line.points[line.points.size - 1]] {
      (x, y) = lens.to_screen(F64(point.x), F64(point.y))
      for step in -3..=3 { pixels.push(tab.color_at(css("#dust"), x + F64(step), y)) }
    }
  }

  pixels
}

// Where grains pile up they're white, so this goes by the pixels at their edges.
fn is_painted_in(tab: BrowserTab, lines: [Line], tint: Tint) -> Bool {
  (red, green, blue) = rgb(tint)
  edges = pixels_at(tab, lines).filter(pixel => 60 <= pixel.a < 255)
  not edges.is_empty()
    and edges.all(it => (it.r - red).abs() + (it.g - green).abs() + (it.b - blue).abs() < 20)
}

const love = "I <3 YOU"

fn shows_love_in(tab: BrowserTab, tint: Tint) -> Bool {
  shows_tints(tab, [tint]) and is_painted_in(tab, lines_for(love), tint) and is_stopped_at(tab, 1)
}

fn open_with_love() -> BrowserTab {
  tab = open_page()
  type_words(tab, love)
  expect shows_love_in(tab, :gold)
  tab
}

test "a message's grains, pin and card take a color, as one step, and its own color is no step" {
  set_time_limit(120s)
  tab = open_with_love()
  light = pixels_at(tab, lines_for(love)).map(pixel => pixel.a)
  choose_color(tab, :rose)
  expect shows_love_in(tab, :rose) and pixels_at(tab, lines_for(love)).map(it => it.a) == light
  tab.click("Undo")
  expect shows_love_in(tab, :gold)

  // Nor does it end the redos.
  choose_color(tab, :gold)
  tab.click("Redo")
  expect shows_love_in(tab, :rose)
  choose_color(tab, :rose)
  expect shows_love_in(tab, :rose)
  tab.click("Undo")
  expect shows_love_in(tab, :gold)
}

test "a color comes back after a reload and in a link, and the next message is gold" {
  set_time_limit(120s)
  tab = open_with_love()
  choose_color(tab, :rose)
  var saved = Rings()
  saved.write(0, lines_for(love), caption: "I ♥ YOU", tint: :rose)
  expect has_saved(tab, saved)

  tab.set_reduced_motion(true)
  tab.reload()
  wait(400ms)
  expect shows_love_in(tab, :rose)
  tab.click("Share")
  tab.visit(copied_address(tab))
  expect shows_love_in(tab, :rose)
  tab.press_in("Go to my own", "enter")
  type_words(tab, "SAM")
  expect shows_tints(tab, [:rose, :gold]) and tab.is_visible("Show “SAM”")
}

test "a keyboard chooses a color, which stays with its message through Play as written and Undo" {
  set_time_limit(120s)
  tab = open_with_the_four()
  tab_to(tab, "Show “MARRY”")
  tab.press("enter")
  tab_to(tab, color_button)
  for key in ["enter", "end", "up", "enter"] { tab.press(key) }
  expect shows_tints(tab, [:gold, :ice, :mint, :lilac]) and tab.is_focused(color_button)
  expect order_of_play(tab) == the_four and suggests(tab, 55)

  tab_to(tab, "Play as written")
  tab.press("enter")
  expect order_of_play(tab) == the_four_as_written
  expect shows_tints(tab, [:gold, :ice, :lilac, :mint])
  for _ in 0..2 { tab.press("ctrl+z") }
  expect order_of_play(tab) == the_four and is_stopped_at(tab, 90)
  expect shows_tints(tab, [:gold, :ice, :mint, :rose])
}

test "a drawing is named for its new color, and more ink has it under the pen and after" {
  tab = open_page()
  draw_bar(tab, -100)
  choose_color(tab, :ember)
  expect tab.name_of(css(".show")) == "Show the ember drawing"
  begin_bar(tab, 100)
  expect is_painted_in(tab, [bar(100)], :ember)
  tab.pointer_up()
  expect is_painted_in(tab, [bar(-100), bar(100)], :ember) and shows_tints(tab, [:ember])
}

test "each swatch has its name, the present one is ticked, and one that's in use says so" {
  tab = open_page()
  draw_bar(tab, 0)
  type_words(tab, "HI")
  expect tab.attribute(color_button, "aria-description") == "ice blue"
  tab.click(color_button)
  for place, name in ["gold", "ice blue", "rose", "mint", "lilac", "ember"] {
    choice = ".choice:nth-child({place + 1})"
    (red, green, blue) = rgb(Tint.all[place])
    expect tab.name_of(css(choice)) == name and tab.is_checked(css(choice)) == (place == 1)
    expect tab.attribute(css("{choice} .swatch"), "style")
      == "background-color: rgb({red}, {green}, {blue});"
    expect tab.is_visible(css("{choice} svg")) == (place == 1)
  }

  expect tab.count(role(:menuitemradio)) == 6
  expect tab.texts(css(".choice small")) == ["trades with the gold drawing"]
  expect tab.attribute("gold", "aria-description") == "trades with the gold drawing"
}

test "a color on a link's rings is a reply, and gives away no hidden message" {
  tab = open_still(rings_with_spokes([20, 60, 100]))
  own = rings_with_bar(100)
  put_save(tab, own)
  for tint in [Tint.mint, :gold] {
    choose_color(tab, tint)
    expect shows_tints(tab, [tint, :ice, :rose]) and tab.texts(css(".show")) == ["", "?", "?"]
    expect says_unsent(tab) == (tint == :mint) and has_saved(tab, own)
  }
}

// The hidden one comes first in time, which is where Undo would otherwise stop.
test "trading colors with a hidden message leaves it hidden, through Undo and Redo" {
  var rings = rings_with_spokes([20, 100])
  rings.write(60, lines_for("SECRET"), caption: "SECRET")
  tab = open_still(rings)
  tab.click("Show the hidden ice blue message")
  tab.click(color_button)
  expect tab.has_text("rose", "trades with the hidden rose message")
  tab.click("rose")
  for button in ["Undo", "Redo"] {
    expect tab.texts(css(".show")) == ["", "?", ""]
    tab.click("Show the gold drawing")
    tab.click(button)
    expect is_stopped_at(tab, 101) and tab.texts(css(".show")) == ["", "?", ""]
    expect shows_tints(
      tab,
      if button == "Undo" { [:gold, :rose, :ice] } else { [:gold, :ice, :rose] },
    )
  }
}

test "a message that gathered in a traded color is still shown once the trade is undone" {
  tab = open_still(rings_with_spokes([20, 60, 100]))
  choose_color(tab, :ice)
  choose_color(tab, :rose)
  tab.click("Show the hidden ice blue message")
  for button in ["Undo", "Undo", "Redo", "Redo"] {
    tab.click(button)
    expect tab.texts(css(".show")) == ["", "?", ""] and is_stopped_at(tab, 21)
  }
}

test "a hidden message that's recolored on the way to it is shown when it gathers, and not before" {
  tab = open_page(address: address_of(rings_with_spokes([20, 80])))
  tab.click("Show the hidden ice blue message")
  choose_color(tab, :gold)
  expect shows_tints(tab, [:ice, :gold]) and tab.texts(css(".show")) == ["?", "?"]
  wait(4s)
  expect tab.texts(css(".show")) == ["?", ""] and is_stopped_at(tab, 81)
}

test "a menu that's opened on a link's rings doesn't follow the visitor Back to their own" {
  tab = open_page()
  tab.set_reduced_motion(true)
  own = rings_with_bar(0)
  put_save(tab, own)
  tab.visit(address_of(rings_with_bar(0)))
  tab.press_in(color_button, "enter")
  tab.press("end")
  expect tab.is_focused("ember")
  tab.back()
  tab.press("enter")
  expect shows_tints(tab, [:gold]) and has_saved(tab, own)
}

test "another tab's save closes the menu, and that tab's color shows here" {
  (first, second) = (open_page(), open_page())
  first.set_reduced_motion(true)
  draw_bar(second, 0)
  wait(400ms)
  first.click(color_button)
  expect first.count(role(:menu)) == 1
  choose_color(second, :lilac)
  wait(400ms)
  expect first.count(role(:menu)) == 0 and shows_tints(first, [:lilac])
}

test "keys in the menu aren't the page's shortcuts, and Escape chooses nothing" {
  tab = open_still(rings_with_bar(0))
  tab.press_in(color_button, "space")
  for key in ["m", "i", "n"] { tab.press(key) }
  expect tab.is_focused("mint")
  tab.press("escape")
  expect tab.is_disabled("Undo") and tab.is_focused(color_button) and is_stopped_at(tab, 6)
  for key in ["space", "end", "space"] { tab.press(key) }
  expect shows_tints(tab, [:ember]) and is_stopped_at(tab, 6)
}

test "a press on the rings closes the menu, and leaves no ink" {
  tab = open_still(rings_with_bar(0))
  tab.click(color_button)
  (x, y) = camera_of(tab).to_screen(-100.0, 280.0)
  tab.point_at(css(".floating-backdrop"), x, y)
  tab.pointer_down()
  tab.pointer_up()
  expect tab.count(role(:menu)) == 0 and tab.is_disabled("Undo")
}

test "a color that's chosen in the middle of a line keeps the line, as a step of its own" {
  tab = open_still(rings_with_bar(0))
  begin_bar(tab, 100)
  tab.press_in(color_button, "enter")
  for key in ["end", "enter"] { tab.press(key) }
  tab.pointer_up()
  expect is_painted_in(tab, [bar(0), bar(100)], :ember)
  tab.click("Undo")
  expect shows_bar(tab, 100) and is_painted_in(tab, [bar(0), bar(100)], :gold)
}

// The picture's heights are those that it had before there was a choice of color.
test "on a phone, a finger chooses each color, nothing moves, and there's room to type" {
  set_time_limit(120s)
  (width, height, picture_height) = each((320, 480, 290.2), (844, 390, 241.7))
  tab = open_page(size: (width, height), has_touch: true)
  picture = tab.bounding_box(css(".stage"))
  expect picture.width == F64(width) and picture.height >= picture_height
  fixed = css(".stage, .timeline, .words input")
  places = tab.bounding_boxes(fixed)
  expect tab.bounding_box("Words to write").width >= 120.0

  tab.tap("Show “HELLO, EARTH”")
  expect tab.is_visible("Play") and not tab.is_visible(color_button)
  tab.type("Words to write", "HI")
  tab.tap("Write")
  for tint in Tint.all[1..] {
    tab.tap(color_button)
    expect tab.bounding_boxes(css(".choice")).count(box => lies_within(box, width, height)) == 6
    expect tab.bounding_boxes(fixed) == places
    tab.tap(tint.label)
    expect shows_tints(tab, [tint]) and tab.bounding_boxes(fixed) == places
  }
}

test "in a window of any shape, all six swatches are in view, even beside the longest words" {
  set_time_limit(120s)
  tab = open_still(rings_with_spokes([1, 2, 3, 4, 5]))
  type_words(tab, "W".repeat(28))
  tab.click("Show the gold drawing")
  for (width, height) in [(320, 480), (385, 497), (559, 480), (561, 480), (705, 497), (844, 390)] {
    tab.resize(width, height)
    tab.click(color_button)
    boxes = tab.bounding_boxes(css(".choice"))
    expect boxes.count(box => lies_within(box, width, height) and box.height >= 30.0) == 6
    expect not tab.overflows_horizontally(css("html, [role=menu], .choice"))
    tab.press("escape")
  }
}
