import test_tabs { BrowserTab, css, role, wait }
import ./packing { forged_spokes, old_link, unpack }
import ./screen { is_seen_within, says_unsent, shows_bar, unsent_notice }
import ./visitor { address_of, draw_bar, open_page, open_still, rings_with_bar, type_words }
import ./windows { lies_within, window_sizes }

with test_tabs

fn open_and_reply() -> BrowserTab {
  tab = open_still(rings_with_bar(0))
  type_words(tab, "YES")
  expect says_unsent(tab)
  tab
}

test "the notice comes with a reply, and follows Undo, Redo and Share" {
  set_time_limit(120s)
  tab = open_page(address: address_of(rings_with_bar(0)))
  always(() => not says_unsent(tab), () => { expect is_seen_within(5, () => shows_bar(tab, 0)) })
  type_words(tab, "YES")
  expect says_unsent(tab)
  tab.click("Undo")
  expect not says_unsent(tab)
  tab.click("Redo")
  expect says_unsent(tab)

  tab.click("Share")
  expect not says_unsent(tab)
  copied = unpack(tab.copied()?.cut('=').1 else "") else panic("no link was copied")
  expect copied.messages.map(message => message.caption).sorted() == ["", "YES"]
  tab.click("Undo")
  expect says_unsent(tab)
}

test "erasing one of a link's messages brings the notice, and erasing the last ends it" {
  tab = open_page(address: "/#rings={forged_spokes([(30, :ice), (60, :rose)])}")
  tab.click("Show the hidden rose message")
  tab.click("Erase the hidden rose message")
  expect says_unsent(tab)
  tab.click(css(".show"))
  tab.click(css(".erase"))
  expect not says_unsent(tab)
}

test "the notice never shows on the visitor's own rings" {
  tab = open_and_reply()
  tab.click("Go to my own")
  expect not says_unsent(tab)
  always(() => not says_unsent(tab), () => type_words(tab, "MINE"))
  expect tab.is_visible("Show “MINE”")
}

test "the greeting on a link with no messages isn't a reply, but what's written there is" {
  tab = open_still(Rings())
  expect tab.is_visible("Show “HELLO, EARTH”") and not says_unsent(tab)
  draw_bar(tab, 0)
  expect says_unsent(tab)
}

type Opening = reload | same_link | back | other_link

test "however a link is opened, the notice goes until the rings differ from that link" {
  set_time_limit(120s)
  tab = open_and_reply()
  match each(Opening.all) {
    :reload => tab.reload()
    :same_link => tab.visit(tab.address().replace("%3D", "="))
    :back => {
      tab.click("Go to my own")
      always(() => not says_unsent(tab), () => tab.back())
    }
    :other_link => tab.visit(address_of(rings_with_bar(-100)))
  }

  wait(400ms)
  expect tab.is_visible("Go to my own") and not says_unsent(tab)
  draw_bar(tab, 100)
  expect says_unsent(tab)
  tab.click("Undo")
  expect not says_unsent(tab)
}

test "the notice appears inside a status that a screen reader is already watching" {
  tab = open_still(rings_with_bar(0))
  statuses = tab.count(role(:status))
  draw_bar(tab, 100)
  expect tab.count(role(:status)) == statuses and tab.texts(role(:status)).has(unsent_notice)
}

test "in a window of any shape, the notice is in view, covers no control and moves nothing" {
  set_time_limit(600s)
  tab = open_and_reply()
  fixed = css(".stage, .timeline, .tools button, .guest button")
  for (width, height) in window_sizes + [(320, 256)] {
    tab.resize(width, height)
    tab.click("Undo")
    expect not says_unsent(tab)
    places = tab.bounding_boxes(fixed)
    tab.click("Redo")
    expect says_unsent(tab) and tab.bounding_boxes(fixed) == places

    notice = tab.bounding_box(css(".unsent p"))
    expect lies_within(notice, width, height) and not tab.overflows_horizontally(css(".unsent p"))
    way_home = tab.bounding_box("Go to my own")
    expect lies_within(way_home, width, height)
    expect not way_home.overlaps(tab.bounding_box(css(".timeline")))
    expect not tab.bounding_boxes(css("button, input, .pin, .hint"))
      .any(box => box.overlaps(notice))
  }
}

test "the toast for a copied link doesn't cover the notice" {
  tab = open_and_reply()
  (width, height) = each((320, 480), (844, 390))
  tab.resize(width, height)
  tab.click("Share")
  tab.click("Undo")
  expect not tab.bounding_box(css(".toast")).overlaps(tab.bounding_box(css(".unsent p")))
}

test "a line can begin on the notice" {
  tab = open_and_reply()
  tab.resize(320, 480)
  before = tab.address()
  notice = tab.bounding_box(css(".unsent p"))
  tab.point_at(css(".stage"), notice.x + notice.width - 10.0, notice.y + 10.0)
  tab.pointer_down()
  tab.point_at(css(".stage"), notice.x + notice.width - 10.0, notice.y - 30.0)
  tab.pointer_up()
  expect tab.address() != before
}

type RefusingCopier {}

RefusingCopier is Copier {
  fn write(self, _text: Str) -> Copier.write { :refused }
}

test "a link that the browser won't copy is shown whole" with Copier = RefusingCopier {} {
  tab = open_page(address: "/#rings={old_link}")
  tab.click("Share")
  field = "Copy this link to share your rings"
  expect tab.value(field).ends_with("/#rings={old_link}") and tab.is_focused(field)
  expect tab.copied() is none and tab.count(css(".toast")) == 0

  tab.click(field)
  tab.click("Done")
  expect tab.count(role(:dialog)) == 0
}

test "a link that's shown in the dialog counts as shared" with Copier = RefusingCopier {} {
  tab = open_still(rings_with_bar(0))
  draw_bar(tab, 100)
  expect says_unsent(tab)
  tab.click("Share")
  tab.click("Done")
  expect not says_unsent(tab)
  tab.click("Undo")
  expect says_unsent(tab)
}
