import test_tabs { css }
import ./packing { forged_spokes, old_link }
import ./rings { rings_with_spokes }
import ./screen { is_seen_within, shows_bar }
import ./visitor { draw_bar, go_to_moment, open_page, open_still, save_text, shared_bar }

with test_tabs

const written_to_you = "Somebody has written to you in the rings. Watch the dust gather."

test "the shelf doesn't give away a link's message before it has gathered" {
  tab = open_page(address: shared_bar(0))
  expect tab.is_visible(written_to_you)
  expect tab.texts(css(".show")) == ["?"] and tab.is_visible("Show the hidden gold message")
  expect is_seen_within(5, () => tab.is_visible("Show the gold drawing"))
  expect shows_bar(tab, 0) and tab.count(css(".show path")) == 1
}

test "a visitor who has tried their own link goes back to rings that aren't hidden" {
  tab = open_page()
  tab.store(:unsent, "rings", save_text(old_link), is_heard: false)
  tab.visit("/#rings={old_link}")
  tab.reload()
  expect tab.is_visible(written_to_you)
  tab.click("Go to my own")
  expect tab.count(css(".show path")) == 6 and not tab.is_visible(written_to_you)
}

test "nobody is told to watch for a link's message that they've erased" {
  tab = open_page(address: "/#rings={forged_spokes([(3, :ice), (60, :rose)])}")
  expect tab.is_visible(written_to_you)
  tab.click("Show the hidden rose message")
  tab.click(each("Erase the hidden rose message", "Erase everything"))
  go_to_moment(tab, 4)
  draw_bar(tab, 100)
  tab.click("Play")
  expect not tab.is_visible(written_to_you)
}

test "a hidden card is still hidden when its erasure is undone, and a shown one is still shown" {
  tab = open_still(rings_with_spokes([20, 60, 100]))
  tab.click("Erase everything")
  tab.click("Undo")
  expect tab.texts(css(".show")) == ["", "?", "?"]
  tab.click("Show the hidden rose message")
  tab.click("Redo")
  tab.click("Undo")
  expect tab.texts(css(".show")) == ["", "?", ""]
}

test "a reply that takes a hidden message's tint and moment doesn't give it away" {
  tab = open_still(rings_with_spokes([20, 60]))
  tab.click("Erase everything")
  for moment in [5, 61] {
    tab.type("Moment in the cycle", "{moment}")
    draw_bar(tab, 100)
  }

  expect tab.is_visible("Show the ice blue drawing")
  for _ in 0..3 { tab.click("Undo") }
  expect tab.is_visible("Show the hidden ice blue message")
  for _ in 0..3 { tab.click("Redo") }
  expect tab.is_visible("Show the ice blue drawing")
}
