import test_tabs { BrowserTab, TabStorageArea, css, wait }
import ./packing { forged_spokes, old_link }
import ./screen { card, is_seen_within, order_of_play, shows_bar, shows_greeting }
import ./visitor { draw_bar, go_to_moment, open_page, open_with_hi, save_text, shared_bar }

with test_tabs

const damaged = "That link is damaged. Part of it may have been cut off."

fn gathers_bar(tab: BrowserTab, x: Int) -> Bool { is_seen_within(5, () => shows_bar(tab, x)) }

test "a drawing is still there after a reload, at its own moment" {
  tab = open_page()
  go_to_moment(tab, 90)
  draw_bar(tab, 50)
  tab.reload()
  expect gathers_bar(tab, 50) and tab.value("Moment in the cycle") == "90"
}

test "rings that were saved or sent earlier still open, with all six of their messages" {
  tab = open_page()
  if each(some(TabStorageArea.unsent), some(TabStorageArea.local), none) is some(area) {
    tab.store(area, "rings", save_text(old_link), is_heard: false)
    tab.reload()
  } else {
    tab.visit("/#rings={old_link}")
  }

  tips =
    List.filled_by(tab.count(css(".show")), place => tab.attribute(card(place + 1), "data-tip"))
  expect tips == [1, 18, 41, 42, 91, 127].map(moment => some("Gathers at moment {moment}"))
  go_to_moment(tab, 41)
  expect shows_bar(tab, -60) and shows_bar(tab, 0) and tab.is_visible("Show “HI ♥”")
}

test "rings that an earlier version saved can be added to, and stay erased" {
  tab = open_page()
  tab.store(:local, "rings", save_text(forged_spokes([(3, :ice)])), is_heard: false)
  tab.reload()
  go_to_moment(tab, 60)
  draw_bar(tab, 100)
  tab.reload()
  expect tab.is_visible("Show the ice blue drawing") and tab.is_visible("Show the gold drawing")

  tab.click("Erase everything")
  tab.reload()
  expect tab.is_visible("Show “HELLO, EARTH”")
}

test "rings that an earlier version saved can be erased as the first change, and brought back" {
  tab = open_page()
  tab.store(:local, "rings", save_text(forged_spokes([(3, :ice)])), is_heard: false)
  tab.reload()
  tab.click("Erase everything")
  expect tab.count(css(".pin")) == 0
  is_undone = each(true, false)
  if is_undone { tab.click("Undo") }
  tab.reload()
  expect tab.is_visible("Show the ice blue drawing") == is_undone
}

// The first is what a later version of the format might hold.
test "saved rings that can't be read are reported, and aren't lost to the next line" {
  set_time_limit(120s)
  saved = each(save_text("Aw{old_link[2..]}"), save_text(old_link[..100]), "not JSON")
  area = each(TabStorageArea.unsent, TabStorageArea.local)
  tab = open_page()
  tab.store(area, "rings", saved, is_heard: false)
  tab.reload()
  was_reported = tab.is_visible("Your saved rings couldn’t be read, so they’ve been set aside.")
  draw_bar(tab, 0)
  expect tab.stored_keys(area).any(key => tab.stored(area, key) == saved)
  expect was_reported

  tab.reload()
  expect tab.is_visible("Show the gold drawing") and tab.count(css(".toast")) == 0
}

test "two tabs keep each other's messages" {
  set_time_limit(120s)
  (first, second) = (open_page(), open_page())
  go_to_moment(first, 10)
  draw_bar(first, -100)
  go_to_moment(second, 60)
  draw_bar(second, 100)
  wait(400ms)
  expect first.count(css(".pin")) == 2 and second.count(css(".pin")) == 2
}

test "a reply to a link stays in the link, and leaves the visitor's own rings alone" {
  set_time_limit(120s)
  address = shared_bar(-100)
  tab = open_page()
  draw_bar(tab, 100)
  tab.visit(address)
  expect gathers_bar(tab, -100) and not shows_bar(tab, 100)

  draw_bar(tab, 0)
  tab.reload()
  expect gathers_bar(tab, 0) and shows_bar(tab, -100)

  tab.click("Go to my own")
  expect gathers_bar(tab, 100) and not shows_bar(tab, 0) and tab.count(css(".pin")) == 1
  expect not tab.is_visible("Go to my own")
}

test "a shared link holds every message" {
  tab = open_page(address: "/#rings={old_link}")
  tab.click("Share")
  expect tab.copied()?.ends_with("/#rings={old_link}") == true
}

test "a link that was cut short says so" {
  address = shared_bar(0)
  tab = open_page(address: address[..address.size - 4])
  expect tab.is_visible(damaged)
  expect is_seen_within(5, () => shows_greeting(tab)) and not tab.is_visible("Go to my own")
}

test "a damaged link leaves the rings and Undo as they were, and Back doesn't return to it" {
  tab = open_with_hi()
  tab.visit("/#rings={old_link[..old_link.size - 4]}")
  expect tab.is_visible(damaged) and not tab.address().contains("rings")
  expect order_of_play(tab) == "“HI” 1" and tab.is_enabled("Undo")
  tab.click(css(".toast button"))
  wait(1s)
  tab.back()
  expect order_of_play(tab) == "“HI” 1" and not tab.is_visible(damaged)
}

test "a forged link is refused, and leaves the visitor's own rings alone" {
  tab = open_page()
  draw_bar(tab, 100)
  tab.visit("/#rings={forged_spokes(each([(3, :ice), (60, :ice)], [(3, :ice), (3, :rose)]))}")
  expect tab.is_visible(damaged)
  expect gathers_bar(tab, 100) and tab.count(css(".pin")) == 1
}

test "with the storage full, drawing still works" {
  tab = open_page()
  tab.set_storage_full(true)
  draw_bar(tab, -100)
  draw_bar(tab, 100)
  expect shows_bar(tab, -100) and shows_bar(tab, 100)
}

test "with the storage full, a drawing outlasts a look at a link" {
  tab = open_page()
  tab.set_storage_full(true)
  draw_bar(tab, 100)
  expect tab.is_visible("Your changes couldn't be saved on this device.")
  tab.visit("/#rings={old_link}")
  tab.click("Go to my own")
  expect gathers_bar(tab, 100)
}

test "a link with nothing left in it still opens the page" {
  tab = open_page(address: "/#rings=")
  expect tab.is_visible("Show “HELLO, EARTH”") and not tab.is_visible("Go to my own")
}
