import test_tabs { BrowserTab, css, role, wait }
import ./screen { has_ink, shows_bar }
import ./visitor { draw_bar, go_to_moment, open_page, submit_words, type_words }

with test_tabs

test "typed words appear in the rings, and the field is ready for more" {
  tab = open_page()
  type_words(tab, "i")
  expect shows_letter_i(tab) and tab.value("Words to write") == ""
  expect tab.is_visible("Play")
}

test "words that can't be written stay in the field, with the reason" {
  tab = open_page()
  for (words, reason) in [
    ("  ", "Type a word or two first."),
    ("a".repeat(29), "The rings have room for 28 letters."),
    ("café", "The rings can’t type “é”, but you can draw it."),
  ] {
    tab.type("Words to write", words)
    expect tab.count(role(:alert, reason)) == 0
    tab.click("Write")
    expect tab.texts(css(".words p")) == [reason] and tab.value("Words to write") == words
  }

  wait(6s)
  expect tab.count(css(".words p")) == 0 and tab.is_visible("Pause")
}

test "a new message scrambles the first" {
  tab = open_page()
  draw_bar(tab, -100)
  tab.click("New message")
  wait(3s)
  draw_bar(tab, 100)
  expect shows_bar(tab, 100) and not shows_bar(tab, -100)
}

test "words that are typed while the rings play go to the suggested moment" {
  tab = open_page()
  go_to_moment(tab, 30)
  draw_bar(tab, 0)
  suggestion = tab.texts(css(".best"))
  tab.click("Play")
  wait(4s)
  expect tab.value("Moment in the cycle") != "30"
  submit_words(tab, "hi")
  expect suggestion == ["✦ Most scattered at {tab.value("Moment in the cycle")}"]
}

fn shows_letter_i(tab: BrowserTab) -> Bool {
  [245.0, 290.0, 335.0].all(y => has_ink(tab, 0.0, y) and not has_ink(tab, 30.0, y))
}
