// Where the columns differ. What ends each thing is tested beside the thing itself.
import test_tabs { BrowserTab, css, role }
import ./screen { lines_on_card, order_of_play }
import ./visitor {
  address_of, carry_pin, color_button, moment_field, open_still, point_to, put_save, rings_with_bar,
}

with test_tabs

type Distraction = same_link | other_tab_saves

// Neither changes anything in view on a link's rings, though each abandons a drag.
fn distract(tab: BrowserTab, distraction: Distraction) {
  match distraction {
    :same_link => tab.visit(address_of(rings_with_bar(0)))
    :other_tab_saves => put_save(tab, rings_with_bar(100))
  }
}

test "a line goes on if nothing in view changes" {
  tab = open_still(rings_with_bar(0))
  point_to(tab, 100, 220)
  tab.pointer_down()
  distract(tab, each(Distraction.all))
  point_to(tab, 100, 340)
  tab.pointer_up()
  expect lines_on_card(tab)[1] == "100 220h0L100 340"
}

test "a typed moment and the menu of colors wait while another tab saves behind a link" {
  tab = open_still(rings_with_bar(0))
  if each(true, false) {
    tab.type(moment_field, "100")
    distract(tab, :other_tab_saves)
    expect tab.value(moment_field) == "100"
  } else {
    tab.click(color_button)
    distract(tab, :other_tab_saves)
    expect tab.count(role(:menu)) == 1
  }
}

test "a drag goes on while the rings play, and is abandoned when the window loses the focus" {
  tab = open_still(rings_with_bar(0))
  carry_pin(tab, 6, 60)
  tab.press("p")
  expect tab.is_visible("Pause") and tab.texts(css(".aim")) == ["60"]
  tab.hide()
  tab.show()
  tab.pointer_up()
  expect order_of_play(tab) == "the gold drawing 6"
}
