// Long visits, in which the page has to have what a plain model has after each step.
import random
import test_tabs { BrowserTab, css }
import ./model { Model }
import ./packing { pack }
import ./rings { rings_with_spokes }
import ./screen { moments_under, says_unsent, shows_tints }
import ./steps { Step, any_move, any_step, any_step_with_colors, take_step }
import ./visitor { bar, has_saved, open_page, open_still, put_save, rings_with_bar }

with test_tabs

// On a link's rings, `own` is the visitor's own save, which nothing may change.
data Visit { tab: BrowserTab, model: Model, own: Rings? = none }

fn Visit.to_link(sent: Rings, own: Rings) -> Visit {
  tab = open_still(sent)
  put_save(tab, own)
  Visit { tab, model: Model { rings: sent, now: sent.moments()[0], link: pack(sent) }, own }
}

// The link and the visitor's own save hold the very same rings.
fn Visit.to(rings: Rings, is_link: Bool = false) -> Visit {
  visit = Visit.to_link(rings, rings)
  if is_link { return visit }
  visit.tab.click("Go to my own")
  Visit { tab: visit.tab, model: Model { ..visit.model, link: none } }
}

// Takes a step, and checks all that every visit checks. It returns whether Undo gained a step.
fn Visit.follow(edit self, step: Step) -> ignorable Bool {
  steps_before = @model.past.size
  take_step(@tab, edit @model, step)

  expect @tab.value("Moment in the cycle") == "{@model.now + 1}"
  expect @tab.count(css(".shelf li")) == @model.rings.messages.size
  expect @tab.is_disabled("Undo") == @model.past.is_empty()
  expect @tab.is_disabled("Redo") == @model.future.is_empty()
  expect says_unsent(@tab) == @model.is_unsent()
  expect @tab.address().ends_with(pack(@model.rings)) == (@own is not none)
  expect has_saved(@tab, @own else @model.rings) and @tab.stored(:local, "rings") is none
  @model.past.size > steps_before
}

test "a long visit to a new page fills the rings" {
  set_time_limit(300s)
  var visit = Visit { tab: open_page(is_still: true), model: Model { rings: Rings(), now: 0 } }

  // The model has no greeting, so the checks begin once a line has cleared that away.
  take_step(visit.tab, edit visit.model, :go_to(60))
  expect visit.tab.value("Moment in the cycle") == "61"
  visit.follow(:draw(0))

  var rng = random.new(each(1, 2)), most_held = 0
  for _ in 0..50 {
    visit.follow(any_step(edit rng))
    most_held = max(most_held, visit.model.rings.messages.size)
  }

  expect most_held == 6
}

test "in a long visit of replying and sharing, the notice comes and goes, and nothing is saved" {
  set_time_limit(300s)
  own = rings_with_bar(100)
  var visit = Visit.to_link(rings_with_bar(0), own), rng = random.new(each(1, 2))
  var notice_changes = 0
  for _ in 0..50 {
    was_unsent = visit.model.is_unsent()
    visit.follow(if rng.below(5) == 0 { :share } else { any_step(edit rng) })
    if was_unsent != visit.model.is_unsent() { notice_changes += 1 }
  }

  expect notice_changes >= 10
  visit.tab.press_in("Go to my own", "enter")
  expect has_saved(visit.tab, own) and visit.tab.count(css(".pin")) == 1
}

test "in a long visit of arranging, the pins follow their messages" {
  set_time_limit(300s)
  is_link = each(false, true)
  var visit = Visit.to(rings_with_spokes([90, 0, 40]), is_link: is_link)
  var rng = random.new(if is_link { 3 } else { 4 }), moves = 0
  for _ in 0..70 {
    is_move = rng.below(2) == 0
    has_changed = visit.follow(if is_move { any_move(edit rng) } else { any_step(edit rng) })
    if is_move and has_changed { moves += 1 }

    moments = visit.model.moments_as_written().sorted().map(it => it + 1)
    if not moments.is_empty() { expect moments_under(visit.tab, ".pin") == moments }
  }

  expect moves >= 15
}

test "in a long visit of recoloring, the colors and the hidden cards follow their messages" {
  set_time_limit(300s)

  // This knows a hidden message by its words.
  var start = Rings(), unseen: List<Text> = ["A", "B", "C", "D", "E"]
  for place, words in unseen {
    start.write([90, 0, 40, 126, 20][place], [bar(0)], caption: words)
  }

  is_link = each(false, true)
  if not is_link { unseen.clear() }
  var visit = Visit.to(start, is_link: is_link)
  var rng = random.new(if is_link { 5 } else { 6 }), recolorings = 0
  for _ in 0..70 {
    step = any_step_with_colors(edit rng, visit.model)
    unseen.retain(words => words != visit.model.gathered_words())
    has_changed = visit.follow(step)
    unseen.retain(words => words != visit.model.gathered_words())
    if step is :recolor(_) and has_changed { recolorings += 1 }

    in_order = visit.model.rings.in_order_of_play()
    expect shows_tints(visit.tab, in_order.map(message => message.tint))
    expect visit.tab.texts(css(".show")).map(shown => shown == "?")
      == in_order.map(it => unseen.has(it.caption))
  }

  expect recolorings >= 15 and unseen.is_empty() != is_link
}
