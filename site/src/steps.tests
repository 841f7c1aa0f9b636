// The steps of a long visit: how they're drawn at random, and taken on a page and in its model.
import random
import test_tabs { BrowserTab, css }
import ./lettering { lines_for }
import ./model { Model, Snapshot }
import ./orbit { Moment }
import ./packing { pack }
import ./rings { Rings, Tint }
import ./screen { card }
import ./visitor { bar, choose_color, drag_pin, draw_bar, move_by_field, submit_words }

pub type Step =
  | go_to(Moment)
  | draw(Int)
  | type_words(Text)
  | start
  | erase(Int)
  | clear
  | undo
  | redo
  | reload
  | share
  | drag(choice: Size, to: Moment)
  | enter(choice: Size, to: Moment)
  | trade(choice: Size, way: Int)
  | play_as_written
  | recolor(Tint)

// Writing is the likeliest, so that the rings fill up.
pub fn any_step(edit rng: random.Rng) -> Step {
  match rng.below(20) {
    0..=2 => :go_to([0, 1, 60, 126][rng.below(4)])
    3..=6 => :draw(50 * rng.below(5) - 100)
    7..=10 => :type_words(["I", "7", "HI"][rng.below(3)])
    11 => :start
    12 | 13 => :erase(rng.below(6))
    14..=16 => :undo
    17 | 18 => :redo
    else => if rng.below(2) == 0 { :clear } else { :reload }
  }
}

pub fn any_move(edit rng: random.Rng) -> Step {
  (choice, to) = (rng.below(6), [0, 1, 60, 126][rng.below(4)])
  match rng.below(4) {
    0 => :drag(choice, to)
    1 => :enter(choice, to)
    2 => :trade(choice, 2 * rng.below(2) - 1)
    else => :play_as_written
  }
}

// It seldom leaves the paused message, so that a link's others stay hidden for a long time.
pub fn any_step_with_colors(edit rng: random.Rng, model: Model) -> Step {
  paused =
    model.moments_as_written().find(model.now) else return :go_to(model.pick(rng.below(6)) else 0)
  match rng.below(20) {
    0..=7 => :recolor(Tint.all[rng.below(6)])
    8..=12 => :undo
    13..=15 => :redo
    16 => :trade(paused, 2 * rng.below(2) - 1)
    17 => :erase(model.rings.moments().count(moment => moment < model.now))
    18 => :type_words("I")
    else => :go_to(model.pick(rng.below(6)) else 0)
  }
}

pub fn take_step(tab: BrowserTab, edit model: Model, step: Step) {
  match step {
    :go_to(moment) => {
      tab.type("Moment in the cycle", "{moment + 1}")
      model.now = moment
    }
    :draw(x) => {
      draw_bar(tab, x)
      model.write(model.now, [bar(x)], "")
    }
    :type_words(words) => {
      submit_words(tab, words)
      moment = if model.rings.is_taken(model.now) { model.most_scattered() } else { model.now }
      model.write(moment, lines_for(words), words)
    }
    :start => {
      tab.click("New message")
      if model.rings.messages.size < 6 { model.now = model.most_scattered() }
    }
    :erase(place) => if model.rings.moments().get(place) is some(moment) {
      tab.press_in(card(place + 1), "enter")
      tab.press_in(css(".erase"), "enter")
      model.now = moment
      var changed = model.rings
      changed.erase(moment)
      model.change_to(changed)
    }
    :clear => if not model.rings.messages.is_empty() {
      tab.click("Erase everything")
      model.change_to(Rings())
    }
    :undo => if model.past.pop() is some(earlier) {
      tab.click("Undo")
      model.future.push(Snapshot { ..earlier, rings: model.rings })
      model.return_to(earlier)
    }
    :redo => if model.future.pop() is some(later) {
      tab.click("Redo")
      model.past.push(Snapshot { ..later, rings: model.rings })
      model.return_to(later)
    }
    :share => if not model.rings.messages.is_empty() {
      tab.click("Share")
      model.link = model.link.map(_ => pack(model.rings))
    }
    :drag(choice, to) => if model.pick(choice) is some(from) {
      drag_pin(tab, from + 1, to + 1)
      model.move(from, to)
    }
    :enter(choice, to) => if model.pick(choice) is some(from) {
      take_step(tab, edit model, :go_to(from))
      move_by_field(tab, "{to + 1}")
      model.move(from, to)
    }
    :trade(choice, way) => if model.pick(choice) is some(from) {
      take_step(tab, edit model, :go_to(from))
      button = if way < 0 { "Earlier" } else { "Later" }
      beyond = model.moments_as_written().filter(moment => (moment - from) * way > 0)
      expect tab.is_disabled(button) == beyond.is_empty()
      to = beyond.min_by(moment => (moment - from).abs()) else return
      tab.click(button)
      model.move(from, to)
    }
    :play_as_written => {
      dealt = model.moments_as_written().sorted()
      expect tab.is_disabled("Play as written") == (dealt == model.moments_as_written())
      if dealt == model.moments_as_written() { return }
      tab.click("Play as written")
      model.arrange(dealt, 0)
    }
    :recolor(tint) => if model.rings.is_taken(model.now) {
      choose_color(tab, tint)
      model.recolor(tint)
    }

    // Empty rings would open with the greeting, which has tests of its own.
    :reload => if model.rings.moments().first() is some(first) {
      tab.reload()
      model = Model { rings: model.rings, now: first, link: model.link.map(_ => pack(model.rings)) }
    }
  }
}
