import random
import test_tabs { BrowserTab, css }
import ./lettering { lines_for }
import ./packing { pack }
import ./rings { rings_with_spokes }
import ./scatter { plain_scatter }
import ./screen { card, moments_under, says_unsent, shows_tints }
import ./visitor {
  bar, choose_color, drag_pin, draw_bar, has_saved, move_by_field, open_page, open_still, put_save,
  rings_with_bar, submit_words, type_words,
}

with test_tabs

// A whole copy of the rings, for one step of Undo. If the step was a move or a color, `followed` is
// the place in the order of writing of the message that it stopped at.
data Snapshot { rings: Rings, followed: Int? }

// What a visitor expects of the page.
// `link` is the one that was last opened or shared, and is none on the visitor's own rings.
data Model {
  rings: Rings,
  now: Moment,
  past: List<Snapshot> = [],
  future: List<Snapshot> = [],
  link: Text? = none,
}

fn Model.is_unsent(self) -> Bool {
  @link is some(link) and not @rings.messages.is_empty() and link != pack(@rings)
}

fn Model.change_to(edit self, take changed: Rings, followed: Int? = none) {
  @past.push(Snapshot { rings: replace(edit @rings, changed), followed })
  @future.clear()
}

fn Model.moments_as_written(self) -> List<Moment> { @rings.messages.map(message => message.moment) }

// Writes each message afresh at its new moment, and stops at one of them.
fn Model.arrange(edit self, moments: [Moment], followed: Int) {
  var changed = Rings()
  for place, it in @rings.messages {
    changed.write(moments[place], it.lines, caption: it.caption, tint: it.tint) catch _ {
      panic("it fitted before")
    }
  }

  if changed != @rings { @change_to(changed, followed: followed) }
  @now = moments[followed]
}

fn Model.move(edit self, from: Moment, to: Moment) {
  var moments = @moments_as_written()
  place = moments.find(from) else panic("there's a message there")
  if moments.find(to) is some(other) { moments[other] = from }
  moments[place] = to
  @arrange(moments, place)
}

// Writes each message afresh, with the paused one in a new color, which no other may keep.
fn Model.recolor(edit self, tint: Tint) {
  place = @moments_as_written().find(@now) else panic("there's a message there")
  var tints = @rings.messages.map(message => message.tint), changed = Rings()
  if tints.find(tint) is some(other) { tints.swap(place, other) } else { tints[place] = tint }
  for at, it in @rings.messages {
    changed.write(it.moment, it.lines, caption: it.caption, tint: tints[at]) catch _ {
      panic("it fitted before")
    }
  }

  if changed != @rings { @change_to(changed, followed: place) }
}

// Any of the messages' moments, if there are some.
fn Model.pick(self, choice: Size) -> Moment? {
  @moments_as_written().get(choice % max(@rings.messages.size, 1))
}

fn Model.write(edit self, moment: Moment, lines: [Line], caption: Str) {
  var changed = @rings
  changed.write(moment, lines, caption: caption) catch _ { return }
  @change_to(changed)
  @now = moment
}

fn Model.return_to(edit self, other: Snapshot) {
  for moment in reverse 0..127 {
    if @rings.message_at(moment) != other.rings.message_at(moment) { @now = moment }
  }

  @rings = other.rings
  if other.followed is some(place) { @now = @rings.messages[place].moment }
}

fn Model.most_scattered(self) -> Moment {
  List<Moment>
      .filled_by(127, moment => moment)
      .filter(moment => not @rings.is_taken(moment))
      .min_by(moment => -plain_scatter(@rings, moment))
    else panic("some are free")
}

type Step =
  | go_to(Moment)
  | draw(Int)
  | type_words(Text)
  | start
  | erase(Int)
  | clear
  | undo
  | redo
  | reload
  | share
  | drag(choice: Size, to: Moment)
  | enter(choice: Size, to: Moment)
  | trade(choice: Size, way: Int)
  | play_as_written
  | recolor(Tint)

// Writing is the likeliest, so that the rings fill up.
fn any_step(edit rng: random.Rng) -> Step {
  match rng.below(20) {
    0..=2 => :go_to([0, 1, 60, 126][rng.below(4)])
    3..=6 => :draw(50 * rng.below(5) - 100)
    7..=10 => :type_words(["I", "7", "HI"][rng.below(3)])
    11 => :start
    12 | 13 => :erase(rng.below(6))
    14..=16 => :undo
    17 | 18 => :redo
    else => if rng.below(2) == 0 { :clear } else { :reload }
  }
}

fn any_move(edit rng: random.Rng) -> Step {
  (choice, to) = (rng.below(6), [0, 1, 60, 126][rng.below(4)])
  match rng.below(4) {
    0 => :drag(choice, to)
    1 => :enter(choice, to)
    2 => :trade(choice, 2 * rng.below(2) - 1)
    else => :play_as_written
  }
}

fn take_step(tab: BrowserTab, edit model: Model, step: Step) {
  match step {
    :go_to(moment) => {
      tab.type("Moment in the cycle", "{moment + 1}")
      model.now = moment
    }
    :draw(x) => {
      draw_bar(tab, x)
      model.write(model.now, [bar(x)], "")
    }
    :type_words(words) => {
      submit_words(tab, words)
      moment = if model.rings.is_taken(model.now) { model.most_scattered() } else { model.now }
      model.write(moment, lines_for(words), words)
    }
    :start => {
      tab.click("New message")
      if model.rings.messages.size < 6 { model.now = model.most_scattered() }
    }
    :erase(place) => if model.rings.moments().get(place) is some(moment) {
      tab.press_in(card(place + 1), "enter")
      tab.press_in(css(".erase"), "enter")
      model.now = moment
      var changed = model.rings
      changed.erase(moment)
      model.change_to(changed)
    }
    :clear => if not model.rings.messages.is_empty() {
      tab.click("Erase everything")
      model.change_to(Rings())
    }
    :undo => if model.past.pop() is some(earlier) {
      tab.click("Undo")
      model.future.push(Snapshot { ..earlier, rings: model.rings })
      model.return_to(earlier)
    }
    :redo => if model.future.pop() is some(later) {
      tab.click("Redo")
      model.past.push(Snapshot { ..later, rings: model.rings })
      model.return_to(later)
    }
    :share => if not model.rings.messages.is_empty() {
      tab.click("Share")
      model.link = model.link.map(_ => pack(model.rings))
    }
    :drag(choice, to) => if model.pick(choice) is some(from) {
      drag_pin(tab, from + 1, to + 1)
      model.move(from, to)
    }
    :enter(choice, to) => if model.pick(choice) is some(from) {
      take_step(tab, edit model, :go_to(from))
      move_by_field(tab, "{to + 1}")
      model.move(from, to)
    }
    :trade(choice, way) => if model.pick(choice) is some(from) {
      take_step(tab, edit model, :go_to(from))
      button = if way < 0 { "Earlier" } else { "Later" }
      beyond = model.moments_as_written().filter(moment => (moment - from) * way > 0)
      expect tab.is_disabled(button) == beyond.is_empty()
      to = beyond.min_by(moment => (moment - from).abs()) else return
      tab.click(button)
      model.move(from, to)
    }
    :play_as_written => {
      dealt = model.moments_as_written().sorted()
      expect tab.is_disabled("Play as written") == (dealt == model.moments_as_written())
      if dealt == model.moments_as_written() { return }
      tab.click("Play as written")
      model.arrange(dealt, 0)
    }
    :recolor(tint) => if model.rings.is_taken(model.now) {
      choose_color(tab, tint)
      model.recolor(tint)
    }

    // Empty rings would open with the greeting, which has tests of its own.
    :reload => if model.rings.moments().first() is some(first) {
      tab.reload()
      model = Model { rings: model.rings, now: first, link: model.link.map(_ => pack(model.rings)) }
    }
  }
}

test "after each step of a long visit, the page shows and saves what a plain model has" {
  set_time_limit(180s)
  tab = open_page(is_still: true)
  var model = Model { rings: Rings(), now: 0 }, rng = random.new(each(1, 2)), most_held = 0
  for step in [Step.go_to(60), :draw(0)] + List.filled_by(50, _ => any_step(edit rng)) {
    take_step(tab, edit model, step)
    expect tab.value("Moment in the cycle") == "{model.now + 1}"
    if step is :go_to(_) { continue }

    expect has_saved(tab, model.rings)
    expect tab.count(css(".shelf li")) == model.rings.messages.size
    expect tab.is_disabled("Undo") == model.past.is_empty()
    expect tab.is_disabled("Redo") == model.future.is_empty()
    expect not says_unsent(tab)
    most_held = max(most_held, model.rings.messages.size)
  }

  expect most_held == 6
}

test "after each step of a long visit to a link, the notice is true and nothing is saved" {
  set_time_limit(180s)
  sent = rings_with_bar(0)
  tab = open_still(sent)
  own = rings_with_bar(100)
  put_save(tab, own)
  var model = Model { rings: sent, now: 5, link: pack(sent) }, rng = random.new(each(1, 2))
  var notice_changes = 0
  for _ in 0..50 {
    was_unsent = model.is_unsent()
    take_step(tab, edit model, if rng.below(5) == 0 { :share } else { any_step(edit rng) })
    expect says_unsent(tab) == model.is_unsent() and tab.address().ends_with(pack(model.rings))
    expect has_saved(tab, own) and tab.stored(:local, "rings") is none
    if was_unsent != model.is_unsent() { notice_changes += 1 }
  }

  expect notice_changes >= 10
  tab.press_in("Go to my own", "enter")
  expect has_saved(tab, own) and tab.count(css(".pin")) == 1
}

test "after each step of a long visit of arranging, the page has what a plain model has" {
  set_time_limit(300s)
  (is_link, start) = (each(false, true), rings_with_spokes([90, 0, 40]))
  own = start
  tab = open_still(start)
  put_save(tab, own)
  if not is_link { tab.click("Go to my own") }
  var model = Model { rings: start, now: 0, link: if is_link { pack(start) } else { none } }
  var rng = random.new(if is_link { 3 } else { 4 }), moves = 0
  for _ in 0..70 {
    (is_move, steps_before) = (rng.below(2) == 0, model.past.size)
    take_step(tab, edit model, if is_move { any_move(edit rng) } else { any_step(edit rng) })
    if is_move { moves += model.past.size - steps_before }

    expect tab.value("Moment in the cycle") == "{model.now + 1}"
    expect tab.is_disabled("Undo") == model.past.is_empty()
    expect tab.is_disabled("Redo") == model.future.is_empty()
    expect says_unsent(tab) == model.is_unsent()
    expect tab.address().ends_with(pack(model.rings)) == is_link
    expect has_saved(tab, if is_link { own } else { model.rings })
    if not model.rings.messages.is_empty() {
      expect moments_under(tab, ".pin") == model.moments_as_written().sorted().map(it => it + 1)
    }
  }

  expect moves >= 15
}

// It seldom leaves the paused message, so that a link's others stay hidden for a long time.
fn any_step_with_colors(edit rng: random.Rng, model: Model) -> Step {
  paused =
    model.moments_as_written().find(model.now) else return :go_to(model.pick(rng.below(6)) else 0)
  match rng.below(20) {
    0..=7 => :recolor(Tint.all[rng.below(6)])
    8..=12 => :undo
    13..=15 => :redo
    16 => :trade(paused, 2 * rng.below(2) - 1)
    17 => :erase(model.rings.moments().count(moment => moment < model.now))
    18 => :type_words("I")
    else => :go_to(model.pick(rng.below(6)) else 0)
  }
}

test "after each step of a long visit of recoloring, the colors and hidden cards are a plain model's" {
  set_time_limit(300s)

  // The model knows a hidden message by its words.
  var start = Rings(), unseen: List<Text> = ["A", "B", "C", "D", "E"]
  for place, words in unseen {
    start.write([90, 0, 40, 126, 20][place], [bar(0)], caption: words)
  }

  (is_link, own) = (each(false, true), start)
  tab = open_still(start)
  put_save(tab, own)
  if not is_link {
    tab.click("Go to my own")
    unseen.clear()
  }

  var model = Model { rings: start, now: 0, link: if is_link { pack(start) } else { none } }
  var rng = random.new(if is_link { 5 } else { 6 }), recolorings = 0
  for _ in 0..70 {
    (step, steps_before) = (any_step_with_colors(edit rng, model), model.past.size)
    unseen.retain(words => words != model.rings.message_at(model.now)?.caption)
    take_step(tab, edit model, step)
    unseen.retain(words => words != model.rings.message_at(model.now)?.caption)
    if step is :recolor(_) { recolorings += model.past.size - steps_before }

    in_order = model.rings.in_order_of_play()
    expect shows_tints(tab, in_order.map(message => message.tint))
    expect tab.texts(css(".show")).map(shown => shown == "?")
      == in_order.map(it => unseen.has(it.caption))
    expect tab.value("Moment in the cycle") == "{model.now + 1}"
    expect tab.is_disabled("Undo") == model.past.is_empty()
    expect tab.is_disabled("Redo") == model.future.is_empty()
    expect says_unsent(tab) == model.is_unsent()
    expect tab.address().ends_with(pack(model.rings)) == is_link
    expect has_saved(tab, if is_link { own } else { model.rings })
  }

  expect recolorings >= 15 and unseen.is_empty() != is_link
}
