// The rings that are on show, and each way to change them.
import extra/undo { History }
import widgets/toasts
import ./clock
import ./ink { Line }
import ./keeping
import ./lettering { lines_for, tidy }
import ./orbit { Moment }
import ./packing { pack, unpack }
import ./pen
import ./rings { Refusal, Rings, Tint }
import ./samples { samples }
import ./scatter

pub var rings = Rings()

// The samples make way as soon as the visitor writes something.
pub var shows_samples = false

// One of a link's messages. `tint` is the one that it has now, and `place_in_link` never changes.
pub data Seal { tint: Tint, place_in_link: Int }

// The messages in a link that haven't gathered yet. The shelf doesn't give them away.
pub var sealed: List<Seal> = []

// The places of those that have gathered since it was opened, which Undo and Redo don't hide again.
var unsealed: List<Int> = []

// Only a message that's there, on rings that came by link, is ever hidden.
tested claim @sealed.all(seal => keeping.is_guest and @rings.has_tint(seal.tint))

// The text that the rings were last read from or kept as.
var packed: Text? = none

// Whether they were read from a link, which may hold the very same text as the visitor's own save.
var came_by_link = false

// The rings of the link that was last opened or shared in this tab.
pub var last_link: Rings? = none

// What Undo and Redo return to. It's packed too, and so far smaller than the grains. It has its own
// `sealed`, since a new message may take the tint of a hidden one that was erased.
data Version { packed: Text, sealed: List<Seal>, followed: Int? }

// If these rings came about by a move or a new tint, the message that it was for, by its place in
// the order of writing.
var followed: Int? = none

var history = History<Version>.new(max_steps: 200)

pub live stops = @rings.moments()
pub live playlist = @rings.in_order_of_play()
pub live survey = scatter.survey(@rings)
pub live can_undo = @history.can_undo()
pub live can_redo = @history.can_redo()
pub live has_writing = not (@shows_samples or @stops.is_empty())
pub live has_suggestion = @has_writing and not @rings.is_full()
pub live has_unsent_reply = @came_by_link and @has_writing and @last_link != @rings

// This runs as the page opens, when a link is followed, and when another tab saves.
task read_kept_rings {
  restart on keeping.kept, keeping.is_guest

  if @packed == keeping.kept and @came_by_link == keeping.is_guest { return }
  found = unpack(keeping.kept)
  if found is none and keeping.is_guest {
    toasts.show("That link is damaged. Part of it may have been cut off.", kind: :error)
    keeping.drop_link()
    return
  }

  if keeping.is_guest or @came_by_link { pen.abandon() }
  @packed = keeping.kept
  @came_by_link = keeping.is_guest
  open(found else panic("a save that won't unpack is never offered"))
}

task report_unreadable_save {
  run while keeping.has_unreadable_save and not keeping.is_guest

  toasts.show("Your saved rings couldn’t be read, so they’ve been set aside.", kind: :error)
}

fn open(found: Rings) {
  @history.clear()
  @followed = none
  @rings = found
  @last_link = if keeping.is_guest { found } else { none }
  @sealed = if keeping.is_guest { seals_for(found) } else { [] }
  @unsealed = []

  // If another tab has saved in the middle of a line, the line joins what it saved.
  pen.finish()
  @shows_samples = @rings.messages.is_empty()
  if @shows_samples { @rings = samples() }
  clock.begin_with(@stops[0])
}

fn seals_for(link: Rings) -> List<Seal> {
  List.filled_by(link.messages.size, place => Seal {
    tint: link.messages[place].tint,
    place_in_link: place,
  })
}

pub fn is_sealed(tint: Tint) -> Bool { @sealed.any(seal => seal.tint == tint) }

// Following the link that's already in the address gives nothing new to read, but still opens it.
task note_reopened_link {
  run while keeping.is_link_as_opened

  @last_link = @rings
}

pub fn note_shared(take shared: Rings) { @last_link = shared }

live gathered: Tint? = if clock.is_at_moment { @rings.message_at(clock.moment)?.tint } else { none }

task unseal {
  run while @sealed.any(seal => seal.tint == @gathered)
  restart on @gathered

  at = @sealed.find_where(seal => seal.tint == @gathered) else return
  @unsealed.push(@sealed.remove(at).place_in_link)
}

pub fn dismiss_samples() {
  if @shows_samples { @rings = Rings() }
  @shows_samples = false
}

// Stops the rings at the suggested moment, ready for the pen.
pub fn start_message() {
  pen.finish()
  dismiss_samples()
  if @rings.is_full() { return refuse(:too_many_messages) }
  clock.go_to(@survey.suggested)
}

// Typed words are a message of their own. They go where the rings are paused, if that's free, and
// otherwise at the suggested moment. It returns false if the rings have no room for them.
pub fn write_words(typed: Str) -> Bool {
  lines = lines_for(typed)
  pen.finish()
  dismiss_samples()
  is_paused_and_free = not clock.is_playing and not @rings.is_taken(clock.moment)
  moment = if is_paused_and_free { clock.moment } else { @survey.suggested }
  was_written = write(moment, lines, caption: tidy(typed))
  if was_written { clock.go_to(moment) }
  was_written
}

// If the rings refuse the lines, this tells the visitor why, and returns false.
pub fn write(moment: Moment, lines: [Line], caption: Str = "") -> Bool {
  @rings.write(moment, lines, caption: caption) catch refusal {
    refuse(refusal)
    return false
  }

  commit()
  true
}

pub fn refuse(refusal: Refusal) { toasts.show(explain(refusal), kind: :warning) }

table explain(refusal: Refusal) -> Str {
  :too_many_messages => "The rings hold six messages. Erase one to make room."
  :out_of_dust       => "This message has used all of its dust. Start a new one to write more."
  :off_the_rings     => "Ink only stays on the rings."
}

pub fn erase(moment: Moment) {
  pen.finish()
  @rings.erase(moment)
  commit()
}

pub fn clear() {
  pen.finish()
  @rings = Rings()
  commit()
}

// Moves a message to another moment, or trades it with the one that's there.
pub fn move(from: Moment, to: Moment) {
  pen.finish()
  if @shows_samples or not @rings.is_taken(from) { return }
  if to != from {
    @rings.move(from, to)
    commit(followed_at: to)
  }

  clock.jump_to(to)
}

pub fn play_as_written() {
  pen.finish()
  if @rings.plays_as_written() { return }
  @rings.play_as_written()
  first = @rings.messages[0]
  commit(followed_at: first.moment)
  clock.jump_to(first.moment)
}

// Gives a tint to the message at a moment, which trades with any other that has it.
pub fn recolor(moment: Moment, tint: Tint) {
  pen.finish()
  former = @rings.message_at(moment)?.tint else return
  if @shows_samples or tint == former { return }
  @rings.recolor(moment, tint)
  commit(followed_at: moment, traded: (former, tint))
}

// Follows each change to the rings, and makes it one step for Undo. If two tints were `traded`, the
// seals follow their messages, but only once the step has them as they were.
fn commit(followed_at: Moment? = none, traded: (Tint, Tint)? = none) {
  @history.record(kept_version())
  if traded is some((from, to)) {
    for edit seal in @sealed { seal.tint = seal.tint.after_trade(from, to) }
  }

  @followed = @rings.messages.find_where(message => message.moment == followed_at)
  keep_rings()
}

fn kept_version() -> Version {
  Version {
    packed: @packed else panic("the rings are read as the page opens"),
    sealed: @sealed,
    followed: @followed,
  }
}

fn keep_rings() {
  @sealed =
    @sealed.filter(seal => @rings.has_tint(seal.tint) and not @unsealed.has(seal.place_in_link))
  text = pack(@rings)
  @packed = text
  keeping.keep(text)
}

pub fn undo() {
  pen.finish()
  var version = kept_version()
  if @history.undo(edit version) { restore(version, @followed) }
}

pub fn redo() {
  pen.finish()
  var version = kept_version()
  if @history.redo(edit version) { restore(version, version.followed) }
}

// It goes to the message that changed, which would otherwise be dust among the others. After a move
// or a new tint that's the one at `place`, since the one that it traded with may still be hidden.
fn restore(version: Version, place: Int?) {
  restored = unpack(version.packed) else panic("each step was packed, or has been read before")
  changed = @rings.first_difference(restored)
  @rings = restored
  @sealed = version.sealed
  @followed = version.followed
  keep_rings()
  if place is some(at) {
    clock.jump_to(@rings.messages[at].moment)
  } else if changed is some(moment) {
    clock.go_to(moment)
  }
}
