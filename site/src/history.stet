// Undo and Redo. Every change to the rings is committed here, which also keeps it.
import extra/undo { History }
import ./clock
import ./keeping
import ./packing { pack, unpack }
import ./seals
import ./session

// The rings are packed, and so far smaller than their grains. If they came about by a move or a new
// tint, `followed` is the message that it was for, by its place in the order of writing.
data Version { packed: Text, link_places: List<Int>, followed: Int? = none }

var present = Version { packed: "", link_places: [] }
var steps = History<Version>.new(max_steps: 200)

pub live can_undo = @steps.can_undo()
pub live can_redo = @steps.can_redo()

// Starts afresh from rings that have just been opened.
pub fn begin_with(take packed: Text) {
  @steps.clear()
  @present = Version { packed, link_places: seals.link_places }
}

// Makes the change that the rings have just had into one step.
pub fn commit(followed: Int? = none) {
  @steps.record(@present)
  @present = Version { packed: pack(session.rings), link_places: seals.link_places, followed }
  keeping.keep(@present.packed)
}

pub fn undo() {
  followed = @present.followed
  if @steps.undo(edit @present) { show_present(followed) }
}

pub fn redo() {
  if @steps.redo(edit @present) { show_present(@present.followed) }
}

// It goes to the message that changed, which would otherwise be dust among the others. After a move
// or a new tint that's the `followed` one, since the one that it traded with may still be hidden.
fn show_present(followed: Int?) {
  restored = unpack(@present.packed) else panic("each step was packed, or has been read before")
  changed = session.rings.first_difference(restored)
  session.restore(restored)
  seals.restore(@present.link_places)
  keeping.keep(@present.packed)
  if followed is some(place) {
    clock.jump_to(session.rings.messages[place].moment)
  } else if changed is some(moment) {
    clock.go_to(moment)
  }
}
