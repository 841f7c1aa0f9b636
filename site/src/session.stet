// The rings that are on show, and each way to change them.
import widgets/toasts
import ./clock
import ./history
import ./ink { Line }
import ./keeping
import ./lettering { lines_for, tidy }
import ./orbit { Moment }
import ./pen
import ./rings { Refusal, Rings, Tint }
import ./samples { samples }
import ./scatter
import ./seals

pub var rings = Rings()

// The samples make way as soon as the visitor writes something.
pub var shows_samples = false

pub live stops = @rings.moments()
pub live playlist = @rings.in_order_of_play()
pub live survey = scatter.survey(@rings)
pub live has_writing = not (@shows_samples or @stops.is_empty())
pub live has_suggestion = @has_writing and not @rings.is_full()

// Starts afresh with a save's rings or a link's, which were read from `packed`.
pub fn open(found: Rings, packed: Str) {
  @rings = found
  seals.begin_with(if keeping.is_guest { found.messages.size } else { 0 })
  history.begin_with(packed)

  // If another tab has saved in the middle of a line, the line joins what it saved.
  pen.finish()
  @shows_samples = @rings.messages.is_empty()
  if @shows_samples { @rings = samples() }
  clock.begin_with(@stops[0])
}

pub fn dismiss_samples() {
  if @shows_samples { @rings = Rings() }
  @shows_samples = false
}

// Stops the rings at the suggested moment, ready for the pen.
pub fn start_message() {
  pen.finish()
  dismiss_samples()
  if @rings.is_full() { return refuse(:too_many_messages) }
  clock.go_to(@survey.suggested)
}

// Typed words are a message of their own. They go where the rings are paused, if that's free, and
// otherwise at the suggested moment. It returns false if the rings have no room for them.
pub fn write_words(typed: Str) -> Bool {
  lines = lines_for(typed)
  pen.finish()
  dismiss_samples()
  is_paused_and_free = not clock.is_playing and not @rings.is_taken(clock.moment)
  moment = if is_paused_and_free { clock.moment } else { @survey.suggested }
  was_written = write(moment, lines, caption: tidy(typed))
  if was_written { clock.go_to(moment) }
  was_written
}

// If the rings refuse the lines, this tells the visitor why, and returns false.
pub fn write(moment: Moment, lines: [Line], caption: Str = "") -> Bool {
  @rings.write(moment, lines, caption: caption) catch refusal {
    refuse(refusal)
    return false
  }

  history.commit()
  true
}

pub fn refuse(refusal: Refusal) { toasts.show(explain(refusal), kind: :warning) }

table explain(refusal: Refusal) -> Str {
  :too_many_messages => "The rings hold six messages. Erase one to make room."
  :out_of_dust       => "This message has used all of its dust. Start a new one to write more."
  :off_the_rings     => "Ink only stays on the rings."
}

pub fn erase(moment: Moment) {
  pen.finish()
  if @rings.place_at(moment) is some(place) { seals.forget(place) }
  @rings.erase(moment)
  history.commit()
}

pub fn clear() {
  pen.finish()
  seals.forget_all()
  @rings = Rings()
  history.commit()
}

// Moves a message to another moment, or trades it with the one that's there.
pub fn move(from: Moment, to: Moment) {
  pen.finish()
  if @shows_samples or not @rings.is_taken(from) { return }
  if to != from {
    @rings.move(from, to)
    history.commit(followed: @rings.place_at(to))
  }

  clock.jump_to(to)
}

pub fn play_as_written() {
  pen.finish()
  if @rings.plays_as_written() { return }
  @rings.play_as_written()
  history.commit(followed: 0)
  clock.jump_to(@rings.messages[0].moment)
}

// Gives a tint to the message at a moment, which trades with any other that has it.
pub fn recolor(moment: Moment, tint: Tint) {
  pen.finish()
  former = @rings.message_at(moment)?.tint else return
  if @shows_samples or tint == former { return }
  @rings.recolor(moment, tint)
  history.commit(followed: @rings.place_at(moment))
}

pub fn undo() {
  pen.finish()
  history.undo()
}

pub fn redo() {
  pen.finish()
  history.redo()
}

// For Undo and Redo.
pub fn restore(take restored: Rings) { @rings = restored }
