// The rings that are on show, and each way to change them.
import widgets/toasts
import ./clock
import ./history
import ./ink { Line }
import ./interruptions { Interruption, interrupt }
import ./keeping
import ./orbit { Moment }
import ./rings { Refusal, Rings, Tint }
import ./samples { samples }
import ./scatter
import ./seals

pub var rings = Rings()

// The samples make way as soon as the visitor writes something.
pub var shows_samples = false

pub live stops = @rings.moments()
pub live playlist = @rings.in_order_of_play()
pub live survey = scatter.survey(@rings)
pub live has_writing = not (@shows_samples or @stops.is_empty())
pub live has_suggestion = @has_writing and not @rings.is_full()

// Starts afresh with a save's rings or a link's, which were read from `packed`.
pub fn open(found: Rings, packed: Str, cause: Interruption) {
  @rings = found
  seals.begin_with(if keeping.is_guest { found.messages.size } else { 0 })
  history.begin_with(packed)

  // A line that this finishes may be all that the rings hold, and then there's no greeting.
  interrupt(cause)
  @shows_samples = @rings.messages.is_empty()
  if @shows_samples { @rings = samples() }
  clock.begin_with(@stops[0])
}

pub fn dismiss_samples() {
  if @shows_samples { @rings = Rings() }
  @shows_samples = false
}

// For Undo and Redo.
pub fn restore(take restored: Rings) { @rings = restored }

// All that a control or a key can ask of the rings or their clock.
pub type Request =
  | go_to(Moment)
  | play_or_pause
  | start_message
  | write_words(lines: List<Line>, caption: Text)
  | erase(Moment)
  | clear
  | move(from: Moment, to: Moment)
  | play_as_written
  | recolor(moment: Moment, tint: Tint)
  | undo
  | redo

// A line that's being drawn is finished first, so that it's kept at the moment when it was begun,
// as a step of its own. If the rings refuse, this tells the visitor why, and returns false.
pub fn perform(request: Request) -> ignorable Bool {
  interrupt(:request)
  carry_out(request) catch refusal {
    refuse(refusal)
    return false
  }

  true
}

fn carry_out(request: Request) {
  match request {
    :go_to(moment) => clock.go_to(moment)
    :play_or_pause => clock.play_or_pause()
    :start_message => start_message()
    :write_words(lines, caption) => write_words(lines, caption)
    :erase(moment) => erase(moment)
    :clear => clear()
    :move(from, to) => move(from, to)
    :play_as_written => play_as_written()
    :recolor(moment, tint) => recolor(moment, tint)
    :undo => history.undo()
    :redo => history.redo()
  }
}

pub fn refuse(refusal: Refusal) { toasts.show(explain(refusal), kind: :warning) }

table explain(refusal: Refusal) -> Str {
  :too_many_messages => "The rings hold six messages. Erase one to make room."
  :out_of_dust       => "This message has used all of its dust. Start a new one to write more."
  :off_the_rings     => "Ink only stays on the rings."
}

// Stops the rings at the suggested moment, ready for the pen.
fn start_message() {
  dismiss_samples()
  if @rings.is_full() { fail Refusal.too_many_messages }
  clock.go_to(@survey.suggested)
}

// Typed words are a message of their own. They go where the rings are paused, if that's free, and
// otherwise at the suggested moment.
fn write_words(lines: [Line], caption: Str) {
  dismiss_samples()
  is_paused_and_free = not clock.is_playing and not @rings.is_taken(clock.moment)
  moment = if is_paused_and_free { clock.moment } else { @survey.suggested }
  @rings.write(moment, lines, caption: caption)
  history.commit()
  clock.go_to(moment)
}

// For the pen, as it finishes a line.
pub fn write_line(line: Line) {
  @rings.write(clock.moment, [line]) catch refusal { return refuse(refusal) }
  history.commit()
}

fn erase(moment: Moment) {
  if @rings.place_at(moment) is some(place) { seals.forget(place) }
  @rings.erase(moment)
  history.commit()
}

fn clear() {
  seals.forget_all()
  @rings = Rings()
  history.commit()
}

// Moves a message to another moment, or trades it with the one that's there.
fn move(from: Moment, to: Moment) {
  if @shows_samples or not @rings.is_taken(from) { return }
  if to != from {
    @rings.move(from, to)
    history.commit(followed: @rings.place_at(to))
  }

  clock.jump_to(to)
}

fn play_as_written() {
  if @rings.plays_as_written() { return }
  @rings.play_as_written()
  history.commit(followed: 0)
  clock.jump_to(@rings.messages[0].moment)
}

// Gives a tint to the message at a moment, which trades with any other that has it.
fn recolor(moment: Moment, tint: Tint) {
  former = @rings.message_at(moment)?.tint else return
  if @shows_samples or tint == former { return }
  @rings.recolor(moment, tint)
  history.commit(followed: @rings.place_at(moment))
}
