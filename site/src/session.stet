// The page's state, and everything that a visitor can do to it.
import extra/undo { History }
import widgets/toasts
import ./ink { Line, Point }
import ./keeping
import ./lettering { lines_for, tidy }
import ./orbit { Moment }
import ./packing { pack, unpack }
import ./player { Player }
import ./rings { Message, Refusal, Rings }
import ./samples { samples }
import ./scatter

// A pointer that's down. Until it has `landed` on the rings, its line is just its latest point.
pub data Stroke { pointer: Int, line: Line, has_landed: Bool = false }

pub var rings = Rings()
pub var player = Player.held_at(0)
pub var stroke: Stroke? = none

// The samples make way as soon as the visitor writes something.
pub var shows_samples = false

// The text that the rings were last read from or kept as.
var packed: Text? = none

// Its steps are packed too, which makes them far smaller than the grains would.
var history = History<Text>.new(max_steps: 200)

pub live moment = @player.moment()
pub live is_playing = @player.is_playing()
pub live stops = @rings.moments()
pub live survey = scatter.survey(@rings)
pub live can_undo = @history.can_undo()
pub live can_redo = @history.can_redo()
pub live has_writing = not (@shows_samples or @stops.is_empty())
pub live has_suggestion = @has_writing and not @rings.is_full()

// The line that's still under the pen.
pub live wet_ink: Message? = if @stroke is some(stroke) and stroke.has_landed {
  Message { moment: @moment, tint: @rings.tint_at(@moment), grains: stroke.line.grains() }
} else {
  none
}

// This runs as the page opens, when a link is followed, and when another tab saves.
task read_kept_rings {
  restart on keeping.kept

  if @packed == keeping.kept { return }
  found = unpack(keeping.kept)
  if found is none and keeping.is_guest {
    toasts.show("That link is damaged. Part of it may have been cut off.", kind: :error)
    keeping.drop_link()
    return
  }

  @packed = keeping.kept
  open(found else Rings())
}

fn open(found: Rings) {
  @stroke = none
  @history.clear()
  @shows_samples = found.messages.is_empty()
  @rings = if @shows_samples { samples() } else { found }
  first = @rings.messages[0].moment
  @player = if prefers_stillness() { Player.held_at(first) } else { Player.approaching(first) }
}

fn keep_rings() {
  text = pack(@rings)
  @packed = text
  keeping.keep(text)
}

// Follows each change to the rings, and makes it one step for Undo.
fn commit() {
  @history.record(@packed else "")
  keep_rings()
}

pub fn undo() {
  finish_stroke()
  var text = pack(@rings)
  if @history.undo(edit text) { restore(text) }
}

pub fn redo() {
  finish_stroke()
  var text = pack(@rings)
  if @history.redo(edit text) { restore(text) }
}

// It goes to the message that changed, which would otherwise be dust among the others.
fn restore(text: Str) {
  restored = unpack(text) else Rings()
  changed = @rings.first_difference(restored)
  @rings = restored
  keep_rings()
  if changed is some(target) { go_to(target) }
}

pub fn erase(target: Moment) {
  finish_stroke()
  @rings.erase(target)
  commit()
}

pub fn clear() {
  finish_stroke()
  @rings = Rings()
  commit()
}

fn prefers_stillness() -> Bool { Window.matches_media("(prefers-reduced-motion: reduce)") }

pub fn pass_time(ms: Size) { @player.advance(ms, @stops) }

pub fn go_to(target: Moment) {
  finish_stroke()
  if prefers_stillness() { @player = Player.held_at(target) } else { @player.mode = :held(target) }
}

pub fn play_or_pause() {
  finish_stroke()
  if @is_playing { go_to(@moment) } else { @player.mode = :running }
}

fn dismiss_samples() {
  if @shows_samples { @rings = Rings() }
  @shows_samples = false
}

// Stops the rings at the suggested moment, ready for the pen.
pub fn start_message() {
  finish_stroke()
  dismiss_samples()
  if @rings.is_full() { return refuse(:too_many_messages) }
  go_to(@survey.suggested)
}

// Typed words are a message of their own. They go where the rings are paused, if that's free, and
// otherwise at the suggested moment. It returns false if the rings have no room for them.
pub fn write_words(typed: Str) -> Bool {
  lines = lines_for(typed)
  finish_stroke()
  dismiss_samples()
  target = if @is_playing or @rings.is_taken(@moment) { @survey.suggested } else { @moment }
  @rings.write(target, lines, caption: tidy(typed)) catch refusal {
    refuse(refusal)
    return false
  }

  commit()
  go_to(target)
  true
}

table explain(refusal: Refusal) -> Str {
  :too_many_messages => "The rings hold six messages. Erase one to make room."
  :out_of_dust       => "This message has used all of its dust. Start a new one to write more."
  :off_the_rings     => "Ink only stays on the rings."
}

fn refuse(refusal: Refusal) { toasts.show(explain(refusal), kind: :warning) }

// A second finger is ignored, so that a resting palm doesn't spoil a line.
pub fn press_pen(pointer: Int, point: Point, is_on_rings: Bool) {
  if @stroke is some(stroke) and stroke.pointer != pointer { return }
  finish_stroke()
  @stroke = Stroke { pointer, line: Line { points: [point] } }
  move_pen(pointer, point, is_on_rings)
}

pub fn move_pen(pointer: Int, point: Point, is_on_rings: Bool) {
  current = @stroke else return
  if current.pointer != pointer { return }
  if not current.has_landed and not is_on_rings {
    @stroke = Stroke { pointer, line: Line { points: [point] } }
    return
  }

  dismiss_samples()
  line = current.line.extended_to(point)
  if @rings.refusal_of(@moment, line.dust()) is some(refusal) {
    finish_stroke()
    refuse(refusal)
    return
  }

  // The rings stop dead under the pen, so that ink stays where it's put.
  @player = Player.held_at(@moment)
  @stroke = Stroke { pointer, line, has_landed: true }
}

pub fn lift_pen(pointer: Int) {
  if @stroke?.pointer == pointer { finish_stroke() }
}

// Whatever interrupts a stroke calls this first, so what has been drawn is kept at its own moment.
fn finish_stroke() {
  finished = @stroke.take() else return
  if not finished.has_landed { return }
  @rings.write(@moment, [finished.line]) catch refusal { return refuse(refusal) }
  commit()
}
