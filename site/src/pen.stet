// The line that's being drawn. It joins the rings when it's finished.
import ./clock
import ./ink { Line, Point }
import ./rings { Message }
import ./session

// A pointer that's down. Until it has landed on the rings, its line is just its latest point.
data Stroke { pointer: Int, line: Line, has_landed: Bool = false }

var stroke: Stroke? = none

pub live is_down = @stroke is not none

pub live wet_ink: Message? = if @stroke is some(stroke) and stroke.has_landed {
  Message {
    moment: clock.moment,
    tint: session.rings.tint_at(clock.moment),
    grains: stroke.line.grains(),
  }
} else {
  none
}

// A second finger is ignored, so that it doesn't spoil the first one's line.
pub fn press(pointer: Int, point: Point, is_on_rings: Bool) {
  if @stroke is some(stroke) and stroke.pointer != pointer { return }
  finish()
  @stroke = Stroke { pointer, line: Line { points: [point] } }
  move(pointer, point, is_on_rings)
}

pub fn move(pointer: Int, point: Point, is_on_rings: Bool) {
  current = @stroke else return
  if current.pointer != pointer { return }
  if not current.has_landed and not is_on_rings {
    @stroke = Stroke { pointer, line: Line { points: [point] } }
    return
  }

  session.dismiss_samples()
  line = current.line.extended_to(point)
  if session.rings.refusal_of(clock.moment, line.dust()) is some(refusal) {
    finish()
    session.refuse(refusal)
    return
  }

  clock.stop_dead()
  @stroke = Stroke { pointer, line, has_landed: true }
}

pub fn lift(pointer: Int) {
  if @stroke?.pointer == pointer { finish() }
}

pub fn finish() {
  finished = @stroke.take() else return
  if finished.has_landed { _ = session.write(clock.moment, [finished.line]) }
}

// Forgets the line, for when a link is followed or left, and other rings come on show.
pub fn abandon() { @stroke = none }

// A button that's let go in another window, or after the page has gone, may never be reported.
task finish_on_leaving {
  loop {
    await Window.wait_for(["blur", "pagehide"])
    finish()
  }
}
