// The line that's being drawn. It joins the rings when it's finished.
import ./camera { Camera }
import ./clock
import ./ink { Line, Point }
import ./interruptions { interrupt }
import ./rings { Message }
import ./session

data Stroke { pointer: Int, line: Line }

var stroke: Stroke? = none

// The latest point of each pointer that's down, but hasn't reached the rings. The first one to get
// there draws, so a thumb can rest on the sky.
var waiting = Map<Int, Point>()

pub live is_drawing = @stroke is not none
pub live is_down = @is_drawing or not @waiting.is_empty()

pub live wet_ink: Message? = if @stroke is some(stroke) {
  Message {
    moment: clock.moment,
    tint: session.rings.tint_at(clock.moment),
    grains: stroke.line.grains(),
  }
} else {
  none
}

// A second finger is ignored, so that it doesn't spoil the first one's line.
pub fn press(pointer: Int, point: Point, camera: Camera) {
  lift(pointer)
  if @is_drawing { return }
  @waiting[pointer] = point
  move(pointer, point, camera)
}

pub fn move(pointer: Int, point: Point, camera: Camera) {
  if @stroke is some(stroke) {
    if stroke.pointer == pointer { draw(pointer, stroke.line.extended_to(point)) }
  } else if @waiting.get(pointer) is some(start) {
    if camera.shows_rings_between(start, point) {
      draw(pointer, Line { points: [start] }.extended_to(point))
    } else {
      @waiting[pointer] = point
    }
  }
}

fn draw(pointer: Int, take line: Line) {
  interrupt(:hand_takes_over)
  session.dismiss_samples()
  if session.rings.refusal_of(clock.moment, line.dust()) is some(refusal) {
    finish()
    session.refuse(refusal)
    return
  }

  clock.stop_dead()
  @stroke = Stroke { pointer, line }
}

pub fn lift(pointer: Int) {
  _ = @waiting.swap_remove(pointer)
  if @stroke?.pointer == pointer { finish() }
}

pub fn finish() {
  @waiting.clear()
  finished = @stroke.take() else return
  session.write_line(finished.line)
}

pub fn abandon() {
  @waiting.clear()
  @stroke = none
}
