// A moment that's been typed for the message that the rings are paused on, and not yet entered.
// People count moments from 1.
import ./clock
import ./orbit { Moment, moment_count }
import ./pen
import ./pins
import ./session

pub var typed: Text? = none

// Whether the field has been left with this in it.
var is_left = false

fn parse_moment(text: Str) -> Moment? {
  number = try text.trim().to_int()
  if 1 <= number <= moment_count { number - 1 } else { none }
}

// It lasts as long as the complaint is shown, which covers some of the controls.
pub action complain() {
  restart if running

  await sleep(6s)
  @typed = none
}

pub fn set(take text: Text?) {
  complain.stop()
  @typed = text
  @is_left = false
}

pub fn abandon() { set(none) }

// A finger can draw while the field has the focus, and a move would cut its line short.
pub fn submit() {
  if not pen.is_drawing { enter() }
}

fn enter() {
  @is_left = false
  to = parse_moment(@typed else return) else return complain()
  abandon()
  session.perform(:move(clock.moment, to))
}

// A phone's number pad may have no Enter, so leaving the field counts too.
pub fn leave() {
  @is_left = true
  enter_if_left()
}

// A mouse leaves the field as soon as it's pressed, before anyone can tell whether it will draw or
// drag. So this waits for the hand, and is called again whenever a pointer is lifted.
pub fn enter_if_left() {
  if @is_left and not pen.is_down and not pins.is_held { enter() }
}
