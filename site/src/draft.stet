// A moment that's been typed for the message that the rings are paused on, and not yet entered.
// People count moments from 1.
import ./clock
import ./complaint { fading_complaint }
import ./orbit { Moment, moment_count }
import ./pen
import ./pins
import ./session

const not_a_moment = "A moment is a whole number from 1 to {moment_count}."

pub var typed: Text? = none

// Whether the field has been left with this in it.
var is_left = false

// A moment that's refused stays in the field for as long as the complaint is shown.
live complaint = fading_complaint(on.fade: @typed = none)

pub live refusal = @complaint.reason

fn parse_moment(text: Str) -> Moment? {
  number = try text.trim().to_int()
  if 1 <= number <= moment_count { number - 1 } else { none }
}

pub fn set(take text: Text?) {
  @complaint.withdraw()
  @typed = text
  @is_left = false
}

pub fn abandon() { set(none) }

// A finger can draw while the field has the focus, and a move would cut its line short.
pub fn submit() {
  if not pen.is_drawing { enter() }
}

fn enter() {
  @is_left = false
  to = parse_moment(@typed else return) else return @complaint.make(not_a_moment)
  abandon()
  session.perform(:move(clock.moment, to))
}

// A phone's number pad may have no Enter, so leaving the field counts too.
pub fn leave() {
  @is_left = true
  enter_if_left()
}

// A mouse leaves the field as soon as it's pressed, before anyone can tell whether it will draw or
// drag. So this waits for the hand, and is called again whenever a pointer is lifted.
pub fn enter_if_left() {
  if @is_left and not pen.is_down and not pins.is_held { enter() }
}
