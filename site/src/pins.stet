// The messages' pins on the timeline. A drag changes nothing until its pin is let go.
import page
import ./hand { Place, places_in }
import ./interruptions { interrupt }
import ./orbit { Moment, moment_count }
import ./rings { after_trade }
import ./session
import ./timeline { along }

// A pointer that stays within this many pixels of where it was pressed hasn't dragged anything.
const longest_slip = 4.0

// A pointer that's down on a pin. `to` is none until it has become a drag.
data Hold { pointer: Int, start: Place, from: Moment, to: Moment? = none }

var hold: Hold? = none

pub live is_held = @hold is not none
pub live is_dragged = @hold?.to is not none

// How many bars it is from the timeline's left end to a place in the window.
fn bars_to(window_x: F64) -> F64 {
  strip = page.rect(".timeline") else panic("the pins are on the timeline")
  (window_x - strip.x) / strip.width * F64(moment_count)
}

// The heads of pins that are close together overlap, so this takes the nearest.
fn press(event: PointerEvent) {
  if event.button != 0 or (@hold is some(hold) and hold.pointer != event.id) { return }
  start = Place { x: event.client_x, y: event.client_y }
  bars = bars_to(start.x)
  from = session.stops.min_by(stop => (F64(stop) + 0.5 - bars).abs()) else return
  session.perform(:go_to(from))
  if not session.shows_samples { @hold = Hold { pointer: event.id, start, from } }
}

fn aim(event: PointerEvent) {
  if edit @hold is some(hold) and hold.pointer == event.id {
    has_left = places_in(event.handle).any(place => place.distance_to(hold.start) > longest_slip)
    if hold.to is none and not has_left { return }
    hold.to = bars_to(event.client_x).floor().to_int_clamped(0, moment_count - 1)
    interrupt(:hand_takes_over)
  }
}

fn lift(event: PointerEvent) {
  if @hold?.pointer != event.id { return }
  aim(event)
  if @hold.take() is some(hold) and hold.to is some(to) { session.perform(:move(hold.from, to)) }
}

pub fn abandon() { @hold = none }

task abandon_on_escape {
  run while @is_held

  await Window.wait_for_key("Escape")
  abandon()
}

// Where a message's pin is drawn, which is where it would be if the drag ended now.
fn place_of(moment: Moment) -> Moment {
  @hold.map(it => after_trade(moment, it.from, it.to else it.from)) else moment
}

pub view Pins() {
  for message in session.playlist {
    shown_at = place_of(message.moment)
    <span
      class="pin"
      class.movable={not session.shows_samples}
      style.left="{along(F64(shown_at))}%"
      style.color={message.tint.color}
      on.pointerdown={press(event)}
      on.pointermove={aim(event)}
      on.pointerup={lift(event)}
      on.pointercancel={if @hold?.pointer == event.id { abandon() }}
      on.contextmenu={if @is_held { event.prevent_default() }}
    >
      if @hold?.from == message.moment and @hold?.to is some(to) {
        <span class="aim">"{to + 1}"</span>
      }
    </span>
  }
}
