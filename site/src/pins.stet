// The messages' pins on the timeline. A drag changes nothing until its pin is dropped.
import page
import extra/sortable/dragging
import ./clock
import ./keeping
import ./orbit { Moment, moment_count }
import ./rings { after_trade }
import ./session
import ./timeline { along }

data Flight { from: Moment, to: Moment }

// How many bars it is from the timeline's left end to a place in the window.
fn bars_to(window_x: F64) -> F64 {
  strip = page.rect(".timeline") else panic("the pins are on the timeline")
  (window_x - strip.x) / strip.width * F64(moment_count)
}

pub view Pins() {
  var flight: Flight? = none

  live drag = dragging.drag<Moment>(
    on.lift: @flight = Flight { from: value, to: value },
    on.follow: aim(),
    on.drop: drop(),
    on.cancel: @flight = none,
  )

  // The heads of pins that are close together overlap, so this takes the nearest.
  fn press(event: PointerEvent) {
    if event.button != 0 or @drag.is_pressed { return }
    bars = bars_to(event.client_x)
    moment = session.stops.min_by(stop => (F64(stop) + 0.5 - bars).abs()) else return
    clock.go_to(moment)
    if not session.shows_samples { @drag.begin(moment, event.handle, on_handle: true) }
  }

  fn aim() {
    to = bars_to(@drag.pointer.x).floor().to_int_clamped(0, moment_count - 1)
    if edit @flight is some(flight) { flight.to = to }
  }

  fn drop() {
    if @flight.take() is some(flight) { session.move(flight.from, flight.to) }
  }

  fn abandon() {
    @drag.stop()
    @flight = none
  }

  task abandon_on_escape {
    run while @drag.is_pressed

    await Window.wait_for_key("Escape")
    abandon()
  }

  task abandon_on_change {
    restart on session.rings, keeping.is_guest, keeping.own_save

    abandon()
  }

  // Following the link that's already in the address changes none of those.
  task abandon_on_arrival {
    loop {
      await Window.wait_for(["popstate"])
      abandon()
    }
  }

  for message in session.playlist {
    shown_at = @flight.map(it => after_trade(message.moment, it.from, it.to)) else message.moment
    <span
      class="pin"
      class.movable={not session.shows_samples}
      style.left="{along(F64(shown_at))}%"
      style.color={message.tint.color}
      on.pointerdown={press(event)}
    >
      if @flight?.from == message.moment { <span class="aim">"{shown_at + 1}"</span> }
    </span>
  }
}
