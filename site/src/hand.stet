// Where a finger, a mouse or a pen has been.
import browser

// A place in the window, in the page's pixels.
pub data Place { x: F64, y: F64 }

pub fn Place.distance_to(self, other: Place) -> F64 { (other.x - @x).hypot(other.y - @y) }

// Every place that a pointer's event reports, in order. While the page is busy, the browser gathers
// many moves into one event, whose own position is only the last of them.
pub fn places_in(handle: EventHandle) -> List<Place> {
  event = browser.event_of(handle)?.as<browser.PointerEvent>()
    else panic("this is for a pointer's handlers")

  // Over plain HTTP the browser keeps those to itself, and a lift has none.
  var moves = if event.supports("getCoalescedEvents") { event.get_coalesced_events() } else { [] }
  if moves.is_empty() { moves.push(event) }
  moves.map(move => Place { x: move.client_x, y: move.client_y })
}

// `touch-action: none` isn't enough for a page that's a touch or more behind the finger. Chromium
// then takes a stroke for a scroll, unless its moves are cancelled. The listener is on the whole
// page, so that the browser also waits for the touch before the stroke, wherever that was.
pub fn keep_touches(page: HTMLElement, take surfaces: Text) {
  page.on_touchmove(event => cancel_within(surfaces, event), passive: false)
}

fn cancel_within(surfaces: Str, event: browser.TouchEvent) {
  if event.target?.as<Element>()?.closest(surfaces) is not none { event.prevent_default() }
}
