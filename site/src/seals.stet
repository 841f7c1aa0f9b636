// Which cards are hidden. The shelf doesn't give away a link's message until it has gathered.
import ./clock
import ./keeping
import ./orbit { Moment }
import ./session

// A link's message is known by its place in that link, which nothing changes. This lists those that
// are still on the rings, in the order of writing. A reply's own messages all come after them.
pub var link_places: List<Int> = []

// The places of those that haven't gathered. Undo leaves this alone, so it hides no card again.
var unseen: List<Int> = []

// Only a message that's there, on rings that came by link, is ever hidden.
tested claim @link_places.is_empty()
  or (keeping.is_guest and @link_places.size <= session.rings.messages.size)

pub live has_any = @link_places.any(place => @unseen.has(place))

fn link_place_at(moment: Moment) -> Int? { @link_places.get(try session.rings.place_at(moment)) }

pub fn is_sealed(moment: Moment) -> Bool {
  link_place_at(moment) is some(place) and @unseen.has(place)
}

task unseal {
  run while clock.is_at_moment and is_sealed(clock.moment)
  restart on link_place_at(clock.moment)

  gathered = link_place_at(clock.moment)
  @unseen.retain(place => place != gathered)
}

// Hides the messages of a link that has just been opened. The visitor's own rings have none.
pub fn begin_with(count: Size) {
  @link_places = List.filled_by(count, place => place)
  @unseen = @link_places
}

// For a message that's erased, by its place in the order of writing.
pub fn forget(place: Size) {
  if place < @link_places.size { _ = @link_places.remove(place) }
}

pub fn forget_all() { @link_places.clear() }

pub fn restore(take places: List<Int>) { @link_places = places }
