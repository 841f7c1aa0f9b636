// What the rings say to somebody who has written nothing yet.
import ./lettering { lines_for }
import ./orbit { Moment, tick_of, ticks_per_moment }
import ./player { Player }
import ./rings { Rings }

const first_moment: Moment = 12

const greetings: List<(Moment, Text)> = [
  (first_moment, "HELLO, EARTH"),
  (52, "NOTHING HERE IS EVER LOST"),
  (96, "YOUR TURN"),
]

pub fn samples() -> Rings {
  var rings = Rings()
  for (moment, words) in greetings {
    rings.write(moment, lines_for(words), caption: words) catch _ {
      panic("the samples fit the rings")
    }
  }

  rings
}

// The page opens on a spiral that's about to unwind, unless the visitor prefers things still.
pub fn opening(is_still: Bool) -> Player {
  if is_still { return Player.held_at(first_moment) }
  Player { tick: tick_of(first_moment) - 2 * ticks_per_moment, mode: :running }
}
