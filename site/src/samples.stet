// What the rings say to somebody who has written nothing yet.
import ./lettering { lines_for }
import ./orbit { Moment }
import ./rings { Rings }

const greetings: List<(Moment, Text)> = [
  (12, "HELLO, EARTH"),
  (52, "NOTHING HERE IS EVER LOST"),
  (96, "YOUR TURN"),
]

pub fn samples() -> Rings {
  var rings = Rings()
  for (moment, words) in greetings {
    rings.write(moment, lines_for(words), caption: words) catch _ {
      panic("the samples fit the rings")
    }
  }

  rings
}
