// Measures how much of a message's picture is left at the other moments. It compares the ink
// with the words turned to every angle, since words that have gone round in one piece can be read.
import ./ink { Line, Point }
import ./lanes { lane_count }
import ./lettering { letters, lines_for, most_letters }
import ./orbit { Grain, Tick, angle_at, full_turn, moment_count, tick_of, ticks_per_moment }

// A cell is about two lanes each way. A 127th of a turn is a whole number of columns, so that words
// which have only turned lose nothing to rounding.
const lanes_per_row = 2
const column_count = 8 * 127

// For each row of cells, the columns that have ink.
data Picture { rows: List<List<Int>> }

fn grains_for(words: Str) -> List<Grain> { lines_for(words).flat_map(line => line.grains()) }

// The grains were written at moment 0.
fn picture_at(grains: [Grain], tick: Tick) -> Picture {
  var rows = List.filled(lane_count / lanes_per_row, Set<Int>())
  for grain in grains {
    rows[grain.lane / lanes_per_row].add(angle_at(grain, 0, tick) * column_count / full_turn)
  }

  Picture { rows: rows.map(row => row.keys()) }
}

fn Picture.ink(self) -> Int { @rows.sum(row => row.size) }

// Of the cells that have ink in either picture, the percentage that have it in both, at the angle
// where they match best.
fn likeness(a: Picture, b: Picture) -> Int {
  var matches_by_turn = List.filled(column_count, 0)
  for row, columns in a.rows {
    for from in columns {
      for to in b.rows[row] { matches_by_turn[(to - from).floor_mod(column_count)] += 1 }
    }
  }

  both = matches_by_turn.max() else panic("there are columns")
  100 * both / (a.ink() + b.ink() - both)
}

// The likeness at the other moment where it's greatest.
fn worst_likeness(grains: [Grain]) -> Int {
  home = picture_at(grains, 0)
  var worst = 0
  for moment in 1..moment_count {
    worst = max(worst, likeness(home, picture_at(grains, tick_of(moment))))
  }

  worst
}

fn expect_scrambled(words: Str, most_likeness: Int) {
  expect worst_likeness(grains_for(words)) <= most_likeness
}

test "the measure knows words that can still be read, because they have only turned or leaned" {
  grains = grains_for(each("HI", "HELLO, EARTH", "NOTHING HERE IS EVER LOST"))
  home = picture_at(grains, 0)
  turned = grains.map(it => Grain { ..it, angle: (it.angle + 40 * full_turn / 127) % full_turn })
  expect likeness(home, picture_at(turned, 0)) == 100
  expect likeness(home, picture_at(grains, ticks_per_moment / 100)) >= 35
}

test "a phrase is scrambled at every other moment, even those next to its own" {
  expect_scrambled(
    each(
      "HI",
      "I <3 YOU",
      "YOUR TURN",
      "HELLO, EARTH",
      "0123456789",
      "WILL YOU MARRY ME?",
      "NOTHING HERE IS EVER LOST",
    ),
    10,
  )
}

test "so is each letter and digit, and the heart" {
  for letter in "ABCDEFGHIJKLMNOPQRSTUVWXYZ0123456789♥".chars { expect_scrambled("{letter}", 15) }
}

// These fill a narrow band so thickly that much of it still has ink after any shuffling.
test "so is the smallest lettering" {
  expect_scrambled(each("SUPERCALIFRAGILISTICEXPIALID", "W".repeat(28), "A " + "B".repeat(26)), 35)
}

// Dots and dashes are too thin to shear much, so there's always a letter among them.
test "any words with a letter in them lose over half of their picture" (
  first: u8,
  picks: List<u8>,
) {
  set_time_limit(120s)
  rest =
    picks[..min(picks.size, most_letters - 1)].map(pick => "{letters[Int(pick) % letters.size]}")
  expect_scrambled("{letters[Int(first) % 26]}{rest.join("")}", 49)
}

// Goes round a circle's points, `stride` of them at a time.
fn figure(x: F64, y: F64, radius: F64, corners: Size, stride: Int) -> List<Grain> {
  points = List.filled_by(corners + 1, corner => {
    angle = (360.0 * F64(corner * stride) / F64(corners)).to_radians()
    Point.nearest(x + radius * angle.sin(), y - radius * angle.cos())
  })

  Line { points }.grains()
}

test "a triangle, a square, a star or a circle loses over half of its picture, anywhere" (
  size: u8,
  depth: u8,
  bearing: u8,
) {
  set_time_limit(120s)
  radius = F64(10 + size % 50)
  distance = 170.0 + radius + (240.0 - 2.0 * radius) * F64(depth) / 255.0
  angle = (360.0 * F64(bearing) / 256.0).to_radians()
  for (corners, stride) in [(3, 1), (4, 1), (5, 2), (24, 1)] {
    grains = figure(distance * angle.cos(), distance * angle.sin(), radius, corners, stride)
    expect worst_likeness(grains) <= 49
  }
}
