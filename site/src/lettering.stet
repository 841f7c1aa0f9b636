// Sets typed words across the near side of the rings, as lines for the pen to draw.
import ./alphabet { Spot, baseline, cap_height, glyph, strokes_of }
import ./ink { Line, Point }

pub const most_letters = 28

pub type Unwritable = blank | too_long | no_glyph(Char)

// These are in the alphabet's units.
const letter_gap = 2.9
const space_width = 3.4

const longest_single_row = 13

// A row's `depth` is how far its middle is from the planet's center, and all of these are in lanes.
data Row { depth: F64, widest: F64, tallest: F64 }

const only_row = Row { depth: 292.0, widest: 520.0, tallest: 120.0 }
const upper_row = Row { depth: 244.0, widest: 500.0, tallest: 70.0 }
const lower_row = Row { depth: 340.0, widest: 500.0, tallest: 70.0 }

// Letters are drawn this much deeper than they're wide, to make up for the slant of the rings.
const stretch = 1.75

// A row bows round the planet, as a circle of this radius would.
const bow_radius = 400.0

// Capitals, with single spaces, and a heart for "<3".
pub fn tidy(typed: Str) -> Text {
  typed.upper_ascii().replace("<3", "♥").replace("\u{FE0F}", "").words().list().join(" ")
}

pub fn lines_for(typed: Str) -> List<Line> {
  words = tidy(typed)
  if words.is_empty() { fail Unwritable.blank }
  if words.char_count() > most_letters { fail Unwritable.too_long }
  for letter in words.chars {
    if letter != ' ' and glyph(letter) is none { fail Unwritable.no_glyph(letter) }
  }

  at = row_break(words) else return set_rows([(run_of(words), only_row)])
  set_rows([(run_of(words[..at]), upper_row), (run_of(words[at + 1..]), lower_row)])
}

// A long message breaks at the space that's nearest its middle.
fn row_break(words: Str) -> Int? {
  if words.char_count() <= longest_single_row { return none }
  spaces = List.filled_by(words.size, at => at).filter(at => words[at] == ' ')
  spaces.min_by(at => (2 * at + 1 - words.size).abs())
}

// Glyphs side by side, in the alphabet's units.
data Run { strokes: List<List<Spot>>, width: F64 }

fn run_of(words: Str) -> Run {
  var strokes = List<List<Spot>>(), left = 0.0
  for letter in words.chars {
    outline = glyph(letter) else {
      left += space_width
      continue
    }

    var right = left
    for stroke in strokes_of(outline) {
      strokes.push(stroke.map(spot => Spot { x: left + spot.x, y: spot.y }))
      for spot in stroke { right = max(right, left + spot.x) }
    }

    left = right + letter_gap
  }

  Run { strokes, width: left - letter_gap }
}

// All the rows share one size of letter, which is the largest that fits them.
fn set_rows(rows: [(Run, Row)]) -> List<Line> {
  var size = F64.infinity()
  for (run, row) in rows {
    size = min(size, min(row.widest / max(run.width, 1.0), row.tallest / cap_height / stretch))
  }

  rows.flat_map(((run, row)) => run.strokes.map(stroke => Line {
    points: stroke.map(spot => place(spot, run, row, size)),
  }))
}

fn place(spot: Spot, run: Run, row: Row, size: F64) -> Point {
  x = (spot.x - run.width / 2.0) * size
  height = (spot.y - baseline - cap_height / 2.0) * size * stretch
  Point.nearest(x, row.depth - x * x / (2.0 * bow_radius) - height)
}
