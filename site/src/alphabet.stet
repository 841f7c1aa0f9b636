// A single-stroke alphabet, so that typed words are written with the same pen as a drawing.
//
// A glyph is some strokes, with "|" between them. A stroke is some points, and each is two digits:
// how far right it is, and how far up, from 1 on the baseline to 9 at the top. The pen doesn't
// touch a point that has a "~", but curves toward it.

pub const baseline = 1.0
pub const cap_height = 8.0

pub table glyph(letter: Char) -> Str? {
  'A'         => "01 39 61|14 54"
  'B'         => "01 09 29 ~59 57 ~55 25 05|25 ~55 53 ~51 21 01"
  'C'         => "68 ~59 39 ~09 05 ~01 31 ~51 62"
  'D'         => "01 09 29 ~69 65 ~61 21 01"
  'E'         => "59 09 01 51|05 45"
  'F'         => "59 09 01|05 45"
  'G'         => "68 ~59 39 ~09 05 ~01 31 ~61 64 65 35"
  'H'         => "01 09|61 69|05 65"
  'I'         => "01 09"
  'J'         => "49 43 ~41 21 ~01 03"
  'K'         => "01 09|59 04|26 51"
  'L'         => "09 01 51"
  'M'         => "01 09 43 89 81"
  'N'         => "01 09 61 69"
  'O'         => "05 ~09 39 ~69 65 ~61 31 ~01 05"
  'P'         => "01 09 29 ~59 57 ~54 24 04"
  'Q'         => "05 ~09 39 ~69 65 ~61 31 ~01 05|43 70"
  'R'         => "01 09 29 ~59 57 ~55 25 05|25 51"
  'S'         => "58 ~49 29 ~09 07 ~06 25 ~54 53 ~51 21 ~11 02"
  'T'         => "09 69|39 31"
  'U'         => "09 04 ~01 31 ~61 64 69"
  'V'         => "09 31 69"
  'W'         => "09 21 47 61 89"
  'X'         => "01 69|09 61"
  'Y'         => "09 35 69|35 31"
  'Z'         => "09 59 01 51"
  '0'         => "05 ~09 29 ~49 45 ~41 21 ~01 05"
  '1'         => "07 29 21"
  '2'         => "07 ~19 39 ~59 57 ~55 01 51"
  '3'         => "08 ~19 29 ~59 57 ~55 25 ~55 53 ~51 21 ~11 02"
  '4'         => "41 49 03 63"
  '5'         => "59 19 05 ~16 26 ~56 53 ~51 21 ~11 02"
  '6'         => "49 ~09 04 ~01 21 ~51 53 ~56 36 ~16 04"
  '7'         => "09 59 21"
  '8'         => "25 ~06 07 ~09 29 ~49 47 ~46 25 ~04 03 ~01 21 ~41 43 ~44 25"
  '9'         => "11 ~51 56 ~59 39 ~09 07 ~04 24 ~44 56"
  '.'         => "01"
  ','         => "12 00"
  ':'         => "02|06"
  '!'         => "09 04|01"
  '?'         => "07 ~09 29 ~49 47 ~46 25 24|21"
  '\'' or '’' => "19 07"
  '-'         => "05 35"
  '+'         => "05 45|23 27"
  '&'         => "61 16 ~07 18 ~29 38 ~47 25 ~04 03 ~01 21 ~41 65"
  '♥' or '❤'  => "41 ~04 07 ~09 29 ~49 47 ~49 69 ~89 87 ~84 41"
  else        => none
}

pub data Spot { x: F64, y: F64 }

const steps_in_a_curve = 6

// A glyph's strokes, with each curve cut into short straight pieces.
pub fn strokes_of(outline: Str) -> List<List<Spot>> {
  var strokes = List<List<Spot>>()
  for stroke in outline.split('|') { strokes.push(follow(stroke)) }
  strokes
}

fn follow(stroke: Str) -> List<Spot> {
  var spots = List<Spot>()
  var pull: Spot? = none
  for word in stroke.words() {
    spot = Spot { x: F64(word[word.size - 2] - '0'), y: F64(word[word.size - 1] - '0') }
    if word.starts_with("~") {
      pull = spot
    } else if pull.take() is some(toward) and spots.last() is some(from) {
      spots.append(curve(from, toward, spot))
    } else {
      spots.push(spot)
    }
  }

  spots
}

fn curve(from: Spot, toward: Spot, to: Spot) -> List<Spot> {
  List.filled_by(steps_in_a_curve, step => {
    part = F64(step + 1) / F64(steps_in_a_curve)
    from.toward(toward, part).toward(toward.toward(to, part), part)
  })
}

fn Spot.toward(self, other: Spot, part: F64) -> Spot {
  Spot { x: @x + (other.x - @x) * part, y: @y + (other.y - @y) * part }
}
