import ./rings { Rings, dust_per_message }

pub const letters: List<Char> = "ABCDEFGHIJKLMNOPQRSTUVWXYZ0123456789.,:!?'-+&♥ ".chars.list()

fn expect_to_fit(words: Str) {
  lines = lines_for(words)
  expect lines.sum(line => line.dust()) <= dust_per_message
  expect lines.all(line => line.grains().size == line.dust())
}

expect tidy("  i  <3 you ") == "I ♥ YOU"
expect lines_for("   ") fails Unwritable.blank
expect lines_for("a".repeat(29)) fails Unwritable.too_long
expect lines_for("año") fails Unwritable.no_glyph('ñ')
expect row_break("FROM SATURN") is none
expect row_break("WISH YOU WERE HERE") == 8

test "a letter stands upright in the middle of the near side" {
  expect lines_for("L") == [
    Line { points: [Point { x: -21, y: 231 }, Point { x: -21, y: 351 }, Point { x: 21, y: 351 }] },
  ]
}

test "no two characters are drawn alike" {
  drawn = letters.filter(letter => letter != ' ').map(letter => lines_for("{letter}"))
  expect Set.of(drawn).size == letters.size - 1
}

// A letter's shape changes with its size and its place, but the number of points in each stroke
// doesn't.
fn stroke_sizes(words: Str) -> List<Int> { lines_for(words).map(line => line.points.size) }

test "every letter is written, in order, however the rows break" (picks: List<u8>) {
  chosen =
    picks.map(pick => if pick % 5 == 0 { " " } else { "{letters[Int(pick) % letters.size]}" })
  words = chosen.join("")
  if words.is_blank() or words.char_count() > most_letters { return }
  expect stroke_sizes(words) == chosen.filter(it => it != " ").flat_map(it => stroke_sizes(it))
}

test "words read from left to right, with the first row behind the second" {
  dots =
    lines_for(".'.'.'. .'.'.'.").filter(line => line.points.size == 1).map(line => line.points[0])
  expect dots.size == 8
  expect every i in [0, 1, 2, 4, 5, 6] { dots[i].x < dots[i + 1].x }
  expect every i in 0..4 { dots[i].y < dots[i + 4].y }
}

test "any row of one letter lands on the rings, and has enough dust" {
  letter = "{each("B", "8", "W", "Q", "I", "♥", ",")}"
  expect_to_fit(letter.repeat(each(1, 7, 9, 13, 28)))
  half = letter.repeat(each(7, 11, 13))
  expect_to_fit("{half} {half}")
}

test "any words land on the rings, and have enough dust" (picks: List<u8>) {
  words = picks.map(pick => "{letters[Int(pick) % letters.size]}").join("")
  if words.is_blank() or words.char_count() > most_letters { return }
  expect_to_fit(words)
}

// `Rings.write` panics at a caption that's too long to save, or at a line with no points.
test "the longest caption of each character can be written, however it's typed" {
  for typed in letters.map(letter => "{letter}") + ["’", "<3", "❤\u{FE0F}"] {
    if typed == " " { continue }
    words = "  {typed.repeat(most_letters)}{" ".repeat(300)}"
    var rings = Rings()
    expect rings.write(0, lines_for(words), caption: tidy(words)) succeeds
  }
}
