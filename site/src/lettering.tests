import ./rings { dust_per_message }

pub const letters: List<Char> = "ABCDEFGHIJKLMNOPQRSTUVWXYZ0123456789.,:!?'-+&♥ ".chars.list()

fn expect_to_fit(words: Str) {
  lines = lines_for(words)
  expect lines.sum(line => line.dust()) <= dust_per_message
  expect lines.all(line => line.grains().size == line.dust())
}

expect tidy("  i  <3 you ") == "I ♥ YOU"
expect lines_for("   ") fails Unwritable.blank
expect lines_for("a".repeat(29)) fails Unwritable.too_long
expect lines_for("año") fails Unwritable.no_glyph('ñ')
expect row_break("FROM SATURN") is none
expect row_break("WISH YOU WERE HERE") == 8

test "a letter stands upright in the middle of the near side" {
  expect lines_for("L") == [
    Line { points: [Point { x: -21, y: 231 }, Point { x: -21, y: 351 }, Point { x: 21, y: 351 }] },
  ]
}

test "any row of one letter lands on the rings, and has enough dust" {
  letter = "{each("B", "8", "W", "Q", "I", "♥", ",")}"
  expect_to_fit(letter.repeat(each(1, 7, 9, 13, 28)))
  half = letter.repeat(each(7, 11, 13))
  expect_to_fit("{half} {half}")
}

test "any words land on the rings, and have enough dust" (picks: List<u8>) {
  words = picks.map(pick => "{letters[Int(pick) % letters.size]}").join("")
  if words.is_blank() or words.char_count() > most_letters { return }
  expect_to_fit(words)
}
