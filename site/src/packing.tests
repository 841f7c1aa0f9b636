import ./ink { line_through }
import ./rings { rings_with_spokes, spoke }
import ./samples { samples }

fn bytes_of(rings: Rings) -> List<u8> {
  codec.from_base64_exact(pack(rings), codec.base64_url_safe) else panic("pack writes base64")
}

// People have saved rings and sent links in this form, so it mustn't change.
test "the format is fixed" {
  var rings = Rings()
  rings.write(9, [spoke()], caption: "♥", tint: :rose)
  expect codec.hex(bytes_of(rings))
    == "0101" + "0902" + "03e299a5" + "0001" + "0002" + "7ff8c7" + "7ff98f"
}

expect unpack(pack(Rings())) == Rings()
expect unpack(pack(samples())) == samples()
expect unpack("") is none
expect unpack("not base64!") is none

test "every grain and tint comes back" (strokes: List<(Moment, Point)>, erased: Moment) {
  var rings = rings_with_spokes([erased])
  for (moment, point) in strokes {
    rings.write(moment, [Line { points: [Point { x: 0, y: 300 }, point] }]) catch _ { break }
  }

  rings.erase(erased)
  expect unpack(pack(rings)) == rings
}

test "a text that's cut short anywhere is refused" {
  text = pack(rings_with_spokes([3, 60]))
  expect every size in 0..text.size { unpack(text[..size]) is none }
}

// Whatever is accepted is exactly what the page would have written for those rings.
test "a text with any one byte changed is refused, or is the page's own form" {
  whole = bytes_of(rings_with_spokes([3, 60]))
  var accepted = 0
  for at in 0..whole.size {
    for byte in 0..256 {
      var bytes = copy whole
      bytes[at] = u8(byte)
      text = codec.base64_url(bytes)
      rings = unpack(text) else continue
      expect pack(rings) == text
      accepted += 1
    }
  }

  expect accepted > whole.size
}

pub fn forged(messages: [Message]) -> Text {
  var bytes: List<u8> = [version, u8(messages.size)]
  for message in messages { put_message(edit bytes, message) }
  codec.base64_url(bytes)
}

pub fn forged_spokes(entries: [(Moment, Tint)]) -> Text {
  forged(entries.map(((moment, tint)) => Message { moment, tint, lines: [spoke()] }))
}

test "a forged link can't get round the limits" {
  seven =
    List.filled_by(7, moment => Message { moment, tint: Tint.all[moment % 6], lines: [spoke()] })
  expect unpack(forged(seven[..6])) is not none and unpack(forged(seven)) is none
  for lines in [List.filled(30, spoke()), [spoke(), line_through([])]] {
    expect unpack(forged([Message { moment: 0, tint: :gold, lines }])) is none
  }
}

test "a forged link can't repeat a tint or a moment, or put its messages out of order" {
  expect unpack(forged_spokes([(3, :rose), (60, :gold), (90, :ice)])) is not none
  expect unpack(forged_spokes([(3, :rose), (60, :gold), (90, :rose)])) is none
  expect unpack(forged_spokes([(3, :rose), (60, :gold), (60, :ice)])) is none
  expect unpack(forged_spokes([(3, :rose), (60, :gold), (3, :ice)])) is none
  expect unpack(forged_spokes([(3, :rose), (3, :rose)])) is none
  expect unpack(forged_spokes([(60, :rose), (3, :gold)])) is none
}
