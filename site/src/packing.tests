import sha256
import ./ink { Point, line_through }
import ./orbit { Grain, Moment }
import ./rings { Tint, rings_with_spokes, spoke }
import ./samples { samples }

fn bytes_of(rings: Rings) -> List<u8> {
  codec.from_base64_exact(pack(rings), codec.base64_url_safe) else panic("pack writes base64")
}

// People have saved rings and sent links in this form, so it mustn't change.
test "the format is fixed" {
  var rings = Rings()
  rings.write(9, [spoke()], caption: "♥", tint: :rose)
  expect codec.hex(bytes_of(rings))
    == "0101" + "0902" + "03e299a5" + "0001" + "0002" + "7ff8c7" + "7ff98f"
}

test "rings that don't play as written are version 2, and list their messages as written" {
  spoke_bytes = "00" + "0001" + "0002" + "7ff8c7" + "7ff98f"
  expect codec.hex(bytes_of(rings_with_spokes([9, 3])))
    == "0202" + "0900" + spoke_bytes + "0301" + spoke_bytes
}

// This has every tint, a dot, a repeated point, lines all round the planet and over both edges of
// the rings, and the farthest coordinates.
pub const old_link =
  "AQYABQAAAQABf_krEQMAAAIAA203h3LW-4J2tQABj5c3KAAGSEkg4pmlAAMAAnw45Xw5XQACfDkhf_kh"
    + "AAJ_-OV_-V0pBAAAAQACAAAA_-_-WgEAAAEABZK315Ln_5Ln_5K4KJL4Kn4CAAACAAKGOGOUmUkAAmeYCXS4Ow"

fn digest(grains: [Grain]) -> Text {
  listed = grains.map(grain => "{grain.lane},{grain.angle};").join("")
  codec.hex(sha256.sha256(listed)[..8])
}

// A link holds only lines, so the way that lines become grains is part of the format. If this
// fails, links that people have sent will look different. Keep the old way for version 1, and don't
// change these figures.
test "a link that was sent earlier gives the very same grains" {
  rings = unpack(old_link) else panic("the link was refused")
  expect rings.messages.map(it => (it.moment, it.tint, it.grains.size, digest(it.grains))) == [
    (0, :ember, 16, "32b1148bfd377269"),
    (17, :mint, 713, "a72d7294fe7dfe94"),
    (40, :gold, 528, "f00cc62145f9ad7e"),
    (41, :lilac, 769, "35027585b3d50e49"),
    (90, :ice, 154, "821544aecc94bc60"),
    (126, :rose, 742, "2ea236f1187aa307"),
  ]
  expect rings.messages[2].caption == "HI ♥" and pack(rings) == old_link
}

// WILL, YOU, MARRY and ME?, typed in that order before the order of writing was kept.
pub const old_proposal =
  "AQQAAARXSUxMAAQABXjY13npU3r4_XwJWn0Y5AACfqlefqjmAAOAOOeAOV-C6VwAA4R44YR5WYcZTxABA1lPVQAEAA"
    + "N5mNp7ORx8yOQAAns5HHs5WAAZflkifmkQfokBfsj2fxjtf3jpf_jngHjpgNjtgSj2gWkBgYkQgZkigYk1gWlEgSlQ"
    + "gNlYgHldf_lff3ldfxlYfslQfolEfmk1flkiAA-DKOSDKS-DKTyDSUeDiVCD2VWEOViEuViFOVWFqVCF-UiGKT-GST"
    + "OGWSWGWNokAwNNRT8ABQAFedlTedjbfAk8fijmfileAASCaOV_uOd_uV-CaV0AAn-5I4HZIgAUg-kAg_j3hAjvhDjp"
    + "hGjkhKjhhQjfhVjfhZjghcjkhfjphgjwhhj5hgj-hfkEhckJhZkPhVkVhQkbhQkqAAGFCVdZAgVNQVJSWQAJAAV02T"
    + "d02L92-Sd5GNh5GVAAA3qpVnxI433pXgACezkrfVkwABB_aV9_aOeAiOeA-OeBaOqBuO6B6POCGPqCGQSCGQ2B6RSB"
    + "uRuBaR-A-SKAiSN_aSMAAoCJI4IZXgAQg6lbg6jjhLjghTjfhajghfjjhijohkjvhlj4hkkBhikJhfkQhakVhTkZhL"
    + "kcg6kfAAKEuRyGWVIAA4fo04mJBosYvwACiYkGiYlC"

test "a link from before the order of writing was kept counts as written in its order of play" {
  rings = unpack(old_proposal) else panic("the link was refused")
  expect rings.messages.map(it => (it.moment, it.caption, digest(it.grains))) == [
    (0, "WILL", "4e9fb8fa5cf61914"),
    (16, "YOU", "b380aed8228bb3e0"),
    (36, "ME?", "6481b4a9526cd6ee"),
    (89, "MARRY", "03eb38e06c4693c8"),
  ]
  expect rings.plays_as_written() and pack(rings) == old_proposal
}

expect unpack(pack(Rings())) == Rings()
expect unpack(pack(samples())) == samples()
expect unpack("") is none
expect unpack("not base64!") is none

test "every grain and tint comes back" (strokes: List<(Moment, Point)>, erased: Moment) {
  var rings = rings_with_spokes([erased])
  for (moment, point) in strokes {
    rings.write(moment, [Line { points: [Point { x: 0, y: 300 }, point] }]) catch _ { break }
  }

  rings.erase(erased)
  expect unpack(pack(rings)) == rings
}

test "a text that's cut short anywhere is refused" {
  text = pack(rings_with_spokes(each([3, 60], [60, 3])))
  expect every size in 0..text.size { unpack(text[..size]) is none }
}

// Whatever is accepted is exactly what the page would have written for those rings.
test "a text with any one byte changed is refused, or is the page's own form" {
  whole = bytes_of(rings_with_spokes(each([3, 60], [60, 3])))
  var accepted = 0
  for at in 0..whole.size {
    for byte in 0..256 {
      var bytes = copy whole
      bytes[at] = u8(byte)
      text = codec.base64_url(bytes)
      rings = unpack(text) else continue
      expect pack(rings) == text
      accepted += 1
    }
  }

  expect accepted > whole.size
}

pub fn forged(messages: [Message], version: u8 = 1) -> Text {
  var bytes: List<u8> = [version, u8(messages.size)]
  for message in messages { put_message(edit bytes, message) }
  codec.base64_url(bytes)
}

pub fn forged_spokes(entries: [(Moment, Tint)], version: u8 = 1) -> Text {
  forged(
    entries.map(((moment, tint)) => Message { moment, tint, lines: [spoke()] }),
    version: version,
  )
}

test "a forged link can't get round the limits" {
  seven =
    List.filled_by(7, moment => Message { moment, tint: Tint.all[moment % 6], lines: [spoke()] })
  expect unpack(forged(seven[..6])) is not none and unpack(forged(seven)) is none
  for lines in [List.filled(30, spoke()), [spoke(), line_through([])]] {
    expect unpack(forged([Message { moment: 0, tint: :gold, lines }])) is none
  }
}

test "a forged link can't repeat a tint or a moment, or put its messages out of order" {
  expect unpack(forged_spokes([(3, :rose), (60, :gold), (90, :ice)])) is not none
  expect unpack(forged_spokes([(3, :rose), (60, :gold), (90, :rose)])) is none
  expect unpack(forged_spokes([(3, :rose), (60, :gold), (60, :ice)])) is none
  expect unpack(forged_spokes([(3, :rose), (60, :gold), (3, :ice)])) is none
  expect unpack(forged_spokes([(3, :rose), (3, :rose)])) is none
  expect unpack(forged_spokes([(60, :rose), (3, :gold)])) is none
}

test "nor can one of version 2 repeat a tint or a moment, and no later version is read" {
  expect unpack(forged_spokes([(60, :rose), (3, :gold), (90, :ice)], version: 2)) is not none
  expect unpack(forged_spokes([(60, :rose), (3, :gold), (90, :rose)], version: 2)) is none
  expect unpack(forged_spokes([(60, :rose), (3, :gold), (60, :ice)], version: 2)) is none
  expect unpack(forged_spokes([(60, :rose), (3, :gold), (90, :ice)], version: 3)) is none
}
