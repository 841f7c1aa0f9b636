// The rings as one short text, to save or to put in a link. It holds only the lines, since the same
// lines always give the same grains.
//
// The text is base64 of a version byte and a count of messages. A message is its moment, its tint,
// its caption and its lines. A caption has one byte for its size, a list has two, and a point takes
// three.
import codec
import ./ink { Coordinate, Line, Point, farthest }
import ./orbit { Moment }
import ./rings { Message, Rings, Tint }

const version: u8 = 1
const coordinate_span = 4096

pub fn pack(rings: Rings) -> Text {
  var bytes: List<u8> = [version, u8(rings.messages.size)]
  for message in rings.messages { put_message(edit bytes, message) }
  codec.base64_url(bytes)
}

fn put_message(edit bytes: List<u8>, message: Message) {
  bytes.extend([u8(message.moment), u8(Int(message.tint)), u8(message.caption.size)])
  bytes.extend(message.caption)
  bytes.put_be16(u16(message.lines.size))
  for line in message.lines {
    bytes.put_be16(u16(line.points.size))
    for point in line.points {
      both = (point.x + farthest) * coordinate_span + point.y + farthest
      bytes.push(u8(both / 65_536))
      bytes.put_be16(u16(both % 65_536))
    }
  }
}

// It's none if the text was cut short, or holds more than the rings allow. A link can come from
// anybody, so each message is written by the same rules as a visitor's, and has to have a tint of
// its own and a later moment than the one before.
pub fn unpack(text: Str) -> Rings? {
  var reader = Reader { bytes: try codec.from_base64_exact(text, codec.base64_url_safe) }
  if reader.number(1) != Int(version) { return none }
  var rings = Rings()
  for _ in 0..try reader.number(1) {
    moment = try Moment.of(try reader.number(1))
    tint = try Tint.all.get(try reader.number(1))
    if rings.has_tint(tint) or rings.messages.any(other => other.moment >= moment) { return none }
    caption = try reader.caption()
    var lines = List<Line>()
    for _ in 0..try reader.number(2) { lines.push(try reader.line()) }
    rings.write(moment, lines, caption: caption, tint: tint) catch _ { return none }
  }

  if reader.at == reader.bytes.size { rings } else { none }
}

type Reader { bytes: List<u8>, at: Int = 0 }

fn Reader.number(edit self, size: Int) -> Int? {
  var number = 0
  for _ in 0..size {
    number = number * 256 + (try @bytes.get(@at))
    @at += 1
  }

  number
}

fn Reader.caption(edit self) -> Text? {
  size = try @number(1)
  if size > @bytes.size - @at { return none }
  @at += size
  Text(try @bytes[@at - size..@at].utf8())
}

fn Reader.line(edit self) -> Line? {
  var points = List<Point>()
  for _ in 0..try @number(2) {
    both = try @number(3)
    x = try Coordinate.of(both / coordinate_span - farthest)
    y = try Coordinate.of(both % coordinate_span - farthest)
    points.push(Point { x, y })
  }

  // An empty line uses no dust, so nothing else would limit how many there are.
  if points.is_empty() { none } else { Line { points } }
}
