// Reads the parts of packed rings, or gives none. Each function claims that if a value's bytes come
// next, it returns that value and moves past them.
import ./format {
  caption_bytes, fits, line_bytes, line_fits, lines_bytes, lines_fit, message_bytes, point_bytes,
}
import ./ink { Coordinate, Line, Point, farthest }
import ./orbit { Moment }
import ./rings { Message, Tint }

pub const coordinate_span = 4096

// All that's saved of a message.
pub data Entry { moment: Moment, tint: Tint, caption: Text, lines: List<Line> }

pub spec fn is_entry_of(entry: Entry, message: Message) -> Bool {
  entry.moment == message.moment
    and entry.tint == message.tint
    and entry.caption == message.caption
    and entry.lines == message.lines
}

pub data Reader { rest: [u8] }

pub fn Reader.number(edit self, size: Size) -> Int? {
  require size <= 3
  claim every number in 0..256.power(size) {
    if (old @rest).starts_with(big_endian_bytes(number, size)) {
      result == number and old @rest == big_endian_bytes(number, size) + @rest
    }
  }

  claim if result is some(number) { 0 <= number < 256.power(size) }

  if size > @rest.size { return none }
  var number = 0
  for at in 0..size {
    invariant number == big_endian(@rest[..at])

    number = number * 256 + @rest[at]
  }

  @rest = @rest[size..]
  number
}

pub fn Reader.entry(edit self) -> Entry? {
  claim every message: Message {
    if fits(message) and (old @rest).starts_with(message_bytes(message)) {
      result is some(entry)
        and is_entry_of(entry, message)
        and old @rest == message_bytes(message) + @rest
    }
  }

  claim if result is some(entry) { entry.caption.size < 256 and lines_fit(entry.lines) }

  moment = try Moment.of(try @number(1))
  tint = try Tint.all.get(try @number(1))
  caption = try @caption()
  Entry { moment, tint, caption, lines: try @lines() }
}

fn Reader.caption(edit self) -> Text? {
  claim if result is some(caption) { caption.size < 256 }
  claim every caption: Text {
    if caption.size < 256 and (old @rest).starts_with(caption_bytes(caption)) {
      result == caption and old @rest == caption_bytes(caption) + @rest
    }
  }

  size = try @number(1)
  if size > @rest.size { return none }
  caption = Text(try @rest[..size].utf8())
  @rest = @rest[size..]
  caption
}

fn Reader.lines(edit self) -> List<Line>? {
  claim if result is some(lines) { lines_fit(lines) }
  claim every lines: List<Line> {
    if lines_fit(lines) and (old @rest).starts_with(lines_bytes(lines)) {
      result == lines and old @rest == lines_bytes(lines) + @rest
    }
  }

  count = try @number(2)
  var found = List<Line>()
  for index in 0..count {
    invariant every lines: List<Line> {
      if lines_fit(lines) and (old @rest).starts_with(lines_bytes(lines)) {
        count == lines.size
          and found == lines[..index]
          and old @rest == big_endian_bytes(count, 2) + lines[..index].flat_map(line_bytes) + @rest
      }
    }

    found.push(try @line())
  }

  found
}

fn Reader.line(edit self) -> Line? {
  claim if result is some(line) { line_fits(line) }
  claim every line: Line {
    if line_fits(line) and (old @rest).starts_with(line_bytes(line)) {
      result == line and old @rest == line_bytes(line) + @rest
    }
  }

  count = try @number(2)
  var points = List<Point>()
  for index in 0..count {
    invariant every line: Line {
      if line_fits(line) and (old @rest).starts_with(line_bytes(line)) {
        count == line.points.size
          and points == line.points[..index]
          and old @rest
            == big_endian_bytes(count, 2) + line.points[..index].flat_map(point_bytes) + @rest
      }
    }

    points.push(try @point())
  }

  // An empty line uses no dust, so nothing else would limit how many there are.
  if points.is_empty() { none } else { Line { points } }
}

fn Reader.point(edit self) -> Point? {
  claim every point: Point {
    if (old @rest).starts_with(point_bytes(point)) {
      result == point and old @rest == point_bytes(point) + @rest
    }
  }

  both = try @number(3)
  x = try Coordinate.of(both / coordinate_span - farthest)
  y = try Coordinate.of(both % coordinate_span - farthest)
  Point { x, y }
}
