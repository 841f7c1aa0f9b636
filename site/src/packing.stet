// The rings as one short text, to save or to put in a link. It holds only the lines, since the same
// lines always give the same grains.
//
// The text is base64 of the bytes that format.stet describes.
import codec
import ./format { fits, line_bytes, lines_fit, message_bytes, point_bytes, rings_bytes }
import ./ink { Line, farthest }
import ./reader { Entry, Reader, coordinate_span, is_entry_of }
import ./rings { Message, Rings }

fn version_for(rings: Rings) -> u8 {
  if rings.plays_as_written() { 1 } else { 2 }
}

pub fn pack(rings: Rings) -> Text {
  claim codec.from_base64_exact(result, codec.base64_url_safe) == some(rings_bytes(rings.messages))
  claim never panics

  proof every_message_fits(rings)
  var bytes: List<u8> = [version_for(rings), u8(rings.messages.size)]
  for index, message in rings.messages {
    invariant bytes
      == [version_for(rings), u8(rings.messages.size)]
        + rings.messages[..index].flat_map(message_bytes)

    put_message(edit bytes, message)
  }

  proof codec.base64_round_trip(bytes, codec.base64_url_safe)
  codec.base64_url(bytes)
}

fn put_message(edit bytes: List<u8>, message: Message) {
  claim bytes == old bytes + message_bytes(message)

  bytes.extend([u8(message.moment), u8(Int(message.tint)), u8(message.caption.size)])
  bytes.extend(message.caption)
  bytes.put_be16(u16(message.lines.size))
  spec start = bytes
  for index, line in message.lines {
    invariant bytes == start + message.lines[..index].flat_map(line_bytes)

    put_line(edit bytes, line)
  }
}

fn put_line(edit bytes: List<u8>, line: Line) {
  claim bytes == old bytes + line_bytes(line)

  bytes.put_be16(u16(line.points.size))
  spec start = bytes
  for index, point in line.points {
    invariant bytes == start + line.points[..index].flat_map(point_bytes)

    both = (point.x + farthest) * coordinate_span + point.y + farthest
    bytes.push(u8(both / 65_536))
    bytes.put_be16(u16(both % 65_536))
  }
}

// It's none if the text was cut short, or holds more than the rings allow. A link can come from
// anybody, so each message is written by the same rules as a visitor's, and has to have a tint and
// a moment of its own.
pub fn unpack(text: Str) -> Rings? {
  spec decoded = codec.from_base64_exact(text, codec.base64_url_safe)
  claim never panics

  // Each message that's listed becomes one of its own, so no moment is listed twice.
  claim if result is some(found) {
    decoded is some(listed) and listed.size > 1 and found.messages.size == listed[1]
  }

  claim every saved: Rings {
    if saved.messages.all(fits) and decoded == some(rings_bytes(saved.messages)) { result == saved }
  }

  bytes = try codec.from_base64_exact(text, codec.base64_url_safe)
  var reader = Reader { rest: bytes }
  version = try reader.number(1)
  var rings = Rings()
  count = try reader.number(1)
  prove every saved: Rings {
    if bytes == rings_bytes(saved.messages) {
      count == saved.messages.size and reader.rest == saved.messages.flat_map(message_bytes)
    }
  }

  for index in 0..count {
    invariant rings.messages.size == index
    invariant every saved: Rings {
      if saved.messages.all(fits) and bytes == rings_bytes(saved.messages) {
        count == saved.messages.size
          and rings.messages == saved.messages[..index]
          and reader.rest == saved.messages[index..].flat_map(message_bytes)
      }
    }

    entry = try reader.entry()
    if not add_last(edit rings, entry) { return none }
  }

  if reader.rest.is_empty() and version == Int(version_for(rings)) { rings } else { none }
}

// Returns false if the page could never have written this message after the others.
fn add_last(edit rings: Rings, entry: Entry) -> Bool {
  proved require entry.caption.size < 256 and lines_fit(entry.lines)
  claim every saved: Rings {
    spec count = (old rings.messages).size
    if count < saved.messages.size
        and old rings.messages == saved.messages[..count]
        and is_entry_of(entry, saved.messages[count]) {
      result and rings.messages == saved.messages[..count + 1]
    }
  }

  if rings.has_tint(entry.tint) or rings.is_taken(entry.moment) { return false }
  rings.write(entry.moment, entry.lines, caption: entry.caption, tint: entry.tint) catch _ {
    return false
  }

  true
}

// Saved rings and links give back all that was written, down to each grain.
pub proof fn reads_back(rings: Rings) { claim unpack(pack(rings)) == rings }

// Each point uses some dust, so the limit on dust keeps the counts small.
proof fn every_message_fits(rings: Rings) { claim rings.messages.all(fits) }
