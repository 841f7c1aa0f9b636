// The bytes that rings are saved as. None of this runs. It's what the writer and the reader are
// both proved against, and since people have saved rings and sent links in this form, it mustn't
// change.
import ./ink { Line, Point }
import ./rings { Message, are_in_order }

// The first byte is the version, and the messages are in the order of writing. Version 1 lists them
// in order of time too, and version 2 is for all other rings, so each has just one form.
pub spec fn rings_bytes(messages: [Message]) -> List<u8> {
  [if are_in_order(messages) { 1 } else { 2 }]
    + big_endian_bytes(messages.size, 1)
    + messages.flat_map(message_bytes)
}

pub spec fn message_bytes(message: Message) -> List<u8> {
  big_endian_bytes(message.moment, 1)
    + big_endian_bytes(Int(message.tint), 1)
    + caption_bytes(message.caption)
    + lines_bytes(message.lines)
}

pub spec fn caption_bytes(caption: Str) -> List<u8> {
  big_endian_bytes(caption.size, 1) + caption.bytes
}

pub spec fn lines_bytes(lines: [Line]) -> List<u8> {
  big_endian_bytes(lines.size, 2) + lines.flat_map(line_bytes)
}

pub spec fn line_bytes(line: Line) -> List<u8> {
  big_endian_bytes(line.points.size, 2) + line.points.flat_map(point_bytes)
}

pub spec fn point_bytes(point: Point) -> List<u8> {
  big_endian_bytes((point.x + 2047) * 4096 + point.y + 2047, 3)
}

// Whether a message's sizes fit in their bytes, and it has no empty line.
pub spec fn fits(message: Message) -> Bool {
  message.caption.size < 256 and lines_fit(message.lines)
}

pub spec fn lines_fit(lines: [Line]) -> Bool { lines.size < 65_536 and lines.all(line_fits) }
pub spec fn line_fits(line: Line) -> Bool { 0 < line.points.size < 65_536 }
