// What has been written in the rings: a few messages, each with its own moment and its own color.
import ./ink { Line }
import ./orbit { Grain, Moment, moment_count }

pub table Tint | label: Str | color: Literal {
  gold         | "gold"     | "#ffd489"
  ice          | "ice blue" | "#8fdcff"
  rose         | "rose"     | "#ff9fbd"
  mint         | "mint"     | "#9af2c0"
  lilac        | "lilac"    | "#c6a9ff"
  ember        | "ember"    | "#ff9a66"
}

// Each message takes a tint. These two limits are what keep a frame quick to draw.
pub const most_messages = 6
pub const dust_per_message = 10_000

// Its tint stays with it wherever it's moved. `caption` has its words, if they were typed.
pub data Message {
  moment: Moment,
  key tint: Tint,
  caption: Text = "",
  lines: List<Line> = [],
  grains: List<Grain> = [],
  dust_used: Int = 0,
}

pub type Refusal = too_many_messages | out_of_dust | off_the_rings

// The messages are in the order that they were begun.
pub type Rings { pub readonly messages: List<Message> }
  claim @messages.size <= 6

  // No two share a moment.
  claim @messages.all_distinct(message => message.moment)

  // No two share a tint, which is how a visitor tells them apart.
  claim @messages.all_distinct(message => message.tint)

  // No message is empty, or has more than 10,000 grains.
  claim every message in @messages { 1 <= message.grains.size <= message.dust_used <= 10_000 }

  // Only a message's lines are saved, so its grains and its dust have to follow from them.
  claim every message in @messages {
    message.grains == grains_of(message.lines) and message.dust_used == dust_of(message.lines)
  }

  // A longer caption couldn't be saved, and a line with no points couldn't be read back.
  claim every message in @messages {
    message.caption.size < 256 and message.lines.all(line => line.points.size > 0)
  }

spec fn grains_of(lines: [Line]) -> [Grain] { lines.flat_map(line => line.grains()) }
spec fn dust_of(lines: [Line]) -> Int { lines.sum(line => line.dust()) }

proof fn dust_covers_grains(lines: [Line]) {
  claim grains_of(lines).size <= dust_of(lines)

  if lines.size > 0 { dust_covers_grains(lines[..lines.size - 1]) }
}

pub fn Rings.new() -> Rings { Rings { messages: [] } }

pub fn Rings.message_at(self, moment: Moment) -> read Message? {
  claim if result is some(found) { found.moment == moment and @messages.has(found) }
  claim every message in @messages { message.moment != moment or result == message }

  @messages.first_where(message => message.moment == moment)
}

// Where the message at a moment comes in the order of writing.
pub fn Rings.place_at(self, moment: Moment) -> Size? {
  @messages.find_where(message => message.moment == moment)
}

pub fn Rings.is_taken(self, moment: Moment) -> Bool {
  claim result == (@message_at(moment) is not none)

  @messages.any(message => message.moment == moment)
}

pub fn Rings.is_full(self) -> Bool { @messages.size == most_messages }

// The moments that are in use, in order of time.
pub fn Rings.moments(self) -> List<Moment> {
  claim every moment in 0..moment_count { result.has(moment) == @is_taken(moment) }
  claim result.size == @messages.size
  claim every later in 0..result.size {
    every earlier in 0..later { result[earlier] < result[later] }
  }

  @messages.map(message => message.moment).sorted()
}

pub fn Rings.in_order_of_play(self) -> List<Message> {
  claim is_permutation(result, @messages)
  claim every later in 0..result.size {
    every earlier in 0..later { result[earlier].moment < result[later].moment }
  }

  @messages.sorted_by(message => message.moment)
}

// Whether each message gathers before all those that were begun after it.
pub spec fn are_in_order(messages: [Message]) -> Bool {
  every later in 0..messages.size {
    every earlier in 0..later { messages[earlier].moment < messages[later].moment }
  }
}

pub fn Rings.plays_as_written(self) -> Bool {
  claim result == are_in_order(@messages)

  @messages.map(message => message.moment) == @moments()
}

// The earliest moment at which two sets of rings have different messages.
pub fn Rings.first_difference(self, other: Rings) -> Moment? {
  (@moments() + other.moments())
    .filter(moment => @message_at(moment) != other.message_at(moment))
    .min()
}

pub fn Rings.dust_left(self, moment: Moment) -> Int {
  dust_per_message - (@message_at(moment)?.dust_used else 0)
}

pub fn Rings.has_tint(self, tint: Tint) -> Bool { @messages.any(message => message.tint == tint) }

// The tint that the pen has at a moment: that of the message there, or else one that's unused.
pub fn Rings.tint_at(self, moment: Moment) -> Tint {
  claim if @message_at(moment) is some(message) {
    result == message.tint
  } else {
    @is_full() or not @has_tint(result)
  }

  if @message_at(moment) is some(message) { return message.tint }
  Tint.all.first_where(tint => not @has_tint(tint)) else :gold
}

// Why this much more ink can't be written at a moment, if it can't.
pub fn Rings.refusal_of(self, moment: Moment, dust: Int) -> Refusal? {
  if @is_full() and not @is_taken(moment) { return :too_many_messages }
  if dust > @dust_left(moment) { return :out_of_dust }
  none
}

// Adds lines to the message at a moment, or starts one there with this caption and tint.
pub fn Rings.write(
  edit self,
  moment: Moment,
  lines: [Line],
  caption: Str = "",
  tint: Tint? = none,
) {
  require caption.size < 256 and lines.all(line => line.points.size > 0)
  proved require if tint is some(chosen) { not @has_tint(chosen) }

  spec earlier = old @message_at(moment)
  spec has_room = earlier is not none or (old @messages).size < 6
  spec has_dust = (earlier?.dust_used else 0) + dust_of(lines) <= 10_000
  spec lands = grains_of(lines).size > 0

  // Lines are accepted just when they're within the limits, and a refusal gives a true reason.
  claim succeeds == (has_room and has_dust and lands)
  claim if fails Refusal.too_many_messages { not has_room }
  claim if fails Refusal.out_of_dust { not has_dust }
  claim if fails Refusal.off_the_rings { not lands }
  claim if fails { identical(self, old self) }

  // The message keeps all that it had, and gains all that's new.
  claim if succeeds {
    @message_at(moment) is some(written)
      and if earlier is some(kept) {
        written.lines == kept.lines + lines
          and written.grains == kept.grains + grains_of(lines)
          and written.tint == kept.tint
          and written.caption == kept.caption
      } else {
        written.lines == lines
          and written.grains == grains_of(lines)
          and written.tint == (tint else old @tint_at(moment))
          and written.caption == caption
      }
  }

  // Writing one message never disturbs another, or makes one appear.
  claim every other in old @messages { other.moment == moment or @messages.has(other) }
  claim every other in @messages { other.moment == moment or (old @messages).has(other) }

  // Each keeps its place in the order of writing, and a new one comes last.
  claim every place, other in old @messages { @messages[place].tint == other.tint }

  dust = lines.sum(line => line.dust())
  if @refusal_of(moment, dust) is some(refusal) { fail refusal }
  grains = lines.flat_map(line => line.grains())
  proof dust_covers_grains(lines)
  if grains.is_empty() { fail Refusal.off_the_rings }

  place = @messages.find_where(message => message.moment == moment) else @messages.size
  if not @is_taken(moment) {
    @messages.push(Message { moment, tint: tint else @tint_at(moment), caption })
  }

  edit message = @messages[place]
  message.lines.extend(lines)
  message.grains.append(grains)
  message.dust_used += dust
}

pub fn Rings.erase(edit self, moment: Moment) {
  claim @messages == (old @messages).filter(message => message.moment != moment)

  @messages.retain(message => message.moment != moment)
}

// Where a message gathers once two moments have traded whatever they hold.
pub fn after_trade(moment: Moment, from: Moment, to: Moment) -> Moment {
  if moment == from { to } else if moment == to { from } else { moment }
}

// Whether these are the same messages, in the same order of writing, whenever they gather.
spec fn differ_only_in_time(before: [Message], after: [Message]) -> Bool {
  before.size == after.size and every place, message in before {
    after[place] == Message { ..message, moment: after[place].moment }
  }
}

// Moves the message at one moment to another. If that's taken, the two messages trade.
pub fn Rings.move(edit self, from: Moment, to: Moment) {
  claim differ_only_in_time(old @messages, @messages)
  claim every place, message in old @messages {
    (message.moment != from or @messages[place].moment == to)
      and (message.moment != to or @messages[place].moment == from)
  }

  // A message that wasn't moved or traded keeps its own moment.
  claim every place, message in old @messages {
    message.moment == from or message.moment == to or @messages[place] == message
  }

  for edit message in @messages { message.moment = after_trade(message.moment, from, to) }
}

// Deals out the moments that are in use, the earliest to the message that was begun first.
pub fn Rings.play_as_written(edit self) {
  claim differ_only_in_time(old @messages, @messages) and are_in_order(@messages)
  claim every moment in 0..moment_count { @is_taken(moment) == old @is_taken(moment) }

  // It changes something just when the rings don't play as written already.
  claim (self == old self) == old @plays_as_written()

  moments = @moments()
  for place in 0..moments.size { @messages[place].moment = moments[place] }
}

// The tint that a message has once two tints have changed hands.
fn Tint.after_trade(self, from: Tint, to: Tint) -> Tint {
  if self == from { to } else if self == to { from } else { self }
}

// Gives a tint to the message at a moment, if there is one. If another has it, the two trade.
pub fn Rings.recolor(edit self, moment: Moment, tint: Tint) {
  spec chosen = old @message_at(moment)

  // No message's words, grains, moment or place in the order of writing changes.
  claim @messages.size == (old @messages).size
  claim every place, message in old @messages {
    @messages[place] == Message { ..message, tint: @messages[place].tint }
  }

  claim every place, message in old @messages {
    (message.moment != moment or @messages[place].tint == tint)
      and (message.tint != tint or @messages[place].tint == (chosen?.tint else tint))
  }

  // A message that wasn't chosen, and didn't have that tint, keeps its own.
  claim every place, message in old @messages {
    message.moment == moment or message.tint == tint or @messages[place] == message
  }

  former = @message_at(moment)?.tint else return
  for edit message in @messages { message.tint = message.tint.after_trade(former, tint) }
}

// The moment of the message that plays just before this one, unless this is the first.
pub fn Rings.moment_before(self, moment: Moment) -> Moment? {
  claim if result is some(found) { found < moment and @is_taken(found) }
  claim every other in @messages { other.moment >= moment or other.moment <= (result else -1) }

  @moments().last_where(other => other < moment)
}

// The moment of the message that plays just after this one, unless this is the last.
pub fn Rings.moment_after(self, moment: Moment) -> Moment? {
  claim if result is some(found) { found > moment and @is_taken(found) }
  claim every other in @messages { other.moment <= moment or other.moment >= (result else 127) }

  @moments().first_where(other => other > moment)
}
