// What has been written in the rings: a few messages, each with its own moment and its own color.
import ./ink { Line }
import ./orbit { Grain, Moment }

pub table Tint | label: Str | color: Literal {
  gold         | "gold"     | "#ffd489"
  ice          | "ice blue" | "#8fdcff"
  rose         | "rose"     | "#ff9fbd"
  mint         | "mint"     | "#9af2c0"
  lilac        | "lilac"    | "#c6a9ff"
  ember        | "ember"    | "#ff9a66"
}

// Each message takes a tint. These two limits are what keep a frame quick to draw.
pub const most_messages = 6
pub const dust_per_message = 10_000

// `caption` has its words, if they were typed.
pub data Message {
  key moment: Moment,
  tint: Tint,
  caption: Text = "",
  lines: List<Line> = [],
  grains: List<Grain> = [],
  dust_used: Int = 0,
}

pub type Refusal = too_many_messages | out_of_dust | off_the_rings

pub type Rings { pub readonly messages: List<Message> }
  claim @messages.size <= most_messages

  // The messages are in order of time, and no two share a moment.
  claim every later in 0..@messages.size {
    every earlier in 0..later { @messages[earlier].moment < @messages[later].moment }
  }

pub fn Rings.new() -> Rings { Rings { messages: [] } }

pub fn Rings.message_at(self, moment: Moment) -> read Message? {
  @messages.first_where(message => message.moment == moment)
}

pub fn Rings.is_taken(self, moment: Moment) -> Bool {
  @messages.any(message => message.moment == moment)
}

pub fn Rings.is_full(self) -> Bool { @messages.size == most_messages }

pub fn Rings.moments(self) -> List<Moment> { @messages.map(message => message.moment) }

// The earliest moment at which two sets of rings have different messages.
pub fn Rings.first_difference(self, other: Rings) -> Moment? {
  (@moments() + other.moments())
    .filter(moment => @message_at(moment) != other.message_at(moment))
    .min()
}

pub fn Rings.dust_left(self, moment: Moment) -> Int {
  dust_per_message - (@message_at(moment)?.dust_used else 0)
}

// The tint that the pen has at a moment: that of the message there, or else one that's unused.
pub fn Rings.tint_at(self, moment: Moment) -> Tint {
  if @message_at(moment) is some(message) { return message.tint }
  Tint.all.first_where(tint => @messages.all(message => message.tint != tint)) else :gold
}

// Why this much more ink can't be written at a moment, if it can't.
pub fn Rings.refusal_of(self, moment: Moment, dust: Int) -> Refusal? {
  if @is_full() and not @is_taken(moment) { return :too_many_messages }
  if dust > @dust_left(moment) { return :out_of_dust }
  none
}

// Adds lines to the message at a moment, or starts one there with this caption and tint.
pub fn Rings.write(
  edit self,
  moment: Moment,
  lines: [Line],
  caption: Str = "",
  tint: Tint? = none,
) {
  claim if fails { identical(self, old self) } else { @is_taken(moment) }

  // Writing one message never disturbs another.
  claim every other in old @messages { other.moment == moment or @messages.has(other) }

  dust = lines.sum(line => line.dust())
  if @refusal_of(moment, dust) is some(refusal) { fail refusal }
  grains = lines.flat_map(line => line.grains())
  if grains.is_empty() { fail Refusal.off_the_rings }

  place = @messages.find_where(message => message.moment >= moment) else @messages.size
  if not @is_taken(moment) {
    @messages.insert(place, Message { moment, tint: tint else @tint_at(moment), caption })
  }

  edit message = @messages[place]
  message.lines.extend(lines)
  message.grains.append(grains)
  message.dust_used += dust
}

pub fn Rings.erase(edit self, moment: Moment) {
  claim @messages == (old @messages).filter(message => message.moment != moment)

  @messages.retain(message => message.moment != moment)
}
