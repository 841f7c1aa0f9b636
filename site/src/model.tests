// A plain model of the page, for the long visits. It shares nothing with the page's state, and
// arranges and recolors by writing each message afresh.
import ./ink { Line }
import ./orbit { Moment }
import ./packing { pack }
import ./rings { Rings, Tint }
import ./scatter { plain_scatter }

// A whole copy of the rings, for one step of Undo. If the step was a move or a color, `followed` is
// the place in the order of writing of the message that it stopped at.
pub data Snapshot { rings: Rings, followed: Int? }

// What a visitor expects of the page.
// `link` is the one that was last opened or shared, and is none on the visitor's own rings.
pub data Model {
  rings: Rings,
  now: Moment,
  past: List<Snapshot> = [],
  future: List<Snapshot> = [],
  link: Text? = none,
}

pub fn Model.is_unsent(self) -> Bool {
  @link is some(link) and not @rings.messages.is_empty() and link != pack(@rings)
}

pub fn Model.change_to(edit self, take changed: Rings, followed: Int? = none) {
  @past.push(Snapshot { rings: replace(edit @rings, changed), followed })
  @future.clear()
}

pub fn Model.moments_as_written(self) -> List<Moment> {
  @rings.messages.map(message => message.moment)
}

// Writes each message afresh at its new moment, and stops at one of them.
pub fn Model.arrange(edit self, moments: [Moment], followed: Int) {
  var changed = Rings()
  for place, it in @rings.messages {
    changed.write(moments[place], it.lines, caption: it.caption, tint: it.tint) catch _ {
      panic("it fitted before")
    }
  }

  if changed != @rings { @change_to(changed, followed: followed) }
  @now = moments[followed]
}

pub fn Model.move(edit self, from: Moment, to: Moment) {
  var moments = @moments_as_written()
  place = moments.find(from) else panic("there's a message there")
  if moments.find(to) is some(other) { moments[other] = from }
  moments[place] = to
  @arrange(moments, place)
}

// Writes each message afresh, with the paused one in a new color, which no other may keep.
pub fn Model.recolor(edit self, tint: Tint) {
  place = @moments_as_written().find(@now) else panic("there's a message there")
  var tints = @rings.messages.map(message => message.tint), changed = Rings()
  if tints.find(tint) is some(other) { tints.swap(place, other) } else { tints[place] = tint }
  for at, it in @rings.messages {
    changed.write(it.moment, it.lines, caption: it.caption, tint: tints[at]) catch _ {
      panic("it fitted before")
    }
  }

  if changed != @rings { @change_to(changed, followed: place) }
}

pub fn Model.gathered_words(self) -> Text? { @rings.message_at(@now)?.caption }

// Any of the messages' moments, if there are some.
pub fn Model.pick(self, choice: Size) -> Moment? {
  @moments_as_written().get(choice % max(@rings.messages.size, 1))
}

pub fn Model.write(edit self, moment: Moment, lines: [Line], caption: Str) {
  var changed = @rings
  changed.write(moment, lines, caption: caption) catch _ { return }
  @change_to(changed)
  @now = moment
}

pub fn Model.return_to(edit self, other: Snapshot) {
  for moment in reverse 0..127 {
    if @rings.message_at(moment) != other.rings.message_at(moment) { @now = moment }
  }

  @rings = other.rings
  if other.followed is some(place) { @now = @rings.messages[place].moment }
}

pub fn Model.most_scattered(self) -> Moment {
  List<Moment>
      .filled_by(127, moment => moment)
      .filter(moment => not @rings.is_taken(moment))
      .min_by(moment => -plain_scatter(@rings, moment))
    else panic("some are free")
}
