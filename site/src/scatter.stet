// How scattered the messages are at each moment, and so where a new one would be easiest to read.
//
// The rings are cut into small patches, and a message is as scattered as the number of patches that
// it touches. Its distance from home would be a poor measure, since a word that has gone halfway
// round in one piece is as readable as ever.
import ./lanes { lane_count }
import ./orbit { Grain, Moment, angle_at, full_turn, moment_count, tick_of }
import ./rings { Message, Rings }

const lanes_per_band = 16
const sector_count = 64
const patch_count = lane_count / lanes_per_band * sector_count

fn patch_at(grain: Grain, written: Moment, moment: Moment) -> Int {
  // There are 15 bands of 16 lanes, and each is cut into 64 equal sectors.
  spec angle = angle_at(grain, written, tick_of(moment))
  claim 0 <= result < 960 and result / 64 == grain.lane / 16
  claim result % 64 * full_turn <= 64 * angle < (result % 64 + 1) * full_turn

  sector = angle_at(grain, written, tick_of(moment)) / (full_turn / sector_count)
  grain.lane / lanes_per_band * sector_count + sector
}

spec fn patches_with_grains(message: Message, moment: Moment) -> Int {
  range_list(0, 960)
    .count(patch => message.grains.any(grain => patch_at(grain, message.moment, moment) == patch))
}

fn patches_touched(message: Message, moment: Moment) -> Int {
  claim result == patches_with_grains(message, moment)

  var is_touched = List.filled(patch_count, false)
  for done, grain in message.grains {
    invariant every patch in 0..patch_count {
      is_touched[patch]
        == message.grains[..done].any(it => patch_at(it, message.moment, moment) == patch)
    }

    is_touched[patch_at(grain, message.moment, moment)] = true
  }

  is_touched.count(it => it)
}

pub fn scatter_at(rings: Rings, moment: Moment) -> Int {
  claim result == rings.messages.sum(message => patches_with_grains(message, moment))

  rings.messages.sum(message => patches_touched(message, moment))
}

// `scatter` has a figure for each moment.
pub data Survey { scatter: List<Int>, suggested: Moment }

pub fn survey(rings: Rings) -> Survey {
  claim never panics
  claim result.scatter.size == moment_count
  claim every moment in 0..moment_count { result.scatter[moment] == scatter_at(rings, moment) }

  // The suggestion never lands a new message on top of an old one.
  claim not rings.is_taken(result.suggested)

  // At no other free moment are the messages more scattered.
  claim every moment in 0..moment_count {
    rings.is_taken(moment) or scatter_at(rings, moment) <= scatter_at(rings, result.suggested)
  }

  scatter = List.filled_by(moment_count, moment => scatter_at(rings, moment))
  Survey { suggested: best_free_moment(rings, scatter), scatter }
}

// The earliest moment wins a tie.
fn best_free_moment(rings: Rings, scatter: [Int]) -> Moment {
  require scatter.size == moment_count
  claim not rings.is_taken(result)
  claim every moment in 0..moment_count {
    rings.is_taken(moment) or scatter[moment] <= scatter[result]
  }

  var best: Moment? = none
  for moment in 0..moment_count {
    if rings.is_taken(moment) { continue }
    if best is some(leader) and scatter[leader] >= scatter[moment] { continue }
    best = moment
  }

  proof a_moment_is_free(rings)
  best else panic("there are more moments than messages")
}

proof fn a_moment_is_free(rings: Rings) {
  claim any moment in 0..moment_count { not rings.is_taken(moment) }

  if every moment in 0..moment_count { rings.is_taken(moment) } {
    pigeonhole(
      range_list(0, moment_count),
      moment => moment,
      rings.messages.map(it => Int(it.moment)),
    )
  }
}
