// Where a grain is at any time. Times and angles are whole numbers, so nothing is ever rounded, and
// a drawing comes back exactly however long the rings have been turning.
import ./lanes { Lane, turns }

// The cycle is sampled at this many moments, and a message belongs to one of them. The number is a
// prime, and is more than any lane's turns. With 120, say, every other lane would be back in place
// halfway through the cycle, and a message could be read at somebody else's moment.
pub const moment_count = 127
pub const ticks_per_moment = 32_768
pub const cycle = moment_count * ticks_per_moment

// A turn has as many steps as the cycle has ticks, so a lane moves by its `turns` at each tick.
pub const full_turn = cycle

pub type Moment = Int where 0 <= it < moment_count
pub type Tick = Int where 0 <= it < cycle
pub type Angle = Int where 0 <= it < full_turn

// A speck of ink, at the place where it was written.
pub data Grain { lane: Lane, angle: Angle }

pub fn tick_of(moment: Moment) -> Tick { moment * ticks_per_moment }

// How long it is from one tick to the next time that the cycle reaches another.
pub fn ticks_between(from: Tick, to: Tick) -> Tick {
  claim (from + result) % cycle == to

  if to >= from { to - from } else { to - from + cycle }
}

pub fn angle_at(grain: Grain, written: Moment, now: Tick) -> Angle {
  (grain.angle + turns(grain.lane) * ticks_between(tick_of(written), now)) % full_turn
}

// Each drawing returns exactly.
pub proof fn returns_exactly(grain: Grain, written: Moment) {
  claim angle_at(grain, written, tick_of(written)) == grain.angle
}

// At every tick a grain moves on by its lane's speed, even as one cycle ends and the next begins.
// So it makes its lane's whole number of turns in a cycle, and gets home without a jump.
pub proof fn moves_steadily(grain: Grain, written: Moment, now: Tick, next: Tick) {
  require next == (now + 1) % cycle
  claim angle_at(grain, written, next)
    == (angle_at(grain, written, now) + turns(grain.lane)) % full_turn
}

// At any moment but their own, two grains whose lanes differ in speed have slipped against each
// other, by at least a 127th of a turn either way round.
pub proof fn is_scrambled_elsewhere(a: Grain, b: Grain, written: Moment, other: Moment) {
  require other != written and turns(a.lane) != turns(b.lane)
  claim full_turn <= 127 * slip(a, b, written, other) <= 126 * full_turn

  spec steps = ticks_between(tick_of(written), tick_of(other)) / ticks_per_moment
  spec lead = turns(a.lane) - turns(b.lane)

  // The slip is a whole number of 127ths of a turn, so it's enough that this number isn't zero.
  prove slip(a, b, written, other) == (lead * steps).floor_mod(moment_count) * ticks_per_moment
  moment_count_is_prime(lead.abs(), steps)
}

// So no part of a message that's more than 8 lanes deep ever goes round in one piece.
pub proof fn comes_apart_elsewhere(inner: Grain, outer: Grain, written: Moment, other: Moment) {
  require other != written and outer.lane >= inner.lane + 8
  claim full_turn <= 127 * slip(inner, outer, written, other) <= 126 * full_turn

  is_scrambled_elsewhere(inner, outer, written, other)
}

// How far one grain has moved against another since they were written, as an angle.
spec fn slip(a: Grain, b: Grain, written: Moment, other: Moment) -> Int {
  apart = angle_at(a, written, tick_of(other)) - angle_at(b, written, tick_of(other))
  (apart - (a.angle - b.angle)).floor_mod(full_turn)
}

spec fn is_whole_turns(lead: Int, steps: Int) -> Bool { lead * steps % moment_count == 0 }

// A prime divides no product of two smaller numbers.
proof fn moment_count_is_prime(lead: Int, steps: Int) {
  require 0 < lead < moment_count and 0 < steps < moment_count
  claim not is_whole_turns(lead, steps)

  prove every a in 1..moment_count {
    every b in 1..moment_count { not is_whole_turns(a, b) }
  }
}
