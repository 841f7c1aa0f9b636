// The clock that the rings turn by. A message is only readable for a sliver of the cycle, so the
// clock hurries between messages, slows as one gathers, and rests on it. It's one clock for every
// lane, so its pace changes none of their rules.
import ./orbit { Moment, Tick, cycle, moment_count, tick_of, ticks_between, ticks_per_moment }

pub const rest_ms = 1800

// A clock that's held glides to its moment and stays there.
pub type Mode = held(at: Moment) | resting(ms_left: Int) | running

pub data Player { tick: Tick, mode: Mode }

pub fn Player.held_at(moment: Moment) -> Player {
  Player { tick: tick_of(moment), mode: :held(moment) }
}

// Starts where the message at this moment is a spiral that's about to unwind.
pub fn Player.approaching(moment: Moment, stops: [Moment]) -> Player {
  // No message is on show yet, and none comes before this one.
  claim result.mode == :running and ticks_until(result.tick, moment) <= 2 * ticks_per_moment
  claim every stop in stops {
    result.tick != tick_of(stop)
      and ticks_until(result.tick, moment) <= ticks_until(result.tick, stop)
  }

  since_previous = stops.map(stop => ticks_until(tick_of(stop), moment)).min() else cycle
  lead = min(2 * ticks_per_moment, since_previous / 2)
  Player { tick: (tick_of(moment) - lead).floor_mod(cycle), mode: :running }
}

pub fn Player.is_playing(self) -> Bool { @mode is not :held(_) }

// The moment that it's held at, or else the nearest one.
pub fn Player.moment(self) -> Moment {
  claim if @mode is :held(moment) {
    result == moment
  } else {
    2 * shortest_way(@tick, result).abs() <= ticks_per_moment
  }

  if @mode is :held(moment) { return moment }
  (@tick + ticks_per_moment / 2) / ticks_per_moment % moment_count
}

// Lets some time pass. `stops` has the messages' moments.
pub fn Player.advance(edit self, ms: Size, stops: [Moment]) {
  // The messages play in turn. However slow a frame is, the clock never passes one without landing
  // on its very tick and resting there.
  claim if (old @mode) is :running {
    every stop in stops {
      ticks_between(old @tick, @tick) <= ticks_until(old @tick, stop)
        and (@tick != tick_of(stop) or @mode == :resting(rest_ms))
    }
  }

  // It rests nowhere else, and goes on playing until it's paused.
  claim if (old @mode) is :running {
    @mode == :running or stops.any(stop => @tick == tick_of(stop))
  }

  claim @is_playing() == old @is_playing()

  // It never stalls between messages, and never moves during a rest.
  claim if (old @mode) is :running { @tick != old @tick }
  claim if (old @mode) is :resting(_) { @tick == old @tick }

  // A rest runs down with the time, and then the clock goes on.
  claim if (old @mode) is :resting(ms_left) {
    if ms >= ms_left { @mode == :running } else { @mode == :resting(ms_left - ms) }
  }

  // A held clock gets nearer to its moment at every frame, and never overshoots.
  claim if (old @mode) is :held(moment) {
    @mode == :held(moment)
      and (@tick == tick_of(moment)
        or shortest_way(@tick, moment).abs() < shortest_way(old @tick, moment).abs()
          and (shortest_way(@tick, moment) > 0) == (shortest_way(old @tick, moment) > 0))
  }

  // A clock that has stopped at its moment stays there.
  claim if old self == Player.held_at(old @moment()) { self == old self }

  step = (@speed(stops).abs() * F64(ms) / 1000.0).round().to_int_clamped(1, cycle / 2)
  match @mode {
    :held(moment) =>
      @tick = (@tick + shortest_way(@tick, moment).clamp(-step, step)).floor_mod(cycle)
    :resting(ms_left) => @mode = if ms_left > ms { :resting(ms_left - ms) } else { :running }
    :running => {
      ahead = ticks_to_next(@tick, stops)
      @tick = (@tick + min(step, ahead)) % cycle
      if ahead <= step { @mode = :resting(rest_ms) }
    }
  }
}

// How fast the clock is going, in ticks a second. It's negative if it's gliding backward.
pub fn Player.speed(self, stops: [Moment]) -> F64 {
  match @mode {
    :held(moment) => {
      way = shortest_way(@tick, moment)
      if way == 0 { 0.0 } else { glide_haste * pace(way.abs()) * F64(way).sign() }
    }
    :resting(_) => 0.0
    :running => pace(stops.map(stop => shortest_way(@tick, stop).abs()).min() else idle_distance)
  }
}

const glide_haste = 5.0

// Empty rings turn as they would at this many ticks from a message.
const idle_distance = 1500

// The speed at a distance from a message. With this power, the distance grows as the cube of the
// time, so a message leans for a second or two, winds up for a few more, and only then blurs.
fn pace(distance: Int) -> F64 {
  cycles = F64(distance) / F64(cycle)
  F64(cycle) * (0.00005 + 0.24 * cycles.pow(2.0 / 3.0))
}

// The ticks from here to a moment, forward or backward, whichever is less.
pub fn shortest_way(tick: Tick, moment: Moment) -> Int {
  claim (tick + result).floor_mod(cycle) == tick_of(moment) and 2 * result.abs() <= cycle

  ahead = ticks_between(tick, tick_of(moment))
  if ahead <= cycle / 2 { ahead } else { ahead - cycle }
}

// From a moment's own tick, its next coming is a whole cycle away.
fn ticks_until(tick: Tick, moment: Moment) -> Int {
  claim (tick + result) % cycle == tick_of(moment) and 1 <= result <= cycle

  if tick == tick_of(moment) { cycle } else { ticks_between(tick, tick_of(moment)) }
}

fn ticks_to_next(tick: Tick, stops: [Moment]) -> Int {
  stops.map(stop => ticks_until(tick, stop)).min() else cycle
}
