// The rings are divided into lanes, and each lane has its own speed. All distances in the rings'
// plane are measured in lane widths, from the planet's center.

pub const lane_count = 240
pub const planet_radius = 136
pub const inner_radius = 170
pub const outer_radius = inner_radius + lane_count

// Lane 0 is the one nearest the planet.
pub type Lane = Int where 0 <= it < lane_count

// The speeds follow Kepler's third law, from this many orbits in a cycle for the innermost lane.
const inner_orbits = 144

// We watch from a moon just outside the rings, whose own orbits come off every lane's. That leaves
// the shear as it was, and keeps the whole drawing from racing round the planet.
const moon_orbits = 36

fn exact_turns(lane: Int) -> F64 {
  ratio = F64(inner_radius) / F64(inner_radius + lane)
  F64(inner_orbits) * ratio * ratio.sqrt() - F64(moon_orbits)
}

const rounded_turns: List<Int> =
  List.filled_by(lane_count, lane => exact_turns(lane).round().to_int_clamped())

pub const most_turns = inner_orbits - moon_orbits

// How many times a lane goes round in one cycle.
pub fn turns(lane: Lane) -> Int {
  claim 1 <= result <= most_turns

  rounded_turns[lane]
}

// Each speed is the whole number that's nearest to the true one.
claim every lane in 0..lane_count { (F64(turns(lane)) - exact_turns(lane)).abs() <= 0.5 }

// The same, from Kepler's law alone and with nothing rounded: the square of a lane's orbits times
// the cube of its radius is the same for all. Orbits are counted in halves here, to bracket the
// true one.
claim every lane in 0..lane_count {
  kepler(2 * (turns(lane) + 36) - 1, 170 + lane)
    <= kepler(2 * 144, 170)
    <= kepler(2 * (turns(lane) + 36) + 1, 170 + lane)
}

spec fn kepler(orbits: Int, radius: Int) -> Int { orbits * orbits * radius * radius * radius }

// No outer lane turns faster than an inner one.
claim every outer in 0..lane_count {
  every inner in 0..outer { turns(outer) <= turns(inner) }
}

// Rounding gives some neighbors the same speed, but never so many that a drawing could ride on
// them.
claim every outer in 8..lane_count { turns(outer) < turns(outer - 8) }
