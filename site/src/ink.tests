pub fn line_through(places: [(Int, Int)]) -> Line {
  Line { points: places.map(((x, y)) => Point { x, y }) }
}

expect grain_at(170.0, 0.0) == Grain { lane: 0, angle: 0 }
expect grain_at(0.0, -409.9) == Grain { lane: 239, angle: full_turn / 4 }
expect grain_at(0.0, 300.0) == Grain { lane: 130, angle: full_turn / 4 * 3 }
expect grain_at(169.9, 0.0) is none
expect grain_at(-410.0, 0.0) is none

test "a line's grains lie along all of it" {
  line = line_through([(0, 200), (0, 400)])
  lanes = line.grains().map(grain => grain.lane)
  expect line.dust() == 16 + 320 and lanes.size == line.dust()
  expect every lane in lanes { 25 <= lane <= 235 }
  expect every band in 3..23 { lanes.any(lane => lane / 10 == band) }
  expect every grain in line.grains() { (grain.angle - full_turn / 4 * 3).abs() < full_turn / 300 }
}

test "ink that misses the rings is lost" {
  expect line_through([(-100, 0), (100, 0)]).grains().is_empty()
  expect line_through([]).grains().is_empty()
  expect line_through([(300, 0)]).grains().size == 16
}

test "a line keeps its grains as it grows" {
  short = line_through([(0, 200), (50, 300)]).grains()
  long = line_through([(0, 200), (50, 300), (90, 250)]).grains()
  expect long.size > short.size and long[..short.size] == short
}
