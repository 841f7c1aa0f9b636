import ./ink { line_through }
import ./lanes { turns }
import ./rings { rings_with_spokes }

// The same measure, worked out in fractions of a turn and with a set.
pub fn plain_scatter(rings: Rings, moment: Int) -> Int {
  var touched = Set<(Int, Int, Int)>()
  for message in rings.messages {
    for grain in message.grains {
      slip = (turns(grain.lane) * (moment - message.moment)).floor_mod(127)
      place = F64(grain.angle + slip * 32_768) / F64(full_turn)
      sector = (place * 64.0 + 1e-9).floor().to_int_clamped() % 64
      touched.add((message.moment, grain.lane / 16, sector))
    }
  }

  touched.size
}

test "scatter agrees with a plain count" (first: Moment, second: Moment, moment: Moment) {
  var rings = rings_with_spokes([first])
  rings.write(second, [line_through([(-300, 100), (200, 250)])])
  expect scatter_at(rings, moment) == plain_scatter(rings, moment)
}

test "empty rings suggest the first moment" {
  expect survey(Rings()) == Survey { scatter: List.filled(127, 0), suggested: 0 }
}

test "a drawing is least scattered at its own moment, and far more so at the suggested one" {
  var rings = Rings()
  rings.write(20, [line_through([(-150, 230), (-75, 340), (0, 230), (75, 340), (150, 230)])])
  found = survey(rings)
  expect found.scatter.min() == found.scatter[20]
  expect found.scatter.max() == found.scatter[found.suggested]
  expect found.scatter[found.suggested] > 3 * found.scatter[20]
}

test "a taken moment is passed over, even if it's the most scattered" {
  var scatter = List.filled(moment_count, 1)
  scatter[5] = 9
  scatter[70] = 4
  scatter[90] = 4
  expect best_free_moment(rings_with_spokes([5]), scatter) == 70
}
