// The ticks that a playing clock rests at, in order, with the time at which it reaches each.
fn rests(start: Moment, stops: [Moment], frame_ms: Size, seconds: Int) -> List<(Tick, Int)> {
  var player = Player { tick: tick_of(start), mode: :running }
  var found = List<(Tick, Int)>()
  for frame in 1..=seconds * 1000 / frame_ms {
    player.advance(frame_ms, stops)
    if player.mode == :resting(rest_ms) { found.push((player.tick, frame * frame_ms)) }
  }

  found
}

test "messages come round in turn, at any frame rate" {
  ticks = rests(50, [3, 4, 100], each(4, 16, 250), 120).map(rest => rest.0)
  expect ticks[..6] == [100, 3, 4, 100, 3, 4].map(moment => moment * 32_768)
}

test "a lone message is back within about twenty seconds, at any frame rate" {
  (tick, ms) = rests(9, [9], each(4, 16, 100), 30)[0]
  expect tick == tick_of(9) and 15_000 < ms < 21_000
}

test "the clock is slower the nearer it is to any message" {
  side = each(1, -1)
  speeds = [0, 1000, 32_768, 10 * 32_768].map(
    away => Player { tick: tick_of(100) + side * away, mode: :running }.speed([
      3, 20, 40, 60, 70, 100,
    ])
  )
  expect every i in 1..4 { speeds[i] > 3.0 * speeds[i - 1] }
}

test "a rest lasts as long as it should" {
  var player = Player { tick: 0, mode: :resting(rest_ms) }
  player.advance(rest_ms - 1, [0])
  expect player.mode == :resting(1)
  player.advance(1, [0])
  expect player.mode == :running
}

test "a held clock reaches its moment within three seconds" (tick: Tick, moment: Moment) {
  var player = Player { tick, mode: :held(moment) }
  for _ in 0..180 { player.advance(16, []) }
  expect player == Player.held_at(moment) and player.speed([]) == 0.0
}

test "a held clock takes the shorter way, even over the end of the cycle" {
  var player = Player { tick: 0, mode: :held(126) }
  player.advance(16, [])
  expect player.tick > tick_of(126)
}

expect Player { tick: cycle - 1, mode: :running }.moment() == 0
expect Player { tick: tick_of(7) + 16_383, mode: :running }.moment() == 7
expect Player { tick: tick_of(7) + 16_384, mode: :running }.moment() == 8
