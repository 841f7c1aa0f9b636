test "a lane makes its own number of turns in a cycle" {
  lane = each(0, 70, 239)
  grain = Grain { lane, angle: 0 }
  var laps = 0, previous = 0
  for step in 1..=cycle / 1024 {
    angle = angle_at(grain, 0, step * 1024 % cycle)
    if angle < previous { laps += 1 }
    previous = angle
  }

  expect laps == turns(lane) and previous == 0
}

test "a grain's time counts from the moment when it was written" {
  grain = Grain { lane: 70, angle: 1000 }
  expect angle_at(grain, 5, tick_of(5) + 10) == 1500
  expect angle_at(grain, 5, tick_of(5) - 10) == 500
  expect angle_at(grain, 0, cycle - 30) == full_turn - 500
}
