import test_tabs { BrowserTab, css }
import ./lettering { lines_for }
import ./orbit { cycle }
import ./rings { Rings }
import ./screen { camera_of }
import ./visitor { move_by_field, open_still, point_to }

test "no message's light jumps as the rings turn, however close its neighbors are" {
  stops: List<Moment> = [0, 1, 3, 64, 126]
  moment = each(stops)
  for tick in 0..cycle by 256 {
    step = nearness_of(moment, (tick + 256) % cycle, stops) - nearness_of(moment, tick, stops)
    expect step.abs() < 0.01
  }
}

// With no other message close by, one is as bright as it always was.
expect nearness_of(0, tick_of(10), [0, 11]) == 1.0 / 3.5

// The light on the canvas at some of a message's grains, while the rings stand at a moment.
fn light_of(tab: BrowserTab, message: Message, now: Moment) -> Int {
  lens = camera_of(tab)
  var light = 0
  for index in 0..message.grains.size by 40 {
    grain = message.grains[index]
    angle = F64(angle_at(grain, message.moment, tick_of(now))) * radians_per_step
    radius = F64(inner_radius + grain.lane) + 0.5
    (x, y) = lens.to_screen(radius * angle.cos(), -radius * angle.sin())
    light += tab.color_at(css("#dust"), x, y).a
  }

  light
}

fn rings_with(written: [(Moment, Text)]) -> Rings {
  var rings = Rings()
  for (moment, words) in written { rings.write(moment, lines_for(words), caption: words) }
  rings
}

test "a message that's moved beside a gathered one is as dim as it was far off" with test_tabs {
  set_time_limit(180s)
  far = rings_with([(0, "FIRST ONE"), (63, "SECOND ONE")])
  near = rings_with([(0, "FIRST ONE"), (1, "SECOND ONE")])
  tab = open_still(far)
  first_whole = light_of(tab, far.messages[0], 0)
  second_far_off = light_of(tab, far.messages[1], 0)
  tab.type("Moment in the cycle", "64")
  second_whole = light_of(tab, far.messages[1], 63)

  // Each figure takes in a little of the other message's dust.
  move_by_field(tab, "2")
  expect (light_of(tab, near.messages[1], 1) - second_whole).abs() < second_whole / 100
  expect light_of(tab, near.messages[0], 1) < first_whole / 3
  tab.type("Moment in the cycle", "1")
  expect 0 < light_of(tab, near.messages[1], 0) <= second_far_off
}

test "a message is bright beside a free moment, until a pen begins another there" with test_tabs {
  set_time_limit(120s)
  rings = rings_with([(0, "FIRST ONE")])
  tab = open_still(rings)
  tab.type("Moment in the cycle", "2")
  alone = light_of(tab, rings.messages[0], 1)
  point_to(tab, -300, 0)
  tab.pointer_down()
  under_pen = light_of(tab, rings.messages[0], 1)
  tab.pointer_up()
  expect under_pen < alone / 2 and light_of(tab, rings.messages[0], 1) == under_pen
}
