import ./ink { line_through }

// It crosses 200 lanes, and uses 336 grains.
pub fn spoke() -> Line { line_through([(0, 200), (0, 400)]) }

pub fn rings_with_spokes(moments: [Moment]) -> Rings {
  var rings = Rings()
  for moment in moments { rings.write(moment, [spoke()]) }
  rings
}

test "lines at one moment make one message, and messages play in order of time" {
  rings = rings_with_spokes([90, 10, 90, 40])
  expect rings.moments() == [10, 40, 90]
  expect rings.in_order_of_play().map(message => message.grains.size) == [336, 336, 672]
  expect rings.in_order_of_play().map(message => message.tint) == [Tint.ice, :rose, :gold]
  expect rings.dust_left(90) == 10_000 - 672 and rings.dust_left(91) == 10_000
}

test "more ink keeps a message's place in the order of writing, and a new message comes last" {
  var rings = rings_with_spokes([90, 10, 40, 90])
  rings.erase(10)
  rings.write(5, [spoke()])
  expect rings.messages.map(it => (it.moment, it.tint)) == [(90, :gold), (40, :rose), (5, :ice)]
}

expect Rings().plays_as_written() and rings_with_spokes([3, 60, 3]).plays_as_written()
expect not rings_with_spokes([3, 90, 60]).plays_as_written()

test "an erased message gives up its moment and its tint" {
  var rings = rings_with_spokes([1, 2, 3])
  rings.erase(2)
  expect rings.moments() == [1, 3] and rings.tint_at(50) == :ice
}

test "a seventh message is refused, but the six can still be added to" {
  var rings = rings_with_spokes([1, 2, 3, 4, 5, 6])
  expect Set.of(rings.messages.map(message => message.tint)).size == 6
  expect rings.write(7, [spoke()]) fails Refusal.too_many_messages
  rings.write(6, [spoke()])
  expect rings.messages[5].lines.size == 2
}

test "a message has only so much dust" {
  var rings = rings_with_spokes(List<Moment>.filled(29, 0))
  expect rings.write(0, [spoke()]) fails Refusal.out_of_dust
  rings.write(1, [spoke()])
}

// A dot takes 16 grains, and a step of one lane takes 2 more.
test "a message takes its 10,000th grain, and no more" {
  dot = line_through([(0, 300)])
  var rings = Rings()
  rings.write(0, List.filled(624, dot))
  expect rings.write(0, [line_through([(0, 300), (0, 301)])]) fails Refusal.out_of_dust
  rings.write(0, [dot])
  expect rings.messages[0].grains.size == 10_000 and rings.dust_left(0) == 0
}

test "a line that misses the rings starts no message" {
  var rings = Rings()
  expect rings.write(0, [line_through([(0, 0), (50, 50)])]) fails Refusal.off_the_rings
  expect rings.messages.is_empty()
}

expect rings_with_spokes([1, 5]).first_difference(rings_with_spokes([1, 5])) is none
expect rings_with_spokes([1, 5]).first_difference(rings_with_spokes([1, 5, 5])) == 5
expect rings_with_spokes([9]).first_difference(rings_with_spokes([9, 3, 7])) == 3

fn moments_as_written(rings: Rings) -> List<Moment> { rings.messages.map(it => it.moment) }

test "a message moves to a free moment, and trades with one that's taken" {
  var rings = rings_with_spokes([0, 16, 89, 36])
  rings.move(36, 109)
  expect moments_as_written(rings) == [0, 16, 89, 109]
  rings.move(0, 89)
  expect rings == rings_with_spokes([89, 16, 0, 109])
  rings.move(16, 16)
  expect rings == rings_with_spokes([89, 16, 0, 109])
}

test "playing as written deals out the same moments, and leaves each message as it was" {
  var rings = rings_with_spokes([126, 0, 0, 40, 7])
  rings.play_as_written()
  expect rings == rings_with_spokes([0, 7, 7, 40, 126])
}

test "a message's neighbors are those in the order of play, and the ends don't wrap" {
  rings = rings_with_spokes([126, 0, 40])
  expect rings.moments().map(moment => rings.moment_before(moment)) == [none, 0, 40]
  expect rings.moments().map(moment => rings.moment_after(moment)) == [40, 126, none]
}

fn tints_as_written(rings: Rings) -> List<Tint> { rings.messages.map(it => it.tint) }

test "a message takes an unused tint, and leaves its old one for the next message" {
  var rings = rings_with_spokes([90, 10])
  rings.recolor(90, :ember)
  rings.write(90, [spoke()])
  rings.write(40, [spoke()])
  expect tints_as_written(rings) == [Tint.ember, :ice, :gold]
}

test "a message trades with one that has its new tint, so even full rings can be recolored" {
  full = rings_with_spokes([6, 5, 4, 3, 2, 1])
  var rings = copy full
  rings.recolor(2, :ice)
  expect tints_as_written(rings) == [Tint.gold, :lilac, :rose, :mint, :ice, :ember]
  rings.recolor(2, :lilac)
  expect rings == full
}

test "a message's own tint, or any tint at a free moment, changes nothing" {
  var rings = rings_with_spokes([1, 2])
  rings.recolor(2, :ice)
  rings.recolor(3, each(Tint.all))
  expect rings == rings_with_spokes([1, 2])
}
