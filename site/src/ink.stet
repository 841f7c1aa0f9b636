// How a line that's drawn across the rings becomes grains.
import math { tau }
import ./lanes { Lane, inner_radius }
import ./noise { noise }
import ./orbit { Grain, full_turn }

pub const farthest = 2047
pub type Coordinate = Int where -farthest <= it <= farthest

// A place in the rings' plane. The x axis runs to the right, and the y axis toward the viewer.
pub data Point { x: Coordinate, y: Coordinate }

pub data Line { points: List<Point> }

const grains_per_lane = 1.6
const grains_in_a_dot = 16

// How far a grain may land from its line. The plane is seen at a slant, so the nib is longer in
// depth, and then looks nearly round.
const nib_width = 2.8
const nib_depth = 3.8

pub fn Point.nearest(x: F64, y: F64) -> Point {
  Point {
    x: x.round().to_int_clamped(-farthest, farthest),
    y: y.round().to_int_clamped(-farthest, farthest),
  }
}

pub fn Point.distance_to(self, other: Point) -> F64 { F64(other.x - @x).hypot(F64(other.y - @y)) }

// The grain for a place in the plane, or none if the rings don't reach there.
pub fn grain_at(x: F64, y: F64) -> Grain? {
  lane = try Lane.of(x.hypot(y).floor().to_int_clamped(0, farthest) - inner_radius)

  // Angles grow counterclockwise on the screen, which is the way that the rings turn.
  angle = ((-y).atan2(x) / tau * F64(full_turn)).round().to_int_clamped()
  Grain { lane, angle: angle.floor_mod(full_turn) }
}

// A point that's very near the last one is left out, since the nib is wider than that.
pub fn Line.extended_to(self, point: Point) -> Line {
  if @points.last() is some(last) and last.distance_to(point) < nib_width { return self }
  Line { points: @points + [point] }
}

// How many grains the pen lets go of to reach one of the line's points. It starts with a dot.
fn Line.dust_to(self, index: Int) -> Int {
  if index == 0 { return grains_in_a_dot }
  length = @points[index - 1].distance_to(@points[index])
  (length * grains_per_lane).round().to_int_clamped(1, 10_000)
}

spec fn Line.dust_before(self, end: Int) -> Int { range_list(0, end).sum(index => @dust_to(index)) }

// How many grains the line uses up, including any that miss the rings.
pub fn Line.dust(self) -> Int {
  claim result == @dust_before(@points.size)
  claim @points.size <= result <= 10_000 * @points.size

  var total = 0
  for index in 0..@points.size { total += @dust_to(index) }
  total
}

// A line keeps the grains that it has as it gets longer, so they don't shimmer under the pen.
pub fn Line.grains(self) -> List<Grain> {
  claim result.size <= @dust()

  first = @points.first() else return []
  var grains = List<Grain>(), seed = first.x * 31 + first.y * 17
  for index, to in @points {
    invariant grains.size <= @dust_before(index)

    from = @points[max(index - 1, 0)]
    count = @dust_to(index)
    for step in 1..=count {
      invariant grains.size < @dust_before(index) + step

      along = F64(step) / F64(count)
      (dx, dy) = spray(seed)
      seed += 1
      x = F64(from.x) + F64(to.x - from.x) * along + dx
      y = F64(from.y) + F64(to.y - from.y) * along + dy
      if grain_at(x, y) is some(grain) { grains.push(grain) }
    }
  }

  grains
}

// Where a grain lands, from the middle of the nib. Most stay close, which gives a line a firm core.
fn spray(seed: Int) -> (F64, F64) {
  reach = noise(seed, 0)

  // Turning by the golden angle each time leaves fewer clumps and gaps than chance would.
  direction = (F64(seed) * 0.381966).floor_mod(1.0) * tau
  (nib_width * reach * direction.cos(), nib_depth * reach * direction.sin())
}
