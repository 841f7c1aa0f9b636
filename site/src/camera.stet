// How the rings' plane lies on the screen.
import ./ink { Point }
import ./lanes { inner_radius, outer_radius, planet_radius }

// The whole picture leans by this many radians.
pub const roll = -0.09
const roll_cos = roll.cos()
const roll_sin = roll.sin()

// `scale` is the pixels across a lane, and `squash` is how much the slant shortens the rings'
// depth.
pub data Camera { width: F64, height: F64, scale: F64, squash: F64 }

// On a narrow screen we look from higher up, which leaves more room to write.
pub fn Camera.fitting(width: F64, height: F64) -> Camera {
  squash = (height / max(width, 1.0)).clamp(0.46, 0.8)
  span = 2.0 * F64(outer_radius)
  scale = min(0.98 * width / span, 0.95 * height / (span * squash))
  Camera { width, height, scale: max(scale, 0.01), squash }
}

pub fn Camera.to_screen(self, x: F64, y: F64) -> (F64, F64) {
  across = x * @scale
  down = y * @scale * @squash
  (
    @width / 2.0 + across * roll_cos - down * roll_sin,
    @height / 2.0 + across * roll_sin + down * roll_cos,
  )
}

pub fn Camera.to_plane(self, screen_x: F64, screen_y: F64) -> Point {
  dx = screen_x - @width / 2.0
  dy = screen_y - @height / 2.0
  across = dx * roll_cos + dy * roll_sin
  down = dy * roll_cos - dx * roll_sin
  Point.nearest(across / @scale, down / @scale / @squash)
}

pub fn Camera.is_behind_planet(self, x: F64, y: F64) -> Bool {
  down = y * @squash
  y < 0.0 and x * x + down * down < F64(planet_radius * planet_radius)
}

pub fn Camera.shows_rings_at(self, point: Point) -> Bool {
  (x, y) = (F64(point.x), F64(point.y))
  F64(inner_radius) <= x.hypot(y) < F64(outer_radius) and not @is_behind_planet(x, y)
}

// A quick hand can cross the rings between one position and the next, so this looks at every lane's
// width along the way.
pub fn Camera.shows_rings_between(self, from: Point, to: Point) -> Bool {
  steps = from.distance_to(to).ceil().to_int_clamped(1)
  for step in 1..=steps {
    along = F64(step) / F64(steps)
    x = F64(from.x) + F64(to.x - from.x) * along
    y = F64(from.y) + F64(to.y - from.y) * along
    if @shows_rings_at(Point.nearest(x, y)) { return true }
  }

  false
}
