// What Saturn looks like: the colors of its globe, and how thick its rings are.
import math { tau }
import ./lanes { inner_radius, lane_count, planet_radius }
import ./noise { noise }

// A direction, with x and y in the rings' plane and z to the north.
pub data Vector { x: F64, y: F64, z: F64 }
data Color { red: F64, green: F64, blue: F64 }

pub const sun = Vector { x: -0.79, y: 0.48, z: 0.38 }

// Runs smoothly from 0 to 1 as `value` goes from `low` to `high`.
fn ramp(value: F64, low: F64, high: F64) -> F64 {
  part = ((value - low) / (high - low)).clamp(0.0, 1.0)
  part * part * (3.0 - 2.0 * part)
}

// Noise that changes smoothly between whole numbers.
fn ripple(position: F64, channel: Int) -> F64 {
  index = position.floor().to_int_clamped()
  blend = ramp(position, F64(index), F64(index + 1))
  noise(index, channel) * (1.0 - blend) + noise(index + 1, channel) * blend
}

table ring_thickness(lane: Int) -> F64 {
  0..=35    => 0.42  // The C ring
  36..=168  => 0.95  // The B ring
  169..=179 => 0.2   // The Cassini Division
  222..=223 => 0.14  // The Encke Gap
  180..=239 => 0.7   // The A ring
  else      => 0.0
}

// How much light a lane stops, from 0 to 1.
pub fn ring_density(lane: Int) -> F64 {
  grooves = 0.5 * ripple(F64(lane) / 11.0, 2) + 0.5 * ripple(F64(lane) / 1.7, 3)
  edge = ramp(F64(lane), -1.0, 10.0) * ramp(F64(lane_count - lane), 0.0, 3.0)
  ring_thickness(lane) * (0.5 + 0.5 * grooves) * edge
}

fn Color.toward(self, other: Color, part: F64) -> Color {
  Color {
    red: @red + (other.red - @red) * part,
    green: @green + (other.green - @green) * part,
    blue: @blue + (other.blue - @blue) * part,
  }
}

const cream = Color { red: 246.0, green: 222.0, blue: 174.0 }
const caramel = Color { red: 190.0, green: 136.0, blue: 84.0 }
const polar_blue = Color { red: 104.0, green: 128.0, blue: 140.0 }
const night = Color { red: 9.0, green: 10.0, blue: 22.0 }

fn cloud_color(place: Vector) -> Color {
  latitude = place.z.clamp(-1.0, 1.0).asin()
  longitude = place.y.atan2(place.x)
  wavy = latitude + 0.005 * ripple(longitude * 7.0 + latitude * 30.0, 4)
  bands =
    0.55 * ripple(wavy * 8.0, 5) + 0.3 * ripple(wavy * 23.0, 6) + 0.15 * ripple(wavy * 70.0, 7)
  clouds = cream.toward(caramel, ramp(bands, 0.2, 0.9))

  // The north pole really does wear a hexagon.
  from_pole = place.x.hypot(place.y) * (longitude.floor_mod(tau / 6.0) - tau / 12.0).cos()
  clouds.toward(polar_blue, 0.35 * ramp(latitude, 0.7, 1.35) + 0.35 * ramp(from_pole, 0.215, 0.19))
}

fn daylight(place: Vector) -> F64 {
  facing = place.x * sun.x + place.y * sun.y + place.z * sun.z
  light = ramp(facing, -0.14, 0.35) * (0.5 + 0.5 * max(facing, 0.0))
  if place.z >= 0.0 { return light }

  // Sunlight reaches the south through the rings.
  reach = -place.z / sun.z
  radius = (place.x + reach * sun.x).hypot(place.y + reach * sun.y) * F64(planet_radius)
  light * (1.0 - ring_density(radius.to_int_clamped() - inner_radius))
}

// A square picture of the globe, with four bytes to a pixel, as seen from where the rings look as
// flat as `squash`.
pub fn globe_pixels(size: Int, squash: F64) -> List<u8> {
  upright = (1.0 - squash * squash).sqrt()
  radius = F64(size) / 2.0
  var pixels = List<u8>()
  for row in 0..size {
    for column in 0..size {
      across = (F64(column) + 0.5) / radius - 1.0
      down = (F64(row) + 0.5) / radius - 1.0
      near = max(1.0 - across * across - down * down, 0.0).sqrt()
      place = Vector {
        x: across,
        y: down * squash + near * upright,
        z: near * squash - down * upright,
      }

      light = (0.045 + 0.955 * daylight(place)) * (0.62 + 0.38 * near.sqrt())
      color = night.toward(cloud_color(place), light)
      cover = (1.0 - across.hypot(down)) * radius
      for level in [color.red, color.green, color.blue, 255.0 * cover] {
        pixels.push(u8(level.to_int_clamped(0, 255)))
      }
    }
  }

  pixels
}
