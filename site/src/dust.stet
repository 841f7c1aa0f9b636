// Paints the grains, wherever their orbits have taken them.
import browser
import math { tau }
import ./camera { Camera }
import ./lanes { inner_radius, lane_count, turns }
import ./noise { noise }
import ./orbit { Grain, Moment, Tick, angle_at, full_turn, tick_of, ticks_per_moment }
import ./player { shortest_way }
import ./rings { Message }

// `speed` is the clock's, in ticks a second, and `stops` has the moments of all the ink on show.
pub data Frame { camera: Camera, tick: Tick, speed: F64, stops: List<Moment> }

// A moving grain is drawn as the streak that it would leave in a photograph, so that fast dust
// reads as threads and doesn't flicker. A streak is straight, so it can only span a small angle.
const exposure_seconds = 0.03
const longest_streak = 0.14

const scattered_grains = 2000.0

// A wide screen has rings behind the globe that a phone shows and can write on. So ink shines
// through the globe when it's within this many moments of gathering.
const shining_moments = 0.2

const radians_per_step = tau / F64(full_turn)

// The rings' own ice, which shows the lanes turning before anything has been written.
const ice: List<Grain> = List.filled_by(900, index => Grain {
  lane: (noise(index, 20) * F64(lane_count)).to_int_clamped(0, lane_count - 1),
  angle: (noise(index, 21) * F64(full_turn)).to_int_clamped(0, full_turn - 1),
})

// `share` is how many of the grains to paint, from none at 0 to all at 1. `through_globe` is how
// much light is left to a grain that's behind the globe, on the same scale.
data Look { color: Text, brightness: F64, share: F64 = 1.0, through_globe: F64 = 0.0 }

pub fn paint_ice(brush: CanvasRenderingContext2D, frame: Frame) {
  paint_grains(brush, frame, ice, 0, Look { color: "#d9d2e8", brightness: 0.17 })
}

// How near a message looks to gathering, from 0 for far-off dust to 1 at its own moment. It fades
// to 0 over the last moment before another gathers, so that a close neighbor doesn't smear across
// it.
fn nearness_of(moment: Moment, tick: Tick, stops: [Moment]) -> F64 {
  claim if tick == tick_of(moment) { result == 1.0 }
  claim every other in stops { other == moment or tick != tick_of(other) or result == 0.0 }

  distances = stops.filter(other => other != moment).map(other => shortest_way(tick, other).abs())
  clearance = min(distances.min() else ticks_per_moment, ticks_per_moment)
  moments_away = in_moments(shortest_way(tick, moment))
  in_moments(clearance) / (1.0 + moments_away * moments_away / 40.0)
}

fn in_moments(ticks: Int) -> F64 { F64(ticks) / F64(ticks_per_moment) }

// Ink shines as it gathers and dims as it scatters, so the other messages don't drown a clear one.
// A large message also thins out as it scatters, where nobody could miss a grain, to save time.
pub fn paint_ink(brush: CanvasRenderingContext2D, frame: Frame, message: Message) {
  // At its own moment a message is whole, however large it is, and whatever screen it's seen on.
  claim if frame.tick == tick_of(message.moment) { paint_streak.calls.size == message.grains.size }

  moments_away = in_moments(shortest_way(frame.tick, message.moment))
  nearness = nearness_of(message.moment, frame.tick, frame.stops)
  look = Look {
    color: message.tint.color,
    brightness: 0.28 + 0.58 * nearness,
    share: max(nearness, scattered_grains / F64(message.grains.size + 1)),
    through_globe: max(1.0 - moments_away.abs() / shining_moments, 0.0),
  }

  paint_grains(brush, frame, message.grains, message.moment, look)
}

fn paint_grains(
  brush: CanvasRenderingContext2D,
  frame: Frame,
  grains: [Grain],
  written: Moment,
  look: Look,
) {
  spec is_whole = look.share >= 1.0 and look.through_globe > 0.0
  claim if is_whole { paint_streak.calls.size == grains.size }

  camera = frame.camera
  grain_size = 0.45 + camera.scale
  sweep = frame.speed.abs() * exposure_seconds * radians_per_step
  brush.line_width = grain_size
  brush.stroke_style = look.color
  for index, grain in grains {
    invariant if is_whole { paint_streak.calls.size == index }

    // This steps through the numbers from 0 to 1 in an order that spreads them along a line.
    if F64(index * 37 % 100) / 100.0 > look.share { continue }

    angle = F64(angle_at(grain, written, frame.tick)) * radians_per_step
    radius = F64(inner_radius + grain.lane) + 0.5
    (x, y) = (radius * angle.cos(), -radius * angle.sin())
    light = if camera.is_behind_planet(x, y) { look.through_globe } else { 1.0 }
    if light == 0.0 { continue }

    // Even a grain that stands still has some length, and its light is spread along what it has.
    still = grain_size / (radius * camera.scale)
    streak = still + min(sweep * F64(turns(grain.lane)), longest_streak)
    glint = 0.55 + 0.45 * F64(index % 5) / 4.0
    brush.global_alpha = look.brightness * light * glint * (still / streak).sqrt()

    (dx, dy) = (y * streak / 2.0, -x * streak / 2.0)
    (from_x, from_y) = camera.to_screen(x - dx, y - dy)
    (to_x, to_y) = camera.to_screen(x + dx, y + dy)
    paint_streak(brush, from_x, from_y, to_x, to_y)
  }
}

fn paint_streak(brush: CanvasRenderingContext2D, from_x: F64, from_y: F64, to_x: F64, to_y: F64) {
  brush.begin_path()
  brush.move_to(from_x, from_y)
  brush.line_to(to_x, to_y)
  brush.stroke()
}
