// Paints the grains, wherever their orbits have taken them.
import browser
import math { tau }
import ./camera { Camera }
import ./lanes { inner_radius, lane_count, turns }
import ./noise { noise }
import ./orbit { Grain, Moment, Tick, angle_at, full_turn, ticks_per_moment }
import ./player { shortest_way }

// `speed` is the clock's, in ticks a second.
pub data Frame { camera: Camera, tick: Tick, speed: F64 }

// A moving grain is drawn as the streak that it would leave in a photograph, so that fast dust
// reads as threads and doesn't flicker. A streak is straight, so it can only span a small angle.
const exposure_seconds = 0.03
const longest_streak = 0.14

const radians_per_step = tau / F64(full_turn)

// The rings' own ice, which shows the lanes turning before anything has been written.
const ice: List<Grain> = List.filled_by(900, index => Grain {
  lane: (noise(index, 20) * F64(lane_count)).to_int_clamped(0, lane_count - 1),
  angle: (noise(index, 21) * F64(full_turn)).to_int_clamped(0, full_turn - 1),
})

pub fn paint_ice(pen: CanvasRenderingContext2D, frame: Frame) {
  pen.stroke_style = "#d9d2e8"
  paint_grains(pen, frame, ice, 0, 0.17)
}

// Ink shines as it gathers and dims as it scatters, so the other messages don't drown a clear one.
pub fn paint_ink(
  pen: CanvasRenderingContext2D,
  frame: Frame,
  grains: [Grain],
  written: Moment,
  color: Str,
) {
  moments_away = F64(shortest_way(frame.tick, written)) / F64(ticks_per_moment)
  pen.stroke_style = color
  paint_grains(pen, frame, grains, written, 0.3 + 0.6 / (1.0 + moments_away * moments_away / 40.0))
}

fn paint_grains(
  pen: CanvasRenderingContext2D,
  frame: Frame,
  grains: [Grain],
  written: Moment,
  brightness: F64,
) {
  camera = frame.camera
  grain_size = 0.7 + 0.85 * camera.scale
  sweep = frame.speed.abs() * exposure_seconds * radians_per_step
  pen.line_width = grain_size
  for index, grain in grains {
    angle = F64(angle_at(grain, written, frame.tick)) * radians_per_step
    radius = F64(inner_radius + grain.lane) + 0.5
    (x, y) = (radius * angle.cos(), -radius * angle.sin())
    if camera.is_behind_planet(x, y) { continue }

    // Even a grain that stands still has some length, and its light is spread along what it has.
    still = grain_size / (radius * camera.scale)
    streak = still + min(sweep * F64(turns(grain.lane)), longest_streak)
    glint = 0.55 + 0.45 * F64(index % 5) / 4.0
    pen.global_alpha = brightness * glint * (still / streak).sqrt()

    (dx, dy) = (y * streak / 2.0, -x * streak / 2.0)
    (from_x, from_y) = camera.to_screen(x - dx, y - dy)
    (to_x, to_y) = camera.to_screen(x + dx, y + dy)
    pen.begin_path()
    pen.move_to(from_x, from_y)
    pen.line_to(to_x, to_y)
    pen.stroke()
  }
}
