// Paints the parts of the picture that stand still: the stars, the globe and the bare rings.
import browser
import math { tau }
import ./camera { Camera, roll }
import ./lanes { inner_radius, lane_count, outer_radius, planet_radius }
import ./noise { noise }
import ./saturn { globe_pixels, ring_density, sun }

const pixels_per_star = 2600.0
const largest_globe = 640

pub fn paint_backdrop(brush: CanvasRenderingContext2D, camera: Camera, pixel_ratio: F64) {
  paint_stars(brush, camera)

  // From here on, a unit is a lane, and the origin is the planet's center.
  brush.save()
  brush.translate(camera.width / 2.0, camera.height / 2.0)
  brush.rotate(roll)
  brush.scale(camera.scale, camera.scale)
  paint_globe(brush, camera, pixel_ratio)

  // The rings pass behind the globe's upper half, and in front of its lower half.
  brush.begin_path()
  brush.rect(-outer_radius, -outer_radius, 2 * outer_radius, 2 * outer_radius)
  brush.move_to(-planet_radius, 0)
  brush.arc(0, 0, planet_radius, tau / 2.0, tau)
  brush.clip(:evenodd)
  brush.scale(1, camera.squash)
  paint_rings(brush)
  paint_shadow(brush)
  brush.restore()
}

fn paint_stars(brush: CanvasRenderingContext2D, camera: Camera) {
  for star in 0..(camera.width * camera.height / pixels_per_star).to_int_clamped(0, 2000) {
    brightness = noise(star, 10).powi(5)
    color = if star % 3 == 0 { "255 226 196" } else { "205 220 255" }
    brush.fill_style = "rgb({color} / {0.2 + 0.7 * brightness})"
    brush.begin_path()
    brush.arc(
      noise(star, 11) * camera.width,
      noise(star, 12) * camera.height,
      0.55 + 0.7 * brightness,
      0,
      tau,
    )
    brush.fill()
  }
}

fn paint_globe(brush: CanvasRenderingContext2D, camera: Camera, pixel_ratio: F64) {
  width = 2 * planet_radius
  size = (F64(width) * camera.scale * pixel_ratio).to_int_clamped(1, largest_globe)
  globe = OffscreenCanvas(size, size)
  globe_brush = globe.get_context("2d") else return
  globe_brush.put_image_data(
    ImageData(Uint8ClampedArray(globe_pixels(size, camera.squash)), size),
    0,
    0,
  )
  brush.draw_image(globe, -planet_radius, -planet_radius, width, width)
}

// The rings are kept dark, so that ink stands out on them.
fn paint_rings(brush: CanvasRenderingContext2D) {
  grooves = brush.create_radial_gradient(0, 0, inner_radius, 0, 0, outer_radius)
  for lane in 0..=lane_count {
    density = ring_density(lane)
    shade = density * density
    color = "rgb({24.0 + 62.0 * shade} {24.0 + 50.0 * shade} {38.0 + 32.0 * shade} / {min(2.6 * density, 0.97)})"
    grooves.add_color_stop(F64(lane) / F64(lane_count), color)
  }

  brush.begin_path()
  brush.arc(0, 0, outer_radius, 0, tau)
  brush.arc(0, 0, inner_radius, tau, 0, counterclockwise: true)
  brush.fill_style = grooves
  brush.fill()
  brush.clip()

  // The near side is darkest, since that's where most people write.
  dusk = brush.create_linear_gradient(0, -outer_radius, 0, outer_radius)
  dusk.add_color_stop(0, "rgb(255 214 160 / 0.07)")
  dusk.add_color_stop(0.4, "rgb(8 9 24 / 0)")
  dusk.add_color_stop(0.8, "rgb(8 9 24 / 0.36)")
  brush.fill_style = dusk
  brush.fill()
}

// The globe's shadow is half of a long ellipse, which points away from the sun.
fn paint_shadow(brush: CanvasRenderingContext2D) {
  brush.rotate((-sun.y).atan2(-sun.x))
  brush.scale(F64(planet_radius) / sun.z, planet_radius)
  shade = brush.create_radial_gradient(0, 0, 0.94, 0, 0, 1.03)
  shade.add_color_stop(0, "rgb(5 6 15 / 0.82)")
  shade.add_color_stop(1, "rgb(5 6 15 / 0)")
  brush.fill_style = shade
  brush.fill_rect(0, -1.1, 1.1, 2.2)
}
