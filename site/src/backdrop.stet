// Paints the parts of the picture that stand still: the stars, the globe and the bare rings.
import browser
import math { tau }
import ./camera { Camera, roll }
import ./lanes { inner_radius, lane_count, outer_radius, planet_radius }
import ./noise { noise }
import ./saturn { globe_pixels, ring_density, sun }

const pixels_per_star = 2600.0
const largest_globe = 640

pub fn paint_backdrop(pen: CanvasRenderingContext2D, camera: Camera, pixel_ratio: F64) {
  paint_stars(pen, camera)

  // From here on, a unit is a lane, and the origin is the planet's center.
  pen.save()
  pen.translate(camera.width / 2.0, camera.height / 2.0)
  pen.rotate(roll)
  pen.scale(camera.scale, camera.scale)
  paint_globe(pen, camera, pixel_ratio)

  // The rings pass behind the globe's upper half, and in front of its lower half.
  pen.begin_path()
  pen.rect(-outer_radius, -outer_radius, 2 * outer_radius, 2 * outer_radius)
  pen.move_to(-planet_radius, 0)
  pen.arc(0, 0, planet_radius, tau / 2.0, tau)
  pen.clip(:evenodd)
  pen.scale(1, camera.squash)
  paint_rings(pen)
  paint_shadow(pen)
  pen.restore()
}

fn paint_stars(pen: CanvasRenderingContext2D, camera: Camera) {
  for star in 0..(camera.width * camera.height / pixels_per_star).to_int_clamped(0, 2000) {
    brightness = noise(star, 10).powi(5)
    color = if star % 3 == 0 { "255 226 196" } else { "205 220 255" }
    pen.fill_style = "rgb({color} / {0.2 + 0.7 * brightness})"
    pen.begin_path()
    pen.arc(
      noise(star, 11) * camera.width,
      noise(star, 12) * camera.height,
      0.55 + 0.7 * brightness,
      0,
      tau,
    )
    pen.fill()
  }
}

fn paint_globe(pen: CanvasRenderingContext2D, camera: Camera, pixel_ratio: F64) {
  width = 2 * planet_radius
  size = (F64(width) * camera.scale * pixel_ratio).to_int_clamped(1, largest_globe)
  globe = OffscreenCanvas(size, size)
  globe_pen = globe.get_context("2d") else return
  globe_pen.put_image_data(
    ImageData(Uint8ClampedArray(globe_pixels(size, camera.squash)), size),
    0,
    0,
  )
  pen.draw_image(globe, -planet_radius, -planet_radius, width, width)
}

// The rings are kept dark, so that ink stands out on them.
fn paint_rings(pen: CanvasRenderingContext2D) {
  grooves = pen.create_radial_gradient(0, 0, inner_radius, 0, 0, outer_radius)
  for lane in 0..=lane_count {
    density = ring_density(lane)
    shade = density * density
    color = "rgb({24.0 + 62.0 * shade} {24.0 + 50.0 * shade} {38.0 + 32.0 * shade} / {min(2.6 * density, 0.97)})"
    grooves.add_color_stop(F64(lane) / F64(lane_count), color)
  }

  pen.begin_path()
  pen.arc(0, 0, outer_radius, 0, tau)
  pen.arc(0, 0, inner_radius, tau, 0, counterclockwise: true)
  pen.fill_style = grooves
  pen.fill()
  pen.clip()

  // The near side is darkest, since that's where most people write.
  dusk = pen.create_linear_gradient(0, -outer_radius, 0, outer_radius)
  dusk.add_color_stop(0, "rgb(255 214 160 / 0.07)")
  dusk.add_color_stop(0.4, "rgb(8 9 24 / 0)")
  dusk.add_color_stop(0.8, "rgb(8 9 24 / 0.36)")
  pen.fill_style = dusk
  pen.fill()
}

// The globe's shadow is half of a long ellipse, which points away from the sun.
fn paint_shadow(pen: CanvasRenderingContext2D) {
  pen.rotate((-sun.y).atan2(-sun.x))
  pen.scale(F64(planet_radius) / sun.z, planet_radius)
  shade = pen.create_radial_gradient(0, 0, 0.94, 0, 0, 1.03)
  shade.add_color_stop(0, "rgb(5 6 15 / 0.82)")
  shade.add_color_stop(1, "rgb(5 6 15 / 0)")
  pen.fill_style = shade
  pen.fill_rect(0, -1.1, 1.1, 2.2)
}
