// The picture of the planet, and the pointer that writes on it.
import browser
import ./backdrop { paint_backdrop }
import ./camera { Camera }
import ./clock
import ./dust { Frame, paint_ice, paint_ink }
import ./hand { places_in }
import ./pen
import ./session

var camera = Camera.fitting(0.0, 0.0)
var pixel_ratio = 1.0

// A browser that restarts its graphics gives each canvas back blank, and this counts the times.
var backdrop_restores = 0

// Whether the dust and its glow have to be painted again.
var is_dust_stale = true

fn measure(stage: HTMLElement) {
  @camera = Camera.fitting(F64(stage.client_width), F64(stage.client_height))
  @pixel_ratio = window.device_pixel_ratio.clamp(1.0, 2.0)
}

// Wipes a canvas, fits it to the stage, and gives a brush that measures in the page's pixels.
fn fresh_brush(canvas: HTMLCanvasElement) -> CanvasRenderingContext2D? {
  width = (@camera.width * @pixel_ratio).to_int_clamped(1)
  height = (@camera.height * @pixel_ratio).to_int_clamped(1)
  if canvas.width != width { canvas.width = width }
  if canvas.height != height { canvas.height = height }
  brush = try canvas.get_context("2d")
  brush.reset()
  brush.scale(@pixel_ratio, @pixel_ratio)
  brush
}

task keep_backdrop_painted {
  restart on @camera, @pixel_ratio, @backdrop_restores

  await next_draw()
  canvas = document.element("canvas#backdrop")
  brush = fresh_brush(canvas) else return
  paint_backdrop(brush, @camera, @pixel_ratio)
}

// While the rings are held still, none of these changes, and nothing is painted.
live frame = Frame {
  camera: @camera,
  tick: clock.player.tick,
  speed: clock.player.speed(session.stops),
  stops: if pen.wet_ink is some(ink) { session.stops + [ink.moment] } else { session.stops },
}

task note_stale_dust {
  restart on @frame, @pixel_ratio, pen.wet_ink, session.rings

  @is_dust_stale = true
}

// It paints once a frame at most, so that a slow phone can catch up with a quick finger in between.
task keep_dust_painted {
  loop {
    _ = await Window.next_frame()
    if @is_dust_stale { paint_dust() }
    @is_dust_stale = false
  }
}

fn paint_dust() {
  canvas = document.element("canvas#dust")
  brush = fresh_brush(canvas) else return
  brush.global_composite_operation = :lighter
  paint_ice(brush, @frame)
  for message in session.rings.messages { paint_ink(brush, @frame, message) }

  if pen.wet_ink is some(message) { paint_ink(brush, @frame, message) }
  paint_glow(canvas)
}

// The glow is a small copy of the dust, which the style sheet blurs and lays over it.
fn paint_glow(dust: HTMLCanvasElement) {
  glow = document.element("canvas#glow")
  brush = glow.get_context("2d") else return
  brush.clear_rect(0, 0, glow.width, glow.height)
  brush.image_smoothing_quality = :medium
  brush.draw_image(dust, 0, 0, glow.width, glow.height)
}

fn press(event: PointerEvent) {
  if event.button != 0 { return }
  pen.press(event.id, @camera.to_plane(event.x, event.y), @camera)
}

fn move(event: PointerEvent) {
  (left, top) = (event.client_x - event.x, event.client_y - event.y)
  for place in places_in(event.handle) {
    pen.move(event.id, @camera.to_plane(place.x - left, place.y - top), @camera)
  }
}

fn lift(event: PointerEvent) {
  move(event)
  pen.lift(event.id)
}

pub view Stage() {
  <div
    class="stage"
    role="img"
    aria-label="Saturn, with rings that you can draw on"
    on.mount={ResizeObserver(_ => measure(element)).observe(element)}
    on.pointerdown={press(event)}
    on.pointermove={move(event)}
    on.pointerup={lift(event)}
    on.pointercancel={pen.lift(event.id)}
    on.contextmenu={if pen.is_down { event.prevent_default() }}
  >
    <canvas
      id="backdrop"
      on.mount={element.on_contextrestored(_ => @backdrop_restores += 1)}
    ></canvas>
    <canvas id="dust" on.mount={element.on_contextrestored(_ => @is_dust_stale = true)}></canvas>
    <canvas
      id="glow"
      width="400"
      height="240"
      on.mount={element.on_contextrestored(_ => @is_dust_stale = true)}
    ></canvas>
  </div>
}
