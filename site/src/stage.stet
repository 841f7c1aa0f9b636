// The picture of the planet, and the pointer that writes on it.
import browser
import ./backdrop { paint_backdrop }
import ./camera { Camera }
import ./dust { Frame, paint_ice, paint_ink }
import ./session

const longest_frame_ms = 250

var camera = Camera.fitting(0.0, 0.0)
var pixel_ratio = 1.0

fn measure(stage: HTMLElement) {
  @camera = Camera.fitting(F64(stage.client_width), F64(stage.client_height))
  @pixel_ratio = window.device_pixel_ratio.clamp(1.0, 2.0)
}

// Wipes a canvas, fits it to the stage, and gives a pen that measures in the page's pixels.
fn fresh_pen(canvas: HTMLCanvasElement) -> CanvasRenderingContext2D? {
  width = (@camera.width * @pixel_ratio).to_int_clamped(1)
  height = (@camera.height * @pixel_ratio).to_int_clamped(1)
  if canvas.width != width { canvas.width = width }
  if canvas.height != height { canvas.height = height }
  pen = try canvas.get_context("2d")
  pen.reset()
  pen.scale(@pixel_ratio, @pixel_ratio)
  pen
}

task keep_backdrop_painted {
  restart on @camera, @pixel_ratio

  await next_draw()
  canvas = document.element("canvas#backdrop")
  pen = fresh_pen(canvas) else return
  paint_backdrop(pen, @camera, @pixel_ratio)
}

// While the rings are held still, none of these changes, and nothing is painted.
live frame = Frame {
  camera: @camera,
  tick: session.player.tick,
  speed: session.player.speed(session.stops),
}

task keep_dust_painted {
  restart on @frame, @pixel_ratio, session.wet_ink, session.rings

  await next_draw()
  canvas = document.element("canvas#dust")
  pen = fresh_pen(canvas) else return
  pen.global_composite_operation = :lighter
  paint_ice(pen, @frame)
  for message in session.rings.messages { paint_ink(pen, @frame, message) }

  if session.wet_ink is some(message) { paint_ink(pen, @frame, message) }
  paint_glow(canvas)
}

// The glow is a small copy of the dust, which the style sheet blurs and lays over it.
fn paint_glow(dust: HTMLCanvasElement) {
  glow = document.element("canvas#glow")
  pen = glow.get_context("2d") else return
  pen.clear_rect(0, 0, glow.width, glow.height)
  pen.image_smoothing_quality = :medium
  pen.draw_image(dust, 0, 0, glow.width, glow.height)
}

task keep_time {
  var last_frame = await Window.next_frame()
  loop {
    now = await Window.next_frame()

    // A hidden tab gets no frames, so a long gap counts as a short one.
    session.pass_time((now.round() - last_frame.round()).to_int_clamped(0, longest_frame_ms))
    last_frame = now
  }
}

fn press(event: PointerEvent) {
  if event.button != 0 { return }
  point = @camera.to_plane(event.x, event.y)
  session.press_pen(event.id, point, @camera.shows_rings_at(point))
}

fn move(event: PointerEvent) {
  point = @camera.to_plane(event.x, event.y)
  session.move_pen(event.id, point, @camera.shows_rings_at(point))
}

pub view Stage() {
  <div
    class="stage"
    role="img"
    aria-label="Saturn, with rings that you can draw on"
    on.mount={ResizeObserver(_ => measure(element)).observe(element)}
    on.pointerdown={press(event)}
    on.pointermove={move(event)}
    on.pointerup={session.lift_pen(event.id)}
    on.pointercancel={session.lift_pen(event.id)}
  >
    <canvas id="backdrop"></canvas>
    <canvas id="dust"></canvas>
    <canvas id="glow" width="400" height="240"></canvas>
  </div>
}
