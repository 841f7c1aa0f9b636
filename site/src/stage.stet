// The picture of the planet.
import browser
import ./backdrop { paint_backdrop }
import ./camera { Camera }

var camera = Camera.fitting(0.0, 0.0)
var pixel_ratio = 1.0

fn measure(stage: HTMLElement) {
  @camera = Camera.fitting(F64(stage.client_width), F64(stage.client_height))
  @pixel_ratio = window.device_pixel_ratio.clamp(1.0, 2.0)
}

// Wipes a canvas, fits it to the stage, and gives a pen that measures in the page's pixels.
fn fresh_pen(canvas: HTMLCanvasElement) -> CanvasRenderingContext2D? {
  canvas.width = (@camera.width * @pixel_ratio).to_int_clamped(1)
  canvas.height = (@camera.height * @pixel_ratio).to_int_clamped(1)
  pen = try canvas.get_context("2d")
  pen.scale(@pixel_ratio, @pixel_ratio)
  pen
}

task keep_backdrop_painted {
  restart on @camera, @pixel_ratio

  await next_draw()
  canvas = document.element("canvas#backdrop")
  pen = fresh_pen(canvas) else return
  paint_backdrop(pen, @camera, @pixel_ratio)
}

pub view Stage() {
  <div class="stage" on.mount={ResizeObserver(_ => measure(element)).observe(element)}>
    <canvas id="backdrop" role="img" aria-label="Saturn and its rings"></canvas>
  </div>
}
