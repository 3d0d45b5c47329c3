// Paints fabric on a canvas, so that it looks like wool.
import browser
import ./fabric { Fabric, is_warp_on_top, twill_period }

pub fn pen_of(canvas: HTMLCanvasElement) -> CanvasRenderingContext2D {
  canvas.get_context("2d") else panic("this browser can't draw on a canvas")
}

// Paints a canvas on the page, and again whenever the browser's graphics have restarted, since that
// wipes every canvas. It never returns, so it's for a task or an `on.mount`.
pub fn keep_painted(canvas: HTMLCanvasElement, paint: fn(CanvasRenderingContext2D)) {
  loop {
    paint(pen_of(canvas))
    _ = await canvas.next_contextrestored()
  }
}

fn blank_canvas(width: Int, height: Int) -> HTMLCanvasElement {
  canvas = document.create_element("canvas")
  canvas.width = width
  canvas.height = height
  canvas
}

// A picture of the fabric, in which each thread is `gauge` pixels wide.
pub fn picture_of(fabric: Fabric, gauge: Int) -> HTMLCanvasElement {
  canvas = blank_canvas(fabric.warp.size * gauge, fabric.weft.size * gauge)
  pen = pen_of(canvas)
  pen.image_smoothing_enabled = false
  pen.draw_image(flat_colors(fabric), 0, 0, canvas.width, canvas.height)
  if pen.create_pattern(thread_shadows(gauge), "repeat") is some(shadows) {
    pen.fill_style = shadows
    pen.fill_rect(0, 0, canvas.width, canvas.height)
  }

  canvas
}

// This has one pixel for each crossing of two threads.
fn flat_colors(fabric: Fabric) -> HTMLCanvasElement {
  var pixels = List<u8>()
  for y in 0..fabric.weft.size {
    for x in 0..fabric.warp.size {
      color = fabric.color_at(x, y)
      pixels.extend([color.red, color.green, color.blue, 255])
    }
  }

  canvas = blank_canvas(fabric.warp.size, fabric.weft.size)
  pen_of(canvas).put_image_data(ImageData(Uint8ClampedArray(pixels), fabric.warp.size), 0, 0)
  canvas
}

// A tile that shades the edges of whichever thread is on top. It's faint, so that a solid square
// still looks solid.
fn thread_shadows(gauge: Int) -> HTMLCanvasElement {
  canvas = blank_canvas(twill_period * gauge, twill_period * gauge)
  pen = pen_of(canvas)
  pen.scale(gauge, gauge)
  for y in 0..twill_period {
    for x in 0..twill_period {
      (far_x, far_y) = if is_warp_on_top(x, y) { (x + 1, y) } else { (x, y + 1) }
      roundness = pen.create_linear_gradient(x, y, far_x, far_y)
      roundness.add_color_stop(0, "rgb(0 0 0 / 0.12)")
      roundness.add_color_stop(0.4, "rgb(255 255 255 / 0.06)")
      roundness.add_color_stop(1, "rgb(0 0 0 / 0.18)")
      pen.fill_style = roundness
      pen.fill_rect(x, y, 1, 1)
    }
  }

  canvas
}
