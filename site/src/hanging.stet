// A length of tartan that hangs from a rod, and is woven while you watch.
import browser
import math { tau }
import ./fabric { Fabric, gauge_for, tartan }
import ./paint { keep_painted, pen_of, picture_of }
import ./words { Pair }

// These sizes are in the canvas's pixels, of which there are about two to each of the page's.
const canvas_width = 760
const canvas_height = 1160
const left = 26
const top = 10
const width = canvas_width - 2 * left
const length = 1056
const fringe_length = 70
const threads_per_tassel = 4

const weaving_ms = 1500.0
const shuttle_round_trips = 4.0

// The gauge is how many pixels wide each of the fabric's threads is.
data Piece { fabric: Fabric, gauge: Int }

pub view Hanging(pair: Pair) {
  <canvas
    key={pair.title()}
    class="hanging"
    width={canvas_width}
    height={canvas_height}
    role="img"
    aria-label="The tartan of {pair.title()}"
    on.mount={await hang(element, pair)}
  ></canvas>
}

fn hang(canvas: HTMLCanvasElement, pair: Pair) {
  gauge = gauge_for(pair, width)
  cloth = Piece { fabric: tartan(pair, width / gauge, length / gauge), gauge }
  if not Window.matches_media("(prefers-reduced-motion: reduce)") {
    await weave(pen_of(canvas), cloth)
  }

  await keep_painted(canvas, pen => paint_finished(pen, cloth))
}

fn weave(pen: CanvasRenderingContext2D, cloth: Piece) {
  picture = folded_picture(cloth)
  started = await Window.next_frame()
  var progress = 0.0
  while progress < 1.0 {
    paint_unfinished(pen, cloth, picture, progress)
    progress = (await Window.next_frame() - started) / weaving_ms
  }
}

// This makes its own picture, since one that was made earlier may have been wiped.
fn paint_finished(pen: CanvasRenderingContext2D, cloth: Piece) {
  paint_bare_rod(pen)
  paint_fringe(pen, cloth)
  pen.draw_image(folded_picture(cloth), left, top)
}

fn folded_picture(cloth: Piece) -> HTMLCanvasElement {
  picture = picture_of(cloth.fabric, cloth.gauge)
  add_folds(pen_of(picture))
  picture
}

fn paint_unfinished(
  pen: CanvasRenderingContext2D,
  cloth: Piece,
  picture: HTMLCanvasElement,
  progress: F64,
) {
  paint_bare_rod(pen)
  for i, color in cloth.fabric.warp {
    pen.fill_style = color.css()
    pen.fill_rect(left + i * cloth.gauge, top, cloth.gauge - 1, length + fringe_length)
  }

  woven = max(1.0, F64(length) * progress)
  pen.draw_image(picture, 0, 0, width, woven, left, top, width, woven)
  swing = (progress * shuttle_round_trips * tau).sin()
  paint_shuttle(pen, F64(canvas_width) * (0.5 + 0.36 * swing), F64(top) + woven + 18.0)
}

fn paint_bare_rod(pen: CanvasRenderingContext2D) {
  pen.clear_rect(0, 0, canvas_width, canvas_height)
  wood = pen.create_linear_gradient(0, top, 0, top + 34)
  wood.add_color_stop(0, "#94663a")
  wood.add_color_stop(0.3, "#d3a56c")
  wood.add_color_stop(1, "#5a391c")
  pen.fill_style = wood
  pen.begin_path()
  pen.round_rect(0, top + 3, canvas_width, 28, 14)
  pen.fill()
}

fn paint_shuttle(pen: CanvasRenderingContext2D, x: F64, y: F64) {
  pen.fill_style = "#dcb078"
  pen.begin_path()
  pen.move_to(x - 100.0, y)
  pen.quadratic_curve_to(x, y - 38.0, x + 100.0, y)
  pen.quadratic_curve_to(x, y + 38.0, x - 100.0, y)
  pen.fill()
  pen.fill_style = "#5a391c"
  pen.begin_path()
  pen.ellipse(x, y, 44, 8, 0, 0, tau)
  pen.fill()
}

// The loose ends of the warp are gathered into tassels, which hang a little unevenly.
fn paint_fringe(pen: CanvasRenderingContext2D, cloth: Piece) {
  hem = F64(top + length)
  pen.line_width = cloth.gauge
  pen.line_cap = :round
  for i, color in cloth.fabric.warp {
    tassel = F64(i / threads_per_tassel)
    knot = F64(left) + (tassel + 0.5) * F64(threads_per_tassel * cloth.gauge)
    root = F64(left) + (F64(i) + 0.5) * F64(cloth.gauge)
    tip_x = knot + (knot - root) * 0.6 + 5.0 * (tassel * 2.4).sin()
    tip_y = hem + F64(fringe_length) + 6.0 * (tassel * 1.7).cos()
    pen.stroke_style = color.css()
    pen.begin_path()
    pen.move_to(root, hem)
    pen.quadratic_curve_to(knot, hem + 12.0, tip_x, tip_y)
    pen.stroke()
  }
}

// This shades the cloth's soft folds, and its curve over the rod.
fn add_folds(pen: CanvasRenderingContext2D) {
  folds = pen.create_linear_gradient(0, 0, width, 40)
  for step in 0..=40 {
    along = F64(step) / 40.0
    folds.add_color_stop(along, "rgb(0 0 0 / {0.07 + 0.07 * (along * 3.0 * tau).cos()})")
  }

  pen.fill_style = folds
  pen.fill_rect(0, 0, width, length)

  curve = pen.create_linear_gradient(0, 0, 0, 80)
  curve.add_color_stop(0, "rgb(0 0 0 / 0.2)")
  curve.add_color_stop(0.15, "rgb(255 255 255 / 0.14)")
  curve.add_color_stop(0.45, "rgb(0 0 0 / 0.4)")
  curve.add_color_stop(1, "rgb(0 0 0 / 0)")
  pen.fill_style = curve
  pen.fill_rect(0, 0, width, 80)
}
