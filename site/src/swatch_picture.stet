// Paints the swatch. Its threads are undyed until they're given letters, so that their colors give
// nothing away.
import browser
import math { tau }
import ./fabric { Fabric }
import ./letters { Color, Letter, are_distinct, rgb }
import ./paint { picture_of }
import ./round { Round }
import ./words { Side }

const gauge = 6
const threads_per_square = 20
const square = gauge * threads_per_square

// Loose threads stick out this far on every side. board.css lines the letters up with the stripes
// by leaving the same quarter of a square.
const margin = square / 4

const undyed_warp = rgb(224, 215, 197)
const undyed_weft = rgb(198, 187, 167)
const undyed_solid = rgb(88, 78, 70)

// A stripe doesn't look solid where it crosses one that has no letter yet.
claim every letter: Letter {
  are_distinct(letter.dye, undyed_warp) and are_distinct(letter.dye, undyed_weft)
}

// Before any letter is known, a solid square stands out, and the others are speckled.
claim are_distinct(undyed_warp, undyed_weft)
claim are_distinct(undyed_solid, undyed_warp) and are_distinct(undyed_solid, undyed_weft)

pub fn canvas_size(round: Round, side: Side) -> Int {
  round.puzzle.pattern.length(side) * square + 2 * margin
}

pub fn paint_swatch(pen: CanvasRenderingContext2D, round: Round) {
  fabric = Fabric {
    warp: threads(round, :across, undyed_warp),
    weft: threads(round, :down, undyed_weft),
  }

  pen.clear_rect(0, 0, pen.canvas.width, pen.canvas.height)
  paint_loose_ends(pen, fabric)
  pen.draw_image(picture_of(fabric, gauge), margin, margin)
  if round.attempt() is none { paint_guides(pen) }
  for row in 0..round.puzzle.pattern.length(:down) {
    for column in 0..round.puzzle.pattern.length(:across) { mark_square(pen, round, column, row) }
  }
}

fn threads(round: Round, side: Side, undyed: Color) -> List<Color> {
  round.line(side).letters
    .flat_map(letter => List.filled(threads_per_square, letter?.dye else undyed))
}

fn paint_loose_ends(pen: CanvasRenderingContext2D, fabric: Fabric) {
  for i, color in fabric.warp {
    pen.fill_style = color.css()
    pen.fill_rect(margin + i * gauge + 1, 0, gauge - 2, pen.canvas.height - fraying(i))
  }

  for i, color in fabric.weft {
    pen.fill_style = color.css()
    pen.fill_rect(0, margin + i * gauge + 1, pen.canvas.width - fraying(i), gauge - 2)
  }
}

// How much is worn off a thread's end. It only has to look irregular.
fn fraying(thread: Int) -> Int { thread * thread * 7 % 11 }

// Without these lines, undyed stripes would run together.
fn paint_guides(pen: CanvasRenderingContext2D) {
  (width, height) = (pen.canvas.width - 2 * margin, pen.canvas.height - 2 * margin)
  pen.fill_style = "rgb(70 50 30 / 0.35)"
  for x in 0..=width by square { pen.fill_rect(margin + x - 1, margin, 2, height) }
  for y in 0..=height by square { pen.fill_rect(margin, margin + y - 1, width, 2) }
}

fn mark_square(pen: CanvasRenderingContext2D, round: Round, column: Size, row: Size) {
  pen.save()
  pen.translate(margin + column * square, margin + row * square)
  kind = round.square(column, row)
  if kind == :waiting {
    // If one of its letters is known, the other will have to be the same.
    dye = round.line(:across).letters[column]?.dye
      else round.line(:down).letters[row]?.dye
      else undyed_solid
    yarn = List.filled(threads_per_square, dye)
    pen.draw_image(picture_of(Fabric { warp: yarn, weft: yarn }, gauge), 0, 0)
  }

  if kind is :waiting | :matched | :missed { paint_stitches(pen) }
  if kind is :missed | :stray { paint_cross(pen) }
  pen.restore()
}

// The stitches keep the pattern in sight, whatever is woven over it.
fn paint_stitches(pen: CanvasRenderingContext2D) {
  inset = 10
  pen.set_line_dash([11, 9])
  pen.line_dash_offset = 5.5
  pen.line_cap = :round
  pen.line_join = :round
  for (color, thickness) in [("rgb(0 0 0 / 0.55)", 7), ("#fffaf0", 4)] {
    pen.stroke_style = color
    pen.line_width = thickness
    pen.stroke_rect(inset, inset, square - 2 * inset, square - 2 * inset)
  }
}

fn paint_cross(pen: CanvasRenderingContext2D) {
  pen.translate(square / 2, square / 2)
  pen.rotate(tau / 8.0)
  pen.fill_style = "white"
  pen.begin_path()
  pen.arc(0, 0, 22, 0, tau)
  pen.fill()
  pen.fill_style = "rgb(200 16 32)"
  pen.fill_rect(-14, -3, 28, 6)
  pen.fill_rect(-3, -14, 6, 28)
}
