// A finished cloth with its label, and the ways to take it away.
import browser
import icons { Icon }
import widgets/toasts
import ./fabric { tartan }
import ./hanging { Hanging }
import ./paint { pen_of, picture_of }
import ./sharing
import ./words { Pair, capitals, spell }

const picture_size = 1800
const picture_gauge = 4

pub view Keepsake(pair: Pair) {
  <figure>
    <Hanging pair={pair}/>
    <figcaption key={pair.title()}>{pair.title()}</figcaption>
  </figure>
  <div class="takeaways">
    <button class="ghost small" on.click={await save_picture(pair)}>
      <Icon name={icons.download}/>"Save picture"
    </button>
    <button class="ghost small" on.click={sharing.copy_cloth_link(pair)}>
      <Icon name={icons.link}/>"Share cloth"
    </button>
  </div>
}

fn save_picture(pair: Pair) {
  // No picture is saved without a label, and that names its pair, across first.
  claim before Files.download(_) { sew_on_label returned _ }
  claim before sew_on_label(_, title) { title == "{capitals(pair.across)} × {capitals(pair.down)}" }

  name = "tartan-{spell(pair.across)}-{spell(pair.down)}.png"
  threads = picture_size / picture_gauge
  canvas = picture_of(tartan(pair, threads, threads), picture_gauge)
  sew_on_label(pen_of(canvas), pair.title())
  match await canvas.blob("image/png") {
    some(png) => Files.download(File([png], name, type: "image/png"))
    none => toasts.show("This browser couldn’t make the picture.", kind: :error)
  }
}

fn sew_on_label(pen: CanvasRenderingContext2D, title: Str) {
  pen.font = "bold 44px Georgia, serif"
  pen.text_align = :center
  pen.text_baseline = :middle
  width = pen.measure_text(title).width + 100.0
  pen.translate(F64(picture_size - 70) - width, picture_size - 180)
  pen.fill_style = "#f8f2e0"
  pen.fill_rect(0, 0, width, 110)
  pen.stroke_style = "#8f2230"
  pen.line_width = 3
  pen.set_line_dash([12, 8])
  pen.stroke_rect(12, 12, width - 24.0, 86)
  pen.fill_style = "#2b211a"
  pen.fill_text(title, width / 2.0, 57)
}
