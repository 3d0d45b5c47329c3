// Reads yarn back from a canvas.
import test_tabs { BrowserTab, TestColor, css }
import ./letters { Color, Letter }

pub data Yarn { name: Text, color: Color }

pub const dyed_yarns: List<Yarn> =
  Letter.all.map(letter => Yarn { name: letter.name, color: letter.dye })

// The yarn that's nearest to a pixel, which has been shaded a little.
pub fn nearest_yarn(pixel: TestColor, yarns: [Yarn]) -> Text {
  nearest = yarns.min_by(yarn => {
    dye = yarn.color
    (pixel.r - dye.red).abs() + (pixel.g - dye.green).abs() + (pixel.b - dye.blue).abs()
  })

  nearest?.name else panic("no yarns")
}

// A canvas is measured just once, since each question to the browser takes time.
pub type Canvas { tab: BrowserTab, target: Text, scale: F64 }

pub fn Canvas.new(tab: BrowserTab, selector: Str) -> Canvas {
  target = css(selector)
  own_width = (tab.attribute(target, "width") else "").to_float() else panic("no width")
  Canvas { tab, target, scale: tab.bounding_box(target).width / own_width }
}

// `x` and `y` are in the canvas's own pixels, whatever size it's shown at.
pub fn Canvas.pixel_at(self, x: Int, y: Int) -> TestColor {
  @tab.color_at(@target, F64(x) * @scale, F64(y) * @scale)
}

// The yarns that show in four threads side by side, in alphabetical order. That's one for a solid
// square, and two for a speckled one.
pub fn Canvas.dyes_at(self, x: Int, y: Int, gauge: Int, yarns: [Yarn] = dyed_yarns) -> Text {
  var seen = List<Text>()
  for thread in 0..4 {
    yarn = nearest_yarn(@pixel_at(x + thread * gauge + gauge / 2, y + gauge / 2), yarns)
    if not seen.has(yarn) { seen.push(yarn) }
  }

  seen.sorted().join("")
}
