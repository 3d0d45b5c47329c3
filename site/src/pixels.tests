// Reads yarn back from a canvas.
import test_tabs { BrowserTab, TestColor }
import ./letters { Letter }

// The letter whose dye is nearest to a pixel, which has been shaded a little.
fn nearest_letter(pixel: TestColor) -> Text {
  nearest = Letter.all.min_by(letter => {
    dye = letter.dye
    (pixel.r - dye.red).abs() + (pixel.g - dye.green).abs() + (pixel.b - dye.blue).abs()
  })

  nearest?.name else panic("no letters")
}

// `x` and `y` are in the canvas's own pixels, whatever size it's shown at.
pub fn pixel_at(tab: BrowserTab, canvas: Str, x: Int, y: Int) -> TestColor {
  own_width = (tab.attribute(canvas, "width") else "").to_float() else panic("no width")
  scale = tab.bounding_box(canvas).width / own_width
  tab.color_at(canvas, F64(x) * scale, F64(y) * scale)
}

// The letters whose dyes show in four threads side by side, in alphabetical order. That's one for a
// solid square, and two for a speckled one.
pub fn dyes_at(tab: BrowserTab, canvas: Str, x: Int, y: Int, gauge: Int) -> Text {
  var seen = List<Text>()
  for thread in 0..4 {
    letter = nearest_letter(pixel_at(tab, canvas, x + thread * gauge + gauge / 2, y + gauge / 2))
    if not seen.has(letter) { seen.push(letter) }
  }

  seen.sorted().join("")
}
