// Reads yarn back from a canvas.
import test_tabs { BrowserTab, TestColor }
import ./letters { Letter }

// The letter whose dye is nearest to a pixel, which has been shaded a little.
fn nearest_letter(pixel: TestColor) -> Text {
  nearest = Letter.all.min_by(letter => {
    dye = letter.dye
    (pixel.r - dye.red).abs() + (pixel.g - dye.green).abs() + (pixel.b - dye.blue).abs()
  })

  nearest?.name else panic("no letters")
}

// The letters whose dyes show in four threads side by side, in alphabetical order. That's one for
// a solid square, and two for a speckled one. The numbers are in the canvas's own pixels.
pub fn dyes_at(tab: BrowserTab, canvas: Str, x: Int, y: Int, gauge: Int) -> Text {
  own_width = (tab.attribute(canvas, "width") else "").to_float() else panic("no width")
  scale = tab.bounding_box(canvas).width / own_width
  var seen = List<Text>()
  for thread in 0..4 {
    letter = nearest_letter(
      tab.color_at(canvas, F64(x + thread * gauge + gauge / 2) * scale, F64(y + gauge / 2) * scale)
    )
    if not seen.has(letter) { seen.push(letter) }
  }

  seen.sorted().join("")
}
