// A cloth that's worked out from plain text, to compare with what's painted. It shares nothing with
// the game's weaving but the table of letters.
import test_tabs { TestColor }
import ./letters { Color, Letter, rgb }
import ./pixels { Canvas, Yarn, dyed_yarns, nearest_yarn }

// One repeat, with a letter for each thread, starting from the middle of the cloth.
fn sett(word: Str) -> List<Text> {
  var half = List<Text>()
  for i in 0..word.size {
    letter = Letter.from_name(word[i..i + 1]) else panic("not a letter")
    width = if 0 < i < word.size - 1 { letter.threads } else { letter.threads / 2 }
    for _ in 0..width { half.push(letter.name) }
  }

  half + half.reversed()
}

pub type PlainCloth { warp: List<Text>, weft: List<Text>, yarns: List<Yarn> }

// The sizes are in threads.
pub fn PlainCloth.new(across: Str, down: Str, width: Size, height: Size) -> PlainCloth {
  used = dyed_yarns.filter(yarn => "{across}{down}".contains(yarn.name))
  PlainCloth {
    warp: repeated(sett(across), width),
    weft: repeated(sett(down), height),
    yarns: used + used.map(yarn => in_a_fold(yarn)),
  }
}

// A hanging cloth's folds darken its yarns, so that Primrose would otherwise be taken for Gorse.
fn in_a_fold(yarn: Yarn) -> Yarn {
  Color { red, green, blue } = yarn.color
  Yarn { ..yarn, color: rgb(red - red / 6, green - green / 6, blue - blue / 6) }
}

fn repeated(threads: [Text], count: Size) -> List<Text> {
  List.filled_by(count, i => threads[(i - count / 2).floor_mod(threads.size)])
}

// `pixel` was painted where these two threads cross.
pub fn PlainCloth.expect_at(self, x: Int, y: Int, pixel: TestColor) {
  on_top = if (x + y) % 4 < 2 { @warp[x] } else { @weft[y] }
  expect (x, y, nearest_yarn(pixel, @yarns)) == (x, y, on_top)
}

// Reading a canvas is slow, so this takes one crossing in each row, scattered from side to side.
pub fn PlainCloth.expect_on(
  self,
  canvas: Canvas,
  gauge: Int,
  left: Int = 0,
  top: Int = 0,
  first_row: Int = 0,
) {
  for y in first_row..@weft.size {
    x = 53 * (y + 1) % @warp.size
    @expect_at(x, y, canvas.pixel_at(left + x * gauge + gauge / 2, top + y * gauge + gauge / 2))
  }
}
