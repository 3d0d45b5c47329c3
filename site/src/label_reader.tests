// Finds the words on a saved picture's label, by their ink.
import test_tabs { TestColor }
import ./png_reader { Picture }

// How many dark pixels there are in each column of a word, from left to right.
pub data InkedWord { columns: List<Int> }

// The label's top row, and the rows and margin that lie inside its stitches.
const label_top = 1620
const text_top = 1640
const text_bottom = 1710
const margin = 20

const narrowest_space = 10

fn is_linen(pixel: TestColor) -> Bool { (pixel.r, pixel.g, pixel.b) == (248, 242, 224) }

// A picture with no label has no words.
pub fn words_on_label(picture: Picture) -> List<InkedWord> {
  is_label = List.filled_by(picture.width, x => {
    List.filled_by(8, y => picture.pixel_at(x, label_top + y)).all(pixel => is_linen(pixel))
  })

  left = is_label.find(true) else return []
  right = is_label.find_last_where(is_on => is_on) else return []
  var words = List<InkedWord>(), gap = narrowest_space
  for x in (left + margin)..(right - margin) {
    var ink = 0
    for y in text_top..text_bottom {
      if picture.pixel_at(x, y).g < 128 { ink += 1 }
    }

    if ink == 0 {
      gap += 1
      continue
    }

    if gap >= narrowest_space {
      words.push(InkedWord { columns: [ink] })
    } else {
      words[words.size - 1].columns += List.filled(gap, 0) + [ink]
    }

    gap = 0
  }

  words
}

// A word may start partway through a pixel, so each column only has to be near the other word's
// column or between its neighbors.
pub fn InkedWord.looks_like(self, other: InkedWord) -> Bool {
  if (@columns.size - other.columns.size).abs() > 1 { return false }
  for x, ink in @columns {
    near = [x - 1, x, x + 1].map(at => other.columns.get(at) else 0)
    if near.all(count => count < ink - 3) or near.all(count => count > ink + 3) { return false }
  }

  true
}
