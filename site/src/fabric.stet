// Weaving, thread by thread. Nothing here compares letters: a square comes out solid because the
// threads that cross in it have the same dye.
import ./letters { Color, Letter, are_distinct }
import ./words { Pair, Word }

// The warp threads run from top to bottom, and the weft threads from side to side.
pub data Fabric { warp: List<Color>, weft: List<Color> }

// Tartan is a twill. Each thread goes over two and under two, one step on from its neighbor.
pub const twill_period = 4

pub fn is_warp_on_top(x: Size, y: Size) -> Bool { (x + y) % twill_period < 2 }

pub fn Fabric.color_at(self, x: Size, y: Size) -> Color {
  if is_warp_on_top(x, y) { @warp[x] } else { @weft[y] }
}

// Take any four threads of one letter, where a thread of another crosses them. They show a single
// color if the letters are the same, and two that can be told apart if they aren't.
pub proof fn looks_solid_only_for_a_match(
  fabric: Fabric,
  across: Letter,
  down: Letter,
  x: Size,
  y: Size,
) {
  require x + 4 <= fabric.warp.size and y < fabric.weft.size
  require every i in x..x + 4 { fabric.warp[i] == across.dye }
  require fabric.weft[y] == down.dye
  claim if across == down {
    every i in x..x + 4 { fabric.color_at(i, y) == across.dye }
  } else {
    are_distinct(fabric.color_at(x, y), fabric.color_at(x + 2, y))
  }

  // The blend is of just their two dyes.
  claim every i in x..x + 4 { [across.dye, down.dye].has(fabric.color_at(i, y)) }
}

// Every stripe is wide enough to show the speckle, and can be cut in half to be mirrored.
claim every letter: Letter { letter.threads >= twill_period and letter.threads % 2 == 0 }

// How many threads lie between the middle of the cloth and the stripe of the letter at `position`.
// The first and last stripes count for half, since their other halves are mirror images.
pub spec fn stripe_start(word: [Letter], position: Int) -> Int {
  claim result >= 0

  if position <= 0 or position > word.size { return 0 }
  whole = word[position - 1].threads
  stripe_start(word, position - 1) + if 1 < position < word.size { whole } else { whole / 2 }
}

// From the middle outward, each letter has its stripe, in order, for as far as the threads go.
pub spec fn spells(colors: [Color], word: [Letter], middle: Int) -> Bool {
  every position in 0..word.size {
    every thread in stripe_start(word, position)..stripe_start(word, position + 1) {
      if middle + thread < colors.size { colors[middle + thread] == word[position].dye }
    }
  }
}

// The threads spell the word, are mirrored about their middle, and repeat. That fixes all of them.
pub spec fn is_sett_of(colors: [Color], word: [Letter]) -> Bool {
  middle = colors.size / 2
  repeat = 2 * stripe_start(word, word.size)
  spells(colors, word, middle)
    and (every i in 0..middle { colors[middle - 1 - i] == colors[middle + i] })
    and (every i in repeat..colors.size { colors[i] == colors[i - repeat] })
}

// A piece of the pair's tartan, whose first letters cross in its middle. The sizes are in threads.
pub fn tartan(pair: Pair, width: Size, height: Size) -> Fabric {
  claim result.warp.size == width and is_sett_of(result.warp, pair.across)
  claim result.weft.size == height and is_sett_of(result.weft, pair.down)

  Fabric { warp: threads(pair.across, width), weft: threads(pair.down, height) }
}

// How many pixels wide to draw each thread. Long words get a finer yarn, so that their repeat
// shows.
pub fn gauge_for(pair: Pair, pixels: Size) -> Int {
  repeat = 2 * max(half_sett(pair.across).size, half_sett(pair.down).size)
  (pixels / (2 * repeat)).clamp(2, 4)
}

fn threads(word: Word, count: Size) -> List<Color> {
  claim result.size == count and is_sett_of(result, word)

  mirror_and_repeat(half_sett(word), count)
}

// A sett is one repeat of a tartan. It turns back on itself in the middle of its first and last
// stripes, so this has only half the threads of those two.
fn half_sett(word: Word) -> List<Color> {
  claim result.size == stripe_start(word, word.size) and spells(result, word, 0)

  // No letter is left out of the cloth, and no other yarn gets in.
  claim every letter in word { result.has(letter.dye) }
  claim every color in result {
    any letter in word { color == letter.dye }
  }

  var colors = List<Color>()
  for i, letter in word {
    is_pivot = i == 0 or i == word.size - 1
    colors.grow_by(if is_pivot { letter.threads / 2 } else { letter.threads }, letter.dye)
  }

  colors
}

fn mirror_and_repeat(half: [Color], count: Size) -> List<Color> {
  require half.size > 0
  claim result.size == count

  // From the middle of the cloth, the threads follow the word.
  claim every i in 0..min(half.size, count - count / 2) { result[count / 2 + i] == half[i] }

  // The cloth is mirrored about its middle.
  claim every i in 0..count / 2 { result[count / 2 - 1 - i] == result[count / 2 + i] }

  // The cloth repeats.
  claim every i in 2 * half.size..count { result[i] == result[i - 2 * half.size] }

  List.filled_by(count, i => half[fold(i - count / 2, half.size)])
}

// As `position` rises, this goes from 0 up to `length - 1` and back down, over and over.
fn fold(position: Int, length: Size) -> Int {
  require length > 0

  phase = position.floor_mod(2 * length)
  if phase < length { phase } else { 2 * length - 1 - phase }
}
