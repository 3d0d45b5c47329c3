// The numbered swatches. Each number always gives the same puzzle, so that friends can share one.
import json { Json }
import random
import ./pattern { Pattern }
import ./puzzle { Puzzle, placed_letters }
import ./vocabulary
import ./words { Pair }

pub table Level | title: Str | across: Size | down: Size {
  ribbon        | "Ribbon"   | 5            | 4
  scarf         | "Scarf"    | 6            | 5
  shawl         | "Shawl"    | 7            | 6
  kilt          | "Kilt"     | 8            | 7
}

pub const swatches_per_level = 50

pub type SwatchNumber = Int where 1 <= it <= swatches_per_level

pub data Swatch { level: Level, number: SwatchNumber }

Level is Json
Swatch is Json

pub const all_swatches: List<Swatch> = Level.all.flat_map(level => level.swatches())

pub fn Level.swatches(self) -> List<Swatch> {
  List.filled_by(swatches_per_level, i => Swatch { level: self, number: i + 1 })
}

// What's saved about a swatch is kept under this name.
pub fn Swatch.key(self) -> Text { "{@level.name}-{@number}" }

// The tests try every swatch, to see that the search ends with a puzzle.
pub fn Swatch.puzzle(self) -> Puzzle {
  var rng = random.stream(Int(@level), @number)
  var sources = @share_of_pairs()
  rng.shuffle(edit sources)
  for source in sources {
    if not has_footholds(source) { continue }
    pattern = Pattern.of(source)
    answers = pattern.answers(vocabulary.listed)

    // A pattern belongs to the swatch that was dealt its first answer, so none comes up twice.
    if answers.first() != source { continue }
    var choices = placed_letters(answers[rng.below(answers.size)])
    rng.shuffle(edit choices)
    if Puzzle.of(pattern, choices, vocabulary.listed) is some(found) { return found }
  }

  panic("the vocabulary is too small for this many swatches")
}

// A level's pairs are dealt out among its swatches, like cards.
fn Swatch.share_of_pairs(self) -> List<Pair> {
  acrosses = vocabulary.of_length(@level.across)
  downs = vocabulary.of_length(@level.down)
  var pairs = List<Pair>()
  for i in (@number - 1)..(acrosses.size * downs.size) by swatches_per_level {
    pairs.push(Pair { across: acrosses[i / downs.size], down: downs[i % downs.size] })
  }

  pairs
}

// To reason about a pattern, a player needs several solid squares, and two of them in one stripe,
// which show that a letter is repeated.
fn has_footholds(pair: Pair) -> Bool {
  in_columns = pair.across.map(across => pair.down.count(down => down == across))
  in_rows = pair.down.map(down => pair.across.count(across => across == down))
  in_columns.sum() >= 4 and (in_columns + in_rows).any(solids => solids > 1)
}
