import ./samples { sketch }
import ./words { spell }

// A slow search on plain text, which shares no code with the game's.
fn pairs_that_weave(rows: [Text]) -> List<(Text, Text)> {
  spellings = vocabulary.listed.map(word => spell(word))
  downs = spellings.filter(word => word.size == rows.size)
  var found = List<(Text, Text)>()
  for across in spellings.filter(word => word.size == rows[0].size) {
    for down in downs {
      if weaves(across, down, rows) { found.push((across, down)) }
    }
  }

  found
}

fn weaves(across: Str, down: Str, rows: [Text]) -> Bool {
  for y, row in rows {
    for x in 0..row.size {
      if (row[x] == '#') != (across[x] == down[y]) { return false }
    }
  }

  true
}

test "every swatch is a different puzzle, with few answers and a letter that narrows them" {
  set_time_limit(120s)
  level = each(Level.ribbon, Level.scarf, Level.shawl, Level.kilt)
  var patterns = Set<List<Text>>()
  for number in 1..=swatches_per_level {
    puzzle = Swatch { level, number }.puzzle()
    rows = sketch(puzzle.pattern)
    patterns.add(rows)
    expect (rows[0].size, rows.size) == (level.across, level.down)

    answers = pairs_that_weave(rows)
    expect puzzle.answers.map(pair => (spell(pair.across), spell(pair.down))) == answers
    stripe = puzzle.revealed.stripe
    left = answers.count(((across, down)) => {
      word = if stripe.side == :across { across } else { down }
      word[stripe.position] == puzzle.revealed.letter.name[0]
    })

    expect 1 <= left < answers.size <= 6
  }

  expect patterns.size == swatches_per_level
}

// Each line has a swatch's name, its revealed letter and the answer that its hints spell out, which
// also fixes its pattern.
const dealt: Str = embed "swatches_dealt.txt"

fn summary(swatch: Swatch) -> Text {
  puzzle = swatch.puzzle()
  revealed = "{puzzle.revealed.stripe.title()} is {puzzle.revealed.letter.capital()}"
  "{swatch.level.name} {swatch.number}: {revealed}, {puzzle.answers_with_revealed()[0].title()}"
}

// Links and saved progress name a swatch by its number, and a change to the vocabulary or to the
// search would deal the swatches afresh. If this fails, mend the code and leave the file alone.
test "all 200 swatches are the ones that were first dealt" {
  set_time_limit(120s)
  lines = dealt.lines()
  expect lines.size == 200 and all_swatches.size == 200
  for i, swatch in all_swatches { expect summary(swatch) == lines[i] }
}

test "no two swatches are saved under one key" {
  expect Set.of(all_swatches.map(swatch => swatch.key())).size == 200
}
