import ./samples { pair, word }

fn puzzle_among(texts: [Str]) -> Puzzle? {
  source = pair("spool", "loom")
  Puzzle.of(Pattern.of(source), placed_letters(source), texts.map(text => word(text)))
}

test "the revealed letter is the one that leaves the fewest answers" {
  // An S across would leave all three pairs, and an L down would leave two.
  puzzle = puzzle_among(["spool", "stool", "sheep", "loom", "peel"]) else panic("no puzzle")
  expect puzzle.answers.size == 3
  expect puzzle.revealed
    == PlacedLetter { stripe: Stripe { side: :across, position: 1 }, letter: :p }
  expect puzzle.answers_with_revealed() == [pair("spool", "loom")]
}

test "a pattern with one answer is passed over, since no letter could narrow it" {
  expect puzzle_among(["spool", "loom"]) is none
}

test "six answers are few, and seven are too many" {
  expect puzzle_among(["spool", "loom", "loon", "look", "loot", "loof", "looz"]) is not none
  expect puzzle_among(["spool", "loom", "loon", "look", "loot", "loof", "looz", "loox"]) is none
}
