// A round's save, and the rules that it has to pass to be opened again.
part of round

// A round as the browser keeps it. The puzzle is left out, since it's worked out from its number.
pub data SavedRound {
  stars: List<PlacedLetter>,
  across: SavedLine,
  down: SavedLine,
  ruled_out: RuledOut = RuledOut {},
}

// Browsers already have the stars under this name.
SavedRound is Json { stars as "clues" }

pub fn Round.saved(self) -> SavedRound {
  SavedRound { stars: @stars, across: @across.saved(), down: @down.saved(), ruled_out: @ruled_out }
}

// This is none if what was saved breaks the game's rules.
pub fn Round.restore(puzzle: Puzzle, saved: SavedRound, listed: [Word]) -> Round? {
  claim if result is some(round) {
    round.puzzle == puzzle and round.saved() == saved and round.is_typed_or_picked(listed)
  }

  across = try Line.restore(saved.across, listed)
  down = try Line.restore(saved.down, listed)
  if across.letters.size != puzzle.pattern.length(:across) { return none }
  if down.letters.size != puzzle.pattern.length(:down) { return none }
  if not saved.stars.has(puzzle.revealed) { return none }
  if not puzzle.answers.any(pair => has_all(pair, saved.stars)) { return none }
  if not puzzle.answers.all(pair => saved.ruled_out.spares(pair)) { return none }
  if not are_all_listed(saved.ruled_out, puzzle.pattern, listed) { return none }
  Round { puzzle, stars: saved.stars, ruled_out: saved.ruled_out, across, down }
}

// Each word is from its own side's list.
fn are_all_listed(ruled_out: RuledOut, pattern: Pattern, listed: [Word]) -> Bool {
  claim result == every side: Side {
    every word in ruled_out.words(side) { word.size == pattern.length(side) and listed.has(word) }
  }

  Side.all.all(side => {
    ruled_out.words(side).all(word => word.size == pattern.length(side) and listed.has(word))
  })
}

pub spec fn Round.is_typed_or_picked(self, listed: [Word]) -> Bool {
  @line(:across).is_typed_or_picked(listed) and @line(:down).is_typed_or_picked(listed)
}

pub proof fn a_round_comes_back_as_it_was_left(round: Round, listed: [Word]) {
  require round.is_typed_or_picked(listed)
  require are_all_listed(round.ruled_out, round.puzzle.pattern, listed)
  claim Round.restore(round.puzzle, round.saved(), listed) == round
}
