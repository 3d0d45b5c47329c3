// A puzzle in play: the letters that are on the loom, and how they compare with the pattern.
import ./letters { Letter }
import ./line { Line }
import ./puzzle { Clue, Puzzle, Stripe }
import ./words { Pair, Side, Word }

pub type Round {
  pub readonly puzzle: Puzzle,
  pub readonly clues: List<Clue>,
  across: Line,
  down: Line,
}

pub fn Round.new(puzzle: Puzzle) -> Round {
  var round = Round { puzzle, clues: [puzzle.clue], across: Line(0), down: Line(0) }
  for side in Side.all { round.clear(side) }
  round
}

pub fn Round.line(self, side: Side) -> edit Line {
  if side == :across { @across } else { @down }
}

pub fn Round.stripes(self, side: Side) -> List<Stripe> {
  List.filled_by(@puzzle.pattern.length(side), position => Stripe { side, position })
}

pub fn Round.letter(self, stripe: Stripe) -> Letter? { @line(stripe.side).letters[stripe.position] }

pub fn Round.revealed(self, stripe: Stripe) -> Letter? {
  @clues.first_where(clue => clue.stripe == stripe)?.letter
}

// Even a revealed letter can be written over, since a pair that lacks it may still win.
pub fn Round.write(edit self, stripe: Stripe, letter: Letter?) {
  @line(stripe.side).write(stripe.position, letter)
}

pub fn Round.pick(edit self, side: Side, word: Word) { @line(side).pick(word) }

// This leaves just the revealed letters.
pub fn Round.clear(edit self, side: Side) {
  @line(side) = Line(@puzzle.pattern.length(side))
  for stripe in @stripes(side) { @write(stripe, @revealed(stripe)) }
}

pub fn Round.attempt(self) -> Pair? { Pair { across: try @across.word(), down: try @down.word() } }

pub type Square =
  | speckled  // It shouldn't be solid, and isn't.
  | waiting   // It should be solid, and still lacks a letter.
  | matched   // It should be solid, and is.
  | missed    // It should be solid, but its letters differ.
  | stray     // It's solid, and shouldn't be.

pub fn Round.square(self, column: Size, row: Size) -> Square {
  should_be_solid = @puzzle.pattern.is_solid(column, row)
  (some(across), some(down)) = (@across.letters[column], @down.letters[row]) else {
    return if should_be_solid { :waiting } else { :speckled }
  }

  woven_square(should_be_solid, across == down)
}

table woven_square(should_be_solid: Bool, is_solid: Bool) -> Square {
  true  | true  => :matched
  true  | false => :missed
  false | true  => :stray
  false | false => :speckled
}

pub fn Round.count(self, kinds: [Square]) -> Int {
  @stripes(:down).sum(row => {
    @stripes(:across).count(column => kinds.has(@square(column.position, row.position)))
  })
}
