// A puzzle in play, and the letters that are on its loom. Each subject has a file in round/. Those
// are parts of this module, so no other can write a Round's fields, and its claims bind them all.
import json { Json }
import ./letters { Letter }
import ./line { Line, SavedLine }
import ./pattern { Pattern, is_answer, reproduces }
import ./puzzle { PlacedLetter, Puzzle, Stripe, placed_letters }
import ./ruled_out { RuledOut }
import ./words { Pair, Side, Word }

part round/saving, round/squares, round/clashes, round/ruling_out
part round/winning_words, round/carrying, round/hints

pub type Round {
  pub readonly puzzle: Puzzle,
  // A star is a letter that's shown with a ★. The first is the puzzle's revealed letter, and hints
  // add the rest.
  pub readonly stars: List<PlacedLetter>,
  pub readonly ruled_out: RuledOut = RuledOut {},
  across: Line,
  down: Line,
}
  // There's one box for each stripe.
  claim @across.letters.size == @puzzle.pattern.length(:across)
  claim @down.letters.size == @puzzle.pattern.length(:down)
  // The stars include the revealed letter, and are all true of one and the same answer.
  claim @stars.has(@puzzle.revealed)
  claim any pair in @puzzle.answers { has_all(pair, @stars) }
  // No word of an answer is ruled out, and no move brings a ruled-out word back.
  claim every pair in @puzzle.answers { @ruled_out.spares(pair) }
  claim every method except [line_to_change] { @ruled_out.keeps(old @ruled_out) }

fn has_all(pair: Pair, stars: [PlacedLetter]) -> Bool { stars.all(star => star.is_true_of(pair)) }

pub fn Round.new(puzzle: Puzzle) -> Round {
  // The player starts with the one revealed letter, and no other.
  claim result.puzzle == puzzle and result.stars == [puzzle.revealed]
  claim result.ruled_out == RuledOut {}
  claim every stripe: Stripe {
    if result.has_stripe(stripe) {
      result.letter(stripe)
        == if stripe == puzzle.revealed.stripe { some(puzzle.revealed.letter) } else { none }
    }
  }

  var round = Round {
    puzzle,
    stars: [puzzle.revealed],
    across: Line(puzzle.pattern.length(:across)),
    down: Line(puzzle.pattern.length(:down)),
  }

  round.clear(:across)
  round.clear(:down)
  round
}

pub fn Round.line(self, side: Side) -> read Line {
  if side == :across { @across } else { @down }
}

// This is private, so that no other module can put a line of the wrong length on the loom.
fn Round.line_to_change(self, side: Side) -> edit Line {
  if side == :across { @across } else { @down }
}

pub fn Round.stripes(self, side: Side) -> List<Stripe> {
  claim every stripe: Stripe {
    if stripe.side == side and @has_stripe(stripe) { result[stripe.position] == stripe }
  }

  claim every stripe: Stripe {
    result.has(stripe) == (stripe.side == side and @has_stripe(stripe))
  }

  List.filled_by(@puzzle.pattern.length(side), position => Stripe { side, position })
}

pub fn Round.letter(self, stripe: Stripe) -> Letter? { @line(stripe.side).letters[stripe.position] }

pub fn Round.star_at(self, stripe: Stripe) -> Letter? {
  @stars.first_where(star => star.stripe == stripe)?.letter
}

// Even a star can be written over, since a pair that lacks it may still win.
pub fn Round.write(edit self, stripe: Stripe, letter: Letter?) {
  claim @ruled_out == old @ruled_out

  @line_to_change(stripe.side).write(stripe.position, letter)
}

// This leaves just the side's stars, including any that had been written over or taken off.
pub fn Round.clear(edit self, side: Side) {
  claim every position, letter in @line(side).letters {
    letter == @star_at(Stripe { side, position })
  }

  claim @line(side.opposite()) == old @line(side.opposite())
  claim @puzzle == old @puzzle and @stars == old @stars and @ruled_out == old @ruled_out

  @line_to_change(side) = Line(@puzzle.pattern.length(side))
  for done, stripe in @stripes(side) {
    invariant every position in 0..done {
      @line(side).letters[position] == @star_at(Stripe { side, position })
    }

    @write(stripe, @star_at(stripe))
  }
}

pub fn Round.attempt(self) -> Pair? {
  // What's judged and woven is just what's on the loom.
  claim every pair: Pair {
    (result == pair) == (@line(:across).spells(pair.across) and @line(:down).spells(pair.down))
  }

  Pair { across: try @across.word(), down: try @down.word() }
}

// The pair makes the pattern, and has every letter that's on the loom. It needn't be listed.
pub spec fn Round.leads_to(self, pair: Pair) -> Bool {
  reproduces(pair.across, pair.down, @puzzle.pattern)
    and @line(:across).could_become(pair.across)
    and @line(:down).could_become(pair.down)
}

// Filling in the blanks could make an answer.
pub spec fn Round.could_win(self) -> Bool {
  any pair in @puzzle.answers { @leads_to(pair) }
}

// Whether a stripe is solid where it crosses the other word's stripe at position `crossing`.
spec fn Round.is_solid_at(self, stripe: Stripe, crossing: Size) -> Bool {
  match stripe.side {
    :across => @puzzle.pattern.is_solid(stripe.position, crossing)
    :down => @puzzle.pattern.is_solid(crossing, stripe.position)
  }
}

pub spec fn Round.has_stripe(self, stripe: Stripe) -> Bool {
  stripe.position < @puzzle.pattern.length(stripe.side)
}

// The stripes that cross this one in a solid square.
fn Round.partners(self, stripe: Stripe) -> List<Stripe> {
  require stripe.position < @puzzle.pattern.length(stripe.side)
  claim result
    == @stripes(stripe.side.opposite()).filter(other => @is_solid_at(stripe, other.position))
  claim every other: Stripe {
    result.has(other)
      == (other.side != stripe.side and @has_stripe(other) and @is_solid_at(stripe, other.position))
  }

  pattern = @puzzle.pattern
  match stripe.side {
    :across => @stripes(:down).filter(row => pattern.is_solid(stripe.position, row.position))
    :down => @stripes(:across).filter(column => pattern.is_solid(column.position, stripe.position))
  }
}
