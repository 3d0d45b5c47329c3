// A puzzle is a pattern that few pairs can make, and one letter that narrows them further.
import json { Json }
import ./letters { Letter }
import ./pattern { Pattern, is_answer, reproduces }
import ./words { Pair, Side, Word }

// This is what the game means by "few".
pub const most_answers = 6

// The place of one letter, and of the stripe that it dyes.
pub data Stripe { side: Side, position: Size }

pub fn Stripe.title(self) -> Text { "{@side.title} letter {@position + 1}" }

pub data Clue { stripe: Stripe, letter: Letter }

Stripe is Json
Clue is Json

pub fn Clue.is_true_of(self, pair: Pair) -> Bool {
  spec word = if @stripe.side == :across { pair.across } else { pair.down }
  claim result == (@stripe.position < word.size and word[@stripe.position] == @letter)

  pair.word(@stripe.side).get(@stripe.position) == @letter
}

// All the letters of a pair that could be revealed, starting with the first of each word.
pub fn clues_for(pair: Pair) -> List<Clue> {
  claim every clue: Clue { result.has(clue) == clue.is_true_of(pair) }

  var clues = List<Clue>()
  for sides_done, side in Side.all {
    invariant every clue: Clue {
      clues.has(clue) == (clue.is_true_of(pair) and Int(clue.stripe.side) < sides_done)
    }

    for position, letter in pair.word(side) {
      clues.push(Clue { stripe: Stripe { side, position }, letter })
    }
  }

  clues.sorted_by(clue => clue.stripe.position)
}

pub type Puzzle {
  pub readonly pattern: Pattern,
  pub readonly answers: List<Pair>,
  pub readonly clue: Clue,
}
  // Every answer makes the pattern, and there are few of them.
  claim every pair in @answers { reproduces(pair.across, pair.down, @pattern) }
  claim @answers.size <= most_answers
  // The revealed letter rules out at least one of them.
  claim any pair in @answers { not @clue.is_true_of(pair) }
  // A player who trusts the revealed letter can still win.
  claim any pair in @answers { @clue.is_true_of(pair) }

pub spec fn left_by(clue: Clue, answers: [Pair]) -> Int {
  answers.count(pair => clue.is_true_of(pair))
}

// `clues` are the letters of one answer, and this reveals the first of those that leave the fewest
// answers. It returns none if too many pairs make the pattern, or if no clue narrows them.
pub fn Puzzle.of(pattern: Pattern, clues: [Clue], listed: [Word]) -> Puzzle? {
  // The puzzle has the pattern that it was given, all of that pattern's answers and the best clue.
  claim if result is some(puzzle) {
    puzzle.pattern == pattern
      and every pair: Pair { puzzle.answers.has(pair) == is_answer(pair, pattern, listed) }
  }

  claim if result is some(puzzle) {
    clues.has(puzzle.clue) and every other in clues {
      left_by(puzzle.clue, puzzle.answers) <= left_by(other, puzzle.answers)
    }
  }

  // A pattern that would make a good puzzle isn't refused.
  claim if pattern.answers(listed) returns found {
    (result is not none)
      == (found.size <= most_answers
        and (every choice in clues { left_by(choice, found) > 0 })
        and (any choice in clues { left_by(choice, found) < found.size }))
  }

  answers = pattern.answers(listed)
  if answers.size > most_answers { return none }
  clue = try clues.min_by(choice => answers.count(pair => choice.is_true_of(pair)))
  if answers.all(pair => clue.is_true_of(pair)) { return none }
  if not answers.any(pair => clue.is_true_of(pair)) { return none }
  Puzzle { pattern, answers, clue }
}

pub fn Puzzle.answers_with_clue(self) -> List<Pair> {
  claim 1 <= result.size < @answers.size
  claim every pair: Pair {
    result.has(pair) == (@answers.has(pair) and @clue.is_true_of(pair))
  }

  @answers.filter(pair => @clue.is_true_of(pair))
}
