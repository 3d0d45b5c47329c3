// A puzzle is a pattern that few pairs can make, and one letter that narrows them further.
import ./letters { Letter }
import ./pattern { Pattern, is_answer }
import ./words { Pair, Side, Word }

// This is what the game means by "few".
pub const most_answers = 6

// The place of one letter, and of the stripe that it dyes.
pub data Stripe { side: Side, position: Size }

pub fn Stripe.title(self) -> Text { "{@side.title} letter {@position + 1}" }

pub data Clue { stripe: Stripe, letter: Letter }

pub fn Clue.is_true_of(self, pair: Pair) -> Bool {
  pair.word(@stripe.side).get(@stripe.position) == @letter
}

// All the letters of a pair that could be revealed, starting with the first of each word.
pub fn clues_for(pair: Pair) -> List<Clue> {
  var clues = List<Clue>()
  for side in Side.all {
    for position, letter in pair.word(side) {
      clues.push(Clue { stripe: Stripe { side, position }, letter })
    }
  }

  clues.sorted_by(clue => clue.stripe.position)
}

pub type Puzzle {
  pub readonly pattern: Pattern,
  pub readonly answers: List<Pair>,
  pub readonly clue: Clue,
}
  // Few pairs make the pattern.
  claim @answers.size <= most_answers
  // The revealed letter rules out at least one of them.
  claim any pair in @answers { not @clue.is_true_of(pair) }
  // A player who trusts the revealed letter can still win.
  claim any pair in @answers { @clue.is_true_of(pair) }

// `clues` are the letters of one answer, and this reveals the first of those that leave the fewest
// answers. It returns none if too many pairs make the pattern, or if no clue narrows them.
pub fn Puzzle.of(pattern: Pattern, clues: [Clue], listed: [Word]) -> Puzzle? {
  claim if result is some(puzzle) {
    every pair: Pair {
      puzzle.answers.has(pair) == is_answer(pair, puzzle.pattern, listed)
    }
  }

  answers = pattern.answers(listed)
  if answers.size > most_answers { return none }
  clue = try clues.min_by(choice => answers.count(pair => choice.is_true_of(pair)))
  if answers.all(pair => clue.is_true_of(pair)) { return none }
  if not answers.any(pair => clue.is_true_of(pair)) { return none }
  Puzzle { pattern, answers, clue }
}

pub fn Puzzle.answers_with_clue(self) -> List<Pair> {
  claim 1 <= result.size < @answers.size

  @answers.filter(pair => @clue.is_true_of(pair))
}
