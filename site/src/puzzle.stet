// A puzzle is a pattern that few pairs can make, and one letter that narrows them further.
import json { Json }
import ./letters { Letter }
import ./pattern { Pattern, is_answer, reproduces }
import ./words { Pair, Side, Word }

// This is what the game means by "few".
pub const most_answers = 6

// The place of one letter, and of the stripe that it dyes.
pub data Stripe { side: Side, position: Size }

pub fn Stripe.title(self) -> Text { "{@side.title} letter {@position + 1}" }

// A letter in its place. A puzzle reveals one, and each hint gives another.
pub data PlacedLetter { stripe: Stripe, letter: Letter }

Stripe is Json
PlacedLetter is Json

pub fn PlacedLetter.is_true_of(self, pair: Pair) -> Bool {
  spec word = if @stripe.side == :across { pair.across } else { pair.down }
  claim result == (@stripe.position < word.size and word[@stripe.position] == @letter)

  pair.word(@stripe.side).get(@stripe.position) == @letter
}

// All the letters of a pair that could be revealed, starting with the first of each word.
pub fn placed_letters(pair: Pair) -> List<PlacedLetter> {
  claim every placed: PlacedLetter { result.has(placed) == placed.is_true_of(pair) }

  var letters = List<PlacedLetter>()
  for sides_done, side in Side.all {
    invariant every placed: PlacedLetter {
      letters.has(placed) == (placed.is_true_of(pair) and Int(placed.stripe.side) < sides_done)
    }

    for position, letter in pair.word(side) {
      letters.push(PlacedLetter { stripe: Stripe { side, position }, letter })
    }
  }

  letters.sorted_by(placed => placed.stripe.position)
}

pub type Puzzle {
  pub readonly pattern: Pattern,
  pub readonly answers: List<Pair>,
  pub readonly revealed: PlacedLetter,
}
  // Every answer makes the pattern, and there are few of them.
  claim every pair in @answers { reproduces(pair.across, pair.down, @pattern) }
  claim @answers.size <= most_answers
  // The revealed letter rules out at least one of them.
  claim any pair in @answers { not @revealed.is_true_of(pair) }
  // A player who trusts the revealed letter can still win.
  claim any pair in @answers { @revealed.is_true_of(pair) }

pub spec fn left_by(placed: PlacedLetter, answers: [Pair]) -> Int {
  answers.count(pair => placed.is_true_of(pair))
}

// `choices` are the letters of one answer, and this reveals the first of those that leave the
// fewest answers. It returns none if too many pairs make the pattern, or if no letter narrows them.
pub fn Puzzle.of(pattern: Pattern, choices: [PlacedLetter], listed: [Word]) -> Puzzle? {
  // The puzzle has the pattern that it was given, all of that pattern's answers and the best
  // letter.
  claim if result is some(puzzle) {
    puzzle.pattern == pattern
      and every pair: Pair { puzzle.answers.has(pair) == is_answer(pair, pattern, listed) }
  }

  claim if result is some(puzzle) {
    choices.has(puzzle.revealed) and every other in choices {
      left_by(puzzle.revealed, puzzle.answers) <= left_by(other, puzzle.answers)
    }
  }

  // A pattern that would make a good puzzle isn't refused.
  claim if pattern.answers(listed) returns found {
    (result is not none)
      == (found.size <= most_answers
        and (every choice in choices { left_by(choice, found) > 0 })
        and (any choice in choices { left_by(choice, found) < found.size }))
  }

  answers = pattern.answers(listed)
  if answers.size > most_answers { return none }
  revealed = try choices.min_by(choice => answers.count(pair => choice.is_true_of(pair)))
  if answers.all(pair => revealed.is_true_of(pair)) { return none }
  if not answers.any(pair => revealed.is_true_of(pair)) { return none }
  Puzzle { pattern, answers, revealed }
}

pub fn Puzzle.answers_with_revealed(self) -> List<Pair> {
  claim 1 <= result.size < @answers.size
  claim every pair: Pair {
    result.has(pair) == (@answers.has(pair) and @revealed.is_true_of(pair))
  }

  @answers.filter(pair => @revealed.is_true_of(pair))
}
