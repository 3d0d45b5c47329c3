// The moves that random tests make. Each test has its own mix of them.
import ./letters { Letter }
import ./round { Round }
import ./words { Side, Word }

// A number chooses a box, a word that the search finds, or an answer. It wraps round, so any will
// do.
pub type Move =
  | write(Side, u8, Letter?)
  | write_answer(Side, u8)
  | pick(Side, u16)
  | pick_answer(Side, u8)
  | pick_again(Side)
  | clear(Side)
  | carry_to(Side)
  | hint
  | weave
  | start_over

pub fn make_move(edit round: Round, move: Move, listed: [Word]) {
  match move {
    :write(side, at, letter) => round.write(one_of(round.stripes(side), at), letter)
    :write_answer(side, at) => write_word(edit round, side, answer_word(round, side, at))
    :pick(_, _) | :pick_answer(_, _) | :pick_again(_) => if word_to_pick(round, move, listed)
        is some((side, word)) {
      round.pick(side, word, listed)
    }
    :clear(side) => round.clear(side)
    :carry_to(side) => round.carry_to(side, listed)
    :hint => round.take_hint()
    :weave => round.rule_out_woven(listed)
    :start_over => round = Round(round.puzzle)
  }
}

// This is none if the move isn't a pick, or if the search doesn't find its word.
pub fn word_to_pick(round: Round, move: Move, listed: [Word]) -> (Side, Word)? {
  (side, word) = match move {
    :pick(side, at) => {
      found = round.line(side).candidates(listed)
      return if found.is_empty() { none } else { (side, one_of(found, at)) }
    }
    :pick_answer(side, at) => (side, answer_word(round, side, at))
    :pick_again(side) => (side, try round.line(side).word())
    else => return none
  }

  if round.line(side).candidates(listed).has(word) { (side, word) } else { none }
}

// Types a whole word over whatever is on its side.
pub fn write_word(edit round: Round, side: Side, word: [Letter]) {
  for stripe in round.stripes(side) { round.write(stripe, word[stripe.position]) }
}

fn answer_word(round: Round, side: Side, at: Int) -> Word {
  pair = one_of(round.puzzle.answers, at)
  if side == :across { pair.across } else { pair.down }
}

fn one_of<T: Copy>(choices: [T], at: Int) -> T { choices[at % choices.size] }
