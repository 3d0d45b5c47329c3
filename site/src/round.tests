import ./moves { Move, make_move, write_word }
import ./pattern { Pattern }
import ./puzzle { placed_letters }
import ./samples { pair, text_of, word }
import ./swatches { Swatch, all_swatches }
import ./vocabulary
import ./words { spell }

fn few_words() -> List<Word> {
  ["spool", "stool", "sheep", "loom", "peel"].map(text => word(text))
}

// The pattern is SPOOL × LOOM's, and the revealed letter is the P.
fn sample_round() -> Round {
  source = pair("spool", "loom")
  Round(Puzzle.of(Pattern.of(source), placed_letters(source), few_words()) else panic("no puzzle"))
}

fn on_loom(round: Round) -> Text {
  Side.all.map(side => text_of(round.line(side).letters)).join(" ")
}

fn offered(round: Round, side: Side) -> List<Text> {
  round.line(side).candidates(few_words()).map(found => spell(found))
}

test "the revealed letter is filled in, and can be erased and brought back" {
  var round = sample_round()
  expect on_loom(round) == "_p___ ____" and offered(round, :across) == ["spool"]
  round.write(Stripe { side: :across, position: 1 }, none)
  expect offered(round, :across) == ["spool", "stool", "sheep"]
  round.pick(:across, word("sheep"), few_words())
  round.pick(:down, word("peel"), few_words())
  expect round.attempt() == pair("sheep", "peel")
  round.clear(:across)
  expect on_loom(round) == "_p___ peel" and round.attempt() is none
}

test "picking a word leaves the list alone, and picking it again puts it back" {
  var round = sample_round()
  round.pick(:down, word("loom"), few_words())
  expect on_loom(round) == "_p___ loom" and offered(round, :down) == ["loom", "peel"]
  round.pick(:down, word("loom"), few_words())
  expect on_loom(round) == "_p___ ____"
}

test "each square is compared with the pattern once it has both its letters" {
  var round = sample_round()
  expect Square.all.map(kind => round.count([kind])) == [15, 5, 0, 0, 0]
  round.pick(:across, word("spool"), few_words())
  round.pick(:down, word("lops"), few_words())
  expect Square.all.map(kind => round.count([kind])) == [13, 0, 3, 2, 2]
  expect (round.square(4, 0), round.square(3, 2), round.square(0, 3)) == (:matched, :missed, :stray)
}

test "solid squares carry letters to the other word, and replace those carried before" {
  var round = sample_round()
  expect not round.can_carry_to(:down, few_words())
  round.pick(:across, word("spool"), few_words())
  round.carry_to(:down, few_words())
  expect on_loom(round) == "spool loo_" and not round.can_carry_to(:down, few_words())
  round.pick(:down, word("loom"), few_words())
  expect not round.can_carry_to(:across, few_words())
  round.pick(:across, word("sheep"), few_words())
  round.carry_to(:down, few_words())
  expect on_loom(round) == "sheep pee_"
}

test "squares that disagree carry nothing" {
  var round = sample_round()
  round.pick(:across, word("spear"), few_words())
  round.carry_to(:down, few_words())
  expect on_loom(round) == "spear r___"
}

test "a word clashes if it repeats letters in the wrong places" {
  (text, expected) =
    each(("spear", some((2, 3))), ("spoos", some((0, 4))), ("ssool", none), ("sheep", none))
  var round = sample_round()
  round.pick(:across, word(text), few_words())
  expect round.clash(:across).map(((one, other)) => (Int(one.position), Int(other.position)))
    == expected
}

// These are drawn evenly, and aim at nothing.
type BlindMove = Move
  where it is :write(_, _, _) | :pick(_, _) | :clear(_) | :carry_to(_) | :hint | :weave

fn round_after(moves: [BlindMove]) -> Round {
  var round = sample_round()
  for move in moves { make_move(edit round, move, few_words()) }
  round
}

test "whatever the player has done, the round reads back from its saved text" (
  moves: List<BlindMove>,
) {
  round = round_after(moves)
  saved = json.decode<SavedRound>(json.encode(round.saved()))
  expect Round.restore(round.puzzle, saved, few_words()) == round
}

const sample_answers: List<Text> = ["spool loom", "stool loom", "sheep peel"]

test "Carry over never rules out an answer that the loom could have become" (
  moves: List<BlindMove>,
) {
  for done in 0..=moves.size {
    for side in Side.all {
      var round = round_after(moves[..done])
      possible = sample_answers.filter(answer => fits(on_loom(round), answer))
      if round.can_carry_to(side, few_words()) { round.carry_to(side, few_words()) }
      expect possible.all(answer => fits(on_loom(round), answer))
    }
  }
}

test "whatever the player has done, hints lead to a win" (moves: List<BlindMove>) {
  var round = round_after(moves)

  // Hints spell out the answer with the revealed letter, until the loom could become any answer.
  var hints = 0
  while not sample_answers.any(answer => fits(on_loom(round), answer)) {
    round.take_hint()
    hints += 1
    expect hints <= 9 and round.stars.all(star => star.is_true_of(pair("spool", "loom")))
  }

  letters = on_loom(round)
  for _ in hints..9 { round.take_hint() }
  expect on_loom(round) == sample_answers.first_where(answer => fits(letters, answer))
  finished = copy round
  round.take_hint()
  expect round == finished
}

fn fits(letters: Str, answer: Str) -> Bool {
  for i, letter in letters.bytes {
    if letter != '_' and letter != answer[i] { return false }
  }

  true
}

test "hints replace a wrong word, and leave a right one whichever answer it's from" {
  across = each("kitten", "mitten")
  var round = Round(Swatch { level: :scarf, number: 4 }.puzzle())
  round.pick(:across, word(across), vocabulary.listed)
  round.pick(:down, word("plant"), vocabulary.listed)
  for _ in 0..11 { round.take_hint() }
  expect on_loom(round) == "{across} giant"
}

test "from any part of any answer, hints fill in just the blanks" (
  swatch: Swatch,
  which: u8,
  blanks: u16,
) {
  set_time_limit(120s)
  var round = Round(swatch.puzzle())
  answers = copy round.puzzle.answers
  var kept = List<PlacedLetter>(), hints_needed = 0
  for i, placed in placed_letters(answers[which % answers.size]) {
    is_blank = (blanks >> i) & 1 == 1
    round.write(placed.stripe, if is_blank { none } else { placed.letter })
    if is_blank { hints_needed += 1 } else { kept.push(placed) }
  }

  for _ in 0..hints_needed { round.take_hint() }
  expect kept.all(placed => round.letter(placed.stripe) == placed.letter)
  expect round.attempt() is some(found) and answers.has(found)
}

// The word is typed over whatever earlier hints have starred on its side.
fn with_word_of(answer: Pair, side: Side, fresh: Round, hints: Int) -> Round {
  var round = fresh
  for _ in 0..hints { round.take_hint() }
  write_word(edit round, side, answer.word(side))
  round
}

test "on every swatch, hints and Carry over lead from any word of an answer to a win with it" {
  set_time_limit(180s)
  fresh = Round(each(all_swatches).puzzle())
  for answer in fresh.puzzle.answers {
    for side in Side.all {
      other = side.opposite()
      partners = fresh.puzzle.answers
        .filter(it => it.word(side) == answer.word(side))
        .map(it => spell(it.word(other)))
      for hints in [0, 2, 4] {
        start = with_word_of(answer, side, fresh, hints)

        var carried = copy start
        if carried.can_carry_to(other, vocabulary.listed) {
          carried.carry_to(other, vocabulary.listed)
        }

        found = carried.line(other).candidates(vocabulary.listed)
        expect found.any(it => partners.has(spell(it)))
        expect not carried.can_carry_to(other, vocabulary.listed)

        var hinted = copy start
        for _ in answer.word(other) { hinted.take_hint() }
        expect hinted.line(side) == start.line(side)
        expect hinted.line(other).word() is some(it) and partners.has(spell(it))
      }
    }
  }
}
