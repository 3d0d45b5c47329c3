// Hints and Carry over, compared with a plain model that works on text.
import random
import ./moves { Move, make_move }
import ./round { Round }
import ./samples { text_of }
import ./swatches { Swatch }
import ./vocabulary { listed }
import ./words { Side, spell }

// Each list has the word across and then the word down, with _ where there's no letter.
data Loom { letters: List<Text>, search: List<Text>, stars: List<Text> }

fn loom_of(round: Round) -> Loom {
  Loom {
    letters: Side.all.map(side => text_of(round.line(side).letters)),
    search: Side.all.map(side => text_of(round.line(side).search)),
    stars: Side.all.map(side => text_of(round.stripes(side).map(it => round.star_at(it)))),
  }
}

fn with_letter(word: Str, at: Int, letter: u8) -> Text {
  "{word[..at]}{Char(letter)}{word[at + 1..]}"
}

fn misfits(letters: [Text], answer: [Text]) -> Int {
  (found, right) = (letters.join(""), answer.join(""))
  List.filled_by(found.size, i => Int(found[i] != '_' and found[i] != right[i])).sum()
}

// The search that a hint or a carry starts from on one side, if it has to take that side's stars
// off.
fn search_without_stars(loom: Loom, side: Int, answers: [List<Text>]) -> Text? {
  stars = loom.stars[side]
  var shown = copy stars, search = copy loom.search[side]
  for i, star in stars.bytes {
    if loom.letters[side][i] != star { shown = with_letter(shown, i, '_') }
    if search[i] == star { search = with_letter(search, i, '_') }
  }

  partners = answers.filter(it => it[1 - side] == loom.letters[1 - side])
  if partners.is_empty() or partners.any(it => misfits([shown], [it[side]]) == 0) { return none }
  search
}

fn hinted(loom: Loom, answers: [List<Text>]) -> Loom {
  with_word = answers.filter(it => it[0] == loom.letters[0] or it[1] == loom.letters[1])
  choices: [List<Text>] = if with_word.is_empty() { answers } else { with_word }
  starred = choices.filter(it => misfits(loom.stars, it) == 0)
  on_the_way = (starred + choices).first_where(it => misfits(loom.letters, it) == 0)
  answer = on_the_way
    else starred.min_by(it => misfits(loom.letters, it))
    else choices.min_by(it => misfits(loom.letters, it))
    else panic("no answers")
  var after = loom
  for at in 0..answer[0].size {
    for side, word in answer {
      if at >= word.size or loom.letters[side][at] == word[at] { continue }
      search = search_without_stars(loom, side, answers) else loom.search[side]
      after.search[side] = with_letter(search, at, word[at])
      after.letters[side] = after.search[side]
      if starred.has(answer) {
        after.stars[side] = with_letter(loom.stars[side], at, word[at])
      }

      return after
    }
  }

  after
}

// The word that's carried from is in `answer`.
fn carried(loom: Loom, side: Int, answer: [Text], answers: [List<Text>]) -> Loom {
  var search = search_without_stars(loom, side, answers) else loom.search[side]
  for at, letter in answer[side].bytes {
    if answer[1 - side].has(letter) { search = with_letter(search, at, letter) }
  }

  var after = loom
  after.letters[side] = search
  after.search[side] = search
  after
}

// Moves that are drawn evenly would seldom put a word of an answer on the loom.
fn drawn_move(round: Round, edit rng: random.Rng) -> Move {
  side = Side.all[rng.below(2)]
  answer = u8(rng.below(round.puzzle.answers.size))
  word = round.puzzle.answers[answer].word(side)
  found = round.line(side).candidates(listed)
  at = u8(rng.below(word.size))
  match rng.below(8) {
    0 => :write_answer(side, answer)
    1 if found.has(word) => :pick_answer(side, answer)
    2 if not found.is_empty() => :pick(side, u16(rng.below(found.size)))
    3 => :write(side, at, word[at])
    4 => :write(side, at, none)
    5 => :hint
    else => :clear(side)
  }
}

test "on any swatch, a hint or a carry from a winning word does what the model does" (
  swatch: Swatch,
  seed: u64,
) {
  set_time_limit(180s)
  var rng = random.new(seed), round = Round(swatch.puzzle())
  answers: List<List<Text>> = round.puzzle.answers.map(it => [spell(it.across), spell(it.down)])
  for _ in 0..30 {
    make_move(edit round, drawn_move(round, edit rng), listed)
    loom = loom_of(round)
    var after = copy round
    after.take_hint()
    expect loom_of(after) == hinted(loom, answers)
    for to, side in Side.all {
      answer = answers.first_where(it => it[1 - to] == loom.letters[1 - to]) else continue
      after = copy round
      after.carry_to(side, listed)
      expect loom_of(after) == carried(loom, to, answer, answers)
    }
  }
}
