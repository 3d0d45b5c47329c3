// Ruling out, compared with a plain model that works on text and shares no code with it.
import json
import ./advice
import ./letters { Letter }
import ./round { Round, SavedRound }
import ./samples { sketch }
import ./swatches { Swatch }
import ./vocabulary { listed }
import ./words { Side, spell }

const spellings: List<Text> = listed.map(word => spell(word))

// For each letter of the word on this side, its squares, with # for a solid one.
fn stripes_of(rows: [Text], side: Side) -> List<Text> {
  if side == :down { return rows }
  List.filled_by(rows[0].size, x => rows.map(row => "{Char(row[x])}").join(""))
}

fn meets(word: Str, other: Str, stripes: [Text]) -> Bool {
  other.size == stripes[0].size and every i, stripe in stripes {
    every j in 0..other.size { (stripe[j] == '#') == (word[i] == other[j]) }
  }
}

fn has_partner(word: Str, stripes: [Text]) -> Bool {
  spellings.any(other => meets(word, other, stripes))
}

fn words_woven_in_vain(across: Str, down: Str, rows: [Text]) -> List<Text> {
  if across.has('_') or down.has('_') or meets(down, across, rows) { return [] }
  var failed = List<Text>()
  for (side, word) in [(Side.across, across), (Side.down, down)] {
    if spellings.has(word) and not has_partner(word, stripes_of(rows, side)) { failed.push(word) }
  }

  failed
}

// The model reads the sentence that the advice gives when the word is alone on the loom.
fn words_with_its_fault(fresh: Round, side: Side, word: Str) -> List<Text> {
  var alone = fresh
  for stripe in fresh.stripes(:across) + fresh.stripes(:down) {
    name = if stripe.side == side { "{Char(word[stripe.position])}" } else { "" }
    alone.write(stripe, Letter.from_name(name))
  }

  said = advice.next_step(alone)
  rule = said.strip_prefix("The solid squares say that {side.name} letters ") else return []
  places = rule.words().list().filter_map(part => part.to_int())
  spellings.filter(other => {
    other.size == word.size
      and (other[places[0] - 1] == other[places[1] - 1]) == rule.ends_with("must differ.")
  })
}

fn letters_on(round: Round, side: Side) -> Text {
  round.line(side).letters.map(letter => letter?.name else "_").join("")
}

type Move =
  | write(u8, Letter?)
  | pick(u16)
  | pick_again
  | pick_answer(u8)
  | clear
  | carry
  | hint
  | weave

test "on any swatch, moves rule out just what the model does, and that outlasts a save" (
  swatch: Swatch,
  moves: List<(Side, Move)>,
) {
  set_time_limit(180s)
  fresh = Round(swatch.puzzle())
  var round = copy fresh, model = Set<Text>()
  for (side, move) in moves {
    stripes = stripes_of(sketch(fresh.puzzle.pattern), side)
    found = round.line(side).candidates(listed)
    was = letters_on(round, side)
    var picked = found.first_where(word => move == :pick_again and spell(word) == was)
    match move {
      :write(at, letter) => round.write(round.stripes(side)[at % stripes.size], letter)
      :pick(at) => if not found.is_empty() { picked = found[at % found.size] }
      :pick_again => {}
      :pick_answer(at) => {
        answer = fresh.puzzle.answers[at % fresh.puzzle.answers.size]
        picked = found.first_where(word => word == answer.word(side))
      }
      :clear => round.clear(side)
      :hint => round.take_hint()
      :weave => {
        (across, down) = (letters_on(round, :across), letters_on(round, :down))
        model.extend(words_woven_in_vain(across, down, sketch(fresh.puzzle.pattern)))
        round.rule_out_woven(listed)
      }
      :carry => {
        to = if side == :across { Side.down } else { Side.across }
        is_dead_end = spellings.has(was) and not has_partner(was, stripes)
        before = copy round
        round.carry_to(to, listed)
        if is_dead_end {
          expect before.can_carry_to(to, listed) == not model.has(was)
          expect Side.all.all(either => round.line(either) == before.line(either))
          model.add(was)
        }
      }
    }

    if picked is some(word) {
      round.pick(side, word, listed)
      if letters_on(round, side) == spell(word) {
        model.extend(words_with_its_fault(fresh, side, spell(word)))
      }
    }

    // No swatch has words of one length on both sides, so the model needs only one set.
    noted = round.ruled_out.across.keys() + round.ruled_out.down.keys()
    expect noted.map(word => spell(word)).sorted() == model.keys().sorted()
  }

  expect fresh.puzzle.answers.all(pair => {
    not model.has(spell(pair.across)) and not model.has(spell(pair.down))
  })

  saved = json.decode<SavedRound>(json.encode(round.saved()))
  expect Round.restore(fresh.puzzle, saved, listed) == round
}

// Random moves seldom fill the loom, and so seldom weave. This fills it with words of every kind.
test "on any swatch, a weaving rules out just what the model does" (swatch: Swatch, at: u16) {
  set_time_limit(180s)
  fresh = Round(swatch.puzzle())
  for across in words_to_weave(fresh, :across, at) {
    for down in words_to_weave(fresh, :down, at) {
      var round = copy fresh
      for (side, word) in [(Side.across, across), (Side.down, down)] {
        for i, stripe in round.stripes(side) {
          round.write(stripe, Letter.from_name("{Char(word[i])}"))
        }
      }

      round.rule_out_woven(listed)
      noted = round.ruled_out.across.keys() + round.ruled_out.down.keys()
      expect noted.map(word => spell(word))
        == words_woven_in_vain(across, down, sketch(fresh.puzzle.pattern))
      expect Round.restore(fresh.puzzle, round.saved(), listed) == round
    }
  }
}

// Any listed word, an unlisted one, and those of two answers.
fn words_to_weave(fresh: Round, side: Side, at: u16) -> List<Text> {
  length = fresh.puzzle.pattern.length(side)
  in_list = spellings.filter(word => word.size == length)
  winners = fresh.puzzle.answers[..2].map(pair => spell(pair.word(side)))
  winners + [in_list[at % in_list.size], "z".repeat(length)]
}

test "trying every listed word leaves just the words of the answers" (swatch: Swatch) {
  set_time_limit(180s)
  var round = Round(swatch.puzzle())
  for (side, to) in [(Side.across, Side.down), (Side.down, Side.across)] {
    for stripe in round.stripes(side) { round.write(stripe, none) }
    for word in round.line(side).candidates(listed) {
      round.pick(side, word, listed)
      round.carry_to(to, listed)
    }

    winners = Set.of(round.puzzle.answers.map(pair => spell(pair.word(side))))
    expect Set.of(round.words_left(side, listed).map(word => spell(word))) == winners
  }
}
