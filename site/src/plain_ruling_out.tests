// Ruling out, compared with a plain model that works on text and shares no code with it.
import json
import ./advice
import ./letters { Letter }
import ./moves { Move, make_move, word_to_pick, write_word }
import ./round { Round, SavedRound }
import ./samples { sketch, text_of }
import ./swatches { Swatch }
import ./vocabulary { listed }
import ./words { Side, letters_in, spell }

const spellings: List<Text> = listed.map(word => spell(word))

// For each letter of the word on this side, its squares, with # for a solid one.
fn stripes_of(rows: [Text], side: Side) -> List<Text> {
  if side == :down { return rows }
  List.filled_by(rows[0].size, x => rows.map(row => "{Char(row[x])}").join(""))
}

fn meets(word: Str, other: Str, stripes: [Text]) -> Bool {
  other.size == stripes[0].size and every i, stripe in stripes {
    every j in 0..other.size { (stripe[j] == '#') == (word[i] == other[j]) }
  }
}

fn has_partner(word: Str, stripes: [Text]) -> Bool {
  spellings.any(other => meets(word, other, stripes))
}

fn words_woven_in_vain(across: Str, down: Str, rows: [Text]) -> List<Text> {
  if across.has('_') or down.has('_') or meets(down, across, rows) { return [] }
  var failed = List<Text>()
  for (side, word) in [(Side.across, across), (Side.down, down)] {
    if spellings.has(word) and not has_partner(word, stripes_of(rows, side)) { failed.push(word) }
  }

  failed
}

// The model reads the sentence that the advice gives when the word is alone on the loom.
fn words_with_its_fault(fresh: Round, side: Side, word: Str) -> List<Text> {
  var alone = fresh
  for stripe in fresh.stripes(:across) + fresh.stripes(:down) {
    name = if stripe.side == side { "{Char(word[stripe.position])}" } else { "" }
    alone.write(stripe, Letter.from_name(name))
  }

  said = advice.next_step(alone)
  rule = said.strip_prefix("The solid squares say that {side.name} letters ") else return []
  places = rule.words().list().filter_map(part => part.to_int())
  spellings.filter(other => {
    other.size == word.size
      and (other[places[0] - 1] == other[places[1] - 1]) == rule.ends_with("must differ.")
  })
}

// These are drawn evenly. The model never forgets a word, so none of them starts over.
type DrawnMove = Move where it is not :write_answer(_, _) | :start_over

test "on any swatch, moves rule out just what the model does, and that outlasts a save" (
  swatch: Swatch,
  moves: List<DrawnMove>,
) {
  set_time_limit(180s)
  fresh = Round(swatch.puzzle())
  rows = sketch(fresh.puzzle.pattern)
  var round = copy fresh, model = Set<Text>()
  for move in moves {
    before = copy round
    make_move(edit round, move, listed)
    if move == :weave {
      (across, down) = (text_of(before.line(:across).letters), text_of(before.line(:down).letters))
      model.extend(words_woven_in_vain(across, down, rows))
    }

    if move is :carry_to(to) {
      from = if to == :across { Side.down } else { Side.across }
      was = text_of(before.line(from).letters)
      if spellings.has(was) and not has_partner(was, stripes_of(rows, from)) {
        expect before.can_carry_to(to, listed) == not model.has(was)
        expect Side.all.all(side => round.line(side) == before.line(side))
        model.add(was)
      }
    }

    if word_to_pick(before, move, listed) is some((side, word))
        and text_of(round.line(side).letters) == spell(word) {
      model.extend(words_with_its_fault(fresh, side, spell(word)))
    }

    // No swatch has words of one length on both sides, so the model needs only one set.
    noted = round.ruled_out.across.keys() + round.ruled_out.down.keys()
    expect noted.map(word => spell(word)).sorted() == model.keys().sorted()
  }

  expect fresh.puzzle.answers.all(pair => {
    not model.has(spell(pair.across)) and not model.has(spell(pair.down))
  })

  saved = json.decode<SavedRound>(json.encode(round.saved()))
  expect Round.restore(fresh.puzzle, saved, listed) == round
}

// Random moves seldom fill the loom, and so seldom weave. This fills it with words of every kind.
test "on any swatch, a weaving rules out just what the model does" (swatch: Swatch, at: u16) {
  set_time_limit(180s)
  fresh = Round(swatch.puzzle())
  for across in words_to_weave(fresh, :across, at) {
    for down in words_to_weave(fresh, :down, at) {
      var round = copy fresh
      write_word(edit round, :across, letters_in(across))
      write_word(edit round, :down, letters_in(down))
      round.rule_out_woven(listed)
      noted = round.ruled_out.across.keys() + round.ruled_out.down.keys()
      expect noted.map(word => spell(word))
        == words_woven_in_vain(across, down, sketch(fresh.puzzle.pattern))
      expect Round.restore(fresh.puzzle, round.saved(), listed) == round
    }
  }
}

// Any listed word, an unlisted one, and those of two answers.
fn words_to_weave(fresh: Round, side: Side, at: u16) -> List<Text> {
  length = fresh.puzzle.pattern.length(side)
  in_list = spellings.filter(word => word.size == length)
  winners = fresh.puzzle.answers[..2].map(pair => spell(pair.word(side)))
  winners + [in_list[at % in_list.size], "z".repeat(length)]
}

test "trying every listed word leaves just the words of the answers" (swatch: Swatch) {
  set_time_limit(180s)
  var round = Round(swatch.puzzle())
  for (side, to) in [(Side.across, Side.down), (Side.down, Side.across)] {
    for stripe in round.stripes(side) { round.write(stripe, none) }
    for word in round.line(side).candidates(listed) {
      round.pick(side, word, listed)
      round.carry_to(to, listed)
    }

    winners = Set.of(round.puzzle.answers.map(pair => spell(pair.word(side))))
    expect Set.of(round.words_left(side, listed).map(word => spell(word))) == winners
  }
}
