// Ruling out, compared with a plain model that works on text. The model takes the listed words and
// the pattern's solid squares from the game, and works out the rest by itself.
import json
import ./advice
import ./moves { Move, make_move, word_to_pick, write_word }
import ./round { Round, SavedRound }
import ./samples { sketch, text_of }
import ./swatches { Swatch }
import ./vocabulary { listed }
import ./words { Side, letters_in, spell }

const spellings: List<Text> = listed.map(word => spell(word))

// For each letter of the word on this side, its squares, with # for a solid one.
fn stripes_of(rows: [Text], side: Side) -> List<Text> {
  if side == :down { return rows }
  List.filled_by(rows[0].size, x => rows.map(row => "{Char(row[x])}").join(""))
}

fn meets(word: Str, other: Str, stripes: [Text]) -> Bool {
  other.size == stripes[0].size and every i, stripe in stripes {
    every j in 0..other.size { (stripe[j] == '#') == (word[i] == other[j]) }
  }
}

fn has_partner(word: Str, stripes: [Text]) -> Bool {
  spellings.any(other => meets(word, other, stripes))
}

fn words_woven_in_vain(across: Str, down: Str, rows: [Text]) -> List<Text> {
  if across.has('_') or down.has('_') or meets(down, across, rows) { return [] }
  var failed = List<Text>()
  for (side, word) in [(Side.across, across), (Side.down, down)] {
    if spellings.has(word) and not has_partner(word, stripes_of(rows, side)) { failed.push(word) }
  }

  failed
}

// The letters at two places in a word, which have to differ or else to be the same.
data Rule { earlier: Int, later: Int, must_differ: Bool }

fn Rule.is_broken_by(self, word: Str) -> Bool { (word[@earlier] == word[@later]) == @must_differ }

// One letter makes the same squares wherever it is, and two letters can't both match a third. That
// settles nothing for two stripes that have no solid square.
fn first_rule_broken(word: Str, stripes: [Text]) -> Rule? {
  for later, squares in stripes {
    for earlier, others in stripes[..later] {
      share_a_solid = any i in 0..squares.size { squares[i] == '#' and others[i] == '#' }
      if squares == others and not share_a_solid { continue }
      rule = Rule { earlier, later, must_differ: not share_a_solid }
      if rule.is_broken_by(word) { return rule }
    }
  }

  none
}

// With the word alone on the loom, the advice gives the model's rule, or else no clash at all.
fn expect_advice(fresh: Round, side: Side, word: Str, broken: Rule?) {
  var alone = fresh
  for stripe in fresh.stripes(:across) + fresh.stripes(:down) { alone.write(stripe, none) }
  write_word(edit alone, side, letters_in(word))
  expect advice.next_step(alone).strip_prefix("The solid squares say that ") == broken.map(rule => {
    verb = if rule.must_differ { "differ" } else { "be the same" }
    "{side.name} letters {rule.earlier + 1} and {rule.later + 1} must {verb}."
  })
}

// These are drawn evenly. The model never forgets a word, so none of them starts over.
type DrawnMove = Move where it is not :write_answer(_, _) | :start_over

test "on any swatch, moves rule out just what the model does, and that outlasts a save" (
  swatch: Swatch,
  moves: List<DrawnMove>,
) {
  set_time_limit(180s)
  fresh = Round(swatch.puzzle())
  rows = sketch(fresh.puzzle.pattern)
  var round = copy fresh, model = Set<Text>()
  for move in moves {
    before = copy round
    make_move(edit round, move, listed)
    if move == :weave {
      (across, down) = (text_of(before.line(:across).letters), text_of(before.line(:down).letters))
      model.extend(words_woven_in_vain(across, down, rows))
    }

    if move is :carry_to(to) {
      from = if to == :across { Side.down } else { Side.across }
      was = text_of(before.line(from).letters)
      if spellings.has(was) and not has_partner(was, stripes_of(rows, from)) {
        expect before.can_carry_to(to, listed) == not model.has(was)
        expect Side.all.all(side => round.line(side) == before.line(side))
        model.add(was)
      }
    }

    if word_to_pick(before, move, listed) is some((side, word))
        and text_of(round.line(side).letters) == spell(word) {
      broken = first_rule_broken(spell(word), stripes_of(rows, side))
      expect_advice(fresh, side, spell(word), broken)
      if broken is some(rule) {
        model.extend(spellings.filter(it => it.size == word.size and rule.is_broken_by(it)))
      }
    }

    // No swatch has words of one length on both sides, so the model needs only one set.
    ruled_out = round.ruled_out.across.keys() + round.ruled_out.down.keys()
    expect ruled_out.map(word => spell(word)).sorted() == model.keys().sorted()
  }

  expect fresh.puzzle.answers.all(pair => {
    not model.has(spell(pair.across)) and not model.has(spell(pair.down))
  })

  saved = json.decode<SavedRound>(json.encode(round.saved()))
  expect Round.restore(fresh.puzzle, saved, listed) == round
}

// Random moves seldom fill the loom, and so seldom weave. This fills it with words of every kind.
test "on any swatch, a weaving rules out just what the model does" (swatch: Swatch, at: u16) {
  set_time_limit(180s)
  fresh = Round(swatch.puzzle())
  for across in words_to_weave(fresh, :across, at) {
    for down in words_to_weave(fresh, :down, at) {
      var round = copy fresh
      write_word(edit round, :across, letters_in(across))
      write_word(edit round, :down, letters_in(down))
      round.rule_out_woven(listed)
      ruled_out = round.ruled_out.across.keys() + round.ruled_out.down.keys()
      expect ruled_out.map(word => spell(word))
        == words_woven_in_vain(across, down, sketch(fresh.puzzle.pattern))
      expect Round.restore(fresh.puzzle, round.saved(), listed) == round
    }
  }
}

// Any listed word, an unlisted one, and those of two answers.
fn words_to_weave(fresh: Round, side: Side, at: u16) -> List<Text> {
  length = fresh.puzzle.pattern.length(side)
  in_list = spellings.filter(word => word.size == length)
  winners = fresh.puzzle.answers[..2].map(pair => spell(pair.word(side)))
  winners + [in_list[at % in_list.size], "z".repeat(length)]
}

test "trying every listed word leaves just the words of the answers" (swatch: Swatch) {
  set_time_limit(180s)
  var round = Round(swatch.puzzle())
  for (side, to) in [(Side.across, Side.down), (Side.down, Side.across)] {
    for stripe in round.stripes(side) { round.write(stripe, none) }
    for word in round.line(side).candidates(listed) {
      round.pick(side, word, listed)
      round.carry_to(to, listed)
    }

    winners = Set.of(round.puzzle.answers.map(pair => spell(pair.word(side))))
    expect Set.of(round.words_left(side, listed).map(word => spell(word))) == winners
  }
}
