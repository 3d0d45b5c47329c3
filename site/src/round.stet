// A puzzle in play: the letters that are on the loom, and how they compare with the pattern.
import json { Json }
import ./letters { Letter }
import ./line { Line, SavedLine }
import ./pattern { Pattern, is_answer, reproduces }
import ./puzzle { Clue, Puzzle, Stripe, clues_for }
import ./ruled_out { RuledOut }
import ./words { Pair, Side, Word }

pub type Round {
  pub readonly puzzle: Puzzle,
  pub readonly clues: List<Clue>,
  pub readonly ruled_out: RuledOut = RuledOut {},
  across: Line,
  down: Line,
}
  // There's one box for each stripe.
  claim @across.letters.size == @puzzle.pattern.length(:across)
  claim @down.letters.size == @puzzle.pattern.length(:down)
  // The starred letters include the revealed one, and are all true of one and the same answer.
  claim @clues.has(@puzzle.clue)
  claim any pair in @puzzle.answers { has_all(pair, @clues) }
  // No word of an answer is ruled out, and no move brings a ruled-out word back.
  claim every pair in @puzzle.answers { @ruled_out.spares(pair) }
  claim every method except [line_to_change] { @ruled_out.keeps(old @ruled_out) }

fn has_all(pair: Pair, clues: [Clue]) -> Bool { clues.all(clue => clue.is_true_of(pair)) }

pub fn Round.new(puzzle: Puzzle) -> Round {
  // The player starts with the one revealed letter, and no other.
  claim result.puzzle == puzzle and result.clues == [puzzle.clue]
  claim result.ruled_out == RuledOut {}
  claim every stripe: Stripe {
    if result.has_stripe(stripe) {
      result.letter(stripe)
        == if stripe == puzzle.clue.stripe { some(puzzle.clue.letter) } else { none }
    }
  }

  var round = Round {
    puzzle,
    clues: [puzzle.clue],
    across: Line(puzzle.pattern.length(:across)),
    down: Line(puzzle.pattern.length(:down)),
  }

  round.clear(:across)
  round.clear(:down)
  round
}

// A round as the browser keeps it. The puzzle is left out, since it's worked out from its number.
pub data SavedRound {
  clues: List<Clue>,
  across: SavedLine,
  down: SavedLine,
  ruled_out: RuledOut = RuledOut {},
}

SavedRound is Json

pub fn Round.saved(self) -> SavedRound {
  SavedRound { clues: @clues, across: @across.saved(), down: @down.saved(), ruled_out: @ruled_out }
}

// This is none if what was saved breaks the game's rules.
pub fn Round.restore(puzzle: Puzzle, saved: SavedRound, listed: [Word]) -> Round? {
  claim if result is some(round) {
    round.puzzle == puzzle and round.saved() == saved and round.is_typed_or_picked(listed)
  }

  across = try Line.restore(saved.across, listed)
  down = try Line.restore(saved.down, listed)
  if across.letters.size != puzzle.pattern.length(:across) { return none }
  if down.letters.size != puzzle.pattern.length(:down) { return none }
  if not saved.clues.has(puzzle.clue) { return none }
  if not puzzle.answers.any(pair => has_all(pair, saved.clues)) { return none }
  if not puzzle.answers.all(pair => saved.ruled_out.spares(pair)) { return none }
  if not are_all_listed(saved.ruled_out, puzzle.pattern, listed) { return none }
  Round { puzzle, clues: saved.clues, ruled_out: saved.ruled_out, across, down }
}

// Each word is from its own side's list.
fn are_all_listed(ruled_out: RuledOut, pattern: Pattern, listed: [Word]) -> Bool {
  claim result == every side: Side {
    every word in ruled_out.words(side) { word.size == pattern.length(side) and listed.has(word) }
  }

  Side.all.all(side => {
    ruled_out.words(side).all(word => word.size == pattern.length(side) and listed.has(word))
  })
}

pub spec fn Round.is_typed_or_picked(self, listed: [Word]) -> Bool {
  @line(:across).is_typed_or_picked(listed) and @line(:down).is_typed_or_picked(listed)
}

pub proof fn a_round_comes_back_as_it_was_left(round: Round, listed: [Word]) {
  require round.is_typed_or_picked(listed)
  require are_all_listed(round.ruled_out, round.puzzle.pattern, listed)
  claim Round.restore(round.puzzle, round.saved(), listed) == round
}

pub fn Round.line(self, side: Side) -> read Line {
  if side == :across { @across } else { @down }
}

// This is private, so that no other file can put a line of the wrong length on the loom.
fn Round.line_to_change(self, side: Side) -> edit Line {
  if side == :across { @across } else { @down }
}

pub fn Round.stripes(self, side: Side) -> List<Stripe> {
  claim every stripe: Stripe {
    if stripe.side == side and @has_stripe(stripe) { result[stripe.position] == stripe }
  }

  claim every stripe: Stripe {
    result.has(stripe) == (stripe.side == side and @has_stripe(stripe))
  }

  List.filled_by(@puzzle.pattern.length(side), position => Stripe { side, position })
}

pub fn Round.letter(self, stripe: Stripe) -> Letter? { @line(stripe.side).letters[stripe.position] }

pub fn Round.revealed(self, stripe: Stripe) -> Letter? {
  @clues.first_where(clue => clue.stripe == stripe)?.letter
}

// Even a revealed letter can be written over, since a pair that lacks it may still win.
pub fn Round.write(edit self, stripe: Stripe, letter: Letter?) {
  claim @ruled_out == old @ruled_out

  @line_to_change(stripe.side).write(stripe.position, letter)
}

pub fn Round.pick(edit self, side: Side, word: Word, listed: [Word]) {
  // If the word is now on the loom and clashes, the listed words with that same fault are ruled
  // out. No other word is.
  claim every other: Word {
    @ruled_out.has(side, other)
      == ((old @ruled_out).has(side, other)
        or (@line(side).spells(word)
          and @clash(side) is some((one, another))
          and listed.has(other)
          and other.size == word.size
          and (other[one.position] == other[another.position])
            == (word[one.position] == word[another.position])))
  }

  claim @ruled_out.words(opposite(side)) == (old @ruled_out).words(opposite(side))

  @line_to_change(side).pick(word)
  if @line(side).word() != word { return }
  (one, another) = @clash(side) else return
  are_same = word[one.position] == word[another.position]
  faulty = listed.filter(other => {
    other.size == word.size and (other[one.position] == other[another.position]) == are_same
  })

  @ruled_out.words(side).extend(faulty)
}

// The words that a side's search finds, and that aren't ruled out.
pub fn Round.words_left(self, side: Side, listed: [Word]) -> List<Word> {
  claim every word: Word {
    result.has(word) == (@line(side).finds(word, listed) and not @ruled_out.has(side, word))
  }

  @line(side).candidates(listed).filter(word => not @ruled_out.has(side, word))
}

// What a side's list shows while ruled-out words are hidden.
pub fn Round.words_unhidden(self, side: Side, listed: [Word]) -> List<Word> {
  claim every word: Word {
    result.has(word)
      == (@line(side).finds(word, listed)
        and (not @ruled_out.has(side, word) or @line(side).spells(word)))
  }

  // Hiding never takes away a word of an answer.
  claim every pair in @puzzle.answers {
    every word: Word {
      if word == pair.word(side) and @line(side).finds(word, listed) { result.has(word) }
    }
  }

  on_loom = @line(side).word()
  @line(side).candidates(listed).filter(word => word == on_loom or not @ruled_out.has(side, word))
}

// This leaves just the revealed letters.
pub fn Round.clear(edit self, side: Side) {
  claim every position, letter in @line(side).letters {
    letter == @revealed(Stripe { side, position })
  }

  claim @line(opposite(side)) == old @line(opposite(side))
  claim @puzzle == old @puzzle and @clues == old @clues and @ruled_out == old @ruled_out

  @line_to_change(side) = Line(@puzzle.pattern.length(side))
  for stripe in @stripes(side) { @write(stripe, @revealed(stripe)) }
}

pub fn Round.attempt(self) -> Pair? {
  // What's judged and woven is just what's on the loom.
  claim every pair: Pair {
    (result == pair) == (@line(:across).spells(pair.across) and @line(:down).spells(pair.down))
  }

  Pair { across: try @across.word(), down: try @down.word() }
}

// The pair makes the pattern, and has every letter that's on the loom. It needn't be listed.
pub spec fn Round.leads_to(self, pair: Pair) -> Bool {
  reproduces(pair.across, pair.down, @puzzle.pattern)
    and @line(:across).could_become(pair.across)
    and @line(:down).could_become(pair.down)
}

// Filling in the blanks could make an answer.
pub spec fn Round.could_win(self) -> Bool {
  any pair in @puzzle.answers { @leads_to(pair) }
}

// The word on this side of the loom is whole, and is in an answer.
pub spec fn Round.has_winning_word(self, side: Side) -> Bool {
  any pair in @puzzle.answers { @line(side).spells(pair.word(side)) }
}

fn opposite(side: Side) -> Side {
  if side == :across { :down } else { :across }
}

// Whether a stripe is solid where it crosses the other word's stripe at position `crossing`.
spec fn Round.is_solid_at(self, stripe: Stripe, crossing: Size) -> Bool {
  match stripe.side {
    :across => @puzzle.pattern.is_solid(stripe.position, crossing)
    :down => @puzzle.pattern.is_solid(crossing, stripe.position)
  }
}

pub spec fn Round.has_stripe(self, stripe: Stripe) -> Bool {
  stripe.position < @puzzle.pattern.length(stripe.side)
}

// The stripes that cross this one in a solid square.
fn Round.partners(self, stripe: Stripe) -> List<Stripe> {
  require stripe.position < @puzzle.pattern.length(stripe.side)
  claim result
    == @stripes(opposite(stripe.side)).filter(other => @is_solid_at(stripe, other.position))
  claim every other: Stripe {
    result.has(other)
      == (other.side != stripe.side and @has_stripe(other) and @is_solid_at(stripe, other.position))
  }

  pattern = @puzzle.pattern
  match stripe.side {
    :across => @stripes(:down).filter(row => pattern.is_solid(stripe.position, row.position))
    :down => @stripes(:across).filter(column => pattern.is_solid(column.position, stripe.position))
  }
}

// The letter that solid squares carry to this stripe from the other word, if they agree on one.
pub fn Round.carried(self, stripe: Stripe) -> Letter? {
  // A carried letter never leads the player away from a win.
  claim if result is some(letter) {
    every pair: Pair {
      if @leads_to(pair) { pair.word(stripe.side)[stripe.position] == letter }
    }
  }

  // From a word of an answer, it's right whatever is on its own side.
  spec from = opposite(stripe.side)
  claim every pair in @puzzle.answers {
    if result is some(letter) and @line(from).spells(pair.word(from)) {
      pair.word(stripe.side)[stripe.position] == letter
    }
  }

  letters = @partners(stripe).filter_map(partner => @letter(partner))
  first = try letters.first()
  if letters.all(letter => letter == first) { first } else { none }
}

// The search that one side would have with its carried letters. A revealed letter isn't replaced.
fn Round.carried_search(self, side: Side) -> List<Letter?> {
  claim result.size == @puzzle.pattern.length(side)
  claim every pair in @puzzle.answers {
    if @line(opposite(side)).spells(pair.word(opposite(side))) {
      every position, letter in result {
        letter == @line(side).search[position] or letter == pair.word(side)[position]
      }
    }
  }

  @stripes(side).map(stripe => {
    typed = @line(side).search[stripe.position]
    if typed is not none and typed == @revealed(stripe) { return typed }
    if @carried(stripe) is some(letter) { some(letter) } else { typed }
  })
}

// The answers that have the word on this side of the loom.
fn Round.answers_with_word(self, side: Side) -> List<Pair> {
  claim every pair: Pair {
    result.has(pair) == (@puzzle.answers.has(pair) and @line(side).spells(pair.word(side)))
  }

  word = @line(side).word() else return []
  @puzzle.answers.filter(pair => pair.word(side) == word)
}

// Whether the pair lacks a starred letter that's on this side of the loom, or in its search.
fn Round.lacks_a_star(self, pair: Pair, side: Side) -> Bool {
  proved require @puzzle.answers.has(pair)
  claim never panics
  claim result == any position, letter in pair.word(side) {
    @revealed(Stripe { side, position }) is some(star)
      and star != letter
      and (@line(side).letters[position] == star or @line(side).search[position] == star)
  }

  line = @line(side)
  for position, letter in pair.word(side) {
    star = @revealed(Stripe { side, position }) else continue
    if star != letter and (line.letters[position] == star or line.search[position] == star) {
      return true
    }
  }

  false
}

// Whether the other side has a word of an answer, whose every partner lacks a star on this side.
fn Round.are_stars_in_the_way(self, side: Side) -> Bool {
  answers = @answers_with_word(opposite(side))
  not answers.is_empty() and answers.all(pair => @lacks_a_star(pair, side))
}

// Readies a side for a partner of the word on the other.
fn Round.make_way(edit self, side: Side) {
  spec searched = old @line(side).search
  spec from = opposite(side)
  claim if (old self).has_winning_word(from) {
    any pair in @puzzle.answers {
      @line(from).spells(pair.word(from)) and @suits(side, @line(side).search, searched, pair)
    }
  }

  claim if (old self).could_win() and old @line(side).letters == searched {
    identical(self, old self)
  }

  claim @line(from) == old @line(from)
  claim @puzzle == old @puzzle and @clues == old @clues and identical(@ruled_out, old @ruled_out)

  if @are_stars_in_the_way(side) { @take_off_stars(side) }
}

// Each of the letters is right for the pair, or was already in the search and has no star.
spec fn Round.suits(self, side: Side, letters: [Letter?], searched: [Letter?], pair: Pair) -> Bool {
  every position, letter in letters {
    letter is none
      or letter == pair.word(side)[position]
      or (letter == searched[position] and letter != @revealed(Stripe { side, position }))
  }
}

// A picked word can't have a gap, so it's put back.
fn Round.take_off_stars(edit self, side: Side) {
  spec searched = old @line(side).search
  claim @line(side).letters == @line(side).search
  claim every position, letter in @line(side).letters {
    letter
      == if searched[position] == @revealed(Stripe { side, position }) {
        none
      } else {
        searched[position]
      }
  }

  claim @line(opposite(side)) == old @line(opposite(side))
  claim @puzzle == old @puzzle and @clues == old @clues and identical(@ruled_out, old @ruled_out)

  @line_to_change(side).put_back()
  for done, stripe in @stripes(side) {
    invariant every position, letter in @line(side).letters {
      letter
        == if position < done and searched[position] == @revealed(Stripe { side, position }) {
          none
        } else {
          searched[position]
        }
    }

    if @letter(stripe) == @revealed(stripe) { @write(stripe, none) }
  }
}

// The word on this side of the loom, if it's whole and listed, and is in no answer.
fn Round.dead_end(self, side: Side, listed: [Word]) -> Word? {
  word = try @line(side).word()
  if not listed.has(word) or @puzzle.answers.any(pair => pair.word(side) == word) { return none }
  word
}

// For a puzzle that was made from these words, a dead end is one that none of them can partner.
pub proof fn a_dead_end_has_no_partner(round: Round, side: Side, word: Word, listed: [Word]) {
  spec pattern = round.puzzle.pattern

  require every pair: Pair {
    round.puzzle.answers.has(pair) == is_answer(pair, pattern, listed)
  }

  claim (round.dead_end(side, listed) == word)
    == (round.line(side).spells(word) and listed.has(word) and every partner in listed {
      if side == :across {
        not reproduces(word, partner, pattern)
      } else {
        not reproduces(partner, word, pattern)
      }
    })
}

// Whether carrying would rule out a dead end, or else add, change or take off a letter on the loom.
pub fn Round.can_carry_to(self, side: Side, listed: [Word]) -> Bool {
  from = opposite(side)
  if @dead_end(from, listed) is some(word) { return not @ruled_out.has(from, word) }
  if @are_stars_in_the_way(side) { return true }
  search = @carried_search(side)
  @stripes(side)
    .any(stripe => search[stripe.position] is some(letter) and @letter(stripe) != letter)
}

pub fn Round.carry_to(edit self, side: Side, listed: [Word]) {
  // From a dead end, this rules out that one word and changes no letters. It rules out no other.
  spec found = old @dead_end(opposite(side), listed)
  claim every word: Word {
    @ruled_out.has(opposite(side), word)
      == ((old @ruled_out).has(opposite(side), word) or found == word)
  }

  claim @ruled_out.words(side) == (old @ruled_out).words(side)
  claim found is none or (@across == old @across and @down == old @down)

  // A word of an answer stays, and so do the stars for Clear. The only letters left that don't suit
  // one of its partners are the player's own, with no star.
  spec from = opposite(side)
  claim @line(from) == old @line(from) and @clues == old @clues
  claim if (old self).has_winning_word(from) {
    any pair in @puzzle.answers {
      @line(from).spells(pair.word(from))
        and @suits(side, @line(side).letters, old @line(side).search, pair)
    }
  }

  if @dead_end(opposite(side), listed) is some(word) {
    @ruled_out.words(opposite(side)).add(word)
    return
  }

  @make_way(side)
  search = @carried_search(side)
  for position, letter in search {
    invariant @line(side).letters[..position] == search[..position]

    @line_to_change(side).write(position, letter)
  }
}

// A wrong pair may hold a word of an answer. That word didn't fail, so only dead ends go.
pub fn Round.rule_out_woven(edit self, listed: [Word]) {
  // If the loom's pair doesn't make the pattern, each of its words that's listed and is in no
  // answer is ruled out. No other word is.
  spec is_wrong = old @attempt() is some(woven)
    and not reproduces(woven.across, woven.down, (old @puzzle).pattern)
  claim every side: Side {
    every word: Word {
      @ruled_out.has(side, word)
        == ((old @ruled_out).has(side, word)
          or (is_wrong
            and @line(side).spells(word)
            and listed.has(word)
            and every answer in @puzzle.answers { answer.word(side) != word }))
    }
  }

  // The player loses no letter, pick, search or star.
  claim identical(self, Round { ..old self, ruled_out: @ruled_out })

  pair = @attempt() else return
  if @puzzle.pattern.judge(pair, listed) != :different { return }
  for side in Side.all {
    if @dead_end(side, listed) is some(word) { @ruled_out.words(side).add(word) }
  }
}

// Both stripes have letters, and at some crossing no letter of the other word could suit them both.
pub spec fn Round.contradict(self, one: Stripe, other: Stripe) -> Bool {
  one.side == other.side
    and @has_stripe(one)
    and @has_stripe(other)
    and @letter(one) is not none
    and @letter(other) is not none
    and any crossing in 0..@puzzle.pattern.length(opposite(one.side)) {
      if @letter(one) == @letter(other) {
        @is_solid_at(one, crossing) != @is_solid_at(other, crossing)
      } else {
        @is_solid_at(one, crossing) and @is_solid_at(other, crossing)
      }
    }
}

// Two letters of one word that can't both be right, whatever the other word is.
pub fn Round.clash(self, side: Side) -> (Stripe, Stripe)? {
  claim if result is some((one, other)) {
    one.side == side and @contradict(one, other)
  } else {
    every one: Stripe {
      every other: Stripe { one.side != side or not @contradict(one, other) }
    }
  }

  // It never objects while the player is on the way to a win.
  claim every pair: Pair {
    if @leads_to(pair) { result is none }
  }

  filled = @stripes(side).filter(stripe => @letter(stripe) is not none)
  for i, later in filled {
    invariant every one in filled[..i] {
      every other in filled[..i] { not @contradict(one, other) }
    }

    for j, earlier in filled[..i] {
      invariant every one in filled[..j] {
        not @contradict(one, later) and not @contradict(later, one)
      }

      if @do_clash(earlier, later) { return (earlier, later) }
    }
  }

  none
}

// Stripes that share a solid partner have the same letter, and stripes with the same letter have
// the same partners.
fn Round.do_clash(self, one: Stripe, other: Stripe) -> Bool {
  proved require one.side == other.side and @has_stripe(one) and @has_stripe(other)
  proved require @letter(one) is not none and @letter(other) is not none
  claim result == @contradict(one, other) and result == @contradict(other, one)

  (ones, others) = (@partners(one), @partners(other))
  spec far_side = opposite(one.side)
  spec crossings = @puzzle.pattern.length(far_side)
  prove every crossing in 0..crossings {
    partner = Stripe { side: far_side, position: crossing }
    ones.has(partner) == @is_solid_at(one, crossing)
      and others.has(partner) == @is_solid_at(other, crossing)
  }

  // Some pair makes the pattern, so stripes that share one partner share them all.
  spec answer = @puzzle.answers[0]
  prove every crossing in 0..crossings {
    @is_solid_at(one, crossing)
        == (answer.word(one.side)[one.position] == answer.word(far_side)[crossing])
      and @is_solid_at(other, crossing)
        == (answer.word(one.side)[other.position] == answer.word(far_side)[crossing])
  }

  prove if every crossing in 0..crossings {
    @is_solid_at(one, crossing) == @is_solid_at(other, crossing)
  } {
    ones == others
  } by {
    filter_same(
      @stripes(far_side),
      far => @is_solid_at(one, far.position),
      far => @is_solid_at(other, far.position),
    )
  }

  if ones.is_empty() and others.is_empty() { return false }
  (ones == others) != (@letter(one) == @letter(other))
}

// An answer that the player is on the way to, or else the nearest that has the starred letters.
// If any answers have a word that's on the loom, it's one of those.
fn Round.answer_to_hint(self) -> Pair {
  spec has_word = @has_winning_word(:across) or @has_winning_word(:down)
  claim @puzzle.answers.has(result)
  claim if has_word { @has_word_of(result) }
  claim if @could_win() {
    @leads_to(result)
  } else {
    has_all(result, @clues)
      or (has_word
        and every pair in @puzzle.answers { not (@has_word_of(pair) and has_all(pair, @clues)) })
  }

  nearest: read Pair? = @puzzle.answers.min_by(pair => {
    misfits = @across.misfits(pair.across) + @down.misfits(pair.down)
    (not @has_word_of(pair), misfits > 0, not has_all(pair, @clues), misfits)
  })

  nearest else panic("a puzzle has answers")
}

fn Round.has_word_of(self, pair: Pair) -> Bool {
  claim result == (@across.spells(pair.across) or @down.spells(pair.down))

  @across.word() == pair.across or @down.word() == pair.down
}

fn Round.next_hint(self, answer: Pair) -> Clue? {
  proved require @puzzle.answers.has(answer)
  claim if result is some(clue) {
    clue.is_true_of(answer) and @letter(clue.stripe) != clue.letter
  } else {
    @across.spells(answer.across) and @down.spells(answer.down)
  }

  prove every position, letter in answer.across {
    clues_for(answer).has(Clue { stripe: Stripe { side: :across, position }, letter })
  }

  prove every position, letter in answer.down {
    clues_for(answer).has(Clue { stripe: Stripe { side: :down, position }, letter })
  }

  clues_for(answer).first_where(clue => @letter(clue.stripe) != clue.letter)
}

pub fn Round.take_hint(edit self) {
  // Until an answer is on the loom, a hint puts in a letter of one that wasn't there.
  claim any pair in @puzzle.answers {
    old @attempt() == pair or any clue: Clue {
      clue.is_true_of(pair)
        and @letter(clue.stripe) == clue.letter
        and (old self).letter(clue.stripe) != clue.letter
    }
  }

  // If the loom has a word of an answer, one such word stays, and the hint is from an answer with
  // it.
  claim if any side: Side { (old self).has_winning_word(side) } {
    any pair in @puzzle.answers {
      (any side: Side {
        @line(side) == (old self).line(side) and @line(side).spells(pair.word(side))
      })
        and (old @attempt() == pair or any clue: Clue {
          clue.is_true_of(pair)
            and @letter(clue.stripe) == clue.letter
            and (old self).letter(clue.stripe) != clue.letter
        })
    }
  }

  // No star is lost. A player who has kept the starred letters gets another, unless the loom has a
  // word of an answer, and every answer with such a word lacks one of them.
  spec suits_stars = not ((old self).has_winning_word(:across)
      or (old self).has_winning_word(:down))
    or any pair in (old @puzzle).answers {
      (old self).has_word_of(pair) and has_all(pair, old @clues)
    }

  claim every clue in old @clues { @clues.has(clue) }
  claim if suits_stars
      and every clue in old @clues { (old self).letter(clue.stripe) == clue.letter } {
    (any pair in @puzzle.answers { old @attempt() == pair }) or any clue in @clues {
      @letter(clue.stripe) == clue.letter and (old self).letter(clue.stripe) != clue.letter
    }
  }

  // A player who's on the way to any answer loses no letter, and is still on the way to one.
  claim @puzzle == old @puzzle and @ruled_out == old @ruled_out
  claim if (old self).could_win() {
    @could_win() and @across.keeps(old @across) and @down.keeps(old @down)
  }

  answer = @answer_to_hint()
  clue = @next_hint(answer) else return
  prove if suits_stars and not @could_win() { has_all(answer, @clues) }
  prove if @could_win() { @letter(clue.stripe) is none }
  @make_way(clue.stripe.side)

  // Clear goes back to the starred letters, so a hint that's at odds with them gets no star.
  if has_all(answer, @clues) and not @clues.has(clue) { @clues.push(clue) }
  @line_to_change(clue.stripe.side).put_back()
  @write(clue.stripe, clue.letter)
  prove if (old self).could_win() { @leads_to(answer) }
}

pub type Square =
  | speckled  // It shouldn't be solid, and isn't.
  | waiting   // It should be solid, and still lacks a letter.
  | matched   // It should be solid, and is.
  | missed    // It should be solid, but its letters differ.
  | stray     // It's solid, and shouldn't be.

pub fn Round.square(self, column: Size, row: Size) -> Square {
  require column < @puzzle.pattern.length(:across) and row < @puzzle.pattern.length(:down)
  claim never panics

  spec lengthwise = @line(:across).letters[column]
  spec crosswise = @line(:down).letters[row]
  spec is_dyed = lengthwise is not none and crosswise is not none
  claim (result is :waiting | :matched | :missed) == @puzzle.pattern.is_solid(column, row)
  claim (result is :matched | :stray) == (is_dyed and lengthwise == crosswise)
  claim if is_dyed { result != :waiting } else { result != :missed }

  // No square is crossed while the player is on the way to a win.
  claim every pair: Pair {
    if @leads_to(pair) { result != :missed and result != :stray }
  }

  should_be_solid = @puzzle.pattern.is_solid(column, row)
  (some(across), some(down)) = (@across.letters[column], @down.letters[row]) else {
    return if should_be_solid { :waiting } else { :speckled }
  }

  woven_square(should_be_solid, across == down)
}

table woven_square(should_be_solid: Bool, is_solid: Bool) -> Square {
  true  | true  => :matched
  true  | false => :missed
  false | true  => :stray
  false | false => :speckled
}

pub fn Round.count(self, kinds: [Square]) -> Int {
  claim (result > 0) == any row in 0..@puzzle.pattern.length(:down) {
    any column in 0..@puzzle.pattern.length(:across) { kinds.has(@square(column, row)) }
  }

  var total = 0
  for row in 0..@puzzle.pattern.length(:down) {
    invariant total >= 0
      and (total > 0) == any done in 0..row {
        any column in 0..@puzzle.pattern.length(:across) { kinds.has(@square(column, done)) }
      }

    total += @count_in_row(row, kinds)
  }

  total
}

fn Round.count_in_row(self, row: Size, kinds: [Square]) -> Size {
  claim (result > 0)
    == any column in 0..@puzzle.pattern.length(:across) { kinds.has(@square(column, row)) }

  columns = @stripes(:across)
  prove every column in 0..@puzzle.pattern.length(:across) { columns[column].position == column }
  columns.count(column => kinds.has(@square(column.position, row)))
}

// Once both words are filled in, a square is crossed exactly if the judge finds the pattern wrong.
pub proof fn crosses_agree_with_the_judge(round: Round, attempt: Pair, listed: [Word]) {
  require round.attempt() == attempt
  claim (round.count([:missed, :stray]) > 0)
    == (round.puzzle.pattern.judge(attempt, listed) == :different)
}
