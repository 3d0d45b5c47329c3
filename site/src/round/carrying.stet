// The letters that solid squares carry from one word to the other, and Carry over.
part of round

// The letter that solid squares carry to this stripe from the other word, if they agree on one.
pub fn Round.carried(self, stripe: Stripe) -> Letter? {
  // A carried letter never leads the player away from a win.
  claim if result is some(letter) {
    every pair: Pair {
      if @leads_to(pair) { pair.word(stripe.side)[stripe.position] == letter }
    }
  }

  // From a word of an answer, it's right whatever is on its own side.
  spec from = stripe.side.opposite()
  claim every pair in @puzzle.answers {
    if result is some(letter) and @line(from).spells(pair.word(from)) {
      pair.word(stripe.side)[stripe.position] == letter
    }
  }

  letters = @partners(stripe).filter_map(partner => @letter(partner))
  first = try letters.first()
  if letters.all(letter => letter == first) { first } else { none }
}

// The search that one side would have with its carried letters. A star isn't replaced.
fn Round.carried_search(self, side: Side) -> List<Letter?> {
  claim result.size == @puzzle.pattern.length(side)
  claim every pair in @puzzle.answers {
    if @line(side.opposite()).spells(pair.word(side.opposite())) {
      every position, letter in result {
        letter == @line(side).search[position] or letter == pair.word(side)[position]
      }
    }
  }

  @stripes(side).map(stripe => {
    typed = @line(side).search[stripe.position]
    if typed is not none and typed == @star_at(stripe) { return typed }
    if @carried(stripe) is some(letter) { some(letter) } else { typed }
  })
}

// Whether carrying would rule out a dead end, or else add, change or take off a letter on the loom.
pub fn Round.can_carry_to(self, side: Side, listed: [Word]) -> Bool {
  from = side.opposite()
  if @dead_end(from, listed) is some(word) { return not @ruled_out.has(from, word) }
  if @are_stars_in_the_way(side) { return true }
  search = @carried_search(side)
  @stripes(side)
    .any(stripe => search[stripe.position] is some(letter) and @letter(stripe) != letter)
}

pub fn Round.carry_to(edit self, side: Side, listed: [Word]) {
  // From a dead end, this rules out that one word and changes no letters. It rules out no other.
  spec from = side.opposite()
  spec found = old @dead_end(from, listed)
  claim every word: Word {
    @ruled_out.has(from, word) == ((old @ruled_out).has(from, word) or found == word)
  }

  claim @ruled_out.words(side) == (old @ruled_out).words(side)
  claim found is none or (@across == old @across and @down == old @down)

  // A word of an answer stays, and so do the stars for Clear. The only letters left that don't suit
  // one of its partners are the player's own, with no star.
  claim @line(from) == old @line(from) and @stars == old @stars
  claim if (old self).has_winning_word(from) {
    any pair in @puzzle.answers {
      @line(from).spells(pair.word(from))
        and @suits(side, @line(side).letters, old @line(side).search, pair)
    }
  }

  if @rule_out_dead_end(side.opposite(), listed) { return }
  @make_way(side)
  search = @carried_search(side)
  for position, letter in search {
    invariant @line(side).letters[..position] == search[..position]

    @line_to_change(side).write(position, letter)
  }
}
