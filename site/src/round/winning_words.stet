// A winning word is a whole word of an answer that's on the loom. Hints and Carry over both go by
// one, and first take off the stars that would keep its partners out.
part of round

// The word on this side of the loom is whole, and is in an answer.
pub spec fn Round.has_winning_word(self, side: Side) -> Bool {
  any pair in @puzzle.answers { @line(side).spells(pair.word(side)) }
}

spec fn Round.has_any_winning_word(self) -> Bool {
  @has_winning_word(:across) or @has_winning_word(:down)
}

// The word on either side of the loom is this pair's.
spec fn Round.has_word_of(self, pair: Pair) -> Bool {
  @across.spells(pair.across) or @down.spells(pair.down)
}

// The loom has a winning word, and every answer with such a word lacks one of the stars.
spec fn Round.goes_against_stars(self) -> Bool {
  @has_any_winning_word()
    and every pair in @puzzle.answers { not (@has_word_of(pair) and has_all(pair, @stars)) }
}

// The answers that have the word on this side of the loom. A whole word with none can't win.
fn Round.answers_with_word(self, side: Side) -> List<Pair> {
  claim every pair: Pair {
    result.has(pair) == (@puzzle.answers.has(pair) and @line(side).spells(pair.word(side)))
  }

  word = @line(side).word() else return []
  @puzzle.answers.filter(pair => pair.word(side) == word)
}

// Readies a side for a partner of the word on the other.
fn Round.make_way(edit self, side: Side) {
  spec searched = old @line(side).search
  spec from = side.opposite()
  claim if (old self).has_winning_word(from) {
    any pair in @puzzle.answers {
      @line(from).spells(pair.word(from)) and @suits(side, @line(side).search, searched, pair)
    }
  }

  claim if (old self).could_win() and old @line(side).letters == searched {
    identical(self, old self)
  }

  claim @line(from) == old @line(from)
  claim @puzzle == old @puzzle and @stars == old @stars and identical(@ruled_out, old @ruled_out)

  if @are_stars_in_the_way(side) { @take_off_stars(side) }
}

// Each of the letters is right for the pair, or was already in the search and has no star.
spec fn Round.suits(self, side: Side, letters: [Letter?], searched: [Letter?], pair: Pair) -> Bool {
  every position, letter in letters {
    letter is none
      or letter == pair.word(side)[position]
      or (letter == searched[position] and letter != @star_at(Stripe { side, position }))
  }
}

// Whether the other side has a word of an answer, whose every partner lacks a star on this side.
fn Round.are_stars_in_the_way(self, side: Side) -> Bool {
  answers = @answers_with_word(side.opposite())
  not answers.is_empty() and answers.all(pair => @lacks_a_star(pair, side))
}

// Whether the pair lacks a star that's on this side of the loom, or in its search.
fn Round.lacks_a_star(self, pair: Pair, side: Side) -> Bool {
  proved require @puzzle.answers.has(pair)
  claim never panics
  claim result == any position, letter in pair.word(side) {
    @star_at(Stripe { side, position }) is some(star)
      and star != letter
      and (@line(side).letters[position] == star or @line(side).search[position] == star)
  }

  line = @line(side)
  for position, letter in pair.word(side) {
    star = @star_at(Stripe { side, position }) else continue
    if star != letter and (line.letters[position] == star or line.search[position] == star) {
      return true
    }
  }

  false
}

// A picked word can't have a gap, so it's put back.
fn Round.take_off_stars(edit self, side: Side) {
  spec searched = old @line(side).search
  claim @line(side).letters == @line(side).search
  claim every position, letter in @line(side).letters {
    letter
      == if searched[position] == @star_at(Stripe { side, position }) {
        none
      } else {
        searched[position]
      }
  }

  claim @line(side.opposite()) == old @line(side.opposite())
  claim @puzzle == old @puzzle and @stars == old @stars and identical(@ruled_out, old @ruled_out)

  @line_to_change(side).put_back()
  for done, stripe in @stripes(side) {
    invariant every position, letter in @line(side).letters {
      letter
        == if position < done and searched[position] == @star_at(Stripe { side, position }) {
          none
        } else {
          searched[position]
        }
    }

    if @letter(stripe) == @star_at(stripe) { @write(stripe, none) }
  }
}
