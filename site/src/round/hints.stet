// Which answer a hint comes from, and which of its letters it puts on the loom.
part of round

// An answer that the player is on the way to, or else the nearest that has the stars.
// If any answers have a word that's on the loom, it's one of those.
fn Round.answer_to_hint(self) -> Pair {
  claim @puzzle.answers.has(result)
  claim if @has_any_winning_word() { @has_word_of(result) }
  claim if @could_win() {
    @leads_to(result)
  } else {
    has_all(result, @stars) or @goes_against_stars()
  }

  with_word = @answers_with_word(:across) + @answers_with_word(:down)
  prove every pair in @puzzle.answers { with_word.has(pair) == @has_word_of(pair) }
  nearest: read Pair? = @puzzle.answers.min_by(pair => {
    misfits = @across.misfits(pair.across) + @down.misfits(pair.down)
    (not with_word.has(pair), misfits > 0, not has_all(pair, @stars), misfits)
  })

  nearest else panic("a puzzle has answers")
}

fn Round.next_hint(self, answer: Pair) -> PlacedLetter? {
  proved require @puzzle.answers.has(answer)
  claim if result is some(hint) {
    hint.is_true_of(answer) and @letter(hint.stripe) != hint.letter
  } else {
    @across.spells(answer.across) and @down.spells(answer.down)
  }

  prove every position, letter in answer.across {
    placed_letters(answer).has(PlacedLetter { stripe: Stripe { side: :across, position }, letter })
  }

  prove every position, letter in answer.down {
    placed_letters(answer).has(PlacedLetter { stripe: Stripe { side: :down, position }, letter })
  }

  placed_letters(answer).first_where(placed => @letter(placed.stripe) != placed.letter)
}

// The letter is on the loom, and wasn't earlier.
spec fn Round.has_gained(self, placed: PlacedLetter, earlier: Round) -> Bool {
  @letter(placed.stripe) == placed.letter and earlier.letter(placed.stripe) != placed.letter
}

// The loom has a new letter of this answer, unless it already had them all.
spec fn Round.is_hinted_from(self, answer: Pair, earlier: Round) -> Bool {
  earlier.attempt() == answer
    or any placed: PlacedLetter { placed.is_true_of(answer) and @has_gained(placed, earlier) }
}

pub fn Round.take_hint(edit self) {
  spec earlier = old self

  // Until an answer is on the loom, a hint puts in a letter of one that wasn't there.
  claim any pair in @puzzle.answers { @is_hinted_from(pair, earlier) }

  // If the loom has a winning word, one such word stays, and the hint is from an answer with it.
  claim if earlier.has_any_winning_word() {
    any pair in @puzzle.answers {
      @is_hinted_from(pair, earlier) and any side: Side {
        @line(side) == earlier.line(side) and @line(side).spells(pair.word(side))
      }
    }
  }

  // No star is lost. A player who has kept them all gets another, unless a winning word goes
  // against them or the loom already had an answer.
  spec has_kept_stars = every star in earlier.stars { earlier.letter(star.stripe) == star.letter }
  claim every star in earlier.stars { @stars.has(star) }
  claim if has_kept_stars and not earlier.goes_against_stars() {
    (any pair in @puzzle.answers { earlier.attempt() == pair })
      or any star in @stars { @has_gained(star, earlier) }
  }

  // A player who's on the way to any answer loses no letter, and is still on the way to one.
  claim @puzzle == old @puzzle and @ruled_out == old @ruled_out
  claim if earlier.could_win() {
    @could_win() and @across.keeps(old @across) and @down.keeps(old @down)
  }

  answer = @answer_to_hint()
  hint = @next_hint(answer) else return
  prove if not @goes_against_stars() and not @could_win() { has_all(answer, @stars) }
  prove if @could_win() { @letter(hint.stripe) is none }
  @make_way(hint.stripe.side)

  // Clear goes back to the stars, so a hint that's at odds with them gets no star.
  if has_all(answer, @stars) and not @stars.has(hint) { @stars.push(hint) }
  @line_to_change(hint.stripe.side).put_back()
  @write(hint.stripe, hint.letter)
  prove if earlier.could_win() { @leads_to(answer) }
}
