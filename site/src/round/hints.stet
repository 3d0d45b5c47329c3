// Which answer a hint comes from, and which of its letters it puts on the loom.
part of round

// An answer that the player is on the way to, or else the nearest that has the starred letters.
// If any answers have a word that's on the loom, it's one of those.
fn Round.answer_to_hint(self) -> Pair {
  spec has_word = @has_winning_word(:across) or @has_winning_word(:down)
  claim @puzzle.answers.has(result)
  claim if has_word { @has_word_of(result) }
  claim if @could_win() {
    @leads_to(result)
  } else {
    has_all(result, @clues)
      or (has_word
        and every pair in @puzzle.answers { not (@has_word_of(pair) and has_all(pair, @clues)) })
  }

  with_word = @answers_with_word(:across) + @answers_with_word(:down)
  prove every pair in @puzzle.answers { with_word.has(pair) == @has_word_of(pair) }
  nearest: read Pair? = @puzzle.answers.min_by(pair => {
    misfits = @across.misfits(pair.across) + @down.misfits(pair.down)
    (not with_word.has(pair), misfits > 0, not has_all(pair, @clues), misfits)
  })

  nearest else panic("a puzzle has answers")
}

fn Round.next_hint(self, answer: Pair) -> Clue? {
  proved require @puzzle.answers.has(answer)
  claim if result is some(clue) {
    clue.is_true_of(answer) and @letter(clue.stripe) != clue.letter
  } else {
    @across.spells(answer.across) and @down.spells(answer.down)
  }

  prove every position, letter in answer.across {
    clues_for(answer).has(Clue { stripe: Stripe { side: :across, position }, letter })
  }

  prove every position, letter in answer.down {
    clues_for(answer).has(Clue { stripe: Stripe { side: :down, position }, letter })
  }

  clues_for(answer).first_where(clue => @letter(clue.stripe) != clue.letter)
}

pub fn Round.take_hint(edit self) {
  // Until an answer is on the loom, a hint puts in a letter of one that wasn't there.
  claim any pair in @puzzle.answers {
    old @attempt() == pair or any clue: Clue {
      clue.is_true_of(pair)
        and @letter(clue.stripe) == clue.letter
        and (old self).letter(clue.stripe) != clue.letter
    }
  }

  // If the loom has a word of an answer, one such word stays, and the hint is from an answer with
  // it.
  claim if any side: Side { (old self).has_winning_word(side) } {
    any pair in @puzzle.answers {
      (any side: Side {
        @line(side) == (old self).line(side) and @line(side).spells(pair.word(side))
      })
        and (old @attempt() == pair or any clue: Clue {
          clue.is_true_of(pair)
            and @letter(clue.stripe) == clue.letter
            and (old self).letter(clue.stripe) != clue.letter
        })
    }
  }

  // No star is lost. A player who has kept the starred letters gets another, unless the loom has a
  // word of an answer, and every answer with such a word lacks one of them.
  spec suits_stars = not ((old self).has_winning_word(:across)
      or (old self).has_winning_word(:down))
    or any pair in (old @puzzle).answers {
      (old self).has_word_of(pair) and has_all(pair, old @clues)
    }

  claim every clue in old @clues { @clues.has(clue) }
  claim if suits_stars
      and every clue in old @clues { (old self).letter(clue.stripe) == clue.letter } {
    (any pair in @puzzle.answers { old @attempt() == pair }) or any clue in @clues {
      @letter(clue.stripe) == clue.letter and (old self).letter(clue.stripe) != clue.letter
    }
  }

  // A player who's on the way to any answer loses no letter, and is still on the way to one.
  claim @puzzle == old @puzzle and @ruled_out == old @ruled_out
  claim if (old self).could_win() {
    @could_win() and @across.keeps(old @across) and @down.keeps(old @down)
  }

  answer = @answer_to_hint()
  clue = @next_hint(answer) else return
  prove if suits_stars and not @could_win() { has_all(answer, @clues) }
  prove if @could_win() { @letter(clue.stripe) is none }
  @make_way(clue.stripe.side)

  // Clear goes back to the starred letters, so a hint that's at odds with them gets no star.
  if has_all(answer, @clues) and not @clues.has(clue) { @clues.push(clue) }
  @line_to_change(clue.stripe.side).put_back()
  @write(clue.stripe, clue.letter)
  prove if (old self).could_win() { @leads_to(answer) }
}
