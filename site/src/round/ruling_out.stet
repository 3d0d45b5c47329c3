// Ruling words out, by a clash, a dead end or a wrong weaving, and the lists that are left.
part of round

pub fn Round.pick(edit self, side: Side, word: Word, listed: [Word]) {
  // If the word is now on the loom and clashes, the listed words with that same fault are ruled
  // out. No other word is.
  claim every other: Word {
    @ruled_out.has(side, other)
      == ((old @ruled_out).has(side, other)
        or (@line(side).spells(word)
          and @clash(side) is some((one, another))
          and listed.has(other)
          and other.size == word.size
          and (other[one.position] == other[another.position])
            == (word[one.position] == word[another.position])))
  }

  claim @ruled_out.words(side.opposite()) == (old @ruled_out).words(side.opposite())

  @line_to_change(side).pick(word)
  if @line(side).word() != word { return }
  (one, another) = @clash(side) else return
  are_same = word[one.position] == word[another.position]
  faulty = listed.filter(other => {
    other.size == word.size and (other[one.position] == other[another.position]) == are_same
  })

  @ruled_out.words(side).extend(faulty)
}

// The word on this side of the loom, if it's whole and listed, and is in no answer.
fn Round.dead_end(self, side: Side, listed: [Word]) -> Word? {
  claim every word: Word {
    (result == word)
      == (@line(side).spells(word)
        and listed.has(word)
        and every answer in @puzzle.answers { answer.word(side) != word })
  }

  word = try @line(side).word()
  if listed.has(word) and @answers_with_word(side).is_empty() { word } else { none }
}

// For a puzzle that was made from these words, a dead end is one that none of them can partner.
pub proof fn a_dead_end_has_no_partner(round: Round, side: Side, word: Word, listed: [Word]) {
  spec pattern = round.puzzle.pattern

  require every pair: Pair {
    round.puzzle.answers.has(pair) == is_answer(pair, pattern, listed)
  }

  claim (round.dead_end(side, listed) == word)
    == (round.line(side).spells(word) and listed.has(word) and every partner in listed {
      if side == :across {
        not reproduces(word, partner, pattern)
      } else {
        not reproduces(partner, word, pattern)
      }
    })
}

// Returns false if the word on this side isn't a dead end.
fn Round.rule_out_dead_end(edit self, side: Side, listed: [Word]) -> Bool {
  word = @dead_end(side, listed) else return false
  @ruled_out.words(side).add(word)
  true
}

// A wrong pair may hold a word of an answer. That word didn't fail, so only dead ends go.
pub fn Round.rule_out_woven(edit self, listed: [Word]) {
  // If the loom's pair doesn't make the pattern, each of its words that's listed and is in no
  // answer is ruled out. No other word is.
  spec is_wrong = old @attempt() is some(woven)
    and not reproduces(woven.across, woven.down, (old @puzzle).pattern)
  claim every side: Side {
    every word: Word {
      @ruled_out.has(side, word)
        == ((old @ruled_out).has(side, word)
          or (is_wrong
            and @line(side).spells(word)
            and listed.has(word)
            and every answer in @puzzle.answers { answer.word(side) != word }))
    }
  }

  // The player loses no letter, pick, search or star.
  claim identical(self, Round { ..old self, ruled_out: @ruled_out })

  pair = @attempt() else return
  if @puzzle.pattern.judge(pair, listed) != :different { return }
  for side in Side.all { _ = @rule_out_dead_end(side, listed) }
}

// The words that a side's search finds, and that aren't ruled out.
pub fn Round.words_left(self, side: Side, listed: [Word]) -> List<Word> {
  claim every word: Word {
    result.has(word) == (@line(side).finds(word, listed) and not @ruled_out.has(side, word))
  }

  @line(side).candidates(listed).filter(word => not @ruled_out.has(side, word))
}

// What a side's list shows while ruled-out words are hidden.
pub fn Round.words_unhidden(self, side: Side, listed: [Word]) -> List<Word> {
  claim every word: Word {
    result.has(word)
      == (@line(side).finds(word, listed)
        and (not @ruled_out.has(side, word) or @line(side).spells(word)))
  }

  // Hiding never takes away a word of an answer.
  claim every pair in @puzzle.answers {
    every word: Word {
      if word == pair.word(side) and @line(side).finds(word, listed) { result.has(word) }
    }
  }

  on_loom = @line(side).word()
  @line(side).candidates(listed).filter(word => word == on_loom or not @ruled_out.has(side, word))
}
