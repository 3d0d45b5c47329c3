// Letters of one word that the pattern says can't both be right.
part of round

// Both stripes have letters, and at some crossing no letter of the other word could suit them both.
pub spec fn Round.contradict(self, one: Stripe, other: Stripe) -> Bool {
  one.side == other.side
    and @has_stripe(one)
    and @has_stripe(other)
    and @letter(one) is not none
    and @letter(other) is not none
    and any crossing in 0..@puzzle.pattern.length(one.side.opposite()) {
      if @letter(one) == @letter(other) {
        @is_solid_at(one, crossing) != @is_solid_at(other, crossing)
      } else {
        @is_solid_at(one, crossing) and @is_solid_at(other, crossing)
      }
    }
}

// Two letters of one word that can't both be right, whatever the other word is.
pub fn Round.clash(self, side: Side) -> (Stripe, Stripe)? {
  claim if result is some((one, other)) {
    one.side == side and @contradict(one, other)
  } else {
    every one: Stripe {
      every other: Stripe { one.side != side or not @contradict(one, other) }
    }
  }

  // It never objects while the player is on the way to a win.
  claim every pair: Pair {
    if @leads_to(pair) { result is none }
  }

  filled = @stripes(side).filter(stripe => @letter(stripe) is not none)
  for i, later in filled {
    invariant every one in filled[..i] {
      every other in filled[..i] { not @contradict(one, other) }
    }

    for j, earlier in filled[..i] {
      invariant every one in filled[..j] {
        not @contradict(one, later) and not @contradict(later, one)
      }

      if @do_clash(earlier, later) { return (earlier, later) }
    }
  }

  none
}

// Stripes that share a solid partner have the same letter, and stripes with the same letter have
// the same partners.
fn Round.do_clash(self, one: Stripe, other: Stripe) -> Bool {
  proved require one.side == other.side and @has_stripe(one) and @has_stripe(other)
  proved require @letter(one) is not none and @letter(other) is not none
  claim result == @contradict(one, other) and result == @contradict(other, one)

  (ones, others) = (@partners(one), @partners(other))
  spec far_side = one.side.opposite()
  spec crossings = @puzzle.pattern.length(far_side)
  prove every crossing in 0..crossings {
    partner = Stripe { side: far_side, position: crossing }
    ones.has(partner) == @is_solid_at(one, crossing)
      and others.has(partner) == @is_solid_at(other, crossing)
  }

  // Some pair makes the pattern, so stripes that share one partner share them all.
  spec answer = @puzzle.answers[0]
  prove every crossing in 0..crossings {
    @is_solid_at(one, crossing)
        == (answer.word(one.side)[one.position] == answer.word(far_side)[crossing])
      and @is_solid_at(other, crossing)
        == (answer.word(one.side)[other.position] == answer.word(far_side)[crossing])
  }

  prove if every crossing in 0..crossings {
    @is_solid_at(one, crossing) == @is_solid_at(other, crossing)
  } {
    ones == others
  } by {
    filter_same(
      @stripes(far_side),
      far => @is_solid_at(one, far.position),
      far => @is_solid_at(other, far.position),
    )
  }

  if ones.is_empty() and others.is_empty() { return false }
  (ones == others) != (@letter(one) == @letter(other))
}
