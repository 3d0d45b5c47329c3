// The state of the puzzle that's being played.
import ./letters { Letter }
import ./pattern { Verdict }
import ./puzzle { Stripe }
import ./round { Round }
import ./swatches { Swatch }
import ./vocabulary
import ./words { Pair, Side, Word }

pub data Attempt { pair: Pair, verdict: Verdict }

pub var swatch = Swatch { level: :ribbon, number: 1 }
pub var round = Round(@swatch.puzzle())

// The last attempt that was woven for this swatch.
pub var woven: Attempt? = none

// A verdict is shown only while its words are still on the loom.
pub live judged = if @woven?.pair == @round.attempt() { @woven } else { none }
pub live is_won = @judged?.verdict == :wins

pub fn write(stripe: Stripe, letter: Letter?) { @round.write(stripe, letter) }

pub fn pick(side: Side, word: Word) { @round.pick(side, word) }

pub fn clear(side: Side) { @round.clear(side) }

pub fn carry_to(side: Side) { @round.carry_to(side) }

pub fn take_hint() { @round.take_hint() }

pub fn weave() {
  pair = @round.attempt() else return
  verdict = @round.puzzle.pattern.judge(pair, vocabulary.listed)
  @woven = Attempt { pair, verdict }
}
