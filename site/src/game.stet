// The state of the puzzle that's being played.
import json
import router
import storage
import ./kept
import ./letters { Letter }
import ./marks { marks }
import ./old_saves
import ./pattern { Verdict }
import ./progress { Progress }
import ./puzzle { Puzzle, Stripe }
import ./round { Round, SavedRound }
import ./sharing
import ./swatches { Level, Swatch, all_swatches }
import ./vocabulary
import ./words { Pair, Side, Word }

part game/keeping_up

pub data Attempt { pair: Pair, verdict: Verdict }

live wins = marks("wins")
pub live progress = Progress.of(old_saves.wins + all_swatches.filter(it => @wins.all.has(it.key())))

live last_chosen = storage.slot("last_chosen", all_swatches[0])

pub var swatch = sharing.linked_swatch() else @last_chosen.found else old_saves.last_opened
pub var round = Round(@swatch.puzzle())

// The last attempt that was woven for this swatch.
pub var woven: Attempt? = none

// A verdict is shown only while its words are still on the loom.
pub live judged = if @woven?.pair == @round.attempt() { @woven } else { none }
pub live is_won = @judged?.verdict == :wins
pub live can_start_over = @round != Round(@round.puzzle) or @woven is not none

// After every event in a page test, the verdict agrees with the answers of the swatch that's open.
tested claim if @woven is some(attempt) {
  (attempt.verdict == :wins) == @round.puzzle.answers.has(attempt.pair)
}

pub fn open(chosen: Swatch) {
  @swatch = chosen
  @round = round_as_left(chosen, chosen.puzzle())
  @woven = none
  @last_chosen.set(chosen)
  router.replace(sharing.swatch_query(chosen))
}

pub fn open_level(level: Level) {
  if level != @swatch.level { open(@progress.start_of(level)) }
}

pub fn open_next() { open(@progress.after(@swatch)) }

pub fn write(stripe: Stripe, letter: Letter?) { make_move(it => it.write(stripe, letter)) }

pub fn pick(side: Side, word: Word) { make_move(it => it.pick(side, word, vocabulary.listed)) }

pub fn clear(side: Side) { make_move(it => it.clear(side)) }

pub fn carry_to(side: Side) { make_move(it => it.carry_to(side, vocabulary.listed)) }

pub fn take_hint() { make_move(it => it.take_hint()) }

pub fn start_over() {
  make_move(it => it = Round(@round.puzzle))
  @woven = none
}

pub fn weave() {
  pair = @round.attempt() else return
  verdict = @round.puzzle.pattern.judge(pair, vocabulary.listed)
  @woven = Attempt { pair, verdict }
  solved = if verdict == :wins { some(@swatch) } else { none }
  if solved is some(won) { @wins.add(won.key()) }
  kept.add(pair, solved: solved)
  make_move(it => it.rule_out_woven(vocabulary.listed))
}
