// The state of the puzzle that's being played.
import json
import router
import storage
import ./kept
import ./letters { Letter }
import ./marks { marks }
import ./old_saves
import ./pattern { Verdict }
import ./progress { Progress }
import ./puzzle { Puzzle, Stripe }
import ./round { Round, SavedRound }
import ./sharing
import ./swatches { Level, Swatch, all_swatches }
import ./vocabulary
import ./words { Pair, Side, Word }

pub data Attempt { pair: Pair, verdict: Verdict }

live wins = marks("wins")
pub live progress = Progress.of(old_saves.wins + all_swatches.filter(it => @wins.all.has(it.key())))

live last_chosen = storage.slot("last_chosen", all_swatches[0])

// Each swatch that's been played, as it was last left in any tab.
live rounds = storage.records<SavedRound>("rounds", on.outside_change: catch_up())

pub var swatch = sharing.linked_swatch() else @last_chosen.found else old_saves.last_opened
pub var round = Round(@swatch.puzzle())

// Until the saves have been read, a move would replace the saved round, and Skip wouldn't know
// which swatches are solved.
pub var is_ready = false

task resume {
  await until not @rounds.is_loading and not @wins.is_loading
  catch_up()
  @is_ready = true
}

// A page hears of no saves while it's in the browser's back/forward cache, and takes a moment to
// read them when it comes out. It takes no move until then, since that would replace them.
var may_be_behind = false

task come_back {
  loop {
    await Window.wait_for(["pagehide"])
    @may_be_behind = true
    await Window.wait_for(["pageshow"])
    on_disk = await read_saved_round(@swatch)
    if not @rounds.is_saved or on_disk == @rounds.all.get(@swatch.key()) { catch_up() }
  }
}

// `rounds` doesn't say when it has read again and found nothing new, so this asks for its file.
fn read_saved_round(chosen: Swatch) -> SavedRound? {
  :found(file) = await Storage.get_file("rounds/{chosen.key()}") else return none
  json.try_decode<SavedRound>(try await Files.read_text(file))
}

// The last attempt that was woven for this swatch.
pub var woven: Attempt? = none

// A verdict is shown only while its words are still on the loom.
pub live judged = if @woven?.pair == @round.attempt() { @woven } else { none }
pub live is_won = @judged?.verdict == :wins
pub live can_start_over = @round != Round(@round.puzzle) or @woven is not none

// After every event in a page test, the verdict agrees with the answers of the swatch that's open.
tested claim if @woven is some(attempt) {
  (attempt.verdict == :wins) == @round.puzzle.answers.has(attempt.pair)
}

// And the loom is as it was last left in any tab, so that the next move builds on that.
tested claim if @is_ready { @round == round_as_left(@swatch, @round.puzzle) }

fn round_as_left(chosen: Swatch, puzzle: Puzzle) -> Round {
  left = @rounds.all.get(chosen.key()) else return Round(puzzle)
  Round.restore(puzzle, left, vocabulary.listed) else Round(puzzle)
}

fn catch_up() {
  @round = round_as_left(@swatch, @round.puzzle)
  @may_be_behind = false
}

pub fn open(chosen: Swatch) {
  @swatch = chosen
  @round = round_as_left(chosen, chosen.puzzle())
  @woven = none
  @last_chosen.set(chosen)
  router.replace(sharing.swatch_query(chosen))
}

pub fn open_level(level: Level) {
  if level != @swatch.level { open(@progress.start_of(level)) }
}

pub fn open_next() { open(@progress.after(@swatch)) }

// A move that changes nothing isn't saved, so it can't undo another tab's.
fn make_move(move: fn(edit Round)) {
  if @may_be_behind { return }
  var moved = @round
  move(edit moved)
  if moved == @round { return }
  @rounds.set(@swatch.key(), moved.saved())
  @round = moved
}

pub fn write(stripe: Stripe, letter: Letter?) { make_move(it => it.write(stripe, letter)) }

pub fn pick(side: Side, word: Word) { make_move(it => it.pick(side, word, vocabulary.listed)) }

pub fn clear(side: Side) { make_move(it => it.clear(side)) }

pub fn carry_to(side: Side) { make_move(it => it.carry_to(side, vocabulary.listed)) }

pub fn take_hint() { make_move(it => it.take_hint()) }

pub fn start_over() {
  make_move(it => it = Round(@round.puzzle))
  @woven = none
}

pub fn weave() {
  pair = @round.attempt() else return
  verdict = @round.puzzle.pattern.judge(pair, vocabulary.listed)
  @woven = Attempt { pair, verdict }
  solved = if verdict == :wins { some(@swatch) } else { none }
  if solved is some(won) { @wins.add(won.key()) }
  kept.add(pair, solved: solved)
  make_move(it => it.rule_out_woven(vocabulary.listed))
}
