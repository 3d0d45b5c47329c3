// The screen on which a swatch is solved.
import icons { Icon }
import ./advice
import ./board { Board }
import ./game
import ./keepsake { Keepsake }
import ./vocabulary
import ./swatch_picker { SwatchPicker }
import ./word_list { HideSwitch, WordList }
import ./words { Pair, Side, read_pair }

const example = read_pair("otter", "trout") else panic("not a pair")

// At this width, puzzle_room.css puts the cloth below the loom.
const narrow_window = "(max-width: 1120px)"

fn weave_in_sight() {
  game.weave()
  if Window.matches_media(narrow_window) { Window.scroll_into_view("cloth") }
}

fn open_next() {
  game.open_next()
  Window.scroll_into_view("brief")
}

pub view PuzzleRoom() {
  <div class="room">
    <Brief/>
    <form id="loom" class="loom" on.submit={weave_in_sight()}>
      <Board/>
      <Status/>
    </form>
    <div class="lists">
      for side in Side.all { <WordList side={side}/> }
      <HideSwitch/>
    </div>
    <Actions/>
    <Cloth/>
  </div>
}

view Brief() {
  live puzzle = game.round.puzzle

  <div id="brief" class="brief">
    <SwatchPicker/>
    <h2>"Which two words weave this swatch?"</h2>
    <p>"A square is solid where the letter across is the same as the letter down."</p>
    <p class="revealed-letter">
      "{@puzzle.answers.size} listed pairs make this pattern. "
      <b>"★ {@puzzle.revealed.stripe.title()} is {@puzzle.revealed.letter.capital()}"</b>
      " in {@puzzle.answers_with_revealed().size} of them."
    </p>
  </div>
}

view Status() {
  <p class="verdict" class.won={game.is_won} role="status">
    if game.judged is some(attempt) {
      {advice.explain(attempt.verdict, game.round, attempt.pair, vocabulary.listed)}
    } else {
      {advice.next_step(game.round)}
    }
  </p>
}

view Actions() {
  live is_answer = game.round.attempt() is some(pair) and game.round.puzzle.answers.has(pair)

  <div class="actions">
    <button type="button" disabled={@is_answer} on.click={game.take_hint()}>
      <Icon name={icons.lightbulb}/>"Hint"
    </button>
    <button form="loom" class.primary={not game.is_won} disabled={game.round.attempt() is none}>
      "Weave it"
    </button>
    <button type="button" class.primary={game.is_won} on.click={open_next()}>
      if game.progress.solved.has(game.swatch) { "Next swatch" } else { "Skip" }
    </button>
    <button
      type="button"
      class="ghost start-over"
      disabled={not game.can_start_over}
      on.click={game.start_over()}
    >
      <Icon name={icons.rotate_ccw}/>"Start over"
    </button>
  </div>
}

view Cloth() {
  <aside id="cloth" class="cloth" aria-label="Your cloth">
    <Keepsake pair={game.woven?.pair else example}/>
    <p class="caption muted">
      match game.woven {
        none => "Two words made this cloth. Yours will hang here."
        some(attempt)
          if attempt.verdict
            == :wins => "Solved! This swatch is also woven by {other_answers(attempt.pair)}."
        some(attempt)
          if attempt.verdict == :unlisted => "Only listed words win, but it’s yours to keep."
        some(_) => "It isn’t an answer, but it’s yours to keep."
      }
    </p>
  </aside>
}

fn other_answers(found: Pair) -> Text {
  game.round.puzzle.answers.filter(pair => pair != found).map(pair => pair.title()).join(", ")
}
