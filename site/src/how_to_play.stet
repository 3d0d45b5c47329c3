// How to play, shown on a small swatch that's been solved.
import browser
import icons { Icon }
import widgets/dialog
import ./paint { keep_painted }
import ./pattern { Pattern }
import ./puzzle { Puzzle, placed_letters }
import ./round { Round }
import ./swatch_picture { canvas_size, paint_swatch }
import ./words { Side, read_pair }

pub view HowToPlay() {
  var is_open = false

  <button
    class="ghost icon"
    aria-label="How to play"
    data-tip="How to play"
    on.click={@is_open = true}
  >
    <Icon name={icons.circle_question_mark}/>
  </button>
  if @is_open {
    <dialog.Dialog class="how-to-play" aria-label="The rules" on.close={@is_open = false}>
      <h2 tabindex="-1" autofocus>"A plaid is two words, compared"</h2>
      <Example/>
      <p>
        "Each letter dyes a stripe. Matching letters cross in a solid square, and different ones "
        "make a speckled blend. Stitches mark the squares that have to be solid."
      </p>
      <ol>
        <li>
          <b>"Start from the ★ letter. "</b>"Its list shows only the words that have it there."
        </li>
        <li>
          <b>"Look for repeats. "</b>
          "Two solid squares in one stripe mean that a letter comes twice, like the O in WOOL."
        </li>
        <li>
          <b>"Pick a word. "</b>
          "Its letters show faintly in the other word’s boxes, and Carry over searches for them. "
          "A red cross marks a square that’s wrong."
        </li>
        <li>
          <b>"Rule words out. "</b>
          "Pick a word whose own letters clash, and every word with that fault is struck through. "
          "So is a word that no other fits, when you carry over from it. "
          "A wrong weaving rules out its words too, unless they’re part of an answer. "
          "The switch below the lists hides them, and Start over brings them back."
        </li>
        <li>
          <b>"Weave it. "</b>
          "Any listed pair that makes the pattern wins, even without the ★ letter. "
          "Right or wrong, the cloth goes in your chest."
        </li>
      </ol>
      <button class="primary" on.click={@is_open = false}>"Got it"</button>
    </dialog.Dialog>
  }
}

view Example() {
  live round = example_round()

  <div class="example" role="img" aria-label="WOOL across and OWL down make four solid squares.">
    for side in Side.all {
      <div class="word-{side.name}">
        for i, letter in @round.line(side).letters key i { <b>{letter?.capital() else ""}</b> }
      </div>
    }
    <canvas
      width={canvas_size(@round, :across)}
      height={canvas_size(@round, :down)}
      on.mount={await keep_painted(element, pen => paint_swatch(pen, @round))}
    ></canvas>
  </div>
}

// A puzzle needs a second answer for its letter to rule out.
fn example_round() -> Round {
  shown = read_pair("wool", "owl") else panic("not a pair")
  other = read_pair("foot", "oft") else panic("not a pair")
  listed = [shown.across, shown.down, other.across, other.down]
  var round =
    Round(Puzzle.of(Pattern.of(shown), placed_letters(shown), listed) else panic("no puzzle"))
  round.pick(:across, shown.across, listed)
  round.pick(:down, shown.down, listed)
  round
}
