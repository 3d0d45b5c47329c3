// The swatch, with a box for a letter at the end of each stripe.
import browser
import ./game
import ./letters { Letter, rgb }
import ./paint { keep_painted }
import ./puzzle { Stripe }
import ./swatch_picture { canvas_size, paint_swatch }
import ./typing { entered }
import ./words { Side, letters_in }

pub view Board() {
  task repaint {
    restart on game.round

    await next_draw()
    canvas = document.element("canvas#swatch")
    await keep_painted(canvas, pen => paint_swatch(pen, game.round))
  }

  <div class="board">
    for side in Side.all {
      <div class="boxes side-{side.name}" role="group" aria-label="The word {side.name}">
        for stripe in game.round.stripes(side) key stripe.position { <LetterBox stripe={stripe}/> }
      </div>
    }
    <canvas
      id="swatch"
      width={canvas_size(game.round, :across)}
      height={canvas_size(game.round, :down)}
      role="img"
      aria-label="The swatch’s solid squares. {game.round.puzzle.pattern.description()}"
    ></canvas>
  </div>
}

view LetterBox(stripe: Stripe) {
  live letter = game.round.letter(stripe)
  live dye = @letter?.dye else rgb(0, 0, 0)

  <span class="box" class.starred={@letter is not none and @letter == game.round.star_at(stripe)}>
    <input
      id="box-{stripe.side.name}-{stripe.position}"
      aria-label={stripe.title()}
      autocomplete="off"
      autocapitalize="characters"
      spellcheck="false"
      class.dyed={@letter is not none}
      class.pale={@dye.is_pale()}
      style.--dye="rgb({@dye.red} {@dye.green} {@dye.blue})"
      value={@letter?.capital() else ""}
      placeholder={game.round.carried(stripe)?.capital()}
      on.beforeinput={if is_undo_or_redo(event) { event.prevent_default() }}
      on.input={type_in(stripe, value, event)}
      on.paste.prevent={fill_from(stripe, event.text)}
      on.keydown={press(stripe, event)}
    />
  </span>
}

// The browser's history of a box leaves out every move but typing, and may be another swatch's.
fn is_undo_or_redo(event: TextEvent) -> Bool { event.input_type is "historyUndo" | "historyRedo" }

fn type_in(stripe: Stripe, text: Str, event: TextEvent) {
  // Not every way of undoing can be prevented.
  if is_undo_or_redo(event) { return }
  if text.is_empty() { game.write(stripe, none) }
  before = game.round.letter(stripe)?.capital() else ""
  fill_from(stripe, entered(before, text, event))
}

// Each letter goes in a box of its own, so a whole word can be typed or pasted.
fn fill_from(stripe: Stripe, text: Str) {
  boxes = game.round.stripes(stripe.side)
  for i, letter in letters_in(text) {
    box = boxes.get(stripe.position + i) else return
    game.write(box, letter)
    move_focus(box, 1)
  }
}

fn press(stripe: Stripe, event: KeyEvent) {
  if event.alt or event.ctrl or event.meta { return }
  match event.key {
    "ArrowLeft" | "ArrowUp" => move_focus(stripe, -1)
    "ArrowRight" | "ArrowDown" => move_focus(stripe, 1)
    "Backspace" if game.round.letter(stripe) is none and stripe.position > 0 => {
      game.write(Stripe { ..stripe, position: stripe.position - 1 }, none)
      move_focus(stripe, -1)
    }
    "Backspace" | "Delete" => game.write(stripe, none)
    else => return
  }

  event.prevent_default()
}

fn move_focus(from: Stripe, steps: Int) {
  if game.round.stripes(from.side).get(from.position + steps) is some(to) {
    Window.focus("box-{to.side.name}-{to.position}")
  }
}
