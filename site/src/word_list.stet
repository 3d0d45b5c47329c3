// The vocabulary for one side, narrowed by the letters that have been typed there.
import icons { Icon }
import storage
import widgets/list_keys
import ./game
import ./vocabulary
import ./words { Side, Word, capitals }

live is_hiding = storage.slot("hides_ruled_out", false)

pub view HideSwitch() {
  <label class="hide-switch">
    <input
      type="checkbox"
      role="switch"
      checked={@is_hiding.value}
      on.change={@is_hiding.set(checked)}
    />
    "Hide ruled-out words"
  </label>
}

pub view WordList(side: Side) {
  live line = game.round.line(side)
  live candidates = @line.candidates(vocabulary.listed)
  live shown = if @is_hiding.value {
    game.round.words_unhidden(side, vocabulary.listed)
  } else {
    @candidates
  }

  live left = game.round.words_left(side, vocabulary.listed).size
  live total = vocabulary.of_length(@line.letters.size).size
  live chosen = @shown.find_where(word => word == @line.word())

  // The Tab key stops at one word, and the arrows go on to the others.
  fn press(index: Size, event: KeyEvent) {
    move = list_keys.move_for(event.key, :column) else return
    event.prevent_default()
    if list_keys.item_after(move, index, @shown.size, :stop, _ => true) is some(next) {
      Window.focus_match("#words-{side.name} button", next)
    }
  }

  // A word that's put back may be hidden, and then the one in its place gets the focus.
  fn pick(index: Size, word: Word) {
    game.pick(side, word)
    if @shown.has(word) { return }
    if @shown.is_empty() {
      Window.focus("words-{side.name}")
    } else {
      Window.focus_match("#words-{side.name} button", min(index, @shown.size - 1))
    }
  }

  <section class="word-list" aria-label="Words {side.name}">
    <header>
      <h3>{side.title}</h3>
      <small class="tally">
        "{@candidates.size} of {@total}"
        if @left < @candidates.size { ", {@left} left" }
      </small>
      <button
        class="ghost icon small"
        aria-label="Clear {side.name}"
        data-tip="Clear these letters"
        on.click={game.clear(side)}
      >
        <Icon name={icons.eraser}/>
      </button>
    </header>
    <button
      class="carry small"
      aria-label="Carry over to the word {side.name}"
      data-tip="Search for the letters that the solid squares carry from the other word"
      disabled={not game.round.can_carry_to(side, vocabulary.listed)}
      on.click={game.carry_to(side)}
    >
      "Carry over"
    </button>
    // A new search starts at the top of its list.
    <div
      class="words"
      id="words-{side.name}"
      tabindex="-1"
      key={@line.search.map(letter => letter?.name else "_").join("")}
    >
      for index, word in @shown key capitals(word) {
        is_ruled_out = game.round.ruled_out.has(side, word)
        <button
          class="plain"
          class.ruled-out={is_ruled_out}
          aria-label={if is_ruled_out { some("{capitals(word)}, ruled out") } else { none }}
          aria-pressed={@chosen == index}
          tabindex={if index == (@chosen else 0) { 0 } else { -1 }}
          on.click={pick(index, word)}
          on.keydown={press(index, event)}
        >
          {capitals(word)}
        </button>
      }
      if @candidates.is_empty() {
        <p class="muted">"No listed word has those letters."</p>
      } else if @left == 0 {
        <p class="muted none-left">"Every word with those letters is ruled out."</p>
      }
    </div>
  </section>
}
