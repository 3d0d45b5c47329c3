// The controls that choose a level, and a swatch in it.
import icons { Icon }
import ./game
import ./sharing
import ./swatches { Level, Swatch, swatches_per_level }

pub view SwatchPicker() {
  <div class="picker">
    <div class="segmented" role="group" aria-label="Size">
      for level in Level.all {
        <button
          aria-pressed={level == game.swatch.level}
          data-tip="{level.across} letters by {level.down}"
          on.click={game.open_level(level)}
        >
          {level.title}
        </button>
      }
    </div>
    <select
      aria-label="Swatch"
      value={game.swatch.number}
      on.change={game.open(Swatch { ..game.swatch, number: value })}
    >
      for swatch in game.swatch.level.swatches() key swatch.number {
        <option value="{swatch.number}">
          "No. {swatch.number}{if game.progress.solved.has(swatch) { " ✓" } else { "" }}"
        </option>
      }
    </select>
    <small class="score muted">
      "{game.progress.solved_in(game.swatch.level)} of {swatches_per_level} solved"
    </small>
    <button
      class="ghost icon"
      aria-label="Share this swatch"
      data-tip="Copy a link to this puzzle"
      on.click={sharing.copy_swatch_link(game.swatch)}
    >
      <Icon name={icons.link}/>
    </button>
  </div>
}
