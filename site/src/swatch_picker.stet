// The controls that choose a level, and a swatch in it.
import ./game
import ./swatches { Level, Swatch, swatches_per_level }

pub view SwatchPicker() {
  <div class="picker">
    <div class="segmented" role="group" aria-label="Size">
      for level in Level.all {
        <button
          aria-pressed={level == game.swatch.level}
          data-tip="{level.across} letters by {level.down}"
          on.click={game.open_level(level)}
        >
          {level.title}
        </button>
      }
    </div>
    <select
      aria-label="Swatch"
      value={game.swatch.number}
      on.change={game.open(Swatch { ..game.swatch, number: value })}
    >
      for swatch in game.swatch.level.swatches() key swatch.number {
        <option value="{swatch.number}">
          "No. {swatch.number}{if game.progress.solved.has(swatch) { " ✓" } else { "" }}"
        </option>
      }
    </select>
    <small class="score muted">
      "{game.progress.solved_in(game.swatch.level)} of {swatches_per_level} solved"
    </small>
  </div>
}
