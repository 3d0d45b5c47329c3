// Which swatches have been solved, and which to offer next.
import ./swatches { Level, Swatch, all_swatches }

pub data Progress { solved: List<Swatch> }

// A swatch may be among the wins twice, from an old save and from its own record.
pub fn Progress.of(wins: [Swatch]) -> Progress {
  claim every swatch: Swatch { result.solved.has(swatch) == wins.has(swatch) }

  // Each is counted just once.
  claim every later in 0..result.solved.size {
    every earlier in 0..later { result.solved[earlier] != result.solved[later] }
  }

  Progress { solved: Set.of(wins).keys() }
}

pub fn Progress.solved_in(self, level: Level) -> Int {
  @solved.count(swatch => swatch.level == level)
}

// The level's first unsolved swatch, or its first if it's finished.
pub fn Progress.start_of(self, level: Level) -> Swatch {
  level.swatches().first_where(swatch => not @solved.has(swatch)) else Swatch { level, number: 1 }
}

// The next unsolved swatch, going round from the last level to the first. Once they're all solved,
// it's just the next one.
pub fn Progress.after(self, current: Swatch) -> Swatch {
  index = all_swatches.find(current) else panic("every swatch is in the list")
  others = all_swatches[index + 1..] + all_swatches[..index]
  others.first_where(swatch => not @solved.has(swatch)) else others[0]
}
