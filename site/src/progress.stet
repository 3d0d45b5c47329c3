// Which swatches have been solved, and which to offer next.
import ./swatches { Level, Swatch, all_swatches }

pub data Progress { solved: List<Swatch> = [] }

pub fn Progress.of(wins: [Swatch]) -> Progress {
  claim every swatch: Swatch { result.solved.has(swatch) == wins.has(swatch) }

  var progress = Progress {}
  for win in wins { progress.solve(win) }
  progress
}

fn Progress.solve(edit self, swatch: Swatch) {
  // A win is recorded just once, and no other is gained or lost.
  claim every other: Swatch {
    @solved.has(other) == (other == swatch or (old @solved).has(other))
  }

  claim @solved.size == old @solved.size + Int(not (old @solved).has(swatch))

  if not @solved.has(swatch) { @solved.push(swatch) }
}

pub fn Progress.solved_in(self, level: Level) -> Int {
  @solved.count(swatch => swatch.level == level)
}

// The level's first unsolved swatch, or its first if it's finished.
pub fn Progress.start_of(self, level: Level) -> Swatch {
  level.swatches().first_where(swatch => not @solved.has(swatch)) else Swatch { level, number: 1 }
}

// The next unsolved swatch, going round from the last level to the first. Once they're all solved,
// it's just the next one.
pub fn Progress.after(self, current: Swatch) -> Swatch {
  index = all_swatches.find(current) else panic("every swatch is in the list")
  others = all_swatches[index + 1..] + all_swatches[..index]
  others.first_where(swatch => not @solved.has(swatch)) else others[0]
}
