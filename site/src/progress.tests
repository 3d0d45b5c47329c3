fn at(level: Level, number: Int) -> Swatch { Swatch { level, number } }

test "solved swatches are counted once, and skipped" {
  progress = Progress.of([1, 3, 3, 50].map(number => at(:ribbon, number)))
  expect (progress.solved_in(:ribbon), progress.solved_in(:scarf)) == (3, 0)
  expect progress.start_of(:ribbon) == at(:ribbon, 2)
  expect progress.after(at(:ribbon, 2)) == at(:ribbon, 4)
  expect progress.after(at(:ribbon, 49)) == at(:scarf, 1)
  expect progress.after(at(:kilt, 50)) == at(:ribbon, 2)
}

test "play goes on when every swatch is solved" {
  progress = Progress { solved: all_swatches }
  expect progress.after(at(:scarf, 7)) == at(:scarf, 8)
  expect progress.start_of(:kilt) == at(:kilt, 1)
}
