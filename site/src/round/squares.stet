// How each square on the loom compares with the pattern.
part of round

pub type Square =
  | speckled  // It shouldn't be solid, and isn't.
  | waiting   // It should be solid, and still lacks a letter.
  | matched   // It should be solid, and is.
  | missed    // It should be solid, but its letters differ.
  | stray     // It's solid, and shouldn't be.

pub fn Round.square(self, column: Size, row: Size) -> Square {
  require column < @puzzle.pattern.length(:across) and row < @puzzle.pattern.length(:down)
  claim never panics

  spec lengthwise = @line(:across).letters[column]
  spec crosswise = @line(:down).letters[row]
  spec is_dyed = lengthwise is not none and crosswise is not none
  claim (result is :waiting | :matched | :missed) == @puzzle.pattern.is_solid(column, row)
  claim (result is :matched | :stray) == (is_dyed and lengthwise == crosswise)
  claim if is_dyed { result != :waiting } else { result != :missed }

  // No square is crossed while the player is on the way to a win.
  claim every pair: Pair {
    if @leads_to(pair) { result != :missed and result != :stray }
  }

  should_be_solid = @puzzle.pattern.is_solid(column, row)
  (some(across), some(down)) = (@across.letters[column], @down.letters[row]) else {
    return if should_be_solid { :waiting } else { :speckled }
  }

  woven_square(should_be_solid, across == down)
}

table woven_square(should_be_solid: Bool, is_solid: Bool) -> Square {
  true  | true  => :matched
  true  | false => :missed
  false | true  => :stray
  false | false => :speckled
}

pub fn Round.count(self, kinds: [Square]) -> Int {
  claim (result > 0) == any row in 0..@puzzle.pattern.length(:down) {
    any column in 0..@puzzle.pattern.length(:across) { kinds.has(@square(column, row)) }
  }

  var total = 0
  for row in 0..@puzzle.pattern.length(:down) {
    invariant total >= 0
      and (total > 0) == any done in 0..row {
        any column in 0..@puzzle.pattern.length(:across) { kinds.has(@square(column, done)) }
      }

    total += @count_in_row(row, kinds)
  }

  total
}

fn Round.count_in_row(self, row: Size, kinds: [Square]) -> Size {
  claim (result > 0)
    == any column in 0..@puzzle.pattern.length(:across) { kinds.has(@square(column, row)) }

  columns = @stripes(:across)
  prove every column in 0..@puzzle.pattern.length(:across) { columns[column].position == column }
  columns.count(column => kinds.has(@square(column.position, row)))
}

// Once both words are filled in, a square is crossed exactly if the judge finds the pattern wrong.
pub proof fn crosses_agree_with_the_judge(round: Round, attempt: Pair, listed: [Word]) {
  require round.attempt() == attempt
  claim (round.count([:missed, :stray]) > 0)
    == (round.puzzle.pattern.judge(attempt, listed) == :different)
}
