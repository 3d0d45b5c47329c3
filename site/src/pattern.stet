// The pattern of solid squares that a pair makes, and the rule for winning.
import ./letters { Letter }
import ./words { Pair, Side, Word }

// A pattern says which squares are solid, and holds no letters or colors.
pub type Pattern { columns: Size, squares: List<List<Bool>> }
  claim every row in @squares { row.size == @columns }

pub fn Pattern.of(pair: Pair) -> Pattern {
  // A square is solid exactly when its two letters are the same.
  claim result.length(:across) == pair.across.size and result.length(:down) == pair.down.size
  claim every row in 0..pair.down.size {
    every column in 0..pair.across.size {
      result.is_solid(column, row) == (pair.across[column] == pair.down[row])
    }
  }

  Pattern {
    columns: pair.across.size,
    squares: pair.down.map(down => pair.across.map(across => across == down)),
  }
}

// How many letters the word on that side has.
pub fn Pattern.length(self, side: Side) -> Size {
  match side {
    :across => @columns
    :down => @squares.size
  }
}

pub fn Pattern.is_solid(self, column: Int, row: Int) -> Bool {
  require 0 <= column < @length(:across) and 0 <= row < @length(:down)
  claim never panics

  @squares[row][column]
}

// The pattern in words, for a screen reader.
pub fn Pattern.description(self) -> Text {
  var sentences = List<Text>()
  for row, squares in @squares {
    var solids = List<Text>()
    for column, is_solid in squares {
      if is_solid { solids.push("column {column + 1}") }
    }

    sentences.push("Row {row + 1}: {if solids.is_empty() { "none" } else { solids.join(", ") }}.")
  }

  sentences.join(" ")
}

pub spec fn reproduces(across: [Letter], down: [Letter], pattern: Pattern) -> Bool {
  across.size == pattern.length(:across)
    and down.size == pattern.length(:down)
    and every row in 0..down.size {
      every column in 0..across.size {
        pattern.is_solid(column, row) == (across[column] == down[row])
      }
    }
}

pub fn Pattern.is_made_by(self, across: [Letter], down: [Letter]) -> Bool {
  claim result == reproduces(across, down, self)

  if across.size != @columns or down.size != @squares.size { return false }
  for row in 0..down.size {
    for column in 0..across.size {
      if @is_solid(column, row) != (across[column] == down[row]) { return false }
    }
  }

  true
}

// Every pair of listed words that makes this pattern.
pub fn Pattern.answers(self, listed: [Word]) -> List<Pair> {
  claim every pair: Pair { result.has(pair) == is_answer(pair, self, listed) }

  downs = listed.filter(word => @could_be_down(word))
  var found = List<Pair>()
  for i, across in listed {
    invariant every pair: Pair {
      found.has(pair) == (listed[..i].has(pair.across) and is_answer(pair, self, listed))
    }

    if not @could_be_across(across) { continue }
    found.append(@answers_with(across, downs))
  }

  found
}

// Two solid squares in a row need the same letter twice in the word across. Ruling out the words
// that lack it, before they're paired, is what makes a new swatch appear at once.
fn Pattern.could_be_across(self, word: [Letter]) -> Bool {
  claim every down: Word { result or not reproduces(word, down, self) }

  if word.size != @columns { return false }
  for row in 0..@squares.size {
    for column in 0..@columns {
      if not @is_solid(column, row) { continue }
      for earlier in 0..column {
        if @is_solid(earlier, row) and word[earlier] != word[column] { return false }
      }
    }
  }

  true
}

fn Pattern.could_be_down(self, word: [Letter]) -> Bool {
  claim every across: Word { result or not reproduces(across, word, self) }

  if word.size != @squares.size { return false }
  for row in 0..@squares.size {
    for column in 0..@columns {
      if not @is_solid(column, row) { continue }
      for earlier in 0..row {
        if @is_solid(column, earlier) and word[earlier] != word[row] { return false }
      }
    }
  }

  true
}

fn Pattern.answers_with(self, across: Word, downs: [Word]) -> List<Pair> {
  claim every pair: Pair {
    result.has(pair)
      == (pair.across == across and downs.has(pair.down) and reproduces(across, pair.down, self))
  }

  downs.filter(down => @is_made_by(across, down)).map(down => Pair { across, down })
}

pub spec fn is_answer(pair: Pair, pattern: Pattern, listed: [Word]) -> Bool {
  listed.has(pair.across) and listed.has(pair.down) and reproduces(pair.across, pair.down, pattern)
}

// `unlisted` is for a pair that makes the pattern, with a word that isn't in the vocabulary.
pub type Verdict = wins | unlisted | different

// This doesn't know which pair the swatch was made from, or which letter was revealed.
pub fn Pattern.judge(self, attempt: Pair, listed: [Word]) -> Verdict {
  // Any listed pair that reproduces the pattern wins, and no other does.
  claim (result == :wins) == is_answer(attempt, self, listed)

  // Nobody is told that their pattern is wrong when it's right.
  claim (result == :different) == not reproduces(attempt.across, attempt.down, self)

  if not @is_made_by(attempt.across, attempt.down) { return :different }
  if listed.has(attempt.across) and listed.has(attempt.down) { :wins } else { :unlisted }
}
