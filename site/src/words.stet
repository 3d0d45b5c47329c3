// Words, and the pairs of them that make a cloth.
import json { Json }
import text_search
import ./letters { Letter }

pub const longest_word = 12

pub type Word = List<Letter> where 1 <= it.size <= longest_word

// The word across dyes the lengthwise stripes, one for each column. The word down dyes the
// crosswise stripes, one for each row.
pub data Pair { across: Word, down: Word }
Pair is Json

pub table Side | title: Str {
  across       | "Across"
  down         | "Down"
}

Side is Json

pub fn Side.opposite(self) -> Side {
  claim result != self

  if self == :across { :down } else { :across }
}

pub fn Pair.word(self, side: Side) -> [Letter] {
  match side {
    :across => @across
    :down => @down
  }
}

pub fn Pair.title(self) -> Text { "{capitals(@across)} × {capitals(@down)}" }

// What's saved about a pair is kept under this name.
pub fn Pair.key(self) -> Text { "{spell(@across)}-{spell(@down)}" }

// The letters from A to Z in `text`, whatever their case or accents. Anything else is left out.
pub fn letters_in(text: Str) -> List<Letter> {
  var found = List<Letter>()
  for char in text_search.fold(text).chars {
    if Letter.from_name("{char}") is some(letter) { found.push(letter) }
  }

  found
}

pub fn read_pair(across: Str, down: Str) -> Pair? {
  Pair { across: try Word.of(letters_in(across)), down: try Word.of(letters_in(down)) }
}

pub fn spell(word: [Letter]) -> Text { word.map(letter => letter.name).join("") }

pub fn capitals(word: [Letter]) -> Text { spell(word).upper_ascii() }

expect letters_in("O'Neil 3") == [:o, :n, :e, :i, :l]
expect letters_in("Zoë") == [:z, :o, :e]
expect spell(letters_in("Straße")) == "strasse"
expect read_pair("Wool", "loom")?.title() == "WOOL × LOOM"
expect read_pair("wool", "42") is none
expect read_pair("abcdefghijkl", "a") is not none
expect read_pair("abcdefghijklm", "a") is none
