// Short ways for tests to write words, lines and patterns.
import ./letters { Letter }
import ./pattern { Pattern }
import ./words { Pair, Word, letters_in }

pub fn word(text: Str) -> Word { Word.of(letters_in(text)) else panic("not a word") }

pub fn pair(across: Str, down: Str) -> Pair { Pair { across: word(across), down: word(down) } }

// A line's letters, with _ where there's none.
pub fn text_of(letters: [Letter?]) -> Text { letters.map(letter => letter?.name else "_").join("") }

// The pattern's rows, with # for a solid square.
pub fn sketch(pattern: Pattern) -> List<Text> {
  List.filled_by(pattern.length(:down), row => {
    List
      .filled_by(pattern.length(:across), column => {
        if pattern.is_solid(column, row) { "#" } else { "." }
      })
      .join("")
  })
}
