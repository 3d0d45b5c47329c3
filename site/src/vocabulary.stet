// The built-in words. Only a pair of these can win.
import ./words { Word, letters_in }

const source: Str = embed "vocabulary.txt"

pub const listed: List<Word> = read_words(source)

fn read_words(text: Str) -> List<Word> {
  text.words().list().map(word => Word.of(letters_in(word)) else panic("not a word"))
}

pub fn of_length(length: Int) -> List<Word> { listed.filter(word => word.size == length) }
