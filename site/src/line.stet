// One of the two words, while the player is working on it.
import json { Json }
import ./letters { Letter }
import ./words { Word }

// `letters` are on the loom, and `search` filters the vocabulary. They differ only while a word
// is picked from the list, which lets the player go on browsing the rest of it.
pub type Line { pub readonly letters: List<Letter?>, pub readonly search: List<Letter?> }
  claim @letters.size == @search.size
  claim @letters == @search or not @letters.has(none)

// Filling in the blanks could make this word.
pub spec fn Line.could_become(self, word: [Letter]) -> Bool {
  word.size == @letters.size
    and every i in 0..word.size { @letters[i] is none or @letters[i] == word[i] }
}

pub spec fn Line.spells(self, word: [Letter]) -> Bool {
  word.size == @letters.size and every i in 0..word.size { @letters[i] == word[i] }
}

// Every letter of the earlier line is still in its place.
pub spec fn Line.keeps(self, earlier: Line) -> Bool {
  @letters.size == earlier.letters.size
    and every i, letter in earlier.letters { letter is none or @letters[i] == letter }
}

pub fn Line.new(length: Size) -> Line {
  claim result.letters.size == length and result.search == result.letters
  claim every letter in result.letters { letter is none }

  blanks: List<Letter?> = List.filled(length, none)
  Line { letters: blanks, search: blanks }
}

// A line as the browser keeps it. It may have been damaged there, so it has no rules of its own.
pub data SavedLine { letters: List<Letter?>, search: List<Letter?> }
SavedLine is Json

pub fn Line.saved(self) -> SavedLine { SavedLine { letters: @letters, search: @search } }

// The letters are the search itself, or else a word from the list that it finds.
pub spec fn Line.is_typed_or_picked(self, listed: [Word]) -> Bool {
  @letters == @search or any word in listed {
    @spells(word) and every i in 0..word.size { @search[i] is none or @search[i] == word[i] }
  }
}

// This is none for a line that nobody could have typed or picked.
pub fn Line.restore(saved: SavedLine, listed: [Word]) -> Line? {
  claim if result is some(line) { line.saved() == saved and line.is_typed_or_picked(listed) }
  claim every line: Line {
    if line.saved() == saved and line.is_typed_or_picked(listed) { result == line }
  }

  if saved.letters == saved.search { return Line { letters: saved.letters, search: saved.search } }
  if saved.letters.size != saved.search.size or saved.letters.has(none) { return none }
  picked = Line { letters: saved.letters, search: saved.search }
  if picked.candidates(listed).has(try picked.word()) { picked } else { none }
}

pub fn Line.write(edit self, position: Size, letter: Letter?) {
  claim @letters == (old @letters).with_item_at(position, letter) and @search == @letters

  @letters[position] = letter
  @search = @letters
}

// Picking the same word again puts it back.
pub fn Line.pick(edit self, word: Word) {
  require word.size == @letters.size
  claim @search == old @search
  claim if old @spells(word) { @letters == @search } else { @spells(word) }

  if @word() == word { @put_back() } else { @letters = word.map(letter => some(letter)) }
}

pub fn Line.put_back(edit self) { @letters = @search }

// This is none until every letter is filled in.
pub fn Line.word(self) -> Word? {
  claim every word: Word { (result == word) == @spells(word) }

  if @letters.has(none) { return none }
  Word.of(@letters.filter_map(letter => letter))
}

// How many letters on the loom differ from the word's.
pub fn Line.misfits(self, word: Word) -> Int {
  require word.size == @letters.size
  claim result >= 0 and (result == 0) == @could_become(word)

  var count = 0
  for i, letter in @letters {
    if letter is not none and letter != word[i] { count += 1 }
  }

  count
}

pub spec fn Line.finds(self, word: Word, listed: [Word]) -> Bool {
  listed.has(word)
    and word.size == @search.size
    and every i in 0..word.size { @search[i] is none or @search[i] == word[i] }
}

pub fn Line.candidates(self, listed: [Word]) -> List<Word> {
  // The search never hides a word that fits it, or shows one that doesn't.
  claim every word: Word { result.has(word) == @finds(word, listed) }

  listed.filter(word => fits(word, @search))
}

fn fits(word: Word, search: [Letter?]) -> Bool {
  if word.size != search.size { return false }
  for i, wanted in search {
    if wanted is not none and wanted != word[i] { return false }
  }

  true
}
