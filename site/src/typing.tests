// A page test can only type a key at a time, so these make up the browser's events.
import ./letters { Letter }
import ./words { capitals }

test "a word that's swiped or dictated over a selected letter keeps all of its own" {
  word = each("SHAWL", "CHESS")
  expect entered("S", word, TextEvent { text: word }) == word
}

type Place = ahead | behind | over

test "whatever is entered comes through whole, wherever the caret was" (
  old_letter: Letter?,
  middle: List<Letter>,
  starts_alike: Bool,
  ends_alike: Bool,
  place: Place,
) {
  before = old_letter?.capital() else ""
  text = before.repeat(Int(starts_alike)) + capitals(middle) + before.repeat(Int(ends_alike))
  if text.is_empty() { return }
  now = match place {
    :ahead => text + before
    :behind => before + text
    :over => text
  }

  expect entered(before, now, TextEvent { text }) == text

  // Two letters that are being composed may include the old one, as in the next test.
  if text.size != 2 {
    expect entered(before, now, TextEvent { text, is_composing: true }) == text
  }
}

test "a keyboard that takes up the old letter as it composes still enters just its key" {
  now = each("Sh", "hS")
  expect entered("S", now, TextEvent { text: now, is_composing: true }) == "h"
}
