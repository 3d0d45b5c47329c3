// A page test can only type a key at a time, so these make up the browser's events.

test "a word that's swiped or dictated over a selected letter keeps all of its own" {
  word = each("SHAWL", "CHESS")
  expect entered("S", word, TextEvent { text: word }) == word
}
