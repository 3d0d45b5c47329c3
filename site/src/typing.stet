// Works out what was just typed in a one-letter box, which may still hold its old letter.

// The box held `before`, and after the input `event` it holds `now`.
pub fn entered(before: Str, now: Str, event: TextEvent) -> Text {
  // A swiped or dictated word comes all at once. But a keyboard that's composing may report the old
  // letter along with one key.
  longest_key = if event.is_composing { 2 } else { 1 }
  if event.text.char_count() > longest_key { return event.text }
  if now.char_count() == 1 { return now }

  // A key that's typed into a full box lands on one side or the other of the letter that was there.
  now.strip_prefix(before) else now.strip_suffix(before) else now
}
