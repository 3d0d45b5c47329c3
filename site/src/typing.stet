// Works out what was just typed in a one-letter box, which may still hold its old letter.

// The box held `before`, and after the input `event` it holds `now`.
pub fn entered(before: Str, now: Str, event: TextEvent) -> Text {
  _ = event
  if now.char_count() == 1 { return now }

  // A key that's typed into a full box lands on one side or the other of the letter that was there.
  now.strip_prefix(before) else now.strip_suffix(before) else now
}
