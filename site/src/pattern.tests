import ./samples { pair, sketch, word }

expect sketch(Pattern.of(pair("spool", "loom"))) == ["....#", "..##.", "..##.", "....."]
expect sketch(Pattern.of(pair("a", "b"))) == ["."]
expect Pattern.of(pair("eye", "we")).description() == "Row 1: none. Row 2: column 1, column 3."

fn few_words() -> List<Word> {
  ["spool", "stool", "sheep", "loom", "loop", "peel", "wool"].map(text => word(text))
}

test "the answers are all the listed pairs that fit, whatever their letters" {
  expect Pattern.of(pair("spool", "loom")).answers(few_words()).map(found => found.title())
    == ["SPOOL × LOOM", "STOOL × LOOM", "STOOL × LOOP", "SHEEP × PEEL"]
}

test "an attempt is judged by its pattern and the list alone" {
  target = Pattern.of(pair("spool", "loom"))
  expect target.judge(pair("spool", "loom"), few_words()) == :wins
  expect target.judge(pair("sheep", "peel"), few_words()) == :wins
  expect target.judge(pair("spool", "look"), few_words()) == :unlisted
  expect target.judge(pair("drool", "loom"), few_words()) == :unlisted

  // These have a solid square too many, one too few, and the wrong shape.
  expect target.judge(pair("spool", "loop"), few_words()) == :different
  expect target.judge(pair("spool", "wool"), few_words()) == :different
  expect target.judge(pair("loom", "spool"), few_words()) == :different
}
