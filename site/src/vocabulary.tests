import ./words { spell }

test "every word is read just as it's written" {
  expect listed.map(word => spell(word)).join(" ") == source.words().list().join(" ")
}

test "the words are in order of length and then of spelling, and none is listed twice" {
  expect listed.size > 1000
  for i in 1..listed.size {
    expect (listed[i - 1].size, spell(listed[i - 1])) < (listed[i].size, spell(listed[i]))
  }
}
