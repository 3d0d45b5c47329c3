import test_tabs { BrowserTab, css }
import ./playing {
  both_words, chest_of, listed_down, open_game, pick, struck, tallies, type_word, verdict, weave,
  weave_freely,
}

with test_tabs

const to_across = "Carry over to the word across"
const to_down = "Carry over to the word down"

const door_is_a_dead_end =
  "DOOR is a dead end: no listed word across meets it at just the solid squares."

test "picking a word that clashes rules out all that break that sentence, shown or not" {
  set_time_limit(120s)
  tab = open_game()
  pick(tab, "BEAR")
  expect verdict(tab) == "The solid squares say that down letters 2 and 3 must be the same."
  expect listed_down(tab) == "BEAR BEER BOAR DEER DOOR DYER FAIR HOUR MOOR PEAR PIER STAR YEAR"
  expect struck(tab) == "BEAR BOAR DYER FAIR HOUR PEAR PIER STAR YEAR"
  expect tab.name_of(css("#words-down button:nth-child(1)")) == "BEAR, ruled out"
  expect tab.name_of(css("#words-down button:nth-child(2)")) == "BEER"
  expect tallies(tab) == ["276 of 276", "13 of 288, 4 left"]
  pick(tab, "BEAR")
  expect both_words(tab) == "_____ ___R" and tallies(tab) == ["276 of 276", "13 of 288, 4 left"]
  tab.press_in("Down letter 4", "delete")
  expect tallies(tab) == ["276 of 276", "288 of 288, 41 left"]

  // This search finds no word that's ruled out.
  type_word(tab, "Down", "doo")
  expect tallies(tab) == ["276 of 276", "1 of 288"]
}

test "only a word's first clash counts, and another word's adds to it" {
  set_time_limit(120s)
  tab = open_game("/?size=kilt&swatch=7")
  pick(tab, "TREASURE")
  expect verdict(tab) == "The solid squares say that across letters 2 and 7 must differ."
  expect tallies(tab)[0] == "17 of 303, 13 left"
  expect struck(tab) == "CROCKERY GREENERY TREASURE TROUSERS"
  pick(tab, "BRACELET")
  expect tallies(tab)[0] == "17 of 303, 12 left"
}

test "typing and hints rule nothing out, but pressing a typed word picks it" {
  set_time_limit(120s)
  tab = open_game()
  type_word(tab, "Across", "abbey")
  type_word(tab, "Down", "bear")
  expect tallies(tab) == ["1 of 276", "1 of 288"]
  for button in ["Hint", "Clear across"] { tab.click(button) }
  expect tallies(tab) == ["27 of 276", "1 of 288"]
  pick(tab, "BEAR")
  tab.click("Clear down")
  expect tallies(tab) == ["27 of 276", "13 of 288, 4 left"]
}

// This is the example in README.md, step by step.
test "Carry over from a dead end rules out that one word, and a win leaves it so" {
  set_time_limit(120s)
  tab = open_game()
  pick(tab, "BEAR")
  expect verdict(tab) == "The solid squares say that down letters 2 and 3 must be the same."
  expect tab.texts(css("#words-down button:not(.ruled-out)")) == ["BEER", "DEER", "DOOR", "MOOR"]
  pick(tab, "DOOR")
  expect struck(tab) == "BEAR BOAR DYER FAIR HOUR PEAR PIER STAR YEAR"
  tab.click(to_across)
  expect both_words(tab) == "_____ DOOR" and tab.is_disabled(to_across)
  expect tallies(tab) == ["276 of 276", "13 of 288, 3 left"]
  expect verdict(tab) == door_is_a_dead_end
  pick(tab, "BEER")
  tab.click(to_across)
  expect both_words(tab) == "BR__E BEER" and tab.texts(css("#words-across button")) == ["BRIDE"]
  for button in ["BRIDE", "Weave it"] { tab.click(button) }
  expect verdict(tab) == "A perfect match! BRIDE × BEER weaves this swatch."
  expect tallies(tab) == ["1 of 276", "13 of 288, 3 left"]
}

test "a word isn't a dead end if its only partner lacks the revealed letter" {
  set_time_limit(120s)
  tab = open_game()
  for button in ["PLUME", to_down] { tab.click(button) }
  expect both_words(tab) == "PLUME PEEL" and tallies(tab) == ["276 of 276", "1 of 288"]
  tab.click("Weave it")
  expect verdict(tab) == "A perfect match! PLUME × PEEL weaves this swatch." and struck(tab) == ""
}

test "a word is a dead end though another has its carried letters, and can still be woven" {
  set_time_limit(120s)
  tab = open_game("/?size=ribbon&swatch=14")
  for button in ["BOOK", to_across] { tab.click(button) }
  expect both_words(tab) == "_____ BOOK" and tallies(tab) == ["276 of 276", "23 of 288, 22 left"]
  pick(tab, "BROOK")
  expect verdict(tab) == "The solid squares say that across letters 3 and 4 must differ."
  expect tallies(tab)[0] == "276 of 276, 245 left"
  tab.click("Weave it")
  expect verdict(tab) == "A fine cloth, but not this one. 2 squares should be speckled."
  expect chest_of(tab) == ["BROOK × BOOK"]
}

test "a typed word is a dead end if it's listed, even with no letters to carry" {
  set_time_limit(120s)
  tab = open_game()
  type_word(tab, "Down", "poor")
  tab.click(to_across)
  expect both_words(tab) == "PR__O POOR" and tallies(tab) == ["0 of 276", "0 of 288"]
  type_word(tab, "Across", "drxxo")
  type_word(tab, "Down", "door")
  tab.click(to_across)
  expect both_words(tab) == "DRXXO DOOR" and tallies(tab) == ["0 of 276", "1 of 288, 0 left"]

  // Its clash rules out nothing else, since it wasn't picked.
  type_word(tab, "Down", "bear")
  for button in [to_across, "Clear down"] { tab.click(button) }
  expect struck(tab) == "BEAR DOOR"
}

test "the advice gives a clash before a dead end, and a dead end across before one down" {
  set_time_limit(120s)
  tab = open_game()
  for button in ["DOOR", to_across, "ACORN"] { tab.click(button) }
  expect verdict(tab) == door_is_a_dead_end
  tab.click(to_down)
  expect verdict(tab)
    == "ACORN is a dead end: no listed word down meets it at just the solid squares."
  pick(tab, "BEAR")
  expect verdict(tab) == "The solid squares say that down letters 2 and 3 must be the same."
}

const wrong = "A fine cloth, but not this one."

test "a wrong weaving rules out both its words, which stay picked, and its cloth is kept" {
  set_time_limit(120s)
  tab = open_game()
  for word in ["ACORN", "DOOR"] { pick(tab, word) }
  expect struck(tab) == ""
  tab.click("Weave it")
  expect verdict(tab) == "{wrong} 4 squares should be solid, and 3 squares should be speckled."
  expect struck(tab) == "ACORN DOOR"
  expect tab.texts(css(".words [aria-pressed=true]")) == ["ACORN", "DOOR"]
  expect tallies(tab) == ["276 of 276, 275 left", "13 of 288, 12 left"]
  expect tab.is_disabled(to_across) and tab.is_disabled(to_down)
  expect tab.name_of(css(".hanging")) == "The tartan of ACORN × DOOR"
  expect chest_of(tab) == ["ACORN × DOOR"]
  tab.reload()
  expect tallies(tab) == ["276 of 276, 275 left", "13 of 288, 12 left"]
  expect verdict(tab)
    == "ACORN is a dead end: no listed word down meets it at just the solid squares."
}

test "typed words that are woven by Enter go too, and their clashes take no others" {
  set_time_limit(120s)
  tab = open_game()
  type_word(tab, "Across", "abbey")
  type_word(tab, "Down", "bear")
  tab.press("enter")
  expect verdict(tab) == "{wrong} 4 squares should be solid, and 4 squares should be speckled."
  expect tallies(tab) == ["1 of 276, 0 left", "1 of 288, 0 left"]
  for button in ["Clear across", "Clear down"] { tab.click(button) }
  expect tallies(tab) == ["276 of 276, 275 left", "13 of 288, 12 left"]
  expect struck(tab) == "ABBEY BEAR"
}

test "a woven word that isn't listed is passed over, and its partner isn't" {
  set_time_limit(120s)
  tab = open_game()
  type_word(tab, "Across", "zzzzz")
  for button in ["MOOR", "Weave it"] { tab.click(button) }
  expect verdict(tab) == "{wrong} 4 squares should be solid."
  for _ in 0..2 {
    expect both_words(tab) == "ZZZZZ MOOR" and struck(tab) == "MOOR"
    expect tallies(tab) == ["0 of 276", "13 of 288, 12 left"]
    tab.reload()
  }
}

test "a wrong weaving spares a word of any answer, which can then win" {
  set_time_limit(120s)
  tab = open_game()
  weave(tab, "BRIDE", "DOOR")
  expect struck(tab) == "DOOR" and tab.is_enabled(to_down)
  weave(tab, "ACORN", "BEER")
  expect struck(tab) == "ACORN DOOR"

  // Each of these words is from a different answer.
  for button in ["PLUME", "Weave it"] { tab.click(button) }
  expect verdict(tab).starts_with(wrong)
  tab.reload()
  expect both_words(tab) == "PLUME BEER" and struck(tab) == "ACORN DOOR"
  for button in ["BRIDE", "Weave it"] { tab.click(button) }
  expect verdict(tab) == "A perfect match! BRIDE × BEER weaves this swatch."
  expect struck(tab) == "ACORN DOOR"
}

test "a pair that fits rules nothing out, and nor does the free loom or a cloth in the chest" {
  set_time_limit(120s)
  tab = open_game()
  type_word(tab, "Across", "drxyo")
  for button in ["DOOR", "Weave it"] { tab.click(button) }
  expect verdict(tab) == "The pattern fits, but DRXYO isn’t in the lists."
  expect tallies(tab)[1] == "13 of 288"
  weave_freely(tab, "acorn", "door")
  for button in ["Puzzle", "Clear across", "ACORN"] { tab.click(button) }
  expect struck(tab) == ""

  // The pair is now on both looms, and in the chest.
  weave_freely(tab, "acorn", "door")
  tab.reload()
  expect both_words(tab) == "ACORN DOOR" and struck(tab) == ""
  tab.click("Weave it")
  expect struck(tab) == "ACORN DOOR"
}

test "a woven word is hidden once it leaves the loom, and weaving it again changes nothing" {
  set_time_limit(120s)
  tab = open_game("/?size=ribbon&swatch=14")
  tab.click("Hide ruled-out words")
  weave(tab, "ACORN", "BOOK")
  expect tallies(tab)[1] == "23 of 288, 22 left" and listed_down(tab).contains("BOOK")
  pick(tab, "HOOK")
  expect not listed_down(tab).contains("BOOK")
  for _ in 0..2 {
    tab.click("Weave it")
    expect tallies(tab) == ["276 of 276, 275 left", "23 of 288, 21 left"]
  }

  expect chest_of(tab) == ["ACORN × HOOK", "ACORN × BOOK"]
}

test "woven words are ruled out on just their swatch, until Start over, which leaves the cloth" {
  set_time_limit(120s)
  tab = open_game()
  weave(tab, "ACORN", "DOOR")
  tab.type("Swatch", "No. 14")
  expect tallies(tab)[0] == "276 of 276"
  tab.type("Swatch", "No. 1")
  expect tallies(tab)[0] == "276 of 276, 275 left"
  tab.click("Start over")
  tab.reload()
  expect tallies(tab) == ["276 of 276", "13 of 288"] and chest_of(tab) == ["ACORN × DOOR"]
}

test "a wrong weaving is judged, kept and struck through when nothing can be saved" {
  set_time_limit(120s)
  tab = open_game()
  tab.set_storage_full(true)
  weave(tab, "ACORN", "DOOR")
  expect verdict(tab).starts_with(wrong) and struck(tab) == "ACORN DOOR"
  expect chest_of(tab) == ["ACORN × DOOR"]
}

test "ruled-out words come back with their own swatch, until Start over" {
  set_time_limit(120s)
  tab = open_game()
  for button in ["BEAR", "Clear down", "Skip"] { tab.click(button) }
  expect struck(tab) == "" and tallies(tab)[1] == "288 of 288"
  tab.reload()
  tab.type("Swatch", "No. 1")
  expect both_words(tab) == "_____ ___R" and tallies(tab)[1] == "13 of 288, 4 left"
  expect tab.is_enabled("Start over")
  tab.click("Share this swatch")
  expect (tab.copied() else "").ends_with("/?size=ribbon&swatch=1")
  tab.click("Start over")
  tab.reload()
  expect tallies(tab)[1] == "13 of 288" and tab.is_disabled("Start over")
}

// The page wrote this, before words could be ruled out, after two hints and a pick of BEAR.
const old_save: Text = `{"clues":[{"stripe":{"side":"down","position":3},"letter":"r"},`
  + `{"stripe":{"side":"across","position":0},"letter":"b"},`
  + `{"stripe":{"side":"down","position":0},"letter":"b"}],`
  + `"across":{"letters":["b",null,null,null,null],"search":["b",null,null,null,null]},`
  + `"down":{"letters":["b","e","a","r"],"search":["b",null,null,"r"]}}`

test "an old save opens as it was left, and putting its word back rules nothing out" {
  set_time_limit(120s)
  tab = open_game()
  tab.store_file("rounds/ribbon-1", old_save.bytes)
  tab.reload()
  expect both_words(tab) == "B____ BEAR" and tab.count(css(".starred")) == 3
  expect tallies(tab) == ["27 of 276", "3 of 288"] and struck(tab) == ""
  pick(tab, "BEAR")
  expect both_words(tab) == "B____ B__R" and struck(tab) == ""
}

test "a save opens fresh if it rules out a word of any answer, or one that isn't in its list" {
  set_time_limit(120s)
  tab = open_game()
  for word in ["ABBEY", "BEAR"] { pick(tab, word) }
  whole = tab.stored_file("rounds/ribbon-1")?.text() else panic("it wasn't saved")
  (across, down) = (`["a","p","p","l","e"]`, `["b","o","a","r"]`)
  for (part, altered) in [
    (down, `["p","e","e","l"]`),
    (down, `["b","e","e","r"]`),
    (across, `["p","l","u","m","e"]`),
    (across, `["p","e","e","l"]`),
    (down, `["b","x","a","r"]`),
    (down, "[]"),
  ] {
    expect whole.contains(part)
    tab.store_file("rounds/ribbon-1", whole.replace(part, altered).bytes)
    tab.reload()
    expect both_words(tab) == "_____ ___R" and tallies(tab) == ["276 of 276", "13 of 288"]
    expect tab.is_disabled("Start over")
  }
}
