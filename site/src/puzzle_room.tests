import test_tabs { BrowserTab, css }
import ./playing {
  both_words, boxes, chest_of, listed_down, open_game, stars, tallies, type_word, verdict, weave,
}

with test_tabs

test "picking a pair that fits wins, and hangs up its cloth" {
  set_time_limit(120s)
  tab = open_game()
  expect tab.texts(css(".revealed-letter"))
    == ["2 listed pairs make this pattern. ★ Down letter 4 is R in 1 of them."]
  tab.click("BEER")
  expect tab.is_disabled("Weave it")
  tab.click("BRIDE")
  expect verdict(tab) == "Every square fits. Weave it!"
  tab.click("Weave it")
  expect verdict(tab) == "A perfect match! BRIDE × BEER weaves this swatch."
  expect tab.name_of(css(".hanging")) == "The tartan of BRIDE × BEER"
  expect tab.is_visible("Solved! This swatch is also woven by PLUME × PEEL.")
}

test "a listed pair wins even without the revealed letter" {
  set_time_limit(120s)
  tab = open_game()
  type_word(tab, "Across", "plume")
  type_word(tab, "Down", "peel")
  tab.press("enter")
  expect verdict(tab) == "A perfect match! PLUME × PEEL weaves this swatch."
}

test "the largest swatch is described, advised on and judged to its last stripe" {
  set_time_limit(120s)
  tab = open_game("/?size=kilt&swatch=50")

  // CORRIDOR and OUTPOST share only their O's.
  expect tab.name_of(css("#swatch"))
    == "The swatch’s solid squares. Row 1: column 2, column 7. Row 2: none. Row 3: none. "
      + "Row 4: none. Row 5: column 2, column 7. Row 6: none. Row 7: none."
  type_word(tab, "Across", "corridar")
  expect verdict(tab) == "The solid squares say that across letters 2 and 7 must be the same."
  type_word(tab, "Across", "corridoo")
  expect verdict(tab) == "The solid squares say that across letters 2 and 8 must differ."
  type_word(tab, "Across", "corridor")
  type_word(tab, "Down", "outposr")
  tab.click("Weave it")
  expect verdict(tab) == "A fine cloth, but not this one. 3 squares should be speckled."
  tab.click("Hint")
  tab.click("Weave it")
  expect verdict(tab) == "A perfect match! CORRIDOR × OUTPOST weaves this swatch."
  tab.click("Share this swatch")
  expect (tab.copied() else "").ends_with("/?size=kilt&swatch=50")
  expect tab.is_visible("Chest (2)")
  expect chest_of(tab) == ["CORRIDOR × OUTPOST ★ Solved Kilt No. 50", "CORRIDOR × OUTPOSR"]
}

test "a wrong pair is woven too, and its verdict goes when a word changes" {
  set_time_limit(120s)
  tab = open_game()
  weave(tab, "BRIDE", "DOOR")
  expect verdict(tab)
    == "A fine cloth, but not this one. 3 squares should be solid, and 1 square should be speckled."
  tab.click("MOOR")
  expect verdict(tab) == "3 squares should be solid."
  tab.click("BEAR")
  expect verdict(tab) == "The solid squares say that down letters 2 and 3 must be the same."
  expect tab.name_of(css(".hanging")) == "The tartan of BRIDE × DOOR"
}

test "words that aren't listed are woven, but don't win" {
  set_time_limit(120s)
  tab = open_game()
  type_word(tab, "Across", "pride")
  type_word(tab, "Down", "peer")
  tab.click("Weave it")
  expect verdict(tab) == "The pattern fits, but PRIDE and PEER aren’t in the lists."
  type_word(tab, "Across", "brine")
  type_word(tab, "Down", "b")
  tab.click("Weave it")
  expect verdict(tab) == "The pattern fits, but BRINE isn’t in the lists."
  expect tab.name_of(css(".hanging")) == "The tartan of BRINE × BEER"
  expect tab.is_visible("Only listed words win, but it’s yours to keep.")
  expect tab.texts(css(".score")) == ["0 of 50 solved"]
}

test "one word's letters show faintly in the other, and Carry over searches for them" {
  set_time_limit(120s)
  tab = open_game()
  expect verdict(tab) == "Try a word from the Down list, or type in the boxes to search."
  tab.click("BEER")
  expect verdict(tab) == "If it’s BEER, which word across meets it at just the solid squares?"
  faint = List.filled_by(5, i => tab.attribute("Across letter {i + 1}", "placeholder") else "_")
  expect faint.join("") == "BR__E" and boxes(tab, "Across") == "_____"
  tab.click("Carry over to the word across")
  expect tab.texts(css("#words-across button")) == ["BRIDE"]
  expect tab.is_disabled("Carry over to the word across")
}

test "Carry over leaves a star alone, from a word that's in no answer" {
  set_time_limit(120s)
  tab = open_game()
  type_word(tab, "Across", "plane")
  tab.click("Carry over to the word down")
  expect boxes(tab, "Down") == "PEER"
}

test "a hint puts back a wrong word and outlasts Clear, and hints stop at an answer" {
  set_time_limit(120s)
  tab = open_game()
  tab.click("ACORN")
  tab.click("Hint")
  expect boxes(tab, "Across") == "B____"
  tab.click("Clear across")
  expect boxes(tab, "Across") == "B____" and tab.count(css(".starred")) == 2
  for _ in 0..7 { tab.click("Hint") }
  expect both_words(tab) == "BRIDE BEER" and tab.is_disabled("Hint")
}

test "a hint finishes the answer that the player is spelling, where two have the revealed letter" {
  set_time_limit(120s)

  // KITTEN × GIANT wins too, and comes first in the lists.
  tab = open_game("/?size=scarf&swatch=4")
  tab.click("MITTEN")
  type_word(tab, "Down", "gian")
  tab.click("Hint")
  expect both_words(tab) == "MITTEN GIANT"
  expect tab.count(css(".starred")) == 2
}

test "a hint finishes an answer that lacks the revealed letter, and Clear still goes back to that" {
  set_time_limit(120s)
  tab = open_game()
  type_word(tab, "Across", "plume")
  type_word(tab, "Down", "pee")
  tab.press("delete")
  tab.click("Hint")
  expect both_words(tab) == "PLUME PEEL"
  tab.click("Clear down")
  expect boxes(tab, "Down") == "___R"
}

test "hints keep a winning word, and take off a star that its partner lacks until Clear" {
  set_time_limit(120s)
  tab = open_game()
  for button in ["PLUME", "Hint"] { tab.click(button) }
  expect both_words(tab) == "PLUME P___" and stars(tab) == "" and tallies(tab)[1] == "15 of 288"
  for button in ["Hint", "Hint", "Hint", "Weave it"] { tab.click(button) }
  expect verdict(tab) == "A perfect match! PLUME × PEEL weaves this swatch."
  tab.click("Clear down")
  expect both_words(tab) == "PLUME ___R" and stars(tab) == "R"
  for button in ["Start over", "DOOR", "PLUME", "Hint"] { tab.click(button) }
  expect both_words(tab) == "PLUME P___"
}

test "a hint puts back a word that's picked over a star in its way, and Clear brings the star back" {
  set_time_limit(120s)
  tab = open_game()
  for button in ["PLUME", "PEAR", "Hint"] { tab.click(button) }
  expect both_words(tab) == "PLUME __E_" and stars(tab) == ""
  expect tallies(tab)[1] == "29 of 288, 17 left"
  tab.click("Clear down")
  expect both_words(tab) == "PLUME ___R" and stars(tab) == "R"
  expect tallies(tab)[1] == "13 of 288, 4 left"
}

test "of two words from different answers, a hint keeps the one whose answer has the stars" {
  set_time_limit(120s)
  tab = open_game()
  for button in ["PLUME", "BEER", "Hint"] { tab.click(button) }
  expect both_words(tab) == "B____ BEER" and tallies(tab)[0] == "27 of 276"
  expect stars(tab) == "BR" and tab.count(css(".side-across .starred")) == 1
}

test "Carry over from a word with several partners finds them all, and a win names the others" {
  set_time_limit(120s)
  tab = open_game()
  tab.type("Swatch", "No. 4")
  type_word(tab, "Across", "label")
  tab.click("Carry over to the word down")
  expect both_words(tab) == "LABEL _EAL" and listed_down(tab) == "MEAL SEAL TEAL"
  for button in ["SEAL", "Weave it"] { tab.click(button) }
  expect verdict(tab) == "A perfect match! LABEL × SEAL weaves this swatch."
  expect tab.texts(css(".caption"))
    == ["Solved! This swatch is also woven by LABEL × MEAL, LABEL × TEAL, TREAT × CART."]
}

test "Carry over from a winning word takes off the stars that its partner lacks" {
  set_time_limit(120s)
  tab = open_game()
  for button in ["PLUME", "Carry over to the word down"] { tab.click(button) }
  expect both_words(tab) == "PLUME PEEL" and tallies(tab)[1] == "1 of 288"
  for button in ["Start over", "Hint"] { tab.click(button) }
  type_word(tab, "Down", "peel")
  tab.click("Carry over to the word across")
  expect boxes(tab, "Across") == "PL__E" and tallies(tab)[0] == "1 of 276"
  tab.type("Swatch", "No. 4")
  expect boxes(tab, "Across") == "__E__"
  for button in ["MEAL", "Carry over to the word across"] { tab.click(button) }
  expect boxes(tab, "Across") == "LA_EL" and tallies(tab)[0] == "1 of 276"

  // The star is in the way even once there's no letter left to carry.
  expect tab.is_disabled("Carry over to the word across")
  tab.press_in("Across letter 3", "e")
  tab.click("Carry over to the word across")
  expect boxes(tab, "Across") == "LA_EL"
}

test "Carry over leaves a star that the partner has, and a hint replaces a word that can't win" {
  set_time_limit(120s)
  tab = open_game()
  for button in ["BRIDE", "Carry over to the word down"] { tab.click(button) }
  expect both_words(tab) == "BRIDE BEER" and stars(tab) == "R"
  for button in ["Start over", "ACORN", "Hint"] { tab.click(button) }
  expect both_words(tab) == "B____ ___R" and stars(tab) == "BR"
}

test "on a phone, weaving shows the cloth, and Next swatch goes back up to the loom" {
  set_time_limit(120s)
  tab = open_game()
  tab.resize(360, 740)
  weave(tab, "BRIDE", "BEER")
  cloth = tab.bounding_box(css(".hanging"))
  expect cloth.y >= 0.0 and cloth.y + cloth.height <= 740.0
  tab.click("Next swatch")
  expect 0.0 <= tab.bounding_box(css("#swatch")).y <= 400.0
}
