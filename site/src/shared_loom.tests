// Tabs that are on the same swatch share its loom.
import test_tabs { css, wait }
import ./playing { both_words, open_game, stars, tallies, type_word, verdict, weave }

with test_tabs

test "two tabs show each other's moves and build on them, but each chooses its own swatch" {
  set_time_limit(120s)
  (one, other) = (open_game(), open_game())
  for button in ["BEAR", "Hint"] { one.click(button) }
  expect both_words(other) == "B____ BEAR"
  other.press_in("Across letter 2", "R")
  for _ in 0..2 {
    for tab in [one, other] {
      expect both_words(tab) == "BR___ BEAR" and stars(tab) == "BR"
      expect tallies(tab) == ["9 of 276", "13 of 288, 4 left"]
      tab.reload()
    }
  }

  one.click("Start over")
  expect both_words(other) == "_____ ___R" and tallies(other)[1] == "13 of 288"
  type_word(other, "Across", "BRIDE")
  for tab in [one, other] {
    expect both_words(tab) == "BRIDE ___R" and tab.count(css(".ruled-out")) == 0
  }

  other.type("Swatch", "No. 14")
  expect one.value("Swatch") == "1" and both_words(one) == "BRIDE ___R"
}

test "each tab keeps its own verdict, which shows while its words are on the loom" {
  set_time_limit(120s)
  (one, other) = (open_game(), open_game())
  weave(one, "BRIDE", "BEER")
  expect verdict(other) == "Every square fits. Weave it!"
  expect other.name_of(css(".hanging")) == "The tartan of OTTER × TROUT"
  other.click("Start over")
  expect verdict(one) == "Try a word from the Down list, or type in the boxes to search."
  expect one.name_of(css(".hanging")) == "The tartan of BRIDE × BEER"
  for word in ["BRIDE", "BEER"] { other.click(word) }
  expect verdict(one) == "A perfect match! BRIDE × BEER weaves this swatch."
}

test "moves that can't be saved stay on the loom, whatever another tab does elsewhere" {
  set_time_limit(120s)
  (one, other) = (open_game(), open_game("/?size=ribbon&swatch=2"))
  one.click("BEAR")
  one.set_storage_full(true)
  for button in ["Hint", "Skip"] { one.click(button) }
  one.type("Swatch", "No. 1")
  wait(5s)
  expect both_words(one) == "B____ BEAR" and tallies(one)[1] == "13 of 288, 4 left"
  one.set_storage_full(false)
  other.click("WATER")
  expect both_words(one) == "B____ BEAR" and tallies(one)[1] == "13 of 288, 4 left"
}
