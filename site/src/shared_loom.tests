// Tabs that are on the same swatch share its loom.
import test_tabs { css }
import ./playing { both_words, open_game, stars, tallies, type_word }

with test_tabs

test "two tabs show each other's moves and build on them, but each chooses its own swatch" {
  set_time_limit(120s)
  (one, other) = (open_game(), open_game())
  for button in ["BEAR", "Hint"] { one.click(button) }
  expect both_words(other) == "B____ BEAR"
  other.press_in("Across letter 2", "R")
  for _ in 0..2 {
    for tab in [one, other] {
      expect both_words(tab) == "BR___ BEAR" and stars(tab) == "BR"
      expect tallies(tab) == ["9 of 276", "13 of 288, 4 left"]
      tab.reload()
    }
  }

  one.click("Start over")
  expect both_words(other) == "_____ ___R" and tallies(other)[1] == "13 of 288"
  type_word(other, "Across", "BRIDE")
  for tab in [one, other] {
    expect both_words(tab) == "BRIDE ___R" and tab.count(css(".ruled-out")) == 0
  }

  other.type("Swatch", "No. 14")
  expect one.value("Swatch") == "1" and both_words(one) == "BRIDE ___R"
}
