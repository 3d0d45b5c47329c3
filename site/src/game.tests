import test_tabs { BrowserTab, css }
import ./playing { boxes, open_game, type_word }

with test_tabs

fn both_words(tab: BrowserTab) -> Text { "{boxes(tab, "Across")} {boxes(tab, "Down")}" }

test "an unfinished swatch comes back with its hints, its picked word and its search" {
  set_time_limit(120s)
  tab = open_game()
  for button in ["Hint", "Hint", "BEAR", "Skip"] { tab.click(button) }
  type_word(tab, "Across", "z")
  tab.reload()
  tab.type("Swatch", "No. 1")
  expect both_words(tab) == "B____ BEAR" and tab.count(css(".revealed")) == 3
  expect tab.texts(css(".tally")) == ["27 of 276", "3 of 288"]
  tab.click("BEAR")
  expect both_words(tab) == "B____ B__R"
  tab.type("Swatch", "No. 2")
  expect both_words(tab) == "Z___R ____"
  tab.click("Chest")
  expect tab.has_text(css(".empty"), "Nothing here yet.")
}
