import test_tabs { css }
import ./playing { boxes, listed_down, open_game, pick, tallies, type_word }

with test_tabs

const hide = "Hide ruled-out words"
const none_left = "Every word with those letters is ruled out."

test "typed letters narrow a list, and Clear goes back to the revealed letter" {
  set_time_limit(120s)
  tab = open_game()
  ending_in_r = "BEAR BEER BOAR DEER DOOR DYER FAIR HOUR MOOR PEAR PIER STAR YEAR"
  expect listed_down(tab) == ending_in_r
  expect tallies(tab) == ["276 of 276", "13 of 288"]
  type_word(tab, "Down", "d")
  expect listed_down(tab) == "DEER DOOR DYER"
  tab.press("x")
  expect tab.texts(css("#words-down")) == ["No listed word has those letters."]
  tab.click("Clear down")
  expect listed_down(tab) == ending_in_r
}

test "the keyboard picks a word, and puts it back" {
  set_time_limit(120s)
  tab = open_game()
  tab.focus("BEAR")
  for key in ["up", "down", "down", "up", "enter"] { tab.press(key) }
  expect boxes(tab, "Down") == "BEER"
  expect tab.texts(css(".words [aria-pressed=true]")) == ["BEER"]
  tab.press("enter")
  expect boxes(tab, "Down") == "___R"
  tab.press("end")
  expect tab.is_focused("YEAR")
}

test "a new list starts at its top" {
  set_time_limit(120s)
  tab = open_game()
  top = tab.bounding_box("ABBEY").y
  tab.click("YEAST")
  tab.click("Scarf")
  expect tab.bounding_box("ACACIA").y == top
}

test "the switch hides the ruled-out words that aren't on the loom, and is remembered" {
  set_time_limit(120s)
  tab = open_game()
  expect not tab.is_checked(hide)
  for control in [hide, "BEAR"] { tab.click(control) }
  expect listed_down(tab) == "BEAR BEER DEER DOOR MOOR" and tallies(tab)[1] == "13 of 288, 4 left"
  pick(tab, "DEER")
  expect listed_down(tab) == "BEER DEER DOOR MOOR" and not tab.is_visible(none_left)
  tab.click("Clear down")
  type_word(tab, "Down", "p")
  for _ in 0..2 {
    expect tab.texts(css("#words-down")) == [none_left] and tallies(tab)[1] == "2 of 288, 0 left"
    tab.reload()
  }

  tab.click(hide)
  expect tab.texts(css("#words-down .ruled-out")) == ["PEAR", "PIER"] and tab.is_visible(none_left)
  expect tallies(tab)[1] == "2 of 288, 0 left"
}

test "the switch covers both lists of every swatch, and Start over leaves it alone" {
  set_time_limit(120s)
  tab = open_game()
  tab.click(hide)
  expect tab.is_disabled("Start over")
  for button in ["BEAR", "Start over"] { tab.click(button) }
  expect tab.is_checked(hide) and tab.count(css("#words-down button")) == 13
  tab.visit("/?size=kilt&swatch=7")
  for button in ["TREASURE", "Clear across"] { tab.click(button) }
  expect tab.count(css("#words-across button")) == 13

  // A word that's typed is on the loom too.
  type_word(tab, "Across", "trousers")
  expect tab.texts(css("#words-across .ruled-out")) == ["TROUSERS"] and tab.is_visible(none_left)
}

test "hiding keeps the focus in the list, and the arrows pass over hidden words" {
  set_time_limit(120s)
  tab = open_game()
  tab.click(hide)
  for (word, next) in [("FAIR", "MOOR"), ("YEAR", "MOOR"), ("BEAR", "BEER")] {
    tab.press_in(word, "enter")
    expect tab.is_focused("{word}, ruled out")
    tab.press("enter")
    expect tab.is_focused(next)
    tab.click("Start over")
  }

  tab.press_in("BOAR", "enter")
  for key in ["down", "down", "enter"] { tab.press(key) }
  expect tab.is_focused("DOOR") and listed_down(tab) == "BEER DEER DOOR MOOR"
  tab.press_in("Clear down", "tab")
  expect tab.is_focused("DOOR")

  tab.click("Start over")
  type_word(tab, "Down", "p")
  tab.press_in("PIER", "enter")
  tab.press("enter")
  expect tab.is_focused(css("#words-down")) and listed_down(tab) == ""
}

test "the focus stays in the list when another tab's switch hides its word" {
  set_time_limit(120s)
  (tab, other) = (open_game(), open_game())
  tab.press_in("BEAR", "enter")
  tab.press("end")
  other.click(hide)
  expect tab.is_focused(css("#words-down")) and listed_down(tab) == "BEAR BEER DEER DOOR MOOR"
}

test "the longest tally fits on its line, and the switch and the rules fit a phone" {
  set_time_limit(120s)
  tab = open_game("/?size=kilt&swatch=7")
  for width in [320, 710, 1130] {
    tab.resize(width, 700)
    top = tab.bounding_box(css("#words-across")).y - tab.bounding_box(css(".lists")).y
    for letter in 1..=8 { tab.press_in("Across letter {letter}", "delete") }
    pick(tab, "TREASURE")
    expect tallies(tab)[0].size == "303 of 303, 000 left".size
    expect tab.bounding_box(css("#words-across")).y - tab.bounding_box(css(".lists")).y == top
    for part in ["html", ".lists"] { expect not tab.overflows_horizontally(css(part)) }
    tab.click("How to play")
    expect not tab.overflows_horizontally(css("dialog"))
    for button in ["Got it", "Start over"] { tab.click(button) }
  }
}

test "on a phone, the word with the focus stays in sight when those above it are hidden" {
  set_time_limit(120s)
  tab = open_game()
  tab.resize(320, 640)
  tab.click(hide)
  tab.press_in("Down letter 4", "delete")
  tab.press_in("MOSS", "enter")
  (word, list) = (tab.bounding_box("MOSS, ruled out"), tab.bounding_box(css("#words-down")))
  expect tab.is_focused("MOSS, ruled out")
  expect list.y <= word.y and word.y + word.height <= list.y + list.height
}
