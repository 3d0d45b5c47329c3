import test_tabs { css }
import ./playing { boxes, open_game, type_word }

with test_tabs

test "typed letters narrow a list, and Clear goes back to the revealed one" {
  set_time_limit(120s)
  tab = open_game()
  ending_in_r = "BEAR BEER BOAR DEER DOOR DYER FAIR HOUR MOOR PEAR PIER STAR YEAR"
  expect tab.texts(css("#words-down button")).join(" ") == ending_in_r
  expect tab.texts(css(".tally")) == ["276 of 276", "13 of 288"]
  type_word(tab, "Down", "d")
  expect tab.texts(css("#words-down button")) == ["DEER", "DOOR", "DYER"]
  tab.press("x")
  expect tab.texts(css("#words-down")) == ["No listed word has those letters."]
  tab.click("Clear down")
  expect tab.texts(css("#words-down button")).join(" ") == ending_in_r
}

test "the keyboard picks a word, and puts it back" {
  set_time_limit(120s)
  tab = open_game()
  tab.focus("BEAR")
  for key in ["up", "down", "down", "up", "enter"] { tab.press(key) }
  expect boxes(tab, "Down") == "BEER"
  expect tab.texts(css(".words [aria-pressed=true]")) == ["BEER"]
  tab.press("enter")
  expect boxes(tab, "Down") == "___R"
  tab.press("end")
  expect tab.is_focused("YEAR")
}

test "a new list starts at its top" {
  set_time_limit(120s)
  tab = open_game()
  top = tab.bounding_box("ABBEY").y
  tab.click("YEAST")
  tab.click("Scarf")
  expect tab.bounding_box("ACACIA").y == top
}
