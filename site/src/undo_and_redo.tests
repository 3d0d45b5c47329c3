// The browser's own undo and redo, by their keys. test/undo_by_menu.py gives them with no key.
import random
import test_tabs
import ./playing { boxes, open_game, tallies, type_word }
import ./visits { drawn_visits, go, look_of_loom, play }
import ./words { Side }

with test_tabs

test "undo and redo change no letter or search, on any swatch, but the free loom keeps them" {
  set_time_limit(120s)
  keys = ["ctrl+z", "ctrl+y", "ctrl+shift+z"]
  tab = open_game()
  type_word(tab, "Across", "b")
  for key in keys {
    tab.press(key)
    expect boxes(tab, "Across") == "B____" and tallies(tab)[0] == "27 of 276"
  }

  for button in ["Skip", "WATER"] { tab.click(button) }
  for key in keys {
    tab.press(key)
    expect boxes(tab, "Across") == "WATER" and tallies(tab)[0] == "24 of 276"
    expect tab.is_focused("WATER")
  }

  tab.reload()
  expect boxes(tab, "Across") == "WATER" and tallies(tab)[0] == "24 of 276"
  type_word(tab, "Down", "t")
  tab.click("Free loom")
  tab.type("Word across", "ACORN")
  tab.press("ctrl+z")
  expect tab.value("Word across") != "ACORN"
  tab.press("ctrl+y")
  expect tab.value("Word across") == "ACORN"
}

test "whatever has been done on whichever swatch, undo and redo change nothing" {
  set_time_limit(240s)
  var rng = random.new(7)
  tab = open_game()
  for (moves, way) in drawn_visits(7) {
    // Typing is what gives the browser something to undo.
    type_word(tab, Side.all[rng.below(2)].title, ["b", "Ab", "oo"][rng.below(3)])
    go(tab, way)
    for move in moves { play(tab, move) }
    look = look_of_loom(tab)
    for key in ["ctrl+z", "ctrl+z", ["ctrl+y", "ctrl+shift+z"][rng.below(2)]] {
      tab.press(key)
      expect look_of_loom(tab) == look
    }
  }
}
