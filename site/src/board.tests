import test_tabs { BrowserTab, TestColor, css }
import ./pixels { Canvas }
import ./playing { both_words, boxes, open_game, type_word }

with test_tabs

// Reads each square of the first swatch, given its top left corner in the canvas.
fn squares(read: fn(Int, Int) -> Text) -> List<Text> {
  var rows = List<Text>()
  for row in 0..4 {
    var found = List<Text>()
    for column in 0..5 { found.push(read(30 + 120 * column, 30 + 120 * row)) }
    rows.push(found.join(" "))
  }

  rows
}

fn squares_where(tab: BrowserTab, x: Int, y: Int, holds: fn(TestColor) -> Bool) -> List<Text> {
  swatch = Canvas(tab, "#swatch")
  squares((left, top) => if holds(swatch.pixel_at(left + x, top + y)) { "#" } else { "." })
}

const pattern: List<Text> = ["# . . . .", ". . . . #", ". . . . #", ". # . . ."]

test "at first the swatch shows only its solid squares and one letter" {
  set_time_limit(120s)
  tab = open_game()
  expect both_words(tab) == "_____ ___R"

  // A warp thread is on top at this point, and those are pale except in a solid square.
  expect squares_where(tab, 51, 51, pixel => pixel.g < 128) == pattern
  expect tab.name_of(css("#swatch"))
    == "The swatch’s solid squares. Row 1: column 1. Row 2: column 5. Row 3: column 5. Row 4: column 2."
}

test "typed letters dye the stripes, and squares that differ from the pattern are crossed" {
  set_time_limit(120s)
  tab = open_game()
  type_word(tab, "Across", "bride")
  type_word(tab, "Down", "bead")
  expect squares((left, top) => Canvas(tab, "#swatch").dyes_at(left + 48, top + 24, 6))
    == ["b br bi bd be", "be er ei de e", "ab ar ai ad ae", "bd dr di d de"]
  expect squares_where(tab, 60, 60, pixel => (pixel.r, pixel.g, pixel.b) == (200, 16, 32))
    == [". . . . .", ". . . . .", ". . . . #", ". # . # ."]

  // The stitches still show the pattern.
  expect squares_where(tab, 50, 10, pixel => pixel.r > 250) == pattern
}

test "letters can be typed over and erased, and other keys change nothing" {
  set_time_limit(120s)
  tab = open_game()
  type_word(tab, "Across", "sh3e ep")
  expect boxes(tab, "Across") == "SHEEP"
  type_word(tab, "Across", "sw7e")
  expect boxes(tab, "Across") == "SWEEP" and tab.is_focused("Across letter 4")
  tab.press("backspace")
  tab.press("backspace")
  expect boxes(tab, "Across") == "SW__P" and tab.is_focused("Across letter 3")
  for key in ["left", "left", "left", "backspace", "backspace", "right"] { tab.press(key) }
  expect boxes(tab, "Across") == "_W__P" and tab.is_focused("Across letter 2")
}

test "a pasted word fills the boxes, as far as they go" {
  set_time_limit(120s)
  tab = open_game()
  tab.paste("Across letter 2", "Heather")
  expect both_words(tab) == "_HEAT ___R"
}

test "a selected letter can be replaced by itself, or by a word that starts with it" {
  set_time_limit(120s)
  tab = open_game()
  type_word(tab, "Across", "sheep")

  // The Tab key selects what's in a box.
  tab.press_in("Across letter 1", "tab")
  tab.press("H")
  expect tab.is_focused("Across letter 3")
  tab.press_in("Across letter 1", "tab")
  tab.paste("Across letter 2", "HAWL")
  expect boxes(tab, "Across") == "SHAWL"
}
