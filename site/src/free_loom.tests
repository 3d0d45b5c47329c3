import test_tabs { BrowserTab, css, wait }
import ./playing { chest_of, open_game, weave_freely }
import ./pixels { Canvas }

with test_tabs

// `x` and `y` count threads from the middle of the cloth.
fn cloth_at(tab: BrowserTab, x: Int, y: Int) -> Text {
  Canvas(tab, ".hanging").dyes_at(380 + 4 * x, 538 + 4 * y, 4)
}

test "the cloth is mirrored and repeats, and is solid only where the letters match" {
  set_time_limit(120s)
  tab = open_game()
  weave_freely(tab, "Aeo", "oa")
  wait(2s)

  // These stripes are 16 threads wide. They go A E O E A across, and O A O down.
  xs = [-66, -50, -34, -18, -2, 14, 30, 46, 62]
  for y in [-32, 0, 32] {
    expect xs.map(x => cloth_at(tab, x, y)).join(" ") == "ao eo o eo ao eo o eo ao"
  }

  for y in [-16, 16] {
    expect xs.map(x => cloth_at(tab, x, y)).join(" ") == "a ae ao ae a ae ao ae a"
  }

  expect tab.texts(css(".used b")) == ["A", "E", "O"]
}

test "a word with no letters or too many is refused, and the last cloth stays" {
  set_time_limit(120s)
  tab = open_game()
  tab.click("Free loom")
  tab.type("Word down", each("", "123", "abcdefghijklm"))
  tab.press("enter")
  expect tab.is_disabled("Weave")
  expect tab.is_visible("Each word needs from 1 to 12 letters, A to Z.")
  expect tab.name_of(css(".hanging")) == "The tartan of SPELLING × TARTAN"
}

test "letters are spelled out before they're counted, and those with no spelling are left out" {
  set_time_limit(120s)
  tab = open_game()
  weave_freely(tab, "Æþelstan", "Œuvre 2")
  expect tab.name_of(css(".hanging")) == "The tartan of AEELSTAN × OEUVRE"
  tab.type("Word across", "Großstraßen")
  tab.press("enter")
  expect tab.is_visible("Each word needs from 1 to 12 letters, A to Z.")
  expect tab.name_of(css(".hanging")) == "The tartan of AEELSTAN × OEUVRE"
}

test "a link can name a swatch and a cloth, which isn't kept until it's woven" {
  set_time_limit(120s)
  tab = open_game("/?size=scarf&swatch=4&across=ada&down=bo")
  expect tab.is_visible("Weave any two words")
  expect tab.name_of(css(".hanging")) == "The tartan of ADA × BO"
  expect chest_of(tab).is_empty() and tab.has_text(css(".empty"), "Nothing here yet.")
  tab.click("Puzzle")
  expect tab.texts(css(".segmented [aria-pressed=true]")) == ["Scarf"]
    and tab.value("Swatch") == "4"
  for button in ["Free loom", "Weave"] { tab.click(button) }
  expect chest_of(tab) == ["ADA × BO"]
}
