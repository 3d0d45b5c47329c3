import test_tabs { css }
import ./playing { both_words, boxes, open_game, weave }

with test_tabs

test "a win is counted once, leads on to a fresh swatch, and outlasts a reload" {
  set_time_limit(120s)
  tab = open_game()
  weave(tab, "BRIDE", "DOOR")
  expect tab.texts(css(".score")) == ["0 of 50 solved"] and not tab.is_visible("Next swatch")
  tab.click("BEER")
  tab.double_click("Weave it")
  expect tab.texts(css(".score")) == ["1 of 50 solved"] and tab.value("Swatch") == "1"
  tab.click("Next swatch")
  expect both_words(tab) == "____R ____"
  expect tab.address() == "/?size=ribbon&swatch=2"
  expect tab.is_visible("Two words made this cloth. Yours will hang here.")
  expect tab.texts(css("option"))[..3] == ["No. 1 ✓", "No. 2", "No. 3"]
  tab.visit("/")
  expect tab.value("Swatch") == "2" and tab.texts(css(".score")) == ["1 of 50 solved"]
}

test "Skip goes round from the last swatch to the first that's unsolved" {
  set_time_limit(120s)
  tab = open_game()
  weave(tab, "BRIDE", "BEER")
  tab.visit("/?size=kilt&swatch=50")
  tab.click("Skip")
  expect tab.texts(css(".segmented [aria-pressed=true], .score")) == ["Ribbon", "1 of 50 solved"]
  expect tab.value("Swatch") == "2" and tab.address() == "/?size=ribbon&swatch=2"
}

test "another size has its own swatches, and pressing the same size loses nothing" {
  set_time_limit(120s)
  tab = open_game()
  tab.click("Scarf")
  expect both_words(tab) == "______ Q____"
  expect tab.texts(css(".revealed-letter"))
    == ["4 listed pairs make this pattern. ★ Down letter 1 is Q in 1 of them."]
  tab.click("QUILL")
  tab.click("Scarf")
  expect boxes(tab, "Down") == "QUILL"
  tab.type("Swatch", "No. 50")
  expect tab.address() == "/?size=scarf&swatch=50"
}

test "a link opens its swatch, and a broken one is ignored" {
  set_time_limit(120s)
  tab = open_game("/?size=kilt&swatch=1")
  expect boxes(tab, "Down") == "___M___"
  for query in ["size=kilt&swatch=51", "size=sock&swatch=2", "size=kilt&swatch=x"] {
    tab.visit("/?{query}")
    expect boxes(tab, "Down") == "___R"
  }
}

test "wins in two tabs are both kept, and each tab stays on its own swatch" {
  set_time_limit(120s)
  one = open_game()
  other = open_game()
  other.click("Scarf")
  weave(one, "BRIDE", "BEER")
  weave(other, "SCROLL", "QUILL")
  for tab in [one, other] { expect tab.texts(css(".score")) == ["1 of 50 solved"] }
  one.click("Scarf")
  expect one.value("Swatch") == "2" and other.value("Swatch") == "1"
}
