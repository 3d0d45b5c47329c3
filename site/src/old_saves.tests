import test_tabs { css }
import ./playing { chest_of, open_game, open_saved_game, remove, type_word, weave, weave_freely }

with test_tabs

const sheep = `{"pair":{"across":["s","h","e","e","p"],"down":["w","o","o","l"]}}`
const otter = `{"pair":{"across":["o","t","t","e","r"],"down":["d","o","o","r"]}}`
const bride = `{"pair":{"across":["b","r","i","d","e"],"down":["b","e","e","r"]},"solved":{"level":"ribbon","number":1}}`
const three_cloths: Text = `{"cloths":[` + "{sheep},{otter},{bride}" + "]}"

const one_win =
  `{"solved":[{"level":"ribbon","number":1}],"last_opened":{"level":"ribbon","number":1}}`

const starred_bride = "BRIDE × BEER ★ Solved Ribbon No. 1"

test "an old save carries over whole, and cloths that are removed from it stay removed" {
  set_time_limit(120s)
  tab = open_saved_game([("chest", three_cloths), ("progress", one_win)])
  expect tab.texts(css(".score")) == ["1 of 50 solved"]
  expect chest_of(tab) == ["SHEEP × WOOL", "OTTER × DOOR", starred_bride]
  for title in ["OTTER × DOOR", "BRIDE × BEER", "SHEEP × WOOL"] { remove(tab, title) }
  tab.reload()
  expect tab.texts(css(".score")) == ["1 of 50 solved"]
  expect chest_of(tab).is_empty() and tab.has_text(css(".empty"), "Nothing here yet.")
  weave_freely(tab, "bride", "beer")
  tab.reload()
  expect chest_of(tab) == ["BRIDE × BEER"]
}

test "play goes on from an old save's swatch, and adds to its cloths and wins" {
  set_time_limit(120s)
  on_scarf = `{"solved":[{"level":"scarf","number":1}],"last_opened":{"level":"scarf","number":4}}`
  tab = open_saved_game([("chest", three_cloths), ("progress", on_scarf)])
  weave(tab, "MITTEN", "GIANT")
  tab.click("Next swatch")
  weave_freely(tab, "bride", "beer")
  tab.visit("/")
  expect tab.value("Swatch") == "5" and tab.texts(css(".score")) == ["2 of 50 solved"]
  expect chest_of(tab)
    == [starred_bride, "MITTEN × GIANT ★ Solved Scarf No. 4", "SHEEP × WOOL", "OTTER × DOOR"]
}

test "a damaged cloth and a damaged choice of swatch cost nothing else" {
  set_time_limit(120s)
  damaged_chest = three_cloths.replace(`"w"`, `"?"`)
  damaged_progress = one_win.replace(`d":{"level":"ribbon"`, `d":{"level":"rib"`)
  tab = open_saved_game([("chest", damaged_chest), ("progress", damaged_progress)])
  expect tab.texts(css(".segmented [aria-pressed=true], .score")) == ["Ribbon", "1 of 50 solved"]
  expect tab.value("Swatch") == "1"
  expect chest_of(tab) == ["OTTER × DOOR", starred_bride]
  expect tab.is_visible("1 saved cloth couldn’t be read.")
  tab.click("Puzzle")
  type_word(tab, "Across", "plume")
  type_word(tab, "Down", "peel")
  for button in ["Weave it", "Next swatch"] { tab.click(button) }
  tab.reload()
  expect chest_of(tab) == ["PLUME × PEEL ★ Solved Ribbon No. 1", "OTTER × DOOR", starred_bride]
  expect tab.is_visible("1 saved cloth couldn’t be read.")
  expect tab.stored(:local, "chest") == damaged_chest
  expect tab.stored(:local, "progress") == damaged_progress
}

test "the chest says how many cloths it couldn't read, or that there's no telling" {
  set_time_limit(120s)
  no_telling = "The saved chest couldn’t be read. Some cloths may be missing."
  tab = open_game()
  cases: List<(Text, Int, Text)> = [
    (three_cloths, 3, ""),
    (three_cloths.replace(`"o","o"`, "7"), 1, "2 saved cloths couldn’t be read."),
    (three_cloths.replace(otter, "null"), 2, "1 saved cloth couldn’t be read."),
    (three_cloths.replace("ribbon", "rib"), 2, "1 saved cloth couldn’t be read."),
    (three_cloths.replace(`"w"`, `"é`), 2, no_telling),
    (three_cloths.replace("cloths", "clots"), 3, no_telling),
    ("", 0, no_telling),
  ]

  for (text, count, notice) in cases {
    tab.store(:local, "chest", text)
    tab.reload()
    expect chest_of(tab).size == count and tab.count(css(".empty")) == 0
    expect tab.texts(css(".unread")).join("") == notice
  }
}

test "cloths and wins that the old page had set aside as damaged come back" {
  set_time_limit(120s)
  tab = open_saved_game([
    ("chest.unread", three_cloths.replace(`"w"`, `"?"`)),
    ("progress.unread", one_win.replace("}}", "}")),
    ("chest", `{"cloths":[{"pair":{"across":["z"],"down":["a"]}}]}`),
    ("progress", one_win.replace("1", "2")),
  ])

  expect tab.value("Swatch") == "2" and tab.texts(css(".score")) == ["2 of 50 solved"]
  expect chest_of(tab) == ["Z × A", "OTTER × DOOR", starred_bride]
  expect tab.is_visible("1 saved cloth couldn’t be read.")
}
