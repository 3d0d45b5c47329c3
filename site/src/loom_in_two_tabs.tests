// Tabs that are on the same swatch share its loom.
import random
import test_tabs { BrowserTab, css, open_tab, wait }
import ./playing { both_words, open_game, pick, stars, struck, tallies, type_word, verdict, weave }
import ./visits { drawn_visits, go, link_to_open_swatch, look_of_loom, play }

with test_tabs

test "two tabs show each other's moves and build on them, but each chooses its own swatch" {
  set_time_limit(120s)
  (one, other) = (open_game(), open_game())
  for button in ["BEAR", "Hint"] { one.click(button) }
  expect both_words(other) == "B____ BEAR"
  other.press_in("Across letter 2", "R")
  for _ in 0..2 {
    for tab in [one, other] {
      expect both_words(tab) == "BR___ BEAR" and stars(tab) == "BR"
      expect tallies(tab) == ["9 of 276", "13 of 288, 4 left"]
      tab.reload()
    }
  }

  one.click("Start over")
  expect both_words(other) == "_____ ___R" and tallies(other)[1] == "13 of 288"
  type_word(other, "Across", "BRIDE")
  for tab in [one, other] {
    expect both_words(tab) == "BRIDE ___R" and tab.count(css(".ruled-out")) == 0
  }

  other.type("Swatch", "No. 14")
  expect one.value("Swatch") == "1" and both_words(one) == "BRIDE ___R"
}

test "two tabs' changes to a swatch add up, and looking at it isn't a change" {
  set_time_limit(120s)
  (one, other, idle) = (open_game(), open_game(), open_game())
  one.click("Hint")
  other.click("DOOR")
  idle.click("Clear across")
  idle.click("Skip")
  idle.type("Swatch", "No. 1")
  one.reload()
  for tab in [one, other, idle] { expect both_words(tab) == "B____ DOOR" }
}

test "the words that two tabs rule out add up" {
  set_time_limit(120s)
  (one, other) = (open_game(), open_game())
  pick(one, "ABBEY")
  pick(other, "BEAR")
  for _ in 0..2 {
    for tab in [one, other] {
      expect both_words(tab) == "ABBEY BEAR"
      expect tallies(tab) == ["276 of 276, 263 left", "13 of 288, 4 left"]
    }

    one.reload()
  }
}

test "a weaving is of what another tab has put on the loom, and adds to what it ruled out" {
  set_time_limit(120s)
  one = open_game()
  for word in ["ACORN", "DOOR"] { pick(one, word) }
  other = open_game()
  pick(other, "BEAR")
  one.click("Weave it")
  other.reload()
  expect both_words(other) == "ACORN BEAR"
  expect struck(other) == "ACORN BEAR BOAR DYER FAIR HOUR PEAR PIER STAR YEAR"
  pick(other, "MOOR")
  one.click("Weave it")
  one.reload()
  expect both_words(one) == "ACORN MOOR"
  expect struck(one) == "ACORN BEAR BOAR DYER FAIR HOUR MOOR PEAR PIER STAR YEAR"
}

test "each tab keeps its own verdict, which shows while its words are on the loom" {
  set_time_limit(120s)
  (one, other) = (open_game(), open_game())
  weave(one, "BRIDE", "BEER")
  expect verdict(other) == "Every square fits. Weave it!"
  expect other.name_of(css(".hanging")) == "The tartan of OTTER × TROUT"
  other.click("Start over")
  expect verdict(one) == "Try a word from the Down list, or type in the boxes to search."
  expect one.name_of(css(".hanging")) == "The tartan of BRIDE × BEER"
  for word in ["BRIDE", "BEER"] { other.click(word) }
  expect verdict(one) == "A perfect match! BRIDE × BEER weaves this swatch."
}

test "moves that can't be saved stay on the loom, whatever another tab does elsewhere" {
  set_time_limit(120s)
  (one, other) = (open_game(), open_game("/?size=ribbon&swatch=2"))
  one.click("BEAR")
  one.set_storage_full(true)
  for button in ["Hint", "Skip"] { one.click(button) }
  one.type("Swatch", "No. 1")
  wait(5s)
  expect both_words(one) == "B____ BEAR" and tallies(one)[1] == "13 of 288, 4 left"
  one.set_storage_full(false)
  other.click("WATER")
  expect both_words(one) == "B____ BEAR" and tallies(one)[1] == "13 of 288, 4 left"
}

// The model of each swatch is a tab in a browser of its own, which makes all that swatch's moves.
test "in whichever tabs a swatch is played, they all show what one tab alone would" {
  set_time_limit(240s)
  seed: u64 = each(5, 6)
  var rng = random.new(seed), alone = Map<Text, BrowserTab>()
  tabs = [open_game(), open_game(), open_game()]
  for (moves, way) in drawn_visits(seed) {
    for move in moves {
      tab = tabs[rng.below(tabs.size)]
      play(tab, move)
      play(model_of(tab, edit alone), move)
    }

    go(tabs[rng.below(tabs.size)], way)
    for tab in tabs {
      expect look_of_loom(tab) == look_of_loom(model_of(tab, edit alone))
    }
  }
}

fn model_of(tab: BrowserTab, edit alone: Map<Text, BrowserTab>) -> BrowserTab {
  link = link_to_open_swatch(tab)
  if alone.get(link) is some(model) { return model }
  model = open_tab(link, browser: link)
  model.set_frame_rate(4)
  alone[link] = model
  model
}
