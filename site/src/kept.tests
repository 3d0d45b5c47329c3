import json
import random
import test_tabs { css }
import ./playing { chest_of, open_game, weave, weave_freely }
import ./samples { pair }

with test_tabs

// The first is a winning pair.
const pairs: List<(Text, Text)> = [("BRIDE", "BEER"), ("ADA", "BO"), ("BO", "ADA"), ("ZOE", "AL")]

// A plain model of the chest lists every weaving, and erases none.
data Weaving { title: Text, has_star: Bool = false, removed_at: Int? = none }

fn model_chest(weavings: [Weaving]) -> List<Text> {
  var titles = List<Text>()
  kept = weavings.filter(it => it.removed_at is none)
  for weaving in kept.reversed() {
    if not titles.has(weaving.title) { titles.push(weaving.title) }
  }

  titles.map(title => {
    has_star = kept.any(it => it.title == title and it.has_star)
    if has_star { "{title} ★ Solved Ribbon No. 1" } else { title }
  })
}

test "whatever is woven, removed and brought back, the chest is in order of last weaving" {
  set_time_limit(240s)
  var rng = random.new(each(1, 2, 3))
  (tab, winner) = (open_game(), open_game())
  for word in ["BRIDE", "BEER"] { winner.click(word) }

  // The clock stands still, so every Undo stays on offer, with the newest first.
  var weavings = List<Weaving>(), offers = List<(Text, Int)>()
  for step in 0..30 {
    (across, down) = pairs[rng.below(pairs.size)]
    title = "{across} × {down}"
    match rng.below(8) {
      0 => {
        winner.click("Weave it")
        weavings.push(Weaving { title: "BRIDE × BEER", has_star: true })
      }
      1 | 2 if not offers.is_empty() => {
        offer = rng.below(offers.size)
        tab.press_in(css(".toast:nth-child({offer + 1}) button", text: "Undo"), "enter")
        (undone, since) = offers.remove(offer)
        for edit weaving in weavings {
          if weaving.title == undone and weaving.removed_at is some(at) and at >= since {
            weaving.removed_at = none
          }
        }
      }
      3..=6 if weavings.any(it => it.title == title and it.removed_at is none) => {
        playing.remove(tab, title)
        offers.insert(0, (title, step))
        for edit weaving in weavings {
          if weaving.title == title and weaving.removed_at is none { weaving.removed_at = step }
        }
      }
      else => {
        weave_freely(tab, across, down)
        weavings.push(Weaving { title })
      }
    }

    expect chest_of(tab) == model_chest(weavings)
  }

  tab.reload()
  for each_tab in [tab, winner] { expect chest_of(each_tab) == model_chest(weavings) }
}

test "a pair that's removed twice comes back where it was last woven, with either's star" {
  set_time_limit(120s)
  tab = open_game()
  for (across, down) in pairs[..2] { weave_freely(tab, across, down) }
  playing.remove(tab, "BRIDE × BEER")
  tab.click("Puzzle")
  weave(tab, "BRIDE", "BEER")
  playing.remove(tab, "BRIDE × BEER")
  tab.click(css(".toast:last-child button", text: "Undo"))
  expect chest_of(tab) == ["BRIDE × BEER ★ Solved Ribbon No. 1", "ADA × BO"]
}

test "the order holds after the device's clock has been put back" {
  set_time_limit(120s)
  time = each("2099-01-01T00:00:00.000Z", "9999-12-31T23:59:59.999Z")
  tab = open_game()
  tab.store_file(
    "cloths/early",
    json.fill(`{"pair": ?, "woven_at": ?}`, pair("a", "a"), time).bytes,
  )
  tab.reload()
  weave_freely(tab, "b", "b")
  playing.remove(tab, "B × B")
  weave_freely(tab, "c", "c")
  tab.click("Undo")
  tab.reload()
  expect chest_of(tab) == ["C × C", "B × B", "A × A"]
}
