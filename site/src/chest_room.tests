import json
import test_tabs { BrowserTab, css }
import ./letters { Letter }
import ./pixels { Canvas }
import ./plain_cloth { PlainCloth }
import ./playing { chest_of, open_game, open_saved_game, remove, type_word, weave, weave_freely }

with test_tabs

test "every attempt is kept once, newest first, and a win keeps its star" {
  set_time_limit(120s)
  tab = open_game()
  weave(tab, "BRIDE", "BEER")
  weave(tab, "ACORN", "DOOR")
  weave_freely(tab, "Ada", "Alan")
  weave_freely(tab, "bride", "beer")
  tab.reload()
  expect tab.is_visible("Chest (3)")
  expect chest_of(tab) == ["BRIDE × BEER ★ Solved Ribbon No. 1", "ADA × ALAN", "ACORN × DOOR"]

  // The first letters cross in the middle of a sample.
  middles = [1, 2, 3].map(n => Canvas(tab, ".sample:nth-child({n}) canvas").dyes_at(224, 228, 2))
  expect middles == ["b", "a", "ad"]
}

test "a sample is the middle of its own cloth" {
  set_time_limit(120s)
  (across, down, gauge) = each(("otter", "sky", 3), ("lumberjacked", "showpiece", 2))
  tab = open_game()
  weave_freely(tab, across, down)
  tab.click("Chest (1)")
  PlainCloth(across, down, 456 / gauge, 456 / gauge).expect_on(Canvas(tab, ".sample canvas"), gauge)
}

test "a cloth that's removed can be brought back" {
  set_time_limit(120s)
  tab = open_game()
  weave(tab, "BRIDE", "BEER")
  expect tab.is_visible("Chest (1)")
  remove(tab, "BRIDE × BEER")
  expect tab.has_text(css(".empty"), "Nothing here yet.")
  tab.click("Undo")
  expect tab.texts(css(".sample small")) == ["★ Solved Ribbon No. 1"]
  expect tab.count(css("dialog")) == 0
}

test "Undo puts a cloth back in its place with its star, unless it's been woven since" {
  set_time_limit(120s)
  starred = "BRIDE × BEER ★ Solved Ribbon No. 1"
  tab = open_game()
  weave(tab, "BRIDE", "BEER")
  weave(tab, "OTTER", "DOOR")
  type_word(tab, "Down", "wool")
  for button in ["SHEEP", "Weave it"] { tab.click(button) }
  remove(tab, "BRIDE × BEER")
  tab.click("Undo")
  expect chest_of(tab) == ["SHEEP × WOOL", "OTTER × DOOR", starred]
  tab.reload()
  expect chest_of(tab) == ["SHEEP × WOOL", "OTTER × DOOR", starred]
  remove(tab, "BRIDE × BEER")
  weave_freely(tab, "bride", "beer")
  tab.click("Undo")
  expect chest_of(tab) == [starred, "SHEEP × WOOL", "OTTER × DOOR"]
}

test "only the cloth that's open is removed, and it stays removed" {
  set_time_limit(120s)
  tab = open_game()
  for (across, down) in [("ada", "alan"), ("ada", "bo"), ("bo", "ada")] {
    weave_freely(tab, across, down)
  }

  tab.click("Chest (3)")
  tab.click(css(".sample:nth-child(2)"))
  expect tab.name_of(css("dialog .hanging")) == "The tartan of ADA × BO"
  tab.click("Remove")
  tab.reload()
  expect tab.is_visible("Chest (2)") and chest_of(tab) == ["BO × ADA", "ADA × ALAN"]
}

test "cloths from two tabs are all kept, and an unlisted pair that fits gets no star" {
  set_time_limit(120s)
  one = open_game()
  other = open_game("/?size=scarf&swatch=1")
  type_word(one, "Across", "pride")
  type_word(one, "Down", "peer")
  weave(other, "SCROLL", "QUILL")
  one.click("Weave it")
  for tab in [one, other] {
    expect tab.is_visible("Chest (2)")
    expect chest_of(tab) == ["PRIDE × PEER", "SCROLL × QUILL ★ Solved Scarf No. 1"]
  }
}

fn open_with_cloths(count: Size) -> BrowserTab {
  cloths = List.filled_by(count, i => {
    json.fill(`{"pair": ?}`, Pair { across: [Letter.all[i % 26]], down: [Letter.all[i / 26]] })
  })

  open_saved_game([("chest", `{"cloths":[` + cloths.join(",") + "]}")])
}

test "a full chest is shown twenty at a time" {
  set_time_limit(120s)
  tab = open_with_cloths(26)
  tab.click("Chest (26)")
  expect tab.count(css(".sample")) == 20
  tab.click("Show more")
  expect tab.count(css(".sample")) == 26 and not tab.is_visible("Show more")
}

test "the last Show more puts the focus on the cloth that it adds" {
  set_time_limit(120s)
  tab = open_game()
  for letter in Letter.all[..21] { weave_freely(tab, letter.name, "wool") }
  tab.click("Chest (21)")
  tab.press_in("Show more", "enter")
  expect tab.is_focused("A × WOOL")
}

test "every Show more puts the focus on the first cloth that it adds, however it's pressed" {
  set_time_limit(120s)
  (size, key) = each((40, some("enter")), (43, some("space")), (61, none))
  tab = open_with_cloths(size)
  tab.click("Chest ({size})")
  for shown in 20..size by 20 {
    if key is some(name) { tab.press_in("Show more", name) } else { tab.click("Show more") }
    expect tab.is_focused(css(".sample:nth-child({shown + 1})"))
  }

  expect tab.count(css(".sample")) == size
}
