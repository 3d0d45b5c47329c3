import test_tabs { BrowserTab, css }
import ./playing { chest_of, open_game, open_saved_game, remove, weave, weave_freely }

with test_tabs

test "every room fits a phone, even with the longest words" {
  set_time_limit(120s)
  tab = open_game("/?size=kilt&swatch=1")
  tab.resize(340, 700)
  expect not tab.overflows_horizontally(css("html"))
  weave_freely(tab, "wwwwwwwwwwww", "mmmmmmmmmmmm")
  expect not tab.overflows_horizontally(css("html"))
  tab.click("Chest (1)")
  expect not tab.overflows_horizontally(css("html"))
  tab.click(css(".sample"))
  expect not tab.overflows_horizontally(css("dialog"))
}

test "the game can be won when what was saved is damaged, or nothing can be saved" {
  set_time_limit(120s)
  tab = open_game()
  tab.store(:local, "progress", `{"last_opened":{"level":"kilt","number":99}}`)
  tab.store(:local, "chest", `{"cloths":[{"pair":{"across":[],"down":["a"]}}]}`)
  tab.reload()
  tab.set_storage_full(each(false, true))
  weave(tab, "BRIDE", "BEER")
  expect tab.is_visible("A perfect match! BRIDE × BEER weaves this swatch.")
}

// A browser that's killed may lose any text that it hadn't yet written to its disk.
fn kill_and_reopen(tab: BrowserTab) {
  for key in tab.stored_keys(:local) { tab.store(:local, key, none, is_heard: false) }
  tab.reload()
}

test "every kind of change to the chest or the wins outlasts a killed browser" {
  set_time_limit(120s)
  tab = open_game()
  weave(tab, "BRIDE", "BEER")
  kill_and_reopen(tab)
  weave(tab, "OTTER", "DOOR")
  kill_and_reopen(tab)
  for (across, down) in [("ada", "alan"), ("bride", "beer")] { weave_freely(tab, across, down) }
  kill_and_reopen(tab)
  expect chest_of(tab) == ["BRIDE × BEER ★ Solved Ribbon No. 1", "ADA × ALAN", "OTTER × DOOR"]
  remove(tab, "BRIDE × BEER")
  tab.click("Undo")
  remove(tab, "ADA × ALAN")
  kill_and_reopen(tab)
  expect tab.texts(css(".score")) == ["1 of 50 solved"]
  expect chest_of(tab) == ["BRIDE × BEER ★ Solved Ribbon No. 1", "OTTER × DOOR"]
}

test "damage to any one record or setting costs no other, and isn't erased" {
  set_time_limit(120s)
  tab = open_saved_game([("chest", `{"cloths":[{"pair":{"across":["a"],"down":["b"]}}]}`)])
  weave(tab, "BRIDE", "BEER")
  remove(tab, "A × B")
  records = ["wins/ribbon-1", "removed_old_cloths/a-b", "rounds/ribbon-1"]
  expect records.all(key => tab.stored_file(key) is not none)
  for key in ["last_chosen", "last_woven_at"] { tab.store(:local, key, "?") }
  for key in records[..] + ["cloths/one", "cloths/another"] {
    tab.store_file(key, "?".bytes)
    tab.reload()
    expect tab.texts(css(".score")) == ["1 of 50 solved"]
    expect chest_of(tab) == ["BRIDE × BEER ★ Solved Ribbon No. 1"]
  }

  weave_freely(tab, "bride", "beer")
  remove(tab, "BRIDE × BEER")
  expect tab.is_visible("2 saved cloths couldn’t be read.") and tab.count(css(".empty")) == 0
  expect tab.stored_file("cloths/one")?.text() == "?"
}

test "random use never breaks the page" {
  set_time_limit(180s)
  open_game().run_random_steps(60)
}
