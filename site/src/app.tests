import test_tabs { css }
import ./playing { open_game, weave, weave_freely }

with test_tabs

test "every room fits a phone, even with the longest words" {
  set_time_limit(120s)
  tab = open_game("/?size=kilt&swatch=1")
  tab.resize(340, 700)
  expect not tab.overflows_horizontally(css("html"))
  weave_freely(tab, "wwwwwwwwwwww", "mmmmmmmmmmmm")
  expect not tab.overflows_horizontally(css("html"))
  tab.click("Chest (1)")
  expect not tab.overflows_horizontally(css("html"))
  tab.click(css(".sample"))
  expect not tab.overflows_horizontally(css("dialog"))
}

test "the game can be won when what was saved is damaged, or nothing can be saved" {
  set_time_limit(120s)
  tab = open_game()
  tab.store(:local, "progress", `{"last_opened":{"level":"kilt","number":99}}`)
  tab.store(:local, "chest", `{"cloths":[{"pair":{"across":[],"down":["a"]}}]}`)
  tab.reload()
  tab.set_storage_full(each(false, true))
  weave(tab, "BRIDE", "BEER")
  expect tab.is_visible("A perfect match! BRIDE × BEER weaves this swatch.")
}

test "random use never breaks the page" {
  set_time_limit(180s)
  open_game().run_random_steps(60)
}
