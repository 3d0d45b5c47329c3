import test_tabs { BrowserTab, wait }
import ./pixels { Canvas }
import ./plain_cloth { PlainCloth }
import ./playing { open_game, weave_freely }

with test_tabs

// The first 80 pixels are left out, since they're in the rod's shadow.
fn expect_hanging(tab: BrowserTab, across: Str, down: Str, gauge: Int) {
  cloth = PlainCloth(across, down, 708 / gauge, 1056 / gauge)
  cloth.expect_on(Canvas(tab, ".hanging"), gauge, left: 26, top: 10, first_row: 80 / gauge)
}

test "a hanging cloth shows its two words, in coarse yarn or fine, with or without motion" {
  set_time_limit(120s)
  (across, down, gauge, is_still) =
    each(("otter", "sky", 4, false), ("weave", "silk", 3, true), ("jot", "handkerchief", 2, false))
  tab = open_game()
  tab.set_reduced_motion(is_still)
  weave_freely(tab, across, down)
  if not is_still { wait(2s) }
  expect_hanging(tab, across, down, gauge)
}

test "a cloth that's replaced while it's being woven doesn't paint over the next" {
  set_time_limit(120s)
  tab = open_game()
  weave_freely(tab, "weave", "silk")
  tab.set_reduced_motion(true)
  weave_freely(tab, "otter", "sky")
  wait(2s)
  expect_hanging(tab, "otter", "sky", 4)
}
