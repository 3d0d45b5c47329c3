import test_tabs { becomes_true, css }
import ./playing { open_game, weave, weave_freely }

with test_tabs

test "a wrong attempt can be saved as a picture" {
  set_time_limit(120s)
  tab = open_game()
  weave(tab, "ACORN", "DOOR")
  tab.click("Save picture")
  expect becomes_true(10s, () => tab.downloads().size == 1)
  file = tab.downloads()[0]
  expect file.name == "tartan-acorn-door.png"
  expect file.body[1..].starts_with("PNG")
  expect file.body.be32(16) == 1800 and file.body.be32(20) == 1800
}

test "a shared cloth opens on the free loom" {
  set_time_limit(120s)
  tab = open_game()
  weave_freely(tab, "Zoë", "O'Neil")
  tab.click("Share cloth")
  expect (tab.copied() else "").ends_with("/?across=zoe&down=oneil")
  tab.visit("/?across=zoe&down=oneil")
  expect tab.name_of(css(".hanging")) == "The tartan of ZOE × ONEIL"
  expect (tab.value("Word across"), tab.value("Word down")) == ("ZOE", "ONEIL")
  tab.visit("/?across=zoe&down=123")
  expect tab.is_visible("Which two words weave this swatch?")
}

test "a shared swatch doesn't give its answer away" {
  set_time_limit(120s)
  tab = open_game()
  weave(tab, "BRIDE", "BEER")
  tab.click("Share this swatch")
  expect (tab.copied() else "").ends_with("/?size=ribbon&swatch=1")
}
