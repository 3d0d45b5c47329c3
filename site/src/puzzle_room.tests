import test_tabs { BrowserTab, css }
import ./playing { boxes, open_game, type_word }

with test_tabs

fn verdict(tab: BrowserTab) -> Text { tab.texts(css(".verdict")).join("") }

test "picking a pair that fits wins, and hangs up its cloth" {
  tab = open_game()
  expect tab.texts(css(".clue"))
    == ["2 listed pairs make this pattern. ★ Down letter 4 is R in 1 of them."]
  tab.click("BEER")
  expect tab.is_disabled("Weave it")
  tab.click("BRIDE")
  expect verdict(tab) == "Every square fits. Weave it!"
  tab.click("Weave it")
  expect verdict(tab) == "A perfect match! BRIDE × BEER weaves this swatch."
  expect tab.name_of(css(".hanging")) == "The tartan of BRIDE × BEER"
  expect tab.is_visible("The swatch is also woven by PLUME × PEEL.")
}

test "a listed pair wins even without the revealed letter" {
  tab = open_game()
  type_word(tab, "Across", "plume")
  type_word(tab, "Down", "peel")
  tab.press("enter")
  expect verdict(tab) == "A perfect match! PLUME × PEEL weaves this swatch."
}

test "a wrong pair is woven too, and its verdict goes when a word changes" {
  tab = open_game()
  tab.click("BRIDE")
  tab.click("DOOR")
  tab.click("Weave it")
  expect verdict(tab)
    == "A fine cloth, but not this one. 3 squares should be solid, and 1 square should be speckled."
  tab.click("BEAR")
  expect verdict(tab) == "1 square should be solid."
  expect tab.name_of(css(".hanging")) == "The tartan of BRIDE × DOOR"
}

test "words that aren't listed are woven, but don't win" {
  tab = open_game()
  type_word(tab, "Across", "pride")
  type_word(tab, "Down", "peer")
  tab.click("Weave it")
  expect verdict(tab) == "The pattern fits, but PRIDE and PEER aren’t in the lists."
  type_word(tab, "Across", "brine")
  type_word(tab, "Down", "b")
  tab.click("Weave it")
  expect verdict(tab) == "The pattern fits, but BRINE isn’t in the lists."
  expect tab.name_of(css(".hanging")) == "The tartan of BRINE × BEER"
}
