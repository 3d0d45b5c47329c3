import test_tabs { css }
import ./playing { boxes, open_game }

test "reading the rules leaves the loom as it was" with test_tabs {
  set_time_limit(120s)
  tab = open_game()
  tab.click("BEER")
  tab.click("How to play")
  expect tab.is_visible("A plaid is two words, compared") and tab.is_visible("Rule words out.")
  expect tab.texts(css(".how-to-play li"))
    .any(step => step.contains("A wrong weaving rules out its words"))
  tab.click("Got it")
  expect not tab.is_visible("A plaid is two words, compared") and boxes(tab, "Down") == "BEER"
}
