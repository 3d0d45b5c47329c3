import test_tabs { css }
import ./playing { both_words, chest_of, open_game, tallies, type_word }
import ./visits { drawn_visits, go, link_to_open_swatch, look_of_loom, play }

with test_tabs

test "an unfinished swatch comes back with its hints, its picked word and its search" {
  set_time_limit(120s)
  tab = open_game()
  for button in ["Hint", "Hint", "BEAR", "Skip"] { tab.click(button) }
  type_word(tab, "Across", "z")
  tab.reload()
  tab.type("Swatch", "No. 1")
  expect both_words(tab) == "B____ BEAR" and tab.count(css(".starred")) == 3
  expect tallies(tab) == ["27 of 276", "3 of 288, 1 left"]
  tab.click("BEAR, ruled out")
  expect both_words(tab) == "B____ B__R"
  tab.type("Swatch", "No. 2")
  expect both_words(tab) == "Z___R ____"
  expect tab.is_visible("Chest") and chest_of(tab).is_empty()
  expect tab.has_text(css(".empty"), "Nothing here yet.")
}

test "a solved swatch comes back with no verdict, and Start over leaves its win and its cloth" {
  set_time_limit(120s)
  tab = open_game()
  while tab.is_enabled("Hint") { tab.click("Hint") }
  tab.click("Weave it")
  tab.reload()
  expect both_words(tab) == "BRIDE BEER" and tab.is_visible("Every square fits. Weave it!")
  tab.click("Start over")
  tab.reload()
  expect both_words(tab) == "_____ ___R" and tab.count(css(".starred")) == 1
  expect tab.is_disabled("Start over") and tab.texts(css(".score")) == ["1 of 50 solved"]
  expect tab.is_visible("Chest (1)") and chest_of(tab) == ["BRIDE × BEER ★ Solved Ribbon No. 1"]
}

test "Start over takes away the verdict, leaves other swatches, and needs something to change" {
  set_time_limit(120s)
  tab = open_game("/?size=ribbon&swatch=2")
  type_word(tab, "Across", "z")
  tab.type("Swatch", "No. 1")
  for is_picked in [true, false] {
    tab.click("BEER")
    expect tab.is_enabled("Start over") == is_picked
  }

  for button in ["BRIDE", "BEER", "Weave it", "Start over", "BRIDE", "BEER"] { tab.click(button) }
  expect tab.is_visible("Every square fits. Weave it!")

  // The loom is bare again, but the cloth's caption still gives the verdict.
  for button in ["Weave it", "BRIDE", "BEER", "Start over"] { tab.click(button) }
  expect tab.is_visible("Two words made this cloth. Yours will hang here.")
  expect tab.is_disabled("Start over")
  tab.click("Next swatch")
  expect both_words(tab) == "Z___R ____"
}

test "Start over fits beside the other buttons, from a phone to a desktop" {
  set_time_limit(120s)
  tab = open_game()
  playing.weave(tab, "BRIDE", "BEER")
  for width in [320, 390, 710, 1130] {
    tab.resize(width, 700)
    button = tab.bounding_box("Start over")
    expect button.x >= 0.0 and button.x + button.width <= F64(width)
    expect not tab.overflows_horizontally("Start over")
    expect tab.bounding_boxes(css(".actions button")).count(box => box.overlaps(button)) == 1
  }
}

test "playing a linked swatch doesn't count as choosing it" {
  set_time_limit(120s)
  tab = open_game()
  tab.click("Skip")
  tab.visit("/?size=scarf&swatch=4")
  tab.click("MITTEN")
  tab.visit("/")
  expect link_to_open_swatch(tab) == "/?size=ribbon&swatch=2"
}

test "a swatch whose save is damaged or breaks the rules opens fresh, and no other does" {
  set_time_limit(120s)
  tab = open_game("/?size=ribbon&swatch=2")
  type_word(tab, "Across", "z")
  tab.type("Swatch", "No. 1")
  for button in ["Hint", "BEAR"] { tab.click(button) }
  whole = tab.stored_file("rounds/ribbon-1")?.text() else panic("it wasn't saved")
  for (part, damaged) in [
    (`"across":{`, `"across":`),                                    // It isn't JSON.
    (`"letter":"b"`, `"letter":"p"`),                               // The stars are of two answers.
    (`"position":0`, `"position":9`),                               // A star is off the loom.
    (`{"stripe":{"side":"down","position":3},"letter":"r"},`, ""),  // The first star is missing.
    (`"b",null,null,null,null`, `"b",null`),                        // There are too few boxes.
    (`"b","e","a","r"`, `"b","x","a","r"`),                         // The pick isn't listed.
    (`"b","e","a","r"`, `"w","o","o","l"`),                         // The search doesn't find it.
    (`"b","e","a","r"`, `"b",null,"a","r"`),                        // It has a gap.
  ] {
    expect whole.contains(part)
    tab.store_file("rounds/ribbon-1", whole.replace(part, damaged).bytes)
    tab.reload()
    expect both_words(tab) == "_____ ___R" and tab.count(css(".starred")) == 1
  }

  tab.click("Skip")
  expect both_words(tab) == "Z___R ____"
}

test "whatever is done and however it's left, each swatch opens as it was" {
  set_time_limit(240s)
  visits = drawn_visits(each(1, 2, 3, 4))
  tab = open_game()
  var left = Map<Text, Text>()
  for (moves, way) in visits {
    for move in moves { play(tab, move) }
    left[link_to_open_swatch(tab)] = look_of_loom(tab)
    rooms = tab.texts(css("[role=tab]"))
    go(tab, way)
    if left.get(link_to_open_swatch(tab)) is some(look) {
      expect look_of_loom(tab) == look
    } else {
      expect both_words(tab).replace("_", "").trim().size == 1 and tab.count(css(".starred")) == 1
    }

    // Opening a swatch adds nothing to the chest.
    expect tab.texts(css("[role=tab]")) == rooms
  }

  for link, look in left {
    tab.visit(link)
    expect look_of_loom(tab) == look
    expect tab.is_visible("Two words made this cloth. Yours will hang here.")
  }
}
