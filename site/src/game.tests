import random
import test_tabs { BrowserTab, css, open_tab }
import ./playing { both_words, chest_of, open_game, tallies, type_word }

with test_tabs

test "an unfinished swatch comes back with its hints, its picked word and its search" {
  set_time_limit(120s)
  tab = open_game()
  for button in ["Hint", "Hint", "BEAR", "Skip"] { tab.click(button) }
  type_word(tab, "Across", "z")
  tab.reload()
  tab.type("Swatch", "No. 1")
  expect both_words(tab) == "B____ BEAR" and tab.count(css(".starred")) == 3
  expect tallies(tab) == ["27 of 276", "3 of 288, 1 left"]
  tab.click("BEAR, ruled out")
  expect both_words(tab) == "B____ B__R"
  tab.type("Swatch", "No. 2")
  expect both_words(tab) == "Z___R ____"
  expect tab.is_visible("Chest") and chest_of(tab).is_empty()
  expect tab.has_text(css(".empty"), "Nothing here yet.")
}

test "a solved swatch comes back with no verdict, and Start over leaves its win and its cloth" {
  set_time_limit(120s)
  tab = open_game()
  while tab.is_enabled("Hint") { tab.click("Hint") }
  tab.click("Weave it")
  tab.reload()
  expect both_words(tab) == "BRIDE BEER" and tab.is_visible("Every square fits. Weave it!")
  tab.click("Start over")
  tab.reload()
  expect both_words(tab) == "_____ ___R" and tab.count(css(".starred")) == 1
  expect tab.is_disabled("Start over") and tab.texts(css(".score")) == ["1 of 50 solved"]
  expect tab.is_visible("Chest (1)") and chest_of(tab) == ["BRIDE × BEER ★ Solved Ribbon No. 1"]
}

test "Start over takes away the verdict, leaves other swatches, and needs something to change" {
  set_time_limit(120s)
  tab = open_game("/?size=ribbon&swatch=2")
  type_word(tab, "Across", "z")
  tab.type("Swatch", "No. 1")
  for is_picked in [true, false] {
    tab.click("BEER")
    expect tab.is_enabled("Start over") == is_picked
  }

  for button in ["BRIDE", "BEER", "Weave it", "Start over", "BRIDE", "BEER"] { tab.click(button) }
  expect tab.is_visible("Every square fits. Weave it!")

  // The loom is bare again, but the cloth's caption still gives the verdict.
  for button in ["Weave it", "BRIDE", "BEER", "Start over"] { tab.click(button) }
  expect tab.is_visible("Two words made this cloth. Yours will hang here.")
  expect tab.is_disabled("Start over")
  tab.click("Next swatch")
  expect both_words(tab) == "Z___R ____"
}

test "Start over fits beside the other buttons, from a phone to a desktop" {
  set_time_limit(120s)
  tab = open_game()
  playing.weave(tab, "BRIDE", "BEER")
  for width in [320, 390, 710, 1130] {
    tab.resize(width, 700)
    button = tab.bounding_box("Start over")
    expect button.x >= 0.0 and button.x + button.width <= F64(width)
    expect not tab.overflows_horizontally("Start over")
    expect tab.bounding_boxes(css(".actions button")).count(box => box.overlaps(button)) == 1
  }
}

test "two tabs' changes to a swatch add up, and looking at it isn't a change" {
  set_time_limit(120s)
  (one, other, idle) = (open_game(), open_game(), open_game())
  one.click("Hint")
  other.click("DOOR")
  idle.click("Clear across")
  idle.click("Skip")
  idle.type("Swatch", "No. 1")
  one.reload()
  for tab in [one, other, idle] { expect both_words(tab) == "B____ DOOR" }
}

test "playing a linked swatch doesn't count as choosing it" {
  set_time_limit(120s)
  tab = open_game()
  tab.click("Skip")
  tab.visit("/?size=scarf&swatch=4")
  tab.click("MITTEN")
  tab.visit("/")
  expect link_to_open_swatch(tab) == "/?size=ribbon&swatch=2"
}

test "a swatch whose save is damaged or breaks the rules opens fresh, and no other does" {
  set_time_limit(120s)
  tab = open_game("/?size=ribbon&swatch=2")
  type_word(tab, "Across", "z")
  tab.type("Swatch", "No. 1")
  for button in ["Hint", "BEAR"] { tab.click(button) }
  whole = tab.stored_file("rounds/ribbon-1")?.text() else panic("it wasn't saved")
  for (part, damaged) in [
    (`"across":{`, `"across":`),                                    // It isn't JSON.
    (`"letter":"b"`, `"letter":"p"`),                               // The stars are of two answers.
    (`"position":0`, `"position":9`),                               // A star is off the loom.
    (`{"stripe":{"side":"down","position":3},"letter":"r"},`, ""),  // The first star is missing.
    (`"b",null,null,null,null`, `"b",null`),                        // There are too few boxes.
    (`"b","e","a","r"`, `"b","x","a","r"`),                         // The pick isn't listed.
    (`"b","e","a","r"`, `"w","o","o","l"`),                         // The search doesn't find it.
    (`"b","e","a","r"`, `"b",null,"a","r"`),                        // It has a gap.
  ] {
    expect whole.contains(part)
    tab.store_file("rounds/ribbon-1", whole.replace(part, damaged).bytes)
    tab.reload()
    expect both_words(tab) == "_____ ___R" and tab.count(css(".starred")) == 1
  }

  tab.click("Skip")
  expect both_words(tab) == "Z___R ____"
}

// There are few swatches to go to, so that the same ones come up again.
type Place = first | second | scarf
type Way = reload | next | choose(Place) | link(Place)

type Play =
  | write(Side, u8, Letter?)
  | pick(Side)
  | clear(Side)
  | carry(Side)
  | hint
  | weave
  | start_over

// Every way of leaving comes up, in a random order, and each after a few random moves.
fn drawn_visits(seed: u64) -> List<(List<Play>, Way)> {
  var rng = random.new(seed), visits = List<(List<Play>, Way)>()
  var ways: List<Way> = [:reload, :next, :reload, :next]
  for place in Place.all { ways.extend([:choose(place), :link(place)]) }
  rng.shuffle(edit ways)
  for way in ways {
    var moves: List<Play> = [:hint, :weave, :start_over]
    for side in Side.all {
      moves.push(:write(side, u8(rng.below(4)), Letter.all[rng.below(26)]))
      moves.push(:write(side, u8(rng.below(4)), none))
      moves.extend([:pick(side), :clear(side), :carry(side)])
    }

    rng.shuffle(edit moves)
    moves.truncate(rng.below(6))
    visits.push((moves, way))
  }

  visits
}

table swatch_at(place: Place) -> Swatch {
  :first  => Swatch { level: :ribbon, number: 1 }
  :second => Swatch { level: :ribbon, number: 2 }
  :scarf  => Swatch { level: :scarf, number: 1 }
}

fn press_if_enabled(tab: BrowserTab, button: Str) {
  if tab.count(button) == 1 and tab.is_enabled(button) { tab.click(button) }
}

fn play(tab: BrowserTab, move: Play) {
  match move {
    :write(side, at, letter) =>
      tab.press_in("{side.title} letter {at % 4 + 1}", letter?.name else "delete")
    :pick(side) => press_if_enabled(tab, css("#words-{side.name} button:first-child"))
    :clear(side) => tab.click("Clear {side.name}")
    :carry(side) => press_if_enabled(tab, "Carry over to the word {side.name}")
    :hint => press_if_enabled(tab, "Hint")
    :weave => press_if_enabled(tab, "Weave it")
    :start_over => press_if_enabled(tab, "Start over")
  }
}

fn go(tab: BrowserTab, way: Way) {
  match way {
    :reload => tab.reload()
    :next => for button in ["Skip", "Next swatch"] { press_if_enabled(tab, button) }
    :choose(place) => {
      tab.click(swatch_at(place).level.title)
      tab.type("Swatch", tab.texts(css("option"))[swatch_at(place).number - 1])
    }
    :link(place) => tab.visit("/{sharing.swatch_query(swatch_at(place))}")
  }
}

fn link_to_open_swatch(tab: BrowserTab) -> Text {
  size = tab.texts(css(".segmented [aria-pressed=true]"))[0].lower_ascii()
  "/?size={size}&swatch={tab.value("Swatch")}"
}

// The letters, the number of stars, the picked words and what the searches found.
fn look_of_loom(tab: BrowserTab) -> Text {
  lists = tab.texts(css(".tally, .words [aria-pressed=true], .words button:last-of-type"))
  "{both_words(tab)}, {tab.count(css(".starred"))} stars, {lists.join(", ")}"
}

test "whatever is done and however it's left, each swatch opens as it was" {
  set_time_limit(240s)
  visits = drawn_visits(each(1, 2, 3, 4))
  tab = open_game()
  var left = Map<Text, Text>()
  for (moves, way) in visits {
    for move in moves { play(tab, move) }
    left[link_to_open_swatch(tab)] = look_of_loom(tab)
    rooms = tab.texts(css("[role=tab]"))
    go(tab, way)
    if left.get(link_to_open_swatch(tab)) is some(look) {
      expect look_of_loom(tab) == look
    } else {
      expect both_words(tab).replace("_", "").trim().size == 1 and tab.count(css(".starred")) == 1
    }

    // Opening a swatch adds nothing to the chest.
    expect tab.texts(css("[role=tab]")) == rooms
  }

  for link, look in left {
    tab.visit(link)
    expect look_of_loom(tab) == look
    expect tab.is_visible("Two words made this cloth. Yours will hang here.")
  }
}

// The model of each swatch is a tab in a browser of its own, which makes all that swatch's moves.
test "in whichever tabs a swatch is played, they all show what one tab alone would" {
  set_time_limit(240s)
  seed: u64 = each(5, 6)
  var rng = random.new(seed), alone = Map<Text, BrowserTab>()
  tabs = [open_game(), open_game(), open_game()]
  for (moves, way) in drawn_visits(seed) {
    for move in moves {
      tab = tabs[rng.below(tabs.size)]
      play(tab, move)
      play(model_of(tab, edit alone), move)
    }

    go(tabs[rng.below(tabs.size)], way)
    for tab in tabs {
      expect look_of_loom(tab) == look_of_loom(model_of(tab, edit alone))
    }
  }
}

fn model_of(tab: BrowserTab, edit alone: Map<Text, BrowserTab>) -> BrowserTab {
  link = link_to_open_swatch(tab)
  if alone.get(link) is some(model) { return model }
  model = open_tab(link, browser: link)
  model.set_frame_rate(4)
  alone[link] = model
  model
}

test "whatever has been done on whichever swatch, undo and redo change nothing" {
  set_time_limit(240s)
  var rng = random.new(7)
  tab = open_game()
  for (moves, way) in drawn_visits(7) {
    // Typing is what gives the browser something to undo.
    type_word(tab, Side.all[rng.below(2)].title, ["b", "Ab", "oo"][rng.below(3)])
    go(tab, way)
    for move in moves { play(tab, move) }
    look = look_of_loom(tab)
    for key in ["ctrl+z", "ctrl+z", ["ctrl+y", "ctrl+shift+z"][rng.below(2)]] {
      tab.press(key)
      expect look_of_loom(tab) == look
    }
  }
}
