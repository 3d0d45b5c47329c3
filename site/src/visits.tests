// Random visits to a few swatches, for page tests. Each is some moves, and then a way to leave.
import random
import test_tabs { BrowserTab, css }
import ./letters { Letter }
import ./moves { Move }
import ./playing { both_words }
import ./sharing
import ./swatches { Swatch }
import ./words { Side }

// There are few swatches to go to, so that the same ones come up again.
type Place = first | second | scarf
pub type Way = reload | next | choose(Place) | link(Place)

// Every way of leaving comes up, in a random order, and each after a few random moves.
pub fn drawn_visits(seed: u64) -> List<(List<Move>, Way)> {
  var rng = random.new(seed), visits = List<(List<Move>, Way)>()
  var ways: List<Way> = [:reload, :next, :reload, :next]
  for place in Place.all { ways.extend([:choose(place), :link(place)]) }
  rng.shuffle(edit ways)
  for way in ways {
    var moves: List<Move> = [:hint, :weave, :start_over]
    for side in Side.all {
      moves.push(:write(side, u8(rng.below(4)), Letter.all[rng.below(26)]))
      moves.push(:write(side, u8(rng.below(4)), none))
      moves.extend([:pick(side, 0), :clear(side), :carry_to(side)])
    }

    rng.shuffle(edit moves)
    moves.truncate(rng.below(6))
    visits.push((moves, way))
  }

  visits
}

table swatch_at(place: Place) -> Swatch {
  :first  => Swatch { level: :ribbon, number: 1 }
  :second => Swatch { level: :ribbon, number: 2 }
  :scarf  => Swatch { level: :scarf, number: 1 }
}

fn press_if_enabled(tab: BrowserTab, button: Str) {
  if tab.count(button) == 1 and tab.is_enabled(button) { tab.click(button) }
}

// Makes one of a visit's moves on the page.
pub fn play(tab: BrowserTab, move: Move) {
  match move {
    :write(side, at, letter) =>
      tab.press_in("{side.title} letter {at + 1}", letter?.name else "delete")
    :pick(side, at) => press_if_enabled(tab, css("#words-{side.name} button:nth-child({at + 1})"))
    :clear(side) => tab.click("Clear {side.name}")
    :carry_to(side) => press_if_enabled(tab, "Carry over to the word {side.name}")
    :hint => press_if_enabled(tab, "Hint")
    :weave => press_if_enabled(tab, "Weave it")
    :start_over => press_if_enabled(tab, "Start over")
    else => panic("no visit has that move")
  }
}

pub fn go(tab: BrowserTab, way: Way) {
  match way {
    :reload => tab.reload()
    :next => for button in ["Skip", "Next swatch"] { press_if_enabled(tab, button) }
    :choose(place) => {
      tab.click(swatch_at(place).level.title)
      tab.type("Swatch", tab.texts(css("option"))[swatch_at(place).number - 1])
    }
    :link(place) => tab.visit("/{sharing.swatch_query(swatch_at(place))}")
  }
}

pub fn link_to_open_swatch(tab: BrowserTab) -> Text {
  size = tab.texts(css(".segmented [aria-pressed=true]"))[0].lower_ascii()
  "/?size={size}&swatch={tab.value("Swatch")}"
}

// The letters, the number of stars, the picked words and what the searches found.
pub fn look_of_loom(tab: BrowserTab) -> Text {
  lists = tab.texts(css(".tally, .words [aria-pressed=true], .words button:last-of-type"))
  "{both_words(tab)}, {tab.count(css(".starred"))} stars, {lists.join(", ")}"
}
