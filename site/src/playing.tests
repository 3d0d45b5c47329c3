// Steps that the page tests share. The first swatch is made by BRIDE × BEER and by PLUME × PEEL,
// and reveals the R of BEER.
import test_tabs { BrowserTab, css, open_blank_tab }

pub fn open_game(address: Str = "/") -> BrowserTab { open_saved_game([], address: address) }

// The browser starts with each of these keys and texts.
pub fn open_saved_game(texts: [(Str, Str)], address: Str = "/") -> BrowserTab {
  tab = open_blank_tab()
  for (key, text) in texts { tab.store(:local, key, text) }
  tab.visit(address)
  tab.set_frame_rate(4)
  tab
}

pub fn type_word(tab: BrowserTab, side: Str, word: Str) {
  tab.click("{side} letter 1")
  for key in word.chars { tab.press("{key}") }
}

// What's in one side's boxes, with _ for an empty one.
pub fn boxes(tab: BrowserTab, side: Str) -> Text {
  count = tab.count(css(".side-{side.lower_ascii()} input"))
  List.filled_by(count, i => tab.value("{side} letter {i + 1}").pad_start(1, fill: '_')).join("")
}

pub fn weave(tab: BrowserTab, across: Str, down: Str) {
  for button in [across, down, "Weave it"] { tab.click(button) }
}

pub fn weave_freely(tab: BrowserTab, across: Str, down: Str) {
  tab.click("Free loom")
  tab.type("Word across", across)
  tab.type("Word down", down)
  tab.click("Weave")
}

// Goes to the chest, and gives each cloth's title and star.
pub fn chest_of(tab: BrowserTab) -> List<Text> {
  tab.click(css("[role=tab]", showing: "Chest"))
  tab.texts(css(".sample"))
}

pub fn remove(tab: BrowserTab, title: Str) {
  _ = chest_of(tab)
  tab.click(css(".sample b", text: title))
  tab.click("Remove")
}

// This finds the word whether or not it's ruled out.
pub fn pick(tab: BrowserTab, word: Str) { tab.click(css(".words button", text: word)) }

pub fn both_words(tab: BrowserTab) -> Text { "{boxes(tab, "Across")} {boxes(tab, "Down")}" }

pub fn tallies(tab: BrowserTab) -> List<Text> { tab.texts(css(".tally")) }

pub fn verdict(tab: BrowserTab) -> Text { tab.texts(css(".verdict")).join("") }

pub fn listed_down(tab: BrowserTab) -> Text { tab.texts(css("#words-down button")).join(" ") }

// The letters that show a star, across first.
pub fn stars(tab: BrowserTab) -> Text {
  var starred = ""
  for side in ["Across", "Down"] {
    for i, letter in boxes(tab, side).bytes {
      is_starred = tab.count(css(".starred #box-{side.lower_ascii()}-{i}")) == 1
      if is_starred { starred.push_char(Char(letter)) }
    }
  }

  starred
}

// The words that are struck through, across first.
pub fn struck(tab: BrowserTab) -> Text { tab.texts(css(".ruled-out")).join(" ") }
