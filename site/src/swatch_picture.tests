// Reads every square of a swatch back from the page. A square is written as its yarns, in brackets
// if it has stitches, and then ! if it has a cross.
import test_tabs { BrowserTab, css }
import ./pixels { Canvas, Yarn, dyed_yarns }
import ./playing { both_words, boxes, open_game, type_word }

with test_tabs

const yarns: List<Yarn> = dyed_yarns + [
  Yarn { name: "|", color: undyed_warp },
  Yarn { name: "-", color: undyed_weft },
  Yarn { name: "#", color: undyed_solid },
]

fn painted(swatch: Canvas, column: Int, row: Int) -> Text {
  (left, top) = (30 + 120 * column, 30 + 120 * row)
  shown = swatch.dyes_at(left + 48, top + 24, 6, yarns: yarns)
  has_stitches = swatch.pixel_at(left + 50, top + 10).r > 250
  middle = swatch.pixel_at(left + 60, top + 60)
  written(shown, has_stitches, (middle.r, middle.g, middle.b) == (200, 16, 32))
}

// `across` and `down` are a letter each, or _ for an empty box.
fn expected(across: Str, down: Str, should_be_solid: Bool) -> Text {
  is_dyed = across != "_" and down != "_"
  var shown: List<Text> = [across.replace("_", "|"), down.replace("_", "-")]
  if is_dyed and across == down { shown = [across] }
  if should_be_solid and not is_dyed {
    shown = [[across, down].first_where(letter => letter != "_") else "#"]
  }

  is_wrong = is_dyed and (across == down) != should_be_solid
  written(shown.sorted().join(""), should_be_solid, is_wrong)
}

fn written(shown: Str, has_stitches: Bool, has_cross: Bool) -> Text {
  cross = if has_cross { "!" } else { "" }
  if has_stitches { "[{shown}]{cross}" } else { "{shown}{cross}" }
}

fn expect_squares(tab: BrowserTab, answer_across: Str, answer_down: Str) {
  swatch = Canvas(tab, "#swatch")
  across = boxes(tab, "Across").lower_ascii()
  down = boxes(tab, "Down").lower_ascii()
  for row in 0..answer_down.size {
    for column in 0..answer_across.size {
      should_be_solid = answer_across[column] == answer_down[row]
      expect (column, row, painted(swatch, column, row))
        == (column, row, expected(across[column..column + 1], down[row..row + 1], should_be_solid))
    }
  }
}

test "nothing is left of the last swatch when another is opened" {
  set_time_limit(120s)
  tab = open_game()
  type_word(tab, "Across", "acorn")
  (button, across, down) = each(("Skip", "water", "tart"), ("Scarf", "scroll", "quill"))
  tab.click(button)
  expect_squares(tab, across, down)
}

test "every square of every size is painted right, at first, when wrong and when solved" {
  set_time_limit(180s)
  (size, across, down, revealed) = each(
    ("ribbon", "llama", "hail", "_____ H___"),
    ("scarf", "riddle", "dream", "______ ___A_"),
    ("shawl", "scallop", "pillow", "_______ _____W"),
    ("kilt", "corridor", "outpost", "____I___ _______"),
  )

  tab = open_game("/?size={size}&swatch=50")
  expect both_words(tab) == revealed
  expect_squares(tab, across, down)

  // These words end alike, so even the last square is wrong.
  type_word(tab, "Across", "abcdefgh"[8 - across.size..])
  type_word(tab, "Down", "bcdefgh"[7 - down.size..])
  expect painted(Canvas(tab, "#swatch"), across.size - 1, down.size - 1) == "h!"
  expect_squares(tab, across, down)

  type_word(tab, "Across", across)
  type_word(tab, "Down", down)
  expect_squares(tab, across, down)
  tab.click("Weave it")
  expect tab.texts(css(".score")) == ["1 of 50 solved"]
}
