import test_tabs { BrowserTab, becomes_true, css }
import ./label_reader { InkedWord, words_on_label }
import ./plain_cloth { PlainCloth }
import ./playing { open_game, weave, weave_freely }
import ./png_reader { read_png }

with test_tabs

test "a wrong attempt can be saved as a picture" {
  set_time_limit(120s)
  tab = open_game()
  weave(tab, "ACORN", "DOOR")
  tab.click("Save picture")
  expect becomes_true(10s, () => tab.downloads().size == 1)
  file = tab.downloads()[0]
  expect file.name == "tartan-acorn-door.png"
  expect file.body[1..].starts_with("PNG")
  expect file.body.be32(16) == 1800 and file.body.be32(20) == 1800
}

test "a saved picture is its own pair's cloth, thread by thread" {
  set_time_limit(120s)
  tab = open_game()
  weave_freely(tab, "lumberjacked", "showpiece")
  tab.click("Save picture")
  expect becomes_true(10s, () => tab.downloads().size == 1)
  picture = read_png(tab.downloads()[0].body)
  cloth = PlainCloth("lumberjacked", "showpiece", 450, 450)
  for y in 0..450 {
    for x in 0..450 {
      may_be_label = x >= 125 and 405 <= y < 433
      if not may_be_label {
        cloth.expect_at(x, y, picture.pixel_at(4 * x + 2, 4 * y + 2))
      }
    }
  }
}

fn label_of(tab: BrowserTab, across: Str, down: Str) -> List<InkedWord> {
  earlier = tab.downloads().size
  weave_freely(tab, across, down)
  tab.click("Save picture")
  expect becomes_true(10s, () => tab.downloads().size > earlier)
  words_on_label(read_png(tab.downloads()[earlier].body))
}

test "a saved picture's label names its pair, across first" {
  set_time_limit(240s)
  tab = open_game()

  // Fonts differ from one machine to the next, so each word's look is learned from a label that
  // has it on both sides, where their order can't be wrong.
  (squirrels, crumbles) =
    (label_of(tab, "squirrel", "squirrel"), label_of(tab, "crumble", "crumble"))
  expect (squirrels.size, crumbles.size) == (3, 3)
  known = [("SQUIRREL", squirrels[0]), ("×", squirrels[1]), ("CRUMBLE", crumbles[0])]
  words = label_of(tab, "squirrel", "crumble").map(word => {
    known.filter(((_, look)) => word.looks_like(look)).map(((name, _)) => "{name}").join(" or ")
  })

  expect words.join(" ") == "SQUIRREL × CRUMBLE"
}

test "a shared cloth opens on the free loom" {
  set_time_limit(120s)
  tab = open_game()
  weave_freely(tab, "Zoë", "O'Neil")
  tab.click("Share cloth")
  expect (tab.copied() else "").ends_with("/?across=zoe&down=oneil")
  tab.visit("/?across=zoe&down=oneil")
  expect tab.name_of(css(".hanging")) == "The tartan of ZOE × ONEIL"
  expect (tab.value("Word across"), tab.value("Word down")) == ("ZOE", "ONEIL")
  tab.visit("/?across=zoe&down=123")
  expect tab.is_visible("Which two words weave this swatch?")
}

test "a shared swatch doesn't give its answer away" {
  set_time_limit(120s)
  tab = open_game()
  weave(tab, "BRIDE", "BEER")
  tab.click("Share this swatch")
  expect (tab.copied() else "").ends_with("/?size=ribbon&swatch=1")
}
