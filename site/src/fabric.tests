import ./samples { pair, word }

fn names(colors: [Color]) -> Text {
  colors.map(color => Letter.all.first_where(letter => letter.dye == color)?.name else "?").join("")
}

// K, T and S have four threads each, and H has six.
expect names(threads(word("kht"), 40)) == "kkhhhhhhtttthhhhhhkkkkhhhhhhtttthhhhhhkk"
expect names(threads(word("st"), 9)) == "ttssssttt"
expect names(threads(word("s"), 7)) == "sssssss"

test "the longest word has all twelve stripes, and turns back at the last" {
  expect names(threads(word("jkqstvhwxyzf"), 108)[54..])
    == "jjkkkkqqqqssssttttvvvvhhhhhhwwwwxxxxyyyyzzzzffffffzzzz"
}

test "the word across runs from side to side, and only matching stripes cross in a solid square" {
  cloth = tartan(pair("kt", "ks"), 12, 8)
  rows = List.filled_by(8, y => names(List.filled_by(12, x => cloth.color_at(x, y))))
  expect rows == [
    "ttsskkssttss",
    "tsstkssktsst",
    "kkttkkkkkktt",
    "kttkkkkkkttk",
    "ttkkkkkkttkk",
    "tkktkkkktkkt",
    "ssttsskksstt",
    "sttsskksstts",
  ]
}
