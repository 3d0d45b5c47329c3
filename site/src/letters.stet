// The alphabet, and the yarn that stands for each letter.
import json { Json }

pub data Color { red: u8, green: u8, blue: u8 }

pub fn rgb(red: u8, green: u8, blue: u8) -> Color { Color { red, green, blue } }

pub fn Color.css(self) -> Text { "rgb({@red} {@green} {@blue})" }

// Whether black is easier to read on this color than white is.
pub fn Color.is_pale(self) -> Bool { 3 * Int(@red) + 6 * Int(@green) + Int(@blue) > 1300 }

// Vowels are broad, dark grounds and rare letters are bright pinstripes, as in a real tartan, so
// that almost any word makes a handsome cloth. `threads` is the width of the letter's stripe.
pub table Letter | dye_name: Str | dye: Color         | threads: Size {
  a              | "Pine"        | rgb(29, 90, 58)    | 16
  b              | "Bluebell"    | rgb(44, 86, 176)   | 8
  c              | "Teal"        | rgb(21, 125, 128)  | 8
  d              | "Walnut"      | rgb(116, 78, 42)   | 8
  e              | "Indigo"      | rgb(28, 47, 98)    | 16
  f              | "Fawn"        | rgb(176, 141, 96)  | 6
  g              | "Fern"        | rgb(47, 148, 80)   | 6
  h              | "Rust"        | rgb(194, 96, 42)   | 6
  i              | "Peat"        | rgb(26, 24, 27)    | 12
  j              | "Juniper"     | rgb(99, 191, 165)  | 4
  k              | "Rowan"       | rgb(232, 58, 47)   | 4
  l              | "Moss"        | rgb(118, 133, 58)  | 8
  m              | "Slate"       | rgb(93, 102, 112)  | 8
  n              | "Woad"        | rgb(95, 143, 192)  | 6
  o              | "Madder"      | rgb(168, 36, 43)   | 16
  p              | "Heather"     | rgb(157, 114, 172) | 6
  q              | "Foxglove"    | rgb(194, 58, 124)  | 4
  r              | "Bramble"     | rgb(104, 22, 40)   | 10
  s              | "Fleece"      | rgb(248, 242, 224) | 4
  t              | "Gorse"       | rgb(217, 165, 32)  | 4
  u              | "Damson"      | rgb(96, 42, 108)   | 12
  v              | "Violet"      | rgb(111, 76, 196)  | 4
  w              | "Mist"        | rgb(160, 208, 232) | 4
  x              | "Thrift"      | rgb(240, 146, 168) | 4
  y              | "Primrose"    | rgb(244, 220, 85)  | 4
  z              | "Lichen"      | rgb(165, 203, 84)  | 4
}

Letter is Json

// Two colors can be told apart if their red, green and blue differ by at least this much in all.
pub spec fn are_distinct(one: Color, other: Color) -> Bool {
  (Int(one.red) - other.red).abs()
      + (Int(one.green) - other.green).abs()
      + (Int(one.blue) - other.blue).abs()
    >= 60
}

// If two letters had nearly the same dye, their crossing would pass for a solid square.
claim every one: Letter {
  every other: Letter { one == other or are_distinct(one.dye, other.dye) }
}

pub fn Letter.capital(self) -> Text { @name.upper_ascii() }
