// Reads the two texts in which the page used to save its chest and its progress. If one is
// damaged, each thing in it is read by itself.
import json { Json, RawJson }
import ./chest { Cloth }
import ./swatches { Swatch }

// `unread` counts the cloths that couldn't be read, and is none if there's no telling how many.
pub data OldChest { cloths: List<Cloth>, unread: Int? = 0 }

pub data OldProgress {
  solved: List<Swatch> = [],
  last_opened: Swatch = Swatch { level: :ribbon, number: 1 },
}

OldChest is Json {
  is_saved = true
  skip unread
}

OldProgress is Json { is_saved = true }

data ChestOutline is Json { cloths: List<RawJson> }
data ProgressOutline is Json { solved: List<RawJson>, last_opened: RawJson? }

// These two always return something. They're optional because that's what a slot takes.
pub fn read_chest(text: Str) -> OldChest? {
  if json.try_decode<OldChest>(text) is some(whole) { return whole }
  outline = json.try_decode<ChestOutline>(text) else return salvage_chest(text)
  cloths = outline.cloths.filter_map(raw => json.try_decode<Cloth>(raw.text()))
  OldChest { cloths, unread: outline.cloths.size - cloths.size }
}

pub fn read_progress(text: Str) -> OldProgress? {
  // A list whose name is damaged would pass for an empty one.
  if json.try_decode<OldProgress>(text) is some(whole) and not whole.solved.is_empty() {
    return whole
  }

  outline = json.try_decode<ProgressOutline>(text) else return salvage_progress(text)
  progress_from(outline.solved.map(raw => "{raw.text()}"), outline.last_opened?.text() else "")
}

fn progress_from(wins: [Text], last_opened: Str) -> OldProgress {
  var progress = OldProgress { solved: wins.filter_map(win => value_at_start<Swatch>(win)) }
  if value_at_start<Swatch>(last_opened) is some(swatch) { progress.last_opened = swatch }
  progress
}

// Even where the JSON is broken, each whole cloth can be found by the way that it begins.
fn salvage_chest(text: Str) -> OldChest {
  cloths = cut_before(`{"pair":`, text).filter_map(piece => value_at_start<Cloth>(piece))
  OldChest { cloths, unread: none }
}

fn salvage_progress(text: Str) -> OldProgress {
  pieces = cut_before(`{"level":`, text)

  // A last swatch that follows the end of the list, or a field's name, isn't a win.
  last = pieces.size - 1
  if last > 0 and (pieces[last - 1].has(']') or pieces[last - 1].ends_with(":")) {
    progress_from(pieces[..last], pieces[last])
  } else {
    progress_from(pieces, "")
  }
}

// Every piece but the first starts with `opening`.
fn cut_before(opening: Str, text: Str) -> List<Text> {
  var pieces = List<Text>()
  for piece in text.split_text(opening) {
    pieces.push(if pieces.is_empty() { "{piece}" } else { "{opening}{piece}" })
  }

  pieces
}

// The object that the text starts with, whatever comes after it.
fn value_at_start<T: Json + Owned>(text: Str) -> T? {
  for at, byte in text.bytes {
    if byte == '}' and json.try_decode<T>(text[..at + 1]) is some(found) { return found }
  }

  none
}
