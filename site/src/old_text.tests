// Every way to damage one character of a text: it's lost, replaced, or has another put before it.
fn damaged_copies(text: Str) -> List<Text> {
  var copies = List<Text>()
  for at in 0..text.size {
    copies.push("{text[..at]}{text[at + 1..]}")
    for stray in `?"{}[],:`.chars {
      for rest in [at, at + 1] { copies.push("{text[..at]}{stray}{text[rest..]}") }
    }
  }

  copies
}

fn chest_text(cloths: [Text]) -> Text { `{"cloths":[` + cloths.join(",") + "]}" }

fn progress_text(wins: [Text], last_opened: Str) -> Text {
  `{"solved":[` + wins.join(",") + "],{last_opened}" + "}"
}

fn choice_text(swatch: Swatch) -> Text { `"last_opened":` + json.encode(swatch) }

fn texts_of<T: Json>(items: [T]) -> List<Text> { items.map(item => json.encode(item)) }

type FewCloths = List<Cloth> where it.size <= 2
type FewWins = List<Swatch> where it.size <= 2

// No. 12 with a digit lost is No. 1, and no reader could tell that it had been damaged.
type LowSwatch = Swatch where it.number < 10

test "damage to one cloth costs no other" (above: FewCloths, victim: Cloth, below: FewCloths) {
  set_time_limit(120s)
  for damaged in damaged_copies(json.encode(victim)) {
    found = read_chest(chest_text(texts_of(above) + [damaged] + texts_of(below)))?.cloths else []
    expect 0 <= found.size - above.size - below.size <= 1
    expect found[..above.size] == above and found[found.size - below.size..] == below
  }
}

test "damage to one win costs no other, and makes none up" (
  earlier: FewWins,
  victim: LowSwatch,
  later: FewWins,
  chosen: Swatch,
) {
  set_time_limit(120s)
  for damaged in damaged_copies(json.encode(victim)) {
    wins = texts_of(earlier) + [damaged] + texts_of(later)
    found = read_progress(progress_text(wins, choice_text(chosen))) else OldProgress {}
    expect found.solved == earlier + later or found.solved == earlier + [victim] + later
    expect found.last_opened == chosen
  }
}

test "damage to the last chosen swatch changes no win" (wins: FewWins, chosen: Swatch) {
  set_time_limit(120s)
  for damaged in damaged_copies(choice_text(chosen)) {
    expect read_progress(progress_text(texts_of(wins), damaged))?.solved == wins
  }
}

test "a save that's cut short keeps all that comes before the cut" (
  cloths: FewCloths,
  wins: FewWins,
  chosen: Swatch,
) {
  set_time_limit(120s)
  chest = chest_text(texts_of(cloths))
  for size in 0..chest.size {
    whole = count_within(size - `{"cloths":[`.size, texts_of(cloths))
    expect read_chest(chest[..size])?.cloths == cloths[..whole]
  }

  progress = progress_text(texts_of(wins), choice_text(chosen))
  for size in 0..progress.size {
    whole = count_within(size - `{"solved":[`.size, texts_of(wins))
    expect read_progress(progress[..size])?.solved == wins[..whole]
  }
}

// How many of the items fit in this many bytes, with commas between them.
fn count_within(size: Int, items: [Text]) -> Int {
  List.filled_by(items.size, i => items[..i + 1].join(",")).count(start => start.size <= size)
}
