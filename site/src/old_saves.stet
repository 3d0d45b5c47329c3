// What the page saved before each cloth and win had a record of its own. It's read on every visit
// and never written, so there's no move for a crash or a second tab to interrupt.
import json { Json }
import storage
import ./chest { Cloth }
import ./swatches { Swatch }

data OldChest { cloths: List<Cloth> }

data OldProgress {
  solved: List<Swatch> = [],
  last_opened: Swatch = Swatch { level: :ribbon, number: 1 },
}

OldChest is Json
OldProgress is Json

live chest = storage.slot("chest", OldChest { cloths: [] })
live progress = storage.slot("progress", OldProgress {})

pub live cloths = backdated(@chest.value.cloths)
pub live wins = @progress.value.solved
pub live last_opened = @progress.value.last_opened

// These cloths have an order and no times, so they get times from long before any new weaving.
fn backdated(newest_first: [Cloth]) -> List<Cloth> {
  List.filled_by(newest_first.size, i => Cloth { ..newest_first[i], woven_at: Moment.from_ms(-i) })
}
