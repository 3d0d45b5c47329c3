// Reads the two texts in which the page used to save its chest and its progress.
import json { Json }
import ./chest { Cloth }
import ./swatches { Swatch }

pub data OldChest { cloths: List<Cloth> }

pub data OldProgress {
  solved: List<Swatch> = [],
  last_opened: Swatch = Swatch { level: :ribbon, number: 1 },
}

OldChest is Json
OldProgress is Json

pub fn read_chest(text: Str) -> OldChest? { json.try_decode<OldChest>(text) }

pub fn read_progress(text: Str) -> OldProgress? { json.try_decode<OldProgress>(text) }
