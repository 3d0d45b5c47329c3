// The cloths that someone has woven, with the newest first.
import json { Json }
import ./swatches { Swatch }
import ./words { Pair }

pub data Cloth { pair: Pair, solved: Swatch? = none }

pub type Chest { pub readonly cloths: List<Cloth> }

Cloth is Json
pub Chest is Json

pub fn Chest.new() -> Chest { Chest { cloths: [] } }

// A pair that's woven again moves to the top.
pub fn Chest.keep(edit self, cloth: Cloth) {
  // Any attempt is kept, just once.
  claim @cloths.first()?.pair == cloth.pair
  claim every i in 1..@cloths.size { @cloths[i].pair != cloth.pair }

  // It never pushes another cloth out.
  claim every other in old @cloths { other.pair == cloth.pair or @cloths.has(other) }

  earlier_win = @cloths.first_where(other => other.pair == cloth.pair)?.solved
  newest = Cloth { ..cloth, solved: if cloth.solved is none { earlier_win } else { cloth.solved } }
  @remove(cloth.pair)
  @cloths.insert(0, newest)
}

pub fn Chest.remove(edit self, pair: Pair) {
  claim every cloth in old @cloths { @cloths.has(cloth) == (cloth.pair != pair) }

  @cloths.retain(cloth => cloth.pair != pair)
}
