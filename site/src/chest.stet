// The cloths that someone has woven, with the newest first.
import json { Json }
import ./swatches { Swatch }
import ./words { Pair }

pub data Cloth { pair: Pair, solved: Swatch? = none }

pub type Chest { pub readonly cloths: List<Cloth> }

Cloth is Json
pub Chest is Json

pub fn Chest.new() -> Chest {
  claim result.cloths.is_empty()

  Chest { cloths: [] }
}

// A pair that's woven again moves to the top.
pub fn Chest.keep(edit self, cloth: Cloth) {
  // Any attempt is kept, just once.
  claim @cloths.first()?.pair == cloth.pair
  claim every i in 1..@cloths.size { @cloths[i].pair != cloth.pair }

  // It never pushes another cloth out.
  claim every other in old @cloths { other.pair == cloth.pair or @cloths.has(other) }

  // No cloth appears that wasn't woven, and the rest stay in their order.
  claim every kept in @cloths { kept.pair == cloth.pair or (old @cloths).has(kept) }
  claim @cloths[1..] == (old @cloths).filter(other => other.pair != cloth.pair)

  // A win gets its star, weaving it again doesn't lose that, and no star is made up.
  claim if cloth.solved is not none or every other in old @cloths { other.pair != cloth.pair } {
    @cloths[0] == cloth
  } else {
    (old @cloths).has(@cloths[0])
  }

  earlier_win = @cloths.first_where(other => other.pair == cloth.pair)?.solved
  newest = Cloth { ..cloth, solved: if cloth.solved is none { earlier_win } else { cloth.solved } }
  @remove(cloth.pair)
  @cloths.insert(0, newest)
}

pub fn Chest.remove(edit self, pair: Pair) {
  claim every cloth in old @cloths { @cloths.has(cloth) == (cloth.pair != pair) }

  // No cloth appears that wasn't there, and the rest stay in their order.
  claim every cloth in @cloths { (old @cloths).has(cloth) }
  claim @cloths == (old @cloths).filter(cloth => cloth.pair != pair)

  @cloths.retain(cloth => cloth.pair != pair)
}
