// The cloths that someone has woven, with the newest first.
import json { Json }
import ./swatches { Swatch }
import ./words { Pair }

pub data Cloth { pair: Pair, solved: Swatch? = none, woven_at: Moment = Moment.epoch() }
Cloth is Json

pub type Chest { pub readonly cloths: List<Cloth> }
  // Each pair is there just once.
  claim every later in 0..@cloths.size {
    every earlier in 0..later { @cloths[earlier].pair != @cloths[later].pair }
  }

// The weavings may come in any order, and several may be of one pair.
pub fn Chest.of(weavings: [Cloth]) -> Chest {
  // No weaving is lost, and nor is its star.
  claim every woven in weavings {
    any cloth in result.cloths { cloth.stands_for(woven) }
  }

  // No cloth, star or time is made up.
  claim every cloth in result.cloths { cloth.comes_from(weavings) }

  // The newest is first.
  claim every i in 1..result.cloths.size {
    result.cloths[i - 1].woven_at >= result.cloths[i].woven_at
  }

  var by_pair = Map<Pair, Cloth>()
  for done, woven in weavings {
    invariant every pair, cloth in by_pair { cloth.pair == pair and cloth.comes_from(weavings) }
    invariant every earlier in weavings[..done] {
      by_pair.get(earlier.pair) is some(cloth) and cloth.stands_for(earlier)
    }

    by_pair.get_or_insert(woven.pair, woven).join(woven)
  }

  // The words settle a tie, so that every tab shows the same order.
  Chest {
    cloths: by_pair.values().sorted_by(cloth => (-cloth.woven_at.micros(), cloth.pair.key())),
  }
}

pub spec fn Cloth.stands_for(self, woven: Cloth) -> Bool {
  @pair == woven.pair
    and @woven_at >= woven.woven_at
    and (woven.solved is none or @solved is not none)
}

pub spec fn Cloth.comes_from(self, weavings: [Cloth]) -> Bool {
  (any woven in weavings { woven.pair == @pair and woven.woven_at == @woven_at })
    and (any woven in weavings { woven.pair == @pair and woven.solved == @solved })
}

// Two weavings of one pair make one cloth, which has the later place and either star.
pub fn Cloth.join(edit self, other: Cloth) {
  require @pair == other.pair
  claim @stands_for(old self) and @stands_for(other) and @comes_from([old self, other])

  @woven_at = max(@woven_at, other.woven_at)
  if @solved is none { @solved = other.solved }
}

// The saved records to replace when a pair is woven again, or to erase when it's removed.
pub fn keys_of(pair: Pair, records: Map<Text, Cloth>) -> List<Text> {
  // None of the pair's is missed, and no other cloth's is touched.
  claim every key: Text { result.has(key) == (records.get(key)?.pair == pair) }

  records.keys().filter(key => records.get(key)?.pair == pair)
}
