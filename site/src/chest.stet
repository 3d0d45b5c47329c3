// The cloths that someone has woven, with the newest first.
import json { Json }
import ./swatches { Swatch }
import ./words { Pair }

pub data Cloth { pair: Pair, solved: Swatch? = none, woven_at: Moment = Moment.epoch() }
Cloth is Json

pub type Chest { pub readonly cloths: List<Cloth> }
  // Each pair is there just once.
  claim every later in 0..@cloths.size {
    every earlier in 0..later { @cloths[earlier].pair != @cloths[later].pair }
  }
  // The newest is first.
  claim every later in 0..@cloths.size {
    every earlier in 0..later { @cloths[earlier].woven_at >= @cloths[later].woven_at }
  }

// The weavings may come in any order, and several may be of one pair.
pub fn Chest.of(weavings: [Cloth]) -> Chest {
  // No weaving is lost, and nor is its star.
  claim every woven in weavings {
    any cloth in result.cloths { cloth.stands_for(woven) }
  }

  // No cloth, star or time is made up.
  claim every cloth in result.cloths { cloth.comes_from(weavings) }

  var by_pair = Map<Pair, Cloth>()
  for done, woven in weavings {
    invariant every pair, cloth in by_pair { cloth.pair == pair and cloth.comes_from(weavings) }
    invariant every earlier in weavings[..done] {
      by_pair.get(earlier.pair) is some(cloth) and cloth.stands_for(earlier)
    }

    by_pair.get_or_insert(woven.pair, woven).join(woven)
  }

  // The words settle a tie, so that every tab shows the same order.
  Chest {
    cloths: by_pair.values().sorted_by(cloth => (-cloth.woven_at.micros(), cloth.pair.key())),
  }
}

// A Moment can't be later than this, which is in the year 20237.
spec fn is_end_of_time(moment: Moment) -> Bool { moment.micros() == 1 << 59 }

// The time for a new weaving, which is the latest even if the device's clock has been put back.
pub fn Chest.next_time(self, now: Moment, last_woven_at: Moment) -> Moment {
  claim result >= now
  claim result > last_woven_at or is_end_of_time(last_woven_at)
  claim every cloth in @cloths { result > cloth.woven_at or is_end_of_time(cloth.woven_at) }

  newest = max(last_woven_at, @cloths.first()?.woven_at else Moment.epoch())
  max(now, newest + 1ms)
}

// A cloth that's just been woven goes to the top. The chest is made from `weavings` beforehand, and
// afterward from the new record and any of those that remain.
pub proof fn a_new_cloth_goes_on_top(
  weavings: [Cloth],
  records: Map<Text, Cloth>,
  woven: Cloth,
  now: Moment,
  last_woven_at: Moment,
  afterward: [Cloth],
) {
  require every cloth in weavings { not is_end_of_time(cloth.woven_at) }
  require woven.woven_at == Chest.of(weavings).next_time(now, last_woven_at)
  require afterward.has(record_for(woven, records))
  require every cloth in afterward { cloth == record_for(woven, records) or weavings.has(cloth) }
  claim Chest.of(afterward).cloths.first()?.pair == woven.pair
}

pub spec fn Cloth.stands_for(self, woven: Cloth) -> Bool {
  @pair == woven.pair
    and @woven_at >= woven.woven_at
    and (woven.solved is none or @solved is not none)
}

pub spec fn Cloth.comes_from(self, weavings: [Cloth]) -> Bool {
  (any woven in weavings { woven.pair == @pair and woven.woven_at == @woven_at })
    and (any woven in weavings { woven.pair == @pair and woven.solved == @solved })
}

// Two weavings of one pair make one cloth, which has the later place and either star.
fn Cloth.join(edit self, other: Cloth) {
  require @pair == other.pair
  claim @stands_for(old self) and @stands_for(other) and @comes_from([old self, other])

  @woven_at = max(@woven_at, other.woven_at)
  if @solved is none { @solved = other.solved }
}

// The one record that takes the place of all that the cloth's pair had.
pub fn record_for(cloth: Cloth, records: Map<Text, Cloth>) -> Cloth {
  claim result.stands_for(cloth)
  claim every _, other in records { other.pair != cloth.pair or result.stands_for(other) }

  var record = cloth
  for _, other in records {
    if other.pair == cloth.pair { record.join(other) }
  }

  record
}

// The saved records to replace when a pair is woven again, or to erase when it's removed.
pub fn keys_of(pair: Pair, records: Map<Text, Cloth>) -> List<Text> {
  // None of the pair's is missed, and no other cloth's is touched.
  claim every key: Text { result.has(key) == (records.get(key)?.pair == pair) }

  records.keys().filter(key => records.get(key)?.pair == pair)
}
