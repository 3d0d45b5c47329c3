// The state of the chest, and how it's saved.
import page
import storage
import ./chest { Chest, Cloth, keys_of }
import ./marks { marks }
import ./old_saves
import ./swatches { Swatch }
import ./words { Pair }

// Every save has a new key, so it never replaces a record that this tab hasn't read.
live records = storage.records<Cloth>("cloths")
live removed_old = marks("removed_old_cloths")
live last_woven_at = storage.slot("last_woven_at", Moment.epoch(), shows_notice: false)

// The cloths that this tab has removed since it was loaded, oldest first.
var removals = List<Cloth>()

pub live is_loading = @records.is_loading or @removed_old.is_loading

live old_cloths = old_saves.cloths.filter(cloth => not @removed_old.all.has(cloth.pair.key()))
live chest = Chest.of(if @is_loading { [] } else { @records.all.values() + @old_cloths })
pub live cloths = @chest.cloths

// How many saved cloths couldn't be read, or none if there's no telling.
pub live unread: Int? = if @records.is_unavailable {
  none
} else {
  old_saves.unread_cloths.map(count => count + @records.unreadable.size)
}

pub fn add(pair: Pair, solved: Swatch? = none) {
  // A new cloth goes on top, even if the device's clock has been put back.
  newest = max(@last_woven_at.value, @cloths.first()?.woven_at else Moment.epoch())
  woven_at = max(Clock.now(), newest + 1ms)
  @last_woven_at.set(woven_at)
  put(Cloth { pair, solved, woven_at })
}

fn put(take cloth: Cloth) {
  for key in keys_of(cloth.pair, @records.all) {
    cloth.join(@records.all.get(key) else panic("its key was just found"))
    @records.remove(key)
  }

  @records.set(page.uuid(), cloth)
}

// Returns the number by which to undo this removal.
pub fn remove(cloth: Cloth) -> Size {
  for key in keys_of(cloth.pair, @records.all) { @records.remove(key) }
  if @old_cloths.any(other => other.pair == cloth.pair) { @removed_old.add(cloth.pair.key()) }
  @removals.push(cloth)
  @removals.size - 1
}

// The cloth keeps its time, and so its place. If its pair has been woven since, it takes that
// weaving's place, even if that was removed too.
pub fn undo(removal: Size) {
  for cloth in @removals[removal..] {
    if cloth.pair == @removals[removal].pair { put(cloth) }
  }
}
