// The state of the chest, and how it's saved.
import page
import storage
import ./chest { Chest, Cloth, keys_of, record_for }
import ./marks { marks }
import ./old_saves
import ./swatches { Swatch }
import ./words { Pair }

// Every save has a new key, so it never replaces a record that this tab hasn't read.
live records = storage.records<Cloth>("cloths")
live removed_old = marks("removed_old_cloths")
live last_woven_at = storage.slot("last_woven_at", Moment.epoch(), shows_notice: false)

// The cloths that this tab has removed since it was loaded, oldest first.
var removals = List<Cloth>()

pub live is_loading = @records.is_loading or @removed_old.is_loading

live old_cloths = old_saves.cloths.filter(cloth => not @removed_old.all.has(cloth.pair.key()))
live chest = Chest.of(if @is_loading { [] } else { @records.all.values() + @old_cloths })
pub live cloths = @chest.cloths

// How many saved cloths couldn't be read, or none if there's no telling.
pub live unread: Int? = if @records.is_unavailable {
  none
} else {
  old_saves.unread_cloths.map(count => count + @records.unreadable.size)
}

pub fn add(pair: Pair, solved: Swatch? = none) {
  // The cloth is saved with the time that puts it on top.
  claim before put(cloth) {
    cloth.pair == pair and Chest.next_time returned cloth.woven_at
  }

  woven_at = @chest.next_time(Clock.now(), @last_woven_at.value)
  @last_woven_at.set(woven_at)
  put(Cloth { pair, solved, woven_at })
}

fn put(cloth: Cloth) {
  record = record_for(cloth, @records.all)
  for key in keys_of(cloth.pair, @records.all) { @records.remove(key) }
  @records.set(page.uuid(), record)
}

// Returns the number by which to undo this removal.
pub fn remove(cloth: Cloth) -> Size {
  for key in keys_of(cloth.pair, @records.all) { @records.remove(key) }
  if @old_cloths.any(other => other.pair == cloth.pair) { @removed_old.add(cloth.pair.key()) }
  @removals.push(cloth)
  @removals.size - 1
}

// The cloth keeps its time, and so its place. If its pair has been woven since, it takes that
// weaving's place, even if that was removed too.
pub fn undo(removal: Size) {
  for cloth in @removals[removal..] {
    if cloth.pair == @removals[removal].pair { put(cloth) }
  }
}
