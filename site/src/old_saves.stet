// What the page saved before each cloth and win had a record of its own. It's read on every visit
// and never written, so there's no move for a crash or a second tab to interrupt.
import storage
import ./chest { Cloth }
import ./old_text { OldChest, OldProgress, read_chest, read_progress }

live chest = storage.slot("chest", OldChest { cloths: [] }, from_text: read_chest)
live progress = storage.slot("progress", OldProgress {}, from_text: read_progress)

// That page set a text aside under these keys if it couldn't read it, and then started afresh.
live chest_aside = storage.slot("chest.unread", OldChest { cloths: [] }, from_text: read_chest)
live progress_aside = storage.slot("progress.unread", OldProgress {}, from_text: read_progress)

pub live cloths = backdated(@chest.value.cloths + @chest_aside.value.cloths)
pub live unread_cloths = total(@chest.value.unread, @chest_aside.value.unread)
pub live wins = @progress.value.solved + @progress_aside.value.solved
pub live last_opened = @progress.value.last_opened

// These cloths have an order and no times, so they get times from long before any new weaving.
fn backdated(newest_first: [Cloth]) -> List<Cloth> {
  List.filled_by(newest_first.size, i => Cloth { ..newest_first[i], woven_at: Moment.from_ms(-i) })
}

fn total(one: Int?, other: Int?) -> Int? { (try one) + (try other) }
