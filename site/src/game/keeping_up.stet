// Keeps the loom up with its swatch's save, whichever tab or page wrote that. A move saves the
// whole round, so one that was made on an old loom would erase the hints and ruled-out words since.
part of game

// Each swatch that's been played, as it was last left in any tab.
live rounds = storage.records<SavedRound>("rounds", on.outside_change: catch_up())

// How far the page has got with reading the save. It has no loom to show until the first reading
// is done. While it reads again, the old loom stays up, so that its cloth and its focus aren't
// lost.
table Reading | shows_loom: Bool | takes_moves: Bool {
  first       | false            | false
  again       | true             | false
  done        | true             | true
}

var reading = Reading.first
pub live shows_loom = @reading.shows_loom

// After every event in a page test, the loom is as it was last left in any tab.
tested claim if @shows_loom { @round == round_as_left(@swatch, @round.puzzle) }

task keep_up {
  // Skip needs the wins, to know which swatches are solved.
  await until not @rounds.is_loading and not @wins.is_loading
  catch_up()
  @reading = :done

  // A page hears of no saves while it's in the browser's back/forward cache, and `rounds` takes a
  // moment to read them when it comes out.
  loop {
    await Window.wait_for(["pagehide"])
    @reading = :again
    await Window.wait_for(["pageshow"])

    // `rounds` calls catch_up if it finds a change, and says nothing if it doesn't. So this reads
    // the swatch's file itself, and lets moves in unless that call is still to come.
    on_disk = await read_from_disk(@swatch)
    if not is_change_coming(on_disk) { catch_up() }
  }
}

// A file that differs from what `rounds` has was saved elsewhere, and `rounds` is about to find it.
// But if this page has a move that isn't saved, as when storage is full, that may be the whole
// difference, and the wait would never end.
fn is_change_coming(on_disk: SavedRound?) -> Bool {
  @rounds.is_saved and on_disk != @rounds.all.get(@swatch.key())
}

fn read_from_disk(chosen: Swatch) -> SavedRound? {
  :found(file) = await Storage.get_file("rounds/{chosen.key()}") else return none
  json.try_decode<SavedRound>(try await Files.read_text(file))
}

// Puts the save on the loom. After Back or Forward, this is what lets moves in again.
fn catch_up() {
  @round = round_as_left(@swatch, @round.puzzle)
  if @reading == :again { @reading = :done }
}

fn round_as_left(chosen: Swatch, puzzle: Puzzle) -> Round {
  left = @rounds.all.get(chosen.key()) else return Round(puzzle)
  Round.restore(puzzle, left, vocabulary.listed) else Round(puzzle)
}

// A move that changes nothing isn't saved, so it can't undo another tab's.
fn make_move(move: fn(edit Round)) {
  if not @reading.takes_moves { return }
  var moved = @round
  move(edit moved)
  if moved == @round { return }
  @rounds.set(@swatch.key(), moved.saved())
  @round = moved
}
