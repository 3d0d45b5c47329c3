// The words that the player has ruled out on one swatch.
import json { Json }
import ./words { Pair, Side, Word }

// The browser keeps this, and may have damaged it, so its rules are on Round.
pub data RuledOut { across: Set<Word> = Set(), down: Set<Word> = Set() }
RuledOut is Json

pub fn RuledOut.words(self, side: Side) -> edit Set<Word> {
  if side == :across { @across } else { @down }
}

pub fn RuledOut.has(self, side: Side, word: Word) -> Bool { @words(side).has(word) }

pub fn RuledOut.spares(self, pair: Pair) -> Bool {
  claim result == not (@has(:across, pair.across) or @has(:down, pair.down))

  not @across.has(pair.across) and not @down.has(pair.down)
}

// Every word that was ruled out earlier still is.
pub spec fn RuledOut.keeps(self, earlier: RuledOut) -> Bool {
  every side: Side {
    every word in earlier.words(side) { @has(side, word) }
  }
}
