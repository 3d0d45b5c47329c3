# Weave a Spelling Tartan

A word puzzle in plaid. One word dyes the lengthwise stripes of a swatch, and another dyes the
crosswise ones. Matching letters cross in a solid square, and different ones make a speckled blend.
You're shown the solid squares and one letter, and have to find two words that weave them.

It's a web page written in Stet. Stet's pages are experimental, and this one has been tried only in
Chromium, and not with a real phone's keyboard.

    stet run --watch     # serves the page, and prints its address
    stet prove           # proves the claims
    stet test            # runs the tests, which need Node 22.15 or later, and Chromium
    stet test --scripts  # also drives and kills a real browser, which needs Python 3.10 or later
    stet release         # writes the site to site/dist

## How to play

- **Puzzle.** Pick a word from each list, or type in the boxes round the swatch to search the 1,448
  words. Solid squares carry letters from one word to the other, where they show faintly, and *Carry
  over* searches for them. *Weave it* makes the cloth, and says whether you've won. There are 50
  numbered swatches in each of four sizes.
- **Ruling out.** Three moves rule words out, and hints and typing never do.
  - *A clash.* Picking a word whose own letters clash rules out every listed word of that side that
    breaks the same sentence, such as "down letters 2 and 3 must be the same". Only the word's first
    clash counts. Putting a word back neither rules out nor undoes anything. A word that's typed in
    full can't be put back, so pressing it in its list picks it.
  - *A dead end.* *Carry over* from a whole listed word that no listed word can partner rules out
    that one word, and changes no letters. It's disabled once the word is ruled out.
  - *A wrong weaving.* When the verdict is "A fine cloth, but not this one.", each of the two words
    is ruled out, whether it was picked or typed, unless it isn't listed or is a word of an answer.
    So on Ribbon No. 1, BRIDE × DOOR rules out just DOOR, since BRIDE wins with BEER, and
    BRIDE × PEEL rules out neither. A clash in a woven word takes no other word with it, and the
    letters, picks and searches stay as they were. Other verdicts rule nothing out, and nor does the
    free loom, or a cloth's being in the chest.
- **A ruled-out word** is struck through, and can still be picked and woven. Its list's tally says
  how many are left, and the list says so if none is. While the word is on the loom, the advice calls
  it a dead end, unless there's a verdict or a clash to give. If both words are, it names the one
  across.
- **Hide ruled-out words** takes them out of both lists, except for one that's on the loom, and
  changes no tally. If the word that has the focus is put back and hidden, the focus goes to the next
  word, or else the one before, or else the empty list.
- **Hints** cost nothing. Each adds a letter of an answer that you're on the way to. If there's none,
  it's from the nearest answer that has the ★ letters. A hint gets a ★ too, and so outlasts *Clear*,
  unless its answer lacks one of those.
- **Help goes by a winning word,** which is a whole word of an answer that's on the loom.
  - A hint then comes from an answer that has that word. If several qualify, through either word, it
    chooses among them as above, so of two words from different answers it keeps one.
  - If every partner of the word that's kept, or carried from, lacks one of the ★ letters on the
    loom's other side, *Hint* and *Carry over* take all that side's ★ letters off, and put back any
    word that's picked there. *Clear* brings the ★ letters back. So on Ribbon No. 1, carrying from
    PLUME gives PEEL, in spite of the ★ R.
  - The hint's answer and letter go by the loom as it was shown, so the letter is always a new one.
- **Start over** puts this swatch back to its one revealed letter, forgets its ruled-out words, and
  takes down any verdict with its cloth. It leaves the chest, the solved marks, the switch and other
  swatches alone, and is disabled when it would change nothing.
- **The browser's undo and redo** change nothing on the puzzle's loom. They work in the free loom's
  fields.
- **Free loom.** Weave any two words of up to 12 letters. Accents are dropped, and ß, æ and œ are
  spelled out. Digits, punctuation, other alphabets and þ are left out.
- **Chest.** Every cloth that you weave is kept here, right or wrong. Each can be saved as a picture
  or shared as a link. *Show more* puts the focus on the first cloth that it adds.

## What the browser remembers

- **Each swatch** opens as it was last left, solved or not: its letters, its ★ letters, its
  ruled-out words, any picked word and the search behind it. Opening one weaves nothing and shows no
  verdict. A swatch whose save can't be read, or breaks the game's rules, opens fresh. It breaks them
  to rule out a word of an answer, or one that isn't in that side's list. A save from before words
  could be ruled out opens with none.
- **Tabs on the same swatch share its loom.** They show each other's moves within a moment, Start
  over included, and a move builds on what's shown. Each tab keeps its own choice of swatch, and its
  own verdict and cloth. If storage is blocked or full, play goes on, but other tabs don't see the
  moves that couldn't be saved.
- **Back and Forward** show the swatch as it was last left. The page takes no move in the moment
  that it needs to read that.
- **The switch** that hides ruled-out words is off at first, and is the same for every swatch and tab.
- **The last swatch that you chose** opens on your next visit. A link names only a swatch, and
  opening one doesn't count as choosing.
- **Cloths and wins** outlast a killed browser, and two tabs that weave in the same instant. Each
  is a record of its own, which is on disk a moment after it's made.
- **The chest** is in order of last weaving, newest first. *Undo* puts a removed cloth back in its
  place, with its star. If its pair was woven again before Undo, it appears once, where that weaving
  put it, with any star that either had.
- **Old saves,** under "chest" and "progress", carry over with their order and stars. They're read
  on every visit and never written. A cloth that's removed from one is marked, and stays removed.
  What the old page had set aside as "chest.unread" or "progress.unread" is read too.
- **Damage** to one saved thing costs no other, and a cloth or win that can't be read isn't erased.
  The chest says how many cloths it couldn't read. If there's no telling, as when an old save's JSON
  is broken, it says that the saved chest couldn't be read, and shows the whole cloths that it finds.

## Limits

- **If two tabs move on one swatch in the same instant,** one of the moves may be lost.
- **A damaged old save may lose a win without a notice.** Its swatch then shows as unsolved. Only the
  chest says when something couldn't be read.
- **A killed browser may forget the last chosen swatch and the switch,** if they were changed just
  before.
- **The dyes stay as they are,** so that cloths that people have kept or shared don't change color.
  With red-green blindness, H and K or E and U look almost the same. The swatch has stitches and
  crosses to help, but a finished cloth doesn't.
- **A chest sample is a cutting,** which may stop short of a very long word's end. ONOMATOPOEIA and
  ONOMATOPOEIC differ only in their titles until they're opened.
- **A two-letter composed word may be read as one key,** if it starts or ends with the letter that's
  already in the box.

## The rules that it keeps

The proofs cover the game's rules, and stop at the page. How it turns keys and clicks into moves, and
what it paints, says and saves, is only tested. Nor is it proved that a move always finishes: one
that fails a check at run time is stopped.

Several rules share one gap. If two tabs move on one swatch in the same instant, the later save
replaces the other, with any hint or ruled-out word that its move added.

**A square is solid exactly when its two letters are the same.**

- *Proved:* That holds of the pattern. Where two letters' threads cross, they show one color if the
  letters match, and their two dyes if they don't. Any two dyes differ by at least 60 in red, green
  and blue together. Some will still look alike to some eyes, so the swatch also has stitches and
  crosses.
- *Only tested:* Painting the swatch. Every square of one swatch in each size is read back from the
  canvas: at first, with a wrong pair and with an answer.

**Any listed pair that reproduces the pattern wins, and nothing else does.**

- *Proved:* That holds of the function that judges an attempt, and an attempt is just the letters on
  the loom. So a pair wins even without the revealed letter, which can be typed over. A swatch
  counts as solved just if it's among the saved wins that the page has read.
- *Only tested:* That the page passes the judge the right words and shows its verdict. After every
  event in a page test, the verdict is compared with the swatch's answers.

**Few pairs make each swatch, and the revealed letter narrows them.**

- *Proved:* A swatch's answers are all the listed pairs that make its pattern. A fresh swatch has
  just the revealed letter on the loom. Of the letters that were considered, none would leave fewer
  answers.
- *Checked on every call:* There are at most six answers, and the revealed letter is true of at least
  one and false of at least one. It's proved that `Puzzle.of` refuses a pattern just if that fails.
- *Only tested:* Picking the swatches. That considers the letters of just one answer, so another
  answer's letter may narrow them more. Each of the 200 numbers gives a puzzle, a different one, and
  the same one as when they were first dealt. Their answers are compared with a separate, plain
  search, which also shows that none is counted twice.

**Any attempt is woven into a mirrored, repeating cloth to keep.**

- *Proved:* From the middle of a cloth outward, each letter of its two words has its stripe, in
  order, for as far as the piece reaches. The threads are mirrored, and repeat.
- *Only tested:* Painting the cloth, which is compared with a plain model. That's done at every
  crossing of one saved picture, apart from a strip round its label, and at scattered crossings of
  the hanging cloth and the chest's samples. It's also only tested that each attempt reaches the
  chest, has a star only if it won, and outlasts a reload.
- *Proved of a saved picture:* The text that's handed to its label is the pair's two words, across
  first. Painting it is only tested, by reading one label back from its file.
- *Not checked:* The rod, shuttle and fringe.

**Every picture comes back by itself after the browser's graphics restart.** That weaves nothing new,
and changes nothing saved.

- *Only tested:* A script crashes a software GPU in each room, under an opened cloth and the rules,
  and in the middle of a weaving. It compares every canvas, and the page's text, with what was there.

**The game's help never leads away from a win.**

- *Proved:* While the letters on the loom could still become a pair that makes the pattern, no square
  counts as wrong, no two letters clash, and any carried letter belongs to that pair. Once both words
  are filled in, some square counts as wrong exactly when the judge finds the pattern wrong. A clash
  is found just when two letters of one word can't both be right. The search's filter gives just
  the listed words that fit it.
- *Proved of hints:* If the loom could become an answer, it still can after a hint, and has lost no
  letter. Until an answer is on the loom, each hint puts in a letter of one that wasn't there. The ★
  letters are all true of one answer.
- *Proved of a winning word:* If just one word of an answer is on the loom, a hint leaves it there,
  and if two are, it leaves at least one. The hint is a letter of an answer that has the word that
  stays. Carrying from such a word leaves it too. Afterward, each letter on the other side is right
  for one and the same partner, unless it has no ★ and was already in that side's search.
- *Only tested:* That enough hints reach a win, which answer is nearest, when a letter is carried,
  just when ★ letters are taken off, the *Carry over* button, and the advice's words and numbers. So
  are typing, which swatch comes next, and links. Hints, and carrying from a winning word, are
  compared with a plain model, and are tried from every word of every answer.

**A word that's in any answer of a swatch is never ruled out there, whatever is done or was saved.**

- *Proved:* That holds after any moves, and after opening any save at all. Hiding takes from a list
  just the ruled-out words that aren't on the loom, and so never a word of an answer.
- *Only tested:* That the page strikes through, hides and counts the right words, and where the focus
  goes.

**A word stays ruled out until Start over, and only on its own swatch.**

- *Proved:* No move brings a ruled-out word back, and a fresh swatch has none. A pick that clashes
  rules out just the listed words of its side with the same fault. Carrying from a whole listed word
  that no listed word can partner rules out just that word, and changes no letters. Other picks and
  carries rule nothing out, and nor do typing, Clear and hints.
- *Only tested:* That the clash that counts is the one that the advice names, and when *Carry over*
  is enabled, which are compared with a plain model. Page tests cover the advice on a dead end,
  Start over, and that each swatch's words are saved with it alone.

**Weaving rules out no word but those on the loom, and only on the swatch that's open.**

- *Proved:* If the pair on the loom doesn't make the pattern, the weaving's move rules out just those
  of its words that are listed and in no answer. If the pair makes it, or has a blank, the move rules
  out nothing. It changes no letter, pick, search or ★.
- *Only tested:* That *Weave it* and Enter make that move on the open swatch, and that the free loom
  and the chest don't. So is that the attempt still gets its verdict, and its cloth is hung and kept.

**A swatch comes back exactly as it was left, and nothing that's done on one changes another.**

- *Proved:* Restoring a swatch from an undamaged save gives back its letters, ★s, picks, searches and
  ruled-out words, provided that the picked and ruled-out words came from its lists.
- *Only tested:* That those words always do, and that the page writes every move to its save and
  reads it back, however the swatch is opened and in whichever tab. Tabs that take turns are compared
  with one tab alone, and scripts go Back and Forward, and have two real tabs move at once. That one
  swatch never changes another is also only tested, as is that undo and redo change nothing.

**Whatever was saved, a swatch's ★ letters are all true of one of its answers.**

- *Proved:* That holds after any moves, and after opening any save at all. The ★ letters also include
  the revealed one.
- *Only tested:* That the page checks a save against the right swatch, and opens the swatch fresh if
  the save is refused.

**A cloth leaves the chest only when it's removed, a win is never forgotten, and damage to one saved
thing costs no other.**

- *Proved:* Of the saved weavings that the page has read, the chest has each pair once, and no other,
  in order of last weaving. A cloth has a star just if one of its weavings had. The search for a
  cloth's saved records, to erase or replace them, finds all of them and no other cloth's.
- *Proved of a cloth that's just been woven:* It goes to the top of the chest that the tab has read,
  whatever the device's clock says. That leaves out a chest with a cloth that's dated at the very
  last time that Stet can hold, in the year 20237, since no time is later.
- *Only tested:* The rule itself: that cloths and wins are saved and read back, and that damage to
  one costs no other. Old saves are tested with each character of a cloth, a win or the last choice
  damaged in turn. Scripts have two real tabs weave in the same instant, and kill the browser.
  Removal and Undo are compared with a plain model. It's also only tested that the page works out a
  new cloth's time from the chest that it shows.
- *Not noticed:* Damage that leaves something valid, such as one letter turned into another.

## The code

It's all in site/src, with each file's tests and styles beside it. The scripts are in test/.

| Part | Files |
|-|-|
| Rules, with no vars or views | letters, words, vocabulary, pattern, puzzle, swatches, line, ruled_out, round, advice, fabric, progress, chest, typing, old_text |
| Painting | paint, swatch_picture, hanging |
| State, saving and links | game, kept, marks, old_saves, sharing |
| Views | app, puzzle_room, board, word_list, swatch_picker, free_loom, chest_room, keepsake, help |

Swatches are worked out from their numbers. A change to vocabulary.txt deals them afresh, so old
links and saved progress would then name other puzzles. swatches_dealt.txt records all 200, and a
test fails if any of them changes.

The page uses Stet's look, icons, tabs, dialogs, toasts, tooltips and list keys. It leaves out the
combobox, because a word is searched by a row of one-letter boxes and not by one field, and its list
has to stay open while words are tried. The swatch's number is a plain select, which needs no menu.
