# Weave a Spelling Tartan

This is a word puzzle in plaid, for anyone who likes to reason their way to a word. One word dyes
the lengthwise stripes of a swatch, and another dyes the crosswise ones. Matching letters cross in a
solid square, and different ones make a speckled blend. You're shown the solid squares and one
letter, and you look through 1,448 listed words for a pair that weaves them. There are 50 numbered
swatches in each of four sizes, and every cloth that you weave is yours to keep.

It's a web page written in Stet. To start it, run this here, and open the address that it prints.

    stet run --watch

## One swatch, solved

The game first opens on Ribbon No. 1. The word across has five letters, and the word down has four.
Here `#` is a solid square, and ★ marks the one letter that's revealed.

          _ _ _ _ _
       _  # . . . .
       _  . . . . #
       _  . . . . #
     ★ R  . # . . .

1. The Down list shows the 13 words that end in R. Pick BEAR. The last column has two solid squares,
   so the page says that down letters 2 and 3 must be the same. It strikes through every word with
   that fault, which leaves BEER, DEER, DOOR and MOOR.
2. Pick DOOR, and press *Carry over* in the Across list. No listed word fits with DOOR, so the page
   calls it a dead end, and strikes it through.
3. Pick BEER, and press that *Carry over* again. The solid squares carry its letters across as
   `BR__E`, and the only word left in the Across list is BRIDE.
4. Pick BRIDE, and press *Weave it*. The page says "A perfect match!", and hangs up your cloth.

The solved swatch looks like this. PLUME × PEEL makes the same pattern without the R, and wins too.

          B R I D E
       B  # . . . .
       E  . . . . #
       E  . . . . #
     ★ R  . # . . .

## What's proved, and what's only tested

The proofs cover the game's rules, and stop at the page. How it turns keys and clicks into moves,
and what it paints, says and saves, is only tested. So is every rule in this file that isn't called
proved. Nor is it proved that a move always finishes, since one that fails a check at run time is
stopped.

An *answer* is a listed pair that makes the pattern, and a *winning word* is a whole word of an
answer that's on the loom. The *★ letters* are the revealed letter and those that hints add.

**A square is solid exactly when its two letters are the same.** That's proved of the pattern, and
of the threads, which show one dye where letters match and two where they don't. Any two dyes are
proved to differ by at least 60 in red, green and blue together. Painting is only tested, by reading
back every square of one swatch in each size.

**Any answer wins, and nothing else does.** That's proved of the judge, and it's proved that an
attempt is just the letters on the loom. A swatch is proved to count as solved just if it's among
the saved wins that the page has read. The verdict that the page gives is only tested, after every
event in every page test.

**Few pairs make each swatch, and the revealed letter narrows them.** It's proved that a swatch has
all its answers, that it starts with just the revealed letter, and that no other letter that was
considered would leave fewer. It's checked on every call that there are at most six answers, and
that the letter is true of some and not all, and it's proved that a pattern is refused just if that
fails. Dealing is only tested, and considers the letters of just one answer. The 200 swatches all
differ, and their answers are compared with a plain search.

**No warning is given on the way to a win.** While the loom could still become a pair that makes the
pattern, it's proved that no square is crossed, no letters clash, and any carried letter belongs to
that pair. On a full loom, a square is crossed just if the judge finds the pattern wrong. It's also
proved that a clash is found just when two letters of one word can't both be right, and that a
search finds just the listed words that fit it.

**Hint and Carry over never lead away from a win.** These four things are proved.

- Until an answer is on the loom, each hint puts in a new letter of one. If the loom could have
  become an answer, it still can, and has lost no letter.
- A hint leaves a winning word on the loom, or at least one of two, and comes from an answer with
  it.
- Carrying from a winning word leaves it too. Each letter on the other side then suits one and the
  same partner, unless it has no ★ and was already in that side's search.
- The ★ letters include the revealed one, and are all true of one answer, whatever is done or was
  saved.

It's only tested that enough hints reach a win, from every word of every answer. Just which letters
go on and come off is compared with a plain model.

**A word of an answer is never ruled out, whatever is done or was saved.** That's proved, and so is
that no move but *Start over* brings a ruled-out word back. It's also proved just which words each
move rules out and which the switch hides, and that ruling out by a dead end or a weaving changes no
letter, pick, search or ★. Which clash comes first, and when a dead end can be carried from, are
only compared with a plain model.

**A swatch comes back exactly as it was left.** It's proved that an undamaged save gives back its
letters, ★s, picks, searches and ruled-out words, provided that its words came from its lists. It's
only tested that they always do, that every move is saved and read back, and that nothing that's
done on one swatch changes another.

**Any attempt is woven into a mirrored, repeating cloth.** It's proved that each letter has its
stripe, in order from the middle outward, for as far as the piece reaches, and that the threads are
mirrored and repeat. A saved picture's label is proved to be given its two words, across first.
Painting is only tested, by comparing cloths with a plain model and reading one label back. The rod,
shuttle and fringe aren't checked.

**The chest has each cloth once, newest first.** Of the weavings that the page has read, it's proved
that the chest has each pair once and no other, in order of last weaving, with a star just if one of
its weavings had. A new cloth goes on top whatever the clock says, unless another is dated at Stet's
last moment, in the year 20237. Removing or replacing a cloth is proved to find all its records and
no other's. It's only tested that a cloth leaves the chest only when it's removed, that a win is
never forgotten, and that damage to one saved thing costs no other.

## The finer rules

### On the loom

- **Typing** in the boxes searches that side's list, and can write over a ★ letter. *Clear* goes
  back to the side's ★ letters. The browser's undo and redo do nothing on this loom.
- **Pressing a picked word** puts it back. A word that's typed in full can't be put back, so
  pressing it picks it.
- **Carried letters** show faintly in the other word's boxes, and *Carry over* searches for them.
- **A hint** costs nothing. It chooses among the answers that have a winning word, or among them all
  if there's none. It takes one that you're on the way to, or else the nearest, and prefers those
  that have all the ★ letters. Its letter gets a ★ too, unless its answer lacks one of them.
- **★ letters make way for a winning word.** If each of that word's partners lacks a ★ letter that's
  on the other side, *Hint* and *Carry over* take all that side's ★ letters off, and put back any
  word that's picked there. So on Ribbon No. 1, carrying from PLUME gives PEEL. A hint chooses its
  answer and its letter before anything comes off.
- **Start over** puts the open swatch back to its revealed letter, with no words ruled out, and
  takes down any verdict with its cloth. It's disabled when it would change nothing.

### Ruling out

Just three moves rule words out, and only on the swatch that's open.

- **Picking a word whose own letters clash** rules out every listed word of that side that breaks
  the same sentence as its first clash does.
- **Carrying from a dead end** rules out that one word, and *Carry over* is then disabled for it. A
  dead end is a whole listed word that's in no answer.
- **Weaving a pair that doesn't make the pattern** rules out whichever of its words are dead ends,
  whether they were picked or typed. So on Ribbon No. 1, BRIDE × DOOR rules out just DOOR, and
  BRIDE × PEEL rules out neither.

A ruled-out word is struck through, and can still be picked and woven. Its list's tally says how
many are left, and the list says so if none is. While the word is on the loom, the advice calls it a
dead end, unless there's a verdict or a clash to give. If both words are, it names the one across.

*Hide ruled-out words* takes them out of both lists, though not out of the tallies, except for one
that's on the loom. If the word with the focus is put back and hidden, the focus goes to the next
word, or else the one before, or else the empty list. The switch is off at first, and is the same
for every swatch and tab.

### Cloths

- **The free loom** weaves any two words of up to 12 letters. Accents are dropped, and ß, æ and œ
  are spelled out. Digits, punctuation, other alphabets and þ are left out.
- **The chest** keeps every cloth, right or wrong, and a winning one has a star. Each can be saved
  as a picture or shared as a link. *Show more* puts the focus on the first cloth that it adds.
- **The chest's Undo** puts a removed cloth back in its place, with its star. If its pair has been
  woven since, it appears once, where that weaving put it, with any star that either had.
- **Every picture comes back** by itself after the browser's graphics restart.

### What the browser remembers

- **Opening a swatch** weaves nothing and shows no verdict, even if it's solved. It opens fresh if
  its save can't be read or breaks the game's rules, as by ruling out a word that isn't in that
  side's list. A save from before words could be ruled out opens with none.
- **Tabs on the same swatch share its loom,** and show each other's moves within a moment, *Start
  over* included. Each keeps its own choice of swatch, and its own verdict and cloth. A page that
  Back or Forward returns to catches up too, and takes no move in the moment that this needs.
- **The last swatch that you chose** opens on your next visit. A link to a swatch names only the
  swatch, and opening one doesn't count as choosing.
- **Cloths and wins** are on disk a moment after they're made, each in a record of its own. They
  outlast a killed browser, and two tabs that weave in the same instant.
- **Old saves,** under "chest" and "progress", carry over with their order and stars, as does what
  the old page set aside as "chest.unread" or "progress.unread". They're read on every visit and
  never written. A cloth that's removed from one is marked, and stays removed.
- **A cloth or win that can't be read** isn't erased. The chest says how many cloths it couldn't
  read. If there's no telling, as when an old save's JSON is broken, it says that the saved chest
  couldn't be read, and shows the whole cloths that it finds.

## Limits

- **The page has been tried only in Chromium,** and not with a real phone's keyboard. Stet's pages
  are experimental.
- **If two tabs move on one swatch in the same instant,** the later save replaces the other, with
  any hint or ruled-out word that its move added. The rules above don't cover that.
- **If storage is blocked or full,** play goes on, but other tabs don't see the moves that couldn't
  be saved.
- **A damaged old save may lose a win without a notice,** and its swatch then shows as unsolved.
- **Damage that leaves something valid isn't noticed,** as when one letter turns into another.
- **A killed browser may forget the last chosen swatch and the switch,** if they were changed just
  before.
- **Some dyes look alike.** With red-green blindness, H and K or E and U look almost the same. The
  swatch has stitches and crosses to help, but a finished cloth doesn't. New dyes would change the
  cloths that people have kept or shared.
- **A chest sample is a cutting,** which may stop short of a very long word's end. ONOMATOPOEIA and
  ONOMATOPOEIC differ only in their titles until they're opened.
- **A two-letter composed word may be read as one key,** if it starts or ends with the letter that's
  already in the box.

## The code

    stet prove           # proves the claims
    stet test            # runs the tests, which need Node 22.15 or later, and Chromium
    stet test --scripts  # also drives and kills a real browser, which needs Python 3.10 or later
    stet release         # writes the site to site/dist

The scripts are in test/. The rest is in site/src, with each file's tests and styles beside it.

| Part | Files |
|-|-|
| Rules, with no vars or views | letters, words, vocabulary, pattern, puzzle, swatches, line, ruled_out, round, advice, fabric, progress, chest, typing, old_text |
| The parts of round, in round/ | saving, squares, clashes, ruling_out, winning_words, carrying, hints |
| Painting | paint, swatch_picture, hanging |
| State, saving and links | game and its part game/keeping_up, kept, marks, old_saves, sharing |
| Views | app, puzzle_room, board, word_list, swatch_picker, free_loom, chest_room, keepsake, how_to_play |
| Tests that span several files | loom_in_two_tabs, undo_and_redo |
| Shared test helpers | samples (words and patterns as text), moves (random moves), playing (steps on the page), visits (random play on the page), pixels, png_reader, label_reader |
| Plain models | plain_ruling_out, plain_hints_and_carrying, plain_cloth, the search in swatches.tests and the chest in kept.tests |
| Scripts | back_and_forward, chest_in_two_tabs, loom_in_two_tabs, killed_browser, graphics_restart, refused_copy, undo_by_menu |
| The scripts' helpers | chromium (drives a browser), game_page (knows the game's page) |

The plain models and spec functions may look like the code that they check. Keep them apart from it,
so that one slip can't change both.

Swatches are worked out from their numbers. A change to vocabulary.txt deals them afresh, so old
links and saved progress would then name other puzzles. swatches_dealt.txt records all 200, and a
test fails if any of them changes.

The page uses Stet's look, icons, tabs, dialogs, toasts, tooltips and list keys. It leaves out the
combobox, because a word is searched by a row of one-letter boxes and not by one field, and its list
has to stay open while words are tried. The swatch's number is a plain select, which needs no menu.
