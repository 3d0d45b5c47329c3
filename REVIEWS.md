# Reviews

## 2027-01-08, of 5d3d9a6

One small bug was found. No verdict or pattern was wrong, no word of an answer was ruled out, and no
cloth or win was lost without a warning.

### Bug: the keyboard's undo and redo put wrong letters on the loom, even from another swatch

Each case starts on Ribbon No. 1, in Chromium with nothing saved. Ctrl+Shift+Z does as Ctrl+Y does
in the first. Cmd+Z on a Mac wasn't tried.

1. Click Across letter 1, type a small `b`, and press Ctrl+Z and then Ctrl+Y.
   - *Right:* Across is `B____`, since one letter was typed. The two keys should cancel out, or both
     do nothing.
   - *Seen:* Ctrl+Z leaves the B, and Ctrl+Y makes it `BB___`, with "0 of 276". That's still there
     after a reload. Typing `br` gives `BRR__`. A capital B comes out right here.
2. Click Across letter 1 and type B. Press Skip, and pick WATER on No. 2. Press Ctrl+Z and then
   Ctrl+Y.
   - *Right:* No. 2 has WATER, with "24 of 276". The B was typed on No. 1, and README.md says that
     nothing that's done on one swatch changes another.
   - *Seen:* Ctrl+Z leaves WATER but loses the search behind it, so the list says "1 of 276". Ctrl+Y
     makes it `BBTER`, and No. 2 is still so after a reload. If `BRIDE` was typed on No. 1, six undos
     and five redos put all of it on No. 2.

### For the owner to decide

README.md gives each of these, so they aren't counted as bugs.

- **Should help keep a winning word that goes against the ★?** On Ribbon No. 1, pick PLUME, which
  wins with PEEL, and press Hint. PLUME is taken off the loom, leaving `B____`. Press *Carry over*
  instead, and Down is `PEER`, with "0 of 288". Either way PLUME seems to be wrong. Every swatch has
  an answer that lacks its ★ letter.
- **Should one key in an old tab wipe out a swatch's notes?** Open Ribbon No. 1 in two tabs. In one,
  pick BEAR and take a hint. In the other, type a letter. After a reload, the hint and all the
  ruled-out words are gone, with no warning.
- **Should a damaged old save say that wins are missing?** Cut "progress" short inside its second
  win, and that swatch shows as unsolved, with no notice such as the chest gives. And with BRIDE
  changed to BRINE in "chest", BRINE × BEER shows as "★ Solved Ribbon No. 1".

### What was tried

It was all done on the built site, in Chromium 156.

- **All 200 swatches,** with about 4,400 random moves by mouse and keyboard, including reloads. After
  each, the letters, ★s, lists, tallies, Carry over and advice were compared with a separate model,
  and now and then so was the chest. Each swatch's count of answers was checked by a plain search.
- **Typing:** dead keys, composed and dropped words, cut, digits, and accented or very long words on
  the free loom. Broken links, and double clicks.
- **Saving:** storage that's blocked or full, a frozen tab, Back, damaged old saves, an old chest of
  20,000 cloths, and Undo under an open dialog. Reloading within about 50 ms of a weaving can lose
  its cloth, but in 90 tries that happened only after the browser had asked whether to leave.
- **Pictures** of the page at 320 px and on a desktop, and a saved one of two 12-letter words.

Not tried: other browsers, a real phone, a screen reader, or killing the browser.

## 2027-01-08, a second look, of 9b93466

Two small bugs were found, and the first loses a swatch's notes. Neither costs a cloth or a win. The
code is the same as in the review above, so its bug and its questions still stand.

### Bug: Back shows a swatch as it used to be, and the next move wipes out its hints and ruled-out words

This takes just one tab, in Chromium with nothing saved.

1. Open the game, which shows Ribbon No. 1.
2. In the same tab, go to `?size=ribbon&swatch=1`, as from a bookmark or a pasted link.
3. Pick BEAR and press Hint. The loom has `B____` × BEAR, with a ★ on the B, and Down says
   "13 of 288, 4 left".
4. Press the browser's Back button.
5. Pick DOOR, and reload.

- *Right:* After step 4, the swatch is as step 3 left it. After step 5, it still has the ★ B and
  "4 left". README.md says that a swatch comes back exactly as it was left, and that a word stays
  ruled out until Start over. The exception that it makes is for two tabs.
- *Seen:* After step 4, the swatch looks fresh: `_____` × `___R`, with "13 of 288". After step 5, the
  hint and the nine ruled-out words are gone for good, with no warning.

Typing a letter does the same as the pick, and Forward does the same as Back. A reload straight after
step 4 brings everything back. It doesn't happen with the browser's back/forward cache turned off.

### Bug: the swatch and the cloth stay blank after the browser's graphics are reset

Open Ribbon No. 1 with canvases drawn by the GPU, and let the cloth finish. Then restart the browser's
GPU process. This was forced with DevTools' `Browser.crashGpuProcess`, on a software GPU
(`--enable-gpu --use-angle=swiftshader --enable-unsafe-swiftshader --enable-gpu-rasterization
--ignore-gpu-blocklist`). How often a player would meet it isn't known.

- *Right:* The swatch and the cloth are shown again once the browser has recovered, since the pattern
  is the whole puzzle.
- *Seen:* The browser recovers, but both are still blank 15 seconds later, under "Which two words
  weave this swatch?". A move brings back the swatch, but not the cloth. Going to the chest and back
  brings back both.

### For the owner to decide

- **Should the last chosen swatch and the switch outlast a killed browser?** Choose Scarf, turn on
  *Hide ruled-out words*, and kill the browser two seconds later. It next opens Ribbon No. 1, with the
  switch off, though the Scarf's letters and hints are safe. After 15 seconds, both are kept.
  README.md promises only that cloths and wins outlast a kill.

### What was tried

It was all done on the built site, in Chromium 156, and kept to what the review above doesn't list.

- **Saving:** killing the browser from 50 ms to 15 s after a move. Weaving a starred cloth again while
  storage is full, and then freeing space. Clearing the site's data under an open tab. Real saves
  from a9bd990 and e49824c, with those versions still open in other tabs. Plain HTTP, on a name that
  isn't localhost. No stored cloth or win was lost, and a save that failed said so.
- **The chest:** seven removals, all undone, and saving a picture while the cloth is being replaced.
  If another tab removes the cloth that's open and then undoes that, the dialog closes and opens
  again by itself, which does no harm.
- **Keys and text:** the picker and buttons by keyboard, held keys, composing a letter at a time, and
  853 Latin letters on the free loom. The time to change swatch was at most 58 ms, in all four sizes.
- **Pictures** of a phone on its side, windows just above the two widths where the layout changes,
  dark mode and forced colors. The accessibility tree was read too.
- **README.md's three limits** are no worse than it says.

Not tried: other browsers, a real phone or GPU, or a screen reader.
