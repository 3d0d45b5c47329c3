# Reviews

## 2027-01-08, of 5d3d9a6

One small bug was found. No verdict or pattern was wrong, no word of an answer was ruled out, and no
cloth or win was lost without a warning.

### Bug: the keyboard's undo and redo put wrong letters on the loom, even from another swatch

Each case starts on Ribbon No. 1, in Chromium with nothing saved. Ctrl+Shift+Z does as Ctrl+Y does
in the first. Cmd+Z on a Mac wasn't tried.

1. Click Across letter 1, type a small `b`, and press Ctrl+Z and then Ctrl+Y.
   - *Right:* Across is `B____`, since one letter was typed. The two keys should cancel out, or both
     do nothing.
   - *Seen:* Ctrl+Z leaves the B, and Ctrl+Y makes it `BB___`, with "0 of 276". That's still there
     after a reload. Typing `br` gives `BRR__`. A capital B comes out right here.
2. Click Across letter 1 and type B. Press Skip, and pick WATER on No. 2. Press Ctrl+Z and then
   Ctrl+Y.
   - *Right:* No. 2 has WATER, with "24 of 276". The B was typed on No. 1, and README.md says that
     nothing that's done on one swatch changes another.
   - *Seen:* Ctrl+Z leaves WATER but loses the search behind it, so the list says "1 of 276". Ctrl+Y
     makes it `BBTER`, and No. 2 is still so after a reload. If `BRIDE` was typed on No. 1, six undos
     and five redos put all of it on No. 2.

### For the owner to decide

README.md gives each of these, so they aren't counted as bugs.

- **Should help keep a winning word that goes against the ★?** On Ribbon No. 1, pick PLUME, which
  wins with PEEL, and press Hint. PLUME is taken off the loom, leaving `B____`. Press *Carry over*
  instead, and Down is `PEER`, with "0 of 288". Either way PLUME seems to be wrong. Every swatch has
  an answer that lacks its ★ letter.
- **Should one key in an old tab wipe out a swatch's notes?** Open Ribbon No. 1 in two tabs. In one,
  pick BEAR and take a hint. In the other, type a letter. After a reload, the hint and all the
  ruled-out words are gone, with no warning.
- **Should a damaged old save say that wins are missing?** Cut "progress" short inside its second
  win, and that swatch shows as unsolved, with no notice such as the chest gives. And with BRIDE
  changed to BRINE in "chest", BRINE × BEER shows as "★ Solved Ribbon No. 1".

### What was tried

It was all done on the built site, in Chromium 156.

- **All 200 swatches,** with about 4,400 random moves by mouse and keyboard, including reloads. After
  each, the letters, ★s, lists, tallies, Carry over and advice were compared with a separate model,
  and now and then so was the chest. Each swatch's count of answers was checked by a plain search.
- **Typing:** dead keys, composed and dropped words, cut, digits, and accented or very long words on
  the free loom. Broken links, and double clicks.
- **Saving:** storage that's blocked or full, a frozen tab, Back, damaged old saves, an old chest of
  20,000 cloths, and Undo under an open dialog. Reloading within about 50 ms of a weaving can lose
  its cloth, but in 90 tries that happened only after the browser had asked whether to leave.
- **Pictures** of the page at 320 px and on a desktop, and a saved one of two 12-letter words.

Not tried: other browsers, a real phone, a screen reader, or killing the browser.
