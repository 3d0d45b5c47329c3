# Weave a Spelling Tartan

A word puzzle in plaid. One word dyes the lengthwise stripes of a swatch, and another dyes the
crosswise ones. Matching letters cross in a solid square, and different ones make a speckled blend.
You're shown the solid squares and one letter, and have to find two words that weave them.

It's a web page written in Stet. Stet's pages are experimental, and this one has been tried only in
Chromium, and not with a real phone's keyboard.

    stet run --watch    # serves the page, and prints its address
    stet prove          # proves the claims
    stet test           # runs the tests, which need Node 22.15 or later, and Chromium
    stet release        # writes the site to site/dist

## How to play

- **Puzzle.** Pick a word from each list, or type in the boxes round the swatch to search the 1,448
  words. Solid squares carry letters from one word to the other, where they show faintly, and *Carry
  over* searches for them. *Hint* reveals another letter, at no cost. *Weave it* makes the cloth, and
  says whether you've won. There are 50 numbered swatches in each of four sizes.
- **Free loom.** Weave any two words of up to 12 letters. Accents are dropped, and so is anything
  else that isn't A to Z.
- **Chest.** Every cloth that you weave is kept here, right or wrong. Each can be saved as a picture
  or shared as a link.

The browser remembers the chest, the solved swatches and the last one that you chose. It doesn't
remember the letters or hints of an unfinished one.

## The rules that it keeps

**A square is solid exactly when its two letters are the same.** That's proved of the pattern. It's
also proved that where two letters' threads cross, they show one color if the letters match and two
if they don't, and that any two dyes differ by at least 60 in red, green and blue together. Laying
out a word's stripes and painting them are only tested, by reading pixels back from the canvases.
Some dyes will still look alike to some eyes, so the swatch also has stitches and crosses.

**Any listed pair that reproduces the pattern wins, and nothing else does.** That's proved of the
function that judges an attempt. So a pair wins even without the revealed letter, which can be typed
over. That the page passes it the right words and shows its verdict is only tested.

**Few pairs make each swatch, and the revealed letter narrows them.** It's proved that a puzzle's
answers are all the listed pairs that fit, that there are at most six, and that the letter is true of
at least one and false of at least one. That each of the 200 numbers gives a puzzle, and a different
one, is tested for all of them, and their answers are compared with a separate, plain search.

**Any attempt is woven into a mirrored, repeating cloth to keep.** It's proved that the order of a
cloth's threads is mirrored and repeats, and that putting a cloth in the chest or taking one out
never loses another. That each attempt reaches the chest and outlasts a reload is only tested. Of a
saved picture, the tests check just the name, the format and the size.

**A search shows just the listed words that fit it.** That's proved of the filter. Typing, carried
letters, advice, hints, progress and links are only tested.

## The code

It's all in site/src, with each file's tests and styles beside it.

| Part | Files |
|-|-|
| Rules, with no vars or views | letters, words, vocabulary, pattern, puzzle, swatches, line, round, advice, fabric, progress, chest |
| Painting | paint, swatch_picture, hanging |
| State and links | game, sharing |
| Views | app, puzzle_room, board, word_list, swatch_picker, free_loom, chest_room, keepsake, help |

Swatches are worked out from their numbers. A change to vocabulary.txt deals them afresh, so old
links and saved progress would then name other puzzles.

The page uses Stet's look, icons, tabs, dialogs, toasts, tooltips and list keys. It leaves out the
combobox, because a word is searched by a row of one-letter boxes and not by one field, and its list
has to stay open while words are tried. The swatch's number is a plain select, which needs no menu.
