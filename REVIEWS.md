# Reviews

## 2027-01-06, at 16b1ba1, after the sustaining pedal
There's one small bug, in a title card's layout. I found none in the notes, their times or the pedal.

### What I tried
- The 23 given cases, and about 50 odd scripts: patter inside cards and buyers' names, markup,
  control characters, other alphabets, and lots named "up" and "down". Also the waltz, cut short at
  every byte.
- 300 random scripts with chords, left hands, sales and the pedal, against a model of my own. Every
  note, hole and "Ped." in the score matched, and so did the WAV's length. With full stops for the
  pedal, each made the same files as the build from before there was one.
- Measuring the WAV: ringing under a card, repeats in one hand and both, a click at `Pedal up`, and
  selling a lot while it rings. I looked at scores in Chromium, but couldn't listen to anything.
- Saving through links, to a named pipe, and to a full or closed output. Interrupting a save, and
  piping the command into itself.
- slow/longest.sh, 291 and 292 Goings, 400,000 changes of pedal and a card of a million characters.
  Nothing panicked, and nothing but slow/longest.sh took over 20 seconds.

### Bugs
1. **A card of wide signs runs out of its frame, and loses its ends.**

       Lots: bed
       "→→→→→→→→→→→→→→→→→→→→"

   All 20 arrows and both quotes should show, since rule 10 of NOTES.md says that no word is lost or
   runs out of its frame. In Chromium the card is one line 570 wide, in a frame of 400, so both quotes
   and about five arrows are cut off. README.md does warn that widths are a guess. Ordinary cards in
   English, Russian, Greek and Arabic all fitted.

### For the owner to decide
README.md or NOTES.md allows for each of these but the last. Each exits with 0 and no warning, unless
it says otherwise. The scripts begin with `Lots: bed, clock, lamp, pike`.

1. **A piped script can be overwritten.** `cat t | everything-must-go - --wav t` replaces the script
   with the WAV.
2. **A buyer's name swallows patter.** `lamp bed. Sold to Ann, pedal down, going.` has no pedal and no
   repeat, and the buyer is "Ann, pedal down, going". `Sold to Baker St. Going.` loses its Going too.
3. **A buyer's name can end early.** `lamp bed. Sold to Capt. Pike! Going.` sells to "Capt", plays the
   pike, and repeats that in place of the tune. In `Sold to bidder #12! Going.`, all from the `#` is a
   comment.
4. **Straight quotes inside a card can sell a lot.** `lamp bed. "Mine says "sold"."` sells the bed.
5. **A loose comma replaces the tune.** In `lamp bed. "Oh" , going`, the comma is a new row, so Going
   repeats a beat of silence.
6. **With lone CRs for line ends, a comment takes the rest of the script,** so none of that is played.
7. **A failed save can leave a sound and a score that disagree.** If the SVG can't be saved, the WAV
   has been replaced already. That exits with 3. An interrupted save leaves a hidden file, which was
   81 MB after two seconds of a long sale.
8. **A new strike doesn't take over from the other hand's held note.** In
   `Pedal down. lamp - - meanwhile: , lamp -` both lamps sound, and the third beat measures about twice
   the level of the new one alone.
9. **In a long list, the left hand can be louder than the tune.** Its lowest note measures about the
   same as the tune's highest with 28 lots, 1.5 times that with 42, and 2.3 times with 52.
10. **Right-to-left cards are punctuated from left to right.** In an Arabic card of two lines, the
    opening quote is where the first line ends, and the full stop is where the second begins.
