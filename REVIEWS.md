# Reviews

## 2027-01-06, at 16b1ba1, after the sustaining pedal
There's one small bug, in a title card's layout. I found none in the notes, their times or the pedal.

### What I tried
- The 23 given cases, and about 50 odd scripts: patter inside cards and buyers' names, markup,
  control characters, other alphabets, and lots named "up" and "down". Also the waltz, cut short at
  every byte.
- 300 random scripts with chords, left hands, sales and the pedal, against a model of my own. Every
  note, hole and "Ped." in the score matched, and so did the WAV's length. With full stops for the
  pedal, each made the same files as the build from before there was one.
- Measuring the WAV: ringing under a card, repeats in one hand and both, a click at `Pedal up`, and
  selling a lot while it rings. I looked at scores in Chromium, but couldn't listen to anything.
- Saving through links, to a named pipe, and to a full or closed output. Interrupting a save, and
  piping the command into itself.
- slow/longest.sh, 291 and 292 Goings, 400,000 changes of pedal and a card of a million characters.
  Nothing panicked, and nothing but slow/longest.sh took over 20 seconds.

### Bugs
1. **A card of wide signs runs out of its frame, and loses its ends.**

       Lots: bed
       "→→→→→→→→→→→→→→→→→→→→"

   All 20 arrows and both quotes should show, since rule 10 of NOTES.md says that no word is lost or
   runs out of its frame. In Chromium the card is one line 570 wide, in a frame of 400, so both quotes
   and about five arrows are cut off. README.md does warn that widths are a guess. Ordinary cards in
   English, Russian, Greek and Arabic all fitted.

### For the owner to decide
README.md or NOTES.md allows for each of these but the last. Each exits with 0 and no warning, unless
it says otherwise. The scripts begin with `Lots: bed, clock, lamp, pike`.

1. **A piped script can be overwritten.** `cat t | everything-must-go - --wav t` replaces the script
   with the WAV.
2. **A buyer's name swallows patter.** `lamp bed. Sold to Ann, pedal down, going.` has no pedal and no
   repeat, and the buyer is "Ann, pedal down, going". `Sold to Baker St. Going.` loses its Going too.
3. **A buyer's name can end early.** `lamp bed. Sold to Capt. Pike! Going.` sells to "Capt", plays the
   pike, and repeats that in place of the tune. In `Sold to bidder #12! Going.`, all from the `#` is a
   comment.
4. **Straight quotes inside a card can sell a lot.** `lamp bed. "Mine says "sold"."` sells the bed.
5. **A loose comma replaces the tune.** In `lamp bed. "Oh" , going`, the comma is a new row, so Going
   repeats a beat of silence.
6. **With lone CRs for line ends, a comment takes the rest of the script,** so none of that is played.
7. **A failed save can leave a sound and a score that disagree.** If the SVG can't be saved, the WAV
   has been replaced already. That exits with 3. An interrupted save leaves a hidden file, which was
   81 MB after two seconds of a long sale.
8. **A new strike doesn't take over from the other hand's held note.** In
   `Pedal down. lamp - - meanwhile: , lamp -` both lamps sound, and the third beat measures about twice
   the level of the new one alone.
9. **In a long list, the left hand can be louder than the tune.** Its lowest note measures about the
   same as the tune's highest with 28 lots, 1.5 times that with 42, and 2.3 times with 52.
10. **Right-to-left cards are punctuated from left to right.** In an Arabic card of two lines, the
    opening quote is where the first line ends, and the full stop is where the second begins.

## 2027-01-07, at f261b51, a second look at the same code
There are two small bugs, both with lots that aren't named in English. I found none in the sound or
in saving. The code hasn't changed since the review above, so its bug and its ten cases still stand.

### What I tried
- The command line: the least and greatest seeds, empty, repeated and misplaced options, names of up
  to 255 bytes or not in UTF-8, dangling links, process substitution, closed streams, appending to a
  file, and a save that hits a file size limit. The release that README.md describes builds, and
  makes the same files from both samples as tmp/main.
- About 80 more odd scripts, mostly of lots' names, capitals, spaces, prices and broken sentences.
- Measuring the words of about 470 scores in Chromium, in a dozen languages and with digits, emoji
  and musical signs. That took in gavels' captions and lots' names as well as cards. I looked at the
  gavel's frame with 11 and 52 lots, at very long holds, and at full bays under the pedal. This
  machine has neither Georgia, which the score asks for first, nor fonts for Indian or East Asian
  scripts, so I didn't see those.
- Measuring the WAV: each lot's level in lists of 5 to 52, holes as the room empties, a pedaled note
  across another lot's gavel, and the samples' endings. Four seeds gave the waltz the same times. I
  couldn't listen to anything.
- Ten minutes of full chords under the pedal, 20,000 dashes or breaths, 500 keys, a name of 9,000
  characters and a letter with 40,000 accents. Nothing panicked, or took over 20 seconds.

### Bugs
1. **Armenian and Georgian names are printed over each other.**

       Lots: պահարան, մահճակալ, ժամացույց

   These are a wardrobe, a bed and a clock. Each name should be clear of the next, since rule 10 of
   NOTES.md says that no word runs into another. In Chromium they overlap by up to 24, in places that
   are 61 wide, so the letters where they meet can't be read. In a row of eight, the Georgian
   `საწოლი` (bed) overlaps the next by 12. README.md does warn that widths are a guess. Furniture in
   English, German, Greek, Russian, Hebrew and Arabic all fitted.
2. **The Persian word for a bed can't be a lot.**

       printf 'Lots: تخت\342\200\214خواب\n' | everything-must-go - --svg -

   That's one word, which is spelled with a zero-width non-joiner (U+200C), as many Persian words are.
   It should be a lot, since README.md says that "a lot is any one word". The command exits with 1, and
   says `line 1: expected the name of a lot, but found ''`, with the invisible character between the
   quotes. A Sinhala word with U+200D, and the Catalan `col·lecció`, are refused in the same way.

### For the owner to decide
README.md or NOTES.md can be read to allow each of these. All but the last exit with 0 and no warning.

1. **Naming the buyer first sells the wrong lot.** With `Lots: bed, lamp`, the line
   `bed lamp. Sold to Ann, the bed!` sells the lamp, and its caption is "The lamp, to Ann, the bed."
2. **So does a line break after "Sold,".** With `bed lamp`, `Sold,` and `bed` on three lines, the lamp
   is sold, and "bed" is a new row for "Going" to repeat.
3. **A buyer in quotes becomes a card.** `Sold to "Lefty"!` has no buyer, and shows "Lefty" in place of
   his suspicion.
4. **A sharp sign cuts off its line.** `Lots: c, e, f#, g` has three lots, and the row `c e f# g e c`
   plays three notes, since `#` starts a comment even when it touches a word.
5. **A name with spaces is several lots.** `Lots: grandfather clock, bed` has three, despite its
   comma. `grandfather clock` plays two notes, and the grandfather plays on once the clock is sold.
6. **Some capitals and apostrophes don't match.** `ΝΤΟΥΛΑΠΑ` isn't the lot `ντουλάπα`, `HALI` isn't
   `halı`, `FUSSBANK` isn't `fußbank`, and `captain’s_chair` isn't `captain's_chair`. Each exits with
   1, and says that there's no such lot.
