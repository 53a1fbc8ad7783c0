# Notes

## Open questions about the spec
None.

## Rules that must always hold
1. Once a lot is sold, its note is never heard again, in any chord or either hand, or under the pedal. Until then, it always is. Every other note is struck as long and as hard as it would have been.
2. A sold note leaves a rest of exactly its own length, so nothing after it moves.
3. Score and sound agree: they have the same notes and holes in both hands, in the same order, at the same times.
4. The lots go from low to high, in the order that he lists them. A lot is the same note in either hand.
5. "Going" plays the same row again, a little faster, with both hands from their start and at one tempo. It always repeats at least one note or hole.
6. The echo grows with every lot sold. Selling the house leaves it as it is.
7. The same script and seed always make the same files.
8. Nothing is sold twice, not even the house.
9. Nothing inside a title card is ever played, sold or repeated.
10. However words are broken into lines, none is lost, and none runs into another or out of its frame, within the limit on widths that README.md gives. Too small is better than overlapping.
11. The left hand never moves anything. Without it, the tune, gavels and cards fall at the same times, and the same lots are sold, unless that leaves a "Going" only breaths, which is a mistake.
12. No piece hides another, and none touches the gavel or its block.
13. The pedal takes no time. With a full stop in its place, the same notes are struck as hard, and they and everything else start at the same times.

## Other rules
**Reading a script**
- A line ends with LF or CR LF. A lone CR is only a space, and doesn't end a row or a comment.
- The words of his patter (lots, going, once, twice, sold, gone, to, key, meanwhile, pedal) can't be lots. "A", "an", "the" and "and" are skipped in the list.
- The joiners U+200C and U+200D and the middle dot are part of a word when they're inside it, as in `col·lecció`, so the word without it is another lot. One at a word's edge is a mistake, outside a card, a comment or a buyer's name. Where a lot should be, a character that can't be seen is named by its code, as in U+200C.
- A "#" that touches a final apostrophe, underscore or digit touches a word. A buyer's name starts after "to", so `Sold to#12` is a mistake too. In a name, any alphabet's digit keeps the "#" before it.
- A card, the key or the pedal ends a row, so in `lamp "Oh." bed. Going` only the bed is repeated.
- A comma at the end of a row is a breath, even in "lamp bed, going" or "lamp bed, meanwhile bed". One that touches the stop or closing quote before it isn't, as in "Going..., going".
- A chord's lots are all different, with nothing but "and" between them. If the word after "and" could be a lot but isn't listed, the mistake says that there's no such lot.
- "Meanwhile" comes straight after its row, with only stops and comments between, and a row has one at most. It needs something to play, if only a breath, and one comma or colon after the word isn't one.
- "Pedal" and its "down" or "up" are on one line, with only spaces between.
- A sale is of one lot. It's a mistake if a comma in a buyer's name is followed by Going, Sold, Gone, Key, Meanwhile or Pedal, or by just a lot. That's one listed lot, with or without "a", "an" or "the", and then another comma or the name's end. So "Mr. Key", "Ann going", "Ann, the piano teacher" and "Ann, bed lamp" are all buyers.
- A card's curly quotes end in pairs, and one that opens with ” ends as if it had opened with “. Quotes of the other kind are just part of its words. A card that isn't closed on its line by its own kind of quote, such as `“Oh."`, is a mistake.

**The sale**
- Up to 14 lots start from the A below middle C, and longer lists start lower.
- "Going" keeps getting faster across a sale or a change of pedal, and only a new row goes back to the opening tempo. It uses the pedal as it is then. The beat is rounded down to whole samples, so what's heard can be faster than the printed tempo by at most a quarter of a percent.
- The left hand plays under its row's last breaths too. It's cut off where the row ends, even in a held note or hole.
- The music stops for a title card, for a second plus 40 ms a character, inner quotes included.
- He has eight suspicions at most, so with more lots than that, some sales pass without a card. The seed doesn't choose his words. A change of pedal after a sale comes before his suspicion, and a card after that change still takes the suspicion's place.
- Rows, "Going", cards, the key and the pedal may follow the sale of the house. The key sounds only where the script says so. Every sale ends with 2.5 seconds for the echo, shown as "The End".

**The sound**
- A chord gets quieter as its lots go. The left hand is struck half as hard as the tune.
- A held note has died away after six seconds, but keeps its whole length. A pedaled one rings over later notes, holes, breaths, cards, the key and other lots' gavels, and into "The End", where it fades with the echo.
- A ringing note is damped in the last twentieth of a second before `Pedal up`, or before he raises the gavel on its lot, and in the last third if it's very short. The echo is left. `Pedal up. Pedal down.` clears the ringing, and `Pedal down` doesn't catch a note that's over.
- When either hand strikes a ringing lot again, the old note is damped under the start of the new one. A note that the other hand is still holding keeps its written beats, and if both hands strike a lot at once, both ring.
- The echo is hushed for 0.3 seconds as he raises the gavel, but unsold notes that the pedal holds aren't. Between gavels, the echo of unsold notes rings on through holes and breaths. No two blows of the gavel are alike, so in a long list one can ring a little less than the last.

**The score**
- Every note and hole has its own piece, name and time. One that's held past a frame's edge isn't drawn again. "Ped." is at the top of a row's frames, and never on a card, a gavel or the key.
- A frame takes as many whole bays as fit in eight places. Each lot or breath has a place, also while it's held. A name like "wardrobe" is at least size 8 in the fullest chords.
- Dust sheets have seven shapes, which go by a lot's place in the list. So a lot keeps its own, and only lots that are whole octaves apart share one.
- A lot's name takes two lines whenever that lets it be larger, and is broken only between its words. A card or a gavel's caption is also broken only at spaces, if no word is wider than half a line at size 14, which is about 21 letters on a card and 25 in a caption. Such a caption on two lines is at most size 13.5.
- Where a longer word would take a card or a caption below size 14, it's broken between characters, with no hyphen, and never between a letter and its accent. Words that are too many to fit at 14 are still set smaller.
- "Ordinary punctuation" takes in everyday signs such as £, €, °, § and №, and the full-width signs of Japanese. Fractions, arrows and pictures that aren't emoji, such as ♪, get generous room. An accent or a joiner takes none, and a capital gets a little more.

**The files**
- The script, the sound and the score have to be three different files, however they're named, linked or redirected. Otherwise the run is refused, and no file that was there is changed. Two names for one new file are only noticed once the WAV is in it.
- A run that's interrupted leaves the old file whole, and a hidden, part-written one beside it. A pipe that's closed early ends the run with 141.
