# Notes

## Open questions about the spec
- Which object does a bare "Sold" sell? Here it's the last lot of the latest row that's still in the room. A script can also name one.
- Does "Going" keep getting faster after a sale? Here it does, and only a new row goes back to the opening tempo.

## Rules that must always hold
1. Once a lot is sold, its note is never heard again. Until then, it always is.
2. A sold note leaves a rest of exactly its own length, so nothing after it moves.
3. Score and sound agree: they have the same notes and holes, in the same order, at the same times.
4. The lots go from low to high, in the order that he lists them.
5. "Going" plays the same row again, a little faster.
6. The echo grows with every sale.
7. The same script and seed always make the same files.
