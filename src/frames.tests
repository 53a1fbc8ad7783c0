import ./scripts { sale_of }

// The beats in each frame between the list of lots and the end.
fn beats_in_frames(text: Str) -> List<Int> {
  cues = sale_of("Lots: bed.\n{text}").cues
  shots = cut(cues)
  expect shots.flat_map(shot => cues[shot.first..shot.end].list()) == cues
  shots[1..shots.size - 1].map(shot => cues[shot.first..shot.end].filter_map(beats).sum())
}

test "a phrase is shared evenly among its frames" {
  expect beats_in_frames("bed ".repeat(8)) == [8]
  expect beats_in_frames("bed ".repeat(12)) == [6, 6]
  expect beats_in_frames("bed ".repeat(104)) == [8].repeat(13)
}

test "a frame ends after a breath, and with its row" {
  expect beats_in_frames("bed - , , bed. Going") == [4, 1, 4, 1]
}

test "a long note, a gavel, a card and the key each have a frame to themselves" {
  expect beats_in_frames("bed bed {"-".repeat(19)} bed. Sold. Key") == [1, 20, 1, 0, 0, 0]
}
