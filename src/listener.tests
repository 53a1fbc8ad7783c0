// Takes a sale's steps apart, for tests that look at one note at a time.
import ./sale { Cue }
import ./scale { Lot }

// One lot of a step, as a note or a hole.
pub data Note { lot: Lot, is_hole: Bool, beats: Int, start: Int, length: Int }

pub fn notes_in(cue: Cue) -> List<Note> {
  :step(:play(chord), holes) = cue.event else return []
  chord.lots.map(lot => Note {
    lot,
    is_hole: holes.has(lot),
    beats: chord.beats,
    start: cue.start,
    length: cue.length,
  })
}

// The note that a cue sounds, if it has just one lot and that isn't sold.
pub fn lone_note(cue: Cue) -> Note? {
  [note] = notes_in(cue) else return none
  if note.is_hole { none } else { note }
}

pub fn is_lone_hole(cue: Cue) -> Bool { notes_in(cue) is [note] and note.is_hole }
