// Lays out a row that has chords. Each beat is a bay of the wall, where all that sounds together
// stands side by side, so that no piece hides another.
import ./sale { Cue, Samples, Stroke }

// A frame has room for this many pieces, as it does in a plain row.
pub const max_places = 8

// One beat, and the stroke that's struck on it or held through it.
pub data Bay { start: Samples, tune: Stroke }

// A breath takes a place too.
pub fn places_for(stroke: Stroke) -> Int { max(stroke.step.lots().size, 1) }

pub fn Bay.places(self) -> Int { places_for(@tune) }

// A row is a heading and its steps.
pub fn are_needed(row: [Cue]) -> Bool {
  row.any(cue => cue.event is :step(:play(chord), _) and chord.lots.size > 1)
}

pub fn of(row: [Cue]) -> List<Bay> {
  var bays = List<Bay>()
  for tune in row.filter_map(cue => cue.stroke()) {
    beat = tune.length / tune.step.beats()
    for count in 0..tune.step.beats() { bays.push(Bay { start: tune.start + count * beat, tune }) }
  }

  bays
}

// Gives each frame as many whole bays as it has room for.
pub fn share(bays: [Bay]) -> List<List<Bay>> {
  // Each beat is in exactly one frame, in order, and no frame is empty or too full.
  claim result.flat_map(frame => frame) == bays
  claim every frame in result {
    not frame.is_empty() and frame.sum(bay => bay.places()) <= max_places
  }

  var frames = List<List<Bay>>(), first = 0
  while first < bays.size {
    invariant frames.flat_map(frame => frame) == bays[..first]

    end = first + count_fitting(bays[first..])
    frames.push(copy bays[first..end])
    first = end
  }

  frames
}

fn count_fitting(bays: [Bay]) -> Size {
  require not bays.is_empty()
  claim 1 <= result <= bays.size and bays[..result].sum(bay => bay.places()) <= max_places

  var used = 0
  for count, bay in bays {
    invariant used == bays[..count].sum(earlier => earlier.places())

    if used + bay.places() > max_places { return count }
    used += bay.places()
  }

  bays.size
}
