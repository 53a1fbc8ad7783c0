// Lays out a row that has chords or a left hand. Each beat is a bay of the wall, where all that
// sounds together stands side by side, so that no piece hides another.
import ./film { max_places }
import ./sale { Cue, Samples, Stroke }

// One beat, and each hand's stroke that's struck on it or held through it.
pub data Bay { start: Samples, tune: Stroke, left_hand: Stroke? }

// A breath takes a place too.
pub fn places_for(stroke: Stroke) -> Int { max(stroke.step.lots().size, 1) }

pub fn Bay.places(self) -> Int { places_for(@tune) + (@left_hand.map(places_for) else 0) }

// A row is a heading and its steps.
pub fn are_needed(row: [Cue]) -> Bool {
  row.any(cue => match cue.event {
    :heading(_, left) => not left.is_empty()
    :step(step, _) => step.lots().size > 1
    else => false
  })
}

// Each stroke once for each of its beats, with the sample that the beat starts at.
fn by_beats(strokes: [Stroke]) -> List<(Samples, Stroke)> {
  strokes.flat_map(stroke => {
    beat = stroke.length / stroke.step.beats()
    List.filled_by(stroke.step.beats(), count => (Samples(stroke.start + count * beat), stroke))
  })
}

pub fn of(row: [Cue], left_hand: [Stroke]) -> List<Bay> {
  var bays = by_beats(row.filter_map(cue => cue.stroke()))
    .map(((start, tune)) => Bay { start, tune, left_hand: none })
  for beat, (_, stroke) in by_beats(left_hand) { bays[beat].left_hand = stroke }
  bays
}

// Gives each frame as many whole bays as it has room for.
pub fn share(bays: [Bay]) -> List<List<Bay>> {
  // Each beat is in exactly one frame, in order, and no frame is empty or too full.
  claim result.flat_map(frame => frame) == bays
  claim every frame in result {
    not frame.is_empty() and frame.sum(bay => bay.places()) <= max_places
  }

  var frames = List<List<Bay>>(), first = 0
  while first < bays.size {
    end = first + count_fitting(bays[first..])
    frames.push(copy bays[first..end])
    first = end
  }

  frames
}

fn count_fitting(bays: [Bay]) -> Size {
  require not bays.is_empty()
  claim 1 <= result <= bays.size and bays[..result].sum(bay => bay.places()) <= max_places

  var used = 0
  for count, bay in bays {
    invariant used == bays[..count].sum(earlier => earlier.places())

    if used + bay.places() > max_places { return count }
    used += bay.places()
  }

  bays.size
}
