// Fits what the left hand is given to the length of its row.
import ./meaning
import ./patter { Beats, Chord, Step }

fn cut_short(step: Step, beats: Beats) -> Step {
  if step is :play(chord) and chord.beats > beats { :play(Chord { ..chord, beats }) } else { step }
}

// Repeats the steps until the row ends, and cuts off the last one there.
pub fn under(row: [Step], left: [Step]) -> List<Step> {
  claim result == meaning.accompaniment(left, 0, meaning.length_of(row))

  // It neither stops early, nor plays on into whatever follows its row.
  claim left.is_empty() or meaning.length_of(result) == meaning.length_of(row)

  if left.is_empty() { return [] }
  var steps = List<Step>(), to_fill = patter.count_beats(row)
  while to_fill > 0 {
    invariant to_fill >= 0 and meaning.length_of(steps) + to_fill == meaning.length_of(row)
    invariant steps + meaning.accompaniment(left, steps.size, to_fill)
      == meaning.accompaniment(left, 0, meaning.length_of(row))

    step = cut_short(left[steps.size % left.size], to_fill)
    to_fill -= step.beats()
    steps.push(step)
  }

  steps
}
