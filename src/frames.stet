// Cuts a sale's cues into frames of film.
import ./sale { Cue }

// A frame shows the cues from `first` up to `end`. They're a stretch of tune, or else just one cue.
pub data Frame { first: Size, end: Size }

// A frame has more only if they're all one note's.
pub const max_beats = 8

// Looking further would make a very long row slow to cut.
const lookahead = 48

// Returns none for a cue that isn't part of a tune.
pub fn beats(cue: Cue) -> Int? {
  match cue.event {
    :step(step, _) => step.beats()
    :heading(_) | :gavel(_, _) | :card(_) | :key | :end => none
  }
}

// The beats of each cue in the phrase that these begin with. A phrase ends with its breaths.
fn phrase(cues: [Cue]) -> List<Int> {
  claim result.size <= cues.size and every i in 0..result.size { is_tune(cues[i]) }

  var lengths = List<Int>(), has_breathed = false
  for cue in cues.first_items(lookahead) {
    if has_breathed and cue.event is not :step(:breathe, _) { break }
    lengths.push(beats(cue) else break)
    has_breathed = cue.event is :step(:breathe, _)
  }

  lengths
}

// How many of a phrase's cues go in its first frame. Its frames are kept about equally full, so
// twelve beats are cut as six and six.
fn first_share(lengths: [Int]) -> Size {
  total = lengths.sum()
  if total <= max_beats { return lengths.size }
  share = total.ceil_div(total.ceil_div(max_beats))
  var used = 0
  for index, length in lengths {
    used += length
    if used > max_beats { return max(index, 1) }
    if used >= share { return index + 1 }
  }

  panic("a share is never more than the whole phrase")
}

// How many of these cues the next frame shows. A heading shares the frame of the notes after it.
fn frame_size(cues: [Cue]) -> Size {
  require not cues.is_empty()
  claim 1 <= result <= cues.size and is_one_picture(cues[..result])

  if cues[0].event is :heading(_) { return 1 + first_share(phrase(cues[1..])) }
  if beats(cues[0]) is none { 1 } else { first_share(phrase(cues)) }
}

spec fn end_of(frames: [Frame]) -> Int { frames.last()?.end else 0 }

spec fn is_tune(cue: Cue) -> Bool { cue.event is :step(_, _) }

spec fn is_one_picture(cues: [Cue]) -> Bool {
  cues.size == 1 or every at, cue in cues { is_tune(cue) or (at == 0 and cue.event is :heading(_)) }
}

pub fn cut(cues: [Cue]) -> List<Frame> {
  // Each cue is in exactly one frame, in order, and no frame is empty.
  claim every i in 0..result.size {
    result[i].first == end_of(result[..i]) and result[i].first < result[i].end
  }

  claim end_of(result) == cues.size

  // Only a tune shares a frame. The picture of a gavel, a card or the key would hide anything else.
  claim every frame in result {
    frame.end <= cues.size and is_one_picture(cues[frame.first..frame.end])
  }

  var frames = List<Frame>(), first = 0
  while first < cues.size {
    end = first + frame_size(cues[first..])
    frames.push(Frame { first, end })
    first = end
  }

  frames
}
