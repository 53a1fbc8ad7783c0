// Cuts a sale's cues into frames of film.
import ./bays { Bay }
import ./film { max_places }
import ./sale { Cue, Heading }

// A shot shows the cues from `first` up to `end`. They're a stretch of tune, or else just one cue.
pub data Shot { first: Size, end: Size }

// A shot is one frame, unless it's a row that needs bays. That runs on for as many as it fills.
pub type Frame = whole(Shot) | beats(row: Shot, heading: Heading?, List<Bay>)

pub fn Frame.shot(self) -> Shot {
  match self {
    :whole(shot) | :beats(shot, _, _) => shot
  }
}

// Looking further would make a very long row slow to cut.
const lookahead = 48

// Returns none for a cue that isn't part of a tune.
pub fn beats(cue: Cue) -> Int? {
  match cue.event {
    :step(step, _) => step.beats()
    :heading(_, _) | :gavel(_, _) | :card(_) | :key | :end => none
  }
}

// The beats of each cue in the phrase that these begin with. A phrase ends with its breaths.
fn phrase(cues: [Cue]) -> List<Int> {
  claim result.size <= cues.size and every i in 0..result.size { is_tune(cues[i]) }

  var lengths = List<Int>(), has_breathed = false
  for cue in cues.first_items(lookahead) {
    if has_breathed and cue.event is not :step(:breathe, _) { break }
    lengths.push(beats(cue) else break)
    has_breathed = cue.event is :step(:breathe, _)
  }

  lengths
}

// How many of a phrase's cues go in its first frame. Its frames are kept about equally full, so
// twelve beats are cut as six and six. A frame has more beats than places only if they're one
// note's.
fn first_share(lengths: [Int]) -> Size {
  total = lengths.sum()
  if total <= max_places { return lengths.size }
  share = total.ceil_div(total.ceil_div(max_places))
  var used = 0
  for index, length in lengths {
    used += length
    if used > max_places { return max(index, 1) }
    if used >= share { return index + 1 }
  }

  panic("a share is never more than the whole phrase")
}

// How many cues there are in the row that this heading begins.
fn row_size(cues: [Cue]) -> Size {
  require not cues.is_empty()
  claim 1 <= result <= cues.size and every i in 1..result { is_tune(cues[i]) }

  1 + (cues[1..].find_where(cue => cue.event is not :step(_, _)) else cues.size - 1)
}

// How many of these cues the next shot shows. A heading shares the frame of the notes after it.
fn shot_size(cues: [Cue]) -> Size {
  require not cues.is_empty()
  claim 1 <= result <= cues.size and is_one_picture(cues[..result])

  if cues[0].event is :heading(_, _) {
    row = cues[..row_size(cues)]
    return if bays.are_needed(row) { row.size } else { 1 + first_share(phrase(cues[1..])) }
  }

  if beats(cues[0]) is none { 1 } else { first_share(phrase(cues)) }
}

spec fn end_of(shots: [Shot]) -> Int { shots.last()?.end else 0 }

spec fn is_tune(cue: Cue) -> Bool { cue.event is :step(_, _) }

spec fn is_one_picture(cues: [Cue]) -> Bool {
  cues.size == 1
    or every at, cue in cues { is_tune(cue) or (at == 0 and cue.event is :heading(_, _)) }
}

pub fn cut(cues: [Cue]) -> List<Shot> {
  // Each cue is in exactly one shot, in order, and no shot is empty.
  claim every i in 0..result.size {
    result[i].first == end_of(result[..i]) and result[i].first < result[i].end
  }

  claim end_of(result) == cues.size

  // Only a tune shares a shot. The picture of a gavel, a card or the key would hide anything else.
  claim every shot in result {
    shot.end <= cues.size and is_one_picture(cues[shot.first..shot.end])
  }

  var shots = List<Shot>(), first = 0
  while first < cues.size {
    end = first + shot_size(cues[first..])
    shots.push(Shot { first, end })
    first = end
  }

  shots
}

pub fn of(shot: Shot, cues: [Cue]) -> List<Frame> {
  row = cues[shot.first..shot.end]
  :heading(heading, left) = row[0].event else return [:whole(shot)]
  if not bays.are_needed(row) { return [:whole(shot)] }

  var frames = List<Frame>()
  for shown in take bays.share(bays.of(row, left)) {
    frames.push(:beats(shot, if frames.is_empty() { heading } else { none }, shown))
  }

  frames
}
