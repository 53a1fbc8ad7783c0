// Works out how long the sustaining pedal lets each note ring. The piano then plays it just as if
// it were held for that long.
import ./piano
import ./sale { Cue, Stroke }
import ./scale { Lot }

// What's still to come as a note is struck: the cues from the one that it's struck in, and the rest
// of the left hand's strokes under that row.
pub data Ahead { cues: [Cue], left: [Stroke] } where not cues.is_empty()

// When one of these strokes next strikes the lot, or else `limit` if that comes first.
fn next_in_hand(strokes: [Stroke], lot: Lot, since: Int, limit: Int) -> Int {
  for stroke in strokes {
    if stroke.start >= limit { break }
    if stroke.start > since and stroke.step.lots().has(lot) { return stroke.start }
  }

  limit
}

// When either hand next strikes the lot, or else `limit` if that comes first.
fn next_strike(ahead: Ahead, lot: Lot, since: Int, limit: Int) -> Int {
  var next = next_in_hand(ahead.left, lot, since, limit)
  for cue in ahead.cues {
    if cue.start >= next { break }
    match cue.event {
      :heading(_, left) => next = next_in_hand(left, lot, since, next)
      :step(step, _) if cue.start > since and step.lots().has(lot) => return cue.start
      else => {}
    }
  }

  next
}

// Whether `end` is no later than any change of pedal among these cues, or any gavel for the lot.
spec fn is_stopped_in_time(cues: [Cue], lot: Lot, end: Int) -> Bool {
  every cue in cues {
    if cue.pedal != cues[0].pedal or (cue.event is :gavel(some(sold), _) and sold == lot) {
      end <= cue.start
    }
  }
}

// When he lifts the pedal or raises the gavel on the lot, or else `limit` if that comes first.
fn next_damper(cues: [Cue], lot: Lot, limit: Int) -> Int {
  claim if sale.are_in_order(cues) { is_stopped_in_time(cues, lot, result) }

  for cue in cues {
    if cue.start >= limit { break }
    if cue.pedal != cues[0].pedal or (cue.event is :gavel(sold, _) and sold == lot) {
      return cue.start
    }
  }

  limit
}

// The samples until one of a stroke's notes has been damped, or has died away.
pub fn ring_length(stroke: Stroke, lot: Lot, ahead: Ahead) -> Size {
  // The pedal never shortens a note, and only lengthens one that's struck while it's down.
  claim result >= stroke.length
  claim if ahead.cues[0].pedal == :up { result == stroke.length }

  // It never carries a note past "Pedal up", or into the gavel that sells its lot.
  claim if result > stroke.length and sale.are_in_order(ahead.cues) {
    is_stopped_in_time(ahead.cues, lot, stroke.start + result)
  }

  if ahead.cues[0].pedal == :up { return stroke.length }
  alone = next_strike(ahead, lot, stroke.start, stroke.start + piano.longest_note) - stroke.start

  // The old note is damped under the start of the new one, so that there's no gap between them.
  end = next_damper(ahead.cues, lot, stroke.start + piano.with_damping(alone))

  // The other hand may strike the lot while this one is still holding it.
  max(stroke.length, end - stroke.start)
}
