// What a script means, for the claim on `sale.conduct`. It follows README.md, and shares no code
// with the conductor, so that one slip can't change both.
import ./patter { Call, Chord, Said, Step }
import ./sale { Cue, Heading, Stroke }
import ./scale { Lot, LotCount }

// One thing that happens in a sale. A step is the same act whichever of its lots are holes, so a
// sale can't change its length.
pub spec type Act =
  | list
  | row
  | going(goings: Int)
  | step(Step, length: Int)
  | gavel(lot: Lot?, buyer: Text)
  | key
  | end

pub spec fn announcing(heading: Heading) -> Act {
  match heading {
    :lots => :list
    :row => :row
    :going(goings) => :going(goings)
  }
}

// Title cards are left out, since he adds some of his own. So is the left hand, which can't move
// any of this, and is described at the end.
pub spec fn act_of(cue: Cue) -> [Act] {
  match cue.event {
    :heading(heading, _) => [announcing(heading)]
    :step(step, _) => [:step(step, cue.length)]
    :gavel(lot, buyer) => [:gavel(lot, buyer)]
    :card(_) => []
    :key => [:key]
    :end => [:end]
  }
}

pub spec fn acts_of(cues: [Cue]) -> [Act] { cues.flat_map(act_of) }

pub spec fn latest_row(calls: [Said]) -> [Step] {
  last = calls.last() else return []
  if last.call is :row(steps, _) { steps } else { latest_row(calls[..calls.size - 1]) }
}

// How often he has said "Going" since the latest row.
pub spec fn goings_after(calls: [Said]) -> Int {
  claim result >= 0

  last = calls.last() else return 0
  match last.call {
    :row(_, _) => 0
    :going => goings_after(calls[..calls.size - 1]) + 1
    else => goings_after(calls[..calls.size - 1])
  }
}

// The pedal starts up, and stays as he last put it.
pub spec fn is_pedal_down(calls: [Said]) -> Bool {
  last = calls.last() else return false
  if last.call is :pedal(is_down) { is_down } else { is_pedal_down(calls[..calls.size - 1]) }
}

// The samples in a beat: there are 180 to the minute, and 20 more for each "Going".
pub spec fn beat(goings: Int) -> Int { 60 * 44_100 / (180 + 20 * max(goings, 0)) }

// If the last of these calls is "Going", it shortens the beat.
pub spec fn speeds_up(calls: [Said]) -> Bool {
  some(Said { call: :going, .. }) = calls.last() else return true
  beat(goings_after(calls)) < beat(goings_after(calls[..calls.size - 1]))
}

pub spec fn beats_of(step: Step) -> Int {
  if step is :play(chord) { chord.beats } else { 1 }
}

pub spec fn plays(step: Step, lot: Lot) -> Bool { step is :play(chord) and chord.lots.has(lot) }

pub spec fn timed(step: Step, beat: Int) -> Act { :step(step, beats_of(step) * beat) }

pub spec fn tune(row: [Step], beat: Int) -> [Act] { row.map(step => timed(step, beat)) }

pub spec fn is_gone(acts: [Act], lot: Lot) -> Bool {
  any act in acts { act is :gavel(some(sold), _) and sold == lot }
}

pub spec fn is_house_gone(acts: [Act]) -> Bool {
  any act in acts { act is :gavel(none, _) }
}

pub spec fn count_gone(acts: [Act]) -> Int { acts.count(act => act is :gavel(some(_), _)) }

pub spec fn last_in_room(lots: [Lot], acts: [Act]) -> Lot? {
  last = lots.last() else return none
  if is_gone(acts, last) { last_in_room(lots[..lots.size - 1], acts) } else { last }
}

// The last lot in the row that's still in the room, as it's written, even within a chord.
pub spec fn on_offer(row: [Step], acts: [Act]) -> Lot? {
  last = row.last() else return none
  if last is :play(chord) and last_in_room(chord.lots, acts) is some(lot) { return lot }
  on_offer(row[..row.size - 1], acts)
}

// What a call adds to the sale, given the latest row, how often he has repeated it, and the acts so
// far.
pub spec fn effect(call: Call, row: [Step], goings: Int, acts: [Act]) -> [Act] {
  match call {
    :row(steps, _) => [:row] + tune(steps, beat(0))
    :going => [:going(goings + 1)] + tune(row, beat(goings + 1))
    :sold(some(lot), buyer) => [:gavel(lot, buyer)]
    :sold(none, buyer) => [:gavel(on_offer(row, acts), buyer)]
    :card(_) | :pedal(_) => []
    :key => [:key]
  }
}

pub spec fn are_breaths(steps: [Step]) -> Bool {
  every step in steps { step is :breathe }
}

// Whether he may say this, given the same facts, the left hand and the pedal. "Going" needs more
// than breaths in one hand or the other. A bare "Sold" needs a lot on offer, or an empty room in a
// house that's still for sale.
pub spec fn makes_sense(
  call: Call,
  row: [Step],
  left: [Step],
  goings: Int,
  was_down: Bool,
  acts: [Act],
  lots: Int,
) -> Bool {
  match call {
    :going => goings < 291
      and not (are_breaths(row) and are_breaths(accompaniment(left, 0, length_of(row))))
    :sold(some(lot), _) => not is_gone(acts, lot)
    :sold(none, _) =>
      on_offer(row, acts) is not none or (count_gone(acts) >= lots and not is_house_gone(acts))
    :pedal(is_down) => is_down != was_down
    :row(_, _) | :card(_) | :key => true
  }
}

// Each lot sounds once as he lists it, and then he breathes.
pub spec fn listing(lots: LotCount) -> [Step] {
  range_list(0, lots).map(lot => Step.play(Chord { lots: [lot], beats: 1 })) + [:breathe]
}

// All the acts, from the list of lots to the last of these calls.
pub spec fn acts_for(lots: LotCount, calls: [Said]) -> [Act] {
  last = calls.last() else return [:list] + tune(listing(lots), beat(0))
  earlier = calls[..calls.size - 1]
  acts_for(lots, earlier)
    + effect(last.call, latest_row(earlier), goings_after(earlier), acts_for(lots, earlier))
}

// Whether he may say each of these calls, after the ones before it.
pub spec fn all_make_sense(lots: LotCount, calls: [Said]) -> Bool {
  every at in 0..calls.size {
    makes_sense(
      calls[at].call,
      latest_row(calls[..at]),
      latest_left(calls[..at]),
      goings_after(calls[..at]),
      is_pedal_down(calls[..at]),
      acts_for(lots, calls[..at]),
      lots,
    )
  }
}

pub spec fn length_of(steps: [Step]) -> Int { steps.sum(step => beats_of(step)) }

// What the left hand plays in the last `beats` of its row, when it has played `done` steps. It goes
// round and round, and the step that reaches the row's end stops there.
pub spec fn accompaniment(left: [Step], done: Int, beats: Int) -> [Step] {
  if left.is_empty() or done < 0 or beats <= 0 { return [] }
  step = left[done % left.size]
  if step is :play(chord) and chord.beats > beats { return [:play(Chord { ..chord, beats })] }
  [step] + accompaniment(left, done + 1, beats - beats_of(step))
}

pub spec fn played(strokes: [Stroke]) -> [Act] {
  strokes.map(stroke => Act.step(stroke.step, stroke.length))
}

pub spec fn left_hand_of(cue: Cue) -> [[Act]] {
  if cue.event is :heading(_, left) { [played(left)] } else { [] }
}

// What the left hand plays under each heading.
pub spec fn left_hands_of(cues: [Cue]) -> [[Act]] { cues.flat_map(left_hand_of) }

pub spec fn latest_left(calls: [Said]) -> [Step] {
  last = calls.last() else return []
  if last.call is :row(_, left) { left } else { latest_left(calls[..calls.size - 1]) }
}

pub spec fn under(row: [Step], left: [Step], beat: Int) -> [Act] {
  tune(accompaniment(left, 0, length_of(row)), beat)
}

// The left hand starts afresh with each row and each "Going", on the same beat as the tune.
pub spec fn left_effect(call: Call, row: [Step], left: [Step], goings: Int) -> [[Act]] {
  match call {
    :row(steps, given) => [under(steps, given, beat(0))]
    :going => [under(row, left, beat(goings + 1))]
    :sold(_, _) | :card(_) | :key | :pedal(_) => []
  }
}

pub spec fn has_note_or_hole(acts: [Act]) -> Bool {
  any act in acts { act is :step(:play(_), _) }
}

// If the last of these calls is "Going", one hand or the other has a note or a hole in it.
pub spec fn repeats_a_lot(calls: [Said]) -> Bool {
  some(Said { call: :going, .. }) = calls.last() else return true
  earlier = calls[..calls.size - 1]
  length = beat(goings_after(calls))
  has_note_or_hole(tune(latest_row(earlier), length))
    or has_note_or_hole(under(latest_row(earlier), latest_left(earlier), length))
}

// The list of lots has no left hand.
pub spec fn left_hands_for(calls: [Said]) -> [[Act]] {
  last = calls.last() else return [[]]
  earlier = calls[..calls.size - 1]
  left_hands_for(earlier)
    + left_effect(last.call, latest_row(earlier), latest_left(earlier), goings_after(earlier))
}

spec fn differ_only_in_left(calls: [Said], others: [Said]) -> Bool {
  calls.size == others.size and every at in 0..calls.size {
    match (calls[at].call, others[at].call) {
      (:row(steps, _), :row(other_steps, _)) => steps == other_steps
      (call, other) => call == other
    }
  }
}

// With any other left hand or none, the tune has the same lengths, and the same lots are sold.
pub proof fn left_hand_moves_nothing(lots: LotCount, calls: [Said], others: [Said]) {
  require differ_only_in_left(calls, others)
  claim acts_for(lots, calls) == acts_for(lots, others)
  claim latest_row(calls) == latest_row(others) and goings_after(calls) == goings_after(others)

  if not calls.is_empty() {
    left_hand_moves_nothing(lots, calls[..calls.size - 1], others[..others.size - 1])
  }
}

pub spec fn pedal_of(cue: Cue) -> [Bool] {
  if cue.event is :step(_, _) { [cue.pedal != :up] } else { [] }
}

// Whether the pedal is down for each step of the tune.
pub spec fn pedaling_of(cues: [Cue]) -> [Bool] { cues.flat_map(pedal_of) }

pub spec fn pedaled(row: [Step], is_down: Bool) -> [Bool] { row.map(_ => is_down) }

// "Going" uses the pedal as it is then, and not as it was for its row.
pub spec fn pedal_effect(call: Call, row: [Step], is_down: Bool) -> [Bool] {
  match call {
    :row(steps, _) => pedaled(steps, is_down)
    :going => pedaled(row, is_down)
    :sold(_, _) | :card(_) | :key | :pedal(_) => []
  }
}

pub spec fn pedaling_for(lots: LotCount, calls: [Said]) -> [Bool] {
  last = calls.last() else return pedaled(listing(lots), false)
  earlier = calls[..calls.size - 1]
  pedaling_for(lots, earlier) + pedal_effect(last.call, latest_row(earlier), is_pedal_down(earlier))
}

spec fn without_pedal(calls: [Said]) -> [Said] { calls.filter(said => said.call is not :pedal(_)) }

// Without the pedal, both hands have the same steps and lengths, and the same lots are sold.
pub proof fn pedal_moves_nothing(lots: LotCount, calls: [Said]) {
  spec others = without_pedal(calls)
  claim acts_for(lots, calls) == acts_for(lots, others)
  claim left_hands_for(calls) == left_hands_for(others)
  claim latest_row(calls) == latest_row(others) and latest_left(calls) == latest_left(others)
  claim goings_after(calls) == goings_after(others)

  if not calls.is_empty() { pedal_moves_nothing(lots, calls[..calls.size - 1]) }
}
