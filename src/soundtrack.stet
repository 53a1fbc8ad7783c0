// Performs a sale's cues, one after another, as a WAV.
import random
import ./effects
import ./patter { Step }
import ./pedal { Ahead }
import ./piano { Piano }
import ./room { Room }
import ./sale { Cue, Sale, Stroke }
import ./scale { Lot }
import ./signal { Mixer }
import ./wav

const piece_bytes = 65_536

// The lots that are heard, from low to high, so that it doesn't matter how a chord is written.
fn notes_of(stroke: Stroke) -> List<Lot> {
  claim every lot: Lot {
    result.has(lot) == (stroke.step.lots().has(lot) and not stroke.holes.has(lot))
  }

  claim result.size == stroke.step.lots().count(lot => not stroke.holes.has(lot))

  stroke.step.lots().filter(lot => not stroke.holes.has(lot)).sorted()
}

table Hand | force: F64 {
  tune     | 1.0
  left     | 0.5
}

// Different pitches add up in power, so a whole chord is about as loud as one note. This goes by
// the chord as it's written, so a sale leaves its other notes as they were.
fn force_of(step: Step, hand: Hand) -> F64 { hand.force / F64(step.lots().size).sqrt() }

fn strike(stroke: Stroke, hand: Hand, piano: Piano, ahead: Ahead) -> List<F64> {
  // The piano plays each note's own lot, once and for as long as it rings, and nothing else.
  claim before Piano.play(_, lot, start, length, force) {
    notes_of(stroke).get(Piano.play.calls.size) == lot
      and start == stroke.start
      and length == pedal.ring_length(stroke, lot, ahead)
      and identical(force, force_of(stroke.step, hand))
  }

  claim Piano.play.calls.size == notes_of(stroke).size
  claim if ahead.cues[0].pedal == :up { result.size <= stroke.length }
  claim if notes_of(stroke).is_empty() { result.is_empty() }

  var sound = List<F64>()
  for lot in notes_of(stroke) {
    length = pedal.ring_length(stroke, lot, ahead)
    signal.mix_in(edit sound, piano.play(lot, stroke.start, length, force_of(stroke.step, hand)))
  }

  sound
}

// What a cue adds to the room. It may end before the cue does, or ring on under the pedal.
fn sound_of(cue: Cue, piano: Piano, seed: u64, ahead: Ahead) -> List<F64> {
  // A step is struck once, and the piano plays for no other cue.
  claim before strike(stroke, hand, _, seen) {
    cue.stroke() == stroke and hand == :tune and seen.cues == ahead.cues
  }

  claim strike.calls.size == if cue.event is :step(_, _) { 1 } else { 0 }
  claim if cue.event is not :step(_, _) { Piano.play never called }
  claim if cue.event is :step(step, holes) and step.lots().all(lot => holes.has(lot)) {
    result.is_empty()
  }

  if cue.stroke() is some(stroke) { return strike(stroke, :tune, piano, ahead) }
  var rng = random.stream(seed, cue.start)
  match cue.event {
    :gavel(_, _) => effects.gavel(edit rng)
    :key => effects.door_key(edit rng)
    :step(_, _) | :heading(_, _) | :card(_) | :end => []
  }
}

// The left hand's strokes under the latest heading, and how many of them it has struck.
type LeftHand { strokes: List<Stroke> = [], struck: Size = 0 }

fn LeftHand.to_come(self) -> [Stroke] { @strokes[@struck..] }

// Starts what it plays at sample `now`, which is in the first of these cues. It has to be called
// for each sample in turn.
fn LeftHand.play(edit self, now: Int, piano: Piano, cues: [Cue], edit mixer: Mixer) {
  // It strikes its next stroke on the sample that the stroke starts at, and on no other.
  spec next = (old @strokes).get(old @struck)
  claim before strike(stroke, hand, _, ahead) {
    next == stroke and hand == :left and ahead.cues == cues
  }

  claim strike.calls.size == if next is some(stroke) and stroke.start == now { 1 } else { 0 }
  claim @struck == old @struck + strike.calls.size and @strokes == old @strokes

  if @strokes.get(@struck) is some(stroke) and stroke.start == now {
    mixer.start(strike(stroke, :left, piano, Ahead { cues, left: @to_come() }))
    @struck += 1
  }
}

// Passes the WAV to `add` in pieces, since a long one wouldn't fit in memory.
pub fn write<E>(sale: Sale, seed: u64, add: fn([u8]) fails E) uses nothing {
  // Every cue is sounded, in order, when the WAV has reached the sample that it starts at.
  claim before sound_of(cue, _, _, _) {
    sale.cues.get(sound_of.calls.size) == cue and wav.put_sample.calls.size == cue.start
  }

  claim if succeeds {
    sound_of.calls.size == sale.cues.size and wav.put_sample.calls.size == sale.length
  }

  claim before LeftHand.play(_, now, _, _, _) { now == wav.put_sample.calls.size }

  // Both hands look ahead from the cue that's sounding, through all the rest.
  claim before sound_of(_, _, _, ahead) { ahead.cues == sale.cues[sound_of.calls.size..] }
  claim before LeftHand.play(_, _, _, cues, _) { cues == sale.cues[sound_of.calls.size - 1..] }

  // The header, the piano and each room are the ones for this sale, as it stands at that cue.
  claim before wav.header(samples) { samples == sale.length }
  claim before Piano.new(count, _) { count == sale.lots.size }
  claim before Room.new(echo) {
    sounded = sound_of.calls.size
    sold = if sounded == 0 { 0 } else { sale.cues[sounded - 1].sold }
    sold <= sale.lots.size and echo == room.echo_after(sold, sale.lots.size)
  }

  lots = sale.lots.size
  piano = Piano(lots, seed)
  lift = signal.samples(effects.gavel_lift)
  var bytes = wav.header(sale.length), saleroom = Room(room.echo_after(0, lots))
  var left = LeftHand {}, mixer = Mixer()
  for done, cue in sale.cues {
    invariant sound_of.calls.size == done
    invariant wav.put_sample.calls.size
      == if done == 0 { 0 } else { sale.cues[done - 1].start + sale.cues[done - 1].length }

    if cue.event is :heading(_, strokes) { left = LeftHand { strokes } }
    cues = sale.cues[done..]
    mixer.start(sound_of(cue, piano, seed, Ahead { cues, left: left.to_come() }))
    for at in 0..cue.length {
      invariant wav.put_sample.calls.size == cue.start + at

      // The echo is hushed while he raises the gavel, and it lands in a new and emptier one. So not
      // even the echo of a note outlives its sale.
      if at == lift and cue.event is :gavel(_, _) {
        saleroom = Room(room.echo_after(cue.sold, lots))
      }

      left.play(cue.start + at, piano, cues, edit mixer)
      played = mixer.next()
      heard = saleroom.hear(played)
      level = match cue.event {
        :gavel(_, _) if at < lift => played + signal.fade_out(lift - at, lift) * (heard - played)
        :end => signal.fade_out(cue.length - at, cue.length / 2) * heard
        else => heard
      }

      wav.put_sample(edit bytes, level)
      if bytes.size >= piece_bytes {
        add(bytes)
        bytes.clear()
      }
    }
  }

  add(bytes)
}
