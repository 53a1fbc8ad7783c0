// Performs a sale's cues, one after another, as a WAV.
import random
import ./effects
import ./piano { Piano }
import ./sale { Cue, Sale }
import ./wav

const piece_bytes = 65_536

// What a cue adds to the room. It may end before the cue does, and the rest is silence.
fn sound_of(cue: Cue, piano: Piano, seed: u64) -> List<F64> {
  var rng = random.stream(seed, cue.start)
  match cue.event {
    :note(note) => piano.play(note.lot, cue.start, cue.length)
    :gavel(_, _) => effects.gavel(edit rng)
    :key => effects.door_key(edit rng)
    :hole(_) | :breath | :heading(_) | :card(_) | :end => []
  }
}

// Passes the WAV to `add` in pieces, since a long one wouldn't fit in memory.
pub fn write<E>(sale: Sale, seed: u64, add: fn([u8]) fails E) {
  piano = Piano(sale.lots.size, seed)
  var bytes = wav.header(sale.length)
  for cue in sale.cues {
    sound = sound_of(cue, piano, seed)
    for at in 0..cue.length {
      wav.put_sample(edit bytes, if at < sound.size { sound[at] } else { 0.0 })
      if bytes.size >= piece_bytes {
        add(bytes)
        bytes.clear()
      }
    }
  }

  add(bytes)
}
