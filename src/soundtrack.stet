// Performs a sale's cues, one after another, as a WAV.
import random
import ./effects
import ./piano { Piano }
import ./room { Room }
import ./sale { Cue, Sale }
import ./signal
import ./wav

const piece_bytes = 65_536

// What a cue adds to the room. It may end before the cue does, and the rest is silence.
fn sound_of(cue: Cue, piano: Piano, seed: u64) -> List<F64> {
  var rng = random.stream(seed, cue.start)
  match cue.event {
    :note(note) => piano.play(note.lot, cue.start, cue.length)
    :gavel(_, _) => effects.gavel(edit rng)
    :key => effects.door_key(edit rng)
    :hole(_) | :breath | :heading(_) | :card(_) | :end => []
  }
}

// Passes the WAV to `add` in pieces, since a long one wouldn't fit in memory.
pub fn write<E>(sale: Sale, seed: u64, add: fn([u8]) fails E) {
  lots = sale.lots.size
  piano = Piano(lots, seed)
  lift = signal.samples(effects.gavel_lift)
  var bytes = wav.header(sale.length), saleroom = Room(room.echo_after(0, lots))
  for cue in sale.cues {
    sound = sound_of(cue, piano, seed)
    for at in 0..cue.length {
      // The room is hushed while he raises the gavel, and it lands in a new and emptier one. So not
      // even the echo of a note outlives its sale.
      if at == lift and cue.event is :gavel(_, _) {
        saleroom = Room(room.echo_after(cue.sold, lots))
      }

      volume = match cue.event {
        :gavel(_, _) if at < lift => signal.fade_out(lift - at, lift)
        :end => signal.fade_out(cue.length - at, cue.length / 2)
        else => 1.0
      }

      played = if at < sound.size { sound[at] } else { 0.0 }
      wav.put_sample(edit bytes, volume * saleroom.hear(played))
      if bytes.size >= piece_bytes {
        add(bytes)
        bytes.clear()
      }
    }
  }

  add(bytes)
}
