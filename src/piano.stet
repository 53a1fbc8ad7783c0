// A tired upright piano, heard from a film that doesn't run at quite a steady speed.
import math { pi, tau }
import random
import ./scale { Lot, LotCount }
import ./signal { Ring }

// However long a key is held, its strings are still after this many seconds.
const sustain = 6.0
pub const longest_note = signal.samples(sustain)

// The damper takes this many samples, or else the last third of a very short note.
const longest_damping = signal.samples(0.05)

// The length of a note whose damper starts to fall after this many samples.
pub fn with_damping(samples: Int) -> Int { samples + min(longest_damping, samples / 2) }

// Each key has three strings, and nobody has tuned them lately.
const cents_out_of_tune = [-7.0, 0.0, 6.0]

pub type Piano {
  tones: List<List<F64>>,  // What each lot's key sounds like, at a steady speed.
  seed: u64,
  wow_phase: F64,
  flutter_phase: F64,
}

pub fn Piano.new(lots: LotCount, seed: u64) -> Piano {
  // Each lot has the tone of its own key.
  claim result.tones.size == lots
  claim every lot in 0..lots {
    identical(result.tones[lot], tone(scale.hertz(scale.piano_key(lot, lots))))
  }

  var rng = random.new(seed)
  Piano {
    tones: List.filled_by(lots, lot => tone(scale.hertz(scale.piano_key(lot, lots)))),
    seed,
    wow_phase: tau * rng.float(),
    flutter_phase: tau * rng.float(),
  }
}

fn tone(pitch: F64) -> List<F64> {
  // The extra second is for a film that's running fast.
  var sound = List.filled(signal.samples(sustain + 1.0), 0.0)
  for number in 1..=14 {
    partial = F64(number)

    // Stiff strings have sharp overtones, and the hammer's place weakens those near the eighth.
    hertz = pitch * partial * (1.0 + 0.0003 * (partial * partial - 1.0)).sqrt()
    if hertz > 9000.0 { break }
    level = 0.12 * (pi * partial / 8.4).sin() / partial.pow(1.45)
    decay = 7.0 / (0.8 + hertz / 700.0)
    for string, cents in cents_out_of_tune {
      detuned = hertz * (cents / 1200.0).exp2()
      signal.add_ring(edit sound, Ring {
        hertz: detuned,
        level: level * (if string == 1 { 1.5 } else { 0.6 }),
        decay,
      })
    }

    // The first moment of a note is louder and brighter than the rest.
    signal.add_ring(edit sound, Ring { hertz, level: 1.6 * level, decay: decay / 9.0 })
  }

  // The hammer knocks on the wooden case.
  for hertz in [97.0, 173.0, 610.0, 1270.0] {
    signal.add_ring(edit sound, Ring { hertz, level: 0.035, decay: 0.06 })
  }

  sound
}

// How fast the film runs at this sample. It strays by less than a sixth of a semitone.
fn Piano.speed(self, at: Int) -> F64 {
  time = signal.seconds(at)
  wow = (tau * 0.73 * time + @wow_phase).sin()
  flutter = (tau * 5.9 * time + @flutter_phase).sin()
  1.0 + 0.006 * wow + 0.0025 * flutter
}

// Plays a lot's note at sample `start` of the sale. The damper has stopped it within `length`
// samples, so that it can't spill into a hole. A lone note of the tune has a `force` of 1.
pub fn Piano.play(self, lot: Lot, start: Int, length: Size, force: F64 = 1.0) -> List<F64> {
  claim result.size <= length

  strings = @tones[lot]
  size = min(length, longest_note)
  damping = min(longest_damping, size / 3)
  var rng = random.stream(@seed, start)
  touch = force * (0.85 + 0.3 * rng.float())

  var sound = List.filled(size, 0.0), index = 0, fraction = 0.0, speed = 1.0
  for at, edit level in sound {
    if at % 32 == 0 { speed = @speed(start + at) }
    between = strings[index] + fraction * (strings[index + 1] - strings[index])
    level = touch * between * signal.fade_out(size - at, damping)
    fraction += speed
    while fraction >= 1.0 {
      fraction -= 1.0
      index += 1
    }
  }

  sound
}

test "the pitch wavers, but never as far as another note" (seed: u64, start: u32) {
  piano = Piano { tones: [], seed, wow_phase: F64(seed % 7), flutter_phase: F64(seed % 5) }
  speeds = List.filled_by(200, step => piano.speed(start + 441 * step))
  expect speeds.all(speed => 0.99 < speed < 1.01)
  expect speeds.any(speed => speed < 0.996) and speeds.any(speed => speed > 1.004)
}

test "a note that's held for ever dies away" {
  sound = Piano(1, 0).play(0, 0, 1_000_000)
  expect sound.size == signal.samples(sustain)
  expect sound.last_items(100).all(level => level.abs() < 0.0001)
}
