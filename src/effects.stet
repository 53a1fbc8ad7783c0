// The two sounds that aren't music: the gavel, and his door key.
import random { Rng }
import ./signal { Ring }

// He takes this many seconds to raise the gavel.
pub const gavel_lift = 0.3

// Mixes in a burst of noise that falls by 60 dB in `decay` seconds. A `brightness` of 1 is a hiss,
// and one near 0 is a thud.
fn add_noise(edit sound: [F64], level: F64, decay: F64, brightness: F64, edit rng: Rng) {
  var smoothed = 0.0
  for at, edit sample in sound.first_items(signal.samples(1.5 * decay)) {
    smoothed += brightness * (2.0 * rng.float() - 1.0 - smoothed)
    sample += level * smoothed * (0.001).pow(signal.seconds(at) / decay)
  }
}

// Something hard is struck: there's a click, and then it rings.
fn add_strike(edit sound: [F64], time: F64, force: F64, rings: [Ring], edit rng: Rng) {
  edit after = sound[signal.samples(time)..]
  add_noise(edit after, 0.6 * force, 0.012, 0.6, edit rng)
  for ring in rings {
    signal.add_ring(edit after, Ring { ..ring, level: force * ring.level })
  }
}

const sounding_block = [
  Ring { hertz: 138.0, level: 0.45, decay: 0.16 },
  Ring { hertz: 405.0, level: 0.5, decay: 0.11 },
  Ring { hertz: 745.0, level: 0.55, decay: 0.08 },
  Ring { hertz: 1210.0, level: 0.4, decay: 0.06 },
  Ring { hertz: 1930.0, level: 0.3, decay: 0.04 },
  Ring { hertz: 3100.0, level: 0.15, decay: 0.025 },
]

pub fn gavel(edit rng: Rng) -> List<F64> {
  var sound = List.filled(signal.samples(gavel_lift + 0.4), 0.0)
  add_strike(edit sound, gavel_lift, 1.0, sounding_block, edit rng)
  add_noise(edit sound[signal.samples(gavel_lift)..], 1.2, 0.07, 0.25, edit rng)
  add_strike(edit sound, gavel_lift + 0.055, 0.16, sounding_block, edit rng)  // It bounces.
  sound
}

// A small bar of brass, whose overtones are far apart.
fn brass(hertz: F64, decay: F64) -> [Ring; 3] {
  [
    Ring { hertz, level: 1.0, decay },
    Ring { hertz: 1.62 * hertz, level: 0.7, decay: 0.7 * decay },
    Ring { hertz: 2.76 * hertz, level: 0.5, decay: 0.5 * decay },
  ]
}

const bolt = [
  Ring { hertz: 92.0, level: 0.5, decay: 0.22 },
  Ring { hertz: 187.0, level: 0.35, decay: 0.14 },
  Ring { hertz: 880.0, level: 0.3, decay: 0.09 },
  Ring { hertz: 1570.0, level: 0.35, decay: 0.16 },
  Ring { hertz: 2690.0, level: 0.25, decay: 0.2 },
]

pub fn door_key(edit rng: Rng) -> List<F64> {
  var sound = List.filled(signal.samples(3.1), 0.0)

  // He takes out his keys, and shakes the right one free.
  for shake in [0.2, 0.48, 0.7] {
    for _ in 0..6 {
      key = brass(rng.choice([3150.0, 3870.0, 4420.0, 5230.0]) else panic("there are keys"), 0.35)
      add_strike(edit sound, shake + 0.16 * rng.float(), 0.02 + 0.05 * rng.float(), key, edit rng)
    }
  }

  // It slides in, past the wards.
  add_noise(edit sound[signal.samples(1.4)..], 0.06, 0.6, 0.8, edit rng)
  for ward in 0..6 {
    ticking = brass(2300.0 + 140.0 * F64(ward), 0.03)
    add_strike(edit sound, 1.4 + 0.04 * F64(ward), 0.07, ticking, edit rng)
  }

  // He hesitates. Then it turns, because it fits.
  add_strike(edit sound, 2.35, 0.1, brass(1650.0, 0.05), edit rng)
  add_strike(edit sound, 2.44, 0.14, brass(1400.0, 0.06), edit rng)
  add_strike(edit sound, 2.58, 0.6, bolt, edit rng)
  sound
}
