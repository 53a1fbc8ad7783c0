// The pieces that every sound is made of. A sound is a list of levels, at the sale's sample rate.
import math { tau }
import ./sale { samples_per_second }

pub fn seconds(samples: Int) -> F64 { F64(samples) / F64(samples_per_second) }

pub fn samples(duration: F64) -> Int {
  (duration * F64(samples_per_second)).round().to_int() else panic("a duration isn't a number")
}

// A pure tone that starts at `level`, and falls by 60 dB in `decay` seconds.
pub data Ring { hertz: F64, level: F64, decay: F64 }

// Mixes a ring into the start of a sound. It ends when it's 90 dB down, or when the sound does.
pub fn add_ring(edit sound: [F64], ring: Ring) {
  // Turning a point around a shrinking circle is much quicker than a sine for each sample.
  shrink = (0.001).pow(seconds(1) / ring.decay)
  angle = tau * ring.hertz * seconds(1)
  (cosine, sine) = (shrink * angle.cos(), shrink * angle.sin())
  var x = ring.level, y = 0.0
  for edit level in sound.first_items(samples(1.5 * ring.decay)) {
    level += y
    (x, y) = (x * cosine - y * sine, x * sine + y * cosine)
  }
}

// Adds another sound that starts at the same time.
pub fn mix_in(edit sound: List<F64>, other: [F64]) {
  claim sound.size == max(old sound.size, other.size)

  sound.grow_to(other.size, 0.0)
  for at, level in other { sound[at] += level }
}

// What's still to come of all the sounds that have started.
pub type Mixer { levels: Deque<F64> }

pub fn Mixer.new() -> Mixer { Mixer { levels: Deque() } }

// The sound begins with the next level.
pub fn Mixer.start(edit self, sound: [F64]) {
  for at, level in sound {
    if at < @levels.size { @levels[at] += level } else { @levels.push_back(level) }
  }
}

// It's silent once they've all ended.
pub fn Mixer.next(edit self) -> F64 { @levels.pop_front() else 0.0 }

// A volume that stays at 1, and falls smoothly to 0 as the last `span` samples run out.
pub fn fade_out(samples_left: Int, span: Int) -> F64 {
  if samples_left >= span { return 1.0 }
  x = F64(samples_left) / F64(span)
  x * x * (3.0 - 2.0 * x)
}

test "a ring has its pitch and its decay" {
  var sound = List.filled(samples(1.0), 0.0)
  add_ring(edit sound, Ring { hertz: 441.0, level: 1.0, decay: 0.5 })
  expect sound[25].is_near(1.0, 0.01)
  expect sound[75].is_near(-1.0, 0.03)
  expect sound[22_025].is_near(0.001, 0.0001)
}

test "a sound carries on under those that start after it" {
  var mixer = Mixer()
  mixer.start([1.0, 2.0, 3.0])
  expect mixer.next() == 1.0
  mixer.start([10.0])
  mixer.start([100.0, 200.0, 300.0])
  expect List.filled_by(4, _ => mixer.next()) == [112.0, 203.0, 300.0, 0.0]
}
