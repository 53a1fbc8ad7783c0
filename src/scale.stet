// Gives each lot a key of the piano. The scale is A harmonic minor, the one that villains creep to.

// That's how many notes of the scale a piano has, from A0 to C8.
pub const max_lots = 52

pub type LotCount = Int where 1 <= it <= max_lots

// A lot's place in the auctioneer's list, from 0.
pub type Lot = Int where 0 <= it < max_lots

// A MIDI note number. These are the 88 keys.
pub type PianoKey = Int where 21 <= it <= 108

const semitones_above_a = [0, 2, 3, 5, 7, 8, 11]

// The first lot is always an A. A longer list starts lower, to stay near the middle of the piano.
table lowest_key(lots: LotCount) -> Int {
  1..=14  => 57
  15..=28 => 45
  29..=42 => 33
  else    => 21
}

pub fn piano_key(lot: Lot, lots: LotCount) -> PianoKey {
  require lot < lots

  lowest_key(lots) + 12 * (lot / 7) + semitones_above_a[lot % 7]
}

pub proof fn lots_go_from_low_to_high(earlier: Lot, later: Lot, lots: LotCount) {
  require earlier < later < lots
  claim piano_key(earlier, lots) < piano_key(later, lots)
}

pub fn hertz(key: PianoKey) -> F64 { 440.0 * (F64(key - 69) / 12.0).exp2() }

test "five lots are A, B, C, D and E around middle C" {
  expect [0, 1, 2, 3, 4].map(lot => piano_key(lot, 5)) == [57, 59, 60, 62, 64]
  expect hertz(57) == 220.0
}

test "every list fits on the piano" {
  for lots in 1..=max_lots { expect piano_key(lots - 1, lots) <= 108 }
  expect piano_key(0, max_lots) == 21
  expect piano_key(max_lots - 1, max_lots) == 108
}
