fn peak(sound: [F64], from: F64, to: F64) -> F64 {
  sound[signal.samples(from)..signal.samples(to)].map(level => level.abs()).max()
    else panic("no time")
}

test "the gavel is raised in silence, and lands with one short crack" {
  var rng = random.new(each(1, 2, 3))
  sound = gavel(edit rng)
  expect peak(sound, 0.0, gavel_lift) == 0.0
  expect peak(sound, gavel_lift, gavel_lift + 0.01) > 0.9
  expect peak(sound, gavel_lift + 0.3, gavel_lift + 0.4) < 0.001
}

test "the keys jingle, and the bolt turns after a pause" {
  var rng = random.new(each(1, 2, 3))
  sound = door_key(edit rng)
  expect peak(sound, 0.2, 0.9) > 0.1
  expect peak(sound, 2.0, 2.3) < 0.001
  expect peak(sound, 2.55, 2.65) > 0.5
  expect peak(sound, 3.05, 3.1) < 0.001
}
