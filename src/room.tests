// The energy that's heard in this stretch of time after a single click.
fn energy_after_click(echo: Echo, from: F64, to: F64) -> F64 {
  var room = Room(echo), energy = 0.0
  for at in 0..signal.samples(to) {
    heard = room.hear(if at == 0 { 1.0 } else { 0.0 })
    if at >= signal.samples(from) { energy += heard * heard }
  }

  energy
}

test "a click rings louder and longer after every sale" {
  lots = each(1, 5, 52)
  for sold in 0..lots {
    (before, after) = (echo_after(sold, lots), echo_after(sold + 1, lots))
    expect energy_after_click(after, 0.001, 0.3) > energy_after_click(before, 0.001, 0.3)
    expect energy_after_click(after, 0.3, 0.7) > energy_after_click(before, 0.3, 0.7)
  }
}

test "even the empty room falls silent" {
  expect energy_after_click(echo_after(5, 5), 20.0, 21.0) == 0.0
}
