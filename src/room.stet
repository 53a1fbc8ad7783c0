// The room's echo, which grows as the furniture goes.
import ./scale { LotCount }
import ./signal

pub data Echo {
  decay_ms: Int,  // How long it takes to fall by 60 dB.
  percent: Int,   // How loud it is.
}

pub fn echo_after(sold: Size, lots: LotCount) -> Echo {
  require sold <= lots

  Echo { decay_ms: 350 + 2850 * sold / lots, percent: 14 + 56 * sold / lots }
}

pub proof fn every_sale_grows_the_echo(sold: Size, lots: LotCount) {
  require sold < lots
  claim echo_after(sold + 1, lots).decay_ms > echo_after(sold, lots).decay_ms
  claim echo_after(sold + 1, lots).percent > echo_after(sold, lots).percent
}

// An echo would never quite die, and arithmetic on the tiniest floats is very slow.
fn audible(level: F64) -> F64 {
  if level.abs() < 1e-12 { 0.0 } else { level }
}

// A way across the room: what goes in comes out a fixed number of samples later.
type Delay { levels: List<F64>, at: Size = 0 }

fn Delay.new(samples: Size) -> Delay { Delay { levels: List.filled(samples, 0.0) } }
fn Delay.arriving(self) -> F64 { @levels[@at] }

fn Delay.send(edit self, level: F64) {
  @levels[@at] = audible(level)
  @at = if @at + 1 == @levels.size { 0 } else { @at + 1 }
}

// Smears a level over time without favoring any pitch. It's an all-pass filter.
fn Delay.scatter(edit self, level: F64) -> F64 {
  out = @arriving() - 0.6 * level
  @send(level + 0.6 * out)
  out
}

// The lengths are primes, so that the echoes seldom coincide.
const route_lengths = [1087, 1361, 1657, 1949, 2281, 2657, 3049, 3511]

type Route { delay: Delay, gain: F64, muffled: F64 = 0.0 }

// A feedback delay network, with one distinct echo from the far wall.
pub type Room { volume: F64, scatterers: [Delay; 2], routes: List<Route>, far_wall: Delay }

pub fn Room.new(echo: Echo) -> Room {
  decay = F64(echo.decay_ms) / 1000.0
  Room {
    volume: F64(echo.percent) / 100.0,
    scatterers: [Delay(211), Delay(557)],
    routes: route_lengths.map(length => {
      Route { delay: Delay(length), gain: (0.001).pow(signal.seconds(length) / decay) }
    }),
    far_wall: Delay(signal.samples(0.09 + 0.04 * decay)),
  }
}

// Takes the next level of what's played in the room, and returns what's heard there.
pub fn Room.hear(edit self, played: F64) -> F64 {
  var scattered = played
  for edit scatterer in @scatterers { scattered = scatterer.scatter(scattered) }

  var total = 0.0, reverberation = 0.0, sign = 1.0
  for edit route in @routes {
    route.muffled = audible(0.3 * route.muffled + 0.7 * route.gain * route.delay.arriving())
    total += route.muffled
    reverberation += sign * route.muffled
    sign = -sign
  }

  // Each route feeds all the others, by a reflection that adds no energy.
  feedback = 2.0 * total / F64(@routes.size)
  for edit route in @routes { route.delay.send(0.2 * scattered + route.muffled - feedback) }

  bounced = @far_wall.arriving()
  @far_wall.send(played + 0.6 * @volume * bounced)
  played + @volume * (reverberation + 0.3 * bounced)
}
