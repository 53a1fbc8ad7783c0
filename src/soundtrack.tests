import math { tau }
import ./patter

fn sale_of(text: Str) -> Sale { sale.conduct(patter.parse(text)) }

// Reads back the levels in a sale's WAV, from -1 to 1.
fn record(sale: Sale, seed: u64 = 1) -> List<F64> {
  var bytes = List<u8>()
  write(sale, seed, piece => bytes.extend(piece))
  expect bytes.le32(40) == u32(bytes.size - 44)
  bytes[44..].chunks(2).map(pair => F64(i16.wrap(Int(pair[0]) + 256 * Int(pair[1]))) / 32_768.0)
}

fn during(levels: [F64], cue: Cue) -> [F64] { levels[cue.start..cue.start + cue.length] }

// How loud one pitch is in these levels.
fn strength(levels: [F64], hertz: F64) -> F64 {
  var x = 0.0, y = 0.0
  for at, level in levels {
    angle = tau * hertz * F64(at) / 44_100.0
    x += level * angle.cos()
    y += level * angle.sin()
  }

  x.hypot(y) / F64(levels.size)
}

const five_lots = "Lots: wardrobe, bed, clock, chair, lamp.\n"
const five_pitches = [220.0, 246.9, 261.6, 293.7, 329.6]

test "each note is heard at its own time and pitch" {
  sale = sale_of("{five_lots}lamp bed - clock, wardrobe chair. Going. Sold bed. Going")
  levels = record(sale)
  expect levels.size == sale.length
  for cue in sale.cues {
    :note(note) = cue.event else continue
    expect five_pitches.find_max_by(hertz => strength(during(levels, cue), hertz)) == note.lot
  }
}

test "nothing is played in a hole, and each sound fits in its cue" {
  sale = sale_of("{five_lots}Sold bed. lamp bed - lamp. Key")
  piano = Piano(5, 1)
  expect sale.cues.count(cue => cue.event is :hole(_)) == 1
  for cue in sale.cues {
    expect sound_of(cue, piano, 1).size <= cue.length
    if cue.event is :hole(_) { expect sound_of(cue, piano, 1).is_empty() }
  }
}

test "the seed decides how the piano wavers" {
  sale = sale_of("Lots: bed")
  expect record(sale, 7) == record(sale, 7)
  expect record(sale, 7) != record(sale, 8)
}

fn loudness(levels: [F64]) -> F64 {
  (levels.sum(level => level * level) / F64(levels.size)).sqrt()
}

test "not even the echo of a sold note is heard after the gavel" {
  ending = "Sold lamp. lamp - bed lamp"
  played = sale_of("{five_lots}Sold chair. Sold clock. lamp lamp. {ending}")
  unplayed = sale_of("{five_lots}Sold chair. Sold clock. , ,. {ending}")
  gavel = played.cues.last_where(cue => cue.event is :gavel(_, _)) else panic("there's a gavel")
  lands = gavel.start + signal.samples(effects.gavel_lift)
  (with_lamp, without_lamp) = (record(played), record(unplayed))
  expect with_lamp[..lands] != without_lamp[..lands]
  expect with_lamp[lands..] == without_lamp[lands..]
}

test "each gavel rings on for longer than the last" {
  sale = sale_of("{five_lots}wardrobe bed clock chair lamp. {"Sold. ".repeat(5)}")
  levels = record(sale)
  gavels = sale.cues.filter(cue => cue.event is :gavel(_, _))
  tails = gavels.map(cue => loudness(during(levels, cue)[signal.samples(0.8)..]))
  expect tails.size == 5
  for i in 1..5 { expect tails[i] > 1.2 * tails[i - 1] }
}

test "the echo doesn't fill in a hole, even in a nearly empty room" {
  kept = each("wardrobe", "bed", "clock", "chair", "lamp")
  others = ["wardrobe", "bed", "clock", "chair", "lamp"].filter(name => name != kept)
  sale = sale_of("{five_lots}{others.map(name => "Sold {name}.").join("")} {kept} {others[0]}")
  levels = record(sale)
  [.., note, hole, _] = sale.cues else panic("the row ends the sale")
  expect hole.event is :hole(_)
  expect loudness(during(levels, hole)) < 0.6 * loudness(during(levels, note))
}
