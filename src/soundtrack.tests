import math { tau }
import ./listener { is_lone_hole, lone_note }
import ./scripts { Phrase, after_listing, choose, crates, sale_of, script_of }

// Reads 16-bit samples as levels from -1 to 1.
fn levels_in(samples: [u8]) -> List<F64> {
  samples.chunks(2).map(pair => F64(i16.wrap(Int(pair[0]) + 256 * Int(pair[1]))) / 32_768.0)
}

// Reads back the levels in a sale's WAV.
fn record(sale: Sale, seed: u64 = 1) -> List<F64> {
  var bytes = List<u8>()
  write(sale, seed, piece => bytes.extend(piece))
  expect bytes.le32(40) == u32(bytes.size - 44)
  levels_in(bytes[44..])
}

fn during(levels: [F64], cue: Cue) -> [F64] { levels[cue.start..cue.start + cue.length] }

// How loud one pitch is in these levels.
fn strength(levels: [F64], hertz: F64) -> F64 {
  var x = 0.0, y = 0.0
  for at, level in levels {
    angle = tau * hertz * F64(at) / 44_100.0
    x += level * angle.cos()
    y += level * angle.sin()
  }

  x.hypot(y) / F64(levels.size)
}

const five_lots = "Lots: wardrobe, bed, clock, chair, lamp.\n"
const five_pitches = [220.0, 246.9, 261.6, 293.7, 329.6]

test "each note is heard at its own time and pitch" {
  sale = sale_of("{five_lots}lamp bed - clock, wardrobe chair. Going. Sold bed. Going")
  levels = record(sale)
  expect levels.size == sale.length
  for cue in sale.cues {
    note = lone_note(cue) else continue
    expect five_pitches.find_max_by(hertz => strength(during(levels, cue), hertz)) == note.lot
  }
}

// Which of the piano's 88 keys these levels begin with, from 0 for the lowest A. Each is given
// twenty cycles, which is enough to tell it from the next.
fn key_heard(levels: [F64]) -> Int? {
  pitches = List.filled_by(88, key => 27.5 * (F64(key) / 12.0).exp2())
  pitches.find_max_by(hertz => strength(levels[..signal.samples(20.0 / hertz)], hertz))
}

test "every lot of a long list is heard at its own pitch, up the scale from an A" {
  set_time_limit(120s)
  (lots, lowest_a) =
    each((8, 36), (14, 36), (15, 24), (28, 24), (29, 12), (42, 12), (43, 0), (52, 0))
  semitones_to_next = [2, 1, 2, 2, 1, 3, 1]
  var expected: List<Int?> = [], key = lowest_a
  for lot in 0..lots {
    expected.push(key)
    key += semitones_to_next[lot % 7]
  }

  sale = sale_of("Lots: {crates(lots).join(" ")}. {crates(lots).join(" - - ")} - -")
  levels = record(sale)
  row = sale.cues.filter(cue => lone_note(cue) is not none)[lots..]
  expect row.map(cue => key_heard(during(levels, cue))) == expected
}

// With the pedal up, a cue's sound doesn't depend on what follows it.
fn sound_alone(cue: Cue, piano: Piano) -> List<F64> {
  sound_of(cue, piano, 1, Ahead { cues: [cue], left: [] })
}

test "nothing is played in a hole, and each sound fits in its cue" {
  sale = sale_of("{five_lots}Sold bed. lamp bed - lamp. Key")
  piano = Piano(5, 1)
  expect sale.cues.count(cue => is_lone_hole(cue)) == 1
  for cue in sale.cues {
    expect sound_alone(cue, piano).size <= cue.length
    if is_lone_hole(cue) { expect sound_alone(cue, piano).is_empty() }
  }
}

test "the seed decides how the piano wavers" {
  sale = sale_of("Lots: bed")
  expect record(sale, 7) == record(sale, 7)
  expect record(sale, 7) != record(sale, 8)
}

fn loudness(levels: [F64]) -> F64 {
  (levels.sum(level => level * level) / F64(levels.size)).sqrt()
}

test "not even the echo of a sold note is heard after the gavel" {
  ending = "Sold lamp. lamp - bed lamp"
  played = sale_of("{five_lots}Sold chair. Sold clock. lamp lamp. {ending}")
  unplayed = sale_of("{five_lots}Sold chair. Sold clock. , ,. {ending}")
  gavel = played.cues.last_where(cue => cue.event is :gavel(_, _)) else panic("there's a gavel")
  lands = gavel.start + signal.samples(effects.gavel_lift)
  (with_lamp, without_lamp) = (record(played), record(unplayed))
  expect with_lamp[..lands] != without_lamp[..lands]
  expect with_lamp[lands..] == without_lamp[lands..]
}

test "each gavel rings on for longer than the last" {
  sale = sale_of("{five_lots}wardrobe bed clock chair lamp. {"Sold. ".repeat(5)}")
  levels = record(sale)
  gavels = sale.cues.filter(cue => cue.event is :gavel(_, _))
  tails = gavels.map(cue => loudness(during(levels, cue)[signal.samples(0.8)..]))
  expect tails.size == 5
  for i in 1..5 { expect tails[i] > 1.2 * tails[i - 1] }
}

// A plain model of the pedal, which looks through the whole sale for each note.
fn lasts(stroke: Stroke, lot: Lot, cue: Cue, sale: Sale) -> Int {
  :down(since) = cue.pedal else return stroke.length
  var ends: List<Int> = [stroke.start + 7 * 44_100]
  for other in sale.cues {
    is_lifted = other.start > stroke.start and other.pedal != :down(since)
    if is_lifted or (other.event is :gavel(some(sold), _) and sold == lot) {
      ends.push(other.start)
    }

    var strokes = List<Stroke>()
    if other.event is :heading(_, left) { strokes = left }
    if other.stroke() is some(own) { strokes.push(own) }
    for again in strokes {
      gap = again.start - stroke.start
      if gap > 0 and again.step.lots().has(lot) { ends.push(again.start + min(2205, gap / 2)) }
    }
  }

  max(stroke.length, ends.sorted()[0] - stroke.start)
}

fn lay(edit track: [F64], stroke: Stroke, weight: F64, piano: Piano, cue: Cue, sale: Sale) {
  :play(chord) = stroke.step else return
  for lot in 0..52 {
    if not chord.lots.has(lot) or stroke.holes.has(lot) { continue }
    force = weight / F64(chord.lots.size).sqrt()
    sound = piano.play(lot, stroke.start, lasts(stroke, lot, cue, sale), force)
    for at, level in sound.first_items(track.size - stroke.start) {
      track[stroke.start + at] += level
    }
  }
}

// A plain model: lays every sound on one long track, and then plays that in the room.
fn mix(sale: Sale, seed: u64) -> List<F64> {
  piano = Piano(sale.lots.size, seed)
  lift = signal.samples(0.3)
  var track = List.filled(sale.length, 0.0), volumes = List.filled(sale.length, 1.0)
  var hushes = List.filled(sale.length, 0.0)
  var gone_from = Map.of_pairs([(0, 0)]), gone = 0
  for cue in sale.cues {
    var rng = random.stream(seed, cue.start), sound = List<F64>()
    if cue.stroke() is some(stroke) { lay(edit track, stroke, 1.0, piano, cue, sale) }
    if cue.event is :heading(_, left) {
      for stroke in left { lay(edit track, stroke, 0.5, piano, cue, sale) }
    }

    if cue.event is :key { sound = effects.door_key(edit rng) }
    if cue.event is :gavel(lot, _) {
      sound = effects.gavel(edit rng)
      if lot is not none { gone += 1 }
      gone_from[cue.start + lift] = gone
      for at in 0..lift {
        hushes[cue.start + at] = 1.0 - signal.fade_out(lift - at, lift)
      }
    }

    for at, level in sound { track[cue.start + at] += level }
  }

  fade = signal.samples(1.25)
  for left in 1..fade { volumes[sale.length - left] = signal.fade_out(left, fade) }

  var bytes = List<u8>(), saleroom = Room(room.echo_after(0, sale.lots.size))
  for at, level in track {
    if gone_from.get(at) is some(sold) { saleroom = Room(room.echo_after(sold, sale.lots.size)) }
    heard = saleroom.hear(level)
    wav.put_sample(edit bytes, volumes[at] * (heard - hushes[at] * (heard - level)))
  }

  levels_in(bytes)
}

fn check_mix(text: Str) {
  sale = sale_of(text)
  (levels, expected) = (record(sale, 5), mix(sale, 5))
  expect levels.size == expected.size
  expect sale.cues.filter(cue => during(levels, cue) != during(expected, cue)) == []
}

// room.tests shows that each of these rooms rings for longer than the last.
test "every sound of a long sale is in the WAV, and each gavel lands in an emptier room" {
  set_time_limit(120s)
  names = crates(52)
  sales = names
    .map(name => "{name} crate0 crate51 crate30 and crate7 and crate20. Sold {name}.")
    .join(" ")
  check_mix("Lots: {names.join(" ")}. crate9 -,{" going".repeat(291)}. {sales} Going. Sold. Key")
}

test "a note is heard to its last beat, however long or quick" {
  sale = sale_of("Lots: bed. bed {"- ".repeat(7)}. bed{" going".repeat(291)}")
  piano = Piano(1, 1)
  for cue in sale.cues {
    note = lone_note(cue) else continue
    sound = sound_alone(cue, piano)
    expect sound.size == cue.length
    expect loudness(sound.last_items(cue.length / note.beats)) > 0.003
  }
}

test "the echo doesn't fill in a hole, even in a nearly empty room" {
  kept = each("wardrobe", "bed", "clock", "chair", "lamp")
  others = ["wardrobe", "bed", "clock", "chair", "lamp"].filter(name => name != kept)
  sale = sale_of("{five_lots}{others.map(name => "Sold {name}.").join("")} {kept} {others[0]}")
  levels = record(sale)
  [.., note, hole, _] = sale.cues else panic("the row ends the sale")
  expect is_lone_hole(hole)
  expect loudness(during(levels, hole)) < 0.6 * loudness(during(levels, note))
}

// What the piano plays for the last step of a sale, before the room has it.
fn last_sound(sale: Sale) -> List<F64> {
  cue = sale.cues.last_where(cue => cue.event is :step(_, _)) else panic("there are steps")
  sound_alone(cue, Piano(sale.lots.size, 1))
}

test "a chord of any size is about as loud as one of its notes" {
  lots = each("0 1", "0 7", "0 2 4", "0 1 2 3", "0 2 4 7", "3 7 10 13").words()
  list = "Lots: {crates(14).join(" ")}.\n"
  names = lots.map(lot => "crate{lot}")
  alone = names.map(name => loudness(last_sound(sale_of("{list}{name}"))))
  together = loudness(last_sound(sale_of("{list}{names.join(" and ")}")))
  expect 0.85 < together / (alone.sum() / F64(alone.size)) < 1.2
}

test "a chord sounds the same in any order" {
  expect record(sale_of("{five_lots}bed and clock and lamp and chair -"))
    == record(sale_of("{five_lots}lamp and chair and clock and bed -"))
}

test "a sale takes just its own note out of a chord, and the rest are as long and as hard" {
  // The cards take the place of his remarks, so that the chord comes at the same time in each.
  after = ". \"Oh.\" bed and clock and lamp -"
  full = last_sound(sale_of("{five_lots}Sold chair. \"Oh.\" Sold wardrobe{after}"))
  thinned = last_sound(sale_of("{five_lots}Sold chair. \"Oh.\" Sold lamp{after}"))
  lamp = last_sound(sale_of("{five_lots}Sold bed. \"Oh.\" Sold clock{after}"))
  expect [thinned.size, lamp.size] == [full.size, full.size]
  for at, level in full { expect level.is_near(thinned[at] + lamp[at], 1e-9) }
  expect five_pitches.find_max_by(hertz => strength(lamp, hertz)) == 4
  expect strength(thinned, five_pitches[4]) < 0.1 * strength(full, five_pitches[4])
}

test "both hands are in the WAV, with their own notes at their own times" {
  set_time_limit(120s)
  check_mix(
    five_lots + each(
      "lamp - chair clock -\nMeanwhile, wardrobe bed and clock -\nSold, the bed!\nGoing. lamp",
      "lamp{"-".repeat(20)} , meanwhile: , lamp bed{"-".repeat(18)}. Key. Going. \"Oh.\"",
      "bed and lamp , , meanwhile bed and lamp -. Sold.{" Going.".repeat(291)}",
    )
  )
}

test "the left hand has the tune's pitch, and is softer" {
  name = each("wardrobe", "clock", "lamp")
  tune = sale_of("{five_lots}, , {name}")
  left = sale_of("{five_lots}, , , meanwhile: , , {name}")
  beat = left.cues[left.cues.size - 2]
  (loud, soft) = (record(tune), record(left))
  expect five_pitches.find_max_by(hertz => strength(during(soft, beat), hertz))
    == left.lots.find(name)
  expect 0.4 < loudness(during(soft, beat)) / loudness(during(loud, beat)) < 0.7
}

test "a sold lot is silent in the left hand, and not even its echo outlasts the gavel" {
  row = "Sold chair. lamp - lamp"
  played = sale_of("{five_lots}{row} meanwhile bed -. Sold bed. Going")
  unplayed = sale_of("{five_lots}{row}. Sold bed. Going")
  gavel = played.cues.last_where(cue => cue.event is :gavel(_, _)) else panic("there's a gavel")
  lands = gavel.start + signal.samples(effects.gavel_lift)
  (with_bed, without_bed) = (record(played), record(unplayed))
  expect with_bed[..lands] != without_bed[..lands]
  expect with_bed[lands..] == without_bed[lands..]
}

test "the fullest chords in both hands don't reach the top of the WAV's range" {
  chord = "wardrobe and bed and clock and chair"
  levels = record(sale_of("{five_lots}Sold lamp. {chord} {chord} meanwhile {chord}"))
  expect levels.all(level => level.abs() < 0.95)
}

// Whether two scripts make the same WAV, sample for sample.
fn sound_alike(one: Str, other: Str) -> Bool {
  record(sale_of("{five_lots}{one}")) == record(sale_of("{five_lots}{other}"))
}

test "under the pedal a note sounds as if it were held, and is damped as a held note is" {
  expect sound_alike("Pedal down. lamp , , pedal up. , ,", "lamp - - , ,")
  expect sound_alike("Pedal down. lamp {", ".repeat(20)}", "lamp{"-".repeat(20)}")
  expect sound_alike("Pedal down. lamp , meanwhile bed ,. Pedal up", "lamp - meanwhile bed -")
}

test "the pedal doesn't catch a note that's over, and lifting it for no time clears the ringing" {
  expect sound_alike("lamp pedal down. , ,", "lamp , ,")
  expect sound_alike("Pedal down. lamp , pedal up, pedal down. , ,", "lamp - , ,")
}

// How loud each of the five lots is in this stretch of a cue, from and to a time in seconds.
fn strengths(levels: [F64], cue: Cue, from: F64, to: F64) -> List<F64> {
  stretch = during(levels, cue)[signal.samples(from)..signal.samples(to)]
  five_pitches.map(hertz => strength(stretch, hertz))
}

test "a broken chord gathers, and hangs under a card, the key or the end" {
  said = "wardrobe clock lamp , {each("\"Do I hear more?\"", "Key", "")}"
  (pedaled, plain) = (sale_of("{five_lots}Pedal down. {said}"), sale_of("{five_lots}{said}"))
  after = after_listing(plain)[5]
  ringing = strengths(record(pedaled), after, 0.0, 0.2)
  echo = strengths(record(plain), after, 0.0, 0.2)
  for lot in [0, 2, 4] {
    expect ringing[lot] > 0.005 and ringing[lot] > 20.0 * echo[lot]
  }

  expect record(pedaled).last_items(100).all(level => level.abs() < 0.0001)
}

test "repeats under the pedal don't pile up, at any tempo or from one hand to the other" {
  said = each(
    "lamp ".repeat(16),
    "lamp{" going".repeat(291)}",
    "{"lamp , ".repeat(8)} meanwhile: , lamp",
    "lamp ,. ".repeat(8),
  )
  peaks = ["Pedal down", "#"].map(pedal => {
    sale = sale_of("{five_lots}{pedal}\n{said}")
    record(sale)[after_listing(sale)[0].start..].map(level => level.abs()).max()
      else panic("it's empty")
  })

  expect peaks[0] < 1.4 * peaks[1]
}

test "a ringing lot is silent from its gavel on, in either hand" {
  row = each("bed and lamp", "bed meanwhile lamp")
  (with_lamp, without_lamp) = (row, row.replace("lamp", "chair"))
  sales = [with_lamp, without_lamp].map(said => {
    sale_of("{five_lots}Sold chair. Pedal down. {said}. \"Oh.\" Sold lamp. Going")
  })

  gavel = sales[0].cues.last_where(cue => cue.event is :gavel(_, _)) else panic("there's a gavel")
  lands = gavel.start + signal.samples(effects.gavel_lift)
  (played, unplayed) = (record(sales[0]), record(sales[1]))
  expect played[..lands] != unplayed[..lands]
  expect played[lands..] == unplayed[lands..]
}

test "an unsold lot rings on through another's gavel, and isn't hushed with the echo" {
  gavel = after_listing(sale_of("{five_lots}Pedal down. lamp. Sold bed"))[2]
  ringing = record(sale_of("{five_lots}Pedal down. lamp. Sold bed"))
  held = record(sale_of("{five_lots}lamp{"-".repeat(9)}"))
  for (from, to) in [(0.2, 0.3), (1.0, 1.5)] {
    expect 0.7 < strengths(ringing, gavel, from, to)[4] / strengths(held, gavel, from, to)[4] < 1.4
  }
}

test "the pedal agrees with the plain mix, in both hands and at any tempo" {
  set_time_limit(120s)
  check_mix(
    five_lots + each(
      "Pedal down. lamp - - - , meanwhile: bed lamp ,. \"Oh.\" , , meanwhile: , lamp",
      "Pedal down. lamp and bed , , meanwhile lamp - ,. Key. lamp. Sold bed. Sold. Going",
      "Pedal down. bed. lamp , meanwhile: , bed. Pedal up. Going. Pedal down. Going",
      "Pedal down. lamp , bed meanwhile bed.{" Going. Going. Pedal up, pedal down.".repeat(145)}",
    )
  )
}

const sentences: List<Phrase> = [
  :notes("bed"),
  :notes("lamp -"),
  :notes("bed and lamp ,"),
  :notes(","),
  :notes("lamp - - meanwhile bed lamp"),
  :notes(", , meanwhile: , bed"),
  :going,
  :card,
  :key,
  :sold("lamp"),
  :sold("bed"),
  :pedal,
  :pedal,
]

type Picks = List<u8> where it.size <= 24

test "every note rings for as long as the plain model says" (picks: Picks) {
  said = picks.flat_map(pick => [Phrase.line_break, choose(sentences, pick)].list())
  sale = sale_of(script_of(["bed", "lamp"], [:pedal, :notes("lamp")] + said))
  var left = List<Stroke>()
  for at, cue in sale.cues {
    if cue.event is :heading(_, strokes) { left = copy strokes }
    tune = cue.stroke() else continue
    left.retain(stroke => stroke.start >= cue.start)
    for stroke in [tune] + left.filter(stroke => stroke.start < cue.start + cue.length) {
      for lot in notes_of(stroke) {
        rings = pedal.ring_length(stroke, lot, Ahead { cues: sale.cues[at..], left })

        // Any note has died away after six seconds.
        expect min(rings, 6 * 44_100) == min(lasts(stroke, lot, cue, sale), 6 * 44_100)
      }
    }
  }
}
