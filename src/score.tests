// Tests that a reader of the score expects what's heard. The words in it are tested in
// typesetting.tests, and its pictures in scenes.tests and silhouettes.tests.
import ./listener
import ./proofreader { check_lettering, check_reading, pictures_of, svg_of }
import ./reader { Stamp }
import ./scale { LotCount }
import ./scripts { Phrase, choose, crates, sale_of, script_of, step_of, write_row }

const phrases: List<Phrase> = [
  :notes("bed"),
  :notes("clock -"),
  :notes("lamp"),
  :notes("lamp --------"),
  :notes(","),
  :line_break,
  :going,
  :key,
]

fn jumble(picks: [u8]) -> List<Phrase> { picks.map(pick => choose(phrases, pick)) }

test "the score has every note and hole, in order and at its height" (
  before: List<u8>,
  after: List<u8>,
) {
  said = [:notes("bed")] + jumble(before) + [:sold("clock"), :notes("clock")] + jumble(after)
  sale = sale_of(script_of(["bed", "clock", "lamp"], said))
  notes = sale.cues.flat_map(listener.notes_in)
  tunes = reader.read(svg_of(sale)).filter(picture => picture.scene == "")
  expect tunes.flat_map(picture => picture.stamps)
    == notes.map(note => Stamp { start: note.start, length: note.length })
  expect tunes
      .flat_map(picture => picture.pieces)
      .map(piece => (piece.shape, piece.is_pale, piece.y))
    == notes.map(note => (sale.lots[note.lot], note.is_hole, 250 - 34 * note.lot))
}

expect timecode(0) == "0:00.0"
expect timecode(65 * 44_100 + 22_050) == "1:05.5"

test "the seed decides the scratches, and leaves the notes alone" (seed: u32) {
  sale = sale_of("Lots: bed, lamp. lamp bed. Sold. Going")
  (svg, other) = (svg_of(sale, seed), svg_of(sale, u64(seed) + 1))
  expect svg == svg_of(sale, seed)
  expect svg != other
  expect reader.read(svg) == reader.read(other)
}

type Holds = Int where 0 <= it <= 20
type Others = List<u8> where it.size <= 3

type Word =
  | play(lot: u8, holds: Holds)
  | chord(lot: u8, others: Others, holds: Holds)
  | breathe
  | new_row
  | going
  | sold(lot: u8)
  | card
  | key
  | pedal

// So few words can't reach the limit on a sale's length, which would be refused.
type Words = List<Word> where it.size <= 64

fn phrase_for(word: Word, names: [Text]) -> Phrase {
  match word {
    :play(lot, holds) => :notes(write_row([step_of([lot], holds, names.size)], names))
    :chord(lot, others, holds) =>
      :notes(write_row([step_of([lot] + others, holds, names.size)], names))
    :breathe => :notes(",")
    :new_row => :line_break
    :going => :going
    :sold(lot) => :sold(choose(names, lot))
    :card => :card
    :key => :key
    :pedal => :pedal
  }
}

fn crates_script(lots: LotCount, said: [Word]) -> Text {
  names = crates(lots)
  script_of(names, [:notes("crate0")] + said.map(word => phrase_for(word, names)))
}

test "a reader of any score expects what's heard" (lots: LotCount, said: Words) {
  check_reading(crates_script(lots, said))
  check_lettering(crates_script(lots, said))
}

test "a reader of any score without chords expects what's heard" (lots: LotCount, said: Words) {
  check_reading(crates_script(lots, said.filter(word => word is not :chord(_, _, _))))
}

type Touch = (List<u8>, Holds)  // With no lots, it's a breath.
type Touches = List<Touch> where 1 <= it.size <= 6

test "a reader can follow both hands of any row, before and after a sale" (
  lots: LotCount,
  first: Touches,
  second: Touches,
  sold: u8,
) {
  names = crates(lots)
  one = write_row(first.map(((picks, holds)) => step_of(picks, holds, lots)), names)
  other = write_row(second.map(((picks, holds)) => step_of(picks, holds, lots)), names)

  // The tune has the left hand's beats and more, and either hand may hold while the other moves.
  sale = "Sold {names[Int(sold) % lots]}"
  going = if (first + second).all(((picks, _)) => picks.is_empty()) { "" } else { "Going." }
  text = "Lots: {names.join(" ")}\n{one} {other} Meanwhile: {other}. {sale}. {going} {one}"
  check_reading(text)
  check_lettering(text)
}

test "a left hand is drawn as it's played, cut short and with holes only for what's sold" {
  text = """
    Lots: wardrobe, bed, clock, chair, lamp
    lamp - chair clock -
    Meanwhile, wardrobe bed and clock -
    Sold, the bed!
    Going.
    """
  marks = pictures_of(text).flat_map(picture => picture.marks)[6..].list()
  left = marks.filter(mark => mark.is_left)
  expect left[..6].map(
    mark => "{mark.name} {1 + (mark.start - left[0].start) / 14_700} {mark.beats}"
  ) == ["wardrobe 1 1", "bed 2 2", "clock 2 2", "wardrobe 4 1", "bed 5 1", "clock 5 1"]
  expect marks.filter(mark => mark.is_pale) == [left[7], left[10]]
  expect [left[7].name, left[10].name] == ["bed", "bed"]
}

test "a chord that's held past a frame's edge carries on as dashes, and isn't drawn again" {
  text = "Lots: bed, clock, chair, lamp. Sold clock. lamp and bed and clock and chair - - - - bed"
  check_reading(text)
  pictures = pictures_of(text).filter(picture => not picture.bays.is_empty())
  expect pictures.map(picture => (picture.pieces.size, picture.holds.size))
    == [(4, 4), (0, 8), (1, 4)]
}

test "every frame of a pedaled row is marked, and nothing else is" {
  rows = "{"bed ".repeat(12)}. \"Oh.\" bed and lamp {"-".repeat(8)}. Sold lamp. Key. ,. lamp"
  text = "Lots: bed, lamp. bed pedal down. {rows} pedal up. Going"
  check_reading(text)
  expect pictures_of(text)
      .map(picture => "{picture.scene}:{"Ped.".repeat(picture.pedals.size)}")
      .join(" ")
    == ": : :Ped. :Ped. card: :Ped. :Ped. :Ped. gavel: card: key: :Ped. :Ped. : end:"
}

test "the mark is clear of the highest piece and the longest heading" {
  row = each("crate51 ".repeat(5), "crate51 and crate50 - meanwhile crate51")
  check_reading("Lots: {crates(52).join(" ")}. Pedal down. {row}.{" Going.".repeat(291)}")
}

test "but for its marks, the score is the same without the pedal" (lots: LotCount, said: Words) {
  text = crates_script(lots, said)
  stopped = text.replace(" Pedal down.", ".").replace(" Pedal up.", ".")
  expect svg_of(sale_of(text)).replace(wall.draw_pedal().xml(), "") == svg_of(sale_of(stopped))
}

test "a reader can follow a list of any length, before and after it's sold" {
  names = crates(each(1..53))
  row = names.join(" - , ")
  check_reading("Lots: {names.join(" ")}\n{row}. {"Sold. ".repeat(names.size)} Going")
}

test "a reader can follow the fastest row, a very long rest and a sale of over an hour" {
  check_reading(
    each(
      "Lots: bed, lamp. lamp - , bed. Sold.{" Going.".repeat(291)}",
      "Lots: bed, lamp. Sold bed. lamp bed{"-".repeat(100)} lamp{"-".repeat(100)}",
      "Lots: bed. {"bed------- ".repeat(1400)}",
      "Lots: bed, lamp. lamp{"-".repeat(100)} meanwhile bed{"-".repeat(60)} lamp. Sold. Going",
      "Lots: bed, lamp. lamp and bed - , bed meanwhile bed - ,. Sold.{" Going.".repeat(291)}",
    )
  )
}

test "the headings, the cards, the key and the end say what's happening" {
  text = "Lots: bed. bed. Going. \"Any more?\" Sold. Gone to Ann. Key"
  expect pictures_of(text).map(picture => "{picture.scene}: {picture.words.join(" ")}") == [
    ": The lots",
    ": ",
    ": Going…",
    "card: “Any more?”",
    "gavel: SOLD! The bed.",
    "card: “Curious. I have one just like it.”",
    "gavel: SOLD! The house itself, to Ann.",
    "key: His own door key. It fits.",
    "end: The End",
  ]
}
