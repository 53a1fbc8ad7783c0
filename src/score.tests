import unicode
import unicode/wrapping
import ./lettering
import ./listener
import ./reader { Area, Mark, Picture, Span, Stamp, between }
import ./scale { LotCount }
import ./scripts { Phrase, choose, crates, sale_of, script_of, step_of, write_row }

fn svg_of(sale: Sale, seed: u64 = 1) -> Text {
  var bytes = List<u8>()
  write(sale, seed, piece => bytes.extend(piece))
  bytes.into_text() else panic("the score isn't UTF-8")
}

fn pictures_of(text: Str) -> List<Picture> { reader.read(svg_of(sale_of(text))) }

const phrases: List<Phrase> = [
  :notes("bed"),
  :notes("clock -"),
  :notes("lamp"),
  :notes("lamp --------"),
  :notes(","),
  :line_break,
  :going,
  :key,
]

fn jumble(picks: [u8]) -> List<Phrase> { picks.map(pick => choose(phrases, pick)) }

test "the score has every note and hole, in order and at its height" (
  before: List<u8>,
  after: List<u8>,
) {
  said = [:notes("bed")] + jumble(before) + [:sold("clock"), :notes("clock")] + jumble(after)
  sale = sale_of(script_of(["bed", "clock", "lamp"], said))
  notes = sale.cues.flat_map(listener.notes_in)
  tunes = reader.read(svg_of(sale)).filter(picture => picture.scene == "")
  expect tunes.flat_map(picture => picture.stamps)
    == notes.map(note => Stamp { start: note.start, length: note.length })
  expect tunes
      .flat_map(picture => picture.pieces)
      .map(piece => (piece.shape, piece.is_pale, piece.y))
    == notes.map(note => (sale.lots[note.lot], note.is_hole, 250 - 34 * note.lot))
}

test "strange furniture is under a dust sheet, with its name below" {
  pictures = pictures_of("Lots: stuffed_pike")
  expect pictures.flat_map(picture => picture.pieces).map(piece => (piece.shape, piece.is_pale))
    == [("under_a_sheet", false)]
  expect pictures[0].names[0].map(line => line.words) == ["stuffed", "pike"]
}

expect timecode(0) == "0:00.0"
expect timecode(65 * 44_100 + 22_050) == "1:05.5"

test "a gavel's frame shows the room as that sale left it" {
  svg = svg_of(sale_of("Lots: bed, clock, lamp. Sold lamp to Mr. Pike. Sold bed"))
  rooms = svg.lines().filter(line => line.contains("<g class=\"gavel\""))
  shapes = ["#bed-patch", "#clock-patch", "#lamp-patch"]
  expect rooms.map(room => shapes.filter(shape => room.contains(shape)))
    == [["#lamp-patch"], ["#bed-patch", "#lamp-patch"]]
  expect svg.contains(">The lamp, to Mr. Pike.<")
}

test "a gavel's caption ends with one stop" {
  expect scenes_in("Lots: bed. Sold bed to a man from Baker St.")[0].words[1]
    == "The bed, to a man from Baker St."
  expect scenes_in("Lots: bed. Sold bed to Ann, \"Oh.\"")[0].words[1] == "The bed, to Ann."
}

test "a caption has the buyer's name and no stray punctuation, however the sale ends" {
  buyer = each("Ann", "Mr. Pike", "Pike, Pike and Son", "Ann (again)", "the Rev")
  ending = each("", ".", "!", "...", ",", " , ", ", ,", ",\nKey", ", # Hm", ", \"Oh.\"", ".,\nKey")
  expect scenes_in("Lots: bed. Sold bed to {buyer}{ending}")[0].words
    == ["SOLD!", "The bed, to {buyer}."]
}

test "a card's words can't become markup" {
  expect svg_of(sale_of("Lots: bed. \"<b> & co\"")).contains(">“&lt;b&gt; &amp; co”<")
}

test "the quotes inside a card are shown as they're written" {
  svg = svg_of(sale_of("Lots: bed. “A “bed”.” “A \"bed\".”"))
  expect svg.contains(">“A “bed”.”<") and svg.contains(">“A &quot;bed&quot;.”<")
}

test "the seed decides the scratches, and leaves the notes alone" (seed: u32) {
  sale = sale_of("Lots: bed, lamp. lamp bed. Sold. Going")
  (svg, other) = (svg_of(sale, seed), svg_of(sale, u64(seed) + 1))
  expect svg == svg_of(sale, seed)
  expect svg != other
  expect reader.read(svg) == reader.read(other)
}

fn marks_in(stroke: sale.Stroke, is_left: Bool, lots: [Text]) -> List<Mark> {
  breath = Mark { name: ",", is_left, start: stroke.start, length: stroke.length }
  :play(chord) = stroke.step else return [breath]
  chord.lots.sorted().map(lot => {
    Mark { ..breath, name: lots[lot], is_pale: stroke.holes.has(lot), beats: chord.beats }
  })
}

// The notes, holes and breaths that the WAV is made from. On each beat, the left hand's are first.
fn marks_heard(sale: Sale) -> List<Mark> {
  var marks = List<Mark>()
  for cue in sale.cues {
    if cue.event is :heading(_, left) {
      for stroke in left { marks += marks_in(stroke, true, sale.lots) }
    }

    if cue.stroke() is some(stroke) { marks += marks_in(stroke, false, sale.lots) }
  }

  marks.sorted_by(mark => mark.start)
}

// The tenths of a second in a time such as 12:05.5.
fn tenths_in(edge: Str) -> Int? {
  (minutes, some(seconds)) = edge.cut(':') else return none
  if seconds.size != 4 or seconds[0] > '5' or seconds[2] != '.' { return none }
  600 * (try minutes.to_int()) + (try seconds.replace(".", "").to_int())
}

fn is_rising<T: Ordered>(values: [T]) -> Bool {
  List.filled_by(values.size, i => i == 0 or values[i - 1] < values[i]).all(rises => rises)
}

// Checks that someone who reads the score would expect just what's heard, at the times it's heard.
fn check_reading(text: Str) {
  sale = sale_of(text)
  svg = svg_of(sale)
  pictures = reader.read(svg)
  expect pictures.flat_map(picture => picture.marks) == marks_heard(sale)
  expect pictures.last()?.scene == "end"

  // Each note and hole is marked with the time that the reader arrives at.
  expect pictures.flat_map(picture => picture.stamps)
    == marks_heard(sale)
      .filter(mark => mark.name != ",")
      .map(mark => Stamp { start: mark.start, length: mark.length })

  // The frames run from left to right and then down, and so do the marks in them.
  [page_right, page_bottom] = between(svg, "viewBox=\"0 0 ", "\"")
      .words()
      .filter_map(size => size.to_int())
    else panic("the page has no size")
  expect is_rising(pictures.map(picture => picture.place))
  for at, picture in pictures {
    if pictures.get(at + 1) is some(next) {
      expect next.place.0 > picture.place.0 + 300 or next.place.1 > picture.place.1 + 400
    }

    expect picture.place.0 + 300 < page_bottom and picture.place.1 + 400 < page_right
    expect is_rising([0] + picture.columns + [400])
    expect tenths_in(picture.edge) == picture.start / 4410

    // A row's frames are marked if it's played with the pedal down. The lintels start at 40.
    playing = sale.cues[sale.cues.partition_point(cue => cue.start <= picture.start) - 1]
    expect picture.pedals.size == if picture.scene == "" and playing.pedal != :up { 1 } else { 0 }
    for mark in picture.pedals {
      others = picture.headings + picture.pieces.map(piece => piece.area())
      expect 0.0 < mark.top and mark.bottom < 40.0 and not others.any(area => area.touches(mark))
    }

    // In bays, each piece and dash has a place to itself, and the pieces are clear of the lintel.
    if not picture.bays.is_empty() {
      for i in 1..picture.columns.size { expect picture.columns[i] - picture.columns[i - 1] >= 46 }
      expect picture.pieces.all(piece => 56.0 * piece.scale < 46.0 and piece.area().top > 60.0)
      continue
    }

    // Every beat of a frame has the same room, to within rounding, and it's enough for a piece.
    gaps = List.filled_by(
      max(picture.marks.size - 1, 0),
      i => (picture.columns[i + 1] - picture.columns[i]) / picture.marks[i].beats,
    )
    expect gaps.all(gap => gap >= 45 and (gap - gaps[0]).abs() <= 2)
  }

  // Each lot keeps the height that it's listed at, above the lot before it.
  pieces = pictures.filter(picture => picture.scene == "").flat_map(picture => picture.pieces)
  heights = pieces[..sale.lots.size].map(piece => piece.y)
  expect is_rising(heights.reversed())
  rails = List
    .filled_by(heights.size, lot => lot)
    .filter(lot => lot > 0 and (heights.size <= 14 or lot % 7 == 0))
    .map(lot => heights[lot])
  expect pictures.all(picture => picture.scene != "" or picture.rails == rails)
  expect pieces.map(piece => piece.y)
    == marks_heard(sale).filter_map(mark => heights[try sale.lots.find(mark.name)])
}

type Holds = Int where 0 <= it <= 20
type Others = List<u8> where it.size <= 3

type Word =
  | play(lot: u8, holds: Holds)
  | chord(lot: u8, others: Others, holds: Holds)
  | breathe
  | new_row
  | going
  | sold(lot: u8)
  | card
  | key
  | pedal

// So few words can't reach the limit on a sale's length, which would be refused.
type Words = List<Word> where it.size <= 64

fn phrase_for(word: Word, names: [Text]) -> Phrase {
  match word {
    :play(lot, holds) => :notes(write_row([step_of([lot], holds, names.size)], names))
    :chord(lot, others, holds) =>
      :notes(write_row([step_of([lot] + others, holds, names.size)], names))
    :breathe => :notes(",")
    :new_row => :line_break
    :going => :going
    :sold(lot) => :sold(choose(names, lot))
    :card => :card
    :key => :key
    :pedal => :pedal
  }
}

fn crates_script(lots: LotCount, said: [Word]) -> Text {
  names = crates(lots)
  script_of(names, [:notes("crate0")] + said.map(word => phrase_for(word, names)))
}

test "a reader of any score expects what's heard" (lots: LotCount, said: Words) {
  check_reading(crates_script(lots, said))
  check_lettering(crates_script(lots, said))
}

test "a reader of any score without chords expects what's heard" (lots: LotCount, said: Words) {
  check_reading(crates_script(lots, said.filter(word => word is not :chord(_, _, _))))
}

type Touch = (List<u8>, Holds)  // With no lots, it's a breath.
type Touches = List<Touch> where 1 <= it.size <= 6

test "a reader can follow both hands of any row, before and after a sale" (
  lots: LotCount,
  first: Touches,
  second: Touches,
  sold: u8,
) {
  names = crates(lots)
  one = write_row(first.map(((picks, holds)) => step_of(picks, holds, lots)), names)
  other = write_row(second.map(((picks, holds)) => step_of(picks, holds, lots)), names)

  // The tune has the left hand's beats and more, and either hand may hold while the other moves.
  sale = "Sold {names[Int(sold) % lots]}"
  going = if (first + second).all(((picks, _)) => picks.is_empty()) { "" } else { "Going." }
  text = "Lots: {names.join(" ")}\n{one} {other} Meanwhile: {other}. {sale}. {going} {one}"
  check_reading(text)
  check_lettering(text)
}

test "names are as large in the fullest chords as in a plain row" {
  chord = "wardrobe and grandfather_clock and writing_desk and lamp"
  text = "Lots: {chord}. {chord} {chord} meanwhile {chord}. Sold wardrobe. Going"
  check_reading(text)
  check_lettering(text)
  full = pictures_of(text).filter(picture => not picture.bays.is_empty())
  expect full.map(picture => picture.names.size) == [8, 8, 8, 8]
  expect full.flat_map(picture => picture.spans).filter(span => span.size < 8.0) == []
}

test "a left hand is drawn as it's played, cut short and with holes only for what's sold" {
  text = """
    Lots: wardrobe, bed, clock, chair, lamp
    lamp - chair clock -
    Meanwhile, wardrobe bed and clock -
    Sold, the bed!
    Going.
    """
  marks = pictures_of(text).flat_map(picture => picture.marks)[6..].list()
  left = marks.filter(mark => mark.is_left)
  expect left[..6].map(
    mark => "{mark.name} {1 + (mark.start - left[0].start) / 14_700} {mark.beats}"
  ) == ["wardrobe 1 1", "bed 2 2", "clock 2 2", "wardrobe 4 1", "bed 5 1", "clock 5 1"]
  expect marks.filter(mark => mark.is_pale) == [left[7], left[10]]
  expect [left[7].name, left[10].name] == ["bed", "bed"]
}

test "a chord that's held past a frame's edge carries on as dashes, and isn't drawn again" {
  text = "Lots: bed, clock, chair, lamp. Sold clock. lamp and bed and clock and chair - - - - bed"
  check_reading(text)
  pictures = pictures_of(text).filter(picture => not picture.bays.is_empty())
  expect pictures.map(picture => (picture.pieces.size, picture.holds.size))
    == [(4, 4), (0, 8), (1, 4)]
}

test "every frame of a pedaled row is marked, and nothing else is" {
  rows = "{"bed ".repeat(12)}. \"Oh.\" bed and lamp {"-".repeat(8)}. Sold lamp. Key. ,. lamp"
  text = "Lots: bed, lamp. bed pedal down. {rows} pedal up. Going"
  check_reading(text)
  expect pictures_of(text)
      .map(picture => "{picture.scene}:{"Ped.".repeat(picture.pedals.size)}")
      .join(" ")
    == ": : :Ped. :Ped. card: :Ped. :Ped. :Ped. gavel: card: key: :Ped. :Ped. : end:"
}

test "the mark is clear of the highest piece and the longest heading" {
  row = each("crate51 ".repeat(5), "crate51 and crate50 - meanwhile crate51")
  check_reading("Lots: {crates(52).join(" ")}. Pedal down. {row}.{" Going.".repeat(291)}")
}

test "but for its marks, the score is the same without the pedal" (lots: LotCount, said: Words) {
  text = crates_script(lots, said)
  stopped = text.replace(" Pedal down.", ".").replace(" Pedal up.", ".")
  expect svg_of(sale_of(text)).replace(wall.draw_pedal().xml(), "") == svg_of(sale_of(stopped))
}

test "a reader can follow a list of any length, before and after it's sold" {
  names = crates(each(1..53))
  row = names.join(" - , ")
  check_reading("Lots: {names.join(" ")}\n{row}. {"Sold. ".repeat(names.size)} Going")
}

test "a reader can follow the fastest row, a very long rest and a sale of over an hour" {
  check_reading(
    each(
      "Lots: bed, lamp. lamp - , bed. Sold.{" Going.".repeat(291)}",
      "Lots: bed, lamp. Sold bed. lamp bed{"-".repeat(100)} lamp{"-".repeat(100)}",
      "Lots: bed. {"bed------- ".repeat(1400)}",
      "Lots: bed, lamp. lamp{"-".repeat(100)} meanwhile bed{"-".repeat(60)} lamp. Sold. Going",
      "Lots: bed, lamp. lamp and bed - , bed meanwhile bed - ,. Sold.{" Going.".repeat(291)}",
    )
  )
}

// Whether these lines are each below the one before, and all between two heights.
fn is_stacked(lines: [Span], top: F64, bottom: F64) -> Bool {
  is_rising([top] + lines.flat_map(line => [line.top, line.bottom].list()) + [bottom])
}

fn sides(lines: [Span]) -> List<F64?> {
  [lines.map(line => line.left).min(), lines.map(line => line.right).max()]
}

// Checks that no words run into each other or leave their frame. They have to be inside a card's
// ornaments, or else on the floor.
fn check_lettering(text: Str) {
  for picture in pictures_of(text) {
    expect picture.spans.all(span => 0.0 < span.left and span.right < 400.0)
    expect picture.names.flat_map(sides).filter_map(side => side).is_sorted()
    match picture.scene {
      "" => expect picture.names.all(lines => is_stacked(lines, 258.0, 300.0))
      "card" | "end" => expect is_stacked(picture.spans, 51.0, 249.0)
      else => expect is_stacked(picture.spans, 258.0, 300.0)
    }
  }
}

test "words don't run into each other, or off a card" {
  check_lettering(
    each(
      "Lots: wardrobe, bed. bed bed bed bed bed wardrobe wardrobe -",
      "Lots: hammock. {"hammock ".repeat(8)}",
      "Lots: bed. \"H{"m".repeat(20)}.\"",
      "Lots: шифоньер. {"шифоньер ".repeat(8)}",
      "Lots: bed. \"{"ш".repeat(33)}\"",
      "Lots: bed. Sold bed to {"😀".repeat(40)}",
    )
  )
}

test "words of any letter and length keep to their own place" {
  letter = each("abcdefghijklmnopqrstuvwxyz0箪æœωабвгдежзийклмнопрстуфхцчшщъыьэюя".char_list())
  name = "{letter}".repeat(each(2, 5, 8, 9, 30, 200))
  rows = "{"{name} ".repeat(8)}. {name} {name}- {name}-- {name}-. {name} {name}-. {name}--------"
  shouted = name.upper_ascii()
  check_lettering("Lots: {name}. {rows}. \"{name}\" \"{shouted}\" Sold to {shouted}")
}

test "broad letters and emoji stay in the frame, however many there are" {
  said = each("ж", "щ", "œ", "😀", "жжж ", "😀😀😀😀😀😀😀😀 ").repeat(each(1..70))
  check_lettering("Lots: bed. Sold bed to {said}\n“{said}”")
}

test "Armenian and Georgian names are clear of each other" {
  check_lettering(each("Lots: պահարան, մահճակալ, ժամացույց", "Lots: საწოლი. {"საწოლი ".repeat(8)}"))
}

test "a card of arrows keeps them all, and its quotes, in its frame" {
  text = "Lots: bed. \"{"→".repeat(20)}\""
  check_lettering(text)
  expect scenes_in(text)[0].words.join("") == "“{"→".repeat(20)}”"
}

type Repeats = Int where 1 <= it <= 60

test "any letter or sign that hasn't been measured has room, in a name, a card and a caption" (
  block: u8,
  offset: u16,
  count: Repeats,
) {
  (first, last) = reader.unmeasured_blocks[Int(block) % reader.unmeasured_blocks.size]
  c = Char.of(u32(first + Int(offset) % (last - first + 1))) else panic("it isn't a character")

  // The reader gives every character in those blocks a width, which a mark doesn't have.
  if unicode.char_width(c) == 0 or c.is_space() { return }
  said = each("{c}", "{c}o", "{c} ").repeat(count)
  check_lettering("Lots: bed. “{said}” Sold bed to {said}")

  // A lot's name is put in normal form, which splits a mark off a few letters.
  name = said.trim().replace(" ", "_")
  if unicode.is_letter(c) and unicode.nfc(name) == name {
    check_lettering("Lots: {name}. {"{name} ".repeat(8)}. {name} meanwhile {name}")
  }
}

test "a name of two words is large enough to read in a full frame, sold or not" {
  (name, least) = each(("grandfather_clock", 8.0), ("writing_desk", 11.0))
  row = "{name} ".repeat(8)
  pictures = pictures_of("Lots: {name}. {row}. Sold. Going")
  full = pictures.filter(picture => picture.marks.size == 8)
  expect full.map(picture => picture.marks[0].is_pale) == [false, true]
  expect full.flat_map(picture => picture.spans).filter(span => span.size < least) == []
}

// Eight letters of 1.5 would fit in 138 at size 11.5, but the sum of their widths isn't exact.
test "a name keeps its size to the hundredth, where that depends on rounding" {
  name = "ω".repeat(8)
  pictures = pictures_of("Lots: {name}. {name}-- {name}----")
  expect pictures[1].spans.map(span => span.size) == [11.49, 15.0]
}

type Letters = Int where 1 <= it <= 14
type Name = List<(u8, Letters)> where 1 <= it.size <= 5
type RowBeats = Int where 1 <= it <= 8

fn usual_width(text: Str) -> F64 { lettering.width(text, :usual) }

// The largest size, in hundredths, at which these lines fit across this much of the floor.
fn hundredths_for(lines: [Text], room: Int) -> F64 {
  widest = lines.map(usual_width).max() else panic("there are no lines")
  min(1500.0, (100.0 * F64(room) / widest).floor())
}

test "any name is as large as one or two lines allow, and takes two only to be larger" (
  parts: Name,
  beats: RowBeats,
) {
  spoken = parts.map(((pick, count)) => ["o", "i", "m", "é", "箪"][Int(pick) % 5].repeat(count))
  name = spoken.join("_")
  text = "Lots: {name}. {"{name} ".repeat(8)}. Sold. Going. {name}{"-".repeat(beats - 1)} {name}"
  check_reading(text)
  check_lettering(text)

  // A frame of eight beats has 46 for each.
  on_one_line = hundredths_for([spoken.join(" ")], 46)
  at_best = List
      .filled_by(
        spoken.size,
        at => hundredths_for([spoken[..at].join(" "), spoken[at..].join(" ")], 46),
      )
      .max()
    else panic("the name has no words")
  full = pictures_of(text).filter(picture => picture.names.size == 8)
  expect full.size == 2
  for lines in full.flat_map(picture => picture.names) {
    expect lines.all(line => (100.0 * line.size).round() == at_best)
    expect lines.size == if at_best > on_one_line { 2 } else { 1 }
  }
}

// The pictures that interrupt the tune.
fn scenes_in(text: Str) -> List<Picture> {
  pictures_of(text).filter(picture => picture.scene != "")
}

const japanese =
  "おかしいな。私もこれとそっくり同じものを持っている。今朝まで寝室にあったはずなのだが。"

test "a card or a caption with no spaces is large enough to read" {
  (said, shown) =
    each(("\"{japanese}\"", "“{japanese}”"), ("Sold bed to {japanese}", "The bed, to {japanese}."))
  lines = scenes_in("Lots: bed. {said}")[0].spans
  expect lines.map(line => line.words).join("") == shown
  expect lines.filter(line => line.size < 14.0) == []
  check_lettering("Lots: bed. {said}")
}

table Place | width: F64 | height: F64 | largest_size: F64 {
  card      | 310.0      | 170.0       | 27.0
  caption   | 370.0      | 38.0        | 16.0
}

// The lines and the size that words have if they're only ever broken at spaces.
fn set_at_spaces(shown: Str, place: Place) -> (List<Text>, F64) {
  var size = place.largest_size
  loop {
    lines = wrapping.at_spaces(shown, place.width / size, usual_width)
    is_narrow = lines.all(line => size * usual_width(line) <= place.width)
    if is_narrow and F64(lines.size) * 1.3 * size <= place.height { return (lines, size) }
    size *= 0.92
  }
}

fn check_breaking(said: Str, place: Place) {
  (text, shown): (Text, Text) = match place {
    :card => ("Lots: bed. “{said}”", "“{said}”")
    :caption => ("Lots: bed. Sold bed to {said}\n“Oh.”", "The bed, to {said}.")
  }

  check_lettering(text)
  spans = scenes_in(text)[0].spans
  (lines, size) = (spans.map(span => span.words), spans[0].size)

  // The lines are the words in order, less a space at a break, and no accent has lost its letter.
  var rest = shown[..]
  for line in lines {
    expect rest.starts_with(line) and not line.is_empty() and line == line.trim()
    expect line.char_list()[0] is not '\u{301}' | '\u{3099}'
    rest = rest[line.size..].trim_prefix(" ")
  }

  expect rest == ""

  // Words that break well at spaces are broken only there, and nothing is made smaller.
  widths = shown.words().map(usual_width)
  (whole_lines, whole_size) = set_at_spaces(shown, place)
  expect size > whole_size - 0.01
  if whole_size >= 14.0 or widths.all(width => 14.0 * width <= place.width / 2.0) {
    expect (lines, size.to_fixed(2)) == (whole_lines, whole_size.to_fixed(2))
  }

  // If there's room at size 14 for every word to stay whole, they all do.
  room = place.width / 14.0
  rows = (place.height / (1.3 * 14.0)).floor()
  at_14 = wrapping.at_spaces(shown, room, usual_width)
  if F64(at_14.size) <= rows and widths.all(width => width <= room) {
    expect lines.join(" ") == shown
  }

  // Long words are at least size 14 if there's room, allowing for a gap at the end of each line.
  are_long = said.words().all(word => usual_width(word) > room / 2.0)
  if are_long and usual_width(shown) <= rows * (room - 1.9) { expect size >= 14.0 }
}

const characters: List<Text> = ["a", "W", "箪", "e\u{301}", "か\u{3099}"]

type WordLength = Int where 1 <= it <= 60
type Wording = List<(u8, WordLength)> where 1 <= it.size <= 16

test "any words are broken only to be readable, and none is lost or out of place" (
  wording: Wording,
  place: Place,
) {
  said = wording.map(((pick, length)) => characters[Int(pick) % characters.size].repeat(length))
  check_breaking(said.join(" "), place)
}

test "one word of any length is readable while there's room for it" {
  length = each(List.filled_by(50, i => i + 1) + [100, 180, 500])
  check_breaking(each(characters).repeat(length), each(Place.all))
}

test "words that are too long to share a line are broken, and ordinary ones never are" {
  word = each("箪".repeat(13), "Any advance")
  check_breaking("{word} ".repeat(each(1..40)).trim(), each(Place.all))
}

test "every gavel shows just the lots that are gone, in a room that rings further" {
  names = crates(each(1, 7, 12, 52))

  // They're sold out of order. Five has no factor in common with any of those sizes.
  order = List.filled_by(names.size, turn => (3 + 5 * turn) % names.size)
  sales = order.map(lot => "Sold {names[lot]}.").join(" ")
  gavels = scenes_in("Lots: {names.join(" ")}. {sales}").filter(picture => picture.scene == "gavel")
  expect gavels.size == names.size
  for turn, gavel in gavels {
    expect gavel.words == ["SOLD!", "The {names[order[turn]]}."]
    expect gavel.pieces.map(piece => piece.is_pale)
      == List.filled_by(names.size, lot => order[..turn + 1].has(lot))
    expect is_rising(gavel.pieces.map(piece => (-piece.y, piece.x)))
    expect gavel.pieces.all(piece => 0 < piece.x < 400 and 0 < piece.y <= 250)
  }

  rings = gavels.map(gavel => gavel.rings)
  expect rings.is_sorted() and Set.of(rings).size == min(names.size, 7)
}

// These are measured from scenes.svg.
const gavel_area = Area { left: 83.0, right: 138.0, top: 109.0, bottom: 154.0 }
const block_area = Area { left: 103.0, right: 134.0, top: 170.0, bottom: 184.0 }
const rostrum_area = Area { left: 8.0, right: 124.0, top: 176.0, bottom: 250.0 }
const sold_area = Area { left: 160.0, right: 372.0, top: 40.0, bottom: 79.0 }

test "the furniture is clear of the gavel and its block, however many lots there are" {
  names = crates(each(1..53))
  pieces = scenes_in("Lots: {names.join(" ")}. Sold crate0")[0].pieces
  expect pieces.size == names.size
  for area in pieces.map(piece => piece.area()) {
    expect [gavel_area, block_area, rostrum_area, sold_area].filter(other => area.touches(other))
      == []
    expect area.right < 400.0
  }
}

test "the headings, the cards, the key and the end say what's happening" {
  text = "Lots: bed. bed. Going. \"Any more?\" Sold. Gone to Ann. Key"
  expect pictures_of(text).map(picture => "{picture.scene}: {picture.words.join(" ")}") == [
    ": The lots",
    ": ",
    ": Going…",
    "card: “Any more?”",
    "gavel: SOLD! The bed.",
    "card: “Curious. I have one just like it.”",
    "gavel: SOLD! The house itself, to Ann.",
    "key: His own door key. It fits.",
    "end: The End",
  ]
}

test "every piece has its own shape, in ink and as a pale patch" {
  names = [
    "wardrobe", "bed", "clock", "chair", "lamp", "table", "mirror", "sofa", "piano", "vase",
    "trunk", "cradle",
  ].map(name => "{name}") + crates(7)
  row = names.join(" ")
  svg = svg_of(sale_of("Lots: {row}. {row}. {"Sold. ".repeat(names.size)} Going. Key"))

  // A viewer would draw nothing for a reference that leads nowhere.
  for link in ["href=\"#", "url(#"] {
    ids = svg.split_text(link)[1..].map(rest => rest.cut('"').0.cut(')').0)
    for id in Set.of(ids) { expect svg.count(" id=\"{id}\"") == 1 }
  }

  // They're all drawn in order each time: in the list, in the row, at each gavel and as holes.
  shapes = reader.read(svg).flat_map(picture => picture.pieces).map(piece => piece.shape)
  expect shapes.chunks(names.size).all(drawn => drawn == shapes[..names.size])

  var outlines = Set<Text>()
  for shape in shapes[..names.size] {
    outline = between(svg, "<g id=\"{shape}-ink\"><path class=\"ink\" d=\"", "\"")
    patch = between(svg, "<g id=\"{shape}-patch\">", "</g>")
    expect patch.contains("class=\"pale\" d=\"{outline}\"") and not patch.contains("\"ink\"")
    expect outlines.add(outline)
  }
}

test "a dust sheet keeps its shape all through the score, and differs from its neighbors" {
  names = crates(each(2, 7, 8, 52))
  row = names.join(" ")
  svg = svg_of(sale_of("Lots: {row}. {row}. Sold. Going"))
  shapes = reader.read(svg).flat_map(picture => picture.pieces).map(piece => piece.shape)
  listed = shapes[..names.size]
  expect shapes == listed.list().repeat(4)
  expect Set.of(listed).size == min(names.size, 7)
  for lot in 1..names.size { expect listed[lot] != listed[lot - 1] }
}
