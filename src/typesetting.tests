// Tests the names, cards and captions as they're set in a score.
import unicode/wrapping
import ./proofreader { check_lettering, check_reading, pictures_of, scenes_in }
import ./reader

test "words don't run into each other, or off a card" {
  check_lettering(
    each(
      "Lots: wardrobe, bed. bed bed bed bed bed wardrobe wardrobe -",
      "Lots: hammock. {"hammock ".repeat(8)}",
      "Lots: bed. \"H{"m".repeat(20)}.\"",
      "Lots: шифоньер. {"шифоньер ".repeat(8)}",
      "Lots: bed. \"{"ш".repeat(33)}\"",
      "Lots: bed. Sold bed to {"😀".repeat(40)}",
    )
  )
}

test "words of any letter and length keep to their own place" {
  letter = each("abcdefghijklmnopqrstuvwxyz0箪æœωабвгдежзийклмнопрстуфхцчшщъыьэюя".char_list())
  name = "{letter}".repeat(each(2, 5, 8, 9, 30, 200))
  rows = "{"{name} ".repeat(8)}. {name} {name}- {name}-- {name}-. {name} {name}-. {name}--------"
  shouted = name.upper_ascii()
  check_lettering("Lots: {name}. {rows}. \"{name}\" \"{shouted}\" Sold to {shouted}")
}

test "broad letters and emoji stay in the frame, however many there are" {
  said = each("ж", "щ", "œ", "😀", "жжж ", "😀😀😀😀😀😀😀😀 ").repeat(each(1..70))
  check_lettering("Lots: bed. Sold bed to {said}\n“{said}”")
}

test "Armenian and Georgian names are clear of each other" {
  check_lettering(each("Lots: պահարան, մահճակալ, ժամացույց", "Lots: საწოლი. {"საწოლი ".repeat(8)}"))
}

test "a card of arrows keeps them all, and its quotes, in its frame" {
  text = "Lots: bed. \"{"→".repeat(20)}\""
  check_lettering(text)
  expect scenes_in(text)[0].words.join("") == "“{"→".repeat(20)}”"
}

type Repeats = Int where 1 <= it <= 60

test "any letter or sign that hasn't been measured has room, in a name, a card and a caption" (
  block: u8,
  offset: u16,
  count: Repeats,
) {
  (first, last) = reader.unmeasured_blocks[Int(block) % reader.unmeasured_blocks.size]
  c = Char.of(u32(first + Int(offset) % (last - first + 1))) else panic("it isn't a character")

  // The reader gives every character in those blocks a width, which a mark doesn't have.
  if unicode.char_width(c) == 0 or c.is_space() { return }
  said = each("{c}", "{c}o", "{c} ").repeat(count)
  check_lettering("Lots: bed. “{said}” Sold bed to {said}")

  // A lot's name is put in normal form, which splits a mark off a few letters.
  name = said.trim().replace(" ", "_")
  if unicode.is_letter(c) and unicode.nfc(name) == name {
    check_lettering("Lots: {name}. {"{name} ".repeat(8)}. {name} meanwhile {name}")
  }
}

test "names are as large in the fullest chords as in a plain row" {
  chord = "wardrobe and grandfather_clock and writing_desk and lamp"
  text = "Lots: {chord}. {chord} {chord} meanwhile {chord}. Sold wardrobe. Going"
  check_reading(text)
  check_lettering(text)
  full = pictures_of(text).filter(picture => not picture.bays.is_empty())
  expect full.map(picture => picture.names.size) == [8, 8, 8, 8]
  expect full.flat_map(picture => picture.spans).filter(span => span.size < 8.0) == []
}

test "a name of two words is large enough to read in a full frame, sold or not" {
  (name, least) = each(("grandfather_clock", 8.0), ("writing_desk", 11.0))
  row = "{name} ".repeat(8)
  pictures = pictures_of("Lots: {name}. {row}. Sold. Going")
  full = pictures.filter(picture => picture.marks.size == 8)
  expect full.map(picture => picture.marks[0].is_pale) == [false, true]
  expect full.flat_map(picture => picture.spans).filter(span => span.size < least) == []
}

// Eight letters of 1.5 would fit in 138 at size 11.5, but the sum of their widths isn't exact.
test "a name keeps its size to the hundredth, where that depends on rounding" {
  name = "ω".repeat(8)
  pictures = pictures_of("Lots: {name}. {name}-- {name}----")
  expect pictures[1].spans.map(span => span.size) == [11.49, 15.0]
}

type Letters = Int where 1 <= it <= 14
type Name = List<(u8, Letters)> where 1 <= it.size <= 5
type RowBeats = Int where 1 <= it <= 8

fn usual_width(text: Str) -> F64 { lettering.width(text, :usual) }

// The largest size, in hundredths, at which these lines fit across this much of the floor.
fn hundredths_for(lines: [Text], room: Int) -> F64 {
  widest = lines.map(usual_width).max() else panic("there are no lines")
  min(1500.0, (100.0 * F64(room) / widest).floor())
}

test "any name is as large as one or two lines allow, and takes two only to be larger" (
  parts: Name,
  beats: RowBeats,
) {
  spoken = parts.map(((pick, count)) => ["o", "i", "m", "é", "箪"][Int(pick) % 5].repeat(count))
  name = spoken.join("_")
  text = "Lots: {name}. {"{name} ".repeat(8)}. Sold. Going. {name}{"-".repeat(beats - 1)} {name}"
  check_reading(text)
  check_lettering(text)

  // A frame of eight beats has 46 for each.
  on_one_line = hundredths_for([spoken.join(" ")], 46)
  at_best = List
      .filled_by(
        spoken.size,
        at => hundredths_for([spoken[..at].join(" "), spoken[at..].join(" ")], 46),
      )
      .max()
    else panic("the name has no words")
  full = pictures_of(text).filter(picture => picture.names.size == 8)
  expect full.size == 2
  for lines in full.flat_map(picture => picture.names) {
    expect lines.all(line => (100.0 * line.size).round() == at_best)
    expect lines.size == if at_best > on_one_line { 2 } else { 1 }
  }
}

const japanese =
  "おかしいな。私もこれとそっくり同じものを持っている。今朝まで寝室にあったはずなのだが。"

test "a card or a caption with no spaces is large enough to read" {
  (said, shown) =
    each(("\"{japanese}\"", "“{japanese}”"), ("Sold bed to {japanese}", "The bed, to {japanese}."))
  lines = scenes_in("Lots: bed. {said}")[0].spans
  expect lines.map(line => line.words).join("") == shown
  expect lines.filter(line => line.size < 14.0) == []
  check_lettering("Lots: bed. {said}")
}

table Place | width: F64 | height: F64 | largest_size: F64 {
  card      | 310.0      | 170.0       | 27.0
  caption   | 370.0      | 38.0        | 16.0
}

// The lines and the size that words have if they're only ever broken at spaces.
fn set_at_spaces(shown: Str, place: Place) -> (List<Text>, F64) {
  var size = place.largest_size
  loop {
    lines = wrapping.at_spaces(shown, place.width / size, usual_width)
    is_narrow = lines.all(line => size * usual_width(line) <= place.width)
    if is_narrow and F64(lines.size) * 1.3 * size <= place.height { return (lines, size) }
    size *= 0.92
  }
}

fn check_breaking(said: Str, place: Place) {
  (text, shown): (Text, Text) = match place {
    :card => ("Lots: bed. “{said}”", "“{said}”")
    :caption => ("Lots: bed. Sold bed to {said}\n“Oh.”", "The bed, to {said}.")
  }

  check_lettering(text)
  spans = scenes_in(text)[0].spans
  (lines, size) = (spans.map(span => span.words), spans[0].size)

  // The lines are the words in order, less a space at a break, and no accent has lost its letter.
  var rest = shown[..]
  for line in lines {
    expect rest.starts_with(line) and not line.is_empty() and line == line.trim()
    expect line.char_list()[0] is not '\u{301}' | '\u{3099}'
    rest = rest[line.size..].trim_prefix(" ")
  }

  expect rest == ""

  // Words that break well at spaces are broken only there, and nothing is made smaller.
  widths = shown.words().map(usual_width)
  (whole_lines, whole_size) = set_at_spaces(shown, place)
  expect size > whole_size - 0.01
  if whole_size >= 14.0 or widths.all(width => 14.0 * width <= place.width / 2.0) {
    expect (lines, size.to_fixed(2)) == (whole_lines, whole_size.to_fixed(2))
  }

  // If there's room at size 14 for every word to stay whole, they all do.
  room = place.width / 14.0
  rows = (place.height / (1.3 * 14.0)).floor()
  at_14 = wrapping.at_spaces(shown, room, usual_width)
  if F64(at_14.size) <= rows and widths.all(width => width <= room) {
    expect lines.join(" ") == shown
  }

  // Long words are at least size 14 if there's room, allowing for a gap at the end of each line.
  are_long = said.words().all(word => usual_width(word) > room / 2.0)
  if are_long and usual_width(shown) <= rows * (room - 1.9) { expect size >= 14.0 }
}

const characters: List<Text> = ["a", "W", "箪", "e\u{301}", "か\u{3099}"]

type WordLength = Int where 1 <= it <= 60
type Wording = List<(u8, WordLength)> where 1 <= it.size <= 16

test "any words are broken only to be readable, and none is lost or out of place" (
  wording: Wording,
  place: Place,
) {
  said = wording.map(((pick, length)) => characters[Int(pick) % characters.size].repeat(length))
  check_breaking(said.join(" "), place)
}

test "one word of any length is readable while there's room for it" {
  length = each(List.filled_by(50, i => i + 1) + [100, 180, 500])
  check_breaking(each(characters).repeat(length), each(Place.all))
}

test "words that are too long to share a line are broken, and ordinary ones never are" {
  word = each("箪".repeat(13), "Any advance")
  check_breaking("{word} ".repeat(each(1..40)).trim(), each(Place.all))
}
