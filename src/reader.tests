// Reads a score as a person would, from what's printed in its frames. The time comes from counting
// dashes and commas at the printed tempo, and never from the samples that a note is marked with.

// Something in a tune. A breath is named ",", and a lot as it is in the script.
pub data Mark {
  name: Text,
  is_left: Bool = false,
  is_pale: Bool = false,
  start: Int,
  beats: Int = 1,
  length: Int,
}

// A silhouette, with its feet at (x, y).
pub data Piece { shape: Text, is_pale: Bool, x: Int, y: Int, scale: F64 }

// The samples that a note or a hole is marked with. The reader keeps these, but doesn't go by them.
pub data Stamp { start: Int, length: Int }

pub data Area { left: F64, right: F64, top: F64, bottom: F64 }

// The room that the largest silhouette would take up in its place, with the halo of a pale patch.
pub fn Piece.area(self) -> Area {
  (x, y) = (F64(@x), F64(@y))
  Area {
    left: x - 31.0 * @scale,
    right: x + 31.0 * @scale,
    top: y - 69.0 * @scale,
    bottom: y + 3.0 * @scale,
  }
}

pub fn Area.touches(self, other: Area) -> Bool {
  @left <= other.right and other.left <= @right and @top <= other.bottom and other.top <= @bottom
}

// A line of the script's own words, and the room that it takes up in the frame.
pub data Span { words: Text, size: F64, left: F64, right: F64, top: F64, bottom: F64 }

// One beat of a row that has chords or a left hand, between its two posts. What stands before
// `shadow_end` is the left hand's.
pub data Bay { left: Int, right: Int, shadow_end: Int = 0, start: Int, length: Int }

// A dash in a bay. It holds whatever the same hand had on that rail in the bay before.
pub data Hold { is_left: Bool, rail: Int, is_pale: Bool, start: Int, length: Int }

pub data Picture {
  place: (Int, Int),       // The frame's top and left, on the page.
  start: Int,              // The sample that the reader has counted to.
  edge: Text = "",         // The time that's printed on the film's edge.
  scene: Text = "",        // This is "gavel", "card", "key" or "end", unless it's a tune.
  words: List<Text> = [],  // A tune's heading, or a scene's lines.
  marks: List<Mark> = [],
  columns: List<Int> = [],  // Where each mark or bay's dash is, across the frame.
  pieces: List<Piece> = [],
  stamps: List<Stamp> = [],  // One for each piece of a tune.
  bays: List<Bay> = [],
  holds: List<Hold> = [],
  rails: List<Int> = [],  // Their heights.
  rings: Int = 0,
  pedals: List<Area> = [],    // Where it's marked "Ped.".
  headings: List<Area> = [],  // Where its heading and its tempo are.
  spans: List<Span> = [],
  names: List<List<Span>> = [],  // The lines under each piece of a tune.
}

pub fn between(text: Str, before: Str, after: Str) -> Text {
  (_, rest) = text.cut_text(before)
  (rest else panic("there's no {before}")).cut_text(after).0
}

fn attribute(tag: Str, name: Str) -> Text {
  if tag.contains(" {name}=\"") { between(tag, " {name}=\"", "\"") } else { "" }
}

fn integer(text: Str) -> Int { text.to_int() else panic("{text} isn't an integer") }

fn numbers(text: Str) -> List<F64> {
  text.words().map(word => word.to_float() else panic("{word} isn't a number"))
}

fn translation(tag: Str) -> (Int, Int) {
  (
    integer(between(tag, "translate(", " ")),
    integer(between(between(tag, "translate(", "\""), " ", ")")),
  )
}

// How wide Chromium draws the letters of Liberation Serif, in thousandths of the font's size. Each
// is the wider of its upright and italic forms.
const small_widths = [
  500, 500, 444, 500, 444, 333, 500, 500, 278, 278, 500, 278, 778, 500, 500, 500, 500, 389, 389,
  278, 500, 500, 722, 500, 500, 444,
]

const capital_widths = [
  722, 667, 667, 722, 611, 611, 722, 722, 333, 444, 722, 611, 889, 722, 722, 611, 722, 667, 556,
  611, 722, 722, 944, 722, 722, 611,
]

const cyrillic_widths = [
  500, 509, 472, 410, 509, 444, 930, 395, 535, 535, 486, 499, 638, 535, 500, 535, 500, 444, 722,
  500, 710, 500, 535, 503, 770, 770, 519, 677, 456, 441, 747, 465,
]

// Liberation Serif has neither of these alphabets, so Chromium takes them from DejaVu.
const armenian_widths = [
  974, 634, 658, 663, 634, 635, 515, 634, 738, 658, 634, 271, 980, 623, 634, 634, 608, 634, 629,
  634, 271, 634, 499, 634, 404, 974, 560, 648, 634, 634, 974, 634, 633, 435, 974, 636, 609, 805,
]

const georgian_widths = [
  508, 518, 581, 818, 508, 513, 500, 801, 518, 510, 1064, 522, 522, 786, 508, 518, 796, 522, 654,
  522, 825, 513, 786, 518, 518, 522, 571, 522, 518, 520, 522, 454, 508,
]

// Blocks whose letters and signs may be as wide as README.md allows, in some viewer's font.
pub const unmeasured_blocks = [
  (0xbc, 0xbe),        // Fractions
  (0x370, 0x3ff),      // Greek
  (0x530, 0x10ff),     // Armenian to Georgian, with the Middle East, India and Southeast Asia
  (0x1200, 0x17ff),    // Ethiopic to Khmer
  (0x2030, 0x2030),    // Per mille
  (0x2190, 0x2193),    // Arrows
  (0x2200, 0x2319),    // Mathematical and technical signs
  (0x2500, 0x25a9),    // Boxes
  (0x2669, 0x266f),    // Music
  (0x27c0, 0x27ff),    // Long arrows
  (0xac00, 0xd7a3),    // Korean
  (0x1d400, 0x1d7ff),  // Mathematical letters
]

fn is_unmeasured(c: Char) -> Bool {
  Int(c) >= 0xbc and unmeasured_blocks.any(((first, last)) => first <= Int(c) <= last)
}

fn letter_width(c: Char) -> Int {
  match c {
    'a'..='z' => small_widths[Int(c) - 97]
    'A'..='Z' => capital_widths[Int(c) - 65]
    'а'..='я' => cyrillic_widths[Int(c) - 0x430]
    'ա'..='ֆ' => armenian_widths[Int(c) - 0x561]
    'ა'..='ჰ' => georgian_widths[Int(c) - 0x10d0]
    'æ' | 'œ' | 'ω' => 722
    '→' => 1000
    '😀' => 1248
    ' ' | '.' | ',' => 250
    '\u{301}' | '\u{3099}' => 0      // These are accents.
    '\u{3000}'..='\u{9fff}' => 1000  // Japanese is set in squares.
    _ if is_unmeasured(c) => 1500
    else => 500  // That's a digit's width, and a fair guess for the rest.
  }
}

// The room that a line along the top of a frame takes up, if this much of it is before its anchor.
// It allows a fifth more, for a broader font.
fn area_of(tag: Str, size: F64, before: F64) -> Area {
  [x, y] = numbers("{attribute(tag, "x")} {attribute(tag, "y")}") else panic("it has no place")
  width = 1.2 * size * F64((tag.cut('>').1 else "").char_list().sum(letter_width)) / 1000.0
  left = x - before * width
  Area { left, right: left + width, top: y - 0.9 * size, bottom: y + 0.22 * size }
}

// How many whole dashes a dashed line has room for.
fn count_dashes(tag: Str) -> Int {
  [length] = numbers(attribute(tag, "d").cut('h').1 else "") else panic("it isn't level")
  [dash, gap] = numbers(attribute(tag, "stroke-dasharray")) else panic("it isn't dashed")
  [offset] = numbers(attribute(tag, "stroke-dashoffset")) else panic("it has no offset")
  expect dash > 0.0 and gap > 0.0 and attribute(tag, "stroke-width") == "6"
  var count = 0
  while F64(count) * (dash + gap) - offset + dash <= length { count += 1 }
  count
}

// `beat` is in samples, and `clock` is the sample that the marks so far end at.
type Reader { beat: Int = 0, clock: Int = 0, dashes: Int = 0 }

fn Reader.set_tempo(edit self, per_minute: Int) { @beat = 60 * 44_100 / per_minute }

fn Reader.count(edit self, edit picture: Picture, name: Str, is_pale: Bool, x: Int) {
  beats = 1 + replace(edit @dashes, 0)
  picture.columns.push(x)
  if picture.bays.last() is some(bay) {
    expect bay.left + 20 < x < bay.right - 20 and (x - bay.shadow_end).abs() > 20
    picture.marks.push(Mark {
      name,
      is_left: x < bay.shadow_end,
      is_pale,
      start: bay.start,
      length: bay.length,
    })
  } else {
    picture.marks.push(Mark { name, is_pale, start: @clock, beats, length: beats * @beat })
    @clock += beats * @beat
  }
}

fn Reader.enter_bay(edit self, edit picture: Picture, posts: Str) {
  left = integer(between(posts, "M", " "))
  right = left + integer(between(posts, "h", "V"))
  expect (picture.bays.last()?.right else 0) < left and right < 400
  picture.bays.push(Bay { left, right, start: @clock, length: @beat })
  @clock += @beat
}

// A dash in a bay has a place of its own, like a piece.
fn read_hold(tag: Str, bay: Bay) -> Hold {
  [x, y] =
    between(attribute(tag, "d"), "M", "h").words().map(integer) else panic("it starts nowhere")
  expect count_dashes(tag) == 1 and attribute(tag, "stroke") is "#f3e9cf" | "#1c1510"
  expect bay.left <= x <= bay.right - 46
  Hold {
    is_left: x < bay.shadow_end,
    rail: y + 20,
    is_pale: attribute(tag, "stroke") == "#f3e9cf",
    start: bay.start,
    length: bay.length,
  }
}

// Adds each dash in a bay to the note or hole that it carries on, which may be frames earlier.
fn follow_holds(edit pictures: [Picture]) {
  var ending = Map<(Bool, Int, Int), (Int, Int)>()  // Finds a mark by its hand, rail and end.
  for at in 0..pictures.size {
    var pieces = 0
    for index, mark in pictures[at].marks {
      if mark.name == "," { continue }
      ending[(mark.is_left, pictures[at].pieces[pieces].y, mark.start + mark.length)] = (at, index)
      pieces += 1
    }

    for hold in copy pictures[at].holds {
      (frame, index) =
        ending.swap_remove((hold.is_left, hold.rail, hold.start)) else panic("a dash holds nothing")
      edit mark = pictures[frame].marks[index]
      expect mark.is_pale == hold.is_pale
      mark.beats += 1
      mark.length += hold.length
      ending[(hold.is_left, hold.rail, hold.start + hold.length)] = (frame, index)
    }
  }
}

// Takes in the latest line as the name of this piece, or else as more of its name.
fn Reader.read_name(edit self, edit picture: Picture, piece: Piece) {
  line = picture.spans.last() else panic("the name has no size")
  name = line.words.replace(" ", "_")
  if picture.names.size < picture.pieces.size {
    picture.names.push([line])
    @count(edit picture, name, piece.is_pale, piece.x)
  } else {
    picture.names[picture.names.size - 1].push(line)
    picture.marks[picture.marks.size - 1].name += "_{name}"
  }
}

// Takes in one tag of a frame, with the words that follow it.
fn Reader.look(edit self, tag: Str, edit picture: Picture) {
  words = tag.cut('>').1 else ""
  class = attribute(tag, "class")
  if tag.starts_with("text ") and class != "edge" {
    [x, y] = numbers("{attribute(tag, "x")} {attribute(tag, "y")}") else panic("it has no place")
    expect 0.0 < x < 400.0 and 0.0 < y < 300.0
    if attribute(tag, "font-size").to_float() is some(size) {
      half = size * F64(words.char_list().sum(letter_width)) / 2000.0
      picture.spans.push(Span {
        words,
        size,
        left: x - half,
        right: x + half,
        top: y - 0.9 * size,
        bottom: y + 0.22 * size,
      })
    }
  }

  if class == "heading" { picture.headings.push(area_of(tag, 22.0, 0.0)) }
  if class == "tempo" { picture.headings.push(area_of(tag, 13.0, 1.0)) }
  if attribute(tag, "href").cut_last('-') is (shape, some(look)) {
    (x, y) = translation(tag)
    scale = numbers(between(tag, "scale(", ")"))[0]
    expect 0.3 < scale < 1.1 and look is "ink" | "patch"
    picture.pieces.push(Piece { shape: shape[1..], is_pale: look == "patch", x, y, scale })
  } else if class is "note" | "hole" {
    expect picture.stamps.size == picture.pieces.size
    (start, length) = (attribute(tag, "data-start"), attribute(tag, "data-length"))
    picture.stamps.push(Stamp { start: integer(start), length: integer(length) })
  } else if class == "left-hand" {
    edit bay = picture.bays.last() else panic("the shadow isn't in a bay")
    bay.shadow_end = integer(attribute(tag, "x")) + integer(attribute(tag, "width"))
    expect integer(attribute(tag, "x")) == bay.left and bay.shadow_end < bay.right
  } else if class == "label" {
    bay = picture.bays.last() else panic("the label isn't in a bay")
    middle = match words {
      "together" => (bay.left + bay.right) / 2
      "left hand" => (bay.left + bay.shadow_end) / 2
      "tune" => (bay.shadow_end + bay.right) / 2
      else => panic("{words} isn't a label")
    }

    expect integer(attribute(tag, "x")) == middle
  } else if class == "bay" {
    @enter_bay(edit picture, attribute(tag, "d"))
  } else if tag.contains("stroke-dasharray") and picture.bays.last() is some(bay) {
    hold = read_hold(tag, bay)
    picture.holds.push(hold)
    picture.columns.push(integer(between(tag, "M", " ")) + 23)
  } else if tag.contains("stroke-dasharray") {
    piece = picture.pieces.last() else panic("the dashes follow nothing")
    expect attribute(tag, "stroke") == if piece.is_pale { "#f3e9cf" } else { "#1c1510" }
    [x, y] = numbers(between(attribute(tag, "d"), "M", "h")) else panic("they start nowhere")
    expect 0.0 < x - F64(piece.x) < 40.0 and 0.0 < F64(piece.y) - y < 40.0
    @dashes = count_dashes(tag)
  } else if class == "spoken" or class == "struck" {
    piece = picture.pieces.last() else panic("the word is under nothing")
    expect piece.is_pale == (class == "struck")
    @read_name(edit picture, piece)
  } else if class == "comma" {
    @count(edit picture, words, false, integer(attribute(tag, "x")))
  } else if class == "tempo" {
    @set_tempo(integer(words.trim_suffix(" to the minute")))
  } else if class == "pedal" {
    expect words == "Ped."
    picture.pedals.push(area_of(tag, numbers(between(tag, "font-size: ", "px"))[0], 0.5))
  } else if class == "edge" {
    picture.edge = words
  } else if class == "rail" {
    picture.rails.push(integer(between(tag, "M0 ", "h400")))
  } else if class == "ring" {
    picture.rings += 1
  } else if class is "gavel" | "card" | "key" | "end" {
    // A picture doesn't show how long it's held, so here the reader has to be told.
    picture.scene = class
    @clock += integer(attribute(tag, "data-length"))
  } else if tag.starts_with("text ") {
    picture.words.push(words)
    if words == "The lots" { @set_tempo(180) }
  }
}

pub fn read(svg: Str) -> List<Picture> {
  var reader = Reader {}, pictures = List<Picture>(), strip = (0, 0)
  tags = between(svg, "</defs>", "</svg>").split('<').list()
  for at, tag in tags {
    if not tag.starts_with("g transform=\"translate(") {
      if edit pictures.last() is some(picture) { reader.look(tag, edit picture) }
    } else if tags[at + 1].contains("url(#gate)") {
      (x, y) = translation(tag)
      pictures.push(Picture { place: (strip.1 + y, strip.0 + x), start: reader.clock })
    } else {
      strip = translation(tag)
    }
  }

  follow_holds(edit pictures)
  pictures
}
