// Draws a score for a test, and checks what has to be true of any score that reader.tests reads.
import ./reader { Mark, Picture, Span, Stamp, between }
import ./sale { Sale }
import ./score
import ./scripts { sale_of }

pub fn svg_of(sale: Sale, seed: u64 = 1) -> Text {
  var bytes = List<u8>()
  score.write(sale, seed, piece => bytes.extend(piece))
  bytes.into_text() else panic("the score isn't UTF-8")
}

pub fn pictures_of(text: Str) -> List<Picture> { reader.read(svg_of(sale_of(text))) }

// The pictures that interrupt the tune.
pub fn scenes_in(text: Str) -> List<Picture> {
  pictures_of(text).filter(picture => picture.scene != "")
}

fn marks_in(stroke: sale.Stroke, is_left: Bool, lots: [Text]) -> List<Mark> {
  breath = Mark { name: ",", is_left, start: stroke.start, length: stroke.length }
  :play(chord) = stroke.step else return [breath]
  chord.lots.sorted().map(lot => {
    Mark { ..breath, name: lots[lot], is_pale: stroke.holes.has(lot), beats: chord.beats }
  })
}

// The notes, holes and breaths that the WAV is made from. On each beat, the left hand's are first.
fn marks_heard(sale: Sale) -> List<Mark> {
  var marks = List<Mark>()
  for cue in sale.cues {
    if cue.event is :heading(_, left) {
      for stroke in left { marks += marks_in(stroke, true, sale.lots) }
    }

    if cue.stroke() is some(stroke) { marks += marks_in(stroke, false, sale.lots) }
  }

  marks.sorted_by(mark => mark.start)
}

// The tenths of a second in a time such as 12:05.5.
fn tenths_in(edge: Str) -> Int? {
  (minutes, some(seconds)) = edge.cut(':') else return none
  if seconds.size != 4 or seconds[0] > '5' or seconds[2] != '.' { return none }
  600 * (try minutes.to_int()) + (try seconds.replace(".", "").to_int())
}

pub fn is_rising<T: Ordered>(values: [T]) -> Bool {
  List.filled_by(values.size, i => i == 0 or values[i - 1] < values[i]).all(rises => rises)
}

// Checks that someone who reads the score would expect just what's heard, at the times it's heard.
pub fn check_reading(text: Str) {
  sale = sale_of(text)
  svg = svg_of(sale)
  pictures = reader.read(svg)
  expect pictures.flat_map(picture => picture.marks) == marks_heard(sale)
  expect pictures.last()?.scene == "end"

  // Each note and hole is marked with the time that the reader arrives at.
  expect pictures.flat_map(picture => picture.stamps)
    == marks_heard(sale)
      .filter(mark => mark.name != ",")
      .map(mark => Stamp { start: mark.start, length: mark.length })

  // The frames run from left to right and then down, and so do the marks in them.
  [page_right, page_bottom] = between(svg, "viewBox=\"0 0 ", "\"")
      .words()
      .filter_map(size => size.to_int())
    else panic("the page has no size")
  expect is_rising(pictures.map(picture => picture.place))
  for at, picture in pictures {
    if pictures.get(at + 1) is some(next) {
      expect next.place.0 > picture.place.0 + 300 or next.place.1 > picture.place.1 + 400
    }

    expect picture.place.0 + 300 < page_bottom and picture.place.1 + 400 < page_right
    expect is_rising([0] + picture.columns + [400])
    expect tenths_in(picture.edge) == picture.start / 4410

    // A row's frames are marked if it's played with the pedal down. The lintels start at 40.
    playing = sale.cues[sale.cues.partition_point(cue => cue.start <= picture.start) - 1]
    expect picture.pedals.size == if picture.scene == "" and playing.pedal != :up { 1 } else { 0 }
    for mark in picture.pedals {
      others = picture.headings + picture.pieces.map(piece => piece.area())
      expect 0.0 < mark.top and mark.bottom < 40.0 and not others.any(area => area.touches(mark))
    }

    // In bays, each piece and dash has a place to itself, and the pieces are clear of the lintel.
    if not picture.bays.is_empty() {
      for i in 1..picture.columns.size { expect picture.columns[i] - picture.columns[i - 1] >= 46 }
      expect picture.pieces.all(piece => 56.0 * piece.scale < 46.0 and piece.area().top > 60.0)
      continue
    }

    // Every beat of a frame has the same room, to within rounding, and it's enough for a piece.
    gaps = List.filled_by(
      max(picture.marks.size - 1, 0),
      i => (picture.columns[i + 1] - picture.columns[i]) / picture.marks[i].beats,
    )
    expect gaps.all(gap => gap >= 45 and (gap - gaps[0]).abs() <= 2)
  }

  // Each lot keeps the height that it's listed at, above the lot before it.
  pieces = pictures.filter(picture => picture.scene == "").flat_map(picture => picture.pieces)
  heights = pieces[..sale.lots.size].map(piece => piece.y)
  expect is_rising(heights.reversed())
  rails = List
    .filled_by(heights.size, lot => lot)
    .filter(lot => lot > 0 and (heights.size <= 14 or lot % 7 == 0))
    .map(lot => heights[lot])
  expect pictures.all(picture => picture.scene != "" or picture.rails == rails)
  expect pieces.map(piece => piece.y)
    == marks_heard(sale).filter_map(mark => heights[try sale.lots.find(mark.name)])
}

// Whether these lines are each below the one before, and all between two heights.
fn is_stacked(lines: [Span], top: F64, bottom: F64) -> Bool {
  is_rising([top] + lines.flat_map(line => [line.top, line.bottom].list()) + [bottom])
}

fn sides(lines: [Span]) -> List<F64?> {
  [lines.map(line => line.left).min(), lines.map(line => line.right).max()]
}

// Checks that no words run into each other or leave their frame. They have to be inside a card's
// ornaments, or else on the floor.
pub fn check_lettering(text: Str) {
  for picture in pictures_of(text) {
    expect picture.spans.all(span => 0.0 < span.left and span.right < 400.0)
    expect picture.names.flat_map(sides).filter_map(side => side).is_sorted()
    match picture.scene {
      "" => expect picture.names.all(lines => is_stacked(lines, 258.0, 300.0))
      "card" | "end" => expect is_stacked(picture.spans, 51.0, 249.0)
      else => expect is_stacked(picture.spans, 258.0, 300.0)
    }
  }
}
