import ./patter

fn sale_of(text: Str) -> Sale { sale.conduct(patter.parse(text)) }

fn svg_of(sale: Sale, seed: u64 = 1) -> Text {
  var bytes = List<u8>()
  write(sale, seed, piece => bytes.extend(piece))
  bytes.into_text() else panic("the score isn't UTF-8")
}

fn between(text: Str, before: Str, after: Str) -> Text {
  (_, rest) = text.cut_text(before)
  (rest else panic("there's no {before}")).cut_text(after).0
}

// A piece of furniture in a tune, as it's read back from the SVG.
data Drawn { start: Text, length: Text, shape: Text, y: Text }

fn drawn_notes(svg: Str) -> List<Drawn> {
  lines = svg.lines()
    .filter(line => line.contains("<g class=\"note\"") or line.contains("<g class=\"hole\""))
  lines.map(line => Drawn {
    start: between(line, "data-start=\"", "\""),
    length: between(line, "data-length=\"", "\""),
    shape: between(line, "href=\"#", "\""),
    y: between(between(line, "translate(", "scale"), " ", ")"),
  })
}

const words: List<Text> = ["bed", "clock -", "lamp", "lamp --------", ",", "\nbed", "going", "key"]

fn jumble(picks: [u8]) -> Text { picks.map(pick => words[Int(pick) % words.size]).join(" ") }

test "the score has every note and hole, in order and at its height" (
  before: List<u8>,
  after: List<u8>,
) {
  sale = sale_of("Lots: bed, clock, lamp\nbed {jumble(before)}. Sold clock. clock {jumble(after)}")
  var expected = List<Drawn>()
  for cue in sale.cues {
    (lot, suffix) = match cue.event {
      :note(note) => (note.lot, "-ink")
      :hole(note) => (note.lot, "-patch")
      else => continue
    }

    (start, length) = ("{cue.start}", "{cue.length}")
    expected.push(Drawn { start, length, shape: "{sale.lots[lot]}{suffix}", y: "{250 - 34 * lot}" })
  }

  expect drawn_notes(svg_of(sale)) == expected
}

test "strange furniture is under a dust sheet, with its name below" {
  svg = svg_of(sale_of("Lots: stuffed_pike"))
  expect drawn_notes(svg).map(drawn => drawn.shape) == ["under_a_sheet-ink"]
  expect svg.contains(">stuffed pike</text>")
}

expect timecode(0) == "0:00.0"
expect timecode(65 * 44_100 + 22_050) == "1:05.5"

test "a gavel's frame shows the room as that sale left it" {
  svg = svg_of(sale_of("Lots: bed, clock, lamp. Sold lamp to Mr. Pike. Sold bed"))
  rooms = svg.lines().filter(line => line.contains("<g class=\"gavel\""))
  shapes = ["#bed-patch", "#clock-patch", "#lamp-patch"]
  expect rooms.map(room => shapes.filter(shape => room.contains(shape)))
    == [["#lamp-patch"], ["#bed-patch", "#lamp-patch"]]
  expect svg.contains(">The lamp, to Mr. Pike.<")
}

test "a card's words can't become markup" {
  expect svg_of(sale_of("Lots: bed. \"<b> & co\"")).contains(">“&lt;b&gt; &amp; co”<")
}

test "the seed decides the scratches, and leaves the notes alone" (seed: u32) {
  sale = sale_of("Lots: bed, lamp. lamp bed. Sold. Going")
  (svg, other) = (svg_of(sale, seed), svg_of(sale, u64(seed) + 1))
  expect svg == svg_of(sale, seed)
  expect svg != other
  expect drawn_notes(svg) == drawn_notes(other)
}
