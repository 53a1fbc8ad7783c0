// Draws the frames that interrupt the tune: the gavel, title cards, his door and the end.
import markup
import ./furniture
import ./lettering
import ./sale { Cue, Sale }
import ./scale { Lot }
import ./silhouettes

pub const definitions: Html = embed "scenes.svg"

// Where words go: the box is centered across the frame, and at the height `middle`.
data TextBox {
  middle: F64,
  width: F64,
  height: F64,
  largest_size: F64,
  measure: fn(Str) -> F64 = lettering.width,
}

const line_spacing = 1.3
const shrinkage = 0.92  // Each size that's tried is this much of the one before.
const readable_size = 14.0

// Returns the words in lines, if they fit in the box at this size.
fn lines_at(words: Str, box: TextBox, size: F64, widest_whole: F64) -> List<Text>? {
  max_lines = box.height / (line_spacing * size)
  lines = try lettering.wrap(words, box.width / size, max_lines, widest_whole, box.measure)
  if lines.all(line => size * box.measure(line) <= box.width) { lines } else { none }
}

// Returns the words in lines that fit in the box, and their font size.
fn fit(words: Str, box: TextBox) -> (List<Text>, F64) {
  var size = box.largest_size, readable_sizes = List<F64>()
  while size > readable_size {
    readable_sizes.push(size)
    size *= shrinkage
  }

  // A word is long if two of it couldn't share a line at the readable size. Text with no long word
  // breaks well at spaces, so it keeps to the usual sizes and is never broken anywhere else.
  room = box.width / readable_size
  long = room / 2.0
  if words.words().any(word => box.measure(word) > long) { readable_sizes.push(readable_size) }

  // To be readable, it breaks no word, or else those that are wider than a line, or else all the
  // long ones.
  for widest_whole in [F64.infinity(), room, long] {
    for readable in readable_sizes {
      if lines_at(words, box, readable, widest_whole) is some(lines) { return (lines, readable) }
    }
  }

  // There's too much to be readable, so it only breaks a word that's wider than a line.
  loop {
    if lines_at(words, box, size, box.width / size) is some(lines) { return (lines, size) }
    size *= shrinkage
  }
}

// The margins around a box have room for a few broad letters. More than that need the safe guess.
fn fit_in_frame(words: Str, box: TextBox) -> (List<Text>, F64) {
  (lines, size) = fit(words, box)
  if lines.all(line => size * lettering.safe_width(line) < 400.0) { return (lines, size) }
  fit(words, TextBox { ..box, measure: lettering.safe_width })
}

fn draw_words(words: Str, box: TextBox) -> List<Html> {
  (lines, size) = fit_in_frame(words, box)
  top = box.middle - line_spacing * size * F64(lines.size - 1) / 2.0 + 0.3 * size
  var drawn = List<Html>()
  for index, line in lines {
    y = top + line_spacing * size * F64(index)
    drawn.push(
      "<text x=\"200\" y=\"{y.to_fixed(1)}\" font-size=\"{size.to_fixed(2)}\">{line}</text>"
    )
  }

  drawn
}

const card_box = TextBox { middle: 150.0, width: 310.0, height: 170.0, largest_size: 27.0 }
const floor_box = TextBox { middle: 279.0, width: 370.0, height: 38.0, largest_size: 16.0 }

pub fn card(words: Str) -> Html {
  "<use href=\"#card\"/><g font-style=\"italic\">{draw_words("“{words}”", card_box)}</g>"
}

pub fn end() -> Html { "<use href=\"#card\"/>{draw_words("The End", card_box)}" }

pub fn door() -> Html {
  "<use href=\"#door\"/>{draw_words("His own door key. It fits.", floor_box)}"
}

// All the lots as they stand after this cue, in rows along the wall beside the rostrum.
fn draw_stock(sale: Sale, cue: Cue) -> List<Html> {
  lots = sale.lots.size
  columns = max(5, (3 * lots).isqrt())

  // One row stays below the gavel and its block. More than one have to stand further off.
  (left, width) = if lots <= columns { (130, 260) } else { (144, 240) }
  spacing = width / columns
  List.filled_by(lots, lot => {
    (x, y) =
      (left + spacing * (lot % columns) + spacing / 2, 250 - spacing * 6 / 5 * (lot / columns))
    silhouettes.draw(lot, sale.lots, sale.sold[..cue.sold].has(lot), x, y, 100 * spacing / 58)
  })
}

// Rings spread from the gavel, and they reach further as the room empties.
fn draw_echo(sale: Sale, cue: Cue) -> List<Html> {
  var rings = List<Html>()
  for ring in 1..=(7 * cue.sold).ceil_div(sale.lots.size) {
    radius = 8 + 14 * ring + 3 * ring * ring
    rings.push(
      "<circle class=\"ring\" cx=\"116\" cy=\"166\" r=\"{radius}\" opacity=\"{F64(9 - ring) / 10.0}\"/>"
    )
  }

  rings
}

pub fn gavel(sale: Sale, cue: Cue, lot: Lot?, buyer: Str) -> Html {
  what = if lot is some(sold) {
    "The {furniture.spoken(sale.lots[sold])}"
  } else {
    "The house itself"
  }

  caption = if buyer.is_empty() { "{what}." } else { "{what}, to {buyer.trim_suffix(".")}." }
  """
    <use href="#room"/><g clip-path="url(#wall)">{draw_echo(sale, cue)}</g>{draw_stock(sale, cue)}
    <use href="#auctioneer"/><text class="sold" x="266" y="78">SOLD!</text>{draw_words(caption, floor_box)}
    """
}

test "a long card is set smaller, and loses no words" {
  (words, gap) =
    each(("Oh.", " "), ("Any advance? ".repeat(200).trim(), " "), ("W".repeat(500), ""))
  (lines, size) = fit(words, card_box)
  expect (size == 27.0) == (words == "Oh.")
  expect lines.join(gap) == words
}
