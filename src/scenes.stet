// Draws the frames that interrupt the tune: the gavel, title cards, his door and the end.
import markup
import ./furniture
import ./sale { Cue, Sale }
import ./scale { Lot }
import ./silhouettes
import ./typesetting { Block, TextBox, line_spacing }

pub const definitions: Html = embed "scenes.svg"

fn draw_words(words: Str, box: TextBox) -> List<Html> {
  Block { lines, size, .. } = typesetting.set_in_box(words, box)
  top = box.middle - line_spacing * size * F64(lines.size - 1) / 2.0 + 0.3 * size
  var drawn = List<Html>()
  for index, line in lines {
    y = top + line_spacing * size * F64(index)
    drawn.push(
      "<text x=\"200\" y=\"{y.to_fixed(1)}\" font-size=\"{size.to_fixed(2)}\">{line}</text>"
    )
  }

  drawn
}

const card_box = TextBox { middle: 150.0, width: 310.0, height: 170.0, largest_size: 27.0 }
const floor_box = TextBox { middle: 279.0, width: 370.0, height: 38.0, largest_size: 16.0 }

pub fn card(words: Str) -> Html {
  "<use href=\"#card\"/><g font-style=\"italic\">{draw_words("“{words}”", card_box)}</g>"
}

pub fn end() -> Html { "<use href=\"#card\"/>{draw_words("The End", card_box)}" }

pub fn door() -> Html {
  "<use href=\"#door\"/>{draw_words("His own door key. It fits.", floor_box)}"
}

// All the lots as they stand after this cue, in rows along the wall beside the rostrum.
fn draw_stock(sale: Sale, cue: Cue) -> List<Html> {
  lots = sale.lots.size
  columns = max(5, (3 * lots).isqrt())

  // One row stays below the gavel and its block. More than one have to stand further off.
  (left, width) = if lots <= columns { (130, 260) } else { (144, 240) }
  spacing = width / columns
  List.filled_by(lots, lot => {
    (x, y) =
      (left + spacing * (lot % columns) + spacing / 2, 250 - spacing * 6 / 5 * (lot / columns))
    silhouettes.draw(lot, sale.lots, sale.sold[..cue.sold].has(lot), x, y, 100 * spacing / 58)
  })
}

// Rings spread from the gavel, and they reach further as the room empties.
fn draw_echo(sale: Sale, cue: Cue) -> List<Html> {
  var rings = List<Html>()
  for ring in 1..=(7 * cue.sold).ceil_div(sale.lots.size) {
    radius = 8 + 14 * ring + 3 * ring * ring
    rings.push(
      "<circle class=\"ring\" cx=\"116\" cy=\"166\" r=\"{radius}\" opacity=\"{F64(9 - ring) / 10.0}\"/>"
    )
  }

  rings
}

pub fn gavel(sale: Sale, cue: Cue, lot: Lot?, buyer: Str) -> Html {
  what = if lot is some(sold) {
    "The {furniture.spoken(sale.lots[sold])}"
  } else {
    "The house itself"
  }

  caption = if buyer.is_empty() { "{what}." } else { "{what}, to {buyer.trim_suffix(".")}." }
  """
    <use href="#room"/><g clip-path="url(#wall)">{draw_echo(sale, cue)}</g>{draw_stock(sale, cue)}
    <use href="#auctioneer"/><text class="sold" x="266" y="78">SOLD!</text>{draw_words(caption, floor_box)}
    """
}
