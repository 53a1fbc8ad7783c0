import ./proofreader { is_rising, scenes_in, svg_of }
import ./reader { Area }
import ./scripts { crates, sale_of }

test "a gavel's frame shows the room as that sale left it" {
  svg = svg_of(sale_of("Lots: bed, clock, lamp. Sold lamp to Mr. Pike. Sold bed"))
  rooms = svg.lines().filter(line => line.contains("<g class=\"gavel\""))
  shapes = ["#bed-patch", "#clock-patch", "#lamp-patch"]
  expect rooms.map(room => shapes.filter(shape => room.contains(shape)))
    == [["#lamp-patch"], ["#bed-patch", "#lamp-patch"]]
  expect svg.contains(">The lamp, to Mr. Pike.<")
}

test "every gavel shows just the lots that are gone, in a room that rings further" {
  names = crates(each(1, 7, 12, 52))

  // They're sold out of order. Five has no factor in common with any of those sizes.
  order = List.filled_by(names.size, turn => (3 + 5 * turn) % names.size)
  sales = order.map(lot => "Sold {names[lot]}.").join(" ")
  gavels = scenes_in("Lots: {names.join(" ")}. {sales}").filter(picture => picture.scene == "gavel")
  expect gavels.size == names.size
  for turn, gavel in gavels {
    expect gavel.words == ["SOLD!", "The {names[order[turn]]}."]
    expect gavel.pieces.map(piece => piece.is_pale)
      == List.filled_by(names.size, lot => order[..turn + 1].has(lot))
    expect is_rising(gavel.pieces.map(piece => (-piece.y, piece.x)))
    expect gavel.pieces.all(piece => 0 < piece.x < 400 and 0 < piece.y <= 250)
  }

  rings = gavels.map(gavel => gavel.rings)
  expect rings.is_sorted() and Set.of(rings).size == min(names.size, 7)
}

// These are measured from scenes.svg.
const gavel_area = Area { left: 83.0, right: 138.0, top: 109.0, bottom: 154.0 }
const block_area = Area { left: 103.0, right: 134.0, top: 170.0, bottom: 184.0 }
const rostrum_area = Area { left: 8.0, right: 124.0, top: 176.0, bottom: 250.0 }
const sold_area = Area { left: 160.0, right: 372.0, top: 40.0, bottom: 79.0 }

test "the furniture is clear of the gavel and its block, however many lots there are" {
  names = crates(each(1..53))
  pieces = scenes_in("Lots: {names.join(" ")}. Sold crate0")[0].pieces
  expect pieces.size == names.size
  for area in pieces.map(piece => piece.area()) {
    expect [gavel_area, block_area, rostrum_area, sold_area].filter(other => area.touches(other))
      == []
    expect area.right < 400.0
  }
}

test "a gavel's caption ends with one stop" {
  expect scenes_in("Lots: bed. Sold bed to a man from Baker St.")[0].words[1]
    == "The bed, to a man from Baker St."
  expect scenes_in("Lots: bed. Sold bed to Ann, \"Oh.\"")[0].words[1] == "The bed, to Ann."
}

test "a caption has the buyer's name and no stray punctuation, however the sale ends" {
  buyer = each("Ann", "Mr. Pike", "Pike, Pike and Son", "Ann (again)", "the Rev")
  ending = each("", ".", "!", "...", ",", " , ", ", ,", ",\nKey", ", # Hm", ", \"Oh.\"", ".,\nKey")
  expect scenes_in("Lots: bed. Sold bed to {buyer}{ending}")[0].words
    == ["SOLD!", "The bed, to {buyer}."]
}

test "a card's words can't become markup" {
  expect svg_of(sale_of("Lots: bed. \"<b> & co\"")).contains(">“&lt;b&gt; &amp; co”<")
}

test "the quotes inside a card are shown as they're written" {
  svg = svg_of(sale_of("Lots: bed. “A “bed”.” “A \"bed\".”"))
  expect svg.contains(">“A “bed”.”<") and svg.contains(">“A &quot;bed&quot;.”<")
}

test "a long card is set smaller, and loses no words" {
  (words, gap) =
    each(("Oh.", " "), ("Any advance? ".repeat(200).trim(), " "), ("W".repeat(500), ""))
  Block { lines, size, .. } = typesetting.set_in_box(words, card_box)
  expect (size == 27.0) == (words == "Oh.")
  expect lines.join(gap) == words
}
