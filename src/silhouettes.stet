// What the furniture looks like. Each piece stands on the point (0, 0), in a box that's 56 wide and
// 66 high. The drawings are SVG path data.
import markup
import ./dust_sheets { Sheet }
import ./furniture { Furniture }
import ./patter { Lots }
import ./scale { Lot }

// The piece's whole shape, which is also the patch that it leaves on the wall.
table outline(piece: Furniture) -> Str {
  :wardrobe => "M-20 0v-5h-2v-48h-3v-5h9q8 0 11-5q5-6 10 0q3 5 11 5h9v5h-3v48h-2v5h-6l-1-5h-26l-1 5z"
  :bed      => "M-28 0v-41a3.5 3.5 0 1 1 5 0v13q7-7 15 0v4h31v-6a3.5 3.5 0 1 1 5 0v30h-5v-8h-46v8z"
  :clock    => "M-13 0v-12l4-3v-25l-4-3v-14q5 0 7-4l4-2l2-4l2 4l4 2q2 4 7 4v14l-4 3v25l4 3v12h-5l-2-3h-12l-2 3z"
  :chair    => "M-17 0l3-22q0-20-6-35l5-2q7 16 7 32q12-4 25 0v6l-1 1q3 8 1 20h-3q0-9-3-19h-20l-5 19zM-13-38h23q6 0 5 5v7h-3v-8h-25z"
  :lamp     => "M-12 0q1-5 10-6v-9q-5-4 0-9v-18h-6v8h-1.5v-8h-12.5l3-3q7-8 9-19h20q2 11 9 19l3 3h-20v18q5 5 0 9v9q9 1 10 6z"
  :table    => "M-27-38h54v4l-4 4h-19q5 9-1 16q12 1 16 14h-5q-4-8-14-8t-14 8h-5q4-13 16-14q-6-7-1-16h-19l-4-4z"
  :mirror   => "M-19 0v-3h2v-37h3q1-24 14-24t14 24h3v37h2v3h-9l4-5v-26q-3 17-14 17t-14-17v26l4 5z"
  :sofa     => "M-24 0v-6l-1-14q-6-7 1-10q1-10 12-9q12-9 24 0q11-1 12 9q7 3 1 10l-1 14v6h-4l-2-6h-36l-2 6z"
  :piano    => "M-26 0v-4h2v-18h-4v-7h4v-19h-2v-4h52v4h-2v19h4v7h-4v18h2v4h-9v-5h-34v5z"
  :vase     => "M-10 0l4-6q-19-22-6-34q7-5 6-11l-6-7h24l-6 7q-1 6 6 11q13 12-6 34l4 6z"
  :trunk    => "M-26 0v-23q0-13 13-13h26q13 0 13 13v23h-7v-2h-38v2z"
  :cradle   => "M-27-9q7 4 13 5v-6q-11-4-11-20q0-21 25-21l-3 21h28q0 16-11 20v6q6-1 13-5q-7 10-27 10t-27-10z"
}

// Lines where the light catches it.
table highlights(piece: Furniture) -> Str {
  :wardrobe => "M-18-50h16v32h-16zM2-50h16v32h-16zM-18-15h36v6h-36zM-5-35v4M5-35v4M-2-12h4"
  :bed      => "M-22-23h14M-7-23q-2 6 0 11M-22-12h44"
  :clock    => "M-8-51a8 8 0 1 0 16 0a8 8 0 1 0-16 0M0-57v6l4 2M0-38v14m-3 3a3 3 0 1 0 6 0a3 3 0 1 0-6 0M-9-11h18"
  :chair    => "M-9-23h24"
  :lamp     => "M-5-61l-5 15M0-61v15M5-61l5 15"
  :table    => "M-23-34h46"
  :mirror   => "M0-60q10 0 10 21t-10 21t-10-21t10-21M-4-41l7-9M-3-34l7-9"
  :sofa     => "M-19-26v8h38v-8M-20-11h40M0-18v7M-9-29h1M0-32h1M9-29h1"
  :piano    => "M-18-44h36v11h-36zM-23-27v3m4-3v3m4-3v3m4-3v3m4-3v3m4-3v3m4-3v3m4-3v3m4-3v3m4-3v3m4-3v3m4-3v3M-18-18h36v9h-36z"
  :vase     => "M-14-33l4.7 5l4.7-5l4.6 5l4.6-5l4.7 5l4.7-5M-5-49h10"
  :trunk    => "M-25-22h22m6 0h22M-3-25h6v8h-6zM-15-35v32M15-35v32"
  :cradle   => "M-3-30l-15-12M-3-30h-20M-14-25v10m7-10v11m7-11v11m7-11v11m7-11v10"
}

// What's drawn for a lot. The score refers to it by its `id`.
data Silhouette { id: Literal, outline: Str, highlights: Str }

fn uncovered(piece: Furniture) -> Silhouette {
  Silhouette { id: piece.name, outline: outline(piece), highlights: highlights(piece) }
}

fn covered(sheet: Sheet) -> Silhouette {
  Silhouette {
    id: sheet.name,
    outline: dust_sheets.outline(sheet),
    highlights: dust_sheets.highlights(sheet),
  }
}

// Anything that he doesn't know by sight stands under a dust sheet.
fn silhouette_of(lot: Lot, lots: Lots) -> Silhouette {
  piece = furniture.named(lots[lot]) else return covered(dust_sheets.for_lot(lot))
  uncovered(piece)
}

// Every score defines these, whether it uses them or not.
fn standard_set() -> List<Silhouette> { Furniture.all.map(uncovered) + [covered(:under_a_sheet)] }

// Defines each silhouette once for the whole score, as `#lamp-ink` and `#lamp-patch`.
pub fn definitions(lots: Lots) -> List<Html> {
  used = List.filled_by(lots.size, lot => silhouette_of(lot, lots))
  var defined = standard_set()
  for sheet in Sheet.all.map(covered) {
    if used.has(sheet) { defined.push_unique(sheet) }
  }

  defined.map(definition)
}

fn definition(shape: Silhouette) -> Html {
  """
    <g id="{shape.id}-ink"><path class="ink" d="{shape.outline}"/><path class="glint" d="{shape.highlights}"/></g>
    <g id="{shape.id}-patch"><path class="halo" d="{shape.outline}"/><path class="pale" d="{shape.outline}"/></g>

    """
}

// Draws a lot with its feet at (x, y), or the pale patch where it stood. `percent` is its size.
pub fn draw(lot: Lot, lots: Lots, is_sold: Bool, x: Int, y: Int, percent: Int) -> Html {
  id = silhouette_of(lot, lots).id
  look: Literal = if is_sold { "patch" } else { "ink" }
  "<use href=\"#{id}-{look}\" transform=\"translate({x} {y}) scale({F64(percent) / 100.0})\"/>"
}
