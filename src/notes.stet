// Draws one note, hole or breath. A lot stands on its own rail, and its name is on the floor below.
import markup
import ./film { place_width }
import ./furniture
import ./patter { Beats, Lots }
import ./sale { Stroke }
import ./scale { Lot }
import ./silhouettes
import ./typesetting { Block }
import ./wall { rail_height }

// The part of the wall that a note or a breath has to itself. It starts at `x`.
pub data Slot { x: Int, width: Int }

pub fn Slot.middle(self) -> Int { @x + @width / 2 }

// The dashes that hold a note or a hole whose rail is at `y`.
pub fn draw_dashes(count: Int, is_sold: Bool, y: Int, slot: Slot) -> Html {
  spacing = F64(slot.width) / F64(count)
  (dash, gap) = ((0.55 * spacing).to_fixed(4), (0.45 * spacing).to_fixed(4))
  color = if is_sold { "#f3e9cf" } else { "#1c1510" }
  """
    <path d="M{slot.x} {y - 20}h{slot.width}" stroke="{color}" stroke-width="6" stroke-dasharray="{dash} {gap}" stroke-dashoffset="{(-0.2 * spacing).to_fixed(4)}"/>
    """
}

pub fn draw_breath(slot: Slot) -> Html {
  "<text class=\"comma\" x=\"{slot.middle()}\" y=\"226\">,</text>"
}

// Draws one of a stroke's lots, with its name and a dash for each of the slot's other beats.
pub fn draw_note(stroke: Stroke, lot: Lot, beats: Beats, lots: Lots, slot: Slot) -> Html {
  // A note or a hole is drawn once, as its own lot on its own rail. Only a hole is a pale patch.
  claim silhouettes.draw.calls.size == 1
  claim before silhouettes.draw(drawn, list, is_pale, _, y, _) {
    drawn == lot
      and list == lots
      and y == rail_height(lot, lots)
      and is_pale == stroke.holes.has(lot)
  }

  is_sold = stroke.holes.has(lot)

  // A very long note has a frame to itself, and its dashes are closer together than beats are.
  beat = max(slot.width / beats, place_width)
  (x, y) = (slot.x + beat / 2, rail_height(lot, lots))
  piece = silhouettes.draw(lot, lots, is_sold, x, y, 100 * beat / 59)

  var dashes = List<Html>()
  if beats > 1 {
    after = Slot { x: slot.x + beat, width: slot.width - beat }
    dashes.push(draw_dashes(beats - 1, is_sold, y, after))
  }

  drawing: Html = "{piece}{dashes}{draw_name(lots[lot], is_sold, x, slot)}"
  film.timed(if is_sold { "hole" } else { "note" }, stroke.start, stroke.length, drawing)
}

// A name is centered on `x`, under its piece, unless it would then reach out of its slot.
fn draw_name(name: Str, is_sold: Bool, x: Int, slot: Slot) -> List<Html> {
  Block { lines, size, width } = typesetting.set_name(furniture.spoken(name), F64(slot.width))
  middle = max(F64(x), F64(slot.x) + width / 2.0)
  style = if is_sold { "struck" } else { "spoken" }

  // The floor runs from 258 to 300, which is room for two lines of the largest size.
  pitch = (1.2 * size).ceil()
  top = 283.0 - pitch * F64(lines.size - 1) / 2.0
  List.filled_by(lines.size, index => {
    y = top + pitch * F64(index)
    "<text class=\"{style}\" x=\"{middle.to_fixed(1)}\" y=\"{y}\" font-size=\"{size}\">{lines[index]}</text>"
  })
}
