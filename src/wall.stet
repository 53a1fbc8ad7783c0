// Draws the saleroom's wall behind a tune: a rail for each lot, and the words along the top.
import markup
import ./patter { Lots }
import ./sale { Heading }
import ./scale { Lot }

pub fn rail_height(lot: Lot, lots: Lots) -> Int {
  if lots.size == 1 { 250 } else { 250 - min(34 * lot, 136 * lot / (lots.size - 1)) }
}

// Heights are measured down from the top of the frame. The floor is at 250, and the tallest piece
// needs 68 above its rail to stay clear of the heading at 35.
pub proof fn every_lot_stands_in_the_frame(lot: Lot, lots: Lots) {
  require lot < lots.size
  claim 35 + 68 < rail_height(lot, lots) <= 250
}

pub proof fn later_lots_stand_higher(earlier: Lot, later: Lot, lots: Lots) {
  require earlier < later < lots.size
  claim rail_height(later, lots) < rail_height(earlier, lots)
}

// A long list gets a rail only for each octave.
fn rails(lots: Lots) -> List<Html> {
  var lines = List<Html>()
  for lot in 1..lots.size {
    if lots.size > 14 and lot % 7 != 0 { continue }
    lines.push("<path class=\"rail\" d=\"M0 {rail_height(lot, lots)}h400\"/>")
  }

  lines
}

// The room and its rails, with these drawings in front.
pub fn draw(lots: Lots, drawings: List<Html>) -> Html {
  "<use href=\"#room\"/>{rails(lots)}\n{drawings}"
}

pub fn draw_heading(heading: Heading) -> Html {
  match heading {
    :lots => "<text class=\"heading\" x=\"22\" y=\"35\">The lots</text>"
    :row => draw_tempo(0)
    :going(goings) => "<text class=\"heading\" x=\"22\" y=\"35\">Going…</text>{draw_tempo(goings)}"
  }
}

fn draw_tempo(goings: sale.Goings) -> Html {
  "<text class=\"tempo\" x=\"378\" y=\"32\">{sale.beats_per_minute(goings)} to the minute</text>"
}

// The mark is between the heading and the tempo, above the tallest piece and the lintels. It
// carries its own style, since film.svg goes into every score, and only a pedaled one needs this.
pub fn draw_pedal() -> Html {
  """
    <text class="pedal" x="200" y="32" style="font-size: 20px; font-style: italic; font-weight: bold; fill: #1c1510">Ped.</text>
    """
}
