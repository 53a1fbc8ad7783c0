// Draws a frame of a row that has chords or a left hand, from the bays that bays.stet lays out.
import markup
import ./bays { Bay }
import ./film { place_width }
import ./notes { Slot, draw_breath, draw_dashes, draw_note }
import ./patter { Lots }
import ./sale { Heading, Samples, Stroke }
import ./wall { rail_height }

// Draws what a stroke has in the bay that starts at sample `now`: its lots from low to high if it's
// struck then, or else their dashes.
fn draw_stroke(stroke: Stroke, now: Samples, lots: Lots, x: Int) -> List<Html> {
  // Each of its lots is drawn on the beat that it's struck, and on no other.
  spec chord = stroke.step.lots().sorted()
  claim draw_note.calls.size == if now == stroke.start { chord.size } else { 0 }
  claim before draw_note(drawn, lot, _, list, _) {
    drawn == stroke and chord.get(draw_note.calls.size) == lot and list == lots
  }

  if stroke.step is :breathe { return [draw_breath(Slot { x, width: place_width })] }
  var drawings = List<Html>()
  for place, lot in stroke.step.lots().sorted() {
    invariant draw_note.calls.size == if now == stroke.start { place } else { 0 }

    slot = Slot { x: x + place * place_width, width: place_width }
    drawings.push(
      if now == stroke.start {
        draw_note(stroke, lot, 1, lots, slot)
      } else {
        draw_dashes(1, stroke.holes.has(lot), rail_height(lot, lots), slot)
      }
    )
  }

  drawings
}

fn name_hand(words: Str, slot: Slot) -> Html {
  """
    <text class="label" x="{slot.middle()}" y="61" style="font-size: 10px; fill: #1c1510">{words}</text>
    """
}

// The left hand stands in a shadow, and its names are in italics.
fn draw_left_hand(stroke: Stroke, now: Samples, lots: Lots, slot: Slot) -> Html {
  """
    <rect class="left-hand" x="{slot.x}" y="52" width="{slot.width}" height="198" fill="#3a2d1f" opacity=".3"/>
    <g font-style="italic">{draw_stroke(stroke, now, lots, slot.x)}</g>
    """
}

// A bay is an alcove that's open to the floor, with a lintel across all that sounds together.
fn draw_bay(bay: Bay, lots: Lots, slot: Slot) -> Html {
  // Each hand is drawn once, as it is on this beat, and only the left hand is in the shadow.
  claim draw_left_hand.calls.size == if bay.left_hand is none { 0 } else { 1 }
  claim draw_stroke.calls.size == 1 + draw_left_hand.calls.size
  claim before draw_left_hand(stroke, _, _, _) { bay.left_hand == stroke }
  claim before draw_stroke(stroke, now, list, _) {
    now == bay.start
      and list == lots
      and if draw_stroke.calls.size == 0 and bay.left_hand is some(left_hand) {
        stroke == left_hand
      } else {
        stroke == bay.tune
      }
  }

  tune_places = bays.places_for(bay.tune)
  shadow = Slot { x: slot.x, width: slot.width - tune_places * place_width }
  tune = Slot { x: shadow.x + shadow.width, width: slot.width - shadow.width }

  var parts = List<Html>()
  if bay.places() > 1 {
    parts.push("""
      <text class="label" x="{slot.middle()}" y="49" style="font-size: 10px">together</text>
      """)
  }

  if bay.left_hand is some(stroke) {
    parts.push(draw_left_hand(stroke, bay.start, lots, shadow))
    parts.push(name_hand("left hand", shadow))
    parts.push(name_hand("tune", tune))
  }

  """
    <path class="bay" d="M{slot.x} 250V46h{slot.width}V250" fill="none" stroke="#54432f" stroke-width="2"/>
    <rect x="{slot.x - 1}" y="40" width="{slot.width + 2}" height="12" fill="#54432f"/>{parts}
    {draw_stroke(bay.tune, bay.start, lots, tune.x)}
    """
}

pub fn draw(heading: Heading?, shown: [Bay], lots: Lots) -> Html {
  // The bays stand in the middle, and as far apart as the frame's sides allow.
  filled = shown.sum(bay => bay.places()) * place_width
  gap = min(18, (386 - filled) / max(shown.size - 1, 1))

  var drawings = List<Html>(), x = (400 - filled - gap * (shown.size - 1)) / 2
  if heading is some(words) { drawings.push(wall.draw_heading(words)) }
  for bay in shown {
    width = bay.places() * place_width
    drawings.push(draw_bay(bay, lots, Slot { x, width }))
    x += width + gap
  }

  wall.draw(lots, drawings)
}
