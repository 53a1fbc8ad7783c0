// Draws a stretch of tune on the saleroom's wall. Time runs to the right, each lot stands on a rail
// at its own height, and his words run along the floor.
import markup
import ./bays { Bay }
import ./frames
import ./furniture
import ./patter { Beats, Lots }
import ./sale { Cue, Heading, Samples, Stroke }
import ./scale { Lot }
import ./silhouettes
import ./typesetting { Block }

const tune_width = 368

fn rail_height(lot: Lot, lots: Lots) -> Int {
  if lots.size == 1 { 250 } else { 250 - min(34 * lot, 136 * lot / (lots.size - 1)) }
}

// Heights are measured down from the top of the frame. The floor is at 250, and the tallest piece
// needs 68 above its rail to stay clear of the heading at 35.
pub proof fn every_lot_stands_in_the_frame(lot: Lot, lots: Lots) {
  require lot < lots.size
  claim 35 + 68 < rail_height(lot, lots) <= 250
}

pub proof fn later_lots_stand_higher(earlier: Lot, later: Lot, lots: Lots) {
  require earlier < later < lots.size
  claim rail_height(later, lots) < rail_height(earlier, lots)
}

// A long list gets a rail only for each octave.
fn rails(lots: Lots) -> List<Html> {
  var lines = List<Html>()
  for lot in 1..lots.size {
    if lots.size > 14 and lot % 7 != 0 { continue }
    lines.push("<path class=\"rail\" d=\"M0 {rail_height(lot, lots)}h400\"/>")
  }

  lines
}

fn draw_heading(heading: Heading) -> Html {
  match heading {
    :lots => "<text class=\"heading\" x=\"22\" y=\"35\">The lots</text>"
    :row => draw_tempo(0)
    :going(goings) => "<text class=\"heading\" x=\"22\" y=\"35\">Going…</text>{draw_tempo(goings)}"
  }
}

fn draw_tempo(goings: sale.Goings) -> Html {
  "<text class=\"tempo\" x=\"378\" y=\"32\">{sale.beats_per_minute(goings)} to the minute</text>"
}

// The mark is between the heading and the tempo, above the tallest piece and the lintels. Its style
// isn't in film.svg, which would change the scores that have no pedal.
pub fn draw_pedal() -> Html {
  """
    <text class="pedal" x="200" y="32" style="font-size: 20px; font-style: italic; font-weight: bold; fill: #1c1510">Ped.</text>
    """
}

// The part of the wall that a note or a breath has to itself.
data Slot { left: Int, width: Int }

// The dashes that hold a note or a hole whose rail is at `y`.
fn draw_dashes(count: Int, is_sold: Bool, y: Int, slot: Slot) -> Html {
  spacing = F64(slot.width) / F64(count)
  (dash, gap) = ((0.55 * spacing).to_fixed(4), (0.45 * spacing).to_fixed(4))
  color = if is_sold { "#f3e9cf" } else { "#1c1510" }
  """
    <path d="M{slot.left} {y - 20}h{slot.width}" stroke="{color}" stroke-width="6" stroke-dasharray="{dash} {gap}" stroke-dashoffset="{(-0.2 * spacing).to_fixed(4)}"/>
    """
}

fn draw_breath(slot: Slot) -> Html {
  "<text class=\"comma\" x=\"{slot.left + slot.width / 2}\" y=\"226\">,</text>"
}

// Draws one of a stroke's lots, with its name and a dash for each of the slot's other beats.
fn draw_note(stroke: Stroke, lot: Lot, beats: Beats, lots: Lots, slot: Slot) -> Html {
  // A note or a hole is drawn once, as its own lot on its own rail. Only a hole is a pale patch.
  claim silhouettes.draw.calls.size == 1
  claim before silhouettes.draw(drawn, list, is_pale, _, y, _) {
    drawn == lot
      and list == lots
      and y == rail_height(lot, lots)
      and is_pale == stroke.holes.has(lot)
  }

  is_sold = stroke.holes.has(lot)

  // A very long note has a frame to itself, and its dashes are closer together than beats are.
  beat = max(slot.width / beats, tune_width / frames.max_beats)
  (x, y) = (slot.left + beat / 2, rail_height(lot, lots))
  piece = silhouettes.draw(lot, lots, is_sold, x, y, 100 * beat / 59)

  var dashes = List<Html>()
  if beats > 1 {
    after = Slot { left: slot.left + beat, width: slot.width - beat }
    dashes.push(draw_dashes(beats - 1, is_sold, y, after))
  }

  drawing: Html = "{piece}{dashes}{draw_name(lots[lot], is_sold, x, slot)}"
  timed(if is_sold { "hole" } else { "note" }, stroke.start, stroke.length, drawing)
}

// A name is centered on `x`, under its piece, unless it would then reach out of its slot.
fn draw_name(name: Str, is_sold: Bool, x: Int, slot: Slot) -> List<Html> {
  Block { lines, size, width } = typesetting.set_name(furniture.spoken(name), F64(slot.width))
  middle = max(F64(x), F64(slot.left) + width / 2.0)
  style = if is_sold { "struck" } else { "spoken" }

  // The floor runs from 258 to 300, which is room for two lines of the largest size.
  pitch = (1.2 * size).ceil()
  top = 283.0 - pitch * F64(lines.size - 1) / 2.0
  List.filled_by(lines.size, index => {
    y = top + pitch * F64(index)
    "<text class=\"{style}\" x=\"{middle.to_fixed(1)}\" y=\"{y}\" font-size=\"{size}\">{lines[index]}</text>"
  })
}

fn draw_cue(cue: Cue, lots: Lots, slot: Slot) -> Html {
  // Each lot of a step is drawn, and nothing else is.
  claim draw_note.calls.size == if cue.event is :step(step, _) { step.lots().size } else { 0 }
  claim silhouettes.draw.calls.size == draw_note.calls.size
  claim before draw_note(stroke, lot, beats, list, _) {
    cue.stroke() == stroke
      and stroke.step.lots().has(lot)
      and beats == stroke.step.beats()
      and list == lots
  }

  if cue.event is :heading(heading, _) { return draw_heading(heading) }
  stroke = cue.stroke() else panic("that has a frame to itself")
  match stroke.step.lots() {
    [] => draw_breath(slot)
    [lot] => draw_note(stroke, lot, stroke.step.beats(), lots, slot)
    else => panic("a chord needs a bay")
  }
}

// Marks a drawing with the samples of the WAV that it stands for.
pub fn timed(kind: Str, start: Samples, length: Samples, drawing: Html) -> Html {
  "<g class=\"{kind}\" data-start=\"{start}\" data-length=\"{length}\">{drawing}</g>\n"
}

pub fn draw(cues: [Cue], lots: Lots) -> Html {
  // A short phrase keeps the usual spacing, and stands in the middle.
  beats = cues.filter_map(frames.beats).sum()
  spaces = max(beats, 6)
  margin = (400 - tune_width * beats / spaces) / 2

  var drawings = List<Html>(), done = 0
  for cue in cues {
    left = tune_width * done / spaces
    done += frames.beats(cue) else 0
    drawings.push(draw_cue(cue, lots, Slot {
      left: margin + left,
      width: tune_width * done / spaces - left,
    }))
  }

  "<use href=\"#room\"/>{rails(lots)}\n{drawings}"
}

const place_width = tune_width / bays.max_places

// Draws what a stroke has in the bay that starts at sample `now`: its lots from low to high if it's
// struck then, or else their dashes.
fn draw_stroke(stroke: Stroke, now: Samples, lots: Lots, left: Int) -> List<Html> {
  // Each of its lots is drawn on the beat that it's struck, and on no other.
  spec chord = stroke.step.lots().sorted()
  claim draw_note.calls.size == if now == stroke.start { chord.size } else { 0 }
  claim before draw_note(drawn, lot, _, list, _) {
    drawn == stroke and chord.get(draw_note.calls.size) == lot and list == lots
  }

  if stroke.step is :breathe { return [draw_breath(Slot { left, width: place_width })] }
  var drawings = List<Html>()
  for place, lot in stroke.step.lots().sorted() {
    invariant draw_note.calls.size == if now == stroke.start { place } else { 0 }

    slot = Slot { left: left + place * place_width, width: place_width }
    drawings.push(
      if now == stroke.start {
        draw_note(stroke, lot, 1, lots, slot)
      } else {
        draw_dashes(1, stroke.holes.has(lot), rail_height(lot, lots), slot)
      }
    )
  }

  drawings
}

fn name_hand(words: Str, slot: Slot) -> Html {
  """
    <text class="label" x="{slot.left + slot.width / 2}" y="61" style="font-size: 10px; fill: #1c1510">{words}</text>
    """
}

// The left hand stands in a shadow, and its names are in italics.
fn draw_left_hand(stroke: Stroke, now: Samples, lots: Lots, slot: Slot) -> Html {
  """
    <rect class="left-hand" x="{slot.left}" y="52" width="{slot.width}" height="198" fill="#3a2d1f" opacity=".3"/>
    <g font-style="italic">{draw_stroke(stroke, now, lots, slot.left)}</g>
    """
}

// A bay is an alcove that's open to the floor, with a lintel across all that sounds together.
fn draw_bay(bay: Bay, lots: Lots, slot: Slot) -> Html {
  // Each hand is drawn once, as it is on this beat, and only the left hand is in the shadow.
  claim draw_left_hand.calls.size == if bay.left is none { 0 } else { 1 }
  claim draw_stroke.calls.size == 1 + draw_left_hand.calls.size
  claim before draw_left_hand(stroke, _, _, _) { bay.left == stroke }
  claim before draw_stroke(stroke, now, list, _) {
    now == bay.start
      and list == lots
      and if draw_stroke.calls.size == 0 and bay.left is some(left) {
        stroke == left
      } else {
        stroke == bay.tune
      }
  }

  tune_places = bays.places_for(bay.tune)
  under = Slot { left: slot.left, width: slot.width - tune_places * place_width }
  tune = Slot { left: under.left + under.width, width: slot.width - under.width }

  var parts = List<Html>()
  if bay.places() > 1 {
    parts.push("""
      <text class="label" x="{slot.left + slot.width / 2}" y="49" style="font-size: 10px">together</text>
      """)
  }

  if bay.left is some(stroke) {
    parts.push(draw_left_hand(stroke, bay.start, lots, under))
    parts.push(name_hand("left hand", under))
    parts.push(name_hand("tune", tune))
  }

  """
    <path class="bay" d="M{slot.left} 250V46h{slot.width}V250" fill="none" stroke="#54432f" stroke-width="2"/>
    <rect x="{slot.left - 1}" y="40" width="{slot.width + 2}" height="12" fill="#54432f"/>{parts}
    {draw_stroke(bay.tune, bay.start, lots, tune.left)}
    """
}

pub fn draw_bays(heading: Heading?, shown: [Bay], lots: Lots) -> Html {
  // The bays stand in the middle, and as far apart as the frame's sides allow.
  filled = shown.sum(bay => bay.places()) * place_width
  gap = min(18, (386 - filled) / max(shown.size - 1, 1))

  var drawings = List<Html>(), left = (400 - filled - gap * (shown.size - 1)) / 2
  if heading is some(words) { drawings.push(draw_heading(words)) }
  for bay in shown {
    width = bay.places() * place_width
    drawings.push(draw_bay(bay, lots, Slot { left, width }))
    left += width + gap
  }

  "<use href=\"#room\"/>{rails(lots)}\n{drawings}"
}
