// Draws a stretch of a plain row, which has no chords or left hand. Time runs to the right.
import markup
import ./film { tune_width }
import ./frames
import ./notes { Slot, draw_breath, draw_note }
import ./patter { Lots }
import ./sale { Cue }
import ./silhouettes
import ./wall

fn draw_cue(cue: Cue, lots: Lots, slot: Slot) -> Html {
  // Each lot of a step is drawn, and nothing else is.
  claim draw_note.calls.size == if cue.event is :step(step, _) { step.lots().size } else { 0 }
  claim silhouettes.draw.calls.size == draw_note.calls.size
  claim before draw_note(stroke, lot, beats, list, _) {
    cue.stroke() == stroke
      and stroke.step.lots().has(lot)
      and beats == stroke.step.beats()
      and list == lots
  }

  if cue.event is :heading(heading, _) { return wall.draw_heading(heading) }
  stroke = cue.stroke() else panic("that has a frame to itself")
  match stroke.step.lots() {
    [] => draw_breath(slot)
    [lot] => draw_note(stroke, lot, stroke.step.beats(), lots, slot)
    else => panic("a chord needs a bay")
  }
}

pub fn draw(cues: [Cue], lots: Lots) -> Html {
  // A short phrase keeps the usual spacing, and stands in the middle.
  beats = cues.filter_map(frames.beats).sum()
  spaces = max(beats, 6)
  margin = (400 - tune_width * beats / spaces) / 2

  var drawings = List<Html>(), done = 0
  for cue in cues {
    offset = tune_width * done / spaces
    done += frames.beats(cue) else 0
    slot = Slot { x: margin + offset, width: tune_width * done / spaces - offset }
    drawings.push(draw_cue(cue, lots, slot))
  }

  wall.draw(lots, drawings)
}
