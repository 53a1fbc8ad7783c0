// Draws a sale as a length of film, cut into strips and laid out like lines of music.
import markup
import random { Rng }
import ./bay_drawing
import ./film
import ./frames { Frame, Shot }
import ./sale { Cue, Sale, Samples }
import ./scenes
import ./silhouettes
import ./stave
import ./wall
import ./wear

const shared_definitions: Html = embed "film.svg"

// A frame's picture is 400 by 300.
const frames_per_strip = 4
const frame_pitch = 416
const strip_height = 392
const strip_pitch = 416
const margin = 40
const title_height = 110
const page_width = frames_per_strip * frame_pitch + 2 * margin

// The time in minutes and seconds, to the tenth below.
fn timecode(at: Samples) -> Text {
  tenths = 10 * at / sale.samples_per_second
  "{tenths / 600}:{(tenths / 10 % 60).zero_pad(2)}.{tenths % 10}"
}

fn draw_shot(sale: Sale, shot: Shot) -> Html {
  cue = sale.cues[shot.first]
  match cue.event {
    :heading(_, _) | :step(_, _) => stave.draw(sale.cues[shot.first..shot.end], sale.lots)
    :gavel(lot, buyer) =>
      film.timed("gavel", cue.start, cue.length, scenes.gavel(sale, cue, lot, buyer))
    :card(words) => film.timed("card", cue.start, cue.length, scenes.card(words))
    :key => film.timed("key", cue.start, cue.length, scenes.door())
    :end => film.timed("end", cue.start, cue.length, scenes.end())
  }
}

// Whether this cue is part of a row that's played with the pedal down.
fn is_pedaled(cue: Cue) -> Bool {
  cue.event is :heading(_, _) | :step(_, _) and cue.pedal != :up
}

fn draw_frame(sale: Sale, frame: Frame, column: Int, edit rng: Rng) -> Html {
  var (start, picture) = match frame {
    :whole(shot) => (sale.cues[shot.first].start, draw_shot(sale, shot))
    :beats(_, heading, bays) => (bays[0].start, bay_drawing.draw(heading, bays, sale.lots))
  }

  if is_pedaled(sale.cues[frame.shot().first]) { picture = "{picture}{wall.draw_pedal()}" }

  """
    <g transform="translate({column * frame_pitch + 8} 40)">
    <g clip-path="url(#gate)">{wear.age_frame(picture, edit rng)}</g>
    <text class="edge" x="10" y="317">{timecode(start)}</text>
    </g>

    """
}

fn draw_strip(sale: Sale, strip: [Frame], number: Int, edit rng: Rng) -> Html {
  width = strip.size * frame_pitch
  pictures = List.filled_by(strip.size, column => draw_frame(sale, strip[column], column, edit rng))
  """
    <g transform="translate({margin} {title_height + number * strip_pitch})">
    <rect width="{width}" height="{strip_height}" fill="#14100c"/>
    <rect width="{width}" height="{strip_height}" fill="url(#sprockets)"/>
    {pictures}{wear.age_strip(width, edit rng)}</g>

    """
}

fn draw_top(sale: Sale, height: Int) -> Html {
  """
    <svg xmlns="http://www.w3.org/2000/svg" viewBox="0 0 {page_width} {height}" width="{page_width}" height="{height}">
    <title>Everything Must Go</title>
    <defs>{shared_definitions}{scenes.definitions}{silhouettes.definitions(sale.lots)}</defs>
    <rect width="{page_width}" height="{height}" fill="#e9e2d0"/>
    <text x="{page_width / 2}" y="74" font-size="46" letter-spacing="14" style="fill: #1c1510">EVERYTHING MUST GO</text>

    """
}

// Passes the SVG to `add` a strip at a time.
pub fn write<E>(sale: Sale, seed: u64, add: fn([u8]) fails E) uses nothing {
  var rng = random.new(seed)
  shots = frames.cut(sale.cues)
  strips = shots.sum(shot => frames.of(shot, sale.cues).size).ceil_div(frames_per_strip)
  add(draw_top(sale, title_height + strips * strip_pitch + margin).xml())

  // The frames are cut again as they're drawn, since all of a long sale's bays would fill memory.
  var strip = List<Frame>(), number = 0
  for shot in shots {
    for frame in take frames.of(shot, sale.cues) {
      strip.push(frame)
      if strip.size < frames_per_strip { continue }
      add(draw_strip(sale, strip, number, edit rng).xml())
      strip.clear()
      number += 1
    }
  }

  if not strip.is_empty() { add(draw_strip(sale, strip, number, edit rng).xml()) }
  add("</svg>\n")
}
