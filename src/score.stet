// Draws a sale as a length of film, cut into strips and laid out like lines of music.
import markup
import random { Rng }
import ./frames { Frame }
import ./sale { Cue, Sale, Samples }
import ./scenes
import ./silhouettes
import ./stave
import ./wear

const shared_definitions: Html = embed "film.svg"

// A frame's picture is 400 by 300.
const frames_per_strip = 4
const frame_pitch = 416
const strip_height = 392
const strip_pitch = 416
const margin = 40
const title_height = 110
const page_width = frames_per_strip * frame_pitch + 2 * margin

// The time in minutes and seconds, to the tenth below.
fn timecode(at: Samples) -> Text {
  tenths = 10 * at / sale.samples_per_second
  "{tenths / 600}:{(tenths / 10 % 60).zero_pad(2)}.{tenths % 10}"
}

fn draw_picture(sale: Sale, frame: Frame) -> Html {
  cue = sale.cues[frame.first]
  match cue.event {
    :heading(_) | :step(_, _) => stave.draw(sale.cues[frame.first..frame.end], sale.lots)
    :gavel(lot, buyer) =>
      stave.timed("gavel", cue.start, cue.length, scenes.gavel(sale, cue, lot, buyer))
    :card(words) => stave.timed("card", cue.start, cue.length, scenes.card(words))
    :key => stave.timed("key", cue.start, cue.length, scenes.door())
    :end => stave.timed("end", cue.start, cue.length, scenes.end())
  }
}

fn draw_frame(sale: Sale, frame: Frame, column: Int, edit rng: Rng) -> Html {
  """
    <g transform="translate({column * frame_pitch + 8} 40)">
    <g clip-path="url(#gate)">{wear.age_frame(draw_picture(sale, frame), edit rng)}</g>
    <text class="edge" x="10" y="317">{timecode(sale.cues[frame.first].start)}</text>
    </g>

    """
}

fn draw_strip(sale: Sale, strip: [Frame], number: Int, edit rng: Rng) -> Html {
  width = strip.size * frame_pitch
  pictures = List.filled_by(strip.size, column => draw_frame(sale, strip[column], column, edit rng))
  """
    <g transform="translate({margin} {title_height + number * strip_pitch})">
    <rect width="{width}" height="{strip_height}" fill="#14100c"/>
    <rect width="{width}" height="{strip_height}" fill="url(#sprockets)"/>
    {pictures}{wear.age_strip(width, edit rng)}</g>

    """
}

fn draw_top(sale: Sale, height: Int) -> Html {
  """
    <svg xmlns="http://www.w3.org/2000/svg" viewBox="0 0 {page_width} {height}" width="{page_width}" height="{height}">
    <title>Everything Must Go</title>
    <defs>{shared_definitions}{scenes.definitions}{silhouettes.definitions(sale.lots)}</defs>
    <rect width="{page_width}" height="{height}" fill="#e9e2d0"/>
    <text x="{page_width / 2}" y="74" font-size="46" letter-spacing="14" style="fill: #1c1510">EVERYTHING MUST GO</text>

    """
}

// Passes the SVG to `add` a strip at a time.
pub fn write<E>(sale: Sale, seed: u64, add: fn([u8]) fails E) uses nothing {
  var rng = random.new(seed)
  all_frames = frames.cut(sale.cues)
  strips = all_frames.size.ceil_div(frames_per_strip)
  add(draw_top(sale, title_height + strips * strip_pitch + margin).xml())
  for number in 0..strips {
    add(draw_strip(sale, all_frames.chunk_up_to(number, frames_per_strip), number, edit rng).xml())
  }

  add("</svg>\n")
}
