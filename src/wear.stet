// What years in a projector have done to the print. It all comes from the seed.
import markup
import random { Rng }

const light = "#fff8e4"
const dark = "#14100c"

fn opacity(edit rng: Rng, low: Int, high: Int) -> F64 { F64(rng.between(low, high)) / 100.0 }

// No two frames were exposed alike.
fn flicker(edit rng: Rng) -> Html {
  (color, strongest) = if rng.chance(0.5) { (light, 15) } else { (dark, 24) }
  "<rect width=\"400\" height=\"300\" fill=\"{color}\" opacity=\"{opacity(edit rng, 0, strongest)}\"/>"
}

fn stroke(shape: Str, color: Str, width: F64, strength: F64) -> Html {
  "<path class=\"wear\" d=\"{shape}\" stroke=\"{color}\" stroke-width=\"{width}\" opacity=\"{strength}\"/>"
}

// A scratch runs the way that the film does.
fn scratch(edit rng: Rng, length: Int) -> Html {
  (x, y) = (rng.below(length / 2), rng.between(45, 335))
  (run, bend, drift) = (rng.between(length / 4, length - x), rng.between(-3, 3), rng.between(-5, 5))
  color = if rng.chance(0.75) { light } else { dark }
  stroke(
    "M{x} {y}q{run / 2} {bend} {run} {drift}",
    color,
    F64(rng.between(4, 11)) / 10.0,
    opacity(edit rng, 15, 35),
  )
}

fn speck(edit rng: Rng) -> Html {
  shape = "M{rng.below(400)} {rng.below(300)}l{rng.between(-2, 2)} {rng.between(-2, 2)}"
  color = if rng.chance(0.5) { light } else { dark }
  stroke(shape, color, F64(rng.between(8, 26)) / 10.0, opacity(edit rng, 25, 75))
}

fn hair(edit rng: Rng) -> Html {
  curl = List.filled_by(6, _ => "{rng.between(-28, 28)}").join(" ")
  stroke("M{rng.below(400)} {rng.below(300)}c{curl}", dark, 0.8, 0.6)
}

// A fall of fine scratches across the picture, which projectionists call rain.
fn rain(edit rng: Rng) -> Html {
  shape = "M{rng.below(400)} {rng.between(-60, 160)}l{rng.between(-4, 4)} {rng.between(80, 360)}"
  stroke(shape, light, F64(rng.between(4, 12)) / 10.0, opacity(edit rng, 18, 50))
}

// Returns a frame's picture as it looks now: a little crooked, unevenly lit, scratched and dusty.
pub fn age_frame(picture: Html, edit rng: Rng) -> Html {
  var marks = List<Html>()
  for _ in 0..rng.between(2, 6) { marks.push(rain(edit rng)) }
  for _ in 0..rng.between(8, 20) { marks.push(speck(edit rng)) }
  if rng.chance(0.3) { marks.push(hair(edit rng)) }
  tilt = F64(rng.between(-6, 6)) / 10.0
  """
    <g transform="rotate({tilt} 200 150)">{picture}</g>
    {flicker(edit rng)}<rect width="400" height="300" fill="url(#vignette)"/>{marks}
    """
}

// The long scratches that cross several frames of a strip.
pub fn age_strip(width: Int, edit rng: Rng) -> List<Html> {
  List.filled_by(rng.between(1, 3), _ => scratch(edit rng, width))
}

test "the wear never blots out the picture" (seed: u64) {
  var rng = random.new(seed)
  (_, some(over)) = age_frame("<g id=\"picture\"/>", edit rng)
      .text()
      .cut_text("<g id=\"picture\"/></g>")
    else panic("the picture is gone")
  for tag in over.split('<').filter(tag => not tag.is_blank() and not tag.contains("#vignette")) {
    strength = tag.cut_text(" opacity=\"").1?.cut('"').0.to_float() else panic("it's opaque")
    expect strength < if tag.starts_with("rect ") { 0.25 } else { 0.8 }
  }
}
