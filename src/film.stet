// What the frames of the film have in common.
import markup
import ./sale { Samples }

// A frame of tune has room for this many pieces side by side. In a plain row that's one for each
// beat, and in bays it's a full chord in each hand.
pub const max_places = 8

// How much of the frame's width those places share.
pub const tune_width = 368
pub const place_width = tune_width / max_places

// Marks a drawing with the samples of the WAV that it stands for.
pub fn timed(kind: Str, start: Samples, length: Samples, drawing: Html) -> Html {
  "<g class=\"{kind}\" data-start=\"{start}\" data-length=\"{length}\">{drawing}</g>\n"
}
