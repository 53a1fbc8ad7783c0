// Writes scripts for the tests, and conducts them.
import ./patter
import ./sale { Cue, Sale }

pub fn sale_of(text: Str) -> Sale { sale.conduct(patter.parse(text)) }

// Every sale opens with its listing, which is a heading, a note for each lot and a breath.
pub fn after_listing(sale: Sale) -> [Cue] { sale.cues[1 + sale.lots.size + 1..] }

// Names for a list of any length.
pub fn crates(count: Int) -> List<Text> { List.filled_by(count, lot => "crate{lot}") }
