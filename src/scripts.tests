// Writes scripts for the tests, and conducts them.
import ./patter { Chord, Step }
import ./sale { Cue, Sale }
import ./scale { Lot, LotCount }

pub fn sale_of(text: Str) -> Sale { sale.conduct(patter.parse(text)) }

// Every sale opens with its listing, which is a heading, a note for each lot and a breath.
pub fn after_listing(sale: Sale) -> [Cue] { sale.cues[1 + sale.lots.size + 1..] }

// Names for a list of any length.
pub fn crates(count: Int) -> List<Text> { List.filled_by(count, lot => "crate{lot}") }

// Makes a step of generated numbers, each of which picks a lot. With none, it's a breath.
pub fn step_of(picks: [u8], holds: Size, lots: LotCount) -> Step {
  var struck = List<Lot>()
  for pick in picks { struck.push_unique(Int(pick) % lots) }
  if struck.is_empty() { return :breathe }
  :play(Chord { lots: struck.first_items(4).list(), beats: 1 + holds })
}

// A row in his words, with `dash` for each beat that a note is held.
pub fn write_row(steps: [Step], names: [Text], dash: Str = "-") -> Text {
  steps
    .map(step => {
      :play(chord) = step else return ","
      "{chord.lots.map(lot => names[lot]).join(" and ")}{dash.repeat(chord.beats - 1)}"
    })
    .join(" ")
}

pub type Phrase =
  | notes(Text)  // These carry on a row, or begin one if any other phrase came last.
  | line_break
  | going
  | sold(name: Text)
  | card
  | key
  | pedal  // He puts it where it isn't.

// Lists the lots, and then says the phrases. It leaves out those that he'd refuse: a lot that's
// sold already, and "Going" after a row with no lots, or after 291 of them.
pub fn script_of(names: [Text], phrases: [Phrase]) -> Text {
  var text = "Lots: {names.join(" ")}\n", gone = Set<Text>(), is_down = false
  var is_in_row = false, row_has_lots = false, goings = 0
  for phrase in phrases {
    match phrase {
      :notes(words) => {
        if not is_in_row { (row_has_lots, goings) = (false, 0) }
        if names.any(name => words.contains(name)) { row_has_lots = true }
        text += " {words}"
      }
      :line_break => text += "\n"
      :going => {
        if not row_has_lots or goings == 291 { continue }
        goings += 1
        text += " Going."
      }
      :sold(name) => {
        if not gone.add(name) { continue }
        text += " Sold {name}."
      }
      :card => text += " \"Hm.\""
      :key => text += " Key."
      :pedal => {
        is_down = not is_down
        text += if is_down { " Pedal down." } else { " Pedal up." }
      }
    }

    is_in_row = phrase is :notes(_)
  }

  text
}

// One of the choices, for a generated number.
pub fn choose<T: Copy>(choices: [T], pick: u8) -> T { choices[Int(pick) % choices.size] }

test "a script leaves out only what he'd refuse" {
  said: List<Phrase> = [:going, :notes(","), :going, :notes("bed"), :going, :notes(","), :going]
  expect script_of(["bed"], said + [:sold("bed"), :sold("bed"), :pedal, :pedal])
    == "Lots: bed\n , bed Going. , Sold bed. Pedal down. Pedal up."
  expect script_of(["bed"], [:notes("bed")] + List.filled(292, Phrase.going)).count("Going") == 291
}
