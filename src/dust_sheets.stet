// The shapes of the sheets over furniture that he doesn't know. They're drawn as the pieces in
// silhouettes.stet are.
import ./scale { Lot }

// There's one for each note of the octave. Their names are their ids in the SVG.
pub type Sheet =
  | under_a_sheet
  | tall_sheet
  | low_sheet
  | peaked_sheet
  | humped_sheet
  | headed_sheet
  | stepped_sheet

// A sheet goes by its lot's place in the list, so that neighbors differ.
pub fn for_lot(lot: Lot) -> Sheet { Sheet.all[lot % Sheet.all.size] }

pub table outline(sheet: Sheet) -> Str {
  :under_a_sheet => "M-26 0q5-12 5-30q0-7 8-8q1-14 12-14q13 0 14 17q8 1 9 9q0 15 4 26q-7-4-13 0q-7-4-13 0q-7-4-13 0q-6-4-13 0z"
  :tall_sheet    => "M-19 0q4-20 3-58q0-4 4-4h24q4 0 4 4q-1 38 3 58q-6-4-13 0q-6-4-12 0q-7-4-13 0z"
  :low_sheet     => "M-28 0q3-10 2-23q0-4 4-4h44q4 0 4 4q-1 13 2 23q-7-4-14 0t-14 0t-14 0t-14 0z"
  :peaked_sheet  => "M-26 0q17-26 23-60q3-7 6 0q6 34 23 60q-7-4-13 0q-7-4-13 0q-7-4-13 0q-6-4-13 0z"
  :humped_sheet  => "M-27 0q3-16 3-38q1-10 8-10t9 12q2 9 7 9t7-9q2-12 9-12t8 10q0 22 3 38q-7-4-14 0q-6-4-13 0t-13 0q-7-4-14 0z"
  :headed_sheet  => "M-21 0q5-16 2-33q0-6 13-9q-5-4-5-11a11 11 0 0 1 22 0q0 7-5 11q13 3 13 9q-3 17 2 33q-7-4-14 0t-14 0t-14 0z"
  :stepped_sheet => "M-26 0q3-12 2-20q0-4 4-4h17q5 0 6-6l4-24q1-4 5-4h8q4 0 4 4q-2 30 2 54q-7-4-13 0q-7-4-13 0q-7-4-13 0q-6-4-13 0z"
}

pub table highlights(sheet: Sheet) -> Str {
  :under_a_sheet => "M-12-35q1 18-3 30M0-44q3 20 0 38M12-31q-1 14 3 26"
  :tall_sheet    => "M-11-58q3 26-1 52M1-50q2 22 0 44M11-58q-3 26 2 52"
  :low_sheet     => "M-21-23q2 9-1 18M-7-20q2 8 0 15M7-20q-2 8 0 15M21-23q-2 9 1 18"
  :peaked_sheet  => "M-1-52q-3 26-13 47M0-40v34M1-52q3 26 13 47"
  :humped_sheet  => "M-16-43q2 20-2 38M-9-24q9 10 18 0M-8-15q8 8 16 0M16-43q-2 20 2 38"
  :headed_sheet  => "M-6-41q6 3 12 0M-12-33q3 14-1 28M0-35q2 15 0 29M12-33q-3 14 1 28"
  :stepped_sheet => "M-18-20q2 8-1 15M-3-19q2 7 0 14M13-53q-1 26-4 48M19-53q-2 26 1 48"
}
