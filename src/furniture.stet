// The furniture that the auctioneer knows by sight.

// `blemish` is what he recognizes it by.
pub table Furniture | blemish: Str {
  wardrobe          | "a door that sticks"
  bed               | "a dip on the left side"
  clock             | "a bent minute hand"
  chair             | "one short leg"
  lamp              | "a scorch on the shade"
  table             | "a ring where the teapot stood"
  mirror            | "a crack in the corner"
  sofa              | "a spring gone"
  piano             | "a dead key"
  vase              | "a glued lip"
  trunk             | "a label from Ostend"
  cradle            | "tooth marks on the rail"
}

// Goes by a name's last word, so that a grandfather_clock is a clock. Returns none for anything
// that he doesn't know.
pub fn named(name: Str) -> Furniture? {
  (first, last) = name.cut_last('_')
  Furniture.from_name(last else first)
}

pub fn blemish_of(name: Str) -> Text { named(name)?.blemish else "a scratch on the back" }

// A lot's name as it's shown to the audience.
pub fn spoken(name: Str) -> Text { name.replace("_", " ") }

expect named("lamp") == :lamp
expect named("old_grandfather_clock") == :clock
expect named(each("aspidistra", "tall_sheet")) is none
expect blemish_of("aspidistra") == "a scratch on the back"
