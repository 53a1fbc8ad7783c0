// Guesses how wide words are, since the viewer picks the font. Every width here is in units of the
// font's size. To set words in a frame, use typesetting.stet, which chooses the guess.
import unicode

pub type Guess =
  | usual  // A run of very broad letters, Cyrillic or symbols can be wider than this.
  | safe   // This allows for those too.

// Every character starts with this much for each column that it would take in a terminal.
const column_width = 0.52

// Both guesses add this for a capital, and again for a broad character, so "M" has it twice.
const broad_extra = 0.3

// Both guesses give this to a letter or sign that hasn't been measured. In Chromium, all but a
// handful are narrower.
const generous_width = 1.5

// Only the safe guess uses these three, which were measured in Chromium.
const very_broad_extra = 0.42
const cyrillic_extra = 0.03
const symbol_width = 1.25  // An emoji is this wide, and any other symbol gets as much.

type Breadth = ordinary | broad | very_broad

fn breadth(c: Char) -> Breadth {
  match c {
    'm' | 'w' | 'M' | 'W' | '@' | '%' | '&' | '—' | '…' => :broad
    'æ' | 'œ' | 'ж' | 'м' | 'т' | 'ф' | 'ш' | 'щ' | 'ы' | 'ю' | 'љ' | 'њ' => :very_broad
    'Æ' | 'Œ' | 'Ж' | 'М' | 'Т' | 'Ф' | 'Ш' | 'Щ' | 'Ы' | 'Ю' | 'Љ' | 'Њ' => :very_broad
    else => :ordinary
  }
}

// How many times the text gets `broad_extra`.
fn count_broad(text: Str) -> Int {
  var count = 0
  for c in text.chars {
    if unicode.is_upper(c) { count += 1 }
    if breadth(c) is :broad { count += 1 }
  }

  count
}

fn emoji_codes() -> Set<Int> {
  ranges = unicode.property_ranges("Emoji") else panic("Unicode has that property")
  var codes = Set<Int>()
  for range in ranges.chunks(2) {
    for code in range[0]..=range[1] { codes.add(code) }
  }

  codes
}

const emoji = emoji_codes()

// Whether `c` is of a kind whose width has been measured: Latin, Cyrillic or Japanese writing,
// their punctuation and everyday signs, or an emoji. A sign such as ↔ is an emoji only if the next
// character asks for that.
fn is_measured(c: Char, next: Char?) -> Bool {
  match c {
    '¼'..='¾' => return false
    ' '..='ÿ' | '′' | '\u{2033}' | '‹' | '›' | '‼' | '⁉' | '€' | '№' | '−' => return true
    '\u{2b0}'..='\u{2ff}' => return true    // Some languages' apostrophes and accents
    '\u{2010}'..='\u{2027}' => return true  // Dashes, quotes and dots
    '\u{ff61}'..='\u{ff9f}' => return true  // Half-width Japanese
    else => {}
  }

  match unicode.script(c) {
    :latin | :cyrillic | :han | :hiragana | :katakana => true
    :common if unicode.char_width(c) == 2 => true  // Full-width signs, and most emoji
    else => emoji.has(Int(c)) and (unicode.category(c) is :other_symbol or next == '\u{fe0f}')
  }
}

// What brings a character up to the generous width, if it needs that. An accent takes no room.
fn generous_extra(c: Char, next: Char?) -> F64 {
  if is_measured(c, next) { return 0.0 }
  columns = unicode.char_width(c)
  if columns == 0 { 0.0 } else { generous_width - column_width * F64(columns) }
}

// What the safe guess adds for one of the characters that a person sees.
fn safe_extra(character: Str) -> F64 {
  first = character.char_list()[0]
  if unicode.category(first) is :other_symbol {
    return max(0.0, symbol_width - width(character, :usual))
  }

  if breadth(first) is :very_broad { return very_broad_extra }
  if unicode.script(first) is :cyrillic { cyrillic_extra } else { 0.0 }
}

// A width is the text's columns, plus each kind of extra. Adding them up in another order would
// round differently, and change the size of some names by a hundredth.
pub fn width(text: Str, guess: Guess) -> F64 {
  columns = unicode.display_width(text)
  var total = column_width * F64(columns) + broad_extra * F64(count_broad(text))
  if text.is_ascii() { return total }  // It has none of the other extras.

  letters = text.char_list()
  for at, letter in letters { total += generous_extra(letter, letters.get(at + 1)) }
  if guess is :safe { total += unicode.graphemes(text).map(safe_extra).sum() }
  total
}
