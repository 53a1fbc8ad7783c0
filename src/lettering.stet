// Guesses how much room words need, and breaks them into lines. The guess is generous, since the
// viewer picks the font.
import unicode

fn is_broad(c: Char) -> Bool { c.lower_ascii() is 'm' | 'w' | '@' | '%' | '&' | '—' | '…' }

fn emoji_codes() -> Set<Int> {
  ranges = unicode.property_ranges("Emoji") else panic("Unicode has that property")
  var codes = Set<Int>()
  for range in ranges.chunks(2) {
    for code in range[0]..=range[1] { codes.add(code) }
  }

  codes
}

const emoji = emoji_codes()

// Whether `c` is of a kind whose width has been measured: Latin, Cyrillic or Japanese writing,
// their punctuation and everyday signs, or an emoji. A sign such as ↔ is an emoji only if the next
// character asks for that.
fn is_measured(c: Char, next: Char?) -> Bool {
  match c {
    '¼'..='¾' => return false
    ' '..='ÿ' | '′' | '\u{2033}' | '‹' | '›' | '‼' | '⁉' | '€' | '№' | '−' => return true
    '\u{2b0}'..='\u{2ff}' => return true    // Some languages' apostrophes and accents
    '\u{2010}'..='\u{2027}' => return true  // Dashes, quotes and dots
    '\u{ff61}'..='\u{ff9f}' => return true  // Half-width Japanese
    else => {}
  }

  match unicode.script(c) {
    :latin | :cyrillic | :han | :hiragana | :katakana => true
    :common if unicode.char_width(c) == 2 => true  // Full-width signs, and most emoji
    else => emoji.has(Int(c)) and (unicode.category(c) is :other_symbol or next == '\u{fe0f}')
  }
}

const column_width = 0.52

// The room for any other letter or sign. In Chromium, all but a handful are narrower than this.
const generous_width = 1.5

// Returns the width in units of the font's size.
pub fn width(text: Str) -> F64 {
  letters = text.char_list()
  var total = column_width * F64(unicode.display_width(text))
    + 0.3 * F64(letters.count(unicode.is_upper) + letters.count(is_broad))
  for at, letter in letters {
    if is_measured(letter, letters.get(at + 1)) { continue }
    columns = unicode.char_width(letter)
    if columns > 0 { total += generous_width - column_width * F64(columns) }
  }

  total
}

const broad_letters: List<Char> = "æœжмтфшщыюљњ".char_list()

// How much wider than `width` says a character may be, as measured in Chromium.
fn allowance(character: Str) -> F64 {
  first = unicode.lower_char(character.char_list()[0])
  if unicode.category(first) is :other_symbol { return max(0.0, 1.25 - width(character)) }
  if broad_letters.has(first) { return 0.42 }
  if unicode.script(first) is :cyrillic { 0.03 } else { 0.0 }
}

// A wider guess, which also allows for emoji and the broad letters of other languages.
pub fn safe_width(text: Str) -> F64 {
  if text.is_ascii() { return width(text) }
  width(text) + unicode.graphemes(text).map(allowance).sum()
}

// Breaks the text between two words, where that leaves its wider line narrowest. Returns none if it
// doesn't have two words.
pub fn halves(text: Str) -> List<Text>? {
  words = text.words().list()
  if words.size < 2 { return none }

  // Both lines are measured with one space too many, which doesn't change the best place.
  widths = words.map(word => safe_width("{word} "))
  var best = 1, above = 0.0, below = widths.sum(), narrowest = F64.infinity()
  for at in 1..words.size {
    above += widths[at - 1]
    below -= widths[at - 1]
    if max(above, below) < narrowest { (best, narrowest) = (at, max(above, below)) }
  }

  [words[..best].join(" "), words[best..].join(" ")]
}

expect halves("old oak writing desk") == ["old oak", "writing desk"]
expect halves(" a  b ") == ["a", "b"]
expect halves(each("", " ", "bed", " bed")) is none

// Lines as they're being filled. Each is `room` wide, and the last has `used` of that taken.
type Filler { room: F64, measure: fn(Str) -> F64, lines: List<Text> = [], used: F64 = 0.0 }

// Adds a piece after a gap on the last line, or else with no gap on a new one.
fn Filler.add(edit self, gap: Str, piece: Str) {
  @used += @measure(gap) + @measure(piece)
  if @used <= @room and edit @lines.last() is some(line) {
    line.add("{gap}{piece}")
  } else {
    @lines.push(piece)
    @used = @measure(piece)
  }
}

// Fills lines that are `room` wide, and returns none if that takes more than `max_lines`. A word
// that's wider than `widest_whole` may be broken between the characters that a person sees. What's
// too wide for a line and can't be broken has one to itself.
pub fn wrap(
  text: Str,
  room: F64,
  max_lines: F64,
  widest_whole: F64,
  take measure: fn(Str) -> F64,
) -> List<Text>? {
  var filler = Filler { room, measure }
  for word in text.words() {
    pieces: List<Str> = if measure(word) > widest_whole {
      unicode.graphemes(word).list()
    } else {
      [word]
    }

    for at, piece in pieces {
      filler.add(if at == 0 { " " } else { "" }, piece)
      if F64(filler.lines.size) > max_lines { return none }
    }
  }

  filler.lines
}
