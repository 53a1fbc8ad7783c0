// Guesses how much room words need. The guess is generous, since the viewer picks the font.
import unicode

fn is_broad(c: Char) -> Bool { c.lower_ascii() is 'm' | 'w' | '@' | '%' | '&' | '—' | '…' }

// Returns the width in units of the font's size.
pub fn width(text: Str) -> F64 {
  letters = text.char_list()
  0.52 * F64(unicode.display_width(text))
    + 0.3 * F64(letters.count(unicode.is_upper) + letters.count(is_broad))
}

// Breaks the text between two words, where that leaves its wider line narrowest. Returns none if it
// doesn't have two words.
pub fn halves(text: Str) -> List<Text>? {
  words = text.words().list()
  if words.size < 2 { return none }

  // Both lines are measured with one space too many, which doesn't change the best place.
  widths = words.map(word => width("{word} "))
  var best = 1, above = 0.0, below = widths.sum(), narrowest = F64.infinity()
  for at in 1..words.size {
    above += widths[at - 1]
    below -= widths[at - 1]
    if max(above, below) < narrowest { (best, narrowest) = (at, max(above, below)) }
  }

  [words[..best].join(" "), words[best..].join(" ")]
}

expect halves("old oak writing desk") == ["old oak", "writing desk"]
expect halves(" a  b ") == ["a", "b"]
expect halves(each("", " ", "bed", " bed")) is none
