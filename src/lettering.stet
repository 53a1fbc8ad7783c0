// Guesses how much room words need. The guess is generous, since the viewer picks the font.
import unicode

fn is_broad(c: Char) -> Bool { c.lower_ascii() is 'm' | 'w' | '@' | '%' | '&' | '—' | '…' }

// Returns the width in units of the font's size.
pub fn width(text: Str) -> F64 {
  letters = text.char_list()
  0.52 * F64(unicode.display_width(text))
    + 0.3 * F64(letters.count(unicode.is_upper) + letters.count(is_broad))
}
