// How a script is spelled: which characters make a word, and which are its punctuation.
import scan
import unicode

pub fn is_dash(c: Char) -> Bool { c is '-' | '–' | '—' }
pub fn is_stop(c: Char) -> Bool { c is '.' | '!' | '?' | ';' | '…' }
pub fn is_quote(c: Char) -> Bool { c is '"' | '“' | '”' }

// An accent, or another mark that goes on the character before it.
fn is_mark(c: Char) -> Bool { unicode.category(c) is :nonspacing_mark | :spacing_mark }

fn is_word_char(c: Char) -> Bool {
  unicode.is_letter(c) or unicode.is_digit(c) or c is '_' | '\'' | '’' or is_mark(c)
}

// These are part of a word only when they're inside it.
fn is_joiner(c: Char) -> Bool { c is '\u{200c}' | '\u{200d}' | '·' }

fn first_char(text: Str) -> Char? { scan.new(text).peek() }

// Returns the word that the text begins with, which may be empty, and then the rest.
pub fn split_word(text: Str) -> (Str, Str) {
  var scanner = scan.new(text)
  while not scanner.eat_chars_while(is_word_char).is_empty() {
    (joiners, after) = unicode.split_prefix_where(scanner.rest, is_joiner)
    if first_char(after) is some(next) and is_word_char(next) { _ = scanner.eat(joiners) }
  }

  (text[..scanner.offset()], text[scanner.offset()..])
}

// The form in which words are compared, so that neither case nor the coding of an accent matters.
pub fn normal_form(word: Str) -> Text { unicode.nfc(unicode.lower(word)) }

// What follows a word's last joiner, or all of it if it has none.
pub fn last_part(word: Str) -> Str { unicode.split_suffix_where(word, c => not is_joiner(c)).1 }

// Whether the text begins with a number such as "#12".
pub fn starts_with_number(text: Str) -> Bool {
  after = text.strip_prefix("#") else return false
  first_char(after) is some(next) and unicode.is_digit(next)
}

// Whether a "#" touches the end of a word, as in "f#", so that a comment would cut it short. Marks
// alone aren't a word, since they may be the end of an emoji.
pub fn is_cut_short(word: Str, rest: Str) -> Bool {
  rest.starts_with("#") and not word.chars.all(is_mark)
}

// A character for a message: in quotes, or by its code if it can't be seen. U+2800 is a blank
// braille cell.
pub fn quoted(c: Char) -> Text {
  is_visible = unicode.is_printable(c) and not unicode.is_default_ignorable(c) and c != '\u{2800}'
  if is_visible { "'{c}'" } else { "U+{Int(c).hex(4).upper_ascii()}" }
}

expect split_word("col·lecció· bed") == ("col·lecció", "· bed")
expect split_word(", bed") == ("", ", bed")
