// Takes one line of a script apart into words and punctuation. patter.stet says what they mean.
import scan { Scanner }
import ./patter { Mistake }
import ./spelling { is_dash, is_quote, is_stop }
import ./vocabulary { Keyword }

// One line of a script, and how far it's been read.
pub type Line { pub readonly number: Int, scanner: Scanner }

pub fn Line.new(number: Int, text: Str) -> Line { Line { number, scanner: scan.new(text) } }

pub fn Line.mistake(self, message: Str) -> Mistake { Mistake { line: @number, message } }

pub fn Line.offset(self) -> Size { @scanner.offset() }
pub fn Line.text_since(self, start: Size) -> Str { @scanner.text_since(start) }

fn Line.skip_spaces(edit self) { _ = @scanner.eat_chars_while(c => c.is_space()) }

// Returns the next character that isn't a space, or none at a comment or the line's end.
pub fn Line.peek(edit self) -> Char? {
  @skip_spaces()
  if @scanner.rest.starts_with("#") { none } else { @scanner.peek() }
}

pub fn Line.skip_char(edit self) { _ = @scanner.next() }

pub fn Line.eat_comma(edit self) -> Bool { @peek() == ',' and @scanner.eat(",") }
pub fn Line.eat_colon(edit self) -> Bool { @peek() == ':' and @scanner.eat(":") }

// Takes a full stop, if it touches what's been read.
pub fn Line.eat_full_stop(edit self) -> Bool { @scanner.eat(".") }

// Takes all the dashes that are next, and returns how many there were.
pub fn Line.eat_dashes(edit self) -> Size {
  @scanner.eat_chars_while(c => c.is_space() or is_dash(c)).char_list().count(is_dash)
}

// Returns the next word in normal form, or "" if something else is next. A word that a "#" cuts
// short is "" too, so it matches nothing, and is left for `read_word` to refuse.
pub fn Line.peek_word(edit self) -> Text {
  @skip_spaces()
  (word, rest) = spelling.split_word(@scanner.rest)
  if spelling.is_cut_short(word, rest) { "" } else { spelling.normal_form(word) }
}

// Takes the next word in normal form, or returns "" if something else is next. It's a mistake for a
// "#" to touch the word, unless `numbers` are allowed and it begins one, as in "bidder#7".
pub fn Line.read_word(edit self, numbers: Bool = false) -> Text {
  @skip_spaces()
  (word, rest) = spelling.split_word(@scanner.rest)
  if spelling.is_cut_short(word, rest) and not (numbers and spelling.starts_with_number(rest)) {
    fail @mistake("a comment needs a space before its #")
  }

  _ = @scanner.eat(word)
  spelling.normal_form(word)
}

fn Line.skip_word(edit self) { _ = @scanner.eat(spelling.split_word(@scanner.rest).0) }

// Takes the next word only if it's one that's wanted.
pub fn Line.eat_word(edit self, is_wanted: fn(Str) -> Bool) -> Bool {
  if not is_wanted(@peek_word()) { return false }
  @skip_word()
  true
}

// Takes the next word only if it's a keyword.
pub fn Line.eat_keyword(edit self) -> Keyword? {
  keyword = try Keyword.from_name(@peek_word())
  @skip_word()
  keyword
}

// Whether a number such as "#12" is next. To `peek`, that's a comment.
pub fn Line.is_at_number(edit self) -> Bool {
  @skip_spaces()
  spelling.starts_with_number(@scanner.rest)
}

// Takes a stop or a closing quote. A comma that touches it is punctuation too, and not a breath.
fn Line.close_sentence(edit self) {
  @skip_char()
  _ = @scanner.eat(",")
}

// Skips the punctuation between sentences, and returns whether the line has another.
pub fn Line.start_sentence(edit self) -> Bool {
  while @peek() is some(next) and is_stop(next) { @close_sentence() }
  @peek() is not none
}

pub fn Line.is_sentence_over(edit self) -> Bool {
  next = @peek() else return true
  is_stop(next) or is_quote(next)
}

// Moves up to the ” that pairs with a quote that's already open, or else to the line's end.
fn Line.skip_to_paired_quote(edit self) {
  var inner_quotes = 0
  while @scanner.peek() is some(next) and (next != '”' or inner_quotes > 0) {
    if next == '“' { inner_quotes += 1 }
    if next == '”' { inner_quotes -= 1 }
    @skip_char()
  }
}

// Takes a quote and all up to the one that closes it, and returns what's between them, or none if
// the line ends first. Only the same kind of quote can close it.
pub fn Line.read_quotation(edit self) -> Text? {
  is_straight = @scanner.next() == '"'
  start = @offset()
  if is_straight { _ = @scanner.eat_until('"') } else { @skip_to_paired_quote() }
  if @scanner.is_at_end() { return none }
  inside: Text = @text_since(start)
  @close_sentence()
  inside
}
