// Reads what the auctioneer says. README.md describes the notation.
import scan { Scanner }
import unicode
import ./scale { Lot }

pub type Beats = Int where it >= 1

// The lots that are struck together, as they're written. A single note is a chord of one.
pub const max_chord = 4
pub type ChordLots = List<Lot> where 1 <= it.size <= max_chord

pub data Chord { lots: ChordLots, beats: Beats }
pub type Step = play(Chord) | breathe

pub fn Step.beats(self) -> Beats {
  if self is :play(chord) { chord.beats } else { 1 }
}

pub fn Step.lots(self) -> [Lot] {
  claim if self is :play(chord) { result == chord.lots } else { result.is_empty() }

  if self is :play(chord) { chord.lots } else { [] }
}

pub fn count_beats(steps: [Step]) -> Int { steps.sum(step => step.beats()) }

pub type Call =
  | row(tune: List<Step>, left: List<Step>)  // The left hand is empty if it isn't given one.
  | going
  | sold(lot: Lot?, buyer: Text)  // The lot is none if he doesn't name one.
  | card(Text)
  | key
  | pedal(is_down: Bool)

pub data Said { line: Int, call: Call }

// The names of the lots, in lower case and from low to high.
pub type Lots = List<Text> where 1 <= it.size <= scale.max_lots

pub data Script { lots: Lots, calls: List<Said> }

// What's wrong with a script, in words for its author.
pub data Mistake { line: Int, message: Text }

const articles: List<Text> = ["a", "an", "the"]

const keywords: List<Text> = [
  "lots", "going", "once", "twice", "sold", "gone", "to", "key", "meanwhile", "pedal",
]

// The words that begin something new, even without a stop before them.
const call_words: List<Text> = ["going", "sold", "gone", "key", "meanwhile", "pedal"]

const honorifics: List<Text> = ["mr", "mrs", "ms", "dr", "rev", "st"]
const around_a_name = ascii_set(", ")
const lots_come_first = "he has to list the lots first, as in: Lots: wardrobe, bed, clock"
const and_joins_lots = "\"and\" has to join two lots"

pub fn parse(text: Str) -> Script uses nothing {
  var lots: Lots? = none, calls = List<Said>()
  for index, words in text.trim_prefix("\u{feff}").lines() {
    var line = Line { number: index + 1, scanner: scan.new(words) }
    while line.start_sentence() {
      if lots is some(names) {
        if line.eat_word(["meanwhile"]) {
          line.read_left_hand(names, edit calls)
        } else {
          calls.push(Said { line: line.number, call: line.read_call(names) })
        }
      } else {
        lots = line.read_lots()
      }
    }
  }

  Script { lots: lots else fail Mistake { line: 1, message: lots_come_first }, calls }
}

fn is_mark(c: Char) -> Bool { unicode.category(c) is :nonspacing_mark | :spacing_mark }

fn is_word_char(c: Char) -> Bool {
  unicode.is_letter(c) or unicode.is_digit(c) or c is '_' | '\'' | '’' or is_mark(c)
}

// These are part of a word only when they're inside it.
fn is_joiner(c: Char) -> Bool { c is '\u{200c}' | '\u{200d}' | '·' }

fn is_dash(c: Char) -> Bool { c is '-' | '–' | '—' }
fn is_stop(c: Char) -> Bool { c is '.' | '!' | '?' | ';' | '…' }
fn is_quote(c: Char) -> Bool { c is '"' | '“' | '”' }

fn first_char(text: Str) -> Char? { scan.new(text).peek() }

// A character for a message: in quotes, or by its code if it can't be seen. U+2800 is a blank
// braille cell.
fn quoted(c: Char) -> Text {
  is_visible = unicode.is_printable(c) and not unicode.is_default_ignorable(c) and c != '\u{2800}'
  if is_visible { "'{c}'" } else { "U+{Int(c).hex(4).upper_ascii()}" }
}

// One line of a script, and how far it's been read.
type Line { number: Int, scanner: Scanner, is_in_buyer: Bool = false }

fn Line.mistake(self, message: Str) -> Mistake { Mistake { line: @number, message } }

fn Line.skip_spaces(edit self) { _ = @scanner.eat_chars_while(c => c.is_space()) }

// A "#" begins a comment, unless it's in a buyer's name and just before a digit.
fn Line.is_at_comment(self) -> Bool {
  after = @scanner.rest.strip_prefix("#") else return false
  not (@is_in_buyer and first_char(after) is some(next) and unicode.is_digit(next))
}

// Returns the next character that isn't a space, or none at a comment or the line's end.
fn Line.peek(edit self) -> Char? {
  @skip_spaces()
  if @is_at_comment() { none } else { @scanner.peek() }
}

fn Line.eat_comma(edit self) -> Bool { @peek() == ',' and @scanner.eat(",") }
fn Line.eat_colon(edit self) -> Bool { @peek() == ':' and @scanner.eat(":") }

// Returns the next word in lower case, or "" if something else is next.
fn Line.read_word(edit self) -> Text {
  @skip_spaces()
  start = @scanner.offset()
  while not @scanner.eat_chars_while(is_word_char).is_empty() {
    (joiners, after) = unicode.split_prefix_where(@scanner.rest, is_joiner)
    if first_char(after) is some(next) and is_word_char(next) { _ = @scanner.eat(joiners) }
  }

  word = @scanner.text_since(start)

  // Marks alone aren't a word. They may be the end of an emoji.
  if @is_at_comment() and not word.chars.all(is_mark) {
    fail @mistake("a comment needs a space before its #")
  }

  unicode.nfc(unicode.lower(word))
}

fn Line.peek_word(self) -> Text {
  var ahead = copy self
  ahead.read_word()
}

// Reads the next word only if it's one of these.
fn Line.eat_word(edit self, words: [Text]) -> Bool {
  words.has(@peek_word()) and not @read_word().is_empty()
}

// Takes a stop or a closing quote. A comma that touches it is punctuation too, and not a breath.
fn Line.close_sentence(edit self) {
  _ = @scanner.next()
  _ = @scanner.eat(",")
}

// Skips the punctuation between sentences, and returns whether the line has another.
fn Line.start_sentence(edit self) -> Bool {
  while @peek() is some(next) and is_stop(next) { @close_sentence() }
  @peek() is not none
}

fn Line.is_sentence_over(edit self) -> Bool {
  next = @peek() else return true
  is_stop(next) or is_quote(next)
}

fn Line.read_name(edit self) -> Text {
  name = @read_word()
  if not name.is_empty() { return name }
  next = @peek() else fail @mistake("expected the name of a lot")
  fail @mistake("expected the name of a lot, but found {quoted(next)}")
}

fn Line.read_lot(edit self, lots: Lots) -> Lot {
  name = @read_name()
  lots.find(name) else fail @mistake("there's no {name} among the lots")
}

fn Line.read_lots(edit self) -> Lots {
  if not @eat_word(["lots"]) { fail @mistake(lots_come_first) }
  _ = @eat_colon()

  var names = List<Text>()
  while not @is_sentence_over() {
    if @eat_comma() or @eat_word(articles) or @eat_word(["and"]) { continue }
    name = @read_name()
    if keywords.has(name) {
      fail @mistake("'{name}' is part of his patter, so it can't be a lot")
    }

    if names.has(name) { fail @mistake("the {name} is listed twice") }
    if names.size == scale.max_lots {
      fail @mistake("the piano has notes for only {scale.max_lots} lots")
    }

    names.push(name)
  }

  Lots.of(names) else fail @mistake("there are no lots in the list")
}

fn Line.read_call(edit self, lots: Lots) -> Call {
  if @peek() is some(next) and is_quote(next) { return @read_card() }
  if @eat_word(["sold", "gone"]) { return @read_sale(lots) }
  if @eat_word(["lots"]) { fail @mistake("he has listed the lots already") }
  if @eat_word(["going"]) {
    _ = @eat_word(["once", "twice"])
    _ = @eat_comma()
    return :going
  }

  if @eat_word(["key"]) {
    _ = @eat_comma()
    return :key
  }

  if @eat_word(["pedal"]) { return @read_pedal() }
  :row(@read_row(lots), [])
}

// Reads what follows "Pedal".
fn Line.read_pedal(edit self) -> Call {
  word = @read_word()
  if word is not "down" | "up" { fail @mistake("\"Pedal\" needs \"down\" or \"up\"") }
  _ = @eat_comma()
  :pedal(word == "down")
}

// Reads what follows "Meanwhile", and gives it to the row that he has just said.
fn Line.read_left_hand(edit self, lots: Lots, edit calls: List<Said>) {
  some(Said { line, call: :row(tune, []) }) =
    calls.pop() else fail @mistake("\"Meanwhile\" has to follow a row")
  _ = @eat_comma() or @eat_colon()
  left = @read_row(lots)
  if left.is_empty() { fail @mistake("the left hand has nothing to play") }
  if count_beats(left) > count_beats(tune) { fail @mistake("the left hand is longer than its row") }
  calls.push(Said { line, call: :row(tune, left) })
}

// A row ends with its sentence, or where he says something that isn't part of a tune.
fn Line.read_row(edit self, lots: Lots) -> List<Step> {
  var steps = List<Step>()
  while not @is_sentence_over() and not call_words.has(@peek_word()) {
    if @eat_comma() {
      steps.push(:breathe)
    } else if @peek() is some(next) and is_dash(next) {
      fail @mistake("a dash has to follow the note that it holds")
    } else {
      steps.push(:play(@read_chord(lots)))
    }
  }

  steps
}

// Reads lots with "and" between them, and the dashes that hold them all.
fn Line.read_chord(edit self, lots: Lots) -> Chord {
  if @peek_word() == "and" { fail @mistake(and_joins_lots) }
  var struck: ChordLots = [@read_lot(lots)]
  while @eat_word(["and"]) {
    next = @peek_word()
    if next is "" | "and" or keywords.has(next) { fail @mistake(and_joins_lots) }
    lot = @read_lot(lots)
    if struck.has(lot) { fail @mistake("the {lots[lot]} is in that chord twice") }
    if struck.size == max_chord { fail @mistake("a chord has at most four lots") }
    struck.push(lot)
  }

  dashes = @scanner.eat_chars_while(c => c.is_space() or is_dash(c)).char_list().count(is_dash)
  Chord { lots: struck, beats: 1 + dashes }
}

// Reads what follows "Sold", as in "Sold, the lamp, to Mrs. Pike!". All of it is optional.
fn Line.read_sale(edit self, lots: Lots) -> Call {
  _ = @eat_comma() or @eat_colon()
  is_named = @eat_word(articles) or not (@is_sentence_over() or @peek_word() == "to")
  lot: Lot? = if is_named { @read_lot(lots) } else { none }
  _ = @eat_comma()
  buyer = if @eat_word(["to"]) { @read_buyer(lots) } else { "" }
  if not @is_sentence_over() {
    fail @mistake("a sale has to end its sentence, as in: Sold, the lamp!")
  }

  :sold(lot, buyer)
}

// Reads a word of a buyer's name, along with the stop of one such as "Mr." or "Ann·Mr.".
fn Line.read_buyers_word(edit self) -> Text {
  word = @read_word()
  (_, last_part) = unicode.split_suffix_where(word, c => not is_joiner(c))
  if honorifics.has(last_part) { _ = @scanner.eat(".") }
  word
}

// Whether a comma is next, and what follows it is more patter or just a lot.
fn Line.is_at_afterthought(self, lots: Lots) -> Bool {
  var ahead = copy self
  if not ahead.eat_comma() { return false }
  if call_words.has(ahead.peek_word()) { return true }
  _ = ahead.eat_word(articles)
  lots.has(ahead.read_buyers_word()) and (ahead.eat_comma() or ahead.is_sentence_over())
}

// A buyer's name runs to the end of its sentence, but stops short of an afterthought.
fn Line.read_buyer(edit self, lots: Lots) -> Text {
  start = @scanner.offset()
  @is_in_buyer = true
  while not @is_sentence_over() and not @is_at_afterthought(lots) {
    if @read_buyers_word().is_empty() { _ = @scanner.next() }
  }

  @is_in_buyer = false
  unicode.words(@scanner.text_since(start)).join(" ").trim_chars(around_a_name)
}

// Moves up to the ” that pairs with a quote that's already open, or else to the line's end.
fn Line.skip_to_paired_quote(edit self) {
  var inner_quotes = 0
  while @scanner.peek() is some(next) and (next != '”' or inner_quotes > 0) {
    if next == '“' { inner_quotes += 1 }
    if next == '”' { inner_quotes -= 1 }
    _ = @scanner.next()
  }
}

// Only the kind of quote that opens a card can close it. The other kind is part of its words.
fn Line.read_card(edit self) -> Call {
  is_straight = @scanner.next() == '"'
  start = @scanner.offset()
  if is_straight { _ = @scanner.eat_until('"') } else { @skip_to_paired_quote() }
  words = unicode.words(@scanner.text_since(start))
  if @scanner.is_at_end() { fail @mistake("a title card has no closing quote") }
  if words.is_empty() { fail @mistake("a title card has no words") }
  @close_sentence()
  :card(words.join(" "))
}
