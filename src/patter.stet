// The grammar of what the auctioneer says. README.md describes the notation.
import unicode
import ./lines { Line }
import ./scale { Lot }
import ./spelling
import ./vocabulary { Keyword, is_article }

pub type Beats = Int where it >= 1

// The lots that are struck together, as they're written. A single note is a chord of one.
pub const max_chord = 4
pub type ChordLots = List<Lot> where 1 <= it.size <= max_chord

pub data Chord { lots: ChordLots, beats: Beats }
pub type Step = play(Chord) | breathe

pub fn Step.beats(self) -> Beats {
  if self is :play(chord) { chord.beats } else { 1 }
}

pub fn Step.lots(self) -> [Lot] {
  claim if self is :play(chord) { result == chord.lots } else { result.is_empty() }

  if self is :play(chord) { chord.lots } else { [] }
}

pub fn count_beats(steps: [Step]) -> Int { steps.sum(step => step.beats()) }

pub type Call =
  | row(tune: List<Step>, left: List<Step>)  // The left hand is empty if it isn't given one.
  | going
  | sold(lot: Lot?, buyer: Text)  // The lot is none if he doesn't name one.
  | card(Text)
  | key
  | pedal(is_down: Bool)

pub data Said { line: Int, call: Call }

// The names of the lots, in lower case and from low to high.
pub type Lots = List<Text> where 1 <= it.size <= scale.max_lots

pub data Script { lots: Lots, calls: List<Said> }

// What's wrong with a script, in words for its author.
pub data Mistake { line: Int, message: Text }

const lots_come_first = "he has to list the lots first, as in: Lots: wardrobe, bed, clock"
const and_joins_lots = "\"and\" has to join two lots"
const sale_ends_sentence = "a sale has to end its sentence, as in: Sold, the lamp!"

pub fn parse(text: Str) -> Script uses nothing {
  var lots: Lots? = none, calls = List<Said>()
  for index, words in text.trim_prefix("\u{feff}").lines() {
    var line = Line(index + 1, words)
    while line.start_sentence() {
      if lots is some(names) {
        read_sentence(edit line, names, edit calls)
      } else {
        lots = read_lots(edit line)
      }
    }
  }

  Script { lots: lots else fail Mistake { line: 1, message: lots_come_first }, calls }
}

fn is_and(word: Str) -> Bool { word == "and" }

fn read_name(edit line: Line) -> Text {
  name = line.read_word()
  if not name.is_empty() { return name }
  next = line.peek() else fail line.mistake("expected the name of a lot")
  fail line.mistake("expected the name of a lot, but found {spelling.quoted(next)}")
}

fn no_such_lot(name: Str, line: Line) -> Mistake {
  line.mistake("there's no {name} among the lots")
}

fn lot_named(name: Str, lots: Lots, line: Line) -> Lot {
  lots.find(name) else fail no_such_lot(name, line)
}

fn read_lots(edit line: Line) -> Lots {
  if line.read_word() != Keyword.lots.name { fail line.mistake(lots_come_first) }
  _ = line.eat_colon()

  var names = List<Text>()
  while not line.is_sentence_over() {
    if line.eat_comma() or line.eat_word(is_article) or line.eat_word(is_and) { continue }
    name = read_name(edit line)
    if vocabulary.is_keyword(name) {
      fail line.mistake("'{name}' is part of his patter, so it can't be a lot")
    }

    if names.has(name) { fail line.mistake("the {name} is listed twice") }
    if names.size == scale.max_lots {
      fail line.mistake("the piano has notes for only {scale.max_lots} lots")
    }

    names.push(name)
  }

  Lots.of(names) else fail line.mistake("there are no lots in the list")
}

// Reads one thing that he says after the list, and adds it to his calls.
fn read_sentence(edit line: Line, lots: Lots, edit calls: List<Said>) {
  call: Call = if line.eat_keyword() is some(keyword) {
    match keyword {
      :going => read_going(edit line)
      :sold | :gone => read_sale(edit line, lots)
      :key => read_key(edit line)
      :pedal => read_pedal(edit line)
      :meanwhile => return read_left_hand(edit line, lots, edit calls)
      :lots => fail line.mistake("he has listed the lots already")
      :once | :twice | :to => fail no_such_lot(keyword.name, line)
    }
  } else if line.peek() is some(next) and spelling.is_quote(next) {
    read_card(edit line)
  } else {
    :row(read_row(edit line, lots), [])
  }

  calls.push(Said { line: line.number, call })
}

// Reads what follows "Going".
fn read_going(edit line: Line) -> Call {
  _ = line.eat_word(word => Keyword.from_name(word) is some(:once | :twice))
  _ = line.eat_comma()
  :going
}

// Reads what follows "Key".
fn read_key(edit line: Line) -> Call {
  _ = line.eat_comma()
  :key
}

// Reads what follows "Pedal".
fn read_pedal(edit line: Line) -> Call {
  word = line.read_word()
  if word is not "down" | "up" { fail line.mistake("\"Pedal\" needs \"down\" or \"up\"") }
  _ = line.eat_comma()
  :pedal(word == "down")
}

// Reads what follows "Meanwhile", and gives it to the row that he has just said.
fn read_left_hand(edit line: Line, lots: Lots, edit calls: List<Said>) {
  some(Said { line: row_line, call: :row(tune, []) }) =
    calls.pop() else fail line.mistake("\"Meanwhile\" has to follow a row")
  _ = line.eat_comma() or line.eat_colon()
  left = read_row(edit line, lots)
  if left.is_empty() { fail line.mistake("the left hand has nothing to play") }
  if count_beats(left) > count_beats(tune) {
    fail line.mistake("the left hand is longer than its row")
  }

  calls.push(Said { line: row_line, call: :row(tune, left) })
}

// A row ends with its sentence, or where he says something that isn't part of a tune.
fn read_row(edit line: Line, lots: Lots) -> List<Step> {
  var steps = List<Step>()
  while not line.is_sentence_over() and not vocabulary.interrupts(line.peek_word()) {
    if line.eat_comma() {
      steps.push(:breathe)
    } else if line.peek() is some(next) and spelling.is_dash(next) {
      fail line.mistake("a dash has to follow the note that it holds")
    } else {
      steps.push(:play(read_chord(edit line, lots)))
    }
  }

  steps
}

// Reads lots with "and" between them, and the dashes that hold them all.
fn read_chord(edit line: Line, lots: Lots) -> Chord {
  first = read_name(edit line)
  if is_and(first) { fail line.mistake(and_joins_lots) }
  var struck: ChordLots = [lot_named(first, lots, line)]
  while line.eat_word(is_and) {
    name = line.read_word()
    if name.is_empty() or is_and(name) or vocabulary.is_keyword(name) {
      fail line.mistake(and_joins_lots)
    }

    lot = lot_named(name, lots, line)
    if struck.has(lot) { fail line.mistake("the {name} is in that chord twice") }
    if struck.size == max_chord { fail line.mistake("a chord has at most four lots") }
    struck.push(lot)
  }

  Chord { lots: struck, beats: 1 + line.eat_dashes() }
}

// Reads what follows "Sold", as in "Sold, the lamp, to Mrs. Pike!". All of it is optional.
fn read_sale(edit line: Line, lots: Lots) -> Call {
  _ = line.eat_comma() or line.eat_colon()
  is_named = line.eat_word(is_article)
    or not (line.is_sentence_over() or line.peek_word() == Keyword.to.name)
  lot: Lot? = if is_named { lot_named(read_name(edit line), lots, line) } else { none }
  _ = line.eat_comma()
  if line.is_sentence_over() { return :sold(lot, "") }
  if line.read_word() != Keyword.to.name { fail line.mistake(sale_ends_sentence) }
  :sold(lot, read_buyer(edit line, lots))
}

const around_a_name = ascii_set(", ")

// A buyer's name runs to the end of its sentence, and can hold any word or sign.
fn read_buyer(edit line: Line, lots: Lots) -> Text {
  start = line.offset()
  while not is_buyer_over(edit line) {
    if line.eat_comma() {
      refuse_afterthought(edit line, lots)
    } else if read_buyers_word(edit line).is_empty() {
      line.skip_char()
    }
  }

  unicode.words(line.text_since(start)).join(" ").trim_chars(around_a_name)
}

// In a buyer's name, a number such as "#12" isn't a comment.
fn is_buyer_over(edit line: Line) -> Bool { line.is_sentence_over() and not line.is_at_number() }

// Reads a word of a buyer's name, along with the stop of a title such as "Mr.". A middle dot or a
// joiner may be all that parts a title from the name before it, as in "Ann·Mr. Pike", so only what
// follows the last of those has to be one.
fn read_buyers_word(edit line: Line) -> Text {
  word = line.read_word(numbers: true)
  if vocabulary.is_title(spelling.last_part(word)) { _ = line.eat_full_stop() }
  word
}

// Reads the first words after a comma in a buyer's name. It's a mistake if they're more patter or
// just a lot, since he'd expect those to be heard.
fn refuse_afterthought(edit line: Line, lots: Lots) {
  first = read_buyers_word(edit line)
  name = if is_article(first) { read_buyers_word(edit line) } else { first }
  is_just_a_lot = lots.has(name) and (line.peek() == ',' or is_buyer_over(edit line))
  if vocabulary.interrupts(first) or is_just_a_lot { fail line.mistake(sale_ends_sentence) }
}

fn read_card(edit line: Line) -> Call {
  inside = line.read_quotation() else fail line.mistake("a title card has no closing quote")
  words = unicode.words(inside)
  if words.is_empty() { fail line.mistake("a title card has no words") }
  :card(words.join(" "))
}
