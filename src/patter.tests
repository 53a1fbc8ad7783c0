import ./scripts { choose, crates, step_of, write_row }

fn calls(text: Str) -> List<Call> {
  parse("Lots: wardrobe, bed, lamp.\n{text}").calls.map(said => said.call)
}

fn row(tune: List<Step>) -> Call { :row(tune, []) }

fn play(lot: Lot, beats: Beats = 1) -> Step { :play(Chord { lots: [lot], beats }) }

fn complaint(text: Str) -> Text {
  _ = parse(text) catch Mistake(mistake) { return "{mistake.line}: {mistake.message}" }
  "none"
}

test "the lots are listed first" {
  expect parse("Lots: wardrobe, bed, lamp").lots == ["wardrobe", "bed", "lamp"]
  expect parse("\u{feff}# Hush.\r\n\r\nLOTS a Bed and an Étagère!").lots == ["bed", "étagère"]
}

test "a row has notes, dashes to hold and commas to breathe" {
  expect calls("lamp bed - -, Wardrobe—") == [row([play(2), play(1, 3), :breathe, play(0, 2)])]
  expect calls("lamp. bed # lamp\n, bed")
    == [row([play(2)]), row([play(1)]), row([:breathe, play(1)])]
}

fn chord(lots: ChordLots, beats: Beats = 1) -> Step { :play(Chord { lots, beats }) }

test "lots with 'and' between them are a chord, and its dashes hold them all" {
  expect calls("lamp AND wardrobe and bed - - bed and lamp lamp")
    == [row([chord([2, 0, 1], 3), chord([1, 2]), play(2)])]
}

test "'and' needs a lot on each side" {
  row = each(
    "bed - and lamp",
    "bed and",
    "and bed",
    "bed, and lamp",
    "bed and, lamp",
    "bed and - lamp",
    "bed and and lamp",
    "bed and\nlamp",
    "bed and. lamp",
    "bed and # lamp",
    "bed and going",
    "bed and meanwhile lamp",
    "bed meanwhile and lamp",
    "bed meanwhile lamp and",
    "bed and sold",
    "bed and key",
    "bed and pedal down",
    "bed and \"lamp\"",
    "bed. Going and lamp",
  )
  expect complaint("Lots: bed, lamp\n{row}") == "2: \"and\" has to join two lots"
}

test "a chord has up to four different lots, and a sale has only one" {
  lots = "Lots: bed, clock, chair, lamp, hat_stand\n"
  four = "bed and clock and chair and lamp"
  expect complaint("{lots}{four}") == "none"
  expect complaint("{lots}{four} and hat_stand") == "2: a chord has at most four lots"
  expect complaint("{lots}bed and lamp and BED") == "2: the bed is in that chord twice"
  expect complaint("{lots}bed and sofa") == "2: there's no sofa among the lots"
  expect complaint("{lots}Sold, the bed and lamp!")
    == "2: a sale has to end its sentence, as in: Sold, the lamp!"
}

test "Meanwhile gives a left hand to the row before it, on its line or a later one" {
  between = each(" ", ". ", "., ", "...\n\n", "\n# oom-pah\n. ! ")
  word = each("Meanwhile ", "meanwhile, ", "MEANWHILE: ", "Meanwhile , ")
  script = parse("Lots: wardrobe, bed, lamp\nlamp - - -{between}{word}wardrobe bed and lamp - ,")
  expect script.calls
    == [Said { line: 2, call: :row([play(2, 4)], [play(0), chord([1, 2], 2), :breathe]) }]
}

test "a left hand is ended like a row, and only its first comma is punctuation" {
  expect calls("lamp, meanwhile: , bed going lamp")
    == [:row([play(2), :breathe], [:breathe, play(1)]), :going, row([play(2)])]
  expect calls("lamp meanwhile,,\nbed") == [:row([play(2)], [:breathe]), row([play(1)])]
  expect calls("lamp \"Meanwhile, bed.\"") == [row([play(2)]), :card("Meanwhile, bed.")]
}

test "Meanwhile has to come straight after a row" {
  before = each("", "bed. Going", "bed. Sold", "bed. Key", "bed \"Oh.\"", "bed meanwhile lamp")
  expect complaint("Lots: bed, lamp\n{before}\nMeanwhile bed")
    == "3: \"Meanwhile\" has to follow a row"
  expect complaint("Lots: bed\nbed - meanwhile bed meanwhile bed")
    == "2: \"Meanwhile\" has to follow a row"
  expect complaint("Lots: meanwhile")
    == "1: 'meanwhile' is part of his patter, so it can't be a lot"
}

test "a left hand needs something to play, and no more beats than its row" {
  said = "Lots: bed, lamp\nbed and lamp - ,\nMeanwhile"
  nothing = each("", ",", ":", ". bed", "\nbed", " # bed", ", going", " \"Oh.\"", " meanwhile bed")
  expect complaint("{said}{nothing}") == "3: the left hand has nothing to play"
  expect complaint("{said}: , bed and lamp -") == "none"
  expect complaint("{said}: , bed - -") == "3: the left hand is longer than its row"
  expect complaint("{said} - bed") == "3: a dash has to follow the note that it holds"
}

test "the pedal ends a row or a left hand, and takes a comma" {
  expect calls("lamp PEDAL DOWN, going, Pedal up bed, pedal Down , , bed") == [
    row([play(2)]),
    :pedal(true),
    :going,
    :pedal(false),
    row([play(1), :breathe]),
    :pedal(true),
    row([:breathe, play(1)]),
  ]
  expect calls("lamp meanwhile bed pedal down") == [:row([play(2)], [play(1)]), :pedal(true)]
  expect complaint("Lots: bed\nbed\nPedal down.\nMeanwhile, bed")
    == "4: \"Meanwhile\" has to follow a row"
}

test "Pedal needs its own word, straight after it" {
  after =
    each("", "\ndown", ". Down", ", down", " # down", " bed", " downs", " pedal up", " \"up\"")
  expect complaint("Lots: bed\nbed pedal{after}") == "2: \"Pedal\" needs \"down\" or \"up\""
}

test "down and up can be lots, but pedal can't" {
  expect parse("Lots: down, up\ndown up pedal down up down").calls.map(said => said.call)
    == [row([play(0), play(1)]), :pedal(true), row([play(1), play(0)])]
  expect complaint("Lots: bed, pedal") == "1: 'pedal' is part of his patter, so it can't be a lot"
}

test "commas in the rest of his patter aren't breaths" {
  expect calls("lamp going once, going twice, sold! Key, bed")
    == [row([play(2)]), :going, :going, :sold(none, ""), :key, row([play(1)])]
}

test "a comma that touches a stop or a card isn't a breath, so it doesn't replace the row" {
  tune = row([play(2), play(1)])
  expect calls("lamp bed. Going..., going…, gone!") == [tune, :going, :going, :sold(none, "")]
  expect calls("lamp bed. Going, \"Any more?\", going")
    == [tune, :going, :card("Any more?"), :going]
  expect calls("\"Oh.\" , bed. , bed")[1..] == [row([:breathe, play(1)])].repeat(2)
}

test "a sale may name its lot and its buyer" {
  expect calls(each("Sold lamp", "Sold, the lamp!", "Gone: lamp.")) == [:sold(2, "")]
  expect calls("Sold to No  9 # hm") == [:sold(none, "No 9")]
  expect calls("Sold, the bed, to Mrs. Pike-Jones. Going") == [:sold(1, "Mrs. Pike-Jones"), :going]
}

test "a lot that's spelled like a title is an afterthought only if the name ends there" {
  expect complaint("Lots: rev\nSold to Ann, Rev. Pike!") == "none"
  expect complaint("Lots: rev\nSold to Ann, the rev.")
    == "2: a sale has to end its sentence, as in: Sold, the lamp!"
}

test "only a title's stop is part of a buyer's name" {
  expect calls("Sold to J Smith. Sold to Capt. Lamp!")
    == [:sold(none, "J Smith"), :sold(none, "Capt"), row([play(2)])]
  expect calls("Sold to Ann·Mr. Lamp!") == [:sold(none, "Ann·Mr. Lamp")]
  expect calls("Sold to Baker St! Going. Sold to Baker St. Going.")
    == [:sold(none, "Baker St"), :going, :sold(none, "Baker St. Going")]
}

test "a # that touches a word is the mistake, whatever else cutting it off would cause" {
  said = each(
    "Lots: c, c#, d",
    "Lots: a#",
    "Lots: é#",
    "Lots: c. c f#",
    "Lots: c. c#1",
    "Lots: c. Sold c#1",
    "Lots: c. Sold to Ann#",
    "Lots: c. Sold to bidder #1#",
    "Lots: c. Sold to Ann! c#1",
    "c#",
    "Lots: c. and#",
    "Lots: c. c and going#",
    "Lots: c. c meanwhile going#",
    "Lots: c. c meanwhile c c going#",
    "Lots: c. Sold c c#",
    "Lots: c. Sold to#12",
    "Lots: c. Sold to Ann, going#",
  )
  expect complaint(said) == "1: a comment needs a space before its #"
}

test "a mistake that comes before a # is reported first" {
  expect complaint("Lots: c c d#") == "1: the c is listed twice"
  expect complaint("Lots: c. {each("once", "twice", "to")} c#").starts_with("1: there's no ")
  expect complaint("Lots: c. Sold to Ann, {each("going#1", "going Bob#", "c, Bob#")}")
    == "1: a sale has to end its sentence, as in: Sold, the lamp!"
}

test "only a buyer's name keeps a # before a digit" {
  expect calls("bed #1\n#2\nSold bed #3\nSold to Ann!#4\n\"Oh\"#5 f#")
    == [row([play(1)]), :sold(1, ""), :sold(none, "Ann"), :card("Oh")]
  name = each("Ann", "Ann (again)", "Ann ❤\u{fe0f}", "bidder #１２")
  expect calls("Sold to {name} # 1") == [:sold(none, name)]
  expect calls("Sold to Ann ❤\u{fe0f}# Hm") == [:sold(none, "Ann ❤\u{fe0f}")]
}

test "words in quotes are a title card" {
  expect calls("bed \"Lot #9.  Sold?\" “Oh.”")
    == [row([play(1)]), :card("Lot #9. Sold?"), :card("Oh.")]
}

test "a card can quote, and ends at the quote that pairs with its first" {
  expect calls("“Mine says \"bed\".”") == [:card("Mine says \"bed\".")]
  expect calls("\"Mine says “home sweet home”.\"") == [:card("Mine says “home sweet home”.")]
  expect calls("“Mine says “sold, the bed”.”, going, sold, the bed!")
    == [:card("Mine says “sold, the bed”."), :going, :sold(1, "")]
  expect calls("”Mine says “bed”.”") == [:card("Mine says “bed”.")]
  expect complaint("Lots: bed\nbed.\n“Oh.\"\nGoing.") == "3: a title card has no closing quote"
}

test "straight quotes inside straight ones make two cards" {
  expect calls("\"Mine says \"bed\".\"") == [:card("Mine says"), row([play(1)]), :card(".")]
}

test "a mistake says where it is and what's wrong" {
  expect complaint(each("", "lamp bed")) == "1: {lots_come_first}"
  expect complaint("Lots:") == "1: there are no lots in the list"
  expect complaint("Lots: bed, Bed") == "1: the bed is listed twice"
  expect complaint("Lots: key") == "1: 'key' is part of his patter, so it can't be a lot"
  expect complaint("Lots: bed\nLots: lamp") == "2: he has listed the lots already"
  expect complaint("Lots: bed\n\nbed sofa") == "3: there's no sofa among the lots"
  expect complaint("Lots: bed\nbed * bed") == "2: expected the name of a lot, but found '*'"
  expect complaint("Lots: bed\nbed \u{2800}") == "2: expected the name of a lot, but found U+2800"
  expect complaint("Lots: bed\nSold the") == "2: expected the name of a lot"
  expect complaint("Lots: bed\nbed, -") == "2: a dash has to follow the note that it holds"
  expect complaint("Lots: bed\nSold bed bed")
    == "2: a sale has to end its sentence, as in: Sold, the lamp!"
  expect complaint("Lots: bed\n\"Oh") == "2: a title card has no closing quote"
  expect complaint("Lots: bed\n\" \"") == "2: a title card has no words"
}

test "there can be as many lots as the piano has notes" {
  names = crates(53)
  expect parse("Lots: {names[..52].join(", ")}").lots.size == 52
  expect complaint("Lots: {names.join(", ")}") == "1: the piano has notes for only 52 lots"
}

const fragments: List<Text> = [
  "bed", "lamp", " ", " ", "\n", ",", "-", ".", "\"", "#", ":", "é", "*", " going ", " sold ",
  " to ", " the ", " key ", " Mr", " and ", " meanwhile ", " pedal ", " down ", " up ",
]

test "any jumble of patter is read or refused" (picks: List<u8>, noise: Text) {
  jumble = picks.map(pick => choose(fragments, pick)).join("")
  _ = complaint("Lots: bed, lamp\n{jumble}{noise}")
  _ = complaint("Lots{jumble}{noise}")
}

type Holds = Int where 0 <= it <= 20
type Others = List<u8> where it.size <= 3
type Sound = note(lot: u8, others: Others, holds: Holds) | breath

// Part of what's on a card: patter that would mean something outside it, or a quote.
type Scrap = patter(u8) | straight | opening | closing
type Opening = straight | curly | backward

const scraps: List<Text> = ["crate0", "Going, crate0?", " Sold crate0! ", ", ", "-", "#", " Key."]

// Returns the quote that opens a card, its words, and the quote that closes it. A straight card may
// hold any curly quotes, and a curly one holds any straight quotes, and curly ones in pairs.
fn card_of(opening: Opening, contents: [Scrap]) -> (Text, Text, Text) {
  var words = "", open_quotes = 0
  for scrap in contents {
    match (opening, scrap) {
      (_, :patter(pick)) => words += choose(scraps, pick)
      (:straight, :straight) => words += "'"
      (_, :straight) => words += "\""
      (:straight, :opening) => words += "“"
      (:straight, :closing) => words += "”"
      (_, :closing) if open_quotes > 0 => {
        words += "”"
        open_quotes -= 1
      }
      else => {
        words += "“"
        open_quotes += 1
      }
    }
  }

  if words.is_blank() { words = "Oh." }
  words = "{words}{"”".repeat(open_quotes)}".words().list().join(" ")
  match opening {
    :straight => ("\"", words, "\"")
    :curly => ("“", words, "”")
    :backward => ("”", words, "”")
  }
}

test "a card that lacks its own closing quote is refused, whatever else is on its line or the next" (
  opening: Opening,
  contents: List<Scrap>,
) {
  (first, words, last) = card_of(opening, contents)
  wrong = each("", "“", if opening == :straight { "”" } else { "\"" })
  expect complaint("Lots: crate0\n{first}{words}{wrong}\n{last}")
    == "2: a title card has no closing quote"
}

type Sentence =
  | tune(first: Sound, rest: List<Sound>)
  | duet(first: Sound, rest: List<Sound>, other: Sound, pause: u8)
  | again
  | sale(lot: u8?, has_buyer: Bool)
  | aside(Opening, List<Scrap>)
  | door
  | foot(is_down: Bool)

fn steps_for(sounds: [Sound], lots: scale.LotCount) -> List<Step> {
  sounds.map(sound => match sound {
    :note(pick, others, holds) => step_of([pick] + others, holds, lots)
    :breath => :breathe
  })
}

// A sentence in his words, and the call that it should be read as.
fn written(sentence: Sentence, lots: scale.LotCount) -> (Text, Call) {
  names = crates(lots).map(name => name.replace("crate", "Crate"))
  match sentence {
    :tune(first, rest) => {
      tune = steps_for([first] + rest, lots)
      (write_row(tune, names, " -"), row(tune))
    }
    :duet(first, rest, other, pick) => {
      // The tune has all of the left hand and more, so it's never the shorter.
      (tune, left) = (steps_for([other, first] + rest, lots), steps_for([first] + rest, lots))
      pause = choose(pauses_after(none) + [" "], pick)
      words = "{write_row(tune, names, " -")}{pause}Meanwhile, {write_row(left, names, " -")}"
      (words, :row(tune, left))
    }
    :again => ("Going", :going)
    :sale(pick, has_buyer) => {
      lot: Lot? = if pick is some(number) { Int(number) % lots } else { none }
      what: Text = if lot is some(named) { ", the crate{named}" } else { "" }
      if has_buyer {
        ("Sold{what}, to Dr. Crate0", :sold(lot, "Dr. Crate0"))
      } else {
        ("Sold{what}", :sold(lot, ""))
      }
    }
    :aside(opening, contents) => {
      (first, words, last) = card_of(opening, contents)
      ("{first}{words}{last}", :card(words))
    }
    :door => ("Key", :key)
    :foot(is_down) => (if is_down { "Pedal down" } else { "Pedal up" }, :pedal(is_down))
  }
}

// What he may put between one sentence and the next.
fn pauses_after(call: Call?) -> List<Text> {
  var pauses: List<Text> = ["\n", "\r\n", " # Going.\n"]
  for stop in [".", "!", "?", ";", "…", "...", "?!", " . . ."] {
    pauses.extend(["{stop} ", "{stop}, ", "{stop},\n"])
  }

  if call is some(:going | :key | :pedal(_) | :card(_)) { pauses.extend([", ", ",\n"]) }
  pauses
}

test "what's written is what's read, however it's punctuated and for a list of any length" (
  lots: scale.LotCount,
  sentences: List<(Sentence, u8)>,
) {
  names = crates(lots)
  var text = "Lots: {names.join(", ")}", expected = List<Said>(), line = 1
  for (sentence, pick) in sentences {
    (words, call) = written(sentence, lots)
    pause = choose(pauses_after(expected.last()?.call), pick)
    line += pause.count("\n")
    text += "{pause}{words}"
    expected.push(Said { line, call })
    line += words.count("\n")
  }

  expect parse(text) == Script { lots: names, calls: expected }
}

// What can follow a comma and still be part of a name, though it's close to his patter.
const descriptions: List<Text> = [
  "Ann",
  "Mr. Key",
  "Dr. Crate0",
  "the lady with the crate0",
  "the crate0 collector",
  "crate0 Jr",
  "crate0-Smith",
  "the sofa",
  "the",
  "Keys and Son",
  "a going concern",
  "once removed",
  "Key's man",
]

const sale_endings: List<Text> = ["", "!", ".", " …", ",", " , ", " # Hm", " \"Oh.\"", "\nKey"]

// Parts of a buyer's name, each after a comma.
fn described(picks: [u8]) -> Text { picks.map(pick => ", {choose(descriptions, pick)}").join("") }

test "a buyer's name is kept whole, however many commas it has" (picks: List<u8>, ending: u8) {
  buyer = "{each("Ann", "Key", "the crate0")}{described(picks)}"
  script = parse("Lots: crate0\nSold to {buyer}{choose(sale_endings, ending)}")
  expect script.calls[0].call == :sold(none, buyer)
}

// Something that he'd expect to be heard.
type Afterthought = says(Sentence) | gone | left_hand | lot(article: u8, lot: u8)

test "no patter or lot is lost in a buyer's name, wherever it comes" (
  lots: scale.LotCount,
  before: List<u8>,
  afterthought: Afterthought,
  after: List<u8>,
  ending: u8,
) {
  words: Text = match afterthought {
    :says(:tune(_, _) | :duet(_, _, _, _) | :aside(_, _)) => return
    :says(sentence) => written(sentence, lots).0
    :gone => "GONE"
    :left_hand => "meanwhile crate0"
    :lot(article, lot) => "{choose(["", "a ", "an ", "The "], article)}Crate{Int(lot) % lots}"
  }

  names = crates(lots)
  buyer = "{each("Ann", "Mr.", "")}{described(before)}{each(", ", ",", " ,, ")}{words}"
  sale = "Sold to {buyer}{described(after)}{choose(sale_endings, ending)}"
  expect complaint("Lots: {names.join(", ")}\n{sale}")
    == "2: a sale has to end its sentence, as in: Sold, the lamp!"
}

// What a script is read as, or else what's wrong with it.
fn reading(text: Str) -> (Script?, Text) {
  script = parse(text) catch Mistake(mistake) { return (none, "{mistake.line}: {mistake.message}") }
  (script, "")
}

test "wherever a # is put outside a card, it's refused after a word and is a comment otherwise" (
  sentence: Sentence,
  place: u16,
) {
  if sentence is :aside(_, _) { return }
  text = "Lots: the crate0, crate1 and crate2\n{written(sentence, 3).0}!"
  kept = text.first_bytes(Int(place) % (text.size + 1))
  marked = reading("{kept}#{each("", " Going.", "x", "#1")}")
  if kept.bytes.last() is some(last) and (last.is_letter() or last.is_digit()) {
    expect marked.1 == "{1 + kept.count("\n")}: a comment needs a space before its #"
  } else {
    expect marked == reading(kept)
  }
}

test "a # before a digit stays in a buyer's name, wherever it comes" (
  before: List<u8>,
  number: u16,
  after: List<u8>,
) {
  first = each("", "Mr.", "Ann,", "Ann, crate0", "Ann, the", "bidder{described(before)}")
  buyer = "{first}{each("", " ")}#{number}{described(after)}".trim()
  expect parse("Lots: crate0\nSold to {buyer}! Going. #{number} Key").calls.map(said => said.call)
    == [:sold(none, buyer), :going]
}

const syllables: List<Text> = ["col", "going", "the", "é", "7", "تخت", "ප්", "රධාන", "क्"]
const joiners: List<Text> = ["\u{200c}", "\u{200d}", "·", "\u{200d}\u{200c}"]

type Joints = List<(u8, u8)> where it.size >= 1

test "any word with joiners inside it is one lot, and one at its edge isn't part of it" (
  first: u8,
  joints: Joints,
) {
  var name = choose(syllables, first)
  for (joiner, syllable) in joints {
    name += choose(joiners, joiner) + choose(syllables, syllable)
  }

  script = parse("Lots: bed {name}\n{name}- bed and {name}. Sold, the {name}, to {name}!")
  expect script.lots == ["bed", name]
  expect script.calls.map(said => said.call) == [row([play(1, 2), chord([0, 1])]), :sold(1, name)]
  expect complaint("Lots: {name}\nSold to Ann, {name}").starts_with("2: a sale has to end")
  expect complaint("Lots: {name}#") == "1: a comment needs a space before its #"

  (joiner, shown) = each(("\u{200c}", "U+200C"), ("\u{200d}", "U+200D"), ("·", "'·'"))
  stray = each("{name}{joiner}", "{joiner}{name}", "{name}{joiner} bed", "bed{joiner}, {name}")
  expect complaint("Lots: {stray}") == "1: expected the name of a lot, but found {shown}"
}

test "no invisible character is quoted where a lot should be" {
  ranges = unicode.category_ranges(each("Cc", "Cf")) else panic("it's a category")
  for range in ranges.chunks(2) {
    for code in range[0]..=range[1] {
      c = Char.of(u32(code)) else panic("it isn't a character")
      if c.is_space() { continue }
      expect complaint("Lots: bed {c}")
        == "1: expected the name of a lot, but found U+{code.hex(4).upper_ascii()}"
    }
  }
}
