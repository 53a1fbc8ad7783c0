import ./listener { lone_note }
import ./scripts { after_listing, choose, sale_of, step_of, write_row }

fn with_three_lots(text: Str) -> Sale { sale_of("Lots: bed, chair, lamp.\n{text}") }

// Spells out the cues between the list of lots and the end, with holes in parentheses.
fn heard(text: Str) -> Text {
  sale = with_three_lots(text)
  after_listing(sale).filter_map(cue => spell(sale, cue)).join(" ")
}

fn spell_stroke(sale: Sale, stroke: Stroke) -> Text {
  :play(chord) = stroke.step else return ",:{stroke.length}"
  names = chord.lots.map(lot => if stroke.holes.has(lot) {
    "({sale.lots[lot]})"
  } else {
    "{sale.lots[lot]}"
  })

  "{names.join("+")}:{stroke.length}"
}

fn spell(sale: Sale, cue: Cue) -> Text? {
  match cue.event {
    :step(_, _) => spell_stroke(sale, try cue.stroke())
    :gavel(some(lot), _) => "SOLD:{sale.lots[lot]}"
    :gavel(none, _) => "SOLD"
    :key => "KEY"
    :heading(_, _) | :card(_) | :end => none
  }
}

fn refusal(text: Str) -> (Int, Text)? {
  _ = with_three_lots(text) catch Mistake(mistake) { return (mistake.line, mistake.message) }
  none
}

test "each lot sounds once as he lists it" {
  sale = with_three_lots("")
  expect sale.cues.filter_map(cue => spell(sale, cue))
    == ["bed:14700", "chair:14700", "lamp:14700", ",:14700"]
}

test "Going repeats the row faster each time, and a new row starts slow" {
  expect heard("lamp -, going, going. bed")
    == "lamp:29400 ,:14700 lamp:26460 ,:13230 lamp:24054 ,:12027 bed:14700"
}

test "a card or the key ends a row" {
  expect heard("lamp \"Oh.\" bed. Going") == "lamp:14700 bed:14700 bed:13230"
  expect heard("lamp key bed. Going") == "lamp:14700 KEY bed:14700 bed:13230"
}

test "a sold note leaves a rest of its own length" {
  expect heard("lamp - - bed. Sold lamp. lamp - - bed. Going")
    == "lamp:44100 bed:14700 SOLD:lamp (lamp):44100 bed:14700 (lamp):39690 bed:13230"
}

test "a bare Sold works back through the row, and then falls on the empty room" {
  expect heard("chair lamp bed. Sold. Sold. Sold. Sold. Key")
    == "chair:14700 lamp:14700 bed:14700 SOLD:bed SOLD:lamp SOLD:chair SOLD KEY"
}

test "a sale takes its lot out of a chord, and a bare Sold goes by the order it's written in" {
  expect heard("chair lamp and bed -. Sold. Going. Sold. Going")
    == "chair:14700 lamp+bed:29400 SOLD:bed chair:13230 lamp+(bed):26460 SOLD:lamp "
      + "chair:12027 (lamp)+(bed):24054"
}

test "he can't say what makes no sense" {
  expect refusal("Going") == (2, Refusal.no_row.message)
  expect refusal("Sold bed\nSold bed") == (3, Refusal.already_sold.message)
  expect refusal(each("Sold", "bed. Sold. Sold")) == (2, Refusal.nothing_offered.message)
}

test "a row of breaths plays once, and Going can't repeat it" {
  row = each(", ,", ", , meanwhile: ,")
  expect heard("bed. {row}") == "bed:14700 ,:14700 ,:14700"
  between = each("", "Key", "Sold bed", "\"Oh.\"", "Pedal down")
  expect refusal("bed meanwhile lamp\n{row}\n{between}\nGoing")
    == (5, "the latest row has only breaths")
}

test "Going repeats a row whose only lots are in the left hand, or are sold" {
  expect left_hands(", , meanwhile: , bed. Sold bed. Going")[1] == "0 ,:13230, 13230 (bed):13230"
  expect heard("bed. Sold. Going") == "bed:14700 SOLD:bed (bed):13230"
}

test "the house is sold only once" {
  emptied = "bed chair lamp. Sold! Sold! Sold!"
  between = each("", "bed lamp - , going.", "Key.", "\"Now, where did I put it?\"")
  again = each("Sold to Bob!", "Gone.")
  expect refusal("{emptied}\nSold to Ann! {between}") is none
  expect refusal("{emptied}\nSold to Ann! {between}\n{again}") == (4, "the house is sold already")
}

test "a beat can't shrink to a click, and a sale has to fit in a WAV" {
  expect heard("bed{" going".repeat(291)}").ends_with("bed:442 bed:441")
  expect refusal("bed{" going".repeat(292)}") == (2, Refusal.too_fast.message)
  expect with_three_lots("bed{"-".repeat(146_074)}").length > max_samples - 14_700
  expect refusal("bed{"-".repeat(146_076)}") == (2, Refusal.too_long.message)
}

type Piece = bed | chair | lamp
type Holds = Int where 0 <= it <= 3
type Remark = tune(first: (Piece, Holds), rest: List<(Piece, Holds)>) | going | sold(Piece)

test "a sale agrees with a plain model" (remarks: List<Remark>) {
  var text = "", expected = List<Text>(), gone = Set<Piece>()
  var tune = List<(Piece, Holds)>(), tempo = 180
  for remark in remarks {
    match remark {
      :tune(first, rest) => {
        tune = [first] + rest
        tempo = 180
        text += "{tune.map(((piece, holds)) => "{piece.name}{"-".repeat(holds)}").join(" ")}\n"
      }
      :going => {
        if tune.is_empty() { continue }
        tempo += 20
        text += "Going.\n"
      }
      :sold(piece) => {
        if gone.has(piece) { continue }
        gone.add(piece)
        text += "Sold, the {piece.name}!\n"
        expected.push("SOLD:{piece.name}")
        continue
      }
    }

    for (piece, holds) in tune {
      name: Text = if gone.has(piece) { "({piece.name})" } else { piece.name }
      expected.push("{name}:{(1 + holds) * (44_100 * 60 / tempo)}")
    }
  }

  expect heard(text) == expected.join(" ")
}

// Spells out the left hand of each row and each "Going", from the first beat of its row.
fn left_hands(text: Str) -> List<Text> {
  sale = with_three_lots(text)
  after_listing(sale).filter_map(cue => {
    :heading(_, left) = cue.event else return none
    some(left.map(stroke => "{stroke.start - cue.start} {spell_stroke(sale, stroke)}").join(", "))
  })
}

test "the left hand repeats, is cut off with its row, and loses only what's sold" {
  expect left_hands("lamp - chair lamp -\nMeanwhile, bed chair and lamp -\nSold chair. Going. bed")
    == [
      "0 bed:14700, 14700 chair+lamp:29400, 44100 bed:14700, 58800 chair+lamp:14700",
      "0 bed:13230, 13230 (chair)+lamp:26460, 39690 bed:13230, 52920 (chair)+lamp:13230",
      "",
    ]
}

test "the left hand plays under the row's last breath, and a hole is cut short too" {
  expect left_hands("Sold bed. lamp - - - , meanwhile: , bed -")
    == ["0 ,:14700, 14700 (bed):29400, 44100 ,:14700, 58800 (bed):14700"]
}

test "a bare Sold ignores the left hand" {
  expect heard("lamp meanwhile bed. Sold") == "lamp:14700 SOLD:lamp"
  expect refusal("lamp\nMeanwhile bed\nSold!\nSold!") == (5, Refusal.nothing_offered.message)
}

test "a row that's too long for a WAV is refused on its own line, whatever is under it" {
  expect refusal("bed{"-".repeat(146_100)}\nMeanwhile lamp") == (2, Refusal.too_long.message)
}

type Touch = (List<Piece>, Holds)  // With no pieces, it's a breath.
type Touches = List<Touch> where it.size <= 8

type Patter =
  | row(Touch, Touches, left: Touches)
  | breaths(left: Touch?)
  | going
  | sold(Piece?)
  | card
  | key

type Patters = List<Patter> where it.size <= 12

fn beats_in(touches: [Touch]) -> Int {
  touches.sum(((pieces, holds)) => if pieces.is_empty() { 1 } else { 1 + holds })
}

fn has_pieces(touches: [Touch]) -> Bool { touches.any(((pieces, _)) => not pieces.is_empty()) }

fn words_for(touches: [Touch]) -> Text {
  steps = touches.map(((pieces, holds)) => step_of(pieces.map(piece => u8(Int(piece))), holds, 3))
  write_row(steps, ["bed", "chair", "lamp"])
}

// A plain model of the left hand: it writes out one word for each beat, and reads them round.
fn left_by_beats(left: [Touch], beats: Int, gone: Set<Piece>) -> List<Text> {
  var words = List<Text>()
  for (pieces, holds) in left {
    names =
      Set.of(pieces).keys().map(piece => if gone.has(piece) { "({piece})" } else { "{piece}" })
    words.push(if pieces.is_empty() { "," } else { names.join("+") })
    if not pieces.is_empty() { words.grow_by(holds, "-") }
  }

  if words.is_empty() { [] } else { List.filled_by(beats, beat => words[beat % words.size]) }
}

fn beats_played(sale: Sale, heading: Cue, beat: Int) -> List<Text> {
  :heading(_, left) = heading.event else panic("it isn't a heading")
  var words = List<Text>()
  for stroke in left {
    expect stroke.start == heading.start + words.size * beat and stroke.length % beat == 0
    words.push(spell_stroke(sale, stroke).cut(':').0)
    words.grow_by(stroke.length / beat - 1, "-")
  }

  words
}

test "the left hand agrees with a plain model, and never moves anything" (said: Patters) {
  var both = "", alone = "", tune = List<Touch>(), left = List<Touch>(), tempo = 180
  var gone = Set<Piece>(), expected = List<(Int, List<Text>)>(), needs_left_hand = false
  for sentence in said {
    var words = "", meanwhile = ""
    match sentence {
      :breaths(under) => {
        (tune, left, tempo) = (List.filled(4, ([], 0)), [], 180)
        words = words_for(tune)
        if under is some(touch) {
          (left, meanwhile) = ([touch], " Meanwhile: {words_for([touch])}")
        }
      }
      :row(first, rest, under) => {
        (tune, left, tempo) = ([first] + rest, under, 180)
        while beats_in(left) > beats_in(tune) { _ = left.pop() }
        words = words_for(tune)
        if not left.is_empty() { meanwhile = " Meanwhile: {words_for(left)}" }
      }
      :going => {
        if tune.is_empty() { continue }
        if not has_pieces(tune + left) {
          expect refusal("{both}Going") == (2 + both.count("\n"), Refusal.only_breaths.message)
          continue
        }

        if not has_pieces(tune) { needs_left_hand = true }
        (words, tempo) = ("Going", tempo + 20)
      }
      :sold(named) => {
        offered =
          tune.flat_map(((pieces, _)) => Set.of(pieces).keys()).filter(piece => not gone.has(piece))
        piece = named else offered.last() else continue
        if not gone.add(piece) { continue }
        words = if named is none { "Sold" } else { "Sold {piece}" }
      }
      :card => words = "\"Oh.\""
      :key => words = "Key"
    }

    both += "{words}{meanwhile}\n"
    alone += "{words}\n"
    if sentence is :row(_, _, _) | :breaths(_) | :going {
      expected.push((44_100 * 60 / tempo, left_by_beats(left, beats_in(tune), gone)))
    }
  }

  sale = with_three_lots(both)
  headings = after_listing(sale).filter(cue => cue.event is :heading(_, _))
  expect headings.size == expected.size
  for at, (beat, words) in expected { expect beats_played(sale, headings[at], beat) == words }
  expect Set.of(sale.sold.map(lot => Piece.all[lot])) == gone

  silenced = sale.cues.map(cue => {
    if cue.event is :heading(heading, _) {
      Cue { ..cue, event: :heading(heading, []) }
    } else {
      cue
    }
  })

  if needs_left_hand {
    expect refusal(alone)?.1 == Refusal.only_breaths.message
  } else {
    expect silenced == with_three_lots(alone).cues
  }
}

test "the pedal starts up, and has to move when he says so" {
  expect refusal("bed\nPedal up") == (3, "the pedal is up already")
  expect refusal("Pedal down\nbed. Going. Sold. Key\nPedal down")
    == (4, "the pedal is down already")
  expect refusal("Pedal down. Pedal up\nPedal up") == (3, "the pedal is up already")
  expect refusal("Pedal down. Going") == (2, Refusal.no_row.message)
}

test "Going keeps getting faster across a change of pedal" {
  expect heard("lamp pedal down, going, pedal up, going") == "lamp:14700 lamp:13230 lamp:12027"
}

// Where the pedal is in each cue after the list of lots.
fn pedals(text: Str) -> List<Pedal> { after_listing(with_three_lots(text)).map(cue => cue.pedal) }

test "each cue has the pedal as he last put it" {
  (first, second) = (Pedal.down(5 * 14_700), Pedal.down(5 * 14_700 + 13_230))
  expect pedals("bed. Pedal down. Going. Pedal up, pedal down. Key. Pedal up")
    == [:up, :up, first, first, second, :up]
}

test "a change of pedal after a sale comes before the card, whether it's his own or written" {
  expect pedals("Pedal down. Sold bed. Pedal up. {each("", "\"Oh.\"")}")
    == [:down(4 * 14_700), :up, :up]
}

const sentences: List<Text> = [
  "bed chair -",
  "lamp , meanwhile bed",
  "bed and lamp",
  "Going",
  "Sold.",
  "Sold chair.",
  "Key",
  "\"Oh.\"",
]

// The cues of a script, with no regard to the pedal, or else why it's refused.
fn timing(text: Str) -> (List<Cue>, Text) {
  sale = with_three_lots(text) catch Mistake(mistake) { return ([], mistake.message) }
  (sale.cues.map(cue => Cue { ..cue, pedal: :up }), "")
}

type Changes = Int where 0 <= it <= 2
type Pedaled = List<(u8, Changes)> where it.size <= 12

test "with a full stop in the pedal's place, everything happens at the same time" (said: Pedaled) {
  var pedaled = "bed chair lamp\n", stopped = "bed chair lamp\n", is_down = false
  for (pick, changes) in said {
    sentence = choose(sentences, pick)
    pedaled += sentence
    stopped += sentence
    for _ in 0..changes {
      is_down = not is_down
      pedaled += if is_down { " pedal down" } else { " pedal up" }
      stopped += "."
    }

    pedaled += "\n"
    stopped += "\n"
    expect timing(pedaled) == timing(stopped)
  }
}

fn cards(text: Str) -> List<Text> {
  with_three_lots(text).cues
    .filter_map(cue => if cue.event is :card(words) { some(words) } else { none })
}

test "a title card interrupts after a sale, unless the script has its own" {
  expect cards("Sold bed. Pedal down. \"Pity.\"") == ["Pity."]
  expect cards("lamp. Sold") == ["Curious. I have one just like it."]
  expect cards("Sold bed. \"Pity.\" Sold chair. lamp") == ["Pity.", "Mine has one short leg, too."]
}

test "a card, a gavel, the key and the end each take their time" {
  // The card has five characters in six bytes.
  lengths = after_listing(with_three_lots("Sold bed. \"Olé!?\" Key")).map(cue => cue.length)
  expect lengths == [1500, 1200, 3200, 2500].map(ms => 441 * ms / 10)
}

test "a word that a card quotes isn't a row, and its quotes take time to read" {
  card = "“Mine says \"bed\".”"
  expect refusal("{card}\nGoing.") == (3, Refusal.no_row.message)
  expect after_listing(with_three_lots(card))[0].length == 441 * (1000 + 40 * 16) / 10
}

const sample: [u8] = embed "../samples/house-clearance.txt"

test "the sample ends with only the gavel and his door key" {
  sale = sale_of(sample.utf8_lossy())
  last_note =
    sale.cues.find_last_where(cue => lone_note(cue) is not none) else panic("there are notes")
  ending = sale.cues[last_note + 1..].filter(
    cue => not (listener.is_lone_hole(cue) or cue.event is :step(:breathe, _))
  )
  expect ending.filter_map(cue => spell(sale, cue)) == ["SOLD:bed", "SOLD", "KEY"]
}

const waltz: [u8] = embed "../samples/last-waltz.txt"

test "the waltz is in three time, with a left hand under every row, and loses all its furniture" {
  script = patter.parse(waltz.utf8_lossy())
  for said in script.calls {
    :row(tune, left) = said.call else continue
    expect not left.is_empty() and [tune, left].all(hand => patter.count_beats(hand) % 3 == 0)
  }

  expect conduct(script).sold.size == script.lots.size
}
