// These tests run the real main on a simulated machine.
import server/scenarios { CommandResult, read_file, read_file_bytes, run_command, write_file }
import ./reader
import ./scripts { crates, sale_of }

const script = "Lots: bed, lamp.\nlamp bed\n"

fn with_tool(scene: fn()) {
  scenarios.run(main, autostart: false, files: [("in", script)], scene)
}

fn failure(exit_code: u8, message: Str) -> CommandResult {
  CommandResult { exit_code, stderr: "everything-must-go: {message}\n" }
}

fn saved(path: Str) -> List<u8> { read_file_bytes(path) else panic("{path} wasn't saved") }

// The sound and the score that the command should make of `script`.
fn files_for(seed: u64) -> (List<u8>, List<u8>) {
  performance = sale_of(script)
  var wav = List<u8>(), svg = List<u8>()
  soundtrack.write(performance, seed, piece => wav.extend(piece))
  score.write(performance, seed, piece => svg.extend(piece))
  (wav, svg)
}

// Checks that the command accepts a script, and returns its score, which has to be the same
// wherever it goes.
fn score_for(input: Str) -> Text {
  var svg = ""
  with_tool(() => {
    expect run_command("-", input: input) == CommandResult {}
    expect saved("sale.wav").starts_with("RIFF")
    svg = saved("sale.svg").utf8_lossy()
    expect run_command("- --svg score.svg", input: input) == CommandResult {}
    expect read_file("score.svg") == svg and run_command("- --svg -", input: input).stdout == svg
  })

  svg
}

fn count_drawn(svg: Str, kind: Str) -> Int { svg.count("<g class=\"{kind}\"") }

fn notes_and_holes(svg: Str) -> (Int, Int) { (count_drawn(svg, "note"), count_drawn(svg, "hole")) }

// Checks that the command refuses a script with this message, and saves nothing, whichever files
// it's asked for.
fn check_refused(input: Str, message: Str) {
  with_tool(() => {
    for arguments in ["-", "- --wav a.wav", "- --svg a.svg"] {
      expect run_command(arguments, input: input) == failure(1, message)
    }

    for name in ["sale.wav", "sale.svg", "a.wav", "a.svg"] { expect read_file_bytes(name) is none }
  })
}

// Scripts that are accepted

test "chords and a left hand reach the sound and the score" with scenarios {
  cut_short = """
    Lots: wardrobe, bed, clock, chair, lamp
    lamp - chair clock -
    Meanwhile, wardrobe bed and clock -
    Sold, the bed!
    Going.
    """
  fullest = """
    Lots: wardrobe, bed, sofa, table, chair, clock, kettle, pike and lamp
    lamp and kettle and pike and clock - , meanwhile: , wardrobe and bed and sofa and clock -
    "Meanwhile, bed and lamp."
    Going, sold, the clock, to Ann and Bob! Going.
    chair - - - - - - - - - - -.
    # oom-pah-pah
    MEANWHILE wardrobe bed AND sofa bed and sofa. Going.
    """
  (input, notes, holes) = each((cut_short, 21, 2), (fullest, 73, 2))
  expect notes_and_holes(score_for(input)) == (notes, holes)
}

test "the pedal reaches the sound and the score" with scenarios {
  hanging = """
    Lots: wardrobe, bed, clock, chair, lamp
    Pedal down.
    wardrobe clock lamp ,
    "Do I hear more?"
    Pedal up.
    wardrobe clock lamp ,
    """
  going = """
    Lots: wardrobe, bed, clock, chair, lamp
    bed and lamp - clock chair
    Meanwhile, wardrobe bed
    PEDAL DOWN, going, going.
    """
  as_lots = """
    Lots: down, up
    down up pedal down up down
    "Pedal down."
    Pedal up, key.
    """

  // Each frame that's marked, and the samples in its first beat.
  (input, marked) =
    each((hanging, "1:14700"), (going, "3:13230 4:13230 5:12027 6:12027"), (as_lots, "2:14700"))
  var found = List<Text>()
  for at, picture in reader.read(score_for(input)) {
    if not picture.pedals.is_empty() { found.push("{at}:{picture.marks[0].length}") }
  }

  expect found.join(" ") == marked
}

test "cards that quote or have no spaces, and names of two words, reach the score" with scenarios {
  quoting = """
    Lots: bed, lamp
    bed lamp.
    “Mine says "home sweet home".”
    "Mine says “home sweet home”."
    “Mine says “sold, the bed”.”, going, sold, the bed!
    """
  crowded = """
    Lots: wardrobe, grandfather_clock, writing_desk, hat_stand, lamp.
    wardrobe grandfather_clock writing_desk hat_stand lamp - wardrobe wardrobe
    Sold, the grandfather_clock!
    Going.
    "おかしいな。私もこれとそっくり同じものを持っている。今朝まで寝室にあったはずなのだが。"
    """
  (input, cards, notes) = each((quoting, 4, 6), (crowded, 2, 18))
  svg = score_for(input)
  expect (count_drawn(svg, "card"), count_drawn(svg, "note")) == (cards, notes)
}

test "Armenian and Georgian lots and a card of arrows reach the score" with scenarios {
  input =
    "Lots: պահարան, մահճակալ, ժամացույց, საწოლი\n{"საწოლი ".repeat(8)}\n\"{"→".repeat(20)}\"\n"
  svg = score_for(input)
  expect (svg.count(">საწოლი<"), svg.count("→")) == (9, 20)
}

test "buyers, comments and breaths that are close to a mistake are still accepted" with scenarios {
  input = """
    Lots: bed, piano, clock, lamp
    , , ,
    Meanwhile, bed lamp
    Going.# f# is only a comment here
    piano clock lamp
    Sold to the lady with the lamp! Sold to Mr. Key! Sold to Ann, the piano teacher!
    "Lot#4, anyone?"
    Going.
    , ,
    Key.
    """
  svg = score_for(input)
  expect notes_and_holes(svg) == (13, 3)
  expect svg.contains(">The piano, to Ann, the piano teacher.<") and svg.contains("Lot#4")
}

test "a space parts two lots, a quote ends a sale, and a lone CR ends nothing" with scenarios {
  lines: List<Text> = [
    "\u{feff}Lots: grandfather clock, bed",
    "Gone: the grandfather, to Baker St. Going.",
    "# a lone CR doesn't end this\rsofa",
    "clock — bed, going once, going twice, sold to \"Lefty\"!",
  ]
  svg = score_for("{lines.join("\r\n")}\r\n")
  expect notes_and_holes(svg) == (9, 0)
  for words in ["The grandfather, to Baker St. Going.", "The bed.", "“Lefty”"] {
    expect svg.contains(">{words}<")
  }
}

test "a bidder's number is part of his name, and what follows it is heard" with scenarios {
  sales = "Lots: bed, lamp\nbed lamp. Sold to bidder #12! Sold to bidder#7! # both are gone\n"
  svg = score_for("{sales}Going.")
  expect svg.contains(">The lamp, to bidder #12.<") and svg.contains(">The bed, to bidder#7.<")
  expect count_drawn(svg, "hole") == 2
  check_refused("{sales}Sold, the bed!\n", "line 3: that lot is sold already")
}

test "a word with a joiner or a middle dot can be played and sold" with scenarios {
  (persian, catalan, sinhala) = ("تخت\u{200c}خواب", "col·lecció", "ප්\u{200d}රධාන")
  input = """
    Lots: {persian}, {catalan}, {sinhala}
    {sinhala} {catalan} {persian}. Sold, the {persian}! Going.
    """
  svg = score_for(input)
  expect [persian, catalan, sinhala].map(name => svg.count(">{name}<")) == [3, 3, 3]
  expect svg.contains(">The {persian}.<") and count_drawn(svg, "hole") == 1
  check_refused(
    "{input}\n{catalan} \u{200c} {catalan}\n",
    "line 3: expected the name of a lot, but found U+200C",
  )
}

// Scripts with a mistake

test "a mistake in the script names its line, and nothing is saved" with scenarios {
  check_refused("{script}sofa", "line 3: there's no sofa among the lots")
}

test "a lot matches in either case, unless its capitals spell it differently" with scenarios {
  check_refused(
    "Lots: the bed, an Étagère and a fußbank\nBED ÉTAGÈRE Fußbank\nFUSSBANK\n",
    "line 3: there's no fussbank among the lots",
  )
}

test "a 53rd lot and a 292nd Going are refused" with scenarios {
  check_refused("Lots: {crates(53).join(", ")}\n", "line 1: the piano has notes for only 52 lots")
  check_refused(
    "Lots: bed\nbed.\n{"Going. ".repeat(291)}\nGoing.\n",
    "line 4: he can't go any faster, so write the row again to slow him down",
  )
}

test "a mistake with a chord or the left hand gives its own line, and saves nothing"
    with scenarios {
  (input, message) = each(
    (
      "Lots: bed, clock, lamp\nbed lamp and clock\nMeanwhile bed\nSold!\nSold, the lamp!\nSold, the clock!\n",
      "line 6: that lot is sold already",
    ),
    (
      "Lots: bed, lamp\nlamp\nMeanwhile bed\nSold!\nSold!\n",
      "line 5: say which lot is sold, since no unsold one is in the latest row",
    ),
    (
      "Lots: bed, lamp\nlamp bed\nGoing.\nMeanwhile bed\n",
      "line 4: \"Meanwhile\" has to follow a row",
    ),
    (
      "Lots: bed, clock, lamp\nlamp and clock - ,\nMeanwhile: , bed - -\n",
      "line 3: the left hand is longer than its row",
    ),
    (
      "Lots: wardrobe, bed, clock, chair, lamp\nwardrobe and bed and clock and chair -\nMeanwhile wardrobe and bed and clock and chair and lamp\n",
      "line 3: a chord has at most four lots",
    ),
    ("Lots: bed, lamp\nbed and lamp -\nbed - and lamp\n", "line 3: \"and\" has to join two lots"),
  )
  check_refused(input, message)
}

test "a mistake with the pedal gives its own line, and saves nothing" with scenarios {
  lots = "Lots: wardrobe, bed, clock, chair, lamp\n"
  (input, message): (Text, Text) = each(
    ("{lots}Pedal down.\nbed lamp. Going.\nPedal down.\n", "line 4: the pedal is down already"),
    ("{lots}bed lamp\nPedal up.\n", "line 3: the pedal is up already"),
    ("{lots}bed lamp\nPedal\ndown\n", "line 3: \"Pedal\" needs \"down\" or \"up\""),
    (
      "{lots}bed lamp\nPedal down.\nMeanwhile, wardrobe\n",
      "line 4: \"Meanwhile\" has to follow a row",
    ),
    (
      "Lots: bed, pedal, lamp\nbed lamp\n",
      "line 1: 'pedal' is part of his patter, so it can't be a lot",
    ),
  )
  check_refused(input, message)
}

test "a script that sells the house twice is refused, and nothing is saved" with scenarios {
  check_refused(
    "Lots: bed\nbed. Sold!\nSold to Ann!\nSold to Bob!\n",
    "line 4: the house is sold already",
  )
  emptied = "Lots: bed, lamp\nlamp bed. Sold! Sold! Gone.\nbed lamp - , going.\n"
  check_refused("{emptied}Key.\nGone.\n", "line 5: the house is sold already")
  expect count_drawn(score_for("{emptied}\"Now, where did I put it?\"\nKey.\n"), "key") == 1
}

test "a buyer's name can't swallow a lot or more patter" with scenarios {
  (said, line) = each(
    ("bed lamp. Sold to Ann, the bed!", 2),
    ("lamp bed\nSold to Mr. Pike, going, going.", 3),
    ("lamp bed\nSold to Ann, pedal down", 3),
  )
  check_refused(
    "Lots: bed, lamp\n{said}\n",
    "line {line}: a sale has to end its sentence, as in: Sold, the lamp!",
  )
}

test "a stop after Capt, or a quote inside straight ones, lets a lot be sold" with scenarios {
  check_refused(
    "Lots: bed, lamp, pike\nlamp bed. Sold to Capt. Pike!\nSold!\nSold, the pike!\n",
    "line 4: that lot is sold already",
  )
  check_refused(
    "Lots: bed, lamp\nlamp bed. \"Mine says \"sold\".\"\nSold, the bed!\n",
    "line 3: that lot is sold already",
  )
}

test "a stray comma can't make Going repeat silence" with scenarios {
  (said, line) = each(
    ("lamp bed. \"Oh\" , going", 2),
    ("lamp bed. Going,, going", 2),
    ("lamp bed. \"Oh\" ,\nGoing.", 3),
  )
  check_refused("Lots: bed, lamp\n{said}\n", "line {line}: the latest row has only breaths")
}

test "a # can't cut off a line unnoticed" with scenarios {
  check_refused("Lots: c, e, f#, g\nc e f# g e c\n", "line 1: a comment needs a space before its #")
}

// Saving

test "it saves a WAV, from a file or from standard input" with scenarios {
  with_tool(() => {
    expect run_command("in --wav a.wav") == CommandResult {}
    expect run_command("- --wav b.wav", input: script) == CommandResult {}
    expect saved("a.wav").starts_with("RIFF")
    expect saved("a.wav") == saved("b.wav")
  })
}

test "it saves both files unless it's asked for just one" with scenarios {
  with_tool(() => {
    printed = run_command("in --svg -").stdout
    expect printed.starts_with("<svg ") and printed.ends_with("</svg>\n")
    expect read_file_bytes("sale.wav") is none
    expect run_command("in") == CommandResult {}
    expect read_file("sale.svg") == printed
    expect saved("sale.wav").starts_with("RIFF")
  })
}

test "both files come from the seed, which is 1927 unless it's given" with scenarios {
  (arguments, seed) = each(("in", u64(1927)), ("in --seed 7", u64(7)))
  with_tool(() => {
    expect run_command(arguments) == CommandResult {}
    expect (saved("sale.wav"), saved("sale.svg")) == files_for(seed)
  })
}

test "files that can't be used" with scenarios {
  with_tool(() => {
    expect run_command("x --wav a.wav") == failure(2, "\"x\": no such file or folder")
    expect run_command("in --wav x/a.wav") == failure(3, "\"x/a.wav\": no such file or folder")
    expect run_command("in --wav ./in") == failure(2, "that would overwrite the script")
    expect read_file("in") == script
  })
}

test "neither file is saved if the score is the script, or the sound can't be" with scenarios {
  with_tool(() => {
    expect run_command("in --wav a.wav --svg ./in") == failure(2, "that would overwrite the script")
    expect run_command("in --wav x/a.wav --svg a.svg")
      == failure(3, "\"x/a.wav\": no such file or folder")
    expect read_file_bytes("a.wav") is none and read_file_bytes("a.svg") is none
    expect read_file("in") == script
  })
}

test "the sound stays if the score can't be saved" with scenarios {
  with_tool(() => {
    expect run_command("in --wav a.wav --svg x/a.svg")
      == failure(3, "\"x/a.svg\": no such file or folder")
    expect saved("a.wav") == files_for(1927).0
  })
}

test "a run that's refused leaves the earlier files alone" with scenarios {
  with_tool(() => {
    write_file("sale.wav", "old sound")
    write_file("sale.svg", "old score")
    expect run_command("-", input: "{script}Sold bed. Sold bed")
      == failure(1, "line 3: that lot is sold already")
    expect run_command("-", input: [0xff]) == failure(1, "the script isn't UTF-8 text")
    expect run_command("in --seed x").exit_code == 2
    expect read_file("sale.wav") == "old sound" and read_file("sale.svg") == "old score"
  })
}

test "a script isn't overwritten for having an output's usual name" with scenarios {
  name = each("sale.wav", "sale.svg")
  with_tool(() => {
    write_file(name, script)
    expect run_command(name) == failure(2, "that would overwrite the script")
    expect read_file(name) == script
  })
}

test "the score doesn't overwrite the sound" with scenarios {
  with_tool(() => {
    refused = failure(2, "the sound and the score can't go to the same place")
    expect run_command("in --wav - --svg -") == refused
    expect run_command("in --wav a --svg ./a") == refused
    expect saved("a").starts_with("RIFF")
  })
}

test "a file that's named for both is left as it was" with scenarios {
  with_tool(() => {
    write_file("a", "old score")
    expect run_command("in --wav a --svg ./a")
      == failure(2, "the sound and the score can't go to the same place")
    expect read_file("a") == "old score"
  })
}
