// Breaks words into lines, and chooses their size: `set_name` for a lot's name under a tune, and
// `set_in_box` for a card or a caption.
import unicode
import ./lettering { Guess }

// Lines at one font size. `width` is the safe guess at the widest of them.
pub data Block { lines: List<Text>, size: F64, width: F64 }

fn widest(lines: [Text]) -> F64 {
  lines.map(line => lettering.width(line, :safe)).max() else panic("there are no lines")
}

const largest_name_size = 15.0

// Sets the lines at the largest size that fits, to the hundredth below.
fn size_name(take lines: List<Text>, room: F64) -> Block {
  width = widest(lines)
  size = min(largest_name_size, (100.0 * room / width).floor() / 100.0)
  Block { lines, size, width: size * width }
}

// Breaks the text between two words, where that leaves its wider line narrowest. Returns none if it
// doesn't have two words.
fn halves(text: Str) -> List<Text>? {
  words = text.words().list()
  if words.size < 2 { return none }

  // Both lines are measured with one space too many, which doesn't change the best place.
  widths = words.map(word => lettering.width("{word} ", :safe))
  var best = 1, above = 0.0, below = widths.sum(), narrowest = F64.infinity()
  for at in 1..words.size {
    above += widths[at - 1]
    below -= widths[at - 1]
    if max(above, below) < narrowest { (best, narrowest) = (at, max(above, below)) }
  }

  [words[..best].join(" "), words[best..].join(" ")]
}

expect halves("old oak writing desk") == ["old oak", "writing desk"]
expect halves(" a  b ") == ["a", "b"]
expect halves(each("", " ", "bed", " bed")) is none

// Names stand side by side with no margin, so they go by the safe guess. One takes two lines only
// if that lets it be larger.
pub fn set_name(name: Str, room: F64) -> Block {
  whole = size_name([name], room)
  halved = size_name(halves(name) else return whole, room)
  if halved.size > whole.size { halved } else { whole }
}

// Lines as they're being filled. Each is `room` wide, and the last has `used` of that taken.
type Filler { room: F64, guess: Guess, lines: List<Text> = [], used: F64 = 0.0 }

// Adds a piece after a gap on the last line, or else with no gap on a new one.
fn Filler.add(edit self, gap: Str, piece: Str) {
  width = lettering.width(piece, @guess)
  @used += lettering.width(gap, @guess) + width
  if @used <= @room and edit @lines.last() is some(line) {
    line.add("{gap}{piece}")
  } else {
    @lines.push(piece)
    @used = width
  }
}

// Where a card's or a caption's words go. It's centered across the frame, at the height `middle`.
pub data TextBox { middle: F64, width: F64, height: F64, largest_size: F64 }

pub const line_spacing = 1.3
const shrinkage = 0.92  // Each size that's tried is this much of the one before.
const readable_size = 14.0
const frame_width = 400.0

// Returns the words in lines, if they fit in the box at this size. A word that's wider than
// `widest_whole` may be broken between the characters that a person sees.
fn lines_at(words: Str, box: TextBox, size: F64, widest_whole: F64, guess: Guess) -> List<Text>? {
  max_lines = box.height / (line_spacing * size)
  var filler = Filler { room: box.width / size, guess }
  for word in words.words() {
    pieces: List<Str> = if lettering.width(word, guess) > widest_whole {
      unicode.graphemes(word).list()
    } else {
      [word]
    }

    for at, piece in pieces {
      filler.add(if at == 0 { " " } else { "" }, piece)
      if F64(filler.lines.size) > max_lines { return none }
    }
  }

  if filler.lines.any(line => size * lettering.width(line, guess) > box.width) { return none }
  filler.lines
}

fn block_of(take lines: List<Text>, size: F64) -> Block {
  width = size * widest(lines)
  Block { lines, size, width }
}

// Sets the words as large as the box allows, by one guess.
fn fit(words: Str, box: TextBox, guess: Guess) -> Block {
  var size = box.largest_size, readable_sizes = List<F64>()
  while size > readable_size {
    readable_sizes.push(size)
    size *= shrinkage
  }

  // A word is long if two of it couldn't share a line at the readable size. Text with no long word
  // breaks well at spaces, so it keeps to the usual sizes and is never broken anywhere else.
  room = box.width / readable_size
  long = room / 2.0
  if words.words().any(word => lettering.width(word, guess) > long) {
    readable_sizes.push(readable_size)
  }

  // To be readable, it breaks no word, or else those that are wider than a line, or else all the
  // long ones.
  for widest_whole in [F64.infinity(), room, long] {
    for readable in readable_sizes {
      lines = lines_at(words, box, readable, widest_whole, guess) else continue
      return block_of(lines, readable)
    }
  }

  // There's too much to be readable, so it only breaks a word that's wider than a line.
  loop {
    if lines_at(words, box, size, box.width / size, guess) is some(lines) {
      return block_of(lines, size)
    }

    size *= shrinkage
  }
}

// A box has margins, which make up for the usual guess being a little short. So its words go by
// that one, unless they could then leave the frame.
pub fn set_in_box(words: Str, box: TextBox) -> Block {
  usual = fit(words, box, :usual)
  if usual.width < frame_width { usual } else { fit(words, box, :safe) }
}
