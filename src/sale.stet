// Conducts the sale that a script describes. The result is one list of timed cues, which is all
// that the sound and the score are made from.
import ./left_hand
import ./meaning { acts_of, left_hands_of, pedaling_of }
import ./patter { Call, Chord, Lots, Mistake, Script, Step }
import ./scale { Lot }
import ./suspicions

pub const samples_per_second = 44_100

// A WAV's sizes have 32 bits, so this is as many 16-bit samples as it holds: about 13.5 hours.
pub const max_samples = 2_147_483_629

pub type Samples = Int where 0 <= it <= max_samples

// How many times he has repeated the latest row. At this limit a beat lasts a hundredth of a
// second, which is about the shortest sound that has a pitch.
const max_goings = 291
pub type Goings = Int where 0 <= it <= max_goings

// What the notes that follow are. A heading takes no time.
pub type Heading = lots | row | going(Goings)

fn Heading.goings(self) -> Goings {
  if self is :going(goings) { goings } else { 0 }
}

pub type Event =
  | heading(Heading, left: List<Stroke>)  // The left hand plays these under the steps that follow.
  | step(Step, holes: List<Lot>)  // Its lots that are sold leave holes, and the rest are notes.
  | gavel(lot: Lot?, buyer: Text)  // With no lot, it sells the house.
  | card(Text)
  | key
  | end  // The last echo dies away.

// Saying since when it's been down shows where he lifted it, even if he pressed it straight again.
pub type Pedal = up | down(since: Samples)

pub data Cue {
  start: Samples,
  length: Samples,
  event: Event,
  sold: Size,  // How many lots are gone when it's over.
  pedal: Pedal,
}

// A step as it's performed.
pub data Stroke { start: Samples, length: Samples, step: Step, holes: List<Lot> }

pub fn Cue.stroke(self) -> Stroke? {
  // The claims on the sound and the score are about strokes, so this ties them to the cues.
  claim match result {
    some(stroke) => @event == :step(stroke.step, stroke.holes)
      and stroke.start == @start
      and stroke.length == @length
    none => @event is not :step(_, _)
  }

  :step(step, holes) = @event else return none
  Stroke { start: @start, length: @length, step, holes }
}

pub type Sale {
  pub readonly lots: Lots,
  pub readonly cues: List<Cue> = [],
  pub readonly length: Samples = 0,
  pub readonly sold: List<Lot> = [],  // In the order that they went.
  pub readonly pedal: Pedal = :up,
}
  // The cues follow one another with no gap or overlap, from the first sample to the last.
  claim every i in 0..@cues.size { @cues[i].start == end_of(@cues[..i]) }
  claim @length == end_of(@cues)
  claim are_in_order(@cues) and every cue in @cues { cue.start <= @length }

  // The left hand starts with its row, and its strokes follow one another too.
  claim every cue in @cues {
    if cue.event is :heading(_, left) { run_on_from(cue.start, left) }
  }

  // In either hand, a lot's note sounds until its gavel falls, and is a hole ever after.
  claim every i in 0..@cues.size { may_follow(@cues[..i], @cues[i].event) }
  claim every lot: Lot { @sold.has(lot) == was_sold(@cues, lot) }

  // Nothing is sold twice, whether it's a lot or the house.
  claim every later in 0..@cues.size {
    every earlier in 0..later { not sell_the_same(@cues[earlier].event, @cues[later].event) }
  }

  // Each cue counts the lots that are gone by its end, and `sold` begins with just those.
  claim @sold.size == count_sold(@cues)
  claim every i in 0..@cues.size { @cues[i].sold == count_sold(@cues[..i + 1]) }
  claim every i in 0..@cues.size {
    @cues[i].sold <= @sold.size and every lot: Lot {
      @sold[..@cues[i].sold].has(lot) == was_sold(@cues[..i + 1], lot)
    }
  }

spec fn end_of(cues: [Cue]) -> Int {
  last = cues.last() else return 0
  last.start + last.length
}

pub spec fn are_in_order(cues: [Cue]) -> Bool {
  every later in 0..cues.size {
    every earlier in 0..later { cues[earlier].start <= cues[later].start }
  }
}

spec fn end_from(start: Int, strokes: [Stroke]) -> Int {
  last = strokes.last() else return start
  last.start + last.length
}

spec fn run_on_from(start: Int, strokes: [Stroke]) -> Bool {
  every i in 0..strokes.size { strokes[i].start == end_from(start, strokes[..i]) }
}

spec fn was_sold(cues: [Cue], lot: Lot) -> Bool {
  any cue in cues { cue.event is :gavel(some(sold), _) and sold == lot }
}

fn was_house_sold(cues: [Cue]) -> Bool { cues.any(cue => cue.event is :gavel(none, _)) }

spec fn sell_the_same(one: Event, other: Event) -> Bool {
  one is :gavel(this, _) and other is :gavel(that, _) and this == that
}

spec fn count_sold(cues: [Cue]) -> Int { cues.count(cue => cue.event is :gavel(some(_), _)) }

spec fn are_holes(holes: [Lot], step: Step, earlier: [Cue]) -> Bool {
  every lot: Lot {
    holes.has(lot) == (meaning.plays(step, lot) and was_sold(earlier, lot))
  }
}

spec fn may_follow(earlier: [Cue], event: Event) -> Bool {
  match event {
    :heading(_, left) => every stroke in left { are_holes(stroke.holes, stroke.step, earlier) }
    :step(step, holes) => are_holes(holes, step, earlier)
    :gavel(some(lot), _) => not was_sold(earlier, lot)
    :gavel(none, _) => not was_house_sold(earlier)
    else => true
  }
}

proof fn acts_show_sales(cues: [Cue]) {
  claim meaning.count_gone(acts_of(cues)) == count_sold(cues)
  claim every lot: Lot { meaning.is_gone(acts_of(cues), lot) == was_sold(cues, lot) }
  claim meaning.is_house_gone(acts_of(cues)) == was_house_sold(cues)
}

// Whether a cue performs this step of a row. Its length is the same, sold or not.
spec fn performs(cue: Cue, step: Step, beat: Int) -> Bool {
  cue.event is :step(played, _) and played == step and cue.length == meaning.beats_of(step) * beat
}

table Refusal     | message: Str {
  no_row          | "there's no row yet for \"Going\" to repeat"
  only_breaths    | "the latest row has only breaths"
  too_fast        | "he can't go any faster, so write the row again to slow him down"
  already_sold    | "that lot is sold already"
  house_sold      | "the house is sold already"
  nothing_offered | "say which lot is sold, since no unsold one is in the latest row"
  pedal_down      | "the pedal is down already"
  pedal_up        | "the pedal is up already"
  too_long        | "the sale is longer than a WAV can hold, which is about 13 hours"
}

fn milliseconds(count: Int) -> Int { count * samples_per_second / 1000 }

pub fn beats_per_minute(goings: Goings) -> Int { 180 + 20 * goings }

fn beat_length(goings: Goings) -> Samples { 60 * samples_per_second / beats_per_minute(goings) }

pub proof fn going_is_a_little_faster(goings: Goings) {
  require goings < max_goings
  claim beat_length(goings + 1) < beat_length(goings)
  claim 100 * beat_length(goings + 1) >= 89 * beat_length(goings)
}

// A card stays up for long enough to be read.
fn card_length(words: Str) -> Int { milliseconds(1000 + 40 * words.char_count()) }

fn Sale.add(edit self, length: Int, take event: Event) {
  require length >= 0
  proved require may_follow(@cues, event)
  proved require if event is :heading(_, left) { run_on_from(@length, left) }
  claim fails == (old @length + length > max_samples)

  if length > max_samples - @length { fail Refusal.too_long }
  if event is :gavel(some(lot), _) { @sold.push(lot) }
  @cues.push(Cue { start: @length, length, event, sold: @sold.size, pedal: @pedal })
  @length += length
}

fn Sale.holes_in(self, step: Step) -> List<Lot> {
  claim are_holes(result, step, @cues)

  step.lots().filter(lot => @sold.has(lot))
}

fn Sale.play_step(edit self, step: Step, beat: Samples) {
  claim succeeds or fails Refusal.too_long
  claim if succeeds {
    @cues.size == old @cues.size + 1
      and @cues[..old @cues.size] == old @cues
      and performs(@cues[old @cues.size], step, beat)
  }

  claim if succeeds {
    acts_of(@cues) == acts_of(old @cues) + [meaning.timed(step, beat)]
      and left_hands_of(@cues) == left_hands_of(old @cues)
      and pedaling_of(@cues) == pedaling_of(old @cues) + [@pedal != :up]
  }

  length = step.beats().checked_mul(beat) else fail Refusal.too_long
  @add(length, :step(step, @holes_in(step)))
}

// Times the left hand's steps from now on. They take none of the sale's time.
fn Sale.time_strokes(self, steps: [Step], beat: Samples) -> List<Stroke> {
  claim succeeds or fails Refusal.too_long
  claim if succeeds {
    meaning.played(result) == meaning.tune(steps, beat)
      and run_on_from(@length, result)
      and every stroke in result { are_holes(stroke.holes, stroke.step, @cues) }
  }

  var strokes = List<Stroke>(), start = @length
  for done, step in steps {
    invariant meaning.played(strokes) == meaning.tune(steps[..done], beat)
    invariant run_on_from(@length, strokes) and start == end_from(@length, strokes)
    invariant every stroke in strokes { are_holes(stroke.holes, stroke.step, @cues) }

    length = step.beats().checked_mul(beat) else fail Refusal.too_long
    if length > max_samples - start { fail Refusal.too_long }
    strokes.push(Stroke { start, length, step, holes: @holes_in(step) })
    start += length
  }

  strokes
}

fn Sale.play(edit self, heading: Heading, row: [Step], left: [Step]) {
  claim succeeds or fails Refusal.too_long

  // After the heading, there's one cue for each step, whatever has been sold.
  spec first = (old @cues).size + 1
  claim if succeeds {
    @cues.size == first + row.size and every i in 0..row.size {
      performs(@cues[first + i], row[i], beat_length(heading.goings()))
    }
  }

  spec opening = acts_of(old @cues) + [meaning.announcing(heading)]
  claim if succeeds {
    acts_of(@cues) == opening + meaning.tune(row, beat_length(heading.goings()))
  }

  spec left_hands =
    left_hands_of(old @cues) + [meaning.under(row, left, beat_length(heading.goings()))]
  claim if succeeds { left_hands_of(@cues) == left_hands }
  claim if succeeds {
    pedaling_of(@cues) == pedaling_of(old @cues) + meaning.pedaled(row, @pedal != :up)
  }

  beat = beat_length(heading.goings())
  @add(0, :heading(heading, @time_strokes(left_hand.under(row, left), beat)))
  for done, step in row {
    invariant @cues.size == first + done
    invariant acts_of(@cues) == opening + meaning.tune(row[..done], beat)
    invariant left_hands_of(@cues) == left_hands
    invariant pedaling_of(@cues)
      == pedaling_of(old @cues) + meaning.pedaled(row[..done], @pedal != :up)

    @play_step(step, beat)
  }
}

// Each lot sounds once as he lists it.
fn Sale.list_lots(edit self) {
  claim succeeds or fails Refusal.too_long
  claim if succeeds {
    acts_of(@cues) == acts_of(old @cues) + meaning.acts_for(@lots.size, [])
      and left_hands_of(@cues) == left_hands_of(old @cues) + meaning.left_hands_for([])
      and pedaling_of(@cues)
        == pedaling_of(old @cues) + meaning.pedaled(meaning.listing(@lots.size), @pedal != :up)
  }

  row = List.filled_by(@lots.size, lot => Step.play(Chord { lots: [lot], beats: 1 }))
  @play(:lots, row + [:breathe], [])
}

fn Sale.last_unsold(self, lots: [Lot]) -> Lot? {
  claim result == meaning.last_in_room(lots, acts_of(@cues))

  proof acts_show_sales(@cues)
  for lot in reverse lots {
    if not @sold.has(lot) { return lot }
  }

  none
}

// The lot that a bare "Sold" means: the last one in the row that's still in the room.
fn Sale.lot_on_offer(self, row: [Step]) -> Lot? {
  claim if succeeds { result == meaning.on_offer(row, acts_of(@cues)) }

  claim fails
    == (meaning.on_offer(row, acts_of(@cues)) is none
      and meaning.count_gone(acts_of(@cues)) < @lots.size)

  proof acts_show_sales(@cues)
  for at, step in reverse row {
    invariant meaning.on_offer(row, acts_of(@cues)) == meaning.on_offer(row[..at], acts_of(@cues))

    if @last_unsold(step.lots()) is some(lot) { return lot }
  }

  if @sold.size < @lots.size { fail Refusal.nothing_offered }
  none
}

fn Sale.sell(edit self, lot: Lot?, buyer: Str) {
  claim match lot {
    some(named) if meaning.is_gone(acts_of(old @cues), named) => fails
    none if meaning.is_house_gone(acts_of(old @cues)) => fails Refusal.house_sold
    else => succeeds or fails Refusal.too_long
  }

  claim if succeeds { acts_of(@cues) == acts_of(old @cues) + [:gavel(lot, buyer)] }
  claim pedaling_of(@cues) == pedaling_of(old @cues)
  claim left_hands_of(@cues) == left_hands_of(old @cues)

  proof acts_show_sales(@cues)
  if lot is some(named) and @sold.has(named) { fail Refusal.already_sold }
  if lot is none and was_house_sold(@cues) { fail Refusal.house_sold }
  @add(milliseconds(1500), :gavel(lot, buyer))
}

// The pedal has no cue of its own, so it can't move any other.
fn Sale.move_pedal(edit self, is_down: Bool) {
  if is_down and @pedal != :up { fail Refusal.pedal_down }
  if not is_down and @pedal == :up { fail Refusal.pedal_up }
  @pedal = if is_down { :down(@length) } else { :up }
}

fn Sale.show_card(edit self, words: Str) { @add(card_length(words), :card(words)) }

// If the gavel has just fallen on a lot, he may have something to say about it.
fn Sale.voice_suspicion(edit self) {
  claim succeeds or fails Refusal.too_long
  claim if succeeds { acts_of(@cues) == acts_of(old @cues) }
  claim pedaling_of(@cues) == pedaling_of(old @cues) and @pedal == old @pedal
  claim left_hands_of(@cues) == left_hands_of(old @cues)

  some(Cue { event: :gavel(some(lot), _), .. }) = @cues.last() else return
  if suspicions.remark(@lots[lot], @sold.size, @lots.size) is some(words) { @show_card(words) }
}

fn has_lots(steps: [Step]) -> Bool { steps.any(step => step is :play(_)) }

// What the auctioneer keeps in his head: the latest row, its left hand, and how often he has
// repeated them.
type Auctioneer { row: List<Step> = [], left: List<Step> = [], goings: Goings = 0 }

fn Auctioneer.say(edit self, call: Call, edit sale: Sale) {
  // He performs what the call means. So "Going" plays the row that he remembers, on the next beat.
  spec earlier = acts_of(old sale.cues)
  claim if succeeds {
    acts_of(sale.cues) == earlier + meaning.effect(call, old @row, old @goings, earlier)
  }

  claim if succeeds {
    left_hands_of(sale.cues)
      == left_hands_of(old sale.cues) + meaning.left_effect(call, old @row, old @left, old @goings)
  }

  // Rows are played with the pedal as it is. Only "Pedal" moves it, and that takes no time.
  spec was_down = old sale.pedal != :up
  claim if succeeds {
    pedaling_of(sale.cues)
      == pedaling_of(old sale.cues) + meaning.pedal_effect(call, old @row, was_down)
  }

  claim if succeeds {
    if call is :pedal(is_down) {
      (sale.pedal != :up) == is_down and sale.cues == old sale.cues
    } else {
      sale.pedal == old sale.pedal
    }
  }

  // He refuses what makes no sense, and nothing else unless the WAV is full.
  spec makes_sense = meaning.makes_sense(
    call,
    old @row,
    old @left,
    old @goings,
    was_down,
    earlier,
    old sale.lots.size,
  )
  claim if makes_sense { succeeds or fails Refusal.too_long } else { fails }

  // Only a new row replaces the one that he remembers, or slows him down.
  claim if succeeds {
    match call {
      :row(steps, left) => @row == steps and @left == left and @goings == 0
      :going => @row == old @row and @left == old @left and @goings == old @goings + 1
      else => self == old self
    }
  }

  match call {
    :row(steps, left) => {
      self = Auctioneer { row: steps, left }
      sale.play(:row, @row, @left)
    }
    :going => {
      if @row.is_empty() { fail Refusal.no_row }
      if not has_lots(@row) and not has_lots(left_hand.under(@row, @left)) {
        fail Refusal.only_breaths
      }

      @goings = Goings.of(@goings + 1) else fail Refusal.too_fast
      sale.play(:going(@goings), @row, @left)
    }
    :sold(lot, buyer) => sale.sell(lot else sale.lot_on_offer(@row), buyer)
    :card(words) => sale.show_card(words)
    :key => sale.add(milliseconds(3200), :key)
    :pedal(is_down) => sale.move_pedal(is_down)
  }
}

pub fn conduct(script: Script) -> Sale uses nothing {
  // Title cards aside, the cues are what the script means, with nothing added or left out.
  claim if succeeds {
    result.lots == script.lots
      and acts_of(result.cues) == meaning.acts_for(script.lots.size, script.calls) + [:end]
  }

  // So is what the left hand plays under them.
  claim if succeeds {
    left_hands_of(result.cues) == meaning.left_hands_for(script.calls)
  }

  // Each step has the pedal as he last put it.
  claim if succeeds {
    pedaling_of(result.cues) == meaning.pedaling_for(script.lots.size, script.calls)
  }

  // Each "Going" has a shorter beat than the time before.
  claim if succeeds {
    every at in 0..script.calls.size { meaning.speeds_up(script.calls[..at + 1]) }
  }

  // Each "Going" repeats at least one note or hole.
  claim if succeeds {
    every at in 0..script.calls.size { meaning.repeats_a_lot(script.calls[..at + 1]) }
  }

  // He refuses a script that makes no sense, and gives no other reason than length for the rest.
  claim if meaning.all_make_sense(script.lots.size, script.calls) {
    if fails Mistake(mistake) { mistake.message == Refusal.too_long.message }
  } else {
    fails
  }

  var sale = Sale { lots: script.lots }, auctioneer = Auctioneer {}, line = 1
  {
    sale.list_lots()
    for done, said in script.calls {
      invariant acts_of(sale.cues) == meaning.acts_for(script.lots.size, script.calls[..done])
      invariant auctioneer.row == meaning.latest_row(script.calls[..done])
      invariant left_hands_of(sale.cues) == meaning.left_hands_for(script.calls[..done])
      invariant auctioneer.left == meaning.latest_left(script.calls[..done])
      invariant auctioneer.goings == meaning.goings_after(script.calls[..done])
      invariant (sale.pedal != :up) == meaning.is_pedal_down(script.calls[..done])
      invariant pedaling_of(sale.cues)
        == meaning.pedaling_for(script.lots.size, script.calls[..done])
      invariant meaning.all_make_sense(script.lots.size, script.calls[..done])

      line = said.line

      // A card that's written right after a sale takes the place of his own remark, even if he
      // moves the pedal in between.
      if said.call is not :card(_) | :pedal(_) { sale.voice_suspicion() }
      auctioneer.say(said.call, edit sale)
    }

    sale.voice_suspicion()
    sale.add(milliseconds(2500), :end)
  } catch refusal {
    fail Mistake { line, message: refusal.message }
  }

  sale
}
