// What he says after each sale, as it dawns on him whose house this is.
import ./furniture
import ./scale { LotCount }

type Suspicion = curious | blemish | common | initials | stair | coat | address | certain

// The first sale is curious, and the last makes him certain. The other stages are spread evenly
// over the sales between.
fn suspicion_after(sold: Int, lots: LotCount) -> Suspicion {
  require 1 <= sold <= lots

  if sold == 1 { return :curious }
  if sold == lots { return :certain }
  if sold == 2 { return :blemish }
  Suspicion.all[1 + (sold - 2) * 5 / (lots - 3)]
}

fn Suspicion.words(self, lot: Str) -> Text {
  match self {
    :curious => "Curious. I have one just like it."
    :blemish => "Mine has {furniture.blemish_of(lot)}, too."
    :common => "A very common sort of {furniture.spoken(lot)}, I am sure."
    :initials => "Those are my initials under the {furniture.spoken(lot)}."
    :stair => "Odd. I knew which stair would creak."
    :coat => "Who has hung my coat in the hall?"
    :address => "Would somebody kindly read me the address?"
    :certain => "Ladies and gentlemen, I believe I live here."
  }
}

// His remark on selling `lot`, which makes `sold` in all. He only speaks if he has a new thought.
pub fn remark(lot: Str, sold: Int, lots: LotCount) -> Text? {
  require 1 <= sold <= lots

  suspicion = suspicion_after(sold, lots)
  if sold > 1 and suspicion == suspicion_after(sold - 1, lots) { return none }
  suspicion.words(lot)
}

test "it dawns on him without his ever repeating himself" {
  lots = each(2..53)
  remarks = List.filled_by(lots, before => remark("bed", before + 1, lots)).filter_map(said => said)
  expect remarks.first() == "Curious. I have one just like it."
  expect remarks.last() == "Ladies and gentlemen, I believe I live here."
  expect remarks.size == min(lots, 8)
  expect Set.of(remarks).size == remarks.size
}

expect remark("bed", 1, 1) == "Curious. I have one just like it."
expect remark("oil_lamp", 2, 5) == "Mine has a scorch on the shade, too."
