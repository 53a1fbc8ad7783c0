// The words that mean something in his patter. They're all in normal form.

// None of these can be a lot. One that interrupts begins something new even with no stop before it.
pub table Keyword | interrupts: Bool {
  lots            | false
  going           | true
  once            | false
  twice           | false
  sold            | true
  gone            | true
  to              | false
  key             | true
  meanwhile       | true
  pedal           | true
}

pub fn is_keyword(word: Str) -> Bool { Keyword.from_name(word) is not none }

pub fn interrupts(word: Str) -> Bool { Keyword.from_name(word) is some(found) and found.interrupts }

pub fn is_article(word: Str) -> Bool { word is "a" | "an" | "the" }

// The stop after one of these doesn't end a buyer's name.
pub fn is_title(word: Str) -> Bool { word is "mr" | "mrs" | "ms" | "dr" | "rev" | "st" }
