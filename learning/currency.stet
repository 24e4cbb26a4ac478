// Recognizes the words for pesos, and decides which number one of them belongs to.

import ../reading/tokens { Token }

const words_before: List<Text> = ["p", "php", "₱"]
const words_after: List<Text> = ["peso", "pesos", "piso"]
const words = words_before + words_after

pub fn is_word(key: Text) -> Bool { words.has(key) }

pub type Currency =
  | own
  // It may be this number's or the next one's, as in "15 Php. 500".
  | unclear
  | absent

// Returns whether the number at a token has a currency.
pub fn of_number(all: [Token], at: Size) -> Currency {
  if at > 0 and words_before.has(all[at - 1].key) { return :own }

  next = all.get(at + 1) else return :absent
  if words_after.has(next.key) { return :own }
  if next.key != "php" { return :absent }

  // "PHP" belongs to the number before it, unless another follows, as in "Jan 15 PHP 500".
  match all[at + 2..] {
    [number, ..] if number.kind == :number => :absent
    [mark, number, ..] if mark.key == ":" and number.kind == :number => :absent
    [mark, number, ..] if mark.kind == :symbol and number.kind == :number => :unclear
    else => :own
  }
}
