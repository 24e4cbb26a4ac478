// A piece is a word, a symbol, a value or a detail of an example, with what it could be in a
// template.

import ../reading/details { Detail }
import ../reading/values { Grouping }
import ./currency

// One of a template's blanks, or a code's letters as wording with a blank for its digits.
pub type Blank = reference | amount | fee | detail(Detail) | lettered(Lettering)

// The letters, in lowercase, on one side of a code's digits, and how many digits it has.
pub data Lettering { letters: Text, are_first: Bool, digit_count: Size }

pub data Piece {
  // The piece as it was written.
  text: Text,
  // Its first token in the example, and the one after its last.
  start: Size,
  end: Size,
  is_spaced: Bool,
  is_word: Bool,
  is_number: Bool,
  // What the piece is compared by as wording. It's none if the piece has to be a blank.
  key: Text?,
  // The blanks that could take the piece, best first. Other examples narrow these down.
  blanks: List<Blank>,
  // If it could be the reference, each way that examples group it here. `none` means ungrouped.
  groupings: List<Grouping?> = [],
}

// The blanks for the values that an example is labeled with. Where it matters, they're taken in
// this order, since a fee of zero needn't be written.
pub const labeled_blanks: List<Blank> = [:reference, :amount, :fee]

// Aligning asks this in its inner loop, where a search of that list is too slow.
pub fn is_labeled(blank: Blank) -> Bool {
  claim result == labeled_blanks.has(blank)

  blank is :reference | :amount | :fee
}

// Returns the blank that a template should have here, or none if it should have the piece's text.
// A number or a code stays as it is until examples show that it varies, as it may be a status code.
pub fn Piece.blank(self) -> Blank? {
  best = try @blanks.first()
  if @key is not none and best is :detail(:number | :code(_)) | :lettered(_) { none } else { best }
}

// Whether the piece could be a labeled value, and could also be something else.
pub fn Piece.is_doubtful(self) -> Bool { @blanks.size > 1 and @blanks.any(is_labeled) }

pub fn Piece.is_date(self) -> Bool { @blanks.has(:detail(:date)) }

pub fn Piece.is_currency(self) -> Bool { @key is some(word) and currency.is_word(word) }

// Whether the piece is a word that could say what a sum is for, as "fee" does and "PHP" doesn't.
pub fn Piece.is_telling(self) -> Bool { @is_word and @key is not none and not @is_currency() }

// Returns the piece with its own spelling and spacing, able to be only what `common` is in a
// template.
pub fn Piece.settled_as(self, common: Piece) -> Piece {
  blank = common.blank() else return Piece { ..self, blanks: [] }
  Piece { ..self, key: none, blanks: [blank], groupings: common.groupings }
}

pub fn mentions(pieces: [Piece], blank: Blank) -> Bool {
  pieces.any(piece => piece.blanks.has(blank))
}

// If just one piece could be a labeled value, it can't be anything else.
pub fn insist_on_only_mentions(edit pieces: List<Piece>) {
  for blank in labeled_blanks {
    if pieces.count(piece => piece.blanks.has(blank)) != 1 { continue }
    for edit piece in pieces {
      if piece.blanks.has(blank) {
        piece.key = none
        piece.blanks = [blank]
      }
    }
  }
}
