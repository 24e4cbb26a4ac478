// Splits an example into clauses, so that its numbers can be compared with those that another
// example has among the same words.

part punctuation

import ./pieces { Piece }

pub data Clause {
  // The positions in the example of its numbers, or of whatever is counted in their place.
  positions: List<Size> = [],
  // The words before each of those, and then those after the last.
  runs: List<List<Text>> = [[]],
}

// A clause that has no words before its first number counts as part of the one before it, which may
// say what the number is, as in "Chg. PHP 10".
pub fn clauses_of(example: [Piece], is_counted: readonly fn(Piece) -> Bool) -> List<Clause> {
  split(example, is_counted, stretch => opens_with_words(stretch, is_counted))
}

// The same for numbers, but here one such as "PHP 0 is left" stands apart from the clause before
// it.
pub fn short_clauses_of(example: [Piece]) -> List<Clause> {
  split(
    example,
    piece => piece.is_number,
    stretch => {
      opens_with_words(stretch, piece => piece.is_number) or has_words_after_each_number(stretch)
    },
  )
}

// A stretch is what lies between two punctuation marks.
fn split(
  example: [Piece],
  is_counted: fn(Piece) -> Bool,
  stands_apart: fn([Piece]) -> Bool,
) -> List<Clause> {
  var clauses = List<Clause>(), at: Size = 0
  for stretch in example.split_where(is_punctuation) {
    if clauses.is_empty() or stands_apart(stretch) { clauses.push(Clause {}) }

    edit clause = clauses[clauses.size - 1]
    for offset, piece in stretch {
      if is_counted(piece) {
        clause.positions.push(at + offset)
        clause.runs.push([])
      } else if piece.is_telling() and piece.key is some(word) {
        clause.runs[clause.positions.size].push(word)
      }
    }

    at += stretch.size + 1
  }

  clauses
}

fn opens_with_words(stretch: [Piece], is_counted: fn(Piece) -> Bool) -> Bool {
  first_number = stretch.find_where(piece => piece.is_number or is_counted(piece))
  stretch[..first_number else stretch.size].any(piece => piece.is_telling())
}

fn has_words_after_each_number(stretch: [Piece]) -> Bool {
  runs = stretch.split_where(piece => piece.is_number).list()
  runs.size > 1 and runs[1..].all(run => run.any(piece => piece.is_telling()))
}

// A mark inside a number, a date or a name is part of that piece, so it ends no clause.
pub fn is_punctuation(piece: Piece) -> Bool {
  claim result == ends_clause(piece)

  piece.blanks.is_empty() and piece.key is some("." | "," | ";" | "!" | "?")
}

// Clauses are alike if they have the same words around their numbers. One may have more words at
// its start or its end, but only if words between the numbers still say which is which. Otherwise
// "Fee amount: PHP 5" would be like "Amount: PHP 70".
pub fn Clause.is_like(self, other: Clause) -> Bool {
  if @runs == other.runs { return true }

  last = @positions.size
  last >= 2
    and other.positions.size == last
    and @runs[1..last] == other.runs[1..last]
    and @runs[1..last].all(run => not run.is_empty())
    and (@runs[0].ends_with(other.runs[0]) or other.runs[0].ends_with(@runs[0]))
    and (@runs[last].starts_with(other.runs[last]) or other.runs[last].starts_with(@runs[last]))
}
