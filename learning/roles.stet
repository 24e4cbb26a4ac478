// Decides what the examples show about a number that could be several things, as each 50 could in
// "Sent PHP 50. Fee PHP 50."
//
// Lining it up with a number in another example isn't enough, since that may be there for another
// reason. Only a clause that's worded alike shows what a number isn't.

part of alignment

// `settled` has the examples' pieces, each fixed as what the template would make it. Wherever that
// rules out a labeled value, the examples have to show that the piece isn't that value.
fn shows_which_is_which(examples: [Phrase], settled: [Phrase]) -> Bool {
  clauses = examples.map(example => clauses_of(example, piece => piece.is_number))
  for row, example in examples {
    if keeps_values(example, settled[row]) { continue }

    var narrowed = copy example
    for other_row, other in examples {
      if other_row == row { continue }
      for own in clauses[row] {
        for twin in clauses[other_row].filter(clause => clause.is_like(own)) {
          for nth, at in own.positions {
            narrowed[at].blanks.retain(blank => other[twin.positions[nth]].blanks.has(blank))
          }
        }
      }
    }

    pieces.insist_on_only_mentions(edit narrowed)
    if not keeps_values(narrowed, settled[row]) { return false }
  }

  true
}

// Whether each piece that could be a labeled value is settled as that value.
fn keeps_values(example: [Piece], settled: [Piece]) -> Bool {
  for at, piece in example {
    if piece.blanks.any(blank => pieces.is_labeled(blank) and settled[at].blank() != blank) {
      return false
    }
  }

  true
}

pub data Clause {
  // The positions in the example of its numbers, or of whatever is counted in their place.
  positions: List<Size> = [],
  // The words before each of those, and then those after the last.
  runs: List<List<Text>> = [[]],
}

// A clause that has no words before its first number counts as part of the one before it, which may
// say what the number is, as in "Chg. PHP 10". With `may_words_follow`, words after each number
// will do.
pub fn clauses_of(
  example: [Piece],
  is_counted: fn(Piece) -> Bool,
  may_words_follow: Bool = false,
) -> List<Clause> {
  var clauses = List<Clause>(), at: Size = 0
  for stretch in example.split_where(is_punctuation) {
    first_number = stretch.find_where(piece => piece.is_number or is_counted(piece))
    opening = stretch[..first_number else stretch.size]
    has_words = opening.any(piece => piece.is_telling())
      or (may_words_follow and has_words_after_each_number(stretch))
    if clauses.is_empty() or has_words { clauses.push(Clause {}) }

    edit clause = clauses[clauses.size - 1]
    for offset, piece in stretch {
      if is_counted(piece) {
        clause.positions.push(at + offset)
        clause.runs.push([])
      } else if piece.is_telling() and piece.key is some(word) {
        clause.runs[clause.positions.size].push(word)
      }
    }

    at += stretch.size + 1
  }

  clauses
}

fn has_words_after_each_number(stretch: [Piece]) -> Bool {
  runs = stretch.split_where(piece => piece.is_number).list()
  runs.size > 1 and runs[1..].all(run => run.any(piece => piece.is_telling()))
}

// Clauses are alike if they have the same words around their numbers. One may have more words at
// its start or its end, but only if words between the numbers still say which is which. Otherwise
// "Fee amount: PHP 5" would be like "Amount: PHP 70".
pub fn Clause.is_like(self, other: Clause) -> Bool {
  if @runs == other.runs { return true }

  last = @positions.size
  last >= 2
    and other.positions.size == last
    and @runs[1..last] == other.runs[1..last]
    and @runs[1..last].all(run => not run.is_empty())
    and (@runs[0].ends_with(other.runs[0]) or other.runs[0].ends_with(@runs[0]))
    and (@runs[last].starts_with(other.runs[last]) or other.runs[last].starts_with(@runs[last]))
}
