// Decides what the examples show about a number that could be several things, as each 50 could in
// "Sent PHP 50. Fee PHP 50."
//
// Lining it up with a number in another example isn't enough, since that may be there for another
// reason. Only a clause that's worded alike shows what a number isn't.

part of alignment

// `settled` has the examples' pieces, each fixed as what the template would make it. Wherever that
// rules out a labeled value, the examples have to show that the piece isn't that value.
fn shows_which_is_which(examples: [Phrase], settled: [Phrase]) -> Bool {
  clauses = examples.map(example => clauses_of(example, piece => piece.is_number))
  for row, example in examples {
    if keeps_values(example, settled[row]) { continue }

    var narrowed = copy example
    for other_row, other in examples {
      if other_row == row { continue }
      for own in clauses[row] {
        for twin in clauses[other_row].filter(clause => clause.is_like(own)) {
          for nth, at in own.positions {
            narrowed[at].blanks.retain(blank => other[twin.positions[nth]].blanks.has(blank))
          }
        }
      }
    }

    pieces.insist_on_only_mentions(edit narrowed)
    if not keeps_values(narrowed, settled[row]) { return false }
  }

  true
}

// Whether each piece that could be a labeled value is settled as that value.
fn keeps_values(example: [Piece], settled: [Piece]) -> Bool {
  for at, piece in example {
    if piece.blanks.any(blank => pieces.is_labeled(blank) and settled[at].blank() != blank) {
      return false
    }
  }

  true
}
