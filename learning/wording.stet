// Defines what it means for a sentence to keep its examples' clauses whole, for the claims. Nothing
// here runs.

part of alignment

// Whether each clause of each way through the parts is worded as in one of the examples.
pub spec fn keeps_clauses_whole(parts: [Part], examples: [Phrase]) -> Bool {
  every way: Way {
    if goes_through(way.pieces, parts) {
      are_ended_clauses_known(way.pieces, examples) and is_last_clause_known(way.pieces, examples)
    }
  }
}

spec data Way { pieces: List<Piece> }

// A way has each shared piece, and one phrase of each choice.
spec fn goes_through(way: [Piece], parts: [Part]) -> Bool {
  decreases parts.size

  last = parts.last() else return way.is_empty()
  earlier = parts[..parts.size - 1]
  match last {
    :shared(piece) => way.last() == piece and goes_through(way[..way.size - 1], earlier)
    :choice(phrases) => any cut in 0..=way.size {
      (any phrase in phrases { phrase == way[cut..] }) and goes_through(way[..cut], earlier)
    }
  }
}

spec fn are_ended_clauses_known(way: [Piece], examples: [Phrase]) -> Bool {
  every at, piece in way {
    if ends_clause(piece) { is_last_clause_known(way[..at], examples) }
  }
}

// Whether what follows the way's last mark is a clause of some example, from end to end.
spec fn is_last_clause_known(way: [Piece], examples: [Phrase]) -> Bool {
  any example in examples {
    any end in 0..=example.size {
      (end == example.size or is_mark(example[end])) and last_clause_follows(way, example, end)
    }
  }
}

// Whether what follows the way's last mark is what the example has from a clause's start to `end`.
spec fn last_clause_follows(way: [Piece], example: [Piece], end: Int) -> Bool {
  decreases way.size

  if not 0 <= end <= example.size { return false }
  if way.is_empty() or ends_clause(way[way.size - 1]) {
    return end == 0 or is_mark(example[end - 1])
  }

  end > 0
    and stands_for(way[way.size - 1], example[end - 1])
    and last_clause_follows(way[..way.size - 1], example, end - 1)
}

// Whether a sentence's piece can only be an example's own wording, or a blank that takes it.
spec fn stands_for(piece: Piece, own: Piece) -> Bool {
  piece == own
    or ((every blank in piece.blanks { own.blanks.has(blank) })
      and if piece.key is none { not piece.blanks.is_empty() } else { piece.key == own.key })
}
