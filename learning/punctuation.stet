// Defines what ends a clause, for the claims. Nothing here runs.

part of clauses

// A mark inside a number, a date or a name is only part of its piece's key.
pub spec fn is_mark(piece: Piece) -> Bool {
  piece.key is some(key) and (key == "." or key == "," or key == ";" or key == "!" or key == "?")
}

pub spec fn ends_clause(piece: Piece) -> Bool { is_mark(piece) and piece.blanks.is_empty() }
