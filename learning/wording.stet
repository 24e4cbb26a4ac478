// Defines how a sentence has to follow its examples, for the claims. Nothing here runs.

part of alignment

// Whether a sentence's piece can only be an example's own wording, or a blank that takes it.
spec fn stands_for(piece: Piece, own: Piece) -> Bool {
  piece == own
    or ((every blank in piece.blanks { own.blanks.has(blank) })
      and if piece.key is none { not piece.blanks.is_empty() } else { piece.key == own.key })
}
