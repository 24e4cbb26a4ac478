// Says what's true of the columns, from one step of an alignment to the next.

part of alignment

// Whether each column stands for a piece of every example, and they come in the same order in all.
spec fn line_up(examples: [Phrase], columns: [Column]) -> Bool {
  (every column in columns { is_in_all(examples, column) }) and every later in 0..columns.size {
    every earlier in 0..later { is_before(columns[earlier], columns[later]) }
  }
}

spec fn is_in_all(examples: [Phrase], column: Column) -> Bool {
  column.positions.size == examples.size and every row, at in column.positions {
    at < examples[row].size and stands_for(column.piece, examples[row][at])
  }
}

spec fn is_before(a: Column, b: Column) -> Bool {
  a.positions.size == b.positions.size and every row, at in a.positions { at < b.positions[row] }
}

// Where an example's phrase in a gap starts and ends.
spec fn gap_start(columns: [Column], row: Int, gap: Int) -> Int {
  (columns.get(gap - 1)?.positions.get(row) else -1) + 1
}

spec fn gap_end(examples: [Phrase], columns: [Column], row: Int, gap: Int) -> Int {
  columns.get(gap)?.positions.get(row) else examples.get(row)?.size else 0
}

// Whether the phrase stands for all that one example has in a gap.
spec fn is_from_row(
  phrase: [Piece],
  examples: [Phrase],
  columns: [Column],
  row: Int,
  gap: Int,
) -> Bool {
  start = gap_start(columns, row, gap)
  0 <= row < examples.size
    and start + phrase.size == gap_end(examples, columns, row, gap)
    and start + phrase.size <= examples[row].size
    and stand_for(phrase, examples[row][start..start + phrase.size])
}

spec fn stand_for(phrase: [Piece], own: [Piece]) -> Bool {
  phrase.size == own.size and every at, piece in phrase { stands_for(piece, own[at]) }
}
