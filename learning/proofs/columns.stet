// Says what's true of the columns, from one step of an alignment to the next.

part of alignment

// Whether each column stands for a piece of every example, and they come in the same order in all.
spec fn line_up(examples: [Phrase], columns: [Column]) -> Bool {
  (every column in columns { is_in_all(examples, column) }) and every later in 0..columns.size {
    every earlier in 0..later { is_before(columns[earlier], columns[later]) }
  }
}

spec fn is_in_all(examples: [Phrase], column: Column) -> Bool {
  column.positions.size == examples.size and every row, at in column.positions {
    at < examples[row].size and stands_for(column.piece, examples[row][at])
  }
}

spec fn is_before(a: Column, b: Column) -> Bool {
  a.positions.size == b.positions.size and every row, at in a.positions { at < b.positions[row] }
}

// Where an example's phrase in a gap starts and ends.
spec fn gap_start(columns: [Column], row: Int, gap: Int) -> Int {
  (columns.get(gap - 1)?.positions.get(row) else -1) + 1
}

spec fn gap_end(examples: [Phrase], columns: [Column], row: Int, gap: Int) -> Int {
  columns.get(gap)?.positions.get(row) else examples.get(row)?.size else 0
}

// Whether the phrase stands for all that one example has in a gap.
spec fn is_from_row(
  phrase: [Piece],
  examples: [Phrase],
  columns: [Column],
  row: Int,
  gap: Int,
) -> Bool {
  start = gap_start(columns, row, gap)
  0 <= row < examples.size
    and start + phrase.size == gap_end(examples, columns, row, gap)
    and start + phrase.size <= examples[row].size
    and stand_for(phrase, examples[row][start..start + phrase.size])
}

spec fn stand_for(phrase: [Piece], own: [Piece]) -> Bool {
  phrase.size == own.size and every at, piece in phrase { stands_for(piece, own[at]) }
}

spec fn is_filled(examples: [Phrase], columns: [Column], gap: Int) -> Bool {
  any row in 0..examples.size {
    gap_start(columns, row, gap) < gap_end(examples, columns, row, gap)
  }
}

// Whether each gap before this one that an example fills is followed by a column that keeps the two
// apart.
spec fn is_apart(
  examples: [Phrase],
  columns: [Column],
  gap: Int,
  keeps_apart: fn(Column) -> Bool,
) -> Bool {
  every earlier in 0..min(gap, columns.size) {
    if is_filled(examples, columns, earlier) {
      any at in earlier..min(gap, columns.size) { keeps_apart(columns[at]) }
    }
  }
}

spec fn are_apart(examples: [Phrase], columns: [Column], keeps_apart: fn(Column) -> Bool) -> Bool {
  every gap in 0..=columns.size {
    if is_filled(examples, columns, gap) { is_apart(examples, columns, gap, keeps_apart) }
  }
}

// What `join_choices` knows when it has kept these of the columns before `next`. Every gap between
// them is apart from the others, and from any that may follow.
spec fn is_joined_up_to(
  examples: [Phrase],
  kept: [Column],
  columns: [Column],
  next: Int,
  keeps_apart: fn(Column) -> Bool,
) -> Bool {
  line_up(examples, kept)
    and (every column in kept {
      every later in max(next, 0)..columns.size { is_before(column, columns[later]) }
    })
    and every gap in 0..kept.size {
      if is_filled(examples, kept, gap) { is_apart(examples, kept, gap, keeps_apart) }
    }
}

proof fn run_is_kept(
  examples: [Phrase],
  kept: [Column],
  columns: [Column],
  start: Int,
  end: Int,
  keeps_apart: fn(Column) -> Bool,
) {
  require 0 <= start <= end <= columns.size, line_up(examples, columns)
  require is_joined_up_to(examples, kept, columns, start, keeps_apart)
  require is_apart(examples, kept, kept.size, keeps_apart)
  require every gap in start + 1..end { not is_filled(examples, columns, gap) }

  longer = kept + columns[start..end]
  claim is_joined_up_to(examples, longer, columns, end, keeps_apart)
  claim if start == end
      or (kept.is_empty() and start == 0 and not is_filled(examples, columns, 0))
      or columns[start..end].any(keeps_apart) {
    is_apart(examples, longer, longer.size, keeps_apart)
  }

  claim if start < end == columns.size {
    is_filled(examples, longer, longer.size) == is_filled(examples, columns, end)
  }
}

// Whether the pieces stand for all that an example has before this gap.
spec fn is_settled(
  pieces: [Piece],
  examples: [Phrase],
  columns: [Column],
  row: Int,
  gap: Int,
) -> Bool {
  if not 0 <= row < examples.size { return false }

  end = if gap > columns.size { examples[row].size } else { gap_start(columns, row, gap) }
  pieces.size == end <= examples[row].size
    and every at, piece in pieces { stands_for(piece, examples[row][at]) }
}

spec fn stand_for_all(settled: [Phrase], examples: [Phrase]) -> Bool {
  settled.size == examples.size
    and every row, phrase in settled { stand_for(phrase, examples[row]) }
}
