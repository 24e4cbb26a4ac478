// Shows that a sentence keeps its clauses whole.
//
// A way through it is a mix, which takes each gap from some example. Until a clause's only choice,
// the way is worded as every example is. From there it follows one of them, up to a clause's edge.

part of alignment

// Whether this is an alignment of these examples.
pub spec fn Alignment.is_of(self, examples: [Phrase]) -> Bool {
  examples.size > 0
    and line_up(examples, @columns)
    and fill_up_to(@draft, examples, @columns, @columns.size)
}

// ---- Every way through the parts is a mix ----

// Whether the way ends with what some example has in this gap, and is a mix before that too.
spec fn is_mix(way: [Piece], examples: [Phrase], columns: [Column], gap: Int) -> Bool {
  decreases (gap, 1)

  gap >= 0 and any cut in 0..=way.size {
    is_mix_before(way[..cut], examples, columns, gap)
      and any row in 0..examples.size { is_from_row(way[cut..], examples, columns, row, gap) }
  }
}

spec fn is_mix_before(way: [Piece], examples: [Phrase], columns: [Column], gap: Int) -> Bool {
  decreases (gap, 0)

  if not 0 < gap <= columns.size { return gap == 0 and way.is_empty() }
  way.last() == columns[gap - 1].piece and is_mix(way[..way.size - 1], examples, columns, gap - 1)
}

spec fn fill_up_to(parts: [Part], examples: [Phrase], columns: [Column], gap: Int) -> Bool {
  every way: Way {
    if goes_through(way.pieces, parts) { is_mix(way.pieces, examples, columns, gap) }
  }
}

spec fn lead_up_to(parts: [Part], examples: [Phrase], columns: [Column], gap: Int) -> Bool {
  every way: Way {
    if goes_through(way.pieces, parts) { is_mix_before(way.pieces, examples, columns, gap) }
  }
}

spec fn end_with(parts: [Part], before: [Part], shared: [Piece]) -> Bool {
  parts.size == before.size + shared.size
    and parts[..before.size] == before
    and every at, piece in shared { parts[before.size + at] == :shared(piece) }
}

proof fn shared_pieces_end_way(way: [Piece], parts: [Part], before: [Part], shared: [Piece]) {
  require goes_through(way, parts), end_with(parts, before, shared)

  cut = way.size - shared.size
  claim cut >= 0 and way[cut..] == shared and goes_through(way[..cut], before)

  decreases shared.size

  if shared.size > 0 {
    shared_pieces_end_way(
      way[..way.size - 1],
      parts[..parts.size - 1],
      before,
      shared[..shared.size - 1],
    )
  }
}

proof fn gap_is_filled(
  before: [Part],
  phrases: [Phrase],
  parts: [Part],
  examples: [Phrase],
  columns: [Column],
  gap: Int,
) {
  require gap >= 0, lead_up_to(before, examples, columns, gap)
  require every phrase in phrases {
    any row in 0..examples.size { is_from_row(phrase, examples, columns, row, gap) }
  }

  require if phrases.size == 1 {
    end_with(parts, before, phrases[0])
  } else {
    parts.last() is some(:choice(offered))
      and offered == phrases
      and parts[..parts.size - 1] == before
  }

  claim fill_up_to(parts, examples, columns, gap)

  prove every way: Way {
    if goes_through(way.pieces, parts) { is_mix(way.pieces, examples, columns, gap) }
  } by {
    if phrases.size == 1 { shared_pieces_end_way(way.pieces, parts, before, phrases[0]) }
  }
}

// ---- A mix with an edge between any two choices keeps its clauses whole ----

spec fn is_first_in(examples: [Phrase], column: Column, row: Int) -> Bool {
  at = column.positions.get(row) else return false
  at == 0 or (examples.get(row)?.get(at - 1) is some(piece) and ends_clause(piece))
}

spec fn is_last_in(examples: [Phrase], column: Column, row: Int) -> Bool {
  at = column.positions.get(row) else return false
  examples.get(row) is some(example) and is_clause_end(example, at + 1)
}

spec fn is_clause_end(example: [Piece], at: Int) -> Bool {
  at == example.size or (0 <= at < example.size and ends_clause(example[at]))
}

spec fn is_edge(examples: [Phrase], column: Column) -> Bool {
  ends_clause(column.piece)
    or (every row in 0..column.positions.size { is_first_in(examples, column, row) })
    or every row in 0..column.positions.size { is_last_in(examples, column, row) }
}

spec fn is_open(examples: [Phrase], columns: [Column], gap: Int) -> Bool {
  is_apart(examples, columns, gap, column => is_edge(examples, column))
}

spec fn has_edges_between_choices(examples: [Phrase], columns: [Column]) -> Bool {
  every gap in 0..=columns.size {
    if is_filled(examples, columns, gap) { is_open(examples, columns, gap) }
  }
}

// Whether the way is right so far, and stays so if it goes on as this example does from `at`.
spec fn can_go_on(way: [Piece], examples: [Phrase], row: Int, at: Int) -> Bool {
  0 <= row < examples.size
    and are_ended_clauses_known(way, examples)
    and (last_clause_follows(way, examples[row], at)
      or (is_last_clause_known(way, examples) and is_clause_end(examples[row], at)))
}

proof fn phrase_goes_on(way: [Piece], cut: Int, examples: [Phrase], row: Int, at: Int) {
  require 0 <= cut <= way.size, can_go_on(way[..cut], examples, row, at)
  require 0 <= at, at + way.size - cut <= examples[row].size
  require every i in cut..way.size { stands_for(way[i], examples[row][at + i - cut]) }
  claim can_go_on(way, examples, row, at + way.size - cut)
  decreases way.size

  if cut < way.size { phrase_goes_on(way[..way.size - 1], cut, examples, row, at) }
}

// At an edge, the way may go on as any other example does.
proof fn edge_frees_way(way: [Piece], examples: [Phrase], column: Column, row: Int, other: Int) {
  require is_in_all(examples, column), is_edge(examples, column), way.last() == column.piece
  require 0 <= row < examples.size, 0 <= other < examples.size
  require can_go_on(way[..way.size - 1], examples, row, column.positions[row])
  claim can_go_on(way, examples, other, column.positions[other] + 1)
}

// The way can go on as some example does, and as any does if its clause has had no choice yet.
spec fn is_ready(way: [Piece], examples: [Phrase], columns: [Column], gap: Int) -> Bool {
  (any row in 0..examples.size { can_go_on(way, examples, row, gap_start(columns, row, gap)) })
    and if is_open(examples, columns, gap) {
      every row in 0..examples.size { can_go_on(way, examples, row, gap_start(columns, row, gap)) }
    }
}

spec fn is_past(way: [Piece], examples: [Phrase], columns: [Column], gap: Int) -> Bool {
  (any row in 0..examples.size {
    can_go_on(way, examples, row, gap_end(examples, columns, row, gap))
  })
    and if is_open(examples, columns, gap) and not is_filled(examples, columns, gap) {
      every row in 0..examples.size {
        can_go_on(way, examples, row, gap_end(examples, columns, row, gap))
      }
    }
}

proof fn gap_is_passed(
  way: [Piece],
  cut: Int,
  settled: [Phrase],
  examples: [Phrase],
  columns: [Column],
  row: Int,
  gap: Int,
) {
  require line_up(examples, columns), has_edges_between_choices(examples, columns)
  require stand_for_all(settled, examples), 0 <= gap <= columns.size, 0 <= cut <= way.size
  require is_ready(way[..cut], examples, columns, gap),
    is_from_row(way[cut..], settled, columns, row, gap)
  claim is_past(way, examples, columns, gap)

  start = gap_start(columns, row, gap)
  if is_filled(examples, columns, gap) { phrase_goes_on(way, cut, examples, row, start) }
}

proof fn column_is_passed(way: [Piece], examples: [Phrase], columns: [Column], gap: Int) {
  require line_up(examples, columns), 0 <= gap < columns.size, way.last() == columns[gap].piece
  require is_past(way[..way.size - 1], examples, columns, gap)
  claim is_ready(way, examples, columns, gap + 1)

  column = columns[gap]

  prove every row in 0..examples.size {
    if can_go_on(way[..way.size - 1], examples, row, column.positions[row]) {
      can_go_on(way, examples, row, column.positions[row] + 1)
    }
  }

  if is_edge(examples, column) {
    prove every row in 0..examples.size {
      if can_go_on(way[..way.size - 1], examples, row, column.positions[row]) {
        every other in 0..examples.size {
          can_go_on(way, examples, other, column.positions[other] + 1)
        }
      }
    } by {
      prove every other in 0..examples.size {
        can_go_on(way, examples, other, column.positions[other] + 1)
      } by {
        edge_frees_way(way, examples, column, row, other)
      }
    }
  }
}

proof fn mix_is_past(
  way: [Piece],
  settled: [Phrase],
  examples: [Phrase],
  columns: [Column],
  gap: Int,
) {
  require examples.size > 0,
    line_up(examples, columns),
    has_edges_between_choices(examples, columns)
  require stand_for_all(settled, examples),
    0 <= gap <= columns.size,
    is_mix(way, settled, columns, gap)
  claim is_past(way, examples, columns, gap)
  decreases gap

  prove every cut in 0..=way.size {
    if is_mix_before(way[..cut], settled, columns, gap) {
      every row in 0..settled.size {
        if is_from_row(way[cut..], settled, columns, row, gap) {
          is_past(way, examples, columns, gap)
        }
      }
    }
  } by {
    if gap > 0 {
      mix_is_past(way[..cut][..cut - 1], settled, examples, columns, gap - 1)
      column_is_passed(way[..cut], examples, columns, gap - 1)
    }

    prove every row in 0..settled.size {
      if is_from_row(way[cut..], settled, columns, row, gap) {
        is_past(way, examples, columns, gap)
      }
    } by {
      gap_is_passed(way, cut, settled, examples, columns, row, gap)
    }
  }
}

proof fn mixes_keep_clauses_whole(
  parts: [Part],
  settled: [Phrase],
  examples: [Phrase],
  columns: [Column],
) {
  require examples.size > 0,
    line_up(examples, columns),
    has_edges_between_choices(examples, columns)
  require stand_for_all(settled, examples), fill_up_to(parts, settled, columns, columns.size)
  claim keeps_clauses_whole(parts, examples)

  prove every way: Way {
    if goes_through(way.pieces, parts) {
      are_ended_clauses_known(way.pieces, examples) and is_last_clause_known(way.pieces, examples)
    }
  } by {
    mix_is_past(way.pieces, settled, examples, columns, columns.size)
  }
}
