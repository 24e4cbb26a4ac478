// Lines up examples, to find what they share and where their wording differs.

part roles, wording, proofs/columns, proofs/clauses

import ./clauses { clauses_of, ends_clause, is_mark, is_punctuation }
import ./pieces { Blank, Piece }

pub type Phrase = List<Piece>

pub type Part =
  | shared(Piece)
  // The different phrases that the examples have here. One may be empty.
  | choice(List<Phrase>)

// A piece that every example has, and its position in each of them.
data Column { piece: Piece, positions: List<Size> }

pub type Alignment {
  columns: List<Column>,
  // A clause may still have several choices here, so these are only fit to be tried on examples.
  // What's proposed comes from `whole_clauses`.
  pub readonly draft: List<Part>,
}

// Returns none if the examples are too unlike each other to be one sentence.
pub fn align(examples: [Phrase]) -> Alignment? {
  require not examples.is_empty()
  claim if result is some(aligned) { aligned.is_of(examples) }

  columns = shared_columns(examples)
  if not share_half_their_words(examples, columns) { return none }

  // Shared wording between two differences may be there by chance, as "PHP" is in "Fee PHP 10" and
  // "Balance PHP 900". Lining it up would part a value from the words that introduce it.
  firm = join_choices(examples, columns, column => {
    column.piece.blank() is not none or is_clause_edge(examples, column)
  })

  draft = fill_gaps(examples, firm)
  if not keeps_values_in_context(examples, draft) { return none }

  has_doubt = examples.any(example => example.any(piece => piece.is_doubtful()))
  if has_doubt and not shows_which_is_which(examples, settle_pieces(examples, firm)) { return none }
  Alignment { columns: firm, draft }
}

// Returns the draft with at most one choice in each clause, given the examples that were aligned.
//
// Choices are made separately, so two in one clause could be combined into something that no
// example said: "returned PHP 5" and "paid PHP 6 back" mustn't give "paid PHP 7". The result has
// the draft's blanks, and accepts nothing that the draft doesn't.
pub fn Alignment.whole_clauses(self, examples: [Phrase]) -> List<Part> {
  proved require @is_of(examples)
  claim keeps_clauses_whole(result, examples)

  columns = join_choices(examples, @columns, column => {
    is_clause_edge(examples, column) and not parts_sum_from_words(examples, column)
  })

  if columns.size == @columns.size {
    proof mixes_keep_clauses_whole(@draft, examples, examples, columns)
    return @draft
  }

  settled = settle_pieces(examples, @columns)
  parts = fill_gaps(settled, columns)

  // Settled pieces stand for the examples' own, so the argument for the draft holds here too.
  proof mixes_keep_clauses_whole(parts, settled, examples, columns)
  parts
}

// Returns a piece that covers both, if there is one.
fn unify(a: Piece, b: Piece) -> Piece? {
  claim if result is some(both) { stands_for(both, a) and stands_for(both, b) }

  if match_score(a, b) == 0 { return none }
  key = if a.key == b.key { a.key } else { none }
  groupings = a.groupings + b.groupings.filter(grouping => not a.groupings.has(grouping))
  Piece { ..a, key, blanks: a.blanks.filter(blank => b.blanks.has(blank)), groupings }
}

// Lining up the labeled values matters most, and lining up punctuation least. A code goes with one
// that has its letters before one that only has its size.
fn match_score(a: Piece, b: Piece) -> u32 {
  if a.blanks.first_where(blank => b.blanks.has(blank)) is some(blank) {
    return if pieces.is_labeled(blank) { 100 } else if blank is :lettered(_) { 3 } else { 2 }
  }

  if a.key is none or a.key != b.key { 0 } else if a.is_word { 2 } else { 1 }
}

fn shared_columns(examples: [Phrase]) -> List<Column> {
  proved require examples.size > 0
  claim line_up(examples, result)

  var columns = List<Column>()
  for at, piece in examples[0] { columns.push(Column { piece, positions: [at] }) }

  for row in 1..examples.size { columns = narrow(columns, examples[..row + 1]) }

  columns
}

// Keeps the columns that line up with the last example too, by a weighted longest common
// subsequence.
fn narrow(columns: [Column], examples: [Phrase]) -> List<Column> {
  proved require examples.size > 0 and line_up(examples[..examples.size - 1], columns)
  claim line_up(examples, result)

  example = examples[examples.size - 1]

  // best[i][j] is the highest score for columns[i..] and example[j..].
  var best = List.filled(columns.size + 1, List.filled(example.size + 1, u32(0)))
  for i in reverse 0..columns.size {
    for j in reverse 0..example.size {
      paired = match_score(columns[i].piece, example[j]) + best[i + 1][j + 1]
      best[i][j] = max(paired, max(best[i + 1][j], best[i][j + 1]))
    }
  }

  var kept = List<Column>(), i: Size = 0, j: Size = 0
  while i < columns.size and j < example.size {
    invariant every column in kept {
      column.positions[examples.size - 1] < j and every later in i..columns.size {
        every row in 0..examples.size - 1 { column.positions[row] < columns[later].positions[row] }
      }
    }

    is_best = best[i][j] == match_score(columns[i].piece, example[j]) + best[i + 1][j + 1]
    if is_best and unify(columns[i].piece, example[j]) is some(piece) {
      kept.push(Column { piece, positions: columns[i].positions + [j] })
      i += 1
      j += 1
    } else if best[i][j] == best[i + 1][j] {
      i += 1
    } else {
      j += 1
    }
  }

  kept
}

// Whether two examples have enough words in common for one sentence, whatever their numbers are.
pub fn are_worded_alike(a: Phrase, b: Phrase) -> Bool {
  words = [a.filter(piece => piece.is_word), b.filter(piece => piece.is_word)]
  share_half_their_words(words, shared_columns(words))
}

// Returns the positions of each two pieces that line up.
pub fn pair_pieces(a: Phrase, b: Phrase) -> List<(Size, Size)> {
  shared_columns([a, b]).map(column => (column.positions[0], column.positions[1]))
}

// This keeps an English notice and a Filipino one from being mixed word by word.
fn share_half_their_words(examples: [Phrase], columns: [Column]) -> Bool {
  shared = columns.count(column => column.piece.is_word)
  examples.any(example => example.count(piece => piece.is_word) <= 2 * shared)
}

// Returns what one example has between a column and the one before it. The last gap follows the
// last column.
fn phrase_at(examples: [Phrase], row: Size, columns: [Column], gap: Size) -> [Piece] {
  start = if gap == 0 { 0 } else { columns[gap - 1].positions[row] + 1 }
  end = if gap == columns.size { examples[row].size } else { columns[gap].positions[row] }
  examples[row][start..end]
}

// Returns the different phrases that the examples have in a gap.
fn phrases_at(examples: [Phrase], columns: [Column], gap: Size) -> List<Phrase> {
  claim every phrase in result {
    any row in 0..examples.size { is_from_row(phrase, examples, columns, row, gap) }
  }

  claim every row in 0..examples.size {
    any phrase in result { is_from_row(phrase, examples, columns, row, gap) }
  }

  var phrases = List<Phrase>()
  for row in 0..examples.size {
    invariant every phrase in phrases {
      any done in 0..row { is_from_row(phrase, examples, columns, done, gap) }
    }

    invariant every done in 0..row {
      any phrase in phrases { is_from_row(phrase, examples, columns, done, gap) }
    }

    add_phrase(edit phrases, phrase_at(examples, row, columns, gap))
  }

  phrases
}

// Joins two choices by dropping the columns between them, unless one of those keeps them apart.
fn join_choices(
  examples: [Phrase],
  columns: [Column],
  keeps_apart: fn(Column) -> Bool,
) -> List<Column> {
  proved require line_up(examples, columns)
  claim line_up(examples, result)
  claim are_apart(examples, result, keeps_apart)
  claim if result.size == columns.size { result == columns }

  var kept = List<Column>(), run_start: Size = 0, follows_choice = false
  for gap in 0..=columns.size {
    invariant kept.size <= run_start <= gap
    invariant if kept.size == run_start { kept == columns[..run_start] }
    invariant is_joined_up_to(examples, kept, columns, run_start, keeps_apart)
    invariant is_apart(examples, kept, kept.size, keeps_apart)
    invariant follows_choice
      or (run_start == 0 and (gap == 0 or not is_filled(examples, columns, 0)))

    is_choice = phrases_at(examples, columns, gap).any(phrase => not phrase.is_empty())
    prove is_choice == is_filled(examples, columns, gap)
    if not is_choice and gap < columns.size { continue }

    run = columns[run_start..gap]
    is_joined = follows_choice and is_choice and not run.any(keeps_apart)
    proof run_is_kept(examples, kept, columns, run_start, gap, keeps_apart)
    if not is_joined { kept.extend(run) }
    run_start = gap
    follows_choice = true
  }

  kept
}

// Whether a column is punctuation, or is next to punctuation in every example.
fn is_clause_edge(examples: [Phrase], column: Column) -> Bool {
  claim if result { is_edge(examples, column) }

  if is_punctuation(column.piece) { return true }

  var is_first = true, is_last = true
  for row, at in column.positions {
    is_first = is_first and (at == 0 or is_punctuation(examples[row][at - 1]))
    is_last = is_last and (at + 1 == examples[row].size or is_punctuation(examples[row][at + 1]))
  }

  is_first or is_last
}

// A sum in a clause with no words depends on the clause before it, as in "Chg. PHP 10". Returns
// whether the column is between the two in some example.
fn parts_sum_from_words(examples: [Phrase], column: Column) -> Bool {
  if column.piece.is_telling() { return false }
  for row, at in column.positions {
    if leads_to_wordless_sum(examples[row][at + 1..]) { return true }
  }

  false
}

fn leads_to_wordless_sum(rest: [Piece]) -> Bool {
  var has_sum = false
  for piece in rest {
    if piece.is_telling() { return false }
    if has_sum and is_punctuation(piece) { break }
    if piece.blanks.has(:amount) or piece.blanks.has(:fee) { has_sum = true }
  }

  has_sum
}

// Fixes each piece of each example as the blank or the wording that the columns and gaps make it.
// A number that was seen to vary then stays a blank, even in a phrase that only one example has.
fn settle_pieces(examples: [Phrase], columns: [Column]) -> List<Phrase> {
  proved require line_up(examples, columns)
  claim stand_for_all(result, examples)

  var settled = List.filled(examples.size, List<Piece>())
  for gap in 0..=columns.size {
    invariant every row in 0..examples.size {
      is_settled(settled[row], examples, columns, row, gap)
    }

    phrases = phrases_at(examples, columns, gap)
    for row, example in examples {
      invariant every done in 0..row { is_settled(settled[done], examples, columns, done, gap + 1) }

      settled[row].append(settle_phrase(phrase_at(examples, row, columns, gap), phrases))
      if columns.get(gap) is some(column) {
        settled[row].push(example[column.positions[row]].settled_as(column.piece))
      }
    }
  }

  settled
}

// Settles an example's own phrase as the one in the choice that it became part of.
fn settle_phrase(own: [Piece], choice: [Phrase]) -> Phrase {
  claim stand_for(result, own)

  for phrase in choice {
    common = unify_phrases(phrase, own) else continue
    return List.filled_by(own.size, at => own[at].settled_as(common[at]))
  }

  panic("each example's phrase is in the choice")
}

fn fill_gaps(examples: [Phrase], columns: [Column]) -> List<Part> {
  claim fill_up_to(result, examples, columns, columns.size)

  var parts = List<Part>()
  for gap in 0..=columns.size {
    phrases = phrases_at(examples, columns, gap)
    spec (before, offered) = (parts, phrases)
    match phrases {
      [only] => parts.append(only.map(piece => Part.shared(piece)))
      else => parts.push(:choice(phrases))
    }

    proof gap_is_filled(before, offered, parts, examples, columns, gap)
    if gap < columns.size { parts.push(:shared(columns[gap].piece)) }
  }

  parts
}

fn add_phrase(edit phrases: List<Phrase>, phrase: [Piece]) {
  claim phrases.size == (old phrases).size
    or (phrases.size == (old phrases).size + 1 and phrases[phrases.size - 1] == phrase)
  claim every at, known in old phrases { stand_for(phrases[at], known) }
  claim any known in phrases { stand_for(known, phrase) }

  for edit known in phrases {
    if unify_phrases(known, phrase) is some(both) {
      known = both
      return
    }
  }

  phrases.push(copy phrase)
}

fn unify_phrases(a: [Piece], b: [Piece]) -> Phrase? {
  claim if result is some(both) { stand_for(both, a) and stand_for(both, b) }

  if a.size != b.size { return none }
  var both = List<Piece>()
  for at, piece in a { both.push(try unify(piece, b[at])) }
  both
}

// A value that's parted from the words that introduce it could take another value's number. So one
// that every example has must line up, and any other must be in a phrase that has words.
fn keeps_values_in_context(examples: [Phrase], parts: [Part]) -> Bool {
  for blank in pieces.labeled_blanks {
    is_in_all = examples.all(example => example.any(piece => piece.blanks.has(blank)))
    is_shared = parts.any(part => part is :shared(piece) and piece.blank() == blank)
    if is_in_all and not is_shared { return false }
  }

  not parts.any(part => part is :choice(phrases) and phrases.any(has_bare_value))
}

fn has_bare_value(phrase: Phrase) -> Bool {
  has_value = phrase.any(piece => piece.blanks.any(pieces.is_labeled))
  has_value and not phrase.any(piece => piece.is_word)
}
