// Cuts a labeled example into pieces, and lists what each could be in a template.

import ../reading/details { Detail, Message }
import ../reading/notice { Notice }
import ../reading/tokens { Token }
import ../reading/values { Grouping }
import ./currency
import ./day_or_sum
import ./finding { Found }
import ./groups { Runs }
import ./pieces { Blank, Lettering, Piece, is_labeled, labeled_blanks, mentions }

// The labeled values that other examples have shown a token to be. It may be none of them.
pub type Known = Map<Size, List<Blank>>

// "May 15" is usually a date, but in "May 15 na bayad" it's how Filipino gives a fee. So no detail
// may take a labeled value's only mention. If details take all of several, the example is cut
// again, and then they may take none.
pub fn cut(message: Message, labels: Notice, known: Known = Known()) -> List<Piece> {
  runs = finding.reference_runs(message.tokens, labels)
  var found = finding.find_values(message.tokens, labels, runs)
  for at, blanks in known { found[at].retain(blank => blanks.has(blank)) }

  // A fee of zero needn't be found, since a message may say "free" in its place.
  wanted = labeled_blanks.filter(blank => {
    found.any(here => here.has(blank)) and not (blank == :fee and labels.fee == 0)
  })

  var exposed = finding.found_once(found).filter(blank => wanted.has(blank))
  if runs.size > 0 { exposed.push_unique(:reference) }
  loop {
    is_exposed = List.filled_by(found.size, at => {
      found[at].any(blank => exposed.has(blank) or known.has(at))
    })

    pieces = cut_around(is_exposed, message, found, runs)
    if wanted.all(blank => mentions(pieces, blank)) { return pieces }

    // A value may also be missing because an equal one, whose own number is hidden, took its place.
    rest = wanted.filter(blank => not exposed.has(blank))
    next = rest.first_where(blank => not mentions(pieces, blank)) else rest.first()
    exposed.push(next else return pieces)
  }
}

// Whether a piece that could be a labeled value could also be the year of the date before it.
pub fn takes_year(message: Message, pieces: [Piece]) -> Bool {
  var date_start: Size? = none
  for piece in pieces {
    if piece.is_date() { date_start = piece.start }

    is_value = piece.end == piece.start + 1 and piece.blanks.any(is_labeled)
    if is_value and date_start is some(start) and message.is_year_of(start, piece.start) {
      return true
    }
  }

  false
}

fn cut_around(is_exposed: [Bool], message: Message, found: Found, runs: Runs) -> List<Piece> {
  var cut_pieces = List<Piece>(), at: Size = 0
  while at < message.tokens.size {
    piece = if runs.get(at) is some(sizes) {
      grouped_reference(message.tokens, at, sizes)
    } else {
      piece_at(message, found, is_exposed, at)
    }

    at = piece.end
    cut_pieces.push(piece)
  }

  pieces.insist_on_only_mentions(edit cut_pieces)
  cut_pieces
}

// It counts as one number in its clause, as it would if it weren't in groups.
fn grouped_reference(all: [Token], start: Size, sizes: Grouping) -> Piece {
  whole = join(all, start, start + sizes.size, [:reference])
  Piece { ..whole, is_number: true, key: none, groupings: [sizes] }
}

// Returns the piece that begins at a token.
fn piece_at(message: Message, found: Found, is_exposed: [Bool], at: Size) -> Piece {
  all = message.tokens
  detail = longest_detail(message, found, is_exposed, at)
  if found[at].has(:reference) {
    end = values.reference_at(all, at)?.end else panic("the reference was found here")
    if end >= (detail?.end else 0) {
      // A reference that's just a number could be a sum instead.
      blanks: List<Blank> = if end == at + 1 { found[at] } else { [:reference] }
      return Piece { ..join(all, at, end, blanks), key: none, groupings: [none] }
    }
  }

  if detail is some(span) {
    return join(all, at, span.end, blanks_for_detail(all[at..span.end], span.detail))
  }

  join(all, at, at + 1, blanks_for_token(all, found, at))
}

// Returns a token as a piece that's only wording, or only some number.
pub fn bare_token(all: [Token], at: Size) -> Piece {
  join(all, at, at + 1, if all[at].kind == :number { [:detail(:number)] } else { [] })
}

fn join(all: [Token], start: Size, end: Size, take blanks: List<Blank>) -> Piece {
  run = all[start..end]
  var text = ""
  for at, token in run {
    text.add(if at > 0 and token.is_spaced { " {token.text}" } else { token.text })
  }

  Piece {
    text,
    start,
    end,
    is_spaced: run[0].is_spaced,
    is_word: blanks.is_empty() and run[0].kind == :word,
    is_number: run.size == 1 and run[0].kind == :number,
    key: run.map(token => token.key).join(" "),
    blanks,
  }
}

// Examples can't show what a code means, so its letters stay for as long as they all have the same.
fn blanks_for_detail(run: [Token], detail: Detail) -> List<Blank> {
  if detail == :name { return [:detail(:name), :detail(:person)] }
  if detail is not :code(_) or run.size != 2 { return [:detail(detail)] }

  are_first = run[0].kind == :word
  (word, number) = if are_first { (run[0], run[1]) } else { (run[1], run[0]) }
  lettering = Lettering { letters: word.key, are_first, digit_count: number.text.size }
  [:lettered(lettering), :detail(detail)]
}

fn blanks_for_token(all: [Token], found: Found, at: Size) -> List<Blank> {
  if all[at].kind != :number { return [] }

  var blanks = copy found[at]
  blanks.push(:detail(:number))
  if details.code_at(all, at) is some(code) and code.token_count == 1 {
    blanks.push(:detail(:code(code.size)))
  }

  blanks
}

data Span { detail: Detail, end: Size }

fn longest_detail(message: Message, found: Found, is_exposed: [Bool], at: Size) -> Span? {
  var candidates: List<Detail> = [:name, :date, :time]
  if details.code_at(message.tokens, at) is some(code) {
    if is_mixed_code(message.tokens[at..at + code.token_count]) {
      candidates.push(:code(code.size))
    }
  }

  // The first of the longest wins, so a person is only chosen where it takes more than the others.
  candidates.push(:person)
  candidates
    .flat_map(detail => distinct_ends(message, detail, at).map(end => Span { detail, end }))
    .filter(span => not hides_label(message.tokens, found, is_exposed, at, span))
    .filter(span => span.detail != :person or not spoils_name(message, at, span.end))
    .max_by(span => span.end)
}

// A masked name may fit thousands of the names, and each of those gives the same ends.
fn distinct_ends(message: Message, detail: Detail, start: Size) -> List<Size> {
  var ends = message.ends_of(detail, start)
  ends.sort()
  ends.dedup()
  ends
}

// Whether a person would take just part of a name that's written as passed, as "Cruz, Ana" would in
// "at Santa Cruz, Ana Cruz paid", or would only add the period to one such as "Branch B".
fn spoils_name(message: Message, start: Size, end: Size) -> Bool {
  for at in start + 1..end {
    if message.ends_of(:name, at).any(name_end => name_end > end) { return true }
  }

  message.tokens[end - 1].key == "." and message.ends_of(:name, start).has(Size(end - 1))
}

// Whether a word has both letters and digits, and isn't a sum such as "P500".
fn is_mixed_code(word: [Token]) -> Bool {
  word.size > 2 or (word.size == 2 and not word.any(token => currency.is_word(token.key)))
}

fn hides_label(all: [Token], found: Found, is_exposed: [Bool], start: Size, span: Span) -> Bool {
  for at in start..span.end {
    if is_exposed[at] { return true }

    // A reference may look like part of a date, but it's never part of a code or a person.
    if span.detail is :code(_) | :person and found[at].has(:reference) { return true }

    if span.detail == :date and not day_or_sum.date_may_take(all, found, at) { return true }
    if span.detail == :time and not day_or_sum.time_may_take(all, found, at) { return true }
  }

  false
}
