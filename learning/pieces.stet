// Cuts a labeled example into pieces, and lists what each could be in a template.

import ../reading/details { Detail, Message }
import ../reading/notice { Notice }
import ../reading/tokens { Token }
import ../reading/values { Grouping }
import ./groups { Runs }

// One of a template's blanks, or a code's letters as wording with a blank for its digits.
pub type Blank = reference | amount | fee | detail(Detail) | lettered(Lettering)

// The letters, in lowercase, on one side of a code's digits, and how many digits it has.
pub data Lettering { letters: Text, are_first: Bool, digit_count: Size }

pub data Piece {
  // The piece as it was written.
  text: Text,
  // Its first token in the example, and the one after its last.
  start: Size,
  end: Size,
  is_spaced: Bool,
  is_word: Bool,
  is_number: Bool,
  // What the piece is compared by as wording. It's none if the piece has to be a blank.
  key: Text?,
  // The blanks that could take the piece, best first. Other examples narrow these down.
  blanks: List<Blank>,
  // If it could be the reference, each way that examples group it here. `none` means ungrouped.
  groupings: List<Grouping?> = [],
}

pub fn is_labeled(blank: Blank) -> Bool { blank is :reference | :amount | :fee }

// Returns the blank that a template should have here, or none if it should have the piece's text.
// A number or a code stays as it is until examples show that it varies, as it may be a status code.
pub fn Piece.blank(self) -> Blank? {
  best = try @blanks.first()
  if @key is not none and best is :detail(:number | :code(_)) | :lettered(_) { none } else { best }
}

// Whether the piece could be a labeled value, and could also be something else.
pub fn Piece.is_doubtful(self) -> Bool { @blanks.size > 1 and @blanks.any(is_labeled) }

pub fn Piece.is_date(self) -> Bool { @blanks.has(:detail(:date)) }

pub fn Piece.is_currency(self) -> Bool { @key is some(word) and currency_words.has(word) }

// Whether the piece is a word that could say what a sum is for, as "fee" does and "PHP" doesn't.
pub fn Piece.is_telling(self) -> Bool { @is_word and @key is not none and not @is_currency() }

// Returns the piece with its own spelling and spacing, able to be only what `common` is in a
// template.
pub fn Piece.settled_as(self, common: Piece) -> Piece {
  blank = common.blank() else return Piece { ..self, blanks: [] }
  Piece { ..self, key: none, blanks: [blank], groupings: common.groupings }
}

// The labeled values that other examples have shown a token to be. It may be none of them.
pub type Known = Map<Size, List<Blank>>

// The labeled values are found by the code that will later read them.
//
// "May 15" is usually a date, but in "May 15 na bayad" it's how Filipino gives a fee. So no detail
// may take a labeled value's only mention. If details take all of several, the example is cut
// again, and then they may take none.
pub fn cut(message: Message, labels: Notice, known: Known = Known()) -> List<Piece> {
  runs = groups.find(message.tokens, labels)
  var found = find_values(message.tokens, labels, runs)
  for at, blanks in known { found[at].retain(blank => blanks.has(blank)) }

  // A fee of zero needn't be found, since a message may say "free" in its place.
  wanted = [Blank.reference, Blank.amount, Blank.fee].filter(blank => {
    found.any(here => here.has(blank)) and not (blank == :fee and labels.fee == 0)
  })

  var exposed = found_once(found).filter(blank => wanted.has(blank))
  if runs.size > 0 { exposed.push_unique(:reference) }
  loop {
    is_exposed = List.filled_by(found.size, at => {
      found[at].any(blank => exposed.has(blank) or known.has(at))
    })

    pieces = cut_around(is_exposed, message, found, runs)
    if wanted.all(blank => mentions(pieces, blank)) { return pieces }

    // A value may also be missing because an equal one, whose own number is hidden, took its place.
    rest = wanted.filter(blank => not exposed.has(blank))
    next = rest.first_where(blank => not mentions(pieces, blank)) else rest.first()
    exposed.push(next else return pieces)
  }
}

// The labeled values that could begin at each token.
pub type Found = List<List<Blank>>

pub fn find_values(all: [Token], labels: Notice, runs: Runs) -> Found {
  var found = List.filled_by(all.size, at => values_at(all, labels, at))
  if runs.size == 0 { return found }

  // The reference is then only in its groups, and none of those is a sum.
  for edit here in found { here.retain(blank => blank != :reference) }

  for start, sizes in runs {
    for at in start..start + sizes.size {
      found[at] = if at == start { [:reference] } else { [] }
    }
  }

  found
}

pub fn found_once(found: Found) -> List<Blank> {
  [Blank.reference, Blank.amount, Blank.fee].filter(blank => {
    found.count(here => here.has(blank)) == 1
  })
}

fn values_at(all: [Token], labels: Notice, at: Size) -> List<Blank> {
  var blanks = List<Blank>()

  // Two tokens past the label's length are enough to see that a reference is too long. Looking no
  // further spares a long run of hyphenated parts from being read again at each of them.
  near = all.first_items(at + labels.reference.size + 2)
  if values.reference_at(near, at)?.text == labels.reference { blanks.push(:reference) }

  blanks + sums_at(all, labels, at)
}

// The fee comes first. If a number could be either, and only some examples have it, the amount is
// the one that they all have.
pub fn sums_at(all: [Token], labels: Notice, at: Size) -> List<Blank> {
  var blanks = List<Blank>()
  if values.pesos_at(all, at) is some(pesos) {
    if labels.fee == pesos { blanks.push(:fee) }
    if labels.amount == pesos { blanks.push(:amount) }
  }

  blanks
}

pub fn mentions(pieces: [Piece], blank: Blank) -> Bool {
  pieces.any(piece => piece.blanks.has(blank))
}

// Whether a piece that could be a labeled value could also be the year of the date before it.
pub fn takes_year(message: Message, pieces: [Piece]) -> Bool {
  var date_start: Size? = none
  for piece in pieces {
    if piece.is_date() { date_start = piece.start }

    is_value = piece.end == piece.start + 1 and piece.blanks.any(is_labeled)
    if is_value and date_start is some(start) and message.is_year_of(start, piece.start) {
      return true
    }
  }

  false
}

fn cut_around(is_exposed: [Bool], message: Message, found: Found, runs: Runs) -> List<Piece> {
  var pieces = List<Piece>(), at: Size = 0
  while at < message.tokens.size {
    piece = if runs.get(at) is some(sizes) {
      grouped_reference(message.tokens, at, sizes)
    } else {
      piece_at(message, found, is_exposed, at)
    }

    at = piece.end
    pieces.push(piece)
  }

  insist_on_only_mentions(edit pieces)
  pieces
}

// If just one piece could be a labeled value, it can't be anything else. The fee comes last, since
// one of zero needn't be written.
pub fn insist_on_only_mentions(edit pieces: List<Piece>) {
  for blank in [Blank.reference, Blank.amount, Blank.fee] {
    if pieces.count(piece => piece.blanks.has(blank)) != 1 { continue }
    for edit piece in pieces {
      if piece.blanks.has(blank) {
        piece.key = none
        piece.blanks = [blank]
      }
    }
  }
}

// It counts as one number in its clause, as it would if it weren't in groups.
fn grouped_reference(all: [Token], start: Size, sizes: Grouping) -> Piece {
  whole = join(all, start, start + sizes.size, [:reference])
  Piece { ..whole, is_number: true, key: none, groupings: [sizes] }
}

// Returns the piece that begins at a token.
fn piece_at(message: Message, found: Found, is_exposed: [Bool], at: Size) -> Piece {
  all = message.tokens
  detail = longest_detail(message, found, is_exposed, at)
  if found[at].has(:reference) {
    end = values.reference_at(all, at)?.end else panic("the reference was found here")
    if end >= (detail?.end else 0) {
      // A reference that's just a number could be a sum instead.
      blanks: List<Blank> = if end == at + 1 { found[at] } else { [:reference] }
      return Piece { ..join(all, at, end, blanks), key: none, groupings: [none] }
    }
  }

  if detail is some(span) {
    return join(all, at, span.end, blanks_for_detail(all[at..span.end], span.detail))
  }

  join(all, at, at + 1, blanks_for_token(all, found, at))
}

// Returns a token as a piece that's only wording, or only some number.
pub fn bare_token(all: [Token], at: Size) -> Piece {
  join(all, at, at + 1, if all[at].kind == :number { [:detail(:number)] } else { [] })
}

fn join(all: [Token], start: Size, end: Size, take blanks: List<Blank>) -> Piece {
  run = all[start..end]
  var text = ""
  for at, token in run {
    text.add(if at > 0 and token.is_spaced { " {token.text}" } else { token.text })
  }

  Piece {
    text,
    start,
    end,
    is_spaced: run[0].is_spaced,
    is_word: blanks.is_empty() and run[0].kind == :word,
    is_number: run.size == 1 and run[0].kind == :number,
    key: run.map(token => token.key).join(" "),
    blanks,
  }
}

// Examples can't show what a code means, so its letters stay for as long as they all have the same.
fn blanks_for_detail(run: [Token], detail: Detail) -> List<Blank> {
  if detail == :name { return [:detail(:name), :detail(:person)] }
  if detail is not :code(_) or run.size != 2 { return [:detail(detail)] }

  are_first = run[0].kind == :word
  (word, number) = if are_first { (run[0], run[1]) } else { (run[1], run[0]) }
  lettering = Lettering { letters: word.key, are_first, digit_count: number.text.size }
  [:lettered(lettering), :detail(detail)]
}

fn blanks_for_token(all: [Token], found: Found, at: Size) -> List<Blank> {
  if all[at].kind != :number { return [] }

  var blanks = copy found[at]
  blanks.push(:detail(:number))
  if details.code_at(all, at) is some(code) and code.token_count == 1 {
    blanks.push(:detail(:code(code.size)))
  }

  blanks
}

data Span { detail: Detail, end: Size }

fn longest_detail(message: Message, found: Found, is_exposed: [Bool], at: Size) -> Span? {
  var candidates: List<Detail> = [:name, :date, :time]
  if details.code_at(message.tokens, at) is some(code) {
    if is_mixed_code(message.tokens[at..at + code.token_count]) {
      candidates.push(:code(code.size))
    }
  }

  // The first of the longest wins, so a person is only chosen where it takes more than the others.
  candidates.push(:person)
  candidates
    .flat_map(detail => distinct_ends(message, detail, at).map(end => Span { detail, end }))
    .filter(span => not hides_label(message.tokens, found, is_exposed, at, span))
    .filter(span => span.detail != :person or not spoils_name(message, at, span.end))
    .max_by(span => span.end)
}

// A masked name may fit thousands of the names, and each of those gives the same ends.
fn distinct_ends(message: Message, detail: Detail, start: Size) -> List<Size> {
  var ends = message.ends_of(detail, start)
  ends.sort()
  ends.dedup()
  ends
}

// Whether a person would take just part of a name that's written as passed, as "Cruz, Ana" would in
// "at Santa Cruz, Ana Cruz paid", or would only add the period to one such as "Branch B".
fn spoils_name(message: Message, start: Size, end: Size) -> Bool {
  for at in start + 1..end {
    if message.ends_of(:name, at).any(name_end => name_end > end) { return true }
  }

  message.tokens[end - 1].key == "." and message.ends_of(:name, start).has(Size(end - 1))
}

const currency_before: List<Text> = ["p", "php", "₱"]
const currency_after: List<Text> = ["peso", "pesos", "piso"]
const currency_words = currency_before + currency_after

// Whether a word has both letters and digits, and isn't a sum such as "P500".
fn is_mixed_code(word: [Token]) -> Bool {
  word.size > 2 or (word.size == 2 and not word.any(token => currency_words.has(token.key)))
}

fn hides_label(all: [Token], found: Found, is_exposed: [Bool], start: Size, span: Span) -> Bool {
  for at in start..span.end {
    if is_exposed[at] { return true }

    // A reference may look like part of a date, but it's never part of a code or a person.
    if span.detail is :code(_) | :person and found[at].has(:reference) { return true }

    if span.detail == :date and not can_be_day(all, found, at) { return true }
    if span.detail == :time and is_sum_with_currency(all, found, at) { return true }
  }

  false
}

// No day is zero, though an hour may be.
pub fn can_be_day(all: [Token], found: Found, at: Size) -> Bool {
  all[at].text != "0" and not is_sum_with_currency(all, found, at)
}

// A currency counts only for a labeled sum, since it may belong to the number on its other side, as
// in "500 PHP 9 Jan".
fn is_sum_with_currency(all: [Token], found: Found, at: Size) -> Bool {
  (found[at].has(:amount) or found[at].has(:fee)) and has_currency(all, at)
}

fn has_currency(all: [Token], at: Size) -> Bool {
  (at > 0 and currency_before.has(all[at - 1].key))
    or (at + 1 < all.size and currency_after.has(all[at + 1].key))
    or is_before_own_php(all, at)
}

// "PHP" belongs to the number before it, unless another follows, as in "Jan 15 PHP 500".
fn is_before_own_php(all: [Token], at: Size) -> Bool {
  next = if all.get(at + 2)?.key == ":" { at + 3 } else { at + 2 }
  all.get(at + 1)?.key == "php" and all.get(next)?.kind != :number
}
