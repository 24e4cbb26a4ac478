// Decides which number is the day, where a month stands between two that could each be a labeled
// value, as in "Fee: 15 Jan 15". Those two are rivals. The first cut of such an example can only
// guess, so it's cut again once like examples have shown which is which.

import ../reading/details { Message }
import ../reading/tokens { Token }
import ./clauses { Clause, clauses_of }
import ./cutting { Known }
import ./day_or_sum
import ./finding { Found }
import ./pieces { Blank, Piece }
import ./prepared { Prepared, learn, like_examples }
import ./refusal { Refusal }

// Cuts each example that has rivals again, or refuses it if the others don't show which is the day.
pub fn settle(edit all: List<Prepared>) {
  evidence = all.map(example => DayEvidence.new(example))
  for index, own in evidence {
    if not own.has_rivals() { continue }

    others = like_examples(all, index).map(other => evidence[other])
    known = own.decide(others) else fail Refusal.unclear(index)

    // If the others rule out every mention of a value, they aren't like this example after all.
    learn(edit all, index, known) catch _ { fail Refusal.unclear(index) }
  }
}

// What an example shows about which number is the day, by what it has around its dates and months.
// None of it depends on which day its cut chose.
type DayEvidence {
  // These count dates and months in place of numbers, so like clauses have them in the same order.
  clauses: List<Clause>,
  // Those that have a number beside them, by their positions among the pieces.
  spots: Map<Size, Spot>,
}

data Spot {
  // The labeled values that equal a number on each side.
  before: List<Blank>,
  after: List<Blank>,
  // Whether none of those numbers could be a day that only happens to equal the value.
  is_sure: Bool,
  // The tokens of the rivals, if it stands between two.
  rivals: (Size, Size)?,
}

fn DayEvidence.new(example: Prepared) -> DayEvidence {
  message = example.message
  labels = example.labels
  found =
    finding.find_values(message.tokens, labels, finding.reference_runs(message.tokens, labels))
  unique = finding.found_once(found)

  var spots = Map<Size, Spot>()
  for at, piece in example.pieces {
    if not is_date_or_month(piece) { continue }

    (before, after) = sides_of(message.tokens, example.pieces, at) else continue
    spots[at] = Spot.new(message, found, unique, before, after)
  }

  DayEvidence { clauses: clauses_of(example.pieces, is_date_or_month), spots }
}

fn Spot.new(
  message: Message,
  found: Found,
  unique: [Blank],
  before: [Size],
  after: [Size],
) -> Spot {
  numbers = before + after
  doubtful = numbers.filter(at => day_or_sum.could_be_either(message.tokens, found, unique, at))
  sure_values = numbers.filter(at => not doubtful.has(at)).map(at => found[at])

  // In "PHP 20 Jan 20", the number with the currency is the sum, which leaves the other as the day.
  days = doubtful.filter(at => sure_values.has(found[at]))

  var rivals: (Size, Size)? = none
  if before.last() is some(first) and after.first() is some(second) {
    if doubtful.has(first) and doubtful.has(second) and share_month(message, first, second) {
      rivals = (first, second)
    }
  }

  Spot {
    before: before.filter(at => not days.has(at)).flat_map(at => found[at]),
    after: after.filter(at => not days.has(at)).flat_map(at => found[at]),
    is_sure: doubtful == days,
    rivals,
  }
}

fn DayEvidence.has_rivals(self) -> Bool { @spots.any((_, spot) => spot.rivals is not none) }

// Returns what the other examples show each rival to be, or none if they leave one in doubt.
fn DayEvidence.decide(self, others: [DayEvidence]) -> Known? {
  var known = Known()
  for clause in @clauses {
    for nth, at in clause.positions {
      spot = @spots.get(at) else continue
      (first, second) = spot.rivals else continue
      twins = others.flat_map(other => other.spots_like(clause, nth))
      if not (spot.before + spot.after).all(blank => agree_on_side(twins, blank)) { return none }

      known.get_or_insert(first, spot.before).retain(blank => is_always_before(twins, blank))
      known.get_or_insert(second, spot.after).retain(blank => is_always_after(twins, blank))

      // Neither number is the day only if some example is sure of a value on each side.
      has_day = known[first].is_empty() or known[second].is_empty()
      if not has_day and not twins.any(twin => twin.is_sure) { return none }
    }
  }

  known
}

// The words have to be just the same, since any of them may say which side a value is on. A spot
// that has rivals of its own shows nothing.
fn DayEvidence.spots_like(self, clause: Clause, nth: Size) -> List<Spot> {
  @clauses
    .filter(own => own.runs == clause.runs)
    .filter_map(own => @spots.get(own.positions[nth]))
    .filter(spot => spot.rivals is none)
}

// Whether the spots show that the value is on just one side, or one shows that it's on neither.
fn agree_on_side(spots: [Spot], blank: Blank) -> Bool {
  is_always_before(spots, blank) != is_always_after(spots, blank)
    or spots.any(spot => not spot.before.has(blank) and not spot.after.has(blank))
}

fn is_always_before(spots: [Spot], blank: Blank) -> Bool {
  spots.all(spot => spot.before.has(blank))
}

fn is_always_after(spots: [Spot], blank: Blank) -> Bool { spots.all(spot => spot.after.has(blank)) }

fn is_date_or_month(piece: Piece) -> Bool {
  piece.is_date() or (piece.key is some(key) and details.is_month(key))
}

// Returns the tokens of the numbers on each side of a date or a month, including a date's own on
// each side of its month. A number that's part of a time, a code, a name or a grouped reference
// isn't among them.
fn sides_of(all: [Token], example: [Piece], at: Size) -> (List<Size>, List<Size>)? {
  piece = example[at]
  has_period = details.is_month(all[piece.end - 1].key) and example.get(at + 1)?.key == "."
  previous = example[..at].last_where(is_not_currency)
  next = example[if has_period { at + 2 } else { at + 1 }..].first_where(is_not_currency)

  var before = List<Size>(), after = List<Size>()
  if previous is some(neighbor) and has_numbers(neighbor) { before.push(neighbor.end - 1) }
  if next is some(neighbor) and has_numbers(neighbor) { after.push(neighbor.start) }
  if before.size + after.size < if piece.is_date() { 1 } else { 2 } { return none }

  own = List.filled_by(piece.end - piece.start, offset => Size(piece.start + offset))
  month = own.first_where(token => details.is_month(all[token].key)) else return (before, after)
  numbers = own.filter(token => all[token].kind == :number)
  (before + numbers.filter(token => token < month), numbers.filter(token => token > month) + after)
}

fn is_not_currency(piece: Piece) -> Bool { not piece.is_currency() }

fn has_numbers(piece: Piece) -> Bool {
  (piece.is_number and piece.end == piece.start + 1) or piece.is_date()
}

// Whether each number would make a date with a month between them.
fn share_month(message: Message, first: Size, second: Size) -> Bool {
  month = Size(first + 1)
  message.ends_of(:date, first).has(Size(month + 1))
    and message.ends_of(:date, month).has(Size(second + 1))
}
