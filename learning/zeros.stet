// Decides whether a zero is the fee of an example that's labeled free. Such a fee may be put in
// words, so the only zero needn't be it, as in "Fee: waived. Balance: PHP 0."
//
// `settle` does that before there are any sentences, so it can only ask examples that have the same
// status and a clause that's worded alike. But a blank for the zero may misread any other example,
// as `result {fee}` would take a failed "result 51" for paid. That only shows once a sentence has
// been tried, so an example that's refused then gets a second try, from `rule_out_all`.

import ../reading/notice { Notice }
import ./clauses { Clause, clauses_of, short_clauses_of }
import ./cutting { Known }
import ./pieces { Piece }
import ./prepared { Prepared, learn }

// Cuts each example again if another shows that one of its zeros isn't the fee.
pub fn settle(edit all: List<Prepared>) {
  if not all.any(example => example.labels.fee == 0) { return }

  evidence = all.map(example => ZeroEvidence.new(example.labels, example.pieces))
  for index in 0..evidence.size { learn(edit all, index, ruled_out_zeros(evidence, index)) }
}

// Cuts a refused example again, with no zero as its fee. Returns false instead if its fee isn't
// zero, or if a number could be either of two labeled values, since the other might take the fee's
// place.
pub fn rule_out_all(edit example: Prepared) -> Bool {
  if example.labels.fee != 0 or example.doubt() > 1 { return false }

  example.cut_without_fee()
  true
}

// What an example shows about whether a zero is the fee, by which numbers its clauses have.
type ZeroEvidence {
  labels: Notice,
  clauses: List<Clause>,
  short_clauses: List<Clause>,
  // Those that could be the fee, by their positions among the pieces.
  fees: Map<Size, Piece>,
}

fn ZeroEvidence.new(labels: Notice, example: [Piece]) -> ZeroEvidence {
  var fees = Map<Size, Piece>()
  for at, piece in example {
    if piece.blanks.has(:fee) { fees[at] = piece }
  }

  ZeroEvidence {
    labels,
    clauses: clauses_of(example, piece => piece.is_number),
    short_clauses: short_clauses_of(example),
    fees,
  }
}

// Returns the example's zeros that another one with its status shows aren't the fee.
fn ruled_out_zeros(all: [ZeroEvidence], example: Size) -> Known {
  own = all[example]
  var known = Known()
  if own.labels.fee != 0 { return known }

  for index, other in all {
    if index == example or other.labels.status != own.labels.status { continue }

    for at in own.denied_by(other) {
      zero = own.fees[at]
      known[zero.start] = zero.blanks.filter(blank => blank != :fee)
    }
  }

  known
}

fn ZeroEvidence.denied_by(self, other: ZeroEvidence) -> List<Size> {
  var denied = List<Size>()
  for at, twins in @twins_in(@clauses, other.clauses) {
    if twins.any(twin => not other.fees.has(twin)) { denied.push(at) }
  }

  // The short clause "PHP 0 only" may follow "Chg." or "Bal.", so none like it may have the fee.
  for at, twins in @twins_in(@short_clauses, other.short_clauses) {
    if twins.all(twin => not other.fees.has(twin)) { denied.push(at) }
  }

  denied
}

// Returns the numbers that stand where each possible fee does, in clauses that are worded alike.
fn ZeroEvidence.twins_in(self, clauses: [Clause], others: [Clause]) -> Map<Size, List<Size>> {
  var twins = Map<Size, List<Size>>()
  for own in clauses {
    if not own.positions.any(at => @fees.has(at)) { continue }

    for other in others {
      if not other.is_like(own) { continue }
      for nth, at in own.positions {
        if @fees.has(at) { twins.get_or_insert(at, []).push(other.positions[nth]) }
      }
    }
  }

  twins
}
