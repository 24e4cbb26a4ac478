// Decides whether a number inside a code or a date is a labeled sum, as the 500 is in "Amt500" and
// isn't in "MNL500". One example can't tell, so it's cut again once like examples have shown it.

import ../reading/details
import ../reading/notice { Notice, Pesos }
import ./alignment { Phrase }
import ./cutting { Known }
import ./day_or_sum
import ./finding
import ./pieces { Blank, Piece }
import ./prepared { Prepared, learn, like_examples }

// Cuts each example again if like examples show that it has a hidden sum.
pub fn settle(edit all: List<Prepared>) {
  shown = List.filled_by(all.size, index => confirmed_sums(all, index))
  for index, known in shown { learn(edit all, index, known) }
}

fn confirmed_sums(all: [Prepared], index: Size) -> Known {
  candidates = candidates_in(all[index])
  if candidates.is_empty() { return Known() }

  others = like_examples(all, index).map(other => HiddenSumEvidence.new(all[other]))
  HiddenSumEvidence.new(all[index]).confirm(candidates, others)
}

// The labeled sums that each hidden number equals, by its token. Any may be equal only by chance.
type Candidates = Map<Size, List<Blank>>

// Returns the numbers that equal a labeled sum, but were cut as part of something else. Those that
// other examples have already settled are left out.
fn candidates_in(example: Prepared) -> Candidates {
  all = example.message.tokens
  var candidates = Candidates()
  for piece in with_details_whole(example) {
    if piece.is_number { continue }

    is_code = piece.blanks.any(blank => blank is :detail(:code(_)))
    if not is_code and not piece.is_date() and not piece.blanks.has(:detail(:time)) { continue }

    for at in piece.start..piece.end {
      sums = finding.sums_at(all, example.labels, at)
      if sums.is_empty() or example.known.has(at) { continue }
      if is_code or not day_or_sum.stays_in_date(all, piece, at) { candidates[at] = sums }
    }
  }

  candidates
}

// Returns the pieces to look in, which are usually the example's own. But if details hid every
// mention of a sum, as in "Jan 4, 2027. Amt2027", its cut has broken them all open. With the year
// as a sum it would be refused, so they're made whole again, and the others show which is meant.
fn with_details_whole(example: Prepared) -> Phrase {
  if not cutting.takes_year(example.message, example.pieces) { return example.pieces }
  cutting.cut(example.message, Notice { ..example.labels, amount: none, fee: none })
}

// What an example shows about whether a hidden number is a sum. Its codes, dates and times are
// taken apart, so that their numbers can be lined up.
type HiddenSumEvidence {
  labels: Notice,
  parts: Phrase,
  // The labeled sums that each part equals.
  sums: List<List<Blank>>,
}

fn HiddenSumEvidence.new(example: Prepared) -> HiddenSumEvidence {
  all = example.message.tokens
  labels = example.labels
  parts = example.pieces.flat_map(piece => {
    if piece.blanks.any(blank => blank is :reference | :detail(:name | :person)) { return [piece] }
    List.filled_by(piece.end - piece.start, offset => cutting.bare_token(all, piece.start + offset))
  })

  sums =
    parts.map(part => if part.is_number { finding.sums_at(all, labels, part.start) } else { [] })
  HiddenSumEvidence { labels, parts, sums }
}

// Returns the candidates for which another example has a different sum of its own in the same
// place, and none has some other number after the same word.
fn HiddenSumEvidence.confirm(self, candidates: Candidates, others: [HiddenSumEvidence]) -> Known {
  var shown = Set<(Size, Blank)>(), denied = Set<(Size, Blank)>()
  for other in others {
    for (own, twin) in alignment.pair_pieces(@parts, other.parts) {
      at = @parts[own].start
      sums = candidates.get(at) else continue

      // Two numbers may also line up by chance, with no word in common on either side.
      has_same_lead = @word_before(own) == other.word_before(twin)
      has_same_tail = @word_after(own) is some(word) and other.word_after(twin) == word
      for sum in sums {
        if not other.sums[twin].has(sum) {
          if has_same_lead { denied.add((at, sum)) }
        } else if (has_same_lead or has_same_tail) and @label(sum) != other.label(sum) {
          shown.add((at, sum))
        }
      }
    }
  }

  var known = Known()
  for (at, sum) in shown.difference(denied) { known.get_or_insert(at, []).push(sum) }
  known
}

fn HiddenSumEvidence.label(self, sum: Blank) -> Pesos? {
  if sum == :fee { @labels.fee } else { @labels.amount }
}

// Months vary from one example to the next, so they don't count.
fn HiddenSumEvidence.word_before(self, at: Size) -> Text? {
  @parts[..at].last_where(part => {
    part.is_telling() and part.key is some(key) and not details.is_month(key)
  })?.key
}

fn HiddenSumEvidence.word_after(self, at: Size) -> Text? {
  if @parts.get(at + 1) is some(next) and next.is_word { next.key } else { none }
}
