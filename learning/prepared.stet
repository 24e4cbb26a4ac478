// Holds a labeled example's pieces, and cuts it again as other examples show what its numbers are.

import ../reading/details { Message }
import ../reading/notice { Notice }
import ./alignment { Phrase }
import ./cutting { Known }
import ./finding
import ./groups
import ./pieces { mentions }
import ./refusal { Refusal }

pub type Prepared {
  pub readonly message: Message,
  pub readonly labels: Notice,
  // What other examples have shown about its numbers that could be several things.
  pub readonly known: Known,
  pub readonly pieces: Phrase,
}

// Cuts an example by itself. `index` is its position, for a refusal to give.
pub fn prepare(index: Size, take message: Message, take labels: Notice) -> Prepared {
  if groups.overlap(finding.reference_runs(message.tokens, labels)) { fail Refusal.unclear(index) }

  cut = cutting.cut(message, labels)
  example = Prepared { message, labels, known: Known(), pieces: cut }
  example.check_labels(index)
  example
}

// Cuts an example again, if the others have shown more about its numbers.
pub fn learn(edit all: List<Prepared>, index: Size, shown: Known) {
  claim all.size == (old all).size
  claim every at, example in all { example.labels == (old all)[at].labels }

  if shown.is_empty() { return }

  edit example = all[index]
  for at, blanks in shown { example.known[at] = blanks }
  example.pieces = cutting.cut(example.message, example.labels, example.known)
  example.check_labels(index)
}

// Cuts the example again, with none of its numbers as the fee.
pub fn Prepared.cut_without_fee(edit self) {
  @pieces = cutting.cut(@message, Notice { ..@labels, fee: none }, @known)
}

fn Prepared.check_labels(self, index: Size) {
  if not mentions(@pieces, :reference) { fail Refusal.label_not_found(index, :reference) }
  if @labels.amount is not none and not mentions(@pieces, :amount) {
    fail Refusal.label_not_found(index, :amount)
  }

  if @labels.fee is not none and not @is_free() and not mentions(@pieces, :fee) {
    fail Refusal.label_not_found(index, :fee)
  }
}

// Whether it has a fee of zero that's only put in words, such as "walang bayad".
pub fn Prepared.is_free(self) -> Bool { @labels.fee == 0 and not mentions(@pieces, :fee) }

// Returns the most labeled values that one doubtful piece could be.
pub fn Prepared.doubt(self) -> Int {
  doubtful = @pieces.filter(piece => piece.is_doubtful())
  doubtful.map(piece => piece.blanks.count(pieces.is_labeled)).max() else 0
}

// Returns the positions of the other examples that have this one's status, and enough of its words.
pub fn like_examples(all: [Prepared], index: Size) -> List<Size> {
  own = all[index]
  var alike = List<Size>()
  for at, other in all {
    if at == index or other.labels.status != own.labels.status { continue }
    if alignment.are_worded_alike(other.pieces, own.pieces) { alike.push(at) }
  }

  alike
}
