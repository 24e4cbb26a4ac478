// Finds where an example has its labeled values, by the code that will later read them.

import ../reading/notice { Notice }
import ../reading/tokens { Token }
import ../reading/values
import ./groups { Runs }
import ./pieces { Blank, labeled_blanks }

// The labeled values that could begin at each token.
pub type Found = List<List<Blank>>

pub fn find_values(all: [Token], labels: Notice, runs: Runs) -> Found {
  var found = List.filled_by(all.size, at => values_at(all, labels, at))
  if runs.size == 0 { return found }

  // The reference is then only in its groups, and none of those is a sum.
  for edit here in found { here.retain(blank => blank != :reference) }

  for start, sizes in runs {
    for at in start..start + sizes.size {
      found[at] = if at == start { [:reference] } else { [] }
    }
  }

  found
}

pub fn found_once(found: Found) -> List<Blank> {
  labeled_blanks.filter(blank => { found.count(here => here.has(blank)) == 1 })
}

fn values_at(all: [Token], labels: Notice, at: Size) -> List<Blank> {
  var blanks = List<Blank>()

  // Two tokens past the label's length are enough to see that a reference is too long. Looking no
  // further spares a long run of hyphenated parts from being read again at each of them.
  near = all.first_items(at + labels.reference.size + 2)
  if values.reference_at(near, at)?.text == labels.reference { blanks.push(:reference) }

  blanks + sums_at(all, labels, at)
}

// The fee comes first. If a number could be either, and only some examples have it, the amount is
// the one that they all have.
pub fn sums_at(all: [Token], labels: Notice, at: Size) -> List<Blank> {
  var blanks = List<Blank>()
  if values.pesos_at(all, at) is some(pesos) {
    if labels.fee == pesos { blanks.push(:fee) }
    if labels.amount == pesos { blanks.push(:amount) }
  }

  blanks
}

// Returns the runs of groups that are the reference. There are none if the example also has it
// whole. Other numbers may then spell it by chance, as a day and a fee could.
pub fn reference_runs(all: [Token], labels: Notice) -> Runs {
  runs = groups.find(all, labels.reference)
  if runs.size > 0 and is_written_whole(all, labels) { Runs() } else { runs }
}

// A number that's needed as a sum doesn't count, even if it equals the reference.
fn is_written_whole(all: [Token], labels: Notice) -> Bool {
  found = find_values(all, labels, Runs())
  needed = found_once(found).filter(blank => blank != :reference)
  found.any(here => here.has(:reference) and not here.any(blank => needed.has(blank)))
}
