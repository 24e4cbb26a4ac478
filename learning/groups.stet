// Finds where an example has its reference in groups, as "5012 345" is for the label "5012345".

import ../reading/notice { Notice }
import ../reading/tokens { Token }
import ../reading/values { Grouping }
import ./pieces

// Each run of groups that gives the labeled reference, by its first token and in their order.
pub type Runs = Map<Size, Grouping>

// There are none if the example also has its reference whole. Other numbers may then spell it by
// chance, as a day and a fee could.
pub fn find(all: [Token], labels: Notice) -> Runs {
  var runs = Runs()
  if labels.reference.size < 2 or not labels.reference[0].is_digit() { return runs }

  for at in 0..all.size {
    if grouping_at(all, at, labels.reference) is some(sizes) { runs[at] = sizes }
  }

  if runs.size > 0 and is_written_whole(all, labels) { Runs() } else { runs }
}

fn grouping_at(all: [Token], start: Size, reference: Str) -> Grouping? {
  var sizes = List<Size>(), rest = reference
  for token in all[start..] {
    if token.kind != :number { break }
    rest = rest.strip_prefix(token.text) else break
    sizes.push(token.text.size)
  }

  grouping = try Grouping.of(sizes)
  if values.grouped_reference_at(all, start, grouping)?.text == reference { grouping } else { none }
}

// A number that's needed as a sum doesn't count, even if it equals the reference.
fn is_written_whole(all: [Token], labels: Notice) -> Bool {
  found = pieces.find_values(all, labels, Runs())
  needed = pieces.found_once(found).filter(blank => blank != :reference)
  found.any(here => here.has(:reference) and not here.any(blank => needed.has(blank)))
}

// If two runs share a group, as in "500 500 500", either could be the one that's the reference.
pub fn overlap(runs: Runs) -> Bool {
  var end = 0
  for start, sizes in runs {
    if start < end { return true }
    end = start + sizes.size
  }

  false
}
