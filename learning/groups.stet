// Finds where an example has its reference in groups, as "5012 345" is for the label "5012345".

import ../reading/tokens { Token }
import ../reading/values { Grouping }

// Each run of groups that gives the labeled reference, by its first token and in their order.
pub type Runs = Map<Size, Grouping>

pub fn find(all: [Token], reference: Str) -> Runs {
  var runs = Runs()
  if reference.size < 2 or not reference[0].is_digit() { return runs }

  for at in 0..all.size {
    if grouping_at(all, at, reference) is some(sizes) { runs[at] = sizes }
  }

  runs
}

fn grouping_at(all: [Token], start: Size, reference: Str) -> Grouping? {
  var sizes = List<Size>(), rest = reference
  for token in all[start..] {
    if token.kind != :number { break }
    rest = rest.strip_prefix(token.text) else break
    sizes.push(token.text.size)
  }

  grouping = try Grouping.of(sizes)
  if values.grouped_reference_at(all, start, grouping)?.text == reference { grouping } else { none }
}

// If two runs share a group, as in "500 500 500", either could be the one that's the reference.
pub fn overlap(runs: Runs) -> Bool {
  var end = 0
  for start, sizes in runs {
    if start < end { return true }
    end = start + sizes.size
  }

  false
}
