// Tries proposals on notices that put the examples' lines together in new ways.

import ../learning/proposal { Example }
import ./helpers { expect_no_misreading }
import ./partner { Layout, Sums }

// If lines run together, a clause can depend on the one before it, as README.md warns.
type Punctuated = Layout where it.ending != :nothing
type Layouts = List<Punctuated> where 2 <= it.size <= 3

test "a later notice never has a sum read under another's words" (layouts: Layouts) {
  sums = Sums { amount: 900, fee: 300, other: 7000 }
  source = proposal.propose(layouts.map(layout => layout.filled(sums)))
  lines = layouts.flat_map(layout => layout.lines)
  for layout in layouts {
    for at in 0..layout.lines.size {
      for line in lines {
        mixed = layout.lines[..at] + [line] + layout.lines[at + 1..]
        later = Layout { lines: mixed, ending: layout.ending }.filled(sums)

        // The partner may also change how it writes the currency.
        for (before, after) in [("PHP ", "P"), ("P7", "PHP 7"), ("P9", "PHP 9")] {
          message = later.message.replace(before, after)
          expect_no_misreading(source, Example { ..later, message })
        }
      }
    }
  }
}
