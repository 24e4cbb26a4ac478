// Tries proposals on truly labeled examples whose numbers happen to be equal.

import sim { one_of }
import ../learning/proposal { Example }
import ../reading/notice { Notice, Pesos }
import ../reading/tokens
import ../reading/values
import ./helpers { expect_no_misreading }
import ./partner { Layout, Sums }

type Layouts = List<Layout> where 1 <= it.size <= 3

// With so few values, two sums are often the same, or the same as a day of the month.
fn draw_sums() -> Sums {
  values: List<Pesos> = [0, 15, 20]
  Sums { amount: one_of(values), fee: one_of(values), other: one_of(values) }
}

test "a later notice that's worded like an example never has its sums mixed up" (layouts: Layouts) {
  for _ in 0..10 {
    sums = layouts.map(_ => draw_sums())
    examples = List.filled_by(layouts.size, at => layouts[at].filled(sums[at]))
    source = proposal.propose(examples) catch _ { continue }

    // Any of the sums may stay as it was, since a template may have kept it as wording.
    for at, layout in layouts {
      for amount in [sums[at].amount, 900] {
        for fee in [sums[at].fee, 30] {
          for other in [sums[at].other, 7000] {
            expect_no_misreading(source, layout.filled(Sums { amount, fee, other }))
          }
        }
      }
    }
  }
}

test "equal sums are accepted, in any order, beside a like example whose sums differ" (
  layouts: Layouts,
) {
  for _ in 0..10 {
    var examples = List<Example>()
    for layout in layouts.map(each => each.without_false_dates()) {
      for sums in [Sums { amount: 900, fee: 30, other: 7000 }, draw_sums()] {
        examples.insert(Sim.below(examples.size + 1), layout.filled(sums))
      }
    }

    expect proposal.propose(examples) succeeds
  }
}

// ---- Values that look like other things ----

// These run together into dates, times, codes and names.
const fragments: List<Text> = [" ", " ", "5", "12", "0", "2027", "May", "PM", "Ana", "-", ":", ","]

test "an example is never said to lack a value that it has" (_seed: u8) {
  for _ in 0..20 {
    message = List.filled_by(1 + Sim.below(10), _ => one_of(fragments)).join("")
    all = tokens.split(message)

    // Each label is read from its own place in the message.
    start = Sim.below(all.size + 1)
    reference = values.reference_at(all, start) else continue
    var free = List.filled_by(all.size, at => at).filter(at => not start <= at < reference.end)

    // A reference with several parts is still the reference if it comes again.
    for again in 0..all.size {
      if values.reference_at(all, again) is some(found) and found.text == reference.text {
        if found.end > again + 1 { free.retain(at => not again <= at < found.end) }
      }
    }

    sums = List.filled_by(2, _ => {
      if free.is_empty() { return none }
      values.pesos_at(all, free.remove(Sim.below(free.size)))
    })

    labels = Notice { status: :paid, reference: reference.text, amount: sums[0], fee: sums[1] }
    _ = proposal.propose([Example { message, names: ["Ana", "Ana 5"], labels }]) catch refusal {
      has_year = labels.reference == "2027" or labels.amount == 2027 or labels.fee == 2027
      expect refusal == :unclear(0)
        or (refusal == :looks_like_year(0) and has_year and message.contains("May"))
    }
  }
}
