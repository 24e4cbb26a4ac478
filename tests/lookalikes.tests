// Tries proposals on truly labeled examples in which a sum looks like something else, or another
// number looks like a sum.

import sim { one_of }
import ../learning/proposal { Example }
import ../reading/notice { Notice, Pesos }
import ../reading/reader { Reader }
import ./partner { expect_no_misreading }

// In the lines, # is the fee, $ is the fee with its decimals and % is some other number.
fn filled(lines: Str, fee: Pesos, other: Int) -> Example {
  ending = lines
    .replace("#", fee.text().without_trailing_zeros())
    .replace("$", fee.text())
    .replace("%", "{other}")

  Example {
    message: "Ref A1: PHP 700 paid. {ending}",
    labels: Notice { status: :paid, reference: "A1", amount: 700, fee },
  }
}

fn shuffled(examples: [Example]) -> List<Example> {
  var order = List<Example>()
  for example in examples { order.insert(Sim.below(order.size + 1), example) }
  order
}

fn expect_true_reading(source: Text, later: Example) {
  expect Reader.new([source]).read(later.message, []) is :matched(reading)
    and reading.notice == later.labels
}

test "a fee with decimals is read, whatever numbers stand around it" (_seed: u8) {
  neighbors: List<Text> = ["01/%/2027", "% Jan 2027", "3:% PM", "01.%.2027", "27%", "%"]
  (neighbor, mark) = (one_of(neighbors), one_of<Text>([".", ".", ",", ""]))
  lines = one_of<Text>(["Fee: ${mark} {neighbor}", "See {neighbor}{mark} $ PHP fee"])

  fees: List<Pesos> = [0, 10, 12.50, 1500]
  source =
    proposal.propose(shuffled([filled(lines, one_of(fees), 10), filled(lines, one_of(fees), 24)]))

  expect_true_reading(source, filled(lines, 25, 31))
}

test "a fee with its currency is never lost in a date or a time" (_seed: u8) {
  (start, fee) = one_of<(Text, Pesos)>([
    ("May #", 15),
    ("On Jan 9, #", 2000),
    ("On 9 Jan #", 1500),
    ("Item 1: #", 15),
  ])

  currency = one_of<Text>([" PHP", "php", " pesos", " piso"])
  rest = one_of<Text>([" na bayad.", "", ".", ",", ". 01/09/2027.", " on 3 items."])
  lines = "{start} {currency}{rest} Till %."

  equal = filled(lines, fee, fee.units / 100)
  later = filled(lines, fee + 10, 9)
  expect_no_misreading(proposal.propose([equal]), later)
  expect_true_reading(proposal.propose(shuffled([equal, filled(lines, fee + 5, 7)])), later)
}
