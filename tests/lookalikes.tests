// Tries proposals on truly labeled examples in which a sum looks like something else, or another
// number looks like a sum.

import sim { one_of }
import ../learning/proposal
import ../reading/notice { Pesos }
import ./helpers { expect_no_misreading, reads, shuffled }
import ./partner { with_lines }

test "a fee with decimals is read, whatever numbers stand around it" (_seed: u8) {
  neighbors: List<Text> = ["01/%/2027", "% Jan 2027", "3:% PM", "01.%.2027", "27%", "%"]
  (neighbor, mark) = (one_of(neighbors), one_of<Text>([".", ".", ",", ""]))
  lines = one_of<Text>(["Fee: ${mark} {neighbor}", "See {neighbor}{mark} $ PHP fee"])

  fees: List<Pesos> = [0, 10, 12.50, 1500]
  source = proposal.propose(shuffled([
    with_lines(lines, one_of(fees), 10),
    with_lines(lines, one_of(fees), 24),
  ]))

  expect reads(source, with_lines(lines, 25, 31))
}

test "a fee with its currency is never lost in a date or a time" (_seed: u8) {
  (start, fee) = one_of<(Text, Pesos)>([
    ("May #", 15),
    ("On Jan 9, #", 2000),
    ("On 9 Jan #", 1500),
    ("Item 1: #", 15),
  ])

  currency = one_of<Text>([" PHP", "php", " pesos", " piso"])
  rest = one_of<Text>([" na bayad.", "", ".", ",", ". 01/09/2027.", " on 3 items."])
  lines = "{start} {currency}{rest} Till %."

  equal = with_lines(lines, fee, fee.units / 100)
  later = with_lines(lines, fee + 10, 9)
  expect_no_misreading(proposal.propose([equal]), later)
  expect reads(proposal.propose(shuffled([equal, with_lines(lines, fee + 5, 7)])), later)
}
