// Tries proposals on truly labeled examples in which a sum looks like something else, or another
// number looks like a sum.

import sim { one_of }
import ../learning/proposal { Example }
import ../reading/notice { Notice, Pesos }
import ./helpers { expect_no_misreading, reads, shuffled }

// In the lines, # is the fee, $ is the fee with its decimals and % is some other number.
fn filled(lines: Str, fee: Pesos, other: Int) -> Example {
  ending = lines
    .replace("#", fee.text().without_trailing_zeros())
    .replace("$", fee.text())
    .replace("%", "{other}")

  Example {
    message: "Ref A1: PHP 700 paid. {ending}",
    labels: Notice { status: :paid, reference: "A1", amount: 700, fee },
  }
}

test "a fee with decimals is read, whatever numbers stand around it" (_seed: u8) {
  neighbors: List<Text> = ["01/%/2027", "% Jan 2027", "3:% PM", "01.%.2027", "27%", "%"]
  (neighbor, mark) = (one_of(neighbors), one_of<Text>([".", ".", ",", ""]))
  lines = one_of<Text>(["Fee: ${mark} {neighbor}", "See {neighbor}{mark} $ PHP fee"])

  fees: List<Pesos> = [0, 10, 12.50, 1500]
  source =
    proposal.propose(shuffled([filled(lines, one_of(fees), 10), filled(lines, one_of(fees), 24)]))

  expect reads(source, filled(lines, 25, 31))
}

test "a fee with its currency is never lost in a date or a time" (_seed: u8) {
  (start, fee) = one_of<(Text, Pesos)>([
    ("May #", 15),
    ("On Jan 9, #", 2000),
    ("On 9 Jan #", 1500),
    ("Item 1: #", 15),
  ])

  currency = one_of<Text>([" PHP", "php", " pesos", " piso"])
  rest = one_of<Text>([" na bayad.", "", ".", ",", ". 01/09/2027.", " on 3 items."])
  lines = "{start} {currency}{rest} Till %."

  equal = filled(lines, fee, fee.units / 100)
  later = filled(lines, fee + 10, 9)
  expect_no_misreading(proposal.propose([equal]), later)
  expect reads(proposal.propose(shuffled([equal, filled(lines, fee + 5, 7)])), later)
}

test "a fee is read from where like examples all have it, whatever touches it" (_seed: u8) {
  (place, fees) = one_of<(Text, List<Pesos>)>([
    (one_of<Text>(["Fee#", "Fee#PHP", "PHP#only", "#only", "Chg#x2"]), [0, 15, 20, 1500]),
    (one_of<Text>(["May# na bayad", "May # na bayad", "Fee: # Jan 9"]), [15, 20, 30]),
    ("On Jan 9, #", [1500, 2000]),
  ])

  // The other number equals the fee in the first example, and may in the rest.
  mark = one_of<Text>([".", ",", ""])
  lines = one_of<Text>(["{place}{mark} Total %{mark}", "Total %{mark} See {place}{mark}"])
  var drawn = shuffled(fees)
  drawn.truncate(2 + Sim.below(2))
  others = List.filled_by(drawn.size, at => {
    if at == 0 or Sim.below(2) == 0 { drawn[at].units / 100 } else { 40 + at }
  })

  examples = List.filled_by(drawn.size, at => filled(lines, drawn[at], others[at]))
  source = proposal.propose(shuffled(examples))
  expect reads(source, filled(lines, 25, 25))
  for fee in drawn + [25] {
    for other in others + [9] { expect_no_misreading(source, filled(lines, fee, other)) }
  }
}

test "a number that's zero in a free example isn't read as the fee, once another rules it out" (
  _seed: u8,
) {
  other =
    one_of<Text>(["Balance: PHP %.", "Bal. P%.", "PHP % is left.", "% points,", "Till % of 9."])
  free = one_of<Text>(["Fee: waived.", "Walang bayad.", "Fee: PHP #."])
  twin = one_of<Text>([free, "Fee: PHP #.", "May # pesos na bayad para sa padala mo ngayon."])
  is_first = Sim.below(2) == 0

  // The examples may differ in a way that has nothing to do with the fee.
  [own, shown] = [free, twin].map(fee_line => {
    one_of<Text>(["", "Till 4. ", "Till 7. "])
      + if is_first { "{other} {fee_line}" } else { "{fee_line} {other}" }
  }) else panic("there are two")

  fee: Pesos = if twin.has('#') { one_of<Pesos>([0, 15]) } else { 0 }
  source = proposal.propose(shuffled([filled(own, 0, 0), filled(shown, fee, 900)]))
  for number in [0, 850, 900] {
    expect_no_misreading(source, filled(own, 0, number))
    expect_no_misreading(source, filled(shown, fee, number))
    if twin.has('#') { expect_no_misreading(source, filled(shown, 25, number)) }
  }
}
