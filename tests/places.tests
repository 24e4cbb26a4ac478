// Checks when like examples show that a number inside a code or a date is a labeled sum.

import sim { one_of }
import ../learning/proposal { Example, propose }
import ../reading/notice { Pesos }
import ./helpers { example, expect_no_misreading, in_either_order, outcome, paid, reads, shuffled }
import ./partner { with_lines }

test "like examples show where a sum is, even if letters touch it" {
  source = propose(
    in_either_order(
      example("Ref A1 paid. Amt500. Total 500.", paid("A1", 500)),
      example("Ref A4 paid. Amt800. Total 815.", paid("A4", 800)),
    )
  )

  expect reads(source, example("Ref A3 paid. Amt500. Total 525.", paid("A3", 500)))
  expect reads(source, example("Ref A3 paid. Amt700. Total 725.", paid("A3", 700)))
}

test "a code that only happens to have the sum stays a code" {
  equal = example("Ref A1 paid PHP 500. Branch MNL500.", paid("A1", 500))
  other = example("Ref A4 paid PHP 800. Branch MNL120.", paid("A4", 800))
  examples = in_either_order(equal, other)
    + each<List<Example>>([], [example("Ref A5 paid PHP 600. Branch MNL600.", paid("A5", 600))])
  expect reads(propose(examples), example("Ref A3 paid PHP 700. Branch MNL333.", paid("A3", 700)))
}

// README.md gives this limit.
test "examples with one sum can't tell it from a code" {
  only = example("Ref A1 paid. Amt500. Total 500.", paid("A1", 500))
  expect propose(each<List<Example>>([only], [only, only]))
    == `{status=paid} Ref {reference} paid. Amt500. Total {amount}.`
}

test "a like example shows that a sum that letters touch isn't the year that it equals" {
  equal = example("Ref A1 paid on Jan 15, 2027. Amt2027.", paid("A1", 2027))
  other = example("Ref A2 paid on Jan 12, 2027. Amt600.", paid("A2", 600))
  expect propose([equal]) fails :looks_like_year(0)
  expect propose(in_either_order(equal, other))
    == `{status=paid} Ref {reference} paid on {date}. Amt{amount}.`
}

test "a day stays in its date, even if it equals the fee in every example" {
  date = each("Jan #", "# Jan 2027", "01/#/2027", "3:# PM")
  (first, second, later) =
    (date.replace("#", "15"), date.replace("#", "20"), date.replace("#", "17"))
  source = propose([
    example("Ref A1 paid PHP 500 on {first}. Fee: 15.", paid("A1", 500, 15)),
    example("Ref A2 paid PHP 600 on {second}. Fee: 20.", paid("A2", 600, 20)),
  ])

  expect reads(source, example("Ref A3 paid PHP 700 on {later}. Fee: 25.", paid("A3", 700, 25)))
}

test "a day after just May is taken for the fee, if it equals the fee in every example" {
  source = propose([
    example("Ref A1 paid PHP 500 on May 15. Fee: 15.", paid("A1", 500, 15)),
    example("Ref A2 paid PHP 600 on May 20. Fee: 20.", paid("A2", 600, 20)),
  ])

  expect source == `{status=paid} Ref {reference} paid PHP {amount} on May {fee}. Fee: {fee}.`
  expect outcome([source], "Ref A3 paid PHP 700 on May 2. Fee: 25.") == :unmatched("25")
}

test "a fee is read from where like examples all have it, whatever touches it" (_seed: u8) {
  (place, fees) = one_of<(Text, List<Pesos>)>([
    (one_of<Text>(["Fee#", "Fee#PHP", "PHP#only", "#only", "Chg#x2"]), [0, 15, 20, 1500]),
    (one_of<Text>(["May# na bayad", "May # na bayad", "Fee: # Jan 9"]), [15, 20, 30]),
    ("On Jan 9, #", [1500, 2000]),
  ])

  // The other number equals the fee in the first example, and may in the rest.
  mark = one_of<Text>([".", ",", ""])
  lines = one_of<Text>(["{place}{mark} Total %{mark}", "Total %{mark} See {place}{mark}"])
  var drawn = shuffled(fees)
  drawn.truncate(2 + Sim.below(2))
  others = List.filled_by(drawn.size, at => {
    if at == 0 or Sim.below(2) == 0 { drawn[at].units / 100 } else { 40 + at }
  })

  examples = List.filled_by(drawn.size, at => with_lines(lines, drawn[at], others[at]))
  source = propose(shuffled(examples))
  expect reads(source, with_lines(lines, 25, 25))
  for fee in drawn + [25] {
    for other in others + [9] { expect_no_misreading(source, with_lines(lines, fee, other)) }
  }
}
