// Checks when a proposal takes a zero for the fee of an example that's labeled free.

import sim { one_of }
import ../learning/proposal { Example, propose }
import ../reading/notice { Pesos }
import ./helpers {
  example, expect_no_misreading, in_either_order, outcome, paid, reads, says, shuffled,
}
import ./partner { with_lines }

test "a zero isn't the fee if another example shows that it's something else" {
  source = propose([
    example("R1 paid free of charge. 0 items pending.", paid("R1", fee: 0)),
    example("R2 paid free of charge. 3 items pending.", paid("R2", fee: 0)),
  ])

  expect source == `{status=paid}{fee=0} {reference} paid free of charge. {number} items pending.`
}

test "a zero isn't the fee if another example has some other number in its clause" {
  waived = example("Ref A1: PHP 500 paid. Fee: waived. Balance: PHP 0.", paid("A1", 500, 0))
  charged = example("Ref A2: PHP 600 paid. Fee: PHP 15. Balance: PHP 900.", paid("A2", 600, 15))
  source = propose(in_either_order(waived, charged))
  expect outcome([source], "Ref A3: PHP 700 paid. Fee: waived. Balance: PHP 850.")
    == :unmatched("850")
  expect reads(
    source,
    example("Ref A3: PHP 700 paid. Fee: waived. Balance: PHP 0.", paid("A3", 700, 0)),
  )
}

// README.md warns reviewers of this.
test "without such an example, a zero is still taken for the fee" {
  waived = example("Ref A1: PHP 500 paid. Fee: waived. Balance: PHP 0.", paid("A1", 500, 0))
  others = each<List<Example>>(
    [],
    [example("R2 failed. Balance: PHP 900.", says(:failed, "R2"))],
    [example("R2 nakuha na. Natira: PHP 900.", paid("R2"))],
  )

  later = example("Ref A3: PHP 700 paid. Fee: waived. Balance: PHP 850.", paid("A3", 700, 850))
  expect reads(propose([waived] + others), later)
}

test "a zero stays the fee beside a balance that only ends like it" {
  source = propose([
    example("Ref A1: PHP 500 paid. Chg. PHP 0 only. Bal. PHP 900 only.", paid("A1", 500, 0)),
    example("Ref A2: PHP 600 paid. Chg. PHP 0 only. Bal. PHP 300 only.", paid("A2", 600, 0)),
  ])

  later = example("Ref A3: PHP 700 paid. Chg. PHP 25 only. Bal. PHP 850 only.", paid("A3", 700, 25))
  expect reads(source, later)
}

// README.md gives this limit.
test "a line break doesn't end a clause, so it doesn't show that a balance isn't the fee" {
  source = propose([
    example("Ref A1 paid PHP 500\nFee: waived\nBalance: PHP 0", paid("A1", 500, 0)),
    example("Ref A2 paid PHP 600\nFee: PHP 20\nBalance: PHP 900", paid("A2", 600, 20)),
  ])

  expect source
    == `{status=paid} Ref {reference} paid PHP {amount} Fee:`
      + ` (waived Balance: PHP {fee}|PHP {fee} Balance: PHP 900)`

  later = example("Ref A3 paid PHP 700\nFee: waived\nBalance: PHP 850", paid("A3", 700, 850))
  expect reads(source, later)
}

test "a zero isn't the fee if a blank there would misread an example with another status" {
  source = propose(
    in_either_order(
      example("R1 result 0", paid("R1", fee: 0)),
      example("R2 result 51", says(:failed, "R2")),
    )
  )
  expect reads(source, example("R3 result 0", paid("R3", fee: 0)))
  expect outcome([source], "R3 result 7") == :unmatched("7")
}

test "a zero isn't the fee if a blank there would misread an example whose clause isn't alike" {
  numeric = example("Ref 1520 paid at till 0", paid("1520", fee: 0))

  expect propose(in_either_order(numeric, example("Ref R2 paid at till 7", paid("R2", fee: 0))))
    == `{status=paid}{fee=0} Ref {reference} paid at till {number}`
}

test "a number that's zero in a free example isn't read as the fee, once another rules it out" (
  _seed: u8,
) {
  other =
    one_of<Text>(["Balance: PHP %.", "Bal. P%.", "PHP % is left.", "% points,", "Till % of 9."])
  free = one_of<Text>(["Fee: waived.", "Walang bayad.", "Fee: PHP #."])
  twin = one_of<Text>([free, "Fee: PHP #.", "May # pesos na bayad para sa padala mo ngayon."])
  is_first = Sim.below(2) == 0

  // The examples may differ in a way that has nothing to do with the fee.
  [own, shown] = [free, twin].map(fee_line => {
    one_of<Text>(["", "Till 4. ", "Till 7. "])
      + if is_first { "{other} {fee_line}" } else { "{fee_line} {other}" }
  }) else panic("there are two")

  fee: Pesos = if twin.has('#') { one_of<Pesos>([0, 15]) } else { 0 }
  source = propose(shuffled([with_lines(own, 0, 0), with_lines(shown, fee, 900)]))
  for number in [0, 850, 900] {
    expect_no_misreading(source, with_lines(own, 0, number))
    expect_no_misreading(source, with_lines(shown, fee, number))
    if twin.has('#') { expect_no_misreading(source, with_lines(shown, 25, number)) }
  }
}
