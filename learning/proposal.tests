import ../tests/helpers { example, is_unmatched, outcome, paid, reads, says }

test "alike examples become one sentence, which reads new messages" {
  source = propose([
    example("Ref R1 PHP 1,500.00 was claimed on Jan 9. Fee: PHP 15.", paid("R1", 1500, 15)),
    example("Ref R2 PHP 800 was picked up on 01/10/2027.", paid("R2", 800)),
  ])

  expect source
    == `{status=paid} Ref {reference} PHP {amount} was (claimed|picked up) on {date}. [Fee: PHP {fee}.]`
  expect reads(
    source,
    example("Ref X9 PHP 20 was picked up on Feb 1. Fee: PHP 2.", paid("X9", 20, 2)),
  )
  expect outcome([source], "Ref X9 PHP 20 was not picked up on Feb 1.") == :unmatched("not")
}

test "each status keeps its own wording" {
  source = propose([
    example("Ang R1 ay nakuha na. Salamat!", paid("R1")),
    example("Ang R2 ay hindi nakuha. Salamat!", says(:failed, "R2")),
    example("Ang R3 ay nakuha nang walang bayad. Salamat!", paid("R3", fee: 0)),
  ])

  expect source.lines() == [
    `Ang {reference} ay (`,
    `  {status=paid} nakuha na`,
    `| {status=failed} hindi nakuha`,
    `| {status=paid}{fee=0} nakuha nang walang bayad`,
    `). Salamat!`,
  ]

  expect is_unmatched(source, "Ang R4 ay hindi nakuha na. Salamat!")
}

test "names become blanks" {
  named = example("R1 paid to Ana Cruz [VIP]", paid("R1"), ["Ana Cruz"])
  expect propose([named]) == `{status=paid} {reference} paid to {name} \[VIP\]`
}

test "a number that tells the statuses apart doesn't become a blank" {
  source = propose([
    example("R1 result 00", paid("R1")),
    example("R2 result 01", paid("R2")),
    example("R3 result 51", says(:failed, "R3")),
  ])

  expect outcome([source], "R4 result 52") == :unmatched("52")
}

test "labels that contradict each other are refused" {
  done = example("R1 done 5", paid("R1", 5))
  expect propose([done, example("R2 done 6", says(:failed, "R2", 6))]) fails :contradiction(0, 1)
  expect propose([done, example("R2 done 6", paid("R2"))]) fails :contradiction(0, 1)
}

expect propose([]) fails :no_examples

expect propose([example(each("", "paid R01", "paid r0"), paid("R0"))]) fails :label_not_found(
  0,
  :reference,
)

expect propose([example("R1 paid 5.01", paid("R1", each(5, 0, -5.01)))]) fails :label_not_found(
  0,
  :amount,
)

expect propose([example("R1 paid 5", paid("R1", 5, 1))]) fails :label_not_found(0, :fee)

test "the last check refuses a template that's wrong, ambiguous or invalid" {
  examples = [example("R1 5", paid("R1", 5))]
  expect extracts_labels(`{status=paid} {reference} {amount}`, examples)

  ending = each(`{fee}`, `{number}`, `({amount}|{fee})`, `{amount} po`, `[`)
  expect not extracts_labels(`{status=paid} {reference} ` + ending, examples)
}
