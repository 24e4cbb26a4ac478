import ../tests/helpers { example, in_either_order, is_unmatched, outcome, paid, reads, says }

test "alike examples become one sentence, which reads new messages" {
  source = propose([
    example("Ref R1 PHP 1,500.00 was claimed on Jan 9. Fee: PHP 15.", paid("R1", 1500, 15)),
    example("Ref R2 PHP 800 was picked up on 01/10/2027.", paid("R2", 800)),
  ])

  expect source
    == `{status=paid} Ref {reference} PHP {amount} was (claimed|picked up) on {date}. [Fee: PHP {fee}.]`
  expect reads(
    source,
    example("Ref X9 PHP 20 was picked up on Feb 1. Fee: PHP 2.", paid("X9", 20, 2)),
  )
  expect outcome([source], "Ref X9 PHP 20 was not picked up on Feb 1.") == :unmatched("not")
}

test "each status keeps its own wording" {
  source = propose([
    example("Ang R1 ay nakuha na. Salamat!", paid("R1")),
    example("Ang R2 ay hindi nakuha. Salamat!", says(:failed, "R2")),
    example("Ang R3 ay nakuha nang walang bayad. Salamat!", paid("R3", fee: 0)),
  ])

  expect source.lines() == [
    `Ang {reference} ay (`,
    `  {status=paid} nakuha na`,
    `| {status=failed} hindi nakuha`,
    `| {status=paid}{fee=0} nakuha nang walang bayad`,
    `). Salamat!`,
  ]

  expect is_unmatched(source, "Ang R4 ay hindi nakuha na. Salamat!")
}

test "names become blanks" {
  named = example("R1 paid to Ana Cruz [VIP]", paid("R1"), ["Ana Cruz"])
  expect propose([named]) == `{status=paid} {reference} paid to {name} \[VIP\]`
}

test "a number that tells the statuses apart doesn't become a blank" {
  source = propose([
    example("R1 result 00", paid("R1")),
    example("R2 result 01", paid("R2")),
    example("R3 result 51", says(:failed, "R3")),
  ])

  expect outcome([source], "R4 result 52") == :unmatched("52")
}

test "a sum is found even if each mention of it could be part of a date or a code" {
  source = propose([example("R1 May 15 na bayad noong Jan 15", paid("R1", fee: 15))])
  expect source == `{status=paid} {reference} May {fee} na bayad noong Jan {fee}`
  expect outcome([source], "R2 May 20 na bayad noong Jan 15") == :unmatched("15")
  expect propose([example("R1 May 15 pesos na bayad noong Jan 15", paid("R1", fee: 15))])
    == `{status=paid} {reference} May {fee} pesos na bayad noong {date}`

  expect propose([example("May5 R1 5Ana", paid("R1", 5))])
    == `{status=paid} May{amount} {reference} {amount}Ana`
}

test "a fee of zero isn't taken for part of a date" {
  source = propose([example("R1 nakuha na. May 0 pesos na bayad.", paid("R1", fee: 0))])
  expect source == `{status=paid} {reference} nakuha na. May {fee} pesos na bayad.`
  expect propose([example("R1 Fee: 0 Jan 9", paid("R1", fee: 0))])
    == `{status=paid} {reference} Fee: {fee} {date}`
}

test "a sum with its currency isn't taken for part of a date, even if its number comes again" {
  expect propose([example("R1 May 15 pesos na bayad. Branch 15.", paid("R1", fee: 15))])
    == `{status=paid} {reference} May {fee} pesos na bayad. Branch {fee}.`
  expect propose([example("R1 Fee PHP 15 Jan 15 2027", paid("R1", fee: 15))])
    == `{status=paid} {reference} Fee PHP {fee} {date}`
}

test "a month between two numbers that equal a sum doesn't show which is the day" {
  expect propose([example("Ref R1 paid. Fee: 15 Jan 15 2027", paid("R1", fee: 15))]) fails :unclear(
    0
  )
  expect propose([example("Ref R1 paid. Sent: 15 Jan 15 2027", paid("R1", 15))]) fails :unclear(0)
  expect propose([
    example("Ref R1 paid. Bayad 10 Enero 10", paid("R1", fee: 10)),
    example("Ref R2 paid. Bayad 20 Enero 20", paid("R2", fee: 20)),
  ]) fails :unclear(0)
}

test "a like example shows that the fee comes before the date" {
  source = propose(
    in_either_order(
      example("Ref R1 paid. Fee: 15 Jan 15 2027", paid("R1", fee: 15)),
      example("Ref R2 paid. Fee: 20 Jan 16 2027", paid("R2", fee: 20)),
    )
  )

  expect reads(source, example("Ref R3 paid. Fee: 25 Jan 17 2027", paid("R3", fee: 25)))
}

test "a like example shows that the fee comes after the date" {
  source = propose(
    in_either_order(
      example("Ref R1 paid 15 Jan 15 fee.", paid("R1", fee: 15)),
      example("Ref R2 paid 16 Jan 20 fee.", paid("R2", fee: 20)),
    )
  )

  expect reads(source, example("Ref R3 paid 17 Jan 25 fee.", paid("R3", fee: 25)))
}

test "a fee may equal the day if it stands elsewhere or has its currency" {
  (first, later) = each(
    ("Ref R1 paid on Jan 15 2027. Fee: 15.", "Ref R2 paid on Jan 17 2027. Fee: 25."),
    ("Ref R1 paid. Fee PHP 15 Jan 15 2027", "Ref R2 paid. Fee PHP 25 Jan 17 2027"),
  )

  expect reads(propose([example(first, paid("R1", fee: 15))]), example(later, paid("R2", fee: 25)))
}

test "the day is in doubt however the month is written, and whatever else has its number" {
  ending = each(
    "Fee: 15 Jan. 15, 2027",
    "Fee: 15 Jan15",
    "May 15 Jan 15 2027",
    "Fee: 15 Jan 15. Till 15",
    "Fee: 15 Jan 15 PHP 500",
    "Fee: 15 Jan 15 Php. 500",
    "Paid 3 Jan 15 May 15 na bayad",
  )

  expect propose([example("R1 paid. {ending}", paid("R1", fee: 15))]) fails :unclear(0)
}

test "the day isn't in doubt if just one of the numbers could be it" {
  (ending, expected) = each(
    ("Fee: 15.00 Jan 15", `Fee: {fee} {date}`),
    ("Fee: 15, Jan 15", `Fee: {fee}, {date}`),
    ("15 Jan 15 pesos fee", `{date} {fee} pesos fee`),
    ("15 Jan 15 PHP fee", `{date} {fee} PHP fee`),
    ("15 Jan 15:30. Fee: 15", `{date} {time}. Fee: {fee}`),
    ("3:15 Jan 15. Fee: 15", `{time} {date}. Fee: {fee}`),
    ("15-Jan-15. Fee: 15", `{date}. Fee: {fee}`),
    ("Till A15 Jan 15. Fee: 15", `Till A15 {date}. Fee: {fee}`),
  )

  expect propose([example("R1 paid. {ending}", paid("R1", fee: 15))])
    == `{status=paid} {reference} paid. ` + expected
}

test "the day is in doubt between the amount and the fee only if both come again" {
  expect propose([example("R1 fee 15 Jan 20. Sent 20 Feb 15.", paid("R1", 20, 15))]) fails :unclear(
    0
  )
  expect propose([example("R1 fee 15 Jan 20. Sent 20.", paid("R1", 20, 15))])
    == `{status=paid} {reference} fee {fee} {date}. Sent {amount}.`
}

test "a like example may write its date or its currency in another way" {
  (equal, clear) = each(
    ("Fee: 15 Jan 15 2027", "Fee: PHP 20 Feb. 20, 2027"),
    ("Fee: 15 Jan 15 2027", "Fee: 20 2027-01-16"),
    ("May 15 Jan 15 2027", "May 20 Jan 16 2027"),
    ("On 15 Jan 15 fee", "On 16 Jan 2027 20 fee"),
    ("On 15 Jan 15 fee", "On 16 Jan PHP 20 fee"),
  )

  source = propose(
    in_either_order(
      example("R1 was paid. {equal}", paid("R1", fee: 15)),
      example("R2 was paid. {clear}", paid("R2", fee: 20)),
    )
  )

  later = equal.replace("15 Jan 15 2027", "25 Jan 17 2027").replace("15 Jan 15", "17 Jan 25")
  expect reads(source, example("R3 was paid. {later}", paid("R3", fee: 25)))
}

test "a like example may show that neither number is the day, or that neither is a sum" {
  expect propose(
    in_either_order(
      example("R1 sent 15 May 15 na bayad", paid("R1", 15, 15)),
      example("R2 sent 500 May 20 na bayad", paid("R2", 500, 20)),
    )
  ) == `{status=paid} {reference} sent {amount} May {fee} na bayad`

  expect propose(
    in_either_order(
      example("R1 paid 15 Jan 15. Fee: 15", paid("R1", fee: 15)),
      example("R2 paid 16 Jan 27. Fee: 20", paid("R2", fee: 20)),
    )
  ) == `{status=paid} {reference} paid {date} {number}. Fee: {fee}`
}

test "an example that isn't alike doesn't show which is the day" {
  other = each(
    example("R2 was paid out. Fee: 20", paid("R2", fee: 20)),
    example("R2 was paid out. On 16 Jan 20 fee", paid("R2", fee: 20)),
    example("R2 was paid out. Fee: 20 Jan 16", paid("R2", 20)),
    example("R2 was turned down. Fee: 20 Jan 16", says(:failed, "R2", fee: 20)),
    example("Nakuha na ang R2 kanina. Fee: 20 Jan 16", paid("R2", fee: 20)),
  )

  expect propose([
    example("R1 was paid out. Fee: 15 Jan 15", paid("R1", fee: 15)),
    other,
  ]) fails :unclear(0)
}

test "like examples that disagree don't show which is the day" {
  expect propose([
    example("R1 was paid. Fee: 15 Jan 15. Till 15", paid("R1", fee: 15)),
    example("R2 was sent. Fee: 20 Jan 16. Till 3", paid("R2", fee: 20)),
    example("R3 was given. Fee: 16 Jan 20. Till 3", paid("R3", fee: 20)),
  ]) fails :unclear(0)
}

test "an example whose day may only happen to equal the amount doesn't show that it's no day" {
  expect propose([
    example("R1 paid. Sent 15 Jan 20. Fee 15 Jan 15.", paid("R1", 15, 15)),
    example("R2 paid. Sent PHP 16. Fee 20 Jan 16.", paid("R2", 16, 20)),
  ]) fails :unclear(0)
}

test "a reference is found even if a date could take its start" {
  expect propose([example("Paid Jan 9, 2027-00123", paid("2027-00123"))])
    == `{status=paid} Paid {date}, {reference}`

  expect propose([example("Ref 12 may be claimed", says(:pending, "12"))])
    == `{status=pending} Ref {reference} may be claimed`
}

test "a month between two numbers that equal the reference doesn't show which is the day" {
  equal = example("Ref 15 Jan 15 2027: PHP 500", paid("15", 500))
  expect propose([equal]) fails :unclear(0)
  expect propose([equal, example("Ref 12 Jan 16 2027: PHP 600", paid("12", 600))])
    == `{status=paid} Ref {reference} {date}: PHP {amount}`
}

test "labels that contradict each other are refused" {
  done = example("R1 done 5", paid("R1", 5))
  expect propose([done, example("R2 done 6", says(:failed, "R2", 6))]) fails :contradiction(0, 1)
  expect propose([done, example("R2 done 6", paid("R2"))]) fails :contradiction(0, 1)
}

expect propose([]) fails :no_examples

expect propose([example(each("", "paid R01", "paid r0"), paid("R0"))]) fails :label_not_found(
  0,
  :reference,
)

expect propose([example("R1 paid 5.01", paid("R1", each(5, 0, -5.01)))]) fails :label_not_found(
  0,
  :amount,
)

expect propose([example("R1 paid 5", paid("R1", 5, 1))]) fails :label_not_found(0, :fee)

test "the last check refuses a template that's wrong, ambiguous or invalid" {
  examples = [example("R1 5", paid("R1", 5))]
  expect extracts_labels(`{status=paid} {reference} {amount}`, examples)

  ending = each(`{fee}`, `{number}`, `({amount}|{fee})`, `{amount} po`, `[`)
  expect not extracts_labels(`{status=paid} {reference} ` + ending, examples)
}

// ---- Sums that look like something else ----

test "a fee with decimals isn't taken for the start of the date after it" {
  source = propose(
    in_either_order(
      example("Ref A1: PHP 500 claimed. Fee: 0.00. 01/09/2027", paid("A1", 500, 0)),
      example("Ref A2: PHP 600 claimed. Fee: 0.00. 01/12/2027", paid("A2", 600, 0)),
    )
  )

  expect reads(
    source,
    example("Ref A3: PHP 700 claimed. Fee: 25.00. 01/31/2027", paid("A3", 700, 25)),
  )
}

test "a sum with PHP after it isn't taken for part of a date" {
  first = example("Ref A1: PHP 500 nakuha na. May 15 PHP na bayad. Till 15.", paid("A1", 500, 15))
  second = example("Ref A2: PHP 600 nakuha na. May 20 PHP na bayad. Till 7.", paid("A2", 600, 20))
  later = example("Ref A3: PHP 700 nakuha na. May 25 PHP na bayad. Till 9.", paid("A3", 700, 25))
  expect outcome([propose([first])], later.message) == :unmatched("9")
  expect reads(propose(in_either_order(first, second)), later)
}

test "PHP belongs to the number that follows it" {
  php = each("PHP ", "PHP", "PHP: ")
  source = propose([example("Ref A1: claimed Jan 15 {php}500. Fee PHP 15.", paid("A1", 500, 15))])
  expect reads(source, example("Ref A3: claimed Feb 20 {php}700. Fee PHP 25.", paid("A3", 700, 25)))
}

test "a balance with decimals isn't taken for the start of the date after it" {
  source = propose([
    example("Ref A1: PHP 500 claimed. Bal PHP 1500.00. 01/09/2027", paid("A1", 500)),
    example("Ref A2: PHP 600 claimed. Bal PHP 2100.00. 01/10/2027", paid("A2", 600)),
  ])

  expect source == `{status=paid} Ref {reference}: PHP {amount} claimed. Bal PHP {number}. {date}`
  expect reads(
    source,
    example("Ref A3: PHP 700 claimed. Bal PHP 900.00. 01/11/2027", paid("A3", 700)),
  )
}
