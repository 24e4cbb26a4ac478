// Checks that a proposal never mixes two examples within a clause.

import ../learning/proposal { propose }
import ./helpers { example, is_unmatched, paid, reads, says }

const people: List<Text> = ["Ana Cruz", "Ben Tan", "Luz Sy"]

test "two ways to say that a transfer failed don't say that it was sent" {
  source = propose([
    example("Hindi naipadala ang P500 para sa ref C1.", says(:failed, "C1", 500), people),
    example(
      "Naipadala ang P600 para sa ref C2 pero tinanggihan.",
      says(:failed, "C2", 600),
      people,
    ),
  ])

  failed = says(:failed, "C3", 700)
  expect reads(source, example("Hindi naipadala ang P700 para sa ref C3.", failed, people))
  expect reads(
    source,
    example("Naipadala ang P700 para sa ref C3 pero tinanggihan.", failed, people),
  )
  expect is_unmatched(source, "Naipadala ang P700 para sa ref C3.", people)
}

test "an amount and a reference don't end a clause" {
  source = propose([
    example("We returned PHP 500 for ref A1.", says(:reversed, "A1", 500), people),
    example("We paid PHP 600 for ref A2 back to the sender.", says(:reversed, "A2", 600), people),
  ])

  expect reads(
    source,
    example("We returned PHP 700 for ref A3.", says(:reversed, "A3", 700), people),
  )
  expect is_unmatched(source, "We paid PHP 700 for ref A3.", people)
}

test "a name doesn't end a clause" {
  source = propose([
    example("Ref D1: we released to Ana Cruz in cash.", paid("D1"), people),
    example("Ref D2: we waited for Ben Tan and paid in cash.", paid("D2"), people),
  ])

  expect reads(source, example("Ref D3: we released to Luz Sy in cash.", paid("D3"), people))
  expect is_unmatched(source, "Ref D3: we waited for Luz Sy in cash.", people)
}

test "the marks inside a date or a number don't end a clause" {
  source = propose([
    example("Ref H1 was claimed on Jan. 9, 2027 for PHP 1,500.50.", paid("H1", 1500.50), people),
    example(
      "Ref H2 was held on Jan. 8, 2027 for PHP 2,000.00 and then claimed.",
      paid("H2", 2000),
      people,
    ),
  ])

  expect reads(
    source,
    example(
      "Ref H3 was held on Feb. 2, 2027 for PHP 3,000.00 and then claimed.",
      paid("H3", 3000),
      people,
    ),
  )
  expect is_unmatched(source, "Ref H3 was held on Feb. 2, 2027 for PHP 3,000.00.", people)
}

test "a month's period doesn't end a clause if the day comes first" {
  source = propose([
    example("Your ref J1 was paid to Ana Cruz on 9 Jan. 2027 in cash.", paid("J1"), people),
    example(
      "Your ref J2 was held for Ben Tan on 8 Jan. 2027 in cash and paid.",
      paid("J2"),
      people,
    ),
  ])

  expect is_unmatched(source, "Your ref J3 was held for Luz Sy on 7 Feb. 2027 in cash.", people)
  expect reads(
    source,
    example("Your ref J3 was paid to Luz Sy on 7 Feb. 2028 in cash.", paid("J3"), people),
  )
}

test "the end of a clause isn't optional if its start depends on it" {
  source = propose([
    example("Ref B1: Ana Cruz has claimed PHP 500.", paid("B1", 500), people),
    example("Ref B2: Ben Tan was due PHP 600 and got it today.", paid("B2", 600), people),
  ])

  expect reads(source, example("Ref B3: Luz Sy has claimed PHP 700.", paid("B3", 700), people))
  expect is_unmatched(source, "Ref B3: Luz Sy was due PHP 700.", people)
}

test "separate clauses are chosen separately" {
  source = propose([
    example("Ref F1: Ana Cruz claimed PHP 1,500.00. Fee: PHP 15.", paid("F1", 1500, 15), people),
    example("Ref F2: Ben Tan picked up PHP 800.", paid("F2", 800), people),
  ])

  expect reads(
    source,
    example("Ref F3: Luz Sy picked up PHP 700. Fee: PHP 20.", paid("F3", 700, 20), people),
  )
  expect reads(source, example("Ref F3: Luz Sy claimed PHP 700.", paid("F3", 700), people))
}

test "a clause can be parted from one that it depends on, as README.md warns" {
  source = propose([
    example("Ref G1: we held PHP 500. It has now been released.", paid("G1", 500), people),
    example("Ref G2: we paid PHP 600.", paid("G2", 600), people),
  ])

  expect source
    == `{status=paid} Ref {reference}: we (held|paid) PHP {amount}. [It has now been released.]`
  expect reads(source, example("Ref G3: we held PHP 700.", paid("G3", 700), people))
}

test "a mark that's given as a name doesn't end a clause" {
  source = propose([
    example("R1 and so we paid , in cash", paid("R1"), [","]),
    example("R2 and so we held , then paid", paid("R2"), [","]),
  ])

  expect source == `{status=paid} {reference} and so we (paid {name} in cash|held {name} then paid)`
}

test "a fee isn't parted from the abbreviation that introduces it" {
  source = propose([
    example("R1 paid PHP 500. Chg. PHP 10.", paid("R1", 500, 10)),
    example("R2 paid PHP 600. Bal. P900.", paid("R2", 600)),
  ])

  expect is_unmatched(source, "R3 paid PHP 700. Bal. PHP 900.")
}
