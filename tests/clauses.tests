// Checks that a proposal never mixes two examples within a clause.

import ../learning/proposal { Example }
import ../reading/notice { Notice, Pesos, Status }
import ../reading/reader { Reader }

const people: List<Text> = ["Ana Cruz", "Ben Tan", "Luz Sy"]

fn says(status: Status, reference: Str, amount: Pesos? = none, fee: Pesos? = none) -> Notice {
  Notice { status, reference, amount, fee }
}

fn example(message: Str, labels: Notice) -> Example { Example { message, names: people, labels } }

fn learn(examples: [Example]) -> Reader { Reader.new([proposal.propose(examples)]) }

// Returns none if the message is unmatched.
fn read(learned: Reader, message: Str) -> Notice? {
  match learned.read(message, people) {
    :matched(reading) => reading.notice
    :ambiguous(_) => panic("no message here has two meanings")
    :unmatched(_) => none
  }
}

test "two ways to say that a transfer failed don't say that it was sent" {
  learned = learn([
    example("Hindi naipadala ang P500 para sa ref C1.", says(:failed, "C1", 500)),
    example("Naipadala ang P600 para sa ref C2 pero tinanggihan.", says(:failed, "C2", 600)),
  ])

  failed = says(:failed, "C3", 700)
  expect read(learned, "Hindi naipadala ang P700 para sa ref C3.") == failed
  expect read(learned, "Naipadala ang P700 para sa ref C3 pero tinanggihan.") == failed
  expect read(learned, "Naipadala ang P700 para sa ref C3.") is none
}

test "an amount and a reference don't end a clause" {
  learned = learn([
    example("We returned PHP 500 for ref A1.", says(:reversed, "A1", 500)),
    example("We paid PHP 600 for ref A2 back to the sender.", says(:reversed, "A2", 600)),
  ])

  expect read(learned, "We returned PHP 700 for ref A3.") == says(:reversed, "A3", 700)
  expect read(learned, "We paid PHP 700 for ref A3.") is none
}

test "a name doesn't end a clause" {
  learned = learn([
    example("Ref D1: we released to Ana Cruz in cash.", says(:paid, "D1")),
    example("Ref D2: we waited for Ben Tan and paid in cash.", says(:paid, "D2")),
  ])

  expect read(learned, "Ref D3: we released to Luz Sy in cash.") == says(:paid, "D3")
  expect read(learned, "Ref D3: we waited for Luz Sy in cash.") is none
}

test "the marks inside a date or a number don't end a clause" {
  learned = learn([
    example("Ref H1 was claimed on Jan. 9, 2027 for PHP 1,500.50.", says(:paid, "H1", 1500.50)),
    example(
      "Ref H2 was held on Jan. 8, 2027 for PHP 2,000.00 and then claimed.",
      says(:paid, "H2", 2000),
    ),
  ])

  expect read(learned, "Ref H3 was held on Feb. 2, 2027 for PHP 3,000.00 and then claimed.")
    == says(:paid, "H3", 3000)
  expect read(learned, "Ref H3 was held on Feb. 2, 2027 for PHP 3,000.00.") is none
}

test "a month's period doesn't end a clause if the day comes first" {
  learned = learn([
    example("Your ref J1 was paid to Ana Cruz on 9 Jan. 2027 in cash.", says(:paid, "J1")),
    example("Your ref J2 was held for Ben Tan on 8 Jan. 2027 in cash and paid.", says(:paid, "J2")),
  ])

  expect read(learned, "Your ref J3 was held for Luz Sy on 7 Feb. 2027 in cash.") is none
  expect read(learned, "Your ref J3 was paid to Luz Sy on 7 Feb. 2028 in cash.")
    == says(:paid, "J3")
}

test "the end of a clause isn't optional if its start depends on it" {
  learned = learn([
    example("Ref B1: Ana Cruz has claimed PHP 500.", says(:paid, "B1", 500)),
    example("Ref B2: Ben Tan was due PHP 600 and got it today.", says(:paid, "B2", 600)),
  ])

  expect read(learned, "Ref B3: Luz Sy has claimed PHP 700.") == says(:paid, "B3", 700)
  expect read(learned, "Ref B3: Luz Sy was due PHP 700.") is none
}

test "separate clauses are chosen separately" {
  learned = learn([
    example("Ref F1: Ana Cruz claimed PHP 1,500.00. Fee: PHP 15.", says(:paid, "F1", 1500, 15)),
    example("Ref F2: Ben Tan picked up PHP 800.", says(:paid, "F2", 800)),
  ])

  expect read(learned, "Ref F3: Luz Sy picked up PHP 700. Fee: PHP 20.")
    == says(:paid, "F3", 700, 20)
  expect read(learned, "Ref F3: Luz Sy claimed PHP 700.") == says(:paid, "F3", 700)
}

test "a clause can be parted from one that it depends on, as README.md warns" {
  source = proposal.propose([
    example("Ref G1: we held PHP 500. It has now been released.", says(:paid, "G1", 500)),
    example("Ref G2: we paid PHP 600.", says(:paid, "G2", 600)),
  ])

  expect source
    == `{status=paid} Ref {reference}: we (held|paid) PHP {amount}. [It has now been released.]`
  expect read(Reader.new([source]), "Ref G3: we held PHP 700.") == says(:paid, "G3", 700)
}
