// Checks proposals from examples whose names aren't written as they were passed.

import sim { one_of }
import ../learning/proposal { Example, propose }
import ../reading/notice { Pesos }
import ./helpers { example, in_either_order, is_unmatched, paid, reads }

const recipients: List<Text> = ["Juan Dela Cruz", "Maria Santos Reyes", "Jose Peña"]

test "one e-wallet notice is enough for a proposal" {
  source = propose([
    example(
      "Sent PHP 500.00 to JU** D. on Jan 9, 2027. Ref. No. 5012 500 678901.",
      paid("5012500678901", 500),
      recipients,
    ),
  ])

  expect source
    == `{status=paid} Sent PHP {amount} to {person} on {date}. Ref. No. {reference:4 3 6}.`

  later = "Sent PHP 1,250.50 to JO** P. on Jan 12, 2027. Ref. No. 7001 002 000345."
  expect reads(source, example(later, paid("7001002000345", 1250.50), recipients))
}

test "a place has a person blank only if some example needs one there" {
  (written, blank) = each(("DELA CRUZ, JUAN", `{person}`), ("JUAN DELA CRUZ", `{name}`))
  first = example("Ref B1: Jose Peña claimed PHP 500.", paid("B1", 500), recipients)
  second = example("Ref B2: {written} claimed PHP 600.", paid("B2", 600), recipients)
  expect propose(in_either_order(first, second))
    == `{status=paid} Ref {reference}: ` + blank + ` claimed PHP {amount}.`
}

test "each place is decided by itself" {
  expect propose([
    example("B1 from Jose Peña to JU** D. today", paid("B1"), recipients),
    example("B2 from Juan Dela Cruz to Jose Peña today", paid("B2"), recipients),
  ]) == `{status=paid} {reference} from {name} to {person} today`
}

test "the marks inside a person don't end a clause" {
  (first, second) =
    each(("JU** D.", "JO** P."), ("DELA CRUZ, JUAN", "PEÑA, JOSE"), ("J. PENA", "J. PENA"))
  source = propose([
    example("Ref D1: we released to {first} in cash.", paid("D1"), recipients),
    example("Ref D2: we waited for {second} and paid in cash.", paid("D2"), recipients),
  ])

  expect reads(
    source,
    example("Ref D3: we released to REYES, M. S. in cash.", paid("D3"), recipients),
  )
  expect is_unmatched(source, "Ref D3: we waited for {first} in cash.", recipients)
}

test "a last initial's period is its own, until an example shows one after a whole word" {
  masked = example("Sent to JU** D. Ref A1", paid("A1"), recipients)
  expect propose([masked]) == `{status=paid} Sent to {person} Ref {reference}`
  expect propose([masked, example("Sent to Jose Peña. Ref A2", paid("A2"), recipients)])
    == `{status=paid} Sent to {person}[.] Ref {reference}`
}

test "a name that's written as passed isn't spoiled by a form that overlaps it" {
  expect propose([example("A1 at Santa Cruz, Ana Cruz paid", paid("A1"), ["Ana Cruz"])])
    == `{status=paid} {reference} at Santa Cruz, {name} paid`
  expect propose([example("A1 at Branch B. Thanks", paid("A1"), ["Branch B"])])
    == `{status=paid} {reference} at {name}. Thanks`
}

test "the longest form wins over a shorter name inside it" {
  written = each("JUAN D.", "DELA CRUZ, JUAN")
  expect propose([example("A1 to {written} today", paid("A1"), ["Juan", "Juan Dela Cruz"])])
    == `{status=paid} {reference} to {person} today`
}

test "a person takes no part of a sum or a reference" {
  expect propose([example("A1 JOSE P500", paid("A1", 500), recipients)])
    == `{status=paid} {reference} JOSE P{amount}`
  expect propose([example("JOSE P-77. Quote P-77", paid("P-77"), recipients)])
    == `{status=paid} JOSE {reference}. Quote {reference}`
}

// ---- An imagined e-wallet, which writes each name in any of its forms ----

const forms: List<Text> = [
  "Juan Dela Cruz",
  "DELA CRUZ, JUAN",
  "JU** D.",
  "J. Dela Cruz",
  "MARIA S REYES",
  "REYES, M***A S.",
  "M**** S",
  "JOSE PENA",
  "JO** PE**",
]

table Wording | pattern: Str {
  sent        | "Sent PHP $ to @ on Jan 9, 2027. Ref. No. #."
  name_first  | "@ received PHP $. Ref #"
  name_last   | "Ref #: PHP $ was received by @"
  with_mark   | "Sent PHP $ to @, Ref #."
  before_sum  | "Ref # @ P$"
}

fn Wording.example(self, written: Str) -> Example {
  amount = 1 + Sim.below(999)
  groups = "{Sim.below(10_000).zero_pad(4)} {amount.zero_pad(3)} {Sim.below(100).zero_pad(6)}"
  message = @pattern.replace("$", "{amount}").replace("@", written).replace("#", groups)
  example(message, paid(groups.replace(" ", ""), Pesos.units(100 * amount)), recipients)
}

test "three examples are enough to read every later form, and no other word" (wording: Wording) {
  shown = List.filled_by(3, _ => one_of(if Sim.below(2) == 0 { recipients } else { forms }))
  source = propose(shown.map(written => wording.example(written)))
  are_as_passed = shown.all(written => recipients.has(written))
  for written in forms {
    later = wording.example(written)
    if are_as_passed and not recipients.has(written) {
      expect is_unmatched(source, later.message, recipients)
    } else {
      expect reads(source, later)
    }

    wrong = one_of<Text>(["{written} not", "not {written}", "LU* S."])
    expect is_unmatched(source, wording.example(wrong).message, recipients)
  }
}
