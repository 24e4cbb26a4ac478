// Checks proposals from examples that have their references in groups.

import sim { one_of }
import ../learning/proposal { Example, propose }
import ../reading/notice { Pesos }
import ./helpers { example, in_either_order, is_unmatched, paid, reads }

test "a proposal accepts each grouping that it was shown, and no other" {
  grouped = example("Ref 123 456 paid PHP 500.", paid("123456", 500))
  whole = example("Ref PH-77 paid PHP 600.", paid("PH-77", 600))
  source = propose(in_either_order(grouped, whole))
  expect source == `{status=paid} Ref ({reference:3 3}|{reference}) paid PHP {amount}.`
  expect reads(source, example("Ref 987 654 paid PHP 700.", paid("987654", 700)))
  expect reads(source, example("Ref PH-78 paid PHP 700.", paid("PH-78", 700)))
  expect is_unmatched(source, "Ref 9876 54 paid PHP 700.")
  expect is_unmatched(propose([grouped]), "Ref 987654 paid PHP 700.")
}

test "no group is taken for a sum, a date, a time or a code" {
  (message, reference, expected) = each(
    ("Ref 5012 15. Fee 15", "501215", `Ref {reference:4 2}. Fee {fee}`),
    ("Ref5012 345. Fee 15", "5012345", `Ref{reference:4 3}. Fee {fee}`),
    ("Fee 15. Jan 9 2027 345", "2027345", `Fee {fee}. {date} {reference:4 3}`),
    ("Fee 15. May 12 2027", "122027", `Fee {fee}. May {reference:2 4}`),
    ("Ref 5012 15 Jan 15. Fee 15", "501215", `Ref {reference:4 2} {date}. Fee {fee}`),
    ("Ref 15 5012 15 Jan 15 fee", "15501215", `Ref {reference:2 4 2} Jan {fee} fee`),
    ("Fee 15. Ref 5012 3 PM", "50123", `Fee {fee}. Ref {reference:4 1} PM`),
    ("Fee 15. At 3:12 345", "12345", `Fee {fee}. At 3:{reference:2 3}`),
    ("May 1 23, May 12 3. P15", "123", `May {reference:1 2}, May {reference:2 1}. P{fee}`),
  )

  expect propose([example(message, paid(reference, fee: 15))]) == `{status=paid} ` + expected
}

test "a sum that's only among the groups isn't found" {
  expect propose([example("Ref 5012 500", paid("5012500", 500))]) fails :label_not_found(0, :amount)
  expect propose([example("Ref 5012 0 is free", paid("50120", fee: 0))])
    == `{status=paid}{fee=0} Ref {reference:4 1} is free`
}

test "a label has to give just the digits of whole groups" {
  (message, reference) = each(
    ("Ref 5012 345", "5012 345"),
    ("Ref 5012 345", "501234"),
    ("Ref 0012 345", "12345"),
    ("Ref 5012 345-VOID", "5012345"),
    ("Ref 5012 3.5", "50123.5"),
    ("Ref PH 345", "PH345"),
  )

  expect propose([example(message, paid(reference))]) fails :label_not_found(0, :reference)
}

test "numbers that spell a reference that's also written whole stay what they are" {
  expect propose([example("Ref 1520 paid Jan 15 20 pesos", paid("1520", 20))])
    == `{status=paid} Ref {reference} paid {date} {amount} pesos`
}

test "an amount may equal the joined groups" {
  expect propose([example("Ref 15 00 paid PHP 1500", paid("1500", 1500))])
    == `{status=paid} Ref {reference:2 2} paid PHP {amount}`
}

test "runs of groups that overlap don't show which is the reference" {
  expect propose([example("Sent 500 500 500", paid("500500", 500))]) fails :unclear(0)
}

test "an example that's grouped otherwise still tells the amount from the fee" {
  expect propose([
    example("Ref 123 456 fee 50 sent 50", paid("123456", 50, 50)),
    example("Ref 654321 fee 5 sent 70", paid("654321", 70, 5)),
  ]) == `{status=paid} Ref ({reference:3 3}|{reference}) fee {fee} sent {amount}`
}

test "a date may take a first group for its year if an ungrouped reference may follow it" {
  grouped = example("Paid Jan 9 2027 100 000", paid("2027100000"))
  expect is_unmatched(propose([grouped]), "Paid Jan 9 2027 100000")

  whole = example("Paid Jan 9 654321", paid("654321"))
  expect reads(propose([grouped, whole]), example("Paid Jan 9 2027 100000", paid("100000")))
  expect propose([
    whole,
    example("Paid Jan 9 2027 100000", paid("2027100000")),
  ]) fails :contradiction(0, 1)
}

// ---- Generated examples, whose groups often look like a sum, a day or a year ----

table Spacing | pattern: Str {
  whole       | "yaddd"
  two         | "y addd"
  three       | "y a ddd"
  day_last    | "y a dd d"
  day_first   | "d y add"
}

// The last two differ on both sides of the reference, so it may end up inside a choice.
table Wording | pattern: Str {
  plain       | "We have now paid it out in full. Ref @. Sent PHP $."
  tight       | "We have now paid it out in full. Ref@. Sent PHP $."
  after_date  | "We have now paid it out in full. On Jan 9 @ PM shift. Sent PHP $."
  before_date | "We have now paid it out in full. Quote @ May 9. Sent PHP $."
}

data Sample { spacing: Spacing, wording: Wording }

type Samples = List<Sample> where 1 <= it.size <= 4

// This is also, letter for letter, a date with its year and then an ungrouped reference.
const like_a_year = Sample { spacing: :two, wording: :after_date }

fn Sample.example(self) -> Example {
  amount = 100 + Sim.below(900)
  written = @spacing.pattern
    .replace("y", one_of<Text>(["2027", "0012"]))
    .replace("a", "{amount}")
    .replace("d", "{Sim.below(10)}")
  message = @wording.pattern.replace("@", written).replace("$", "{amount}")
  example(message, paid(written.replace(" ", ""), Pesos.units(100 * amount)))
}

test "later notices are read rightly in the groupings that were shown, and only in those" (
  samples: Samples,
) {
  source = propose(samples.map(sample => sample.example())) catch refusal {
    expect refusal is :contradiction(a, b)
      and samples[a] == Sample { spacing: :whole, wording: :after_date }
      and samples[b] == like_a_year
    return
  }

  for sample in samples {
    expect reads(source, sample.example())
    for spacing in Spacing.all {
      regrouped = Sample { ..sample, spacing }
      if regrouped == like_a_year and samples.any(other => other.spacing == :whole) { continue }

      later = regrouped.example()
      is_shown = samples.any(other => other.spacing == spacing)
      expect is_unmatched(source, later.message) or (is_shown and reads(source, later))
    }
  }
}
