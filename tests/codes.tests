// Checks which of an example's codes become blanks, and which later codes their proposal takes.

import sim { one_of }
import ../learning/proposal { Example, propose }
import ../reading/notice { Notice }
import ../reading/reader { Reader }
import ./helpers { example, in_either_order, outcome, paid, reads, says }

test "letters that every code has before its digits stay as wording" {
  source = propose([
    example("Ref B1: PAID01, PHP 500.", paid("B1", 500)),
    example("Ref B2: PAID02, PHP 600.", paid("B2", 600)),
  ])
  expect reads(source, example("Ref B3: PAID03, PHP 700.", paid("B3", 700)))
  expect outcome([source], "Ref B3: VOID01, PHP 700.") == :unmatched("VOID")
}

test "letters that every code has after its digits stay as wording, whatever their case" {
  source = propose([
    example("Ref B1: 01OK, PHP 500.", paid("B1", 500)),
    example("Ref B2: 02ok, PHP 600.", paid("B2", 600)),
  ])
  expect reads(source, example("Ref B3: 03OK, PHP 700.", paid("B3", 700)))
  expect outcome([source], "Ref B3: 03NG, PHP 700.") == :unmatched("NG")
}

test "other codes become blanks whole" {
  source = propose([
    example("Ref B1: 7F3A9B, PHP 500.", paid("B1", 500)),
    example("Ref B2: K2M8Q1, PHP 600.", paid("B2", 600)),
  ])
  expect source == `{status=paid} Ref {reference}: {code:6}, PHP {amount}.`
  expect reads(source, example("Ref B3: Z9Y8X7, PHP 700.", paid("B3", 700)))
}

test "a code's letters stay even if another code of its size stands beside it" {
  source = propose(
    in_either_order(
      example("Ref B1: 7F3A9B PAID01, PHP 500.", paid("B1", 500)),
      example("Ref B2: PAID02, PHP 600.", paid("B2", 600)),
    )
  )
  expect reads(source, example("Ref B3: PAID03, PHP 700.", paid("B3", 700)))
  expect outcome([source], "Ref B3: VOID01, PHP 700.") == :unmatched("VOID")
}

test "codes with different letters still need the reviewer's eye, as README.md warns" {
  expect propose([
    example("Ref B1: PAID01, PHP 500.", paid("B1", 500)),
    example("Ref B2: SENT02, PHP 600.", paid("B2", 600)),
  ]) == `{status=paid} Ref {reference}: {code:6}, PHP {amount}.`
  expect propose([
    example("Ref B1: Code 00, PHP 500.", paid("B1", 500)),
    example("Ref B2: Code 01, PHP 600.", paid("B2", 600)),
  ]) == `{status=paid} Ref {reference}: Code {number}, PHP {amount}.`
}

test "a code's digits stay too if a blank would take another status's" {
  source = propose([
    example("R1 result OK01", paid("R1")),
    example("R2 result OK02", paid("R2")),
    example("R3 result OK100", says(:failed, "R3")),
  ])

  expect outcome([source], "R4 result OK03") == :unmatched("03")
}

// ---- Generated examples, with codes of one size ----

// A # is a digit. Each code has five characters.
table Shape    | pattern: Str | is_word_and_digits: Bool {
  pay          | "PAY##"      | true
  void         | "VOID#"      | true
  nil          | "NIL##"      | true
  one_letter   | "X####"      | true
  pay_after    | "##PAY"      | true
  nil_after    | "##NIL"      | true
  letter_after | "####X"      | true
  around       | "OK#NO"      | false
  between      | "#PAY#"      | false
  digits       | "#####"      | false
}

// Two of these differ on both sides of the code, so it may end up inside a choice.
table Wording | pattern: Str {
  plain       | "Your transfer A1 has been paid in full. Code @."
  tight       | "Your transfer A1 has been paid in full. Code:@"
  longer      | "Your transfer A1 has been paid in full. Our code @ applies."
}

data Sample { wording: Wording, is_lowercase: Bool }

type Samples = List<Sample> where 2 <= it.size <= 4

const labels = Notice { status: :paid, reference: "A1" }

fn Sample.message(self, shape: Shape, digit: Int) -> Text {
  code = shape.pattern.replace("#", "{digit}")
  @wording.pattern.replace("@", if @is_lowercase { code.lower_ascii() } else { code })
}

test "other letters are taken only if the examples' codes don't all have the same ones" (
  samples: Samples,
  usual: Shape,
  odd: Shape?,
) {
  var shapes = List.filled(samples.size, usual)
  if odd is some(shape) { shapes[Sim.below(shapes.size)] = shape }

  examples = List.filled_by(samples.size, at => {
    Example { message: samples[at].message(shapes[at], at + 1), labels }
  })

  reader = Reader.new([propose(examples)])
  are_alike = shapes.all(shape => shape == usual)
  for later in Shape.all {
    is_taken = not are_alike or later == usual or not (usual.is_word_and_digits or usual == :digits)
    outcome = reader.read(one_of(samples).message(later, 9), [])
    expect if is_taken { outcome is :matched(_) } else { outcome is :unmatched(_) }
  }
}
