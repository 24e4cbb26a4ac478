// Draws examples with codes of one size, and checks which later codes their proposal takes.

import sim { one_of }
import ../learning/proposal { Example }
import ../reading/notice { Notice }
import ../reading/reader { Reader }

// A # is a digit. Each code has five characters.
table Shape    | pattern: Str | is_word_and_digits: Bool {
  pay          | "PAY##"      | true
  void         | "VOID#"      | true
  nil          | "NIL##"      | true
  one_letter   | "X####"      | true
  pay_after    | "##PAY"      | true
  nil_after    | "##NIL"      | true
  letter_after | "####X"      | true
  around       | "OK#NO"      | false
  between      | "#PAY#"      | false
  digits       | "#####"      | false
}

// Two of these differ on both sides of the code, so it may end up inside a choice.
table Wording | pattern: Str {
  plain       | "Your transfer A1 has been paid in full. Code @."
  tight       | "Your transfer A1 has been paid in full. Code:@"
  longer      | "Your transfer A1 has been paid in full. Our code @ applies."
}

data Sample { wording: Wording, is_lowercase: Bool }

type Samples = List<Sample> where 2 <= it.size <= 4

const labels = Notice { status: :paid, reference: "A1" }

fn Sample.message(self, shape: Shape, digit: Int) -> Text {
  code = shape.pattern.replace("#", "{digit}")
  @wording.pattern.replace("@", if @is_lowercase { code.lower_ascii() } else { code })
}

test "other letters are taken only if the examples' codes don't all have the same ones" (
  samples: Samples,
  usual: Shape,
  odd: Shape?,
) {
  var shapes = List.filled(samples.size, usual)
  if odd is some(shape) { shapes[Sim.below(shapes.size)] = shape }

  examples = List.filled_by(samples.size, at => {
    Example { message: samples[at].message(shapes[at], at + 1), labels }
  })

  reader = Reader.new([proposal.propose(examples)])
  are_alike = shapes.all(shape => shape == usual)
  for later in Shape.all {
    is_taken = not are_alike or later == usual or not (usual.is_word_and_digits or usual == :digits)
    outcome = reader.read(one_of(samples).message(later, 9), [])
    expect if is_taken { outcome is :matched(_) } else { outcome is :unmatched(_) }
  }
}
