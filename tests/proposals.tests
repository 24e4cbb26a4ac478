// Tries proposals on generated examples.

import sim
import ../learning/proposal { Example }
import ../reading/notice { Notice, Pesos, Status }
import ../reading/reader { Reader }
import ../reading/template { Template }
import ../reading/tokens
import ./helpers { paid, reads }

// ---- Notices from an imagined partner, with true labels ----

table Verdict | status: Status | english: Str       | filipino: Str {
  claimed     | :paid          | "was claimed"      | "ay nakuha na"
  picked_up   | :paid          | "was picked up"    | "ay natanggap na"
  not_claimed | :pending       | "was not claimed"  | "ay hindi pa nakuha"
  taken_back  | :reversed      | "was claimed back" | "ay binawi na"
}

type Extra = nothing | fee_after | fee_before | free | balance

data Shape { verdict: Verdict, is_filipino: Bool, extra: Extra, is_polite: Bool }

// The amount, the fee and the balance always differ, so the labels leave no doubt.
fn notice_of(shape: Shape) -> Example {
  reference = "PH-{Sim.below(100_000)}"
  amount = Pesos.units(100_000 + Sim.below(900_000))
  fee = Pesos.units(1 + Sim.below(9_999))
  sum = "PHP {amount.text().with_commas()}"
  middle = if shape.is_filipino {
    "Ang {sum} ni Ana Cruz (Ref {reference}) {shape.verdict.filipino}."
  } else {
    "Ref {reference}: {sum} {shape.verdict.english} on Jan {1 + Sim.below(31)}, 2027."
  }

  (text, labeled_fee): (Text, Pesos?) = match shape.extra {
    :nothing => (middle, none)
    :fee_after => ("{middle} Fee: PHP {fee}.", fee)
    :fee_before => ("Fee: PHP {fee}. {middle}", fee)
    :free => ("{middle} Fee: waived.", 0)
    :balance => ("{middle} Balance: PHP {20_000 + Sim.below(3)}.", none)
  }

  Example {
    message: if shape.is_polite { "{text} Salamat po!" } else { text },
    names: ["Ana Cruz"],
    labels: Notice { status: shape.verdict.status, reference, amount, fee: labeled_fee },
  }
}

type Shapes = List<Shape> where 1 <= it.size <= 8

test "true labels always get a template, and it never misreads a later notice" (
  shapes: Shapes,
  later: Shapes,
) {
  examples = shapes.map(notice_of)
  reader = Reader.new([proposal.propose(examples)])
  for example in examples {
    expect reader.read(example.message, example.names) is :matched(reading)
      and reading.notice == example.labels
  }

  for shape in shapes + later {
    example = notice_of(shape)
    outcome = reader.read(example.message, example.names)
    if outcome is :matched(reading) {
      expect reading.notice == example.labels
    } else {
      // A balance stays as wording until it's seen to vary.
      expect outcome is :unmatched(_) and (not shapes.has(shape) or shape.extra == :balance)
    }
  }
}

// ---- Jumbled words, with labels that may be wrong ----

const jumble: List<Text> = [
  " paid",
  " not",
  " po",
  " 5",
  " 7",
  " 0",
  " A1",
  " Ana",
  " May",
  ".",
  ",",
  "-",
  ":",
  "5",
  "P",
  "(",
  "|",
  "]",
  "\\",
  "\{",
  "\u{303}",
]

type Picks = List<u8> where it.size <= 6

data Jumbled { before: Picks, after: Picks, is_paid: Bool, has_amount: Bool, fee: u8? }

fn example_of(jumbled: Jumbled) -> Example {
  words = [jumbled.before, jumbled.after].map(picks => {
    picks.map(pick => jumble[Int(pick) % jumble.size]).join("")
  })

  fees: List<Pesos> = [0, 5, 7]
  Example {
    message: "{words[0]} A1 {if jumbled.has_amount { "5 " } else { "" }}{words[1]}",
    names: ["Ana"],
    labels: Notice {
      status: if jumbled.is_paid { :paid } else { :failed },
      reference: "A1",
      amount: if jumbled.has_amount { 5 } else { none },
      fee: jumbled.fee.map(pick => fees[Int(pick) % fees.size]),
    },
  }
}

// Follows one way through a template at random, and returns its status and its wording.
fn wander(source: Str) -> (Status?, List<Text>) {
  steps = Template.parse(source).steps
  var at = 0, status: Status? = none, wording = List<Text>()
  while steps.get(at) is some(step) {
    at += 1
    match step {
      :branch(targets) => at = targets[Sim.below(targets.size)]
      :status(said) => status = said
      :wording(key) => wording.push(key)
      else => {}
    }
  }

  (status, wording)
}

type Jumbles = List<Jumbled> where it.size <= 4

test "any examples are refused or read back, and no status borrows a word" (jumbles: Jumbles) {
  examples = jumbles.map(example_of)
  source = proposal.propose(examples) catch _ { return }
  for example in examples { expect reads(source, example) }

  for _ in 0..10 {
    (status, wording) = wander(source)
    seen = examples
      .filter(example => example.labels.status == status)
      .flat_map(example => tokens.split(example.message).map(token => token.key))
    expect wording.all(key => seen.has(key))
  }
}

test "any text around a reference is learned" (before: Text, after: Text) {
  only = Example { message: "{before} ZQ7 {after}", labels: paid("ZQ7") }
  expect reads(proposal.propose([only]), only)
}
