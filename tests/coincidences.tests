// Tries proposals on truly labeled examples whose numbers happen to be equal.

import sim { one_of }
import ../learning/proposal { Example, propose }
import ../reading/notice { Notice, Pesos }
import ../reading/tokens
import ../reading/values
import ./helpers { example, expect_no_misreading, outcome, paid, reads, says }
import ./partner { Layout, Sums }

test "an amount that equals the fee needs an example in which they differ" {
  equal = example("R1 fee 50 sent 50", paid("R1", 50, 50))
  expect propose([equal]) fails :unclear(0)
  expect propose([equal, equal]) fails :unclear(0)
  expect propose([equal, example("R2 fee 5 sent 70", paid("R2", 70, 5))])
    == `{status=paid} {reference} fee {fee} sent {amount}`
}

test "the example that tells the amount from the fee may come later, and repeat its amount" {
  source = propose([
    example("R1 sent 50 fee 50. You get 50.", paid("R1", 50, 50)),
    example("R2 sent 70 fee 5. You get 70.", paid("R2", 70, 5)),
  ])

  expect source == `{status=paid} {reference} sent {amount} fee {fee}. You get {amount}.`
}

test "the example that tells the amount from the fee may be in a sentence with unlike ones" {
  source = propose([
    example("R1 was paid out in full. Amt. P900,", paid("R1", 900)),
    example("R2 was paid out in full. Chg. PHP 30 Amount: PHP 900", paid("R2", 900, 30)),
    example("R3 was paid out in full. Chg. PHP 50 Amount: PHP 50", paid("R3", 50, 50)),
  ])

  expect reads(
    source,
    example("R4 was paid out in full. Chg. PHP 5 Amount: PHP 70", paid("R4", 70, 5)),
  )
}

test "an example still tells the amount from the fee if its clause is worded differently" {
  source = propose([
    example("R1 fee 50 sent 50 today", paid("R1", 50, 50)),
    example("R2 with fee 5 sent 70", paid("R2", 70, 5)),
  ])

  expect source
    == `{status=paid} {reference} (with fee {fee} sent {amount}|fee {fee} sent {amount} today)`
}

test "an example that's worded otherwise doesn't tell the amount from the fee" {
  equal = example("R1 paid. Fee PHP 50. Sent PHP 50.", paid("R1", 50, 50))
  other = each(
    example("R2 paid. Amount PHP 70.", paid("R2", 70)),
    example("R2 paid. Amount PHP 70. Charge PHP 5.", paid("R2", 70, 5)),
  )

  expect propose([equal, other]) fails :unclear(0)
}

test "an example that's worded otherwise doesn't show that a number isn't the amount" {
  source = propose([
    example("R1 was paid. Balance PHP 500. Sent PHP 500.", paid("R1", 500)),
    example("R2 was paid. Amount PHP 70. Left PHP 3.", paid("R2", 70)),
  ])

  expect outcome([source], "R3 was paid. Balance PHP 900. Sent PHP 500.") == :unmatched("500")
}

test "numbers after different abbreviations aren't worded alike" {
  source = propose([
    example("R1 was paid out in full. Amt. P50 Amt. P50 Charge of PHP 0", paid("R1", 50, 0)),
    example("R2 was paid out in full. Chg. PHP 0 Amt. P50 Till 0", paid("R2", 50, 0)),
  ])

  expect outcome([source], "R3 was paid out in full. Chg. PHP 0 Amt. P50 Till 7") == :unmatched("7")
}

test "one clause that's worded alike is enough to tell the amount from the fee" {
  source = propose([
    example("R1 was claimed for PHP 50. Fee: PHP 50.", paid("R1", 50, 50)),
    example("R2 was picked up for PHP 70. Fee: PHP 5.", paid("R2", 70, 5)),
  ])

  expect source
    == `{status=paid} {reference} was (picked up|claimed) for PHP {amount}. Fee: PHP {fee}.`
}

test "an amount and a fee of zero have to be told apart too" {
  zeros = example("R1 sent 0 fee 0", says(:failed, "R1", 0, 0))
  expect propose([zeros]) fails :unclear(0)
  expect propose([zeros, example("R2 sent 0 fee 5", says(:failed, "R2", 0, 5))])
    == `{status=failed} {reference} sent {amount} fee {fee}`
  expect propose([example("R1 sent 0 for free", says(:failed, "R1", 0, 0))])
    == `{status=failed}{fee=0} {reference} sent {amount} for free`
}

test "an amount that equals the reference needs an example in which they differ" {
  equal = example("Ref 1500: PHP 1500", paid("1500", 1500))
  source = `{status=paid} Ref {reference}: PHP {amount}`
  expect propose([equal]) fails :unclear(0)
  expect propose([equal, example("Ref 1501: PHP 700", paid("1501", 700))]) == source
  expect propose([example("Ref 1500: PHP 1,500", paid("1500", 1500))]) == source
  expect propose([example("Ref -12 May 12", paid("12", 12))])
    == `{status=paid} Ref -{reference} May {amount}`
}

// ---- Generated examples, from an imagined partner ----

type Layouts = List<Layout> where 1 <= it.size <= 3

// With so few values, two sums are often the same, or the same as a day of the month.
fn draw_sums() -> Sums {
  values: List<Pesos> = [0, 15, 20]
  Sums { amount: one_of(values), fee: one_of(values), other: one_of(values) }
}

test "a later notice that's worded like an example never has its sums mixed up" (layouts: Layouts) {
  for _ in 0..10 {
    sums = layouts.map(_ => draw_sums())
    examples = List.filled_by(layouts.size, at => layouts[at].filled(sums[at]))
    source = propose(examples) catch _ { continue }

    // Any of the sums may stay as it was, since a template may have kept it as wording.
    for at, layout in layouts {
      for amount in [sums[at].amount, 900] {
        for fee in [sums[at].fee, 30] {
          for other in [sums[at].other, 7000] {
            expect_no_misreading(source, layout.filled(Sums { amount, fee, other }))
          }
        }
      }
    }
  }
}

test "equal sums are accepted, in any order, beside a like example whose sums differ" (
  layouts: Layouts,
) {
  for _ in 0..10 {
    var examples = List<Example>()
    for layout in layouts.map(each => each.without_false_dates()) {
      for sums in [Sums { amount: 900, fee: 30, other: 7000 }, draw_sums()] {
        examples.insert(Sim.below(examples.size + 1), layout.filled(sums))
      }
    }

    expect propose(examples) succeeds
  }
}

// ---- Values that look like other things ----

// These run together into dates, times, codes and names.
const fragments: List<Text> = [" ", " ", "5", "12", "0", "2027", "May", "PM", "Ana", "-", ":", ","]

test "an example is never said to lack a value that it has" (_seed: u8) {
  for _ in 0..20 {
    message = List.filled_by(1 + Sim.below(10), _ => one_of(fragments)).join("")
    all = tokens.split(message)

    // Each label is read from its own place in the message.
    start = Sim.below(all.size + 1)
    reference = values.reference_at(all, start) else continue
    var free = List.filled_by(all.size, at => at).filter(at => not start <= at < reference.end)

    // A reference with several parts is still the reference if it comes again.
    for again in 0..all.size {
      if values.reference_at(all, again) is some(found) and found.text == reference.text {
        if found.end > again + 1 { free.retain(at => not again <= at < found.end) }
      }
    }

    sums = List.filled_by(2, _ => {
      if free.is_empty() { return none }
      values.pesos_at(all, free.remove(Sim.below(free.size)))
    })

    labels = Notice { status: :paid, reference: reference.text, amount: sums[0], fee: sums[1] }
    _ = propose([Example { message, names: ["Ana", "Ana 5"], labels }]) catch refusal {
      has_year = labels.reference == "2027" or labels.amount == 2027 or labels.fee == 2027
      expect refusal == :unclear(0)
        or (refusal == :looks_like_year(0) and has_year and message.contains("May"))
    }
  }
}
