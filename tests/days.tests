// Checks that a proposal tells a labeled value from a day, or from any other part of a date.

import sim { one_of }
import ../learning/proposal { Example, propose }
import ../reading/notice { Notice, Pesos }
import ./helpers {
  example, expect_no_misreading, in_either_order, outcome, paid, reads, says, shuffled,
}
import ./partner { Ending, with_lines }

// ---- What a date may take ----

test "a sum is found even if each mention of it could be part of a date or a code" {
  source = propose([example("R1 May 15 na bayad noong Jan 15", paid("R1", fee: 15))])
  expect source == `{status=paid} {reference} May {fee} na bayad noong Jan {fee}`
  expect outcome([source], "R2 May 20 na bayad noong Jan 15") == :unmatched("15")
  expect propose([example("R1 May 15 pesos na bayad noong Jan 15", paid("R1", fee: 15))])
    == `{status=paid} {reference} May {fee} pesos na bayad noong {date}`

  expect propose([example("May5 R1 5Ana", paid("R1", 5))])
    == `{status=paid} May{amount} {reference} {amount}Ana`
}

test "a reference is found even if a date could take its start" {
  expect propose([example("Paid Jan 9, 2027-00123", paid("2027-00123"))])
    == `{status=paid} Paid {date}, {reference}`

  expect propose([example("Ref 12 may be claimed", says(:pending, "12"))])
    == `{status=pending} Ref {reference} may be claimed`
}

test "a fee of zero isn't taken for part of a date" {
  source = propose([example("R1 nakuha na. May 0 pesos na bayad.", paid("R1", fee: 0))])
  expect source == `{status=paid} {reference} nakuha na. May {fee} pesos na bayad.`
  expect propose([example("R1 Fee: 0 Jan 9", paid("R1", fee: 0))])
    == `{status=paid} {reference} Fee: {fee} {date}`
}

test "a sum with its currency isn't taken for part of a date, even if its number comes again" {
  expect propose([example("R1 May 15 pesos na bayad. Branch 15.", paid("R1", fee: 15))])
    == `{status=paid} {reference} May {fee} pesos na bayad. Branch {fee}.`
  expect propose([example("R1 Fee PHP 15 Jan 15 2027", paid("R1", fee: 15))])
    == `{status=paid} {reference} Fee PHP {fee} {date}`
}

test "a sum with PHP after it isn't taken for part of a date" {
  first = example("Ref A1: PHP 500 nakuha na. May 15 PHP na bayad. Till 15.", paid("A1", 500, 15))
  second = example("Ref A2: PHP 600 nakuha na. May 20 PHP na bayad. Till 7.", paid("A2", 600, 20))
  later = example("Ref A3: PHP 700 nakuha na. May 25 PHP na bayad. Till 9.", paid("A3", 700, 25))
  expect outcome([propose([first])], later.message) == :unmatched("9")
  expect reads(propose(in_either_order(first, second)), later)
}

test "PHP belongs to the number that follows it" {
  php = each("PHP ", "PHP", "PHP: ")
  source = propose([example("Ref A1: claimed Jan 15 {php}500. Fee PHP 15.", paid("A1", 500, 15))])
  expect reads(source, example("Ref A3: claimed Feb 20 {php}700. Fee PHP 25.", paid("A3", 700, 25)))
}

test "a fee with decimals isn't taken for the start of the date after it" {
  source = propose(
    in_either_order(
      example("Ref A1: PHP 500 claimed. Fee: 0.00. 01/09/2027", paid("A1", 500, 0)),
      example("Ref A2: PHP 600 claimed. Fee: 0.00. 01/12/2027", paid("A2", 600, 0)),
    )
  )

  expect reads(
    source,
    example("Ref A3: PHP 700 claimed. Fee: 25.00. 01/31/2027", paid("A3", 700, 25)),
  )
}

test "a balance with decimals isn't taken for the start of the date after it" {
  source = propose([
    example("Ref A1: PHP 500 claimed. Bal PHP 1500.00. 01/09/2027", paid("A1", 500)),
    example("Ref A2: PHP 600 claimed. Bal PHP 2100.00. 01/10/2027", paid("A2", 600)),
  ])

  expect source == `{status=paid} Ref {reference}: PHP {amount} claimed. Bal PHP {number}. {date}`
  expect reads(
    source,
    example("Ref A3: PHP 700 claimed. Bal PHP 900.00. 01/11/2027", paid("A3", 700)),
  )
}

test "a fee with decimals is read, whatever numbers stand around it" (_seed: u8) {
  neighbors: List<Text> = ["01/%/2027", "% Jan 2027", "3:% PM", "01.%.2027", "27%", "%"]
  (neighbor, mark) = (one_of(neighbors), one_of<Text>([".", ".", ",", ""]))
  lines = one_of<Text>(["Fee: ${mark} {neighbor}", "See {neighbor}{mark} $ PHP fee"])

  fees: List<Pesos> = [0, 10, 12.50, 1500]
  source =
    propose(shuffled([with_lines(lines, one_of(fees), 10), with_lines(lines, one_of(fees), 24)]))

  expect reads(source, with_lines(lines, 25, 31))
}

test "a fee with its currency is never lost in a date or a time" (_seed: u8) {
  (start, fee) = one_of<(Text, Pesos)>([
    ("May #", 15),
    ("On Jan 9, #", 2000),
    ("On 9 Jan #", 1500),
    ("Item 1: #", 15),
  ])

  currency = one_of<Text>([" PHP", "php", " pesos", " piso"])
  rest = one_of<Text>([" na bayad.", "", ".", ",", ". 01/09/2027.", " on 3 items."])
  lines = "{start} {currency}{rest} Till %."

  equal = with_lines(lines, fee, fee.units / 100)
  later = with_lines(lines, fee + 10, 9)
  expect_no_misreading(propose([equal]), later)
  expect reads(propose(shuffled([equal, with_lines(lines, fee + 5, 7)])), later)
}

// ---- A month between two numbers that could each be its day ----

test "a month between two numbers that equal a sum doesn't show which is the day" {
  expect propose([example("Ref R1 paid. Fee: 15 Jan 15 2027", paid("R1", fee: 15))]) fails :unclear(
    0
  )
  expect propose([example("Ref R1 paid. Sent: 15 Jan 15 2027", paid("R1", 15))]) fails :unclear(0)
  expect propose([
    example("Ref R1 paid. Bayad 10 Enero 10", paid("R1", fee: 10)),
    example("Ref R2 paid. Bayad 20 Enero 20", paid("R2", fee: 20)),
  ]) fails :unclear(0)
}

test "a month between two numbers that equal the reference doesn't show which is the day" {
  equal = example("Ref 15 Jan 15 2027: PHP 500", paid("15", 500))
  expect propose([equal]) fails :unclear(0)
  expect propose([equal, example("Ref 12 Jan 16 2027: PHP 600", paid("12", 600))])
    == `{status=paid} Ref {reference} {date}: PHP {amount}`
}

test "a like example shows that the fee comes before the date" {
  source = propose(
    in_either_order(
      example("Ref R1 paid. Fee: 15 Jan 15 2027", paid("R1", fee: 15)),
      example("Ref R2 paid. Fee: 20 Jan 16 2027", paid("R2", fee: 20)),
    )
  )

  expect reads(source, example("Ref R3 paid. Fee: 25 Jan 17 2027", paid("R3", fee: 25)))
}

test "a like example shows that the fee comes after the date" {
  source = propose(
    in_either_order(
      example("Ref R1 paid 15 Jan 15 fee.", paid("R1", fee: 15)),
      example("Ref R2 paid 16 Jan 20 fee.", paid("R2", fee: 20)),
    )
  )

  expect reads(source, example("Ref R3 paid 17 Jan 25 fee.", paid("R3", fee: 25)))
}

test "a fee may equal the day if it stands elsewhere or has its currency" {
  (first, later) = each(
    ("Ref R1 paid on Jan 15 2027. Fee: 15.", "Ref R2 paid on Jan 17 2027. Fee: 25."),
    ("Ref R1 paid. Fee PHP 15 Jan 15 2027", "Ref R2 paid. Fee PHP 25 Jan 17 2027"),
  )

  expect reads(propose([example(first, paid("R1", fee: 15))]), example(later, paid("R2", fee: 25)))
}

test "the day is in doubt however the month is written, and whatever else has its number" {
  ending = each(
    "Fee: 15 Jan. 15, 2027",
    "Fee: 15 Jan15",
    "May 15 Jan 15 2027",
    "Fee: 15 Jan 15. Till 15",
    "Fee: 15 Jan 15 PHP 500",
    "Fee: 15 Jan 15 Php. 500",
    "Paid 3 Jan 15 May 15 na bayad",
  )

  expect propose([example("R1 paid. {ending}", paid("R1", fee: 15))]) fails :unclear(0)
}

test "the day isn't in doubt if just one of the numbers could be it" {
  (ending, expected) = each(
    ("Fee: 15.00 Jan 15", `Fee: {fee} {date}`),
    ("Fee: 15, Jan 15", `Fee: {fee}, {date}`),
    ("15 Jan 15 pesos fee", `{date} {fee} pesos fee`),
    ("15 Jan 15 PHP fee", `{date} {fee} PHP fee`),
    ("15 Jan 15:30. Fee: 15", `{date} {time}. Fee: {fee}`),
    ("3:15 Jan 15. Fee: 15", `{time} {date}. Fee: {fee}`),
    ("15-Jan-15. Fee: 15", `{date}. Fee: {fee}`),
    ("Till A15 Jan 15. Fee: 15", `Till A15 {date}. Fee: {fee}`),
  )

  expect propose([example("R1 paid. {ending}", paid("R1", fee: 15))])
    == `{status=paid} {reference} paid. ` + expected
}

test "the day is in doubt between the amount and the fee only if both come again" {
  expect propose([example("R1 fee 15 Jan 20. Sent 20 Feb 15.", paid("R1", 20, 15))]) fails :unclear(
    0
  )
  expect propose([example("R1 fee 15 Jan 20. Sent 20.", paid("R1", 20, 15))])
    == `{status=paid} {reference} fee {fee} {date}. Sent {amount}.`
}

test "a like example may write its date or its currency in another way" {
  (equal, clear) = each(
    ("Fee: 15 Jan 15 2027", "Fee: PHP 20 Feb. 20, 2027"),
    ("Fee: 15 Jan 15 2027", "Fee: 20 2027-01-16"),
    ("May 15 Jan 15 2027", "May 20 Jan 16 2027"),
    ("On 15 Jan 15 fee", "On 16 Jan 2027 20 fee"),
    ("On 15 Jan 15 fee", "On 16 Jan PHP 20 fee"),
  )

  source = propose(
    in_either_order(
      example("R1 was paid. {equal}", paid("R1", fee: 15)),
      example("R2 was paid. {clear}", paid("R2", fee: 20)),
    )
  )

  later = equal.replace("15 Jan 15 2027", "25 Jan 17 2027").replace("15 Jan 15", "17 Jan 25")
  expect reads(source, example("R3 was paid. {later}", paid("R3", fee: 25)))
}

test "a like example may show that neither number is the day, or that neither is a sum" {
  expect propose(
    in_either_order(
      example("R1 sent 15 May 15 na bayad", paid("R1", 15, 15)),
      example("R2 sent 500 May 20 na bayad", paid("R2", 500, 20)),
    )
  ) == `{status=paid} {reference} sent {amount} May {fee} na bayad`

  expect propose(
    in_either_order(
      example("R1 paid 15 Jan 15. Fee: 15", paid("R1", fee: 15)),
      example("R2 paid 16 Jan 27. Fee: 20", paid("R2", fee: 20)),
    )
  ) == `{status=paid} {reference} paid {date} {number}. Fee: {fee}`
}

test "an example that isn't alike doesn't show which is the day" {
  other = each(
    example("R2 was paid out. Fee: 20", paid("R2", fee: 20)),
    example("R2 was paid out. On 16 Jan 20 fee", paid("R2", fee: 20)),
    example("R2 was paid out. Fee: 20 Jan 16", paid("R2", 20)),
    example("R2 was turned down. Fee: 20 Jan 16", says(:failed, "R2", fee: 20)),
    example("Nakuha na ang R2 kanina. Fee: 20 Jan 16", paid("R2", fee: 20)),
  )

  expect propose([
    example("R1 was paid out. Fee: 15 Jan 15", paid("R1", fee: 15)),
    other,
  ]) fails :unclear(0)
}

test "like examples that disagree don't show which is the day" {
  expect propose([
    example("R1 was paid. Fee: 15 Jan 15. Till 15", paid("R1", fee: 15)),
    example("R2 was sent. Fee: 20 Jan 16. Till 3", paid("R2", fee: 20)),
    example("R3 was given. Fee: 16 Jan 20. Till 3", paid("R3", fee: 20)),
  ]) fails :unclear(0)
}

test "an example whose day may only happen to equal the amount doesn't show that it's no day" {
  expect propose([
    example("R1 paid. Sent 15 Jan 20. Fee 15 Jan 15.", paid("R1", 15, 15)),
    example("R2 paid. Sent PHP 16. Fee 20 Jan 16.", paid("R2", 16, 20)),
  ]) fails :unclear(0)
}

// ---- Generated notices, whose sums have no currency and stand right beside a date ----

// A # is the sum, a % is the day and a & is the month.
table Form         | pattern: Str {
  sum_first        | "# & %"
  with_year        | "# & % 2027"
  with_marks       | "# &. %, 2027"
  tight            | "# &%"
  day_first        | "% & #"
  day_first_period | "% &. #"
}

// The words for the sum come before the numbers, or after them.
data Line { form: Form, is_led_by_words: Bool }

data Layout { amount: Line?, fee: Line?, ending: Ending }

// A month's period can end a clause, so "On 28 Jan. 15, 2027" may take its "28 Jan" from an example
// that puts the day first, as README.md warns of any abbreviation. Those two forms aren't mixed.
type Layouts = List<Layout>
  where 1 <= it.size <= 3 and not (has_form(it, :with_marks) and has_form(it, :day_first_period))

fn has_form(layouts: [Layout], form: Form) -> Bool {
  layouts.any(layout => layout.amount?.form == form or layout.fee?.form == form)
}

data Values { amount: Pesos, amount_day: Int, fee: Pesos, fee_day: Int }

const months: List<Text> = ["Jan", "Feb", "Mayo"]

// Lines that put the day first have another word, since a like line would show the wrong order.
fn Line.filled(self, verb: Str, sum: Pesos, day: Int) -> Text {
  words = if @form is :day_first | :day_first_period { "duly {verb}" } else { Text(verb) }
  numbers = @form.pattern
    .replace("#", sum.text().without_trailing_zeros())
    .replace("%", "{day}")
    .replace("&", one_of(months))
  if @is_led_by_words { "{words}: {numbers}" } else { "On {numbers} was {words}" }
}

// Returns a notice with its true labels.
fn Layout.filled(self, values: Values) -> Example {
  lines = [
    @amount.map(line => line.filled("sent", values.amount, values.amount_day)),
    @fee.map(line => line.filled("charged", values.fee, values.fee_day)),
  ].filter_map(line => line.map(text => text + @ending.text))

  Example {
    message: "Your transfer A1 has now been paid out in full. {lines.join(" ")}",
    labels: Notice {
      status: :paid,
      reference: "A1",
      amount: @amount.map(_ => values.amount),
      fee: @fee.map(_ => values.fee),
    },
  }
}

// With so few values, a day is often the same as one of the sums.
fn draw_values() -> Values {
  sums: List<Pesos> = [15, 20, 500]
  days: List<Int> = [15, 20, 9]
  Values {
    amount: one_of(sums),
    amount_day: one_of(days),
    fee: one_of(sums),
    fee_day: one_of(days),
  }
}

const later_values = Values { amount: 28, amount_day: 17, fee: 25, fee_day: 18 }

test "a later notice never has a day read as a sum" (layouts: Layouts) {
  for _ in 0..10 {
    drawn = layouts.map(_ => draw_values())
    examples = List.filled_by(layouts.size, at => layouts[at].filled(drawn[at]))
    source = propose(examples) catch _ { continue }

    // Any of the numbers may stay as it was, since a template may have kept it as wording.
    for at, layout in layouts {
      own = drawn[at]
      for amount in [own.amount, later_values.amount] {
        for fee in [own.fee, later_values.fee] {
          expect_no_misreading(source, layout.filled(Values { ..own, amount, fee }))
          expect_no_misreading(source, layout.filled(Values { ..later_values, amount, fee }))
        }
      }
    }
  }
}

test "a like example whose numbers all differ is followed, in any order" (layout: Layout) {
  for _ in 0..10 {
    var examples: List<Example> = [
      layout.filled(Values { amount: 30, amount_day: 3, fee: 10, fee_day: 4 }),
    ]
    for _ in 0..1 + Sim.below(2) {
      examples.insert(Sim.below(examples.size + 1), layout.filled(draw_values()))
    }

    expect reads(propose(examples), layout.filled(later_values))
  }
}
