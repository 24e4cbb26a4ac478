// Tries proposals on notices whose sums have no currency, and stand right beside a date.

import sim { one_of }
import ../learning/proposal { Example }
import ../reading/notice { Notice, Pesos }
import ./helpers { expect_no_misreading, reads }
import ./partner { Ending }

// A # is the sum, a % is the day and a & is the month.
table Form         | pattern: Str {
  sum_first        | "# & %"
  with_year        | "# & % 2027"
  with_marks       | "# &. %, 2027"
  tight            | "# &%"
  day_first        | "% & #"
  day_first_period | "% &. #"
}

// The words for the sum come before the numbers, or after them.
data Line { form: Form, is_led_by_words: Bool }

data Layout { amount: Line?, fee: Line?, ending: Ending }

// A month's period can end a clause, so "On 28 Jan. 15, 2027" may take its "28 Jan" from an example
// that puts the day first, as README.md warns of any abbreviation. Those two forms aren't mixed.
type Layouts = List<Layout>
  where 1 <= it.size <= 3 and not (has_form(it, :with_marks) and has_form(it, :day_first_period))

fn has_form(layouts: [Layout], form: Form) -> Bool {
  layouts.any(layout => layout.amount?.form == form or layout.fee?.form == form)
}

data Values { amount: Pesos, amount_day: Int, fee: Pesos, fee_day: Int }

const months: List<Text> = ["Jan", "Feb", "Mayo"]

// Lines that put the day first have another word, since a like line would show the wrong order.
fn Line.filled(self, verb: Str, sum: Pesos, day: Int) -> Text {
  words = if @form is :day_first | :day_first_period { "duly {verb}" } else { Text(verb) }
  numbers = @form.pattern
    .replace("#", sum.text().without_trailing_zeros())
    .replace("%", "{day}")
    .replace("&", one_of(months))
  if @is_led_by_words { "{words}: {numbers}" } else { "On {numbers} was {words}" }
}

// Returns a notice with its true labels.
fn Layout.filled(self, values: Values) -> Example {
  lines = [
    @amount.map(line => line.filled("sent", values.amount, values.amount_day)),
    @fee.map(line => line.filled("charged", values.fee, values.fee_day)),
  ].filter_map(line => line.map(text => text + @ending.text))

  Example {
    message: "Your transfer A1 has now been paid out in full. {lines.join(" ")}",
    labels: Notice {
      status: :paid,
      reference: "A1",
      amount: @amount.map(_ => values.amount),
      fee: @fee.map(_ => values.fee),
    },
  }
}

// With so few values, a day is often the same as one of the sums.
fn draw_values() -> Values {
  sums: List<Pesos> = [15, 20, 500]
  days: List<Int> = [15, 20, 9]
  Values {
    amount: one_of(sums),
    amount_day: one_of(days),
    fee: one_of(sums),
    fee_day: one_of(days),
  }
}

const later = Values { amount: 28, amount_day: 17, fee: 25, fee_day: 18 }

test "a later notice never has a day read as a sum" (layouts: Layouts) {
  for _ in 0..10 {
    drawn = layouts.map(_ => draw_values())
    examples = List.filled_by(layouts.size, at => layouts[at].filled(drawn[at]))
    source = proposal.propose(examples) catch _ { continue }

    // Any of the numbers may stay as it was, since a template may have kept it as wording.
    for at, layout in layouts {
      own = drawn[at]
      for amount in [own.amount, later.amount] {
        for fee in [own.fee, later.fee] {
          expect_no_misreading(source, layout.filled(Values { ..own, amount, fee }))
          expect_no_misreading(source, layout.filled(Values { ..later, amount, fee }))
        }
      }
    }
  }
}

test "a like example whose numbers all differ is followed, in any order" (layout: Layout) {
  for _ in 0..10 {
    var examples: List<Example> = [
      layout.filled(Values { amount: 30, amount_day: 3, fee: 10, fee_day: 4 }),
    ]
    for _ in 0..1 + Sim.below(2) {
      examples.insert(Sim.below(examples.size + 1), layout.filled(draw_values()))
    }

    expect reads(proposal.propose(examples), layout.filled(later))
  }
}
