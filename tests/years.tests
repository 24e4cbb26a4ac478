// Reads notices in which a value comes just after a date, where its year could also stand.

import sim { one_of }
import ../learning/proposal { propose }
import ../reading/notice { Notice, Pesos }
import ../reading/reader { Outcome }
import ./helpers { example, outcome, paid, reads }

type Value = reference | amount | fee

// What comes between a date and its year also comes between the date and the value.
data Layout { date: Text, gap: Text, value: Value, ending: Text }

fn draw_layout() -> Layout {
  (date, gap) = one_of<(Text, Text)>([
    ("Jan 4", " "),
    ("Jan 4", ", "),
    ("Sept. 14", ", "),
    ("4 Enero", " "),
    ("4 Jan", ", "),
    ("4 Jan", ". "),
    ("04Jan", "., "),
  ])

  Layout { date, gap, value: one_of(Value.all), ending: one_of<Text>(["", ".", " PHP", " po!"]) }
}

fn Layout.message(self, numbers: Str) -> Text { "A1 paid on {@date}{@gap}{numbers}{@ending}" }

fn Layout.read(self, numbers: Str) -> Outcome {
  opening = if @value == :reference { "A1" } else { `{reference}` }
  template = "\{status=paid} {opening} paid on \{date}{@gap}\{{@value}}{@ending}"
  outcome([template], @message(numbers))
}

fn Layout.labels(self, number: Int) -> Notice {
  notice = Notice { status: :paid, reference: "A1" }
  match @value {
    :reference => Notice { ..notice, reference: "{number}" }
    :amount => Notice { ..notice, amount: Pesos.units(number * 100) }
    :fee => Notice { ..notice, fee: Pesos.units(number * 100) }
  }
}

fn draw_year() -> Int { one_of([2020, 2099, 2020 + Sim.below(80)]) }

test "a notice that has a year and lacks the value after it is unmatched" (_seed: u8) {
  expect draw_layout().read("{draw_year()}") is :unmatched(_)
}

test "a value is read if it can't be the year" (_seed: u8) {
  layout = draw_layout()
  (year, other) = (draw_year(), one_of([20, 202, 2000, 2019, 2100, 20_270]))
  (numbers, value) = one_of<(Text, Int)>([("{year}{layout.gap}{year}", year), ("{other}", other)])
  expect layout.read(numbers) is :matched(reading) and reading.notice == layout.labels(value)
}

test "an example is refused just if its value could be the year" (_seed: u8) {
  layout = draw_layout()
  (year, other) = (draw_year(), one_of([2019, 2100]))
  expect propose([example(layout.message("{year}"), layout.labels(year))]) fails :looks_like_year(0)
  expect propose([example(layout.message("{other}"), layout.labels(other))]) succeeds
}

test "a value that equals the year is read if it's elsewhere, or if another way spares the year" {
  equal = example("A1 paid PHP 2027 on Jan 4, 2027", paid("A1", 2027))
  source = propose([equal])
  expect source == `{status=paid} {reference} paid PHP {amount} on {date}`
  expect reads(source + `[, {amount}]`, equal)
}

test "a sum that could be the year is read only if the date has its year, or the sum its decimals" {
  template = `{status=paid} {reference}, PAID, {date}, {amount}`
  ending = each("01/04/2027, 2050", "Jan 4, 2050.00")
  expect reads(template, example("A3, PAID, {ending}", paid("A3", 2050)))
  expect outcome([template], "A3, PAID, Jan 4, 2050") == :unmatched("")
}
