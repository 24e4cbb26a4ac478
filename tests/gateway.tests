// Cuts true notices off at every character, with the mark at any place, and compares what's read
// with what the partner wrote.

import sim { one_of }
import ../reading/notice { Notice, Pesos }
import ../reading/reader { Reader }

// One part of a template, and what the partner wrote there.
data Part { source: Text, written: Text }

fn wording(text: Str) -> Part { Part { source: text, written: text } }

fn draw_sum() -> Pesos {
  pesos = one_of([0, 5, 15, 150, 1500, 15_000, 150_000, 1_500_000, Sim.below(10_000_000)])
  Pesos.units(pesos * 100 + one_of([0, 0, 5, 50, 55]))
}

fn write_sum(sum: Pesos) -> Text {
  text = one_of([sum.text(), sum.text().with_commas()])
  one_of<Text>([text, text.without_trailing_zeros()])
}

fn draw_line(label: Str, source: Str, written: Str) -> List<Part> {
  [wording(" {label} "), Part { source, written }, wording(one_of<Text>(["", ".", ",", " -"]))]
}

// Returns where the first such blank ends in the notice.
fn end_of(parts: [Part], source: Str) -> Int {
  at = parts.find_where(part => part.source == source) else panic("every notice has each blank")
  parts[..at + 1].sum(part => part.written.size)
}

test "a notice that's cut off gives only the partner's values, and all that it got past" (
  _seed: u8,
) {
  reference = one_of<Text>(["A12", "PH-10-B", "500", "500 123", "500 1234"])
  (amount, fee) = (draw_sum(), draw_sum())
  any_reference = `({reference}|{reference:3 3}|{reference:3 4})`
  parts = draw_line("Paid", any_reference, reference)
    + draw_line("PHP", `{amount}`, write_sum(amount))
    + draw_line("Fee", `{fee}`, write_sum(fee))
    + draw_line("Net", `{amount}`, write_sum(amount))
    + draw_line("Quote", any_reference, reference)
    + draw_line("Balance", `{number}`, write_sum(draw_sum()))
    + [wording(" Salamat po!")]

  mark = 2 + Sim.below(parts.size - 2)
  sources = parts.map(part => part.source)
  reader =
    Reader.new([`{status=paid}` + sources[..mark].join("") + `{cut}` + sources[mark..].join("")])

  whole = parts.map(part => part.written).join("")
  before_mark = parts[..mark].map(part => part.written).join("")
  (amount_end, fee_end) = (end_of(parts, `{amount}`), end_of(parts, `{fee}`))

  // A number that gives no new value may seem whole before it is, as "5" does in "5.00".
  may_seem_early = before_mark.size > fee_end + 2
    and sources[mark - 2..mark].any(source => source is `{amount}` | `{number}`)

  // Two characters after a value, it's plain that it has ended.
  for end in 0..=whole.size {
    outcome = reader.read(whole[..end], [])
    :matched(reading) = outcome else {
      expect outcome is :unmatched(_) and end < before_mark.size + 2
      continue
    }

    notice = reading.notice
    expect end >= before_mark.trim_end().size or may_seem_early
    expect notice.status == :paid and notice.reference == reference.replace(" ", "")
    expect notice.amount == amount or (notice.amount is none and end < amount_end + 2)
    expect notice.fee == fee or (notice.fee is none and end < fee_end + 2)
  }
}
