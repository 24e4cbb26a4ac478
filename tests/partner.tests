// An imagined partner, whose notices are a few lines that each give one sum.

import ../learning/proposal { Example }
import ../reading/notice { Notice, Pesos }

type Role = amount | fee | other

// A # is the sum. Some lines look like the start or the end of a date.
pub table Line | role: Role | pattern: Str {
  sent         | :amount    | "Sent PHP #"
  amount       | :amount    | "Amount: PHP #"
  received     | :amount    | "PHP # was received"
  payment_of   | :amount    | "Payment of PHP #"
  amt          | :amount    | "Amt. P#"
  may_be       | :amount    | "₱# may be claimed"
  fee          | :fee       | "Fee PHP #"
  fee_amount   | :fee       | "Fee amount: PHP #"
  deducted     | :fee       | "PHP # was deducted"
  charge_of    | :fee       | "Charge of PHP #"
  chg          | :fee       | "Chg. PHP #"
  may_bayad    | :fee       | "May # pesos na bayad"
  total        | :other     | "Total: PHP #"
  left         | :other     | "PHP # is left"
  till         | :other     | "Till #"
  bal          | :other     | "Bal. P#"
  date         | :other     | "Jan # 2027"
}

pub table Ending | text: Str {
  period         | "."
  comma          | ","
  nothing        | ""
}

type Lines = List<Line> where it.size <= 3

pub data Layout { lines: Lines, ending: Ending }

pub data Sums { amount: Pesos, fee: Pesos, other: Pesos }

fn Sums.of(self, role: Role) -> Pesos {
  match role {
    :amount => @amount
    :fee => @fee
    :other => @other
  }
}

fn Layout.label(self, role: Role, sums: Sums) -> Pesos? {
  if @lines.any(line => line.role == role) { sums.of(role) } else { none }
}

// Returns a notice with its true labels.
pub fn Layout.filled(self, sums: Sums) -> Example {
  lines = @lines.map(line => {
    sum = sums.of(line.role)
    number = if line == :date and not 1 <= sum <= 31 { "9" } else { sum.text() }
    line.pattern.replace("#", number.without_trailing_zeros()) + @ending.text
  })

  Example {
    message: "Your transfer A1 has now been paid out in full. {lines.join(" ")}",
    labels: Notice {
      status: :paid,
      reference: "A1",
      amount: @label(:amount, sums),
      fee: @label(:fee, sums),
    },
  }
}

// Dates are known by their shape, so "Till 15 May" has one and "Till 700 May" doesn't, and the two
// aren't worded alike. This puts a comma after such an unlabeled number.
pub fn Layout.without_false_dates(self) -> Layout {
  for at in 1..@lines.size {
    is_risky = @lines[at - 1] is :total | :till | :bal and @lines[at] is :may_bayad | :date
    if is_risky and @ending == :nothing { return Layout { ..self, ending: :comma } }
  }

  self
}

// Returns a notice that ends with these lines, and its true labels. In them, # is the fee, $ is the
// fee with its decimals and % is some other number.
pub fn with_lines(lines: Str, fee: Pesos, other: Int) -> Example {
  ending = lines
    .replace("#", fee.text().without_trailing_zeros())
    .replace("$", fee.text())
    .replace("%", "{other}")

  Example {
    message: "Ref A1: PHP 700 paid. {ending}",
    labels: Notice { status: :paid, reference: "A1", amount: 700, fee },
  }
}
