import ../reading/details { Message }
import ../reading/notice { Notice }
import ./cutting
import ./writing { part_source }

// In every example, the reference is A1, the amount is 500 and the fee is 10.
fn aligned(texts: List<Text>) -> Text? {
  labels = Notice { status: :paid, reference: "A1", amount: 500, fee: 10 }
  examples = texts.map(text => cutting.cut(Message.new(text, []), labels))
  alignment = try align(examples)
  alignment.whole_clauses(examples).map(part_source).join("")
}

expect aligned(["Ref A1: P500 paid."]) == `Ref {reference}: P{amount} paid.`

expect aligned(["A1 was claimed today", "A1 WAS picked up today", "A1 was claimed today"])
  == `{reference} was (claimed|picked up) today`

expect aligned(["A1 paid PHP 500. Thanks.", "A1 paid PHP 500. Fee PHP 10. Thanks po."])
  == `{reference} paid PHP {amount}. [Fee PHP {fee}.] Thanks [po].`

test "numbers and codes become blanks only if they vary" {
  expect aligned(["A1 till 7 trace 7F3A call 8888", "A1 till 12 trace 9021 call 8888"])
    == `{reference} till {number} trace {code:4} call 8888`
  expect aligned(["A1 paid.", "A1 paid. Till 7", "A1 paid. Till 8"])
    == `{reference} paid. [Till {number}]`
}

test "another example shows that a number only happened to equal the amount" {
  expect aligned(["A1 branch 500 paid 500", "A1 branch 12 paid 500"])
    == `{reference} branch {number} paid {amount}`
}

test "two differences in one clause can't be mixed" {
  expect aligned(["A1 it was not in fact declined", "A1 it was indeed in fact paid"])
    == `{reference} it was (not in fact declined|indeed in fact paid)`
  expect aligned(["A1 is paid. Fee PHP 10", "A1 is paid. Balance PHP 900"])
    == `{reference} is paid. (Fee PHP {fee}|Balance PHP 900)`
}

test "a clause with a sum and no words is chosen with the one before it" {
  expect aligned(["A1 is paid. Chg. PHP 10.", "A1 is paid. Bal. P900."])
    == `{reference} is paid. (Chg. PHP {fee}|Bal. P900).`
  expect aligned(["A1 is paid. Amt. P500.", "A1 is paid. Chg. PHP 10, Amount: PHP 500."])
    == `{reference} is paid. (Amt. P|Chg. PHP {fee}, Amount: PHP){amount}.`
}

test "examples that would make a misleading sentence aren't aligned" {
  expect aligned(["Ref A1 was claimed today", "Nakuha na ang Ref A1"]) is none
  expect aligned(["A1 amount PHP 500 fee PHP 10", "A1 fee PHP 10 amount PHP 500"]) is none
  expect aligned(["A1 is paid. Chg. PHP 10", "A1 is paid. Bal. PHP 900"]) is none
}

test "a number that varies is still a blank once the choices around it are joined" {
  expect aligned(["A1 paid at till 7 today", "A1 held at till 12 then paid"])
    == `{reference} (paid at till {number} today|held at till {number} then paid)`
  expect aligned(["till 7 A1 is paid", "till 8 A1 is sent", "A1 is sent"])
    == `(till {number} {reference} is paid|till {number} {reference} is sent|{reference} is sent)`
}

test "each phrase of a joined choice keeps its own spaces" {
  expect aligned(["A1 paid:P500 in cash", "A1 sent P500 in full"])
    == `{reference} (paid:P{amount} in cash|sent P{amount} in full)`
}

test "each of the five marks ends a clause, even after an abbreviation" {
  mark = each(".", ",", ";", "!", "?")
  expect aligned(["Paid your Ref{mark} A1 today", "Sent your Ref{mark} A1 now"])
    == "(Paid|Sent) your Ref{mark} \{reference} (today|now)"
  expect aligned(["A1 paid P500{mark} fee P10.", "A1 sent P500."])
    == "\{reference} (paid|sent) P\{amount}"
      + if mark == "." { `. [fee P{fee}.]` } else { "[{mark} fee P\{fee}]." }
}

test "a mark that's read as a semicolon ends a clause like one" {
  expect aligned(["Paid your Ref\u{37e} A1 today", "Sent your Ref; A1 now"])
    == "(Paid|Sent) your Ref\u{37e} \{reference} (today|now)"
}
