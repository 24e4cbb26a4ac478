test "brackets become branches" {
  expected: List<Step> = [
    :status(:paid),
    :branch([2, 4]),
    :wording("ref"),
    :branch([5]),
    :wording("["),
    :blank(:reference),
    :branch([7, 8]),
    :no_fee,
  ]

  expect Template.parse(`{status=paid} (Ref|\[) {reference} [{fee=0}]`).steps == expected
}

expect Template.parse(`a [b`) fails :unclosed(2)
expect Template.parse(`a (b|[c]`) fails :unclosed(2)
expect Template.parse(`a {fee`) fails :unclosed(2)
expect Template.parse(each(`a ]`, `a )`, `a }`, `a |`, `[a)`, `(|]`)) fails :unexpected(2)
expect Template.parse(each(`a \`, `a \n`, `a \ñ`)) fails :unexpected(2)
expect Template.parse(each(`a {}`, `a {any}`, `a {status=ok}`, `a {fee=5}`)) fails :unknown_blank(2)
expect Template.parse(each(`a {code}`, `a {code:0}`, `a {code:-1}`)) fails :unknown_blank(2)

test "a grouped reference has two or more sizes, with single spaces between them" {
  sizes = each("13", "4 0", "4,3", "", "4  3", " 4 3", "4 3 ", "4\t3", "4 +3", "4 -3", "4 x")
  expect Template.parse("a \{reference:{sizes}}") fails :unknown_blank(2)
  expect Template.parse(`a {reference:4 99999999999999999999}`) fails :unknown_blank(2)
  expect Template.parse(`{status=paid} [{reference:4 3}]`) fails :missing_reference
}

expect Template.parse(`a (fee {fee})`) fails :needless_parentheses(2)
expect Template.parse(each("", `{reference} [{status=paid}]`)) fails :missing_status
expect Template.parse(`{reference} (ok {status=paid}|sorry)`) fails :missing_status
expect Template.parse(`{status=paid} [{reference}|ref {reference}]`) fails :missing_reference

test "each way has to give its status and its reference before it comes to a mark" {
  expect Template.parse(`{status=paid} Paid. {cut} Ref {reference}`) fails :missing_reference
  expect Template.parse(`Ref {reference} {cut} {status=paid} paid.`) fails :missing_status
  expect Template.parse(`{status=paid} [{reference}] [{cut}] {reference}`) fails :missing_reference

  source = `{status=paid} [{reference} {cut}] {reference} {cut}`
  expect Template.parse(source).steps.count(step => step is :cut) == 2
}

test "escaped text is parsed as wording" (text: Text) {
  wording = `{}[]()|\` + text
  steps = Template.parse(`{status=paid}{reference}` + escape(wording)).steps
  expect steps[2..] == tokens.split(wording).map(token => Step.wording(token.key))
}

test "a blank is written as it's parsed" (blank: Blank) {
  if blank is :detail(:code(0)) { return }  // No word is that short, and the parser refuses it.
  expect Template.parse(`{status=paid}{reference}` + blank.source()).steps[2] == :blank(blank)
}

test "deep nesting needs no stack" {
  source = `{status=paid}{reference}` + "[".repeat(100_000) + "]".repeat(100_000)
  expect Template.parse(source).steps.size == 100_002
}

const fragments: List<Text> = [
  "(",
  ")",
  "[",
  "]",
  "|",
  "\\",
  "\{",
  "}",
  "ñ",
  " ",
  `{reference}`,
  `{status=paid}`,
  `{cut}`,
]

test "any text is parsed or refused, and branches only go forward" (picks: List<u8>) {
  source = picks.map(pick => fragments[Int(pick) % fragments.size]).join("")
  template = Template.parse(`{status=paid}{reference}` + source) catch _ { return }
  for at, step in template.steps {
    if step is :branch(targets) {
      expect not targets.is_empty() and targets.all(target => at < target <= template.steps.size)
    }
  }
}
