import ../tests/helpers { example, notices, outcome, paid, reads }

const pickup = `Ref {reference}: PHP {amount} was (claimed {status=paid}|declined {status=failed}).`
  + ` [Fee: PHP {fee}.|No fee{fee=0}.] [Salamat po!]`

test "a message gives its status, reference, amount and fee" {
  message = "REF Ab-12 : php1,500.50 was CLAIMED.\nFee: PHP 15. Salamat po!"
  notice = Notice { status: :paid, reference: "Ab-12", amount: 1500.50, fee: 15 }
  expect outcome([pickup], message) == :matched(Reading { notice, template: 0 })
}

test "a fee that isn't mentioned isn't a fee of zero" {
  failed = Notice { status: :failed, reference: "7", amount: 5 }
  expect notices([pickup], "Ref 7: PHP 5 was declined.") == [failed]
  expect notices([pickup], "Ref 7: PHP 5 was declined. No fee.") == [Notice { ..failed, fee: 0 }]
}

test "nothing is ignored, wherever it's added" {
  words = ["Ref", "7", ":", "PHP", "5", "was", "claimed", ".", "Salamat", "po", "!"]
  extra = each("not", "hindi", "?", "❌", "\u{200b}")
  at = each(0..=words.size)
  message = "{words[..at].join(" ")} {extra} {words[at..].join(" ")}"
  expect outcome([pickup], message) == :unmatched(extra)
}

expect outcome([pickup], "Ref 7: PHP 5 was unclaimed.") == :unmatched("unclaimed")

expect outcome([pickup], each("", "Ref 7: PHP 5 was", "Ref 7: PHP 5 was claimed. Salamat"))
  == :unmatched("")

expect outcome([], "Ref 7") == :unmatched("Ref")

test "one template that matches in two ways is ambiguous" {
  template = `{status=paid} {reference} paid [{amount}] [{fee}]`
  expect outcome([template], "A1 paid 50") is :ambiguous([_, _])
  expect outcome([template], "A1 paid 50 5") is :matched(_)
}

test "two templates that disagree are ambiguous" {
  paid = `{status=paid} {reference} done`
  reversed = `{status=reversed} {reference} done`
  expect outcome([paid, paid, reversed], "A1 done") == :ambiguous([
    Reading { notice: Notice { status: :paid, reference: "A1" }, template: 0 },
    Reading { notice: Notice { status: :reversed, reference: "A1" }, template: 2 },
  ])
}

test "ways that give the same values aren't ambiguous" {
  template = `{status=paid} {reference} [na] [na]`
  expect outcome([pickup, template, template], "A1 na") is :matched(Reading { template: 1, .. })
}

test "a repeated value has to agree" {
  template = `(Good news{status=paid}|Sorry{status=failed}) {reference} {amount} {fee}, `
    + `(paid{status=paid}|unpaid{status=failed}) {reference} {amount} {fee}`
  expect outcome([template], "Sorry A1 5 1, unpaid A1 5.00 1") is :matched(_)

  ending = each("paid A1 5 1", "unpaid A2 5 1", "unpaid A1 6 1", "unpaid A1 5 2")
  expect outcome([template], "Sorry A1 5 1, {ending}") is :unmatched(_)
}

test "a name blank takes only the names that were given" {
  template = `{status=paid} {reference} {name} claimed on {date} {time}, till {number}/{code:4}`
  ending = "claimed on Jan 9, 2027 3:45 PM, till 12/7F3A"
  names: List<Text> = ["Juan", "Juan Dela Cruz"]
  expect outcome([template], "A1 JUAN DELA CRUZ {ending}", names) is :matched(_)
  expect outcome([template], "A1 JUAN NEVER {ending}", names) == :unmatched("NEVER")
  expect outcome([template], "A1 JUAN {ending}") == :unmatched("JUAN")
}

test "a number that could be a year or an amount is ambiguous" {
  expect outcome([`{status=paid} {reference} {date} [{amount}]`], "A1 Jan 9 2027") is :ambiguous(_)

  template = `{status=paid} {reference}, PAID, {date}[, {amount}]`
  expect outcome([template], "A3, PAID, Jan 4, 2027") is :ambiguous(_)
}

test "many optional phrases don't take exponential time" {
  template = `{status=paid} {reference}` + " [na]".repeat(200)
  expect outcome([template], "A1" + " na".repeat(100)) is :matched(_)
}

expect Reader.new([pickup, "a ["]) fails InvalidTemplate { index: 1, error: :unclosed(2) }

test "brackets hold whole words" {
  template = `{status=failed} {reference} un[paid]`
  expect outcome([template], "A1 unpaid") == :unmatched("unpaid")
  expect outcome([template], "A1 un paid") is :matched(_)
}

test "a name that's given is trusted, whatever its words" {
  expect outcome([`{status=paid} {reference} {name} paid`], "A1 Juan not paid", ["Juan Not"])
    is :matched(_)
}

test "a template may take what comes before a reference's hyphen, but not what follows one" {
  notice = Notice { status: :paid, reference: "12-VOID" }
  expect notices([`{status=paid} Ref-{reference} [-VOID]`], "Ref-12-VOID") == [notice]
}

test "a missing fee and a fee of zero make a message ambiguous" {
  expect notices([`{status=paid} {reference} [{fee=0}]`], "A1").size == 2
}

test "a grouped reference takes just its groups, and gives their digits" {
  template = `{status=paid} Ref {reference:4 3 6} [.] PHP {amount}`
  right = each("Ref 0012 345 678901.", "Ref0012 345 678901", "Ref 0012\n345 \u{a0}678901")
  expect notices([template], "{right} PHP 500") == [paid("0012345678901", 500)]

  wrong = each("0012 345 67890", "0012345678901", "0012 345 678901 22", "0012 3.5 678901")
  expect notices([template], "Ref {wrong}. PHP 500") == []
}

test "a reference's last group can't run on" {
  template = `{status=paid} Ref {reference:4 3} [-VOID|A|.50]`
  expect notices([template], each("Ref 5012 345", "Ref 5012 345 A")) == [paid("5012345")]
  expect notices([template], "Ref 5012 345" + each("-VOID", "A", ".50")) == []
}

test "a grouped reference has to agree with any other mention" {
  template = `{status=paid} Ref {reference:4 3}. Quote {reference}.`
  expect notices([template], "Ref 5012 345. Quote 5012345.") == [paid("5012345")]
  expect notices([template], "Ref 5012 345. Quote 5012346.") == []
}

test "a group that could be an amount is ambiguous" {
  templates: List<Text> = [
    `{status=paid} Ref {reference:4 3}`,
    `{status=paid} Ref {reference} {amount}`,
  ]

  expect outcome(templates, "Ref 5012 345") is :ambiguous(_)
  expect notices(templates, "Ref 5012 345") == [paid("5012345"), paid("5012", 345)]
}

const recipients: List<Text> = ["Juan Dela Cruz", "Maria Santos Reyes", "Jose Peña"]

test "a person blank takes a passed name as partners write it, and a name blank doesn't" {
  written = each(
    "Juan Dela Cruz",
    "DELA CRUZ, JUAN",
    "JU** D.",
    "J. Dela Cruz",
    "MARIA S REYES",
    "REYES, M***A S.",
    "JOSE PENA",
    "JO** PE**",
  )

  message = "Ref A1: {written} claimed."
  expect reads(
    `{status=paid} Ref {reference}: {person} claimed.`,
    example(message, paid("A1"), recipients),
  )

  as_passed = outcome([`{status=paid} Ref {reference}: {name} claimed.`], message, recipients)
  expect if written == "Juan Dela Cruz" {
    as_passed is :matched(_)
  } else {
    as_passed is :unmatched(_)
  }
}

test "a person blank takes nothing else" {
  written = each(
    "JU* D.",
    "**AN D.",
    "JUAN",
    "J. D.",
    "JUAN C.",
    "MARIA REYES",
    "DELA CRUZ JUAN",
    "JU** D. not",
  )

  template = `{status=paid} Ref {reference}: {person} claimed.`
  expect outcome([template], "Ref A1: {written} claimed.", recipients) is :unmatched(_)
}

test "a masked name that fits several people isn't ambiguous" {
  template = `{status=paid} Sent to {person}. Ref {reference}`
  names: List<Text> = ["Juan Dela Cruz", "Jude Diaz"]
  expect reads(template, example("Sent to JU** D. Ref A1", paid("A1"), names))
}

test "a peso sign that touches its sum isn't an initial" {
  template = `{status=paid} Ref {reference} {person} {amount}`
  expect reads(template, example("Ref A1 JOSE P 500", paid("A1", 500), recipients))
  expect outcome([template], "Ref A1 JOSE P500", recipients) is :unmatched(_)
}

test "a date takes no number with decimals" {
  template = `{status=paid} Ref {reference} on {date}`
  expect notices([template], "Ref A1 on " + each("25.00. 01", "01.09. 2027", "2782. 0.00")) == []
  expect notices([template], "Ref A1 on " + each("01.09.2027", "01. 09. 2027")) == [paid("A1")]
}

test "a year isn't read as a sum" {
  template = `{status=paid} {reference}, PAID, {date}, {amount}`
  expect outcome([template], "A3, PAID, Jan 4, 2027") is :unmatched(_)
  expect notices([template], "A3, PAID, Jan 4, 2000") == [paid("A3", 2000)]
  expect notices([template], "A3, PAID, Jan 4, " + each("2,027", "2027, 2027"))
    == [paid("A3", 2027)]
}

test "a year isn't read as a whole reference" {
  template = `{status=paid} PAID {date}, {reference}`
  expect outcome([template], "PAID Jan 4, 2027") is :unmatched(_)
  expect notices([template], "PAID Jan 4, 2027-A1") == [paid("2027-A1")]
}
