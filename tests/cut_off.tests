// Reads notices whose ending was cut off.

import ../learning/proposal { propose }
import ../reading/notice { Notice }
import ../reading/reader { Outcome, Reader }
import ./helpers { example, in_either_order, notices, outcome, paid }

const names: List<Text> = ["Ana Cruz", "Ben Tan", "Luz Sy"]

const pickup = `{status=paid} Ref {reference}: PHP {amount} claimed by {name}. {cut}`
  + ` Fee: PHP {fee}. Thank you for choosing PeraPadala!`

const claimed = "Ref A1: PHP 500 claimed by Ana Cruz."

test "a notice may stop after the mark, even in the middle of a word" {
  thanks = each("Thank you for choosing PeraPadala!", "Thank you for", "THANK YOU FOR CHOO")
  expect notices([pickup], "{claimed} Fee: PHP 15. {thanks}", names) == [paid("A1", 500, 15)]
}

test "a sum that a notice didn't get to is absent" {
  expect notices([pickup], claimed + each("", " Fee: PH", " Fee: PHP"), names) == [paid("A1", 500)]
}

test "a notice that stops before the mark, or goes on in other words, is unmatched" {
  thanks = "{claimed} Fee: PHP 15. Thank you for"
  expect outcome([pickup], "Ref A1: PHP 500 clai", names) == :unmatched("clai")
  expect outcome([pickup], "Ref A1: PHP 500 claimed by Ana Cruz", names) == :unmatched("")
  expect outcome([pickup], "{thanks} not", names) == :unmatched("not")
  expect outcome([pickup], "{thanks} choo" + each(" PeraPadala!", " ", "."), names)
    == :unmatched("choo")
  expect outcome([pickup], "{thanks} choosing PeraPadala! not", names) == :unmatched("not")
}

test "without the mark, only a whole notice is read" {
  unmarked = pickup.replace(`{cut}`, "")
  whole = "{claimed} Fee: PHP 15. Thank you for choosing PeraPadala!"
  expect notices([unmarked], whole, names) == [paid("A1", 500, 15)]

  ending = each("", " Fee: PH", " Fee: PHP 15. Thank you for", " Fee: PHP 15. THANK YOU FOR CHOO")
  expect notices([unmarked], claimed + ending, names) == []
}

test "a notice may stop inside a choice, or on either side of a date" {
  template = `{status=paid} Ref {reference} paid. {cut} (Salamat po|Thank you)!`
    + ` Claimed on {date}. Ingat!`
  ending = each("Sala", "Thank you! Claimed on", "Salamat po! Claimed on Jan 9, 2027. Ing")
  expect notices([template], "Ref B2 paid. {ending}") == [paid("B2")]
  expect notices([template], "Ref B2 paid. Sorry") == []
}

test "a notice may stop where a date or a time is whole, but not partway through one" {
  template = `{status=paid} Ref {reference} paid. {cut} Claimed on {date} at {time}. Thanks`
  opening = "Ref A1 paid. Claimed on "
  expect notices([template], opening + each("Jan 9", "Jan 9, 2027 at 3:1")) == [paid("A1")]
  expect outcome([template], opening + "Ja") == :unmatched("Ja")
  expect outcome([template], opening + "Jan 9, 20") == :unmatched(",")
  expect outcome([template], opening + "Jan 9, 2027 at 3:15 PM. Th...") == :unmatched("Th")
}

test "a mark counts only for the ways that pass it" {
  template = `Ref {reference} ({status=paid} was paid. {cut}|{status=failed} has failed.)`
    + ` Please keep this text.`
  expect notices([template], "Ref C3 was paid. Please ke") == [paid("C3")]
  expect notices([template], "Ref C3 has failed. Please keep this text.")
    == [Notice { status: :failed, reference: "C3" }]
  expect notices([template], "Ref C3 has failed. Please ke") == []
}

test "a notice that's cut off before its status shows is ambiguous" {
  template = `Ref {reference} {status=paid} {cut} was paid`
  other = `Ref {reference} {status=pending} {cut} was parked`
  expect outcome([template, other], "Ref A1 was pa") is :ambiguous([_, _])
}

test "wording may be cut inside a number, or after an accent" {
  template = `{status=paid} {reference} paid {cut} in Parañaque. Win 1,000.50`
  ending = each("PARAÑ", "Paran\u{303}", "Parañaque. Win 1,", "Parañaque. Win 1,000.\n")
  expect notices([template], "A1 paid in {ending}") == [paid("A1")]
  expect notices([template], "A1 paid in " + each("Paran", "Parañaque. Win 1 ,")) == []
}

test "a notice may stop partway through a number" {
  template = `{status=paid} {reference} paid. {cut} Balance {number} pesos`
  expect notices([template], "A1 paid. Balance " + each("1", "1,", "1,5", "1,500.")) == [paid("A1")]
  expect notices([template], "A1 paid. Balance " + each("1, ", "1!", "x.")) == []
}

test "a notice may stop partway through a sum that it repeats, if that much agrees" {
  template = `{status=paid} {reference} paid {amount} now. {cut} Total {amount} pesos`
  opening = "A1 paid 1500.50 now. Total "
  right = each("1", "1,", "15", "1,50", "1500", "1,500.", "1500.5", "1,500.50")
  expect notices([template], opening + right) == [paid("A1", 1500.50)]
  expect notices([template], opening + each("2", "1.", "15 ", "15,", "1500.6", "1500.51")) == []
}

test "a notice may stop partway through a reference that it repeats, if that much agrees" {
  template = `{status=paid} {reference} paid. {cut} Quote {reference} today`
  right = each("P", "PH", "PH-", "PH-1", "PH-12")
  expect notices([template], "PH-12 paid. Quote {right}") == [paid("PH-12")]
  expect notices([template], "PH-12 paid. Quote " + each("p", "PH ", "PH -", "PH-2", "PH-123"))
    == []
}

test "a notice may stop partway through groups that it repeats, if that much agrees" {
  template = `{status=paid} {reference} paid. {cut} Quote {reference:4 3} today`
  right = each("5", "5012", "5012 ", "5012 3", "5012 345")
  expect notices([template], "5012345 paid. Quote {right}") == [paid("5012345")]

  wrong = each("6", "501 ", "501 2", "50123", "5012 3 ", "5012 4", "5012 3 4")
  expect notices([template], "5012345 paid. Quote {wrong}") == []
}

// ---- No value is cut short ----

test "a sum that may have been cut short is absent" {
  start = each("1", "15", "15.", "15,", "15.5", "1,5", "1,50", "1,500", "1,500.", "0", "0.", "1\n")
  expect notices([pickup], "{claimed} Fee: PHP {start}", names) == [paid("A1", 500)]
}

test "a sum that can't go on is read" {
  whole = each("15.50", "15.50.", "15.5.", "15.5 ", "15.5 .")
  expect notices([pickup], "{claimed} Fee: PHP {whole}", names) == [paid("A1", 500, 15.50)]
  expect notices([pickup], "{claimed} Fee: PHP 15" + each(". ", ". T"), names)
    == [paid("A1", 500, 15)]
}

test "what couldn't start a sum is unmatched" {
  start = each("05", "1.500", "1,5000", "1500,", "0,", "1,50.", "1,50 ", "15!", "x", "-1")
  expect notices([pickup], "{claimed} Fee: PHP {start}", names) == []
}

test "a sum after the mark may have been cut short even if the template ends there" {
  template = `{status=paid} {reference} paid. {cut} Fee {fee} [.]`
  expect notices([template], "A1 paid. Fee " + each("15", "15.")) == [paid("A1")]
  expect notices([template], "A1 paid. Fee 15.00") == [paid("A1", fee: 15)]
}

test "a notice that may stop inside a sum before the mark is unmatched" {
  template = `{status=paid} {reference} paid {amount} [.|,] {cut} Thanks`
  expect outcome([template], "A1 paid " + each("50", "50.", "50,", "50.5")) == :unmatched("")
  expect notices([template], "A1 paid " + each("5000.00", "5000,", "5000. T")) == [paid("A1", 5000)]
}

test "a notice that may stop inside its reference is unmatched" {
  template = `{status=paid} Paid ({reference}|{reference:3 3}) [.|-] {cut} [{fee}] Thanks`
  start = each("A1", "A1-", "A1-B", "A1\n", "500", "500 ", "500 5", "500 500")
  expect notices([template], "Paid {start}") == []
  expect notices([template], "Paid " + each("A1 ", "A1.", "A1 -", "A1 T")) == [paid("A1")]
}

// README.md gives this limit.
test "a last sum of bare digits could be another group of a reference that's only digits" {
  template = `{status=paid} PAID {reference} {cut} {amount}`
  expect notices([template], "PAID 12345 1500.00") == [paid("12345", 1500)]
  expect notices([template], "PAID A12345 1500") == [paid("A12345")]
  expect outcome([template], "PAID 12345 1500") == :unmatched("1500")
}

test "a notice that follows the template to its end keeps the values before the mark" {
  template = `{status=paid} Paid {reference} [PHP {amount}.] {cut} [Thanks]`
  expect notices([template], "Paid A1") == [paid("A1")]
  expect notices([template], "Paid A1 PHP 50.") == [paid("A1", 50)]
}

test "a fee of zero is read once a notice has got to it" {
  template = `{status=paid} {reference} paid. {cut} [No fee {fee=0}.|{fee=0} Libre.] Thanks`
  expect notices([template], "A1 paid." + each("", " No", " No fe", " T")) == [paid("A1")]
  expect notices([template], "A1 paid." + each(" No fee", " No fee.", " Li"))
    == [paid("A1", fee: 0)]
}

test "a proposal never has the mark, even if its example spells one" {
  template = propose([example(`Ref A1 paid. {cut} Thanks`, paid("A1"))])
  expect template == `{status=paid} Ref {reference} paid. \{cut\} Thanks`
  expect notices([template], "Ref A1 paid.") == []
}

// ---- No value is left in doubt ----

const sent = "Ref A3: PHP 700 sent to Luz Sy."

test "a notice that could be the start of a reversal isn't paid" {
  template = `Ref {reference}: PHP {amount} sent to {name}.`
    + ` ({status=paid} | {status=reversed} This transfer was reversed.) {cut} Thank you!`
  expect outcome([template], "{sent} Th", names) == :unmatched("Th")
  expect outcome([template], sent, names) == :unmatched("")
  expect notices([template], "{sent} Tha", names) == [paid("A3", 700)]
  expect notices([template], "{sent} This transfer was reversed. Th", names)
    == [Notice { status: :reversed, reference: "A3", amount: 700 }]
}

test "another template leaves a notice in doubt, even if it has no mark" {
  thanks = `{status=paid} Ref {reference}: PHP {amount} sent to {name}. {cut} Thank you!`
  reversal = `{status=reversed} Ref {reference}: PHP {amount} sent to {name}.`
    + ` This transfer was reversed.`
  both = Reader.new(in_either_order<Text>(thanks, reversal))

  ending = each(" Th", "")
  expect both.read(sent + ending, names) is :unmatched(_)
  expect both.read("{sent} Tha", names) is :matched(only) and only.notice == paid("A3", 700)
  expect notices([thanks], sent + each(ending, " Tha"), names) == [paid("A3", 700)]
}

test "what could be half a time gives no fee" {
  template = `{status=paid} Ref {reference} paid. {cut} [{time}] {fee} pesos`
  expect notices([template], "Ref A1 paid. 3 P") == []
  expect notices([template], "Ref A1 paid. 3 pe") == [paid("A1", fee: 3)]
  expect notices([template], "Ref A1 paid.") == [paid("A1")]
  expect notices([template.replace(`{fee}`, `PHP {fee}`)], "Ref A1 paid. 3 P") == []
}

test "what could be half a date gives no sum, and cuts no reference short" {
  (template, message) = each(
    (`Ref ({reference:4 2}|{reference}) {cut} {date}. Thanks`, "Ref 1234 12 Jan"),
    (`{reference} on {date} {amount} {cut} pesos`, "A1 on Jan 9 2000 "),
    (`{reference} paid. {cut} [{fee=0} No fee.] {date}`, "A1 paid. No"),
  )

  expect notices([`{status=paid} ` + template], message) == []
}

test "a notice that could go on to give a fee isn't free" {
  template = `Ref {reference} claimed. {status=paid}`
    + ` ({fee=0} | Transfer fee: PHP {fee}.) {cut} Thank you!`
  expect notices([template], "Ref A3 claimed." + each("", " T")) == []
  expect notices([template], "Ref A3 claimed. Th") == [paid("A3", fee: 0)]
}

fn beside_thanks(other: Text, message: Str) -> Outcome {
  outcome([`{status=paid} Ref {reference} sent. {cut} Thank you`, other], message, names)
}

test "a notice isn't in doubt if every way on has its values, or contradicts itself" {
  other = each(
    `{status=paid} Ref {reference} sent. The fee is {fee}`,
    `Ref {reference} sent. That's all {status=paid}`,
    `{status=paid} Ref {reference} sent. Then {status=failed} it failed`,
    `{status=failed} Ref {reference} sent. Then {reference:1 1} failed`,
  )

  expect beside_thanks(other, "Ref A1 sent. Th") is :matched(_)
}

test "a notice is in doubt if it could go on to its reference, or to a name that wasn't passed" {
  other = each(
    `{status=paid} Ref {code:2} sent. {reference}`,
    `{status=paid} Ref {code:2} sent. The number is {reference}`,
    `{status=failed} Ref {reference} sent. Then returned to {name}`,
  )

  templates: List<Text> = [`{status=paid} Ref {reference} sent. {cut} Thank you`, other]
  expect outcome(templates, "Ref A1 sent. Th") is :unmatched(_)
}

test "a notice that follows a template to its end, or is ambiguous, isn't put in doubt" {
  longer = `{status=failed} Ref {reference} sent. Thank you, but it failed`
  expect beside_thanks(longer, "Ref A1 sent. Thank you") is :matched(_)
  expect beside_thanks(longer, "Ref A1 sent. Thank yo") is :unmatched(_)
  expect beside_thanks(longer.replace("Thank", `{cut} Thank`), "Ref A1 sent. Th") is :ambiguous(_)
}
