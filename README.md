# Payout confirmation texts

A remittance company's payout partners confirm each transfer in a short message, in English or Filipino, and their wording keeps changing. This library lets a Go service read those messages, which we call notices. It has two jobs:
- It **reads** a notice by matching all of it against the partner's templates, and returns its status, reference, amount and fee. It never ignores a word, and it never chooses between two meanings.
- It **proposes** a new template from a few notices whose values you know. A person then [goes through the proposal](#before-you-approve-a-proposal) and approves it.

The library stores nothing. Your service keeps the transfers, the notices and the approved templates.

## Build it and run it

You need Stet, Go 1.24 and a C compiler. Run these commands from the top of this project:

    stet release payout_texts.stet --lib c -o hosts/go/lib
    cd hosts/go
    go run ./demo
    go test ./...

[The demo](hosts/go/demo/main.go) is a small service that follows a partner through a change of wording, and then an e-wallet that masks its names.

To call the library yourself, save the program below as main.go in a new folder. It proposes a template from two examples, and then reads two new notices with it.

```go
package main

import (
	"fmt"
	"log"

	texts "payouttexts"
)

func main() {
	template, err := texts.Propose(texts.Example{
		Message: "Ref PH-1: Ana Cruz claimed PHP 1,500.00. Fee: PHP 15.",
		Names:   []string{"Ana Cruz"},
		Labels:  texts.Notice{Status: texts.Paid, Reference: "PH-1", Amount: texts.Centavos(1500_00), Fee: texts.Centavos(15_00)},
	}, texts.Example{
		Message: "Ref PH-2: Ben Tan picked up PHP 800.",
		Names:   []string{"Ben Tan"},
		Labels:  texts.Notice{Status: texts.Paid, Reference: "PH-2", Amount: texts.Centavos(800_00)},
	})
	if err != nil {
		log.Fatal(err)
	}
	fmt.Println(template) // {status=paid} Ref {reference}: {name} (claimed|picked up) PHP {amount}. [Fee: PHP {fee}.]

	reader, err := texts.NewReader(template) // In a real service, only once it's been reviewed.
	if err != nil {
		log.Fatal(err)
	}
	reading, err := reader.Read("Ref PH-3: LUZ SY claimed PHP250.50.", "Luz Sy")
	fmt.Println(reading.Notice, err) // {paid PH-3 PHP 250.50 not given} <nil>

	_, err = reader.Read("Ref PH-3: LUZ SY never claimed PHP250.50.", "Luz Sy")
	fmt.Println(err) // no template gets past "never"
}
```

Run it from that folder, with this project's path in place of PATH. It prints the three lines that its comments show.

    go mod init example
    go mod edit -require payouttexts@v0.0.0 -replace payouttexts=PATH/hosts/go
    go run .

`Read` gives a reading only if the message has exactly one. Otherwise it returns an `*UnmatchedError`, or an `*AmbiguousError` that lists the readings. Keep a `Reader` for each partner, which goroutines may share, and check each reading against your own transfer, as the demo does.

## Templates

A template is a notice's wording, with blanks for the parts that vary. Wording is matched without regard to case, or to the spaces around numbers and punctuation. Punctuation has to match. A *way* through a template is one set of choices among its phrases, and every way has to give a status and a reference.

| Write | It matches |
|-|-|
| `[Salamat po!]` | an optional phrase |
| `(claimed\|picked up)` | one of several phrases. `[a\|b]` is one or neither, and brackets nest |
| `{reference}` | ASCII letters, digits and inner hyphens, with at least one digit, such as `PH-10A2` |
| `{reference:4 3 6}` | a reference in groups of just those numbers of digits, such as `5012 345 678901`, which is returned as `5012345678901` |
| `{amount}`, `{fee}` | pesos, such as `1500` or `1,500.50` |
| `{status=paid}` | no text, but sets the status to `paid`, `pending`, `failed`, `cancelled` or `reversed` |
| `{fee=0}` | no text, but sets the fee, as in `[Walang bayad {fee=0}]` |
| `{cut}` | no text, but says that a notice may be cut off from there on |
| `{name}` | one of the names that you pass to `Read`, such as recipients and branches |
| `{person}` | the same, or such a name as partners write it, such as `JU** D.` or `DELA CRUZ, JUAN` |
| `{date}` | `01/09/2027`, `2027-01-09`, `9-Jan-27`, `Jan. 9, 2027`, `9 Jan. 2027`, `Enero 9` and the like |
| `{time}` | `15:45`, `3:45:10 PM`, `3PM` or `12:00 NN` |
| `{number}` | any number, such as a balance or a phone number |
| `{code:6}` | a word of exactly that many letters and digits, with at least one digit |

The last six aren't returned. To match one of ``{ } [ ] ( ) | \`` itself, put a backslash before it.

### Years

"Jan 4" is a date, and so is "Jan 4, 2027". So a notice is unmatched if its one reading would take the amount, the fee or the whole reference from four bare digits, 2020 to 2099, that the `{date}` before them could take as its year. **That also refuses a true sum there:** with `{date}, {amount}`, "Jan 4, 2050" is unmatched, and such an example is refused. "Jan 4, 2,050", "Jan 4, 2050.00" and "Jan 4, 2027, 2050" are read.

### References in groups

A grouped reference has two or more sizes, each at least 1, with single spaces between them. It counts as the template's reference, keeps its leading zeros, and has to agree with any other mention. Label an example with the joined digits. A proposal accepts each grouping that it was shown, as in `({reference:3 3}|{reference})`.

### Names

`{person}` takes a passed name with any mix of these changes. A name's words are what its spaces part, and only those made of letters alone are masked or cut.
- "n" stands for "ñ", or the reverse.
- Its last words come first, followed by a comma: `DELA CRUZ, JUAN`.
- A word is masked, with one asterisk for each of any letters but its first: `JU**` or `M***A`.
- A word is cut to its initial, with or without a period: `JUAN S. REYES`. An initial never touches a digit, so `P500` stays a sum. At least one word has to be whole or masked.
- If the words are in their passed order, a last initial may stand for all the rest: `JUAN D.` for Juan Dela Cruz.

Pass a middle initial without its period, as in "Maria S Reyes". That fits both `MARIA S. REYES` and `MARIA S REYES`.

**A masked name may fit several people.** `JU** D.` fits both Juan Dela Cruz and Jude Diaz. That doesn't make a message ambiguous, and it doesn't prove who was paid. Find the transfer by its reference, and read the message again with just that transfer's recipient, as the demo does.

### Notices that are cut off

An SMS gateway may cut a notice off. Proposals never have `{cut}`, so a reviewer adds it by hand:

    {status=paid} Ref {reference}: PHP {amount} claimed by {name}. {cut} Fee: PHP {fee}. Thank you!

A notice that has got as far as the mark may stop anywhere after it, even in the middle of a word, but not partway through a name, a date, a time or a code. Up to there it has to follow the template as usual, and a sum that it didn't get to is absent. A mark inside brackets counts only for the ways that pass it. A template is invalid unless each way gives its status and its reference before it comes to a mark.

A notice that stops early is read only if every notice that it could be the start of has all the values that it would be given. Otherwise it's unmatched, unless it's ambiguous anyway. That counts every way through each of the reader's templates, with or without the mark, and half a name, a date, a time or a code:
- If `Sent. {cut} Thank you` means paid and `Sent. This was reversed.` means reversed, then "Sent." and "Sent. Th" are unmatched, and "Sent. Tha" is paid.
- With `{cut} [{time}] {fee} pesos`, "3 P" may be left of "3 PM", so it's unmatched. "3 pe" has a fee of 3.

**This can't allow for a wording that no template has.** So keep all of a partner's templates in one `Reader`, and **put the mark after the words that show the status.** `{status=paid}` matches no text, so `{status=paid} Ref {reference} {cut} was paid` would take "Ref A1 was" as paid, even if the partner wrote "was declined". Put it after the name and the amount too, if your service checks those.

A value that may have been cut short isn't given:
- After the mark, "Fee: PHP 1" and "Fee: PHP 15." are read with no fee, since the partner may have written 15 or 15.50. "Fee: PHP 15.00" and "Fee: PHP 15. Th" give it. So if a template ends with a sum after the mark, even a whole notice needs both decimals to give that sum.
- Before the mark, a notice that may stop inside a sum or its reference is unmatched, as "Paid A1" is for `Paid {reference} {cut} Thanks`. The exception is one that follows the template to its end, which is read as it would be without the mark.

## Before you approve a proposal

A proposal always reads its own examples rightly, but examples can't show everything about later notices. Go through these steps in order. If one tells you to add an example, propose again and start over. Examples whose numbers all differ avoid most of these problems.

1. **If the examples were refused as unclear, add one.** "Fee: 15 Jan 15 2027", with a fee of 15, doesn't show which number is the day. Give another example that's worded alike with other values, such as "Fee: 20 Jan 16 2027".

2. **Check that `{amount}` and `{fee}` stand where the sums do.**
   - If either appears twice, the examples may only have happened to agree. Examples with fees of 15 on "May 15" and 20 on "May 20" give `May {fee}`, which leaves most later notices unmatched.
   - A `{date}` may have taken a sum that has no currency. "Fee: 15 Jan 9. Till 15" alone gives `Fee: {date} 9. Till {fee}`, which reads a later till number as the fee.
   - One example can't tell a sum that letters touch, such as "Amt500", from a code such as "MNL500". So "Amt500. Total 500." alone gives `Amt500. Total {amount}`, which reads a later total as the amount. Add a like example with another sum, such as "Amt800. Total 815.", and the proposal has `Amt{amount}`.

3. **If an example's fee is zero, look hard at `{fee}` and `{fee=0}`.**
   - Any zero in that example may be taken for the fee. "Fee: waived. Balance: PHP 0." alone gives `Balance: PHP {fee}`, which reads a later balance as the fee. Add an example with the same status that words that clause alike and has some other number there, such as "Fee: PHP 15. Balance: PHP 900." Then check the new proposal, since [that can fail](#limits) for lines with no punctuation.
   - Every way that has `{fee=0}` should say that the transfer was free. If one example has "No fee." and another has "Libre!", both may become optional, and then a notice with neither gets a fee of zero.
   - A sentence with `{fee=0}` takes any numbers in its `{number}` blanks. Free examples like "Fee PHP 15. Less promo PHP 15." give one that reads "Fee PHP 25. Less promo PHP 5." as free.

4. **Check that no `{number}` or `{code:N}` is really a status code.** Codes that vary keep their letters if they all have the same ones, on the same side of their digits. So "PAID01" with "PAID02" gives `PAID{number}`, which doesn't take "VOID01". But "PAID01" with "SENT02" gives `{code:6}`, "TXN01OK" with "TXN02OK" gives `{code:7}`, and "Code 00" with "Code 01" gives `Code {number}`. Each of those would also take a code that means failure.

5. **If the partner writes references in groups, beware of a plain `{reference}` just after a `{date}`.** The date can take a first group of four digits for its year, so `{date} {reference}` reads "Jan 9 5012 346" as the reference 346.

6. **Check that each name has become a blank.** [Two kinds of name](#limits) can be left as wording. A proposal has `{person}` only in a place where an example's name isn't written as it was passed. It takes the period after a last initial for part of the name, so also give an example whose name ends in a whole word, if the partner writes those.

7. **Read the choices in different clauses together.** A proposal words each clause, apart from its blanks, as one example with that status did. But it may choose separate clauses separately, and examples can't show whether that's safe. The paid examples "Ref G1: we held PHP 500. It has now been released." and "Ref G2: we paid PHP 600." give this:

       {status=paid} Ref {reference}: we (held|paid) PHP {amount}. [It has now been released.]

   That also takes "Ref G3: we held PHP 700." as paid. Where one clause depends on another, rewrite them as a single choice.

   A clause ends at a period, comma, semicolon, exclamation mark or question mark, but not at one inside a number, or inside what `{date}`, `{name}` or `{person}` takes. An abbreviation's period ends a clause too. So "Chg. PHP 15 only." with "Bal. PHP 900 left." gives a proposal that reads "Bal. PHP 700 only." as a fee of 700.

8. **If the partner's notices may be cut off, add [`{cut}`](#notices-that-are-cut-off) by hand.** Put it after the words that show the status. A proposal has its `{fee=0}` at the start, so move that after the words that say so. Otherwise a notice that stops at the "Fee:" of "Fee: waived." is read as free, unless another template leaves it in doubt.

## Limits

Each step above is there for a limit of proposing. These are the other limits that we know of, and the proofs below don't rule them out.

**Proposing**
- A line break doesn't end a clause, so the advice about a zero fee can fail for lines with no punctuation. With ⏎ for a line break, "Fee: waived⏎Balance: PHP 0" and "Fee: PHP 20⏎Balance: PHP 900" give `Fee: (waived Balance: PHP {fee}|PHP {fee} Balance: PHP 900)`. That takes a later balance for the fee.
- A name such as May or April is taken for a month if it follows a number that could be a day. "Branch 12⏎May Reyes" gives `Branch {date} Reyes`, which leaves other people's notices unmatched. Adding another example doesn't mend it.
- Two relatives who are written surname first are left partly as wording. In "CRUZ, ANA⏎CRUZ, BEN", the words "ANA⏎CRUZ" are taken for one name, so notices with other names are unmatched. An example with two different surnames gives `{person} {person}`.

**Reading**
- A notice that's refused because a value could be its [year](#years) gets the error "the message ends before any template does", and its `StoppedAt` is empty.
- Checking the recipient by reading a notice again fails if the notice also names a branch, as with `paid to {person} at {name}`. Pass the branches along with the recipient.

**Reading with `{cut}`**
- A whole notice can be unmatched because of the mark. With `PAID {reference} {cut} {amount}`, "PAID 12345 1500" is unmatched at "1500", which could be another group of the reference. "PAID 12345 1500.00" is read, and "PAID A12345 1500" is read with no amount.
- A whole notice can lose its last sum, and nothing tells you that it did. With `{cut} Fee: PHP {fee}.`, "Fee: PHP 15." is read with no fee. If the `Reader` also has that template without the mark, the notice is ambiguous.
- A cut can go unnoticed if all that follows the mark is optional. With `PHP {amount} {cut} [Thanks]`, "PHP 50" gives 50, though it may be left of 500.
- A name that's cut off can pass for someone else's initial. With `paid to {person} {cut} Thanks`, a notice for Ana Castro that's cut to "paid to Ana C" is read if you passed Ana Cruz.

### Time and memory

With 20 templates, reading a message takes about 10 µs, plus 4 ms for every 10,000 names. With 10,000 names, each template that gets as far as a `{person}` adds about 1 ms, or about 10 ms if nearly all of the names fit the mask. So 20 such templates take about 25 ms, or 200 ms in that case. Templates without it pay nothing for it. A notice that stops early takes two or three times as long, since the templates are searched again for what it could be the start of.

Proposing is meant for a few examples: 300 that all differ take 1.5 s, and 1,000 take 45 s. Its time can grow with the square of an example's size, too: one with a 40 KB reference takes 3 s. So limit the examples that you accept. Give each example only its own names, too. With 10,000 names on each, 100 examples with a masked name take about 10 s, and 300 run out of memory.

Nothing limits a call's time. A call may use 1 GiB, unless you change `MaxCallMemory`.

## What's proved, and what isn't

What's proved holds for every input, and what's tested has only been tried on some. To check both, run `stet prove --thorough` and then `stet test --thorough --scripts`.

**Proved of reading,** for calls that return:
- Splitting a message drops only whitespace, and never cuts a word or a number in two ([spelling.stet](reading/spelling.stet)).
- A template that's accepted is parsed as it's written, with no word, blank or choice lost or added ([grammar.stet](reading/grammar.stet)). Every way through it gives a status and a reference, before any `{cut}`.
- A reading comes from a way that accounts for every word, number and symbol of the message, each by the same wording or by a blank. Values that the message repeats agree ([meaning.stet](reading/meaning.stet)).
- No way that fits is missed. A message is ambiguous if any two of them give different values, and unmatched if none fits. Otherwise it's matched, unless each of them takes a value from what could be a year, or it stops early and is left in doubt.
- A sum is just the number that's written, to the centavo ([notation.stet](reading/notation.stet)). " -500" and " .50" aren't sums, but "P-500" and "P.50" are 500 and 50 pesos if the template has that hyphen or period.
- A reference is the message's own characters, and runs to the end of its last hyphenated part.
- A grouped reference is matched just where the message has groups of those sizes, with nothing running on from the last. It's all of their digits, in order, and no others.
- `{person}` takes all that `{name}` does, and otherwise just the forms of a passed name that [naming.stet](reading/naming.stet) defines. Any word of two or more letters that it takes is one of that name's own, unless it touches an asterisk, as a masked word's letters do.
- `{name}`, `{date}`, `{time}`, `{number}` and `{code:N}` take just what [fitting.stet](reading/fitting.stet) defines. The only words that a date or a time takes are the listed months and halves of the day. Their numbers only need the right shape, but a date never takes one with decimals, such as "25.00".
- Each reading names the first template that gives it. An unmatched message gives the first word that no template gets past, or none if some template gets past them all.
- Parsing templates and reading a message never panic, though they can run out of memory.

**Proved of `{cut}`** ([stopping.stet](reading/stopping.stet)):
- A template reads a message that gets to none of its marks just as if it had none.
- A message may stop early only on a way that has passed a mark. It stops either between two parts of the template, or partway through the next word, number, sum or repeated reference.
- A last number that could go on into a longer sum, such as "15" or "15.", gives no amount or fee if it's after a mark, or if the message stops early. So even a whole notice can lose its last sum, or be unmatched. A space after the number shows that it's whole.
- A message that stops early never gets its reference from its very last characters, or from groups of digits that run to its end. Nor does it get an ungrouped one from just before a final hyphen.
- A message that stops early is matched only if each way that it was found to stop in, through any of the templates, has all of its values however that way goes on. Finding where it could stop, as in half a word, a name or a date, is only tested.

**Proved of proposing,** for calls that return: examples are grouped into sentences, and all of a sentence's examples have its status. Each clause that a sentence accepts is worded as in one of those examples, apart from its blanks ([wording.stet](learning/wording.stet)). Two clauses may come from different examples. Choosing the blanks, and writing the sentences out as a template, are only tested.

**Checked on every call:** a proposal is returned only after it has been parsed again, and has read every example as exactly its labels, without ambiguity. It's proved that this check can't be skipped.

**Only tested:**
- Words and symbols that aren't ASCII count as the same when they should, as "Ñ" and "ñ" do. The proofs also take the lists of months and of date and time shapes as given.
- A true notice gives only the partner's values wherever it's cut off, so long as a template has its wording and what's left isn't a whole notice too.
- No proposal has `{cut}`.
- Every valid template is accepted, and an invalid one gets the right error.
- Examples are rightly cut into wording and blanks, and a proposal's text is just its finished sentences. So the clause rule is tested on the finished template too, with several statuses and with or without spaces.
- Sound examples get a proposal, and it reads later messages rightly. That includes telling which number is the amount and which the fee, or which is the day of the month, when an example has equal ones. It also includes finding a sum that looks like part of a code or a date, and telling whether a zero is the fee. The check on every call can't see a mistake there, since either choice reads that example rightly.
- A proposal finds its examples' groups and people, accepts just their groupings, and chooses rightly between `{name}` and `{person}`.
- A proposal keeps the letters that its examples' codes share. The proof about clauses counts a code that varies as a blank.
- Calls come to an end.
- The Go package passes values to and from the library unchanged, and bad input or a lack of memory ends only that call.

Reading is also compared with two slow models. One works on characters, and is tried on names in all their forms, grouped references, dates, times, codes, punctuation, text without spaces and notices that are cut off at each character.
