# Reviews

Of the bugs below, 6, 12 and 13 are still open, and the rest are fixed. Of the gaps, the one about half a date or a time is closed. The text of each review is as it was written.

## 2027-01-09, at fbd03ff

I read the code and its claims, and called a release build from Go. I tried `{cut}` in proposals and in handwritten templates, with notices cut off around the mark. I made 8 million proposals from jumbled words, and none panicked. I made 800,000 from realistic notices, and read later notices with them, which led to bugs 2, 3 and 7. Megabyte messages, 10,000 names, 1,000 examples, 32 goroutines on one `Reader`, odd Unicode, the largest sum and a notice that's repeated or forwarded showed nothing wrong.

Sums are in pesos, and the passed names are Ana Cruz, Ben Tan and Luz Sy. Proposals are shown on one line.

### Bugs, worst first

**1. A reversal that's cut off before the mark is read as paid.** Propose from "Ref A1: PHP 500 sent to Ana Cruz. Thank you!" (paid) and "Ref A2: PHP 600 sent to Ben Tan. This transfer was reversed. Thank you!" (reversed). Add the mark after the words that show the status, as README.md says:

    Ref {reference}: PHP {amount} sent to {name}. ({status=paid} | {status=reversed} This transfer was reversed.) {cut} Thank you!

- Input: a reversal, cut to "Ref A3: PHP 700 sent to Luz Sy. Th" or "Ref A3: PHP 700 sent to Luz Sy."
- Right: unmatched or ambiguous. A notice that stops before the mark is unmatched (rule 12 in NOTES.md), and the template itself shows that this may be one. The same text could be left of a paid notice, which the ticket asks to read, but nothing in it says which.
- Got: paid, A3, 700. The first input is also paid if the two wordings are separate templates in one `Reader`.

**2. Examples with a fee of "0.00" before a date give a proposal that reads other fees as zero.** Propose from "Ref A1: PHP 500 claimed. Fee: 0.00. 01/09/2027" and "Ref A2: PHP 600 claimed. Fee: 0.00. 01/12/2027", both paid with a fee of 0.
- Input: "Ref A3: PHP 700 claimed. Fee: 25.00. 01/31/2027".
- Right: a fee of 25, by rule 3. NOTES.md also says that in a proposal "a zero is never part of a date".
- Got: a fee of 0, from `{status=paid}{fee=0} Ref {reference}: PHP {amount} claimed. Fee: {date}/{number}/2027`. Dates such as "9 Jan 2027" give the same wrong fee.

**3. A proposal reads the day of the month as the fee.** Propose from "Ref A1: PHP 500 claimed. Fee: 10.00. 01/10/2027", paid with a fee of 10.
- Input: "Ref A3: PHP 700 claimed. Fee: 25.00. 01/31/2027".
- Right: a fee of 25, by rule 3. NOTES.md allows a sum to be taken for a day, but "10.00" can't be one, and the example has a whole date after it.
- Got: a fee of 31, from `… Fee: {date}/{fee}/2027`. Adding a clear example, "Ref A2: PHP 600 claimed. Fee: 15.00. 01/24/2027", gets both refused as contradicting each other, in either order, though their labels are true.

**4. A notice that's cut off before its fee gets a fee of zero.** Propose from "Ref A1: PHP 500 claimed. Thank you!" (fee 0) and "Ref A2: PHP 600 claimed. Transfer fee: PHP 15. Thank you!" (fee 15). Add the mark after the choice, since it's refused before it:

    Ref {reference}: PHP {amount} claimed. ({status=paid}{fee=0} | {status=paid} Transfer fee: PHP {fee}.) {cut} Thank you!

- Input: a notice with a fee, cut to "Ref A3: PHP 700 claimed." or "Ref A3: PHP 700 claimed. T".
- Right: no fee, or no reading. The ticket says that a sum that it didn't get to is absent, and NOTES.md that a missing one is never zero.
- Got: paid, A3, 700, with a fee of 0.

**5. Half a date can cut the reference short.** The template is `{status=paid} Paid. Ref ({reference:4 2}|{reference}) {cut} {date}. Thanks`, which reads "Paid. Ref 1234 12 Jan 9, 2027. Thanks" as 123412.
- Input: that notice, cut to "Paid. Ref 1234 12 Jan".
- Right: 123412, or no reading. It needn't be read, but by rule 3 a reference is never cut short. NOTES.md and README.md warn only of a bare sum.
- Got: paid, 1234.

**6. A whole notice is unmatched because of the mark.** The template is `{status=paid} PAID {reference} {cut} {amount}`.
- Input: "PAID 12345 1500".
- Right: paid, 12345, with or without the amount. README.md and NOTES.md say that a notice that follows the template to its end is read. It is without the mark, and so is "PAID A12345 1500" with it.
- Got: unmatched at "1500".

**7. A balance before a date gives a proposal that misses later notices.** Propose from "Ref A1: PHP 500 claimed. Bal PHP 1500.00. 01/09/2027" and "Ref A2: PHP 600 claimed. Bal PHP 2100.00. 01/10/2027".
- Input: "Ref A3: PHP 700 claimed. Bal PHP 900.00. 01/11/2027".
- Right: paid, A3, 700. NOTES.md says that dates become blanks, and so do other numbers that differ.
- Got: unmatched at "900.00", from `… Bal PHP {date}/{number}/2027`.

### For the owner to decide

README.md or NOTES.md allows each of these. I tried them all, and each could hurt.
- **Should a whole notice lose its last sum?** With `{cut} Fee: PHP {fee}.`, "Fee: PHP 15." is read with no fee, and nothing tells the caller that one was dropped. If the `Reader` still has the template without the mark, that notice is ambiguous.
- **Should a cut go unnoticed when all after the mark is optional?** With `PHP {amount} {cut} [Thanks]`, "PHP 50" gives 50, though it may be left of 500.
- **Should a date or a time that's cut off give a sum?** With `{cut} [{time}] {fee} pesos`, "3 P" gives a fee of 3. With `on {date} {amount} {cut} pesos`, "on Jan 9 2027 " gives an amount of 2,027. With `{cut} [{fee=0} No fee.] {date}`, the "No" of "Nov 9" gives a fee of 0, which README.md doesn't warn of.
- **Should a proposal's `{fee=0}` count before its words?** It stands at the start, so with the mark before "Fee: waived.", a notice that stops at "Fee:" has a fee of 0, whatever came next.
- **Should any zero be taken for a fee that's labeled zero?** "walang bayad. Balance PHP 0.00." gives `Balance PHP {fee}`, which reads a later balance of 900 as the fee.
- **Should a bare sum be taken for a day?** "Fee: 15 Jan 9. Till 15" gives a proposal that reads "Fee: 20 Jan 9. Till 7" as a fee of 7.
- **Should codes that vary take any value?** Paid examples with "Code 00" and "Code 01" make "Code 51" paid. "TXN01OK" and "TXN02OK" make "TXN03NG" paid.
- **Should clauses be chosen separately?** README.md's "we held PHP 700." is paid. "Chg. PHP 15 only." with "Bal. PHP 900 left." gives a proposal that reads "Bal. PHP 700 only." as a fee of 700.
- **Should a plain reference be proposed just after a date?** With `Paid {date} {reference}`, "Paid Jan 9 5012 346" gives the reference 346.

## 2027-01-09, second review, at 0bd240b

I read the code, called a release build from Go, and looked where the review above didn't. I made 300,000 proposals from notices with suffixed currencies, sums with no space before them, waived fees, several statuses and names in each form, and read later notices with them. Half had a clear example beside one whose numbers coincide. I tried by hand names that are also months, and cuts inside a name. The Go package showed nothing wrong with 16,000 small memory limits, a template's bytes being overwritten after the call, 900,000 reads, 300,000 discarded `Reader`s, or README.md's sample in a module of its own.

The code hasn't changed, so bugs 1 to 7 are still open, and these are numbered after them. Sums are in pesos, every example is paid and truly labeled, and the people in it are passed as names.

### Bugs, worst first

**8. A proposal reads a balance as the fee, though another example shows that it isn't.** Propose, in either order, from "Ref A1: PHP 500 paid. Fee: waived. Balance: PHP 0." (fee 0) and "Ref A2: PHP 600 paid. Fee: PHP 15. Balance: PHP 900." (fee 15).
- Input: "Ref A3: PHP 700 paid. Fee: waived. Balance: PHP 850."
- Right: a fee of 0, or no reading. NOTES.md takes a number for the fee "unless another example shows that it isn't". The second one shares the sentence and words that clause alike, so this goes beyond the gap about zeros above.
- Got: a fee of 850, from `… Fee: [waived. Balance:] PHP {fee}. [Balance: PHP 900.]`.
- Two free examples can do it too. With "Ref A1: PHP 500 paid. Till 4. No fee. Balance: PHP 0." and "Ref A2: PHP 600 paid. Till 7. No fee. Balance: PHP 900.", a later notice from till 4 has its balance read as the fee.

**9. A sum with "PHP" after it is taken for part of a date, so another number is read in its place.** Propose from "Ref A1: PHP 500 nakuha na. May 15 PHP na bayad. Till 15." (fee 15).
- Input: "Ref A3: PHP 700 nakuha na. May 25 PHP na bayad. Till 9."
- Right: a fee of 25, or no reading. NOTES.md says that a labeled sum that has its currency is never part of a date. With "pesos" for "PHP", it's unmatched.
- Got: a fee of 9, from `… {date} PHP na bayad. Till {fee}.` Adding the clear "Ref A2: PHP 600 nakuha na. May 20 PHP na bayad. Till 7." gets both refused as contradicting each other. With "pesos", that pair reads 25.
- It happens to amounts too. "Ref A1: On Jan 9, 2000 PHP was claimed. Total: 2000 PHP." gives `On {date} PHP was claimed`, and "Ref A3: On Jan 20, 3000 PHP was claimed. Total: 3025 PHP." is then read as 3,025.

**10. With no space before the amount, a proposal reads the total as the amount.** Propose from "Ref A1 paid. Amt500. Total 500." (amount 500) and "Ref A4 paid. Amt800. Total 815." (amount 800), in either order.
- Input: "Ref A3 paid. Amt500. Total 525."
- Right: 500, by rule 3. The second example shows that the total isn't the amount, and with "Amt 500" and "Amt 800" the answer is 500.
- Got: 525, from `… (Amt500. Total|Amt) {amount}. [Total 815.]`. If the second example is "Ref A2 paid. Amt600. Total 600.", the proposal is `Amt{number}. Total {amount}`, which reads "Amt700. Total 725." as 725. "PHP1500only" goes wrong in the same way.

**11. Bug 2 needs no date in the notice.** A time after the fee, or a number before it, is enough. Propose from "Ref A1: PHP 500 paid. Fee: 0.00. 3:45 PM" and "Ref A2: PHP 600 paid. Fee: 0.00. 4:10 PM", both with a fee of 0.
- Input: "Ref A3: PHP 700 paid. Fee: 25.00. 5:20 PM".
- Right: a fee of 25, by rule 3. README.md warns only of a sum just before a date.
- Got: a fee of 0, from `{status=paid}{fee=0} … Fee: {date}:{time}`. Examples that end "Acct \*\*\*\*2782. 0.00 PHP fee." and "Acct \*\*\*\*1234. 0.00 PHP fee." likewise read "25.00 PHP fee" as 0.

**12. A recipient called May is taken for a month.** Propose from "Ref A1: PHP 500 paid at Branch 12⏎May Reyes", where ⏎ is a line break.
- Input: "Ref A3: PHP 700 paid at Branch 12⏎Luz Sy".
- Right: paid, A3, 700. NOTES.md says that given names become blanks, unless a labeled value is found only inside them.
- Got: unmatched at "12", from `… at Branch {date} Reyes`. April does the same, and adding an example with Ana Cruz at branch 14 doesn't mend it.

**13. Two relatives written surname first give a proposal with their names as wording.** Propose from "Ref A1: PHP 500 paid. Sender and receiver:⏎CRUZ, ANA⏎CRUZ, BEN" and "Ref A2: PHP 600 paid. Sender and receiver:⏎SY, LUZ⏎SY, JO".
- Input: "Ref A3: PHP 700 paid. Sender and receiver:⏎TAN, BEN⏎REYES, MAY".
- Right: paid, A3, 700, from `{person} {person}`, which an example with two different surnames gives. NOTES.md does prefer a name that's written as passed, but here "ANA⏎CRUZ" is halves of two names.
- Got: unmatched at "TAN", from `… (CRUZ|SY), {name}, (BEN|JO)`.

### For the owner to decide

README.md or NOTES.md allows each of these. I tried them all, and each could hurt.
- **Should a name that's cut off pass for someone else's initial?** With `paid to {person} {cut} Thanks`, a notice for Ana Castro that's cut to "Ref A1 paid to Ana C" is read as paid with the name Ana Cruz. It stopped before the mark, but looks just like a whole name with a last initial.
- **Should a fee be zero when nothing in the notice says so?** The free examples "Ref A1: PHP 500 claimed. No fee." and "Libre! Ref A2: PHP 600 claimed." make both phrases optional. "Ref A3: PHP 700 claimed." then has a fee of 0, though a missing fee is meant to be absent.
- **Should a free sentence take any numbers?** Free examples with "Fee PHP 15. Less promo PHP 15." and "Fee PHP 20. Less promo PHP 20." give a proposal that reads "Fee PHP 25. Less promo PHP 5." as a fee of 0.
- **How should a service check the recipient when a notice also names a branch?** README.md says to read it again with just the recipient. With `paid to {person} at {name}.`, that leaves a true notice unmatched at the branch.
- **Should examples be given only their own names?** With all of a partner's 10,000 names on each, 100 examples with a masked name take 10 s, and 300 run out of memory. README.md's times for proposing don't mention names.
