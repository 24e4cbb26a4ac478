# Reviews

## 2027-01-09, at fbd03ff

I read the code and its claims, and called a release build from Go. I tried `{cut}` in proposals and in handwritten templates, with notices cut off around the mark. I made 8 million proposals from jumbled words, and none panicked. I made 800,000 from realistic notices, and read later notices with them, which led to bugs 2, 3 and 7. Megabyte messages, 10,000 names, 1,000 examples, 32 goroutines on one `Reader`, odd Unicode, the largest sum and a notice that's repeated or forwarded showed nothing wrong.

Sums are in pesos, and the passed names are Ana Cruz, Ben Tan and Luz Sy. Proposals are shown on one line.

### Bugs, worst first

**1. A reversal that's cut off before the mark is read as paid.** Propose from "Ref A1: PHP 500 sent to Ana Cruz. Thank you!" (paid) and "Ref A2: PHP 600 sent to Ben Tan. This transfer was reversed. Thank you!" (reversed). Add the mark after the words that show the status, as README.md says:

    Ref {reference}: PHP {amount} sent to {name}. ({status=paid} | {status=reversed} This transfer was reversed.) {cut} Thank you!

- Input: a reversal, cut to "Ref A3: PHP 700 sent to Luz Sy. Th" or "Ref A3: PHP 700 sent to Luz Sy."
- Right: unmatched or ambiguous. A notice that stops before the mark is unmatched (rule 12 in NOTES.md), and the template itself shows that this may be one. The same text could be left of a paid notice, which the ticket asks to read, but nothing in it says which.
- Got: paid, A3, 700. The first input is also paid if the two wordings are separate templates in one `Reader`.

**2. Examples with a fee of "0.00" before a date give a proposal that reads other fees as zero.** Propose from "Ref A1: PHP 500 claimed. Fee: 0.00. 01/09/2027" and "Ref A2: PHP 600 claimed. Fee: 0.00. 01/12/2027", both paid with a fee of 0.
- Input: "Ref A3: PHP 700 claimed. Fee: 25.00. 01/31/2027".
- Right: a fee of 25, by rule 3. NOTES.md also says that in a proposal "a zero is never part of a date".
- Got: a fee of 0, from `{status=paid}{fee=0} Ref {reference}: PHP {amount} claimed. Fee: {date}/{number}/2027`. Dates such as "9 Jan 2027" give the same wrong fee.

**3. A proposal reads the day of the month as the fee.** Propose from "Ref A1: PHP 500 claimed. Fee: 10.00. 01/10/2027", paid with a fee of 10.
- Input: "Ref A3: PHP 700 claimed. Fee: 25.00. 01/31/2027".
- Right: a fee of 25, by rule 3. NOTES.md allows a sum to be taken for a day, but "10.00" can't be one, and the example has a whole date after it.
- Got: a fee of 31, from `… Fee: {date}/{fee}/2027`. Adding a clear example, "Ref A2: PHP 600 claimed. Fee: 15.00. 01/24/2027", gets both refused as contradicting each other, in either order, though their labels are true.

**4. A notice that's cut off before its fee gets a fee of zero.** Propose from "Ref A1: PHP 500 claimed. Thank you!" (fee 0) and "Ref A2: PHP 600 claimed. Transfer fee: PHP 15. Thank you!" (fee 15). Add the mark after the choice, since it's refused before it:

    Ref {reference}: PHP {amount} claimed. ({status=paid}{fee=0} | {status=paid} Transfer fee: PHP {fee}.) {cut} Thank you!

- Input: a notice with a fee, cut to "Ref A3: PHP 700 claimed." or "Ref A3: PHP 700 claimed. T".
- Right: no fee, or no reading. The ticket says that a sum that it didn't get to is absent, and NOTES.md that a missing one is never zero.
- Got: paid, A3, 700, with a fee of 0.

**5. Half a date can cut the reference short.** The template is `{status=paid} Paid. Ref ({reference:4 2}|{reference}) {cut} {date}. Thanks`, which reads "Paid. Ref 1234 12 Jan 9, 2027. Thanks" as 123412.
- Input: that notice, cut to "Paid. Ref 1234 12 Jan".
- Right: 123412, or no reading. It needn't be read, but by rule 3 a reference is never cut short. NOTES.md and README.md warn only of a bare sum.
- Got: paid, 1234.

**6. A whole notice is unmatched because of the mark.** The template is `{status=paid} PAID {reference} {cut} {amount}`.
- Input: "PAID 12345 1500".
- Right: paid, 12345, with or without the amount. README.md and NOTES.md say that a notice that follows the template to its end is read. It is without the mark, and so is "PAID A12345 1500" with it.
- Got: unmatched at "1500".

**7. A balance before a date gives a proposal that misses later notices.** Propose from "Ref A1: PHP 500 claimed. Bal PHP 1500.00. 01/09/2027" and "Ref A2: PHP 600 claimed. Bal PHP 2100.00. 01/10/2027".
- Input: "Ref A3: PHP 700 claimed. Bal PHP 900.00. 01/11/2027".
- Right: paid, A3, 700. NOTES.md says that dates become blanks, and so do other numbers that differ.
- Got: unmatched at "900.00", from `… Bal PHP {date}/{number}/2027`.

### For the owner to decide

README.md or NOTES.md allows each of these. I tried them all, and each could hurt.
- **Should a whole notice lose its last sum?** With `{cut} Fee: PHP {fee}.`, "Fee: PHP 15." is read with no fee, and nothing tells the caller that one was dropped. If the `Reader` still has the template without the mark, that notice is ambiguous.
- **Should a cut go unnoticed when all after the mark is optional?** With `PHP {amount} {cut} [Thanks]`, "PHP 50" gives 50, though it may be left of 500.
- **Should a date or a time that's cut off give a sum?** With `{cut} [{time}] {fee} pesos`, "3 P" gives a fee of 3. With `on {date} {amount} {cut} pesos`, "on Jan 9 2027 " gives an amount of 2,027. With `{cut} [{fee=0} No fee.] {date}`, the "No" of "Nov 9" gives a fee of 0, which README.md doesn't warn of.
- **Should a proposal's `{fee=0}` count before its words?** It stands at the start, so with the mark before "Fee: waived.", a notice that stops at "Fee:" has a fee of 0, whatever came next.
- **Should any zero be taken for a fee that's labeled zero?** "walang bayad. Balance PHP 0.00." gives `Balance PHP {fee}`, which reads a later balance of 900 as the fee.
- **Should a bare sum be taken for a day?** "Fee: 15 Jan 9. Till 15" gives a proposal that reads "Fee: 20 Jan 9. Till 7" as a fee of 7.
- **Should codes that vary take any value?** Paid examples with "Code 00" and "Code 01" make "Code 51" paid. "TXN01OK" and "TXN02OK" make "TXN03NG" paid.
- **Should clauses be chosen separately?** README.md's "we held PHP 700." is paid. "Chg. PHP 15 only." with "Bal. PHP 900 left." gives a proposal that reads "Bal. PHP 700 only." as a fee of 700.
- **Should a plain reference be proposed just after a date?** With `Paid {date} {reference}`, "Paid Jan 9 5012 346" gives the reference 346.
