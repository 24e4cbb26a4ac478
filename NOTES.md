# Notes

## Open questions about the spec
- **Does a way leave a cut-off notice in doubt if it goes on to a name that wasn't passed?** We say that it does, since the partner can write any name. So any blank that the notice didn't finish counts as one that could be filled. A way is left out only if its statuses, its `{fee=0}` or its groups contradict a value that it already has.
- **What if only some of the ways that give a notice's one reading take a value from what could be a year?** We read it if any way does without. A way that only repeats a value from such digits still counts as taking it from them.
- **Is a day taken for the fee if every example has its fee there?** "On Jan 15. Fee: 15." and "On Jan 20. Fee: 20." have different sums in the same place. We keep the date, since a proposal with `Jan {fee}` would read almost no later notice. So a number of one or two digits stays in a date or a time, unless it comes before just a month or a half of the day, as in "15 Jan", or after just "May".

## Rules that must always hold
1. No word of a message is ignored. If a template doesn't account for all of it, the template doesn't match.
2. A message that can be read with two different sets of values is marked ambiguous, and neither is chosen. A message with just one reading gets it, except as rules 15 and 16 say.
3. A reference, an amount or a fee is what the partner wrote. It's never rounded or cut short.
4. A proposed template extracts exactly the labeled values from every example that it was made from.
5. Each clause that a proposed template accepts for a status is worded, from end to end and apart from its blanks, as in one example with that status.
6. No message, template or example brings down the Go service.
7. A proposal never guesses which of two equal numbers beside a month is the day and which is the sum.
8. If the codes that would become one blank are all the same letters followed only by digits, or all digits followed by the same letters, a proposal accepts no other letters there.
9. `{person}` takes only a passed name, in one of the forms that README.md lists. It never takes another word, such as "not".
10. A grouped reference has every digit of its groups, in order, and no others.
11. A template that has neither `{person}` nor a grouped reference reads every message as it did before those were added, except as rules 14 and 16 say.
12. A notice that stops before `{cut}`, or goes on in words that the template doesn't have, is unmatched.
13. A template without `{cut}` reads every message as it did before that was added, except as rules 14 and 16 say.
14. A date never takes a number with decimals, in reading or in proposing.
15. A notice that stops early never gets a status, a reference or a sum that the reader's own templates leave in doubt. It's read only if every notice that it could be the start of has all of its values.
16. No reading takes its amount, its fee or its whole reference from four bare digits, 2020 to 2099, that the `{date}` before them could take as its year. Neither this rule nor rule 15 changes a notice that's ambiguous.

## Other rules
- There are five statuses: paid, pending, failed, cancelled and reversed.
- `{name}` takes only a name that the caller passes with the message, since a blank that took any words would also take "not".
- The amount and the fee are optional. A missing one is returned as absent, and never as zero.
- Sums are pesos. "PHP" is wording like any other, and no currency is returned.
- A call has no size limit, and only its memory is limited. The company's own staff choose the examples.
- A reference keeps its case, and a label has to match it exactly. It can't contain a slash, or a space except between groups of digits. A label gives those digits joined.
- A reference takes only its later hyphenated parts, and takes all of those. So "A1-VOID" is returned whole, and the service finds no such transfer. A template may take an earlier part itself, as `Ref-{reference}` does.
- A reference may follow letters with no space, as in "Ref12345", but otherwise starts and ends with a word.
- A grouped reference may start wherever a plain one may. Its last group can't run on into letters, decimals or a hyphenated part.
- These aren't sums of money: "1.500", "1,50", "0500", " -500", " .50", and any that overflows 64 bits of centavos.
- "P.50" and "paid:-50" give fifty pesos, where the template has that mark.
- If a way of matching gives two different statuses, references, amounts or fees, it isn't a match.
- A missing fee and a fee of zero are different values, so they can make a message ambiguous.
- If several templates give the same reading, it names the first.
- Curly quotes match straight ones, a Greek question mark matches ";", and the two encodings of "ñ" match each other. "n" matches "ñ" only in `{person}`.
- Brackets hold whole words, so `un[paid]` doesn't match "unpaid".
- Parentheses with no `|` in them are refused, since their author probably meant them as wording.
- Dates and times are recognized by their shape, and aren't checked against a calendar. A number has decimals if it has just one point, so "01.09. 2027" isn't a date, and "01.09.2027" is.
- The names that the caller passes are trusted. If "Juan Not" is one, `{name}` takes both words.
- In `{person}`, spaces don't matter around a comma or an initial's period. But a masked word can't touch the name's next word, so "M\*\*\*A" isn't "Mark Abad".
- An initial can't touch a digit on either side, though its period can. A last initial also stands for later words that aren't letters alone, such as "Jr."
- A passed "Maria S. Reyes" can't be written "MARIA S REYES" or "MARIA S.", since "S." isn't made of letters alone.
- If a notice may have been cut off inside a sum after `{cut}`, it's read with that sum absent. That's so even if the template ends there, since a whole notice looks just the same.
- If it may have been cut off inside a sum or its reference before the mark, it's unmatched. But if it follows the template to its end, as with `{cut} [Thanks]`, it's read as it would be without the mark.
- A notice that follows any template to its end hasn't stopped early, even if it's also the start of a longer one. The exception is one that may end inside a sum after the mark.
- A sum may have been cut short if the notice's last characters could go on into a longer sum. So "15", "15.", "15," and "15.5" may, and "15.50" and "1500," may not.
- A reference may have been cut short if nothing follows it, or just a hyphen. One of digits alone may also be the first of several groups, so it needs something after it that's neither a space nor more digits.
- A space at the very end shows that the last word or sum is whole. A line break doesn't, since it may have been added after the cut.
- After `{cut}`, a notice may stop partway through a `{number}`, or through a value that it has already given, if what's there agrees. It isn't read if it stops partway through a name, a date, a time or a code, unless what's there is a whole one. Such a half never makes a notice ambiguous, but may leave it in doubt.
- A notice that's cut off has got to a `{fee=0}` if no text and no choice lies between its end and that blank.
- One example is enough for a proposal.
- In a proposal, dates, times and given names become blanks, unless a labeled value is found only inside them, or like examples show that a sum is there. Other numbers and codes do only where examples differ, and only if no example is then misread.
- A proposal has `{name}` in a place where all the examples of that sentence write the name as passed, and `{person}` if any needs a change there. The longest form is taken, unless it would take just part of a name that's written as passed, or only add a period to one.
- In an example, the period in "to JU\*\* D. Ref 12" is the initial's, so the proposal has `{person} Ref`. That doesn't take "to Jose Peña. Ref 12" until an example shows a period after a whole or masked word.
- If an example has its reference both whole and in groups, the groups are ordinary numbers, which a later notice's reference needn't agree with.
- If an example has its reference only in groups, each run of groups that gives the label becomes a grouped reference, and no group is taken for a sum, a date or a time. It's refused as unclear, whatever the other examples show, if two such runs overlap, as in "500 500 500" for 500500.
- Each place in a proposal accepts the groupings that its sentence's examples have there, and no others. It accepts an ungrouped reference only if one of them has that.
- Codes become one blank only if they have the same size. Letters that rule 8 keeps may differ in case, and one is enough. The digits become `{number}`, which takes any number.
- In a proposal, a sum with no currency may be taken for a day if its number comes again. So "Fee: 15 Jan 9. Till 15" alone gives `Fee: {date} 9. Till {fee}`.
- A number inside a code or a date is taken for a labeled sum if a like example has a different sum of its own in the same place, and no like example has some other number there, after the same word. Like examples have the same status, and share half of the shorter one's words. Two numbers are in the same place if they line up, and have the same word before them or just after them.
- "MAY01" is a date and not a code, and "01PM" is a time. So "DEC01" with "DEC02" gives `{date}`, which takes any month.
- In a proposal, a zero is never part of a date. A labeled sum that has its currency, as in "May 15 pesos", is never part of a date or a time.
- "PHP" after a sum is its currency, unless a number follows that "PHP", directly or after a colon. If another mark stands between them, as in "15 Jan 15 Php. 500", that still doesn't show which number is the day.
- An example is refused as unclear if a month stands between two numbers that each equal a labeled sum or the reference, and either could be its day. A number can't be the day if it has its currency, is zero, is part of a time or a code, or is its value's only mention. A sum that merely equals a date's number elsewhere is no reason to refuse.
- Such an example follows any others that show which is which, in whatever order they're given. They have to have its status, share half of the shorter one's words, word that clause alike, and agree with each other.
- A number that equals the labeled amount or fee is taken to be that value, unless another example shows that it isn't. That example has to share its sentence, and word the number's clause alike.
- Examples share a sentence only if they have the same status, have the values that they all give in the same order, and share half of the shortest one's words.
- The mark that ends a clause isn't part of its wording. So a clause that an example ended with "," or "?" may be accepted with another example's ".".
- Only what `{date}`, `{name}` or `{person}` takes whole keeps its marks from ending a clause. With no year after it, the period in "9 Jan." ends one.
- Two differences in one clause become a single choice, whatever stands between them. Blanks inside that choice still take new values. Separate clauses may be chosen separately, also after an abbreviation's period, except that one with a sum and no words, as in "Chg. PHP 10", goes with the one before it.
- A fee that's labeled zero needn't appear in the example. Its sentence then gets `{fee=0}`.
- A zero isn't taken for the fee if any other example with that status words its clause alike, and has a number there that isn't its own fee. That example needn't share its sentence. A clause that starts with its number, as "PHP 0 only" does, is compared along with the clause before it, and also by itself unless the other example has its fee in one like it.
- If an example's amount equals its fee, even at zero, or either is written just like its reference, it's refused unless another example tells them apart in that way. If both are labeled zero and it has just one zero, that's the amount.
- Text that isn't UTF-8 is refused, and not repaired.
