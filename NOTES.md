# Notes

There are no open questions about the spec.

## Rules that must always hold
1. No word of a message is ignored. A template matches only if it accounts for the whole message, and the message may stop early only after a `{cut}`.
2. A message that can be read with two different sets of values is marked ambiguous, and neither is chosen. A message with just one reading gets it, except as rules 4 and 5 say.
3. A reference, an amount or a fee is what the partner wrote. It's never rounded or cut short, and a grouped reference has every digit of its groups, in order, and no others.
4. A notice that stops early is matched only if every notice that the reader's own templates could make of it has the same status, and all of its values.
5. No notice is matched by taking its amount, its fee or its whole reference from four bare digits, 2020 to 2099, that the `{date}` before them could take as its year.
6. A date never takes a number with decimals, in reading or in proposing.
7. `{name}` and `{person}` take only a passed name, in a form that README.md lists. They never take another word, such as "not".
8. A proposed template extracts exactly the labeled values from every example that it was made from.
9. Each clause that a proposed template accepts for a status is worded, from end to end and apart from its blanks, as in one example with that status.
10. A proposal never guesses which of two equal numbers beside a month is the day and which is the sum.
11. If the codes that would become one blank are all the same letters followed only by digits, or all digits followed by the same letters, a proposal accepts no other letters there.
12. No message, template or example brings down the Go service.

## Other rules
These are the ones that neither SPEC.md nor README.md gives.

### Calls and templates
- A call has no size limit, since the company's own staff choose the examples.
- Text that isn't UTF-8 is refused, and not repaired.
- Curly quotes match straight ones, a Greek question mark matches ";", and the two encodings of "ñ" match each other. "n" matches "ñ" only in `{person}`.
- Brackets hold whole words, so `un[paid]` doesn't match "unpaid".
- Parentheses with no `|` in them are refused, since their author probably meant them as wording.
- A way through a template that gives two different statuses or values isn't a match.

### Values and dates
- The amount and the fee are optional. A missing one is absent and never zero, so a missing fee and a fee of zero can make a message ambiguous.
- "PHP" is wording like any other, and no currency is returned.
- These aren't sums of money: "1.500", "1,50", "0500", and any that overflows 64 bits of centavos.
- A reference keeps its case, and a label has to match it exactly.
- A reference, grouped or not, may follow letters with no space, as in "Ref12345", but otherwise starts and ends with a word. A last group can't run on into letters, decimals or a hyphenated part.
- A reference takes all of its later hyphenated parts, so "A1-VOID" is returned whole, and the service finds no such transfer. A template may take an earlier part itself, as `Ref-{reference}` does.
- Dates and times aren't checked against a calendar. A number has decimals if it has just one point, so "01.09. 2027" isn't a date, and "01.09.2027" is.
- Rule 5 refuses a notice only if every way to its reading takes a value from what could be a year. A way that only repeats a value from such digits still counts as taking it from them.

### Names
- The names that the caller passes are trusted. If "Juan Not" is one, `{name}` takes both words.
- In `{person}`, spaces don't matter around a comma or an initial's period. But a masked word can't touch the name's next word, so "M\*\*\*A" isn't "Mark Abad".
- An initial's period may touch a digit. A last initial also stands for later words that aren't letters alone, such as "Jr."
- A passed "Maria S. Reyes" can't be written "MARIA S REYES" or "MARIA S.", since "S." isn't made of letters alone.

### Notices that are cut off
- A notice that follows any template to its end hasn't stopped early, even if it's also the start of a longer one. The exception is one that may end inside a sum after the mark.
- A sum may have been cut short if the notice's last characters could go on into a longer sum. So "15", "15.", "15," and "15.5" may, and "15.50" and "1500," may not.
- A reference may have been cut short if nothing follows it, or just a hyphen. One of digits alone may also be the first of several groups, so it needs something after it that's neither a space nor more digits.
- A space at the very end shows that the last word or sum is whole. A line break doesn't, since it may have been added after the cut.
- A notice may stop partway through a value that it has already given only if what's there agrees.
- What's left of a name, a date, a time or a code is read if it's itself a whole one. Otherwise it may leave a notice in doubt, but never makes one ambiguous.
- A notice has got to a `{fee=0}` if no text and no choice lies between its end and that blank.
- For rule 4, any blank that the notice didn't finish could be filled, even by a name that wasn't passed, since the partner can write any name. A way is left out only if its statuses, its `{fee=0}` or its groups contradict a value that it already has.

### A proposal's sentences and clauses
- One example is enough for a proposal.
- Two examples are *like* each other if they have the same status, and share half of the shorter one's words.
- Examples share a sentence only if they have the same status, have the values that they all give in the same order, and share half of the shortest one's words.
- Two differences in one clause become a single choice, whatever stands between them. Blanks inside that choice still take new values. A clause with a sum and no words, as in "Chg. PHP 10", is chosen with the one before it.
- The mark that ends a clause isn't part of its wording. So a clause that an example ended with "," or "?" may be accepted with another example's ".".
- With no year after it, the period in "9 Jan." isn't part of the date, and so ends a clause.

### A proposal's blanks
- Dates, times and given names become blanks, unless a labeled value is found only inside them, or like examples show that a sum is there. Other numbers and codes do only where examples differ, and only if no example is then misread.
- Codes become one blank only if they have the same size. The letters that rule 11 keeps may differ in case, and one is enough. The `{number}` for their digits takes any number.
- "MAY01" is a date and not a code, and "01PM" is a time. So "DEC01" with "DEC02" gives `{date}`, which takes any month.
- A name's longest form is taken, unless it would take just part of a name that's written as passed, or only add a period to one.
- If an example has its reference both whole and in groups, the groups are ordinary numbers, which a later notice's reference needn't agree with.
- If an example has its reference only in groups, each run of groups that gives the label becomes a grouped reference, and no group is taken for a sum, a date or a time. It's refused as unclear, whatever the other examples show, if two such runs overlap, as in "500 500 500" for 500500.
- Each place accepts only the groupings that its sentence's examples have there, and an ungrouped reference only if one of them has that.

### Which number is which in an example
- A number that equals the labeled amount or fee is taken to be that value, unless another example shows that it isn't. That example has to share its sentence, and word the number's clause alike.
- If an example's amount equals its fee, even at zero, or either is written just like its reference, it's refused unless another example tells them apart in that way. If both are labeled zero and it has just one zero, that's the amount.
- A zero is never part of a date. A labeled sum that has its currency, as in "May 15 pesos", is never part of a date or a time. One with no currency may be taken for a day only if its number comes again.
- "PHP" after a sum is its currency, unless a number follows that "PHP", directly or after a colon. If another mark stands between them, as in "15 Jan 15 Php. 500", that still doesn't show which number is the day.
- An example is refused as unclear if a month stands between two numbers that each equal a labeled sum or the reference, and either could be its day. A number can't be the day if it has its currency, is zero, is part of a time or a code, or is its value's only mention. Like examples settle it, in whatever order they're given, if they word that clause alike and agree with each other. A sum that merely equals a date's number elsewhere is no reason to refuse.
- A number inside a code or a date is taken for a labeled sum if a like example has a different sum of its own in the same place, and no like example has some other number there, after the same word. Two numbers are in the same place if they line up, and have the same word before them or just after them.
- But a number of one or two digits stays in its date or time, even if every example has its fee there, since a proposal with `Jan {fee}` would read almost no later notice. That doesn't hold for one that comes before just a month or a half of the day, as in "15 Jan", or after just "May".
- A fee that's labeled zero needn't appear in the example. Its sentence then gets `{fee=0}`.
- A zero isn't taken for the fee if any other example with that status words its clause alike, and has a number there that isn't its own fee. That example needn't share its sentence. A clause that starts with its number, as "PHP 0 only" does, is compared along with the clause before it, and also by itself unless the other example has its fee in one like it.
- If taking its zeros for the fee would get an example refused, it's tried again with none of them as the fee, unless one of its numbers could be either of two labeled values.
