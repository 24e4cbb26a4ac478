# Notes

## Open questions about the spec
- **Which statuses are there?** The spec names none. We use paid, pending, failed, cancelled and reversed.
- **How can a notice name a person or a branch, if no word is ever ignored?** A blank that took any words would also take "not". So `{name}` takes only a name that the caller passes with the message.
- **Must every notice give an amount and a fee?** We say no, since a failure often gives neither. A missing value is returned as absent, and never as zero.
- **Is there more than one currency?** We assume pesos. "PHP" is wording like any other, and no currency is returned.

## Rules that must always hold
1. No word of a message is ignored. If a template doesn't account for all of it, the template doesn't match.
2. A message that can be read with two different sets of values is marked ambiguous, and neither is chosen. A message with just one reading gets it.
3. A reference, an amount or a fee is what the partner wrote. It's never rounded or cut short.
4. A proposed template extracts exactly the labeled values from every example that it was made from.
5. A proposed template accepts no wording for a status unless an example with that status had it.
6. No message, template or example brings down the Go service.
