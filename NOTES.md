# Notes

## Open questions about the spec
- **What does removing an attribute mean?** The spec doesn't say. Here the result matches a case if
  some value of that attribute would have made the condition match, in a combination that's
  possible. It doesn't mean "every value would".
- **How short is "simplest"?** The spec promises that no alternative can be removed, and not that no
  shorter condition exists. Finding the very shortest is far slower, so it isn't attempted.
- **Should a saved filter remember what was impossible?** Its text doesn't. While large orders only go
  north, `size is large and region is north` is saved as `size is large`. If that rule is lifted, the
  text loads without complaint and selects more. To refuse it, the rules would be saved with it.

## Rules that must always hold
1. Simplifying never changes the answer for any possible combination.
2. No alternative in a simplified condition can be removed without changing its meaning.
3. When two conditions differ, the comparison supplies a possible case that satisfies only one. When
   it supplies none, they agree on every possible case.
4. And, or, not and the removal of an attribute give the answer that their names promise, for every
   possible combination.
5. What I read is what the condition does: its text, read back, gives the same condition.
6. No refusal's message has a character that's unsafe to print, whatever names it was given.

## Other rules that a user would notice
- A condition isn't canonical. Two that mean the same may have different alternatives, in any order,
  so only `compare` says whether they're the same.
- Alternatives are only reworded if that makes them shorter: fewer alternatives, then fewer
  restrictions, then fewer values to list.
- A value that widening added is taken out again if it adds no possible case, unless the restriction
  would then be longer to write.
- A restriction is written with `not` when that lists fewer values.
- A schema is refused if it repeats an attribute, repeats one attribute's value, has an attribute
  with no values, or rules out every case. It may have no attributes.
- Two schemas are the same if they have the same attributes and values in the same order, and the
  same possible cases, however those were declared.
- `matches` needs a value for every attribute, even one that the condition doesn't mention or that
  `without` removed. It ignores other keys.
- Names and keywords are compared exactly, with no folding of case or accents.
- A keyword is always written in quotes when it's a name, but is read without them where that keyword
  couldn't come next, as in `in is never`. So an attribute called `always`, `never` or `not` needs
  them, and so does the value `not` straight after `is`.
- A combining mark isn't a letter, so a name that has one needs quotes, as most do in Hindi.
- Only ASCII whitespace separates words.
