# Notes

## Rules that must always hold
1. Simplifying never changes the answer for any possible case.
2. No alternative in a condition can be removed without changing its meaning. This and the other
   rules here hold of a moved condition too, in its new schema.
3. When two conditions differ, the comparison supplies a possible case that satisfies only one. When
   it supplies none, they agree on every possible case.
4. And, or, not and the removal of an attribute give the answer that their names promise, for every
   possible case.
5. What I read is what the condition does: its text, read back, gives the same condition, and a
   range selects just what listing its numbers would.
6. No refusal's message has a character that's unsafe to print, whatever names it was given.
7. A text that one version of this package accepts is accepted by the next, with the same meaning.
8. A move never decides a doubtful case. Where a case's origins all agree, narrow and wide both give
   their answer. Where they disagree or there are none, only wide matches. So what they match
   depends only on the condition's meaning, and never on its wording or on how a schema's rules were
   declared.

## Other rules that a user would notice
- A condition isn't canonical. Two that mean the same may have different alternatives, in any order,
  so only `compare` says whether they're the same.
- Alternatives are only reworded if that makes them shorter: fewer alternatives, then fewer
  restrictions, then fewer values. A restriction counts for the values that it allows or those that
  it doesn't, whichever are fewer, however it's written. A value that adds no possible case is left
  out of a reworded alternative, unless that would raise the count.
- A run of numbers that's written out one by one, because a value has its range's name, counts as
  that many items.
- A range's numbers may have any number of digits. One that runs backwards is refused for that, even
  if it also has a number that's missing.
- Two schemas are the same if they have the same attributes and values in the same order, and the
  same possible cases, however their rules were declared.
- `matches` needs a value for every attribute, even one that the condition doesn't mention or that
  `without` removed. It ignores other keys.
- Names and keywords are compared exactly, with no folding of case or accents.
- A name that's a keyword is read without quotes where that keyword couldn't come next, as in
  `in is never`. So an attribute called `always`, `never` or `not` needs them, and so does the value
  `not` straight after `is`. Such a name is always written with them.
- A combining mark isn't a letter, so a name that has one needs quotes, as most do in Hindi.
- Only ASCII whitespace separates words.
- In a move, renaming an attribute to its own name changes nothing, and nor does loosening one
  that's retired.
- If a move's description has several faults, the refusal names one of them.
