# Notes

## Open questions about the spec
None.

## Rules that must always hold
1. Simplifying never changes the answer for any possible combination.
2. No alternative in a simplified condition can be removed without changing its meaning.
3. When two conditions differ, the comparison supplies a possible case that satisfies only one. When
   it supplies none, they agree on every possible case.
4. And, or, not and the removal of an attribute give the answer that their names promise, for every
   possible combination.
5. What I read is what the condition does: its text, read back, gives the same condition.
6. No refusal's message has a character that's unsafe to print, whatever names it was given.
7. A text that one version of this package accepts is accepted by the next, with the same meaning.
8. A move never decides a doubtful case. Where a case's origins all agree, narrow and wide both give
   their answer. Where they disagree or there are none, only wide matches.
9. A moved condition is in simplest form for the new schema, and keeps every rule that other
   conditions do.
10. What a move gives depends only on a condition's meaning, and never on its wording or on how a
    schema's rules were declared.
11. A range selects just what listing its numbers would.

## Other rules that a user would notice
- A condition isn't canonical. Two that mean the same may have different alternatives, in any order,
  so only `compare` says whether they're the same.
- Alternatives are only reworded if that makes them shorter: fewer alternatives, then fewer
  restrictions, then fewer values to list. That's the values that a restriction allows or those that
  it doesn't, whichever are fewer, and each number counts even if it's written in a range.
- A value that widening added is taken out again if it adds no possible case, unless the restriction
  would then have more values to list, counted in that way.
- A restriction is written with `not` when that takes fewer items, a range counting as one, or as
  many items and fewer values.
- A run of numbers that's written out one by one, because a value has its range's name, counts as
  that many items.
- A range's numbers may have any number of digits. One that runs backwards is refused for that, even
  if it also has a number that's missing.
- A schema is refused if it repeats an attribute, repeats one attribute's value, has an attribute
  with no values, or rules out every case. It may have no attributes.
- Two schemas are the same if they have the same attributes and values in the same order, and the
  same possible cases, however those were declared.
- `matches` needs a value for every attribute, even one that the condition doesn't mention or that
  `without` removed. It ignores other keys.
- Names and keywords are compared exactly, with no folding of case or accents.
- A keyword is always written in quotes when it's a name, but is read without them where that keyword
  couldn't come next, as in `in is never`. So an attribute called `always`, `never` or `not` needs
  them, and so does the value `not` straight after `is`.
- A combining mark isn't a letter, so a name that has one needs quotes, as most do in Hindi.
- Only ASCII whitespace separates words.
- A move that lists the very same rename twice is refused, like any two that share a name. Renaming
  an attribute to its own name changes nothing, and nor does loosening one that's retired.
- If a move's description has several faults, the refusal names one of them.
