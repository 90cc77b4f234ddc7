# Notes

## Open questions about the spec
- **What does removing an attribute mean?** The spec doesn't say. Here the result matches a case if
  some value of that attribute would have made the condition match, in a combination that's
  possible. It doesn't mean "every value would".
- **How short is "simplest"?** The spec promises that no alternative can be removed, and not that no
  shorter condition exists. Finding the very shortest is far slower, so it isn't attempted.

## Rules that must always hold
1. Simplifying never changes the answer for any possible combination.
2. No alternative in a simplified condition can be removed without changing its meaning.
3. When two conditions differ, the comparison supplies a possible case that satisfies only one. When
   it supplies none, they agree on every possible case.
4. And, or, not and the removal of an attribute give the answer that their names promise, for every
   possible combination.
5. What I read is what the condition does: its text, read back, gives the same condition.
