# Reviews

## 2027-01-07, at 42aee75
I found no wrong answer and no panic. I found three inputs that take minutes for a short answer.

I called the built package from a program of my own, and tried:
- Ranges at their edges: backwards, half written, negative, past 2^64, named like a value, and after
  line breaks. About 20,000 random lists were written just as a model made from the ticket says.
- Every Unicode character in a name. Each read back, and no text or message was unsafe to print.
- 200,000 nested parentheses, 20,000 nested `not`s, 1,000 attributes and 10,000 values.
- Random schemas of 8 to 40 attributes and up to 30 rules, with a move, a removal and two negations
  each, looking for panics, slow calls and texts that don't read back.
- Changing one thing and comparing times: the order of values, how rules are declared, which
  attribute is loosened, and a condition's size.

### Bugs, worst first
**1. With one rule for each kind of product, `not` takes minutes on a filter of 15 alternatives.**
- Input: `kind` has k0 to k14. After it come a0, b0, a1, b1, … a14, b14, each with the values `no`
  and `yes`, in that order. For each N, rule out `aN is yes and kind is not kN`. Read this filter,
  and call `not()` on it:

      (kind is k0 and a0 is yes and b0 is yes) or … or (kind is k14 and a14 is yes and b14 is yes)

- Right answer: at once, since it's short. It means `kind is kN and (aN is no or bN is no)` for some
  N. With no rules that takes under 10 ms, and so it does with the same rules if the values are
  listed as `yes`, `no`. Both take 30 ms or less with 30 kinds. README.md's warning about 2^n is for
  answers that "can't be short", and SPEC.md has impossible combinations making things simpler.
- What it did: it gave the right 16 alternatives after 213 s. It takes 3 s with 12 kinds, and 52 s
  with 14. Reading `not (FILTER)` is as slow (3 s with 12, and stopped at 45 s with 14).
- If the rules are `aN is yes and bN is yes and kind is not kN`, it's slow in either order of values,
  and the answer is unreadable too. With 12 kinds, `not (FILTER)` took 30 s and gave 4,096
  alternatives, where 24 will do, as it finds with no rules.

**2. A move that puts one city in another country takes minutes, if each city has its own rule.**
- Input: `city` has c0 to c4999 and `country` has k0 to k199, with c0 to c24 in k0, c25 to c49 in
  k1, and so on. Each city has a rule such as `city is c0 and country is not k0`. The new schema is
  the same, except that c24 is in k1. Loosen `country`, and move `country is k7`.
- Right answer: `country is k7` for both, in seconds at most. The change has no bearing on the
  filter. If the same rules are declared with one for each country, describing and applying each
  take 0.5 s. The ticket on moves asks for "thousands of values tied by rules". The nearest of
  README.md's slow moves is a loosened attribute whose values each have many rules, but that one is
  about combinations that multiply, and here nothing but c24 has changed.
- What it did: it gave the right answer, after 142 s in `Move.new` and 124 s more in `apply`. With
  2,000 cities, README.md's own size, each takes 8 to 11 s.

**3. `and` takes minutes on two long filters that have the same alternatives.**
- Input: a0 to a299 and b0 to b299 have `yes` and `no`. Read
  `(a0 is yes and b0 is yes) or … or (a299 is yes and b299 is yes)` as `x`, and call `x.and(x)`, as
  a program does when a filter is applied twice.
- Right answer: `x`, in about a second. Reading it takes 50 ms, and `x.or(x)` 40 ms. README.md gives
  "a second or more" for simplifying 1,000 alternatives, and doesn't list `and` as slow where its
  answer is short.
- What it did: it gave the right 300 alternatives after 187 s. It takes 2 s with 100, and 40 s with
  200. A random filter of 200 alternatives over 30 attributes takes 26 s.

### For the owner to decide
- **A value that's named like a range changes what a saved range selects, with no warning.** This is
  NOTES.md's open question. With ages 0 to 99, the ages 18 to 25 are saved as `age in (18-25)`. Add
  a value called `18-25`, and that text still loads, but matches none of those ages. A move avoids
  it, though README.md's warning on saved texts doesn't suggest that an old case could lose its
  answer. In the new schema, those ages are written `age not in (0-17, 26-99, 18-25)`, which a person
  would read as leaving them out.
- **Merging many values is slow, and README.md doesn't say so.** Merge the numbers 0 to 9,999 in
  pairs, with no rules, and `n in (100-899)` takes 3 s to move. With 20,000 numbers it takes over
  20 s, and a filter of two alternatives over a minute. That's past README.md's ten thousand values,
  so I haven't counted it as a bug.
