# Reviews

## 2027-01-07, at 42aee75
I found no wrong answer and no panic. I found three inputs that take minutes for a short answer.

I called the built package from a program of my own, and tried:
- Ranges at their edges: backwards, half written, negative, past 2^64, named like a value, and after
  line breaks. About 20,000 random lists were written just as a model made from the ticket says.
- Every Unicode character in a name. Each read back, and no text or message was unsafe to print.
- 200,000 nested parentheses, 20,000 nested `not`s, 1,000 attributes and 10,000 values.
- Random schemas of 8 to 40 attributes and up to 30 rules, with a move, a removal and two negations
  each, looking for panics, slow calls and texts that don't read back.
- Changing one thing and comparing times: the order of values, how rules are declared, which
  attribute is loosened, and a condition's size.

### Bugs, worst first
**1. With one rule for each kind of product, `not` takes minutes on a filter of 15 alternatives.**
- Input: `kind` has k0 to k14. After it come a0, b0, a1, b1, … a14, b14, each with the values `no`
  and `yes`, in that order. For each N, rule out `aN is yes and kind is not kN`. Read this filter,
  and call `not()` on it:

      (kind is k0 and a0 is yes and b0 is yes) or … or (kind is k14 and a14 is yes and b14 is yes)

- Right answer: at once, since it's short. It means `kind is kN and (aN is no or bN is no)` for some
  N. With no rules that takes under 10 ms, and so it does with the same rules if the values are
  listed as `yes`, `no`. Both take 30 ms or less with 30 kinds. README.md's warning about 2^n is for
  answers that "can't be short", and SPEC.md has impossible combinations making things simpler.
- What it did: it gave the right 16 alternatives after 213 s. It takes 3 s with 12 kinds, and 52 s
  with 14. Reading `not (FILTER)` is as slow (3 s with 12, and stopped at 45 s with 14).
- If the rules are `aN is yes and bN is yes and kind is not kN`, it's slow in either order of values,
  and the answer is unreadable too. With 12 kinds, `not (FILTER)` took 30 s and gave 4,096
  alternatives, where 24 will do, as it finds with no rules.

**2. A move that puts one city in another country takes minutes, if each city has its own rule.**
- Input: `city` has c0 to c4999 and `country` has k0 to k199, with c0 to c24 in k0, c25 to c49 in
  k1, and so on. Each city has a rule such as `city is c0 and country is not k0`. The new schema is
  the same, except that c24 is in k1. Loosen `country`, and move `country is k7`.
- Right answer: `country is k7` for both, in seconds at most. The change has no bearing on the
  filter. If the same rules are declared with one for each country, describing and applying each
  take 0.5 s. The ticket on moves asks for "thousands of values tied by rules". The nearest of
  README.md's slow moves is a loosened attribute whose values each have many rules, but that one is
  about combinations that multiply, and here nothing but c24 has changed.
- What it did: it gave the right answer, after 142 s in `Move.new` and 124 s more in `apply`. With
  2,000 cities, README.md's own size, each takes 8 to 11 s.

**3. `and` takes minutes on two long filters that have the same alternatives.**
- Input: a0 to a299 and b0 to b299 have `yes` and `no`. Read
  `(a0 is yes and b0 is yes) or … or (a299 is yes and b299 is yes)` as `x`, and call `x.and(x)`, as
  a program does when a filter is applied twice.
- Right answer: `x`, in about a second. Reading it takes 50 ms, and `x.or(x)` 40 ms. README.md gives
  "a second or more" for simplifying 1,000 alternatives, and doesn't list `and` as slow where its
  answer is short.
- What it did: it gave the right 300 alternatives after 187 s. It takes 2 s with 100, and 40 s with
  200. A random filter of 200 alternatives over 30 attributes takes 26 s.

### For the owner to decide
- **A value that's named like a range changes what a saved range selects, with no warning.** This is
  NOTES.md's open question. With ages 0 to 99, the ages 18 to 25 are saved as `age in (18-25)`. Add
  a value called `18-25`, and that text still loads, but matches none of those ages. A move avoids
  it, though README.md's warning on saved texts doesn't suggest that an old case could lose its
  answer. In the new schema, those ages are written `age not in (0-17, 26-99, 18-25)`, which a person
  would read as leaving them out.
- **Merging many values is slow, and README.md doesn't say so.** Merge the numbers 0 to 9,999 in
  pairs, with no rules, and `n in (100-899)` takes 3 s to move. With 20,000 numbers it takes over
  20 s, and a filter of two alternatives over a minute. That's past README.md's ten thousand values,
  so I haven't counted it as a bug.

## 2027-01-07, at 8b18a13
A second review of the same code, looking where the one above didn't. I found no wrong answer and no
panic. I found three more inputs that take minutes for a short answer, in `parse`, `without` and
`apply`. The three bugs above are still open.

I called the built package from a program of my own, and tried:
- 3,000 random schemas with up to 129 values, so that ranges end on each side of 64 and 128. `parse`,
  `and`, `or`, `not` and `without` agreed with a model that tries every case. Each text showed as
  many alternatives as `alternatives()` gave, and read back as the same text.
- Where a refusal points, after CR LF, accents, a byte order mark, curly quotes and bad escapes.
- Rules that keep numbers in order, a chain of 1,000 implications, and cities in countries in
  continents, each but the chain declared in several ways.
- Thousands of schemas that repeat up to three rules for each of 18 or 24 features, looking for a
  call that's slow though its answer stays short.

Times were taken with up to four runs going at once, on four cores.

### Bugs, worst first
**1. Reading a filter of two tests takes six minutes, if rules keep eight numbers in order.**
- Input: t0 to t7 each have the values 0 to 99, like a person's age at eight steps of a career. None
  is lower than the one before it. So for each pair of neighbors and each number from 1 to 99, rule
  out one combination, such as `t2 is 40 and t3 in (0-39)`. Read `t0 is 18 and t7 is 30`.
- Right answer: `t0 is 18 and t7 is 30`, at once. It takes 4 ms if the rules are worded as
  `t2 in (40-99) and t3 in (0-39)`, and `compare` accepts the two as the same schema. README.md says
  that simplifying is as hard as SAT at worst, but this is one alternative and a plain chain.
- What it did: it gave the right answer after 367 s. With seven numbers it takes 30 s. With twelve
  hours of 0 to 23, like the stops on a route, `t0 is 1 and t11 is 2` takes 47 s. Joining those two
  tests with `and()` is slow too (stopped at 10 s).

**2. `without` takes six minutes on `plan is pro`, with two rules for each of 14 features.**
- Input: `plan` has `free` and `pro`. After it come disk0, backup0, … disk13, backup13, each with
  `yes` and `no`. The free plan has no backups, and on pro every disk has one. So for each N, rule
  out `plan is free and backupN is yes`, and `plan is pro and diskN is yes and backupN is no`. Read
  `plan is pro`, and call `without("plan")`.
- Right answer: at once, since it's short. It's `backup0 is yes or … or backup13 is yes or (disk0 is
  no and … and disk13 is no)`, which takes under a millisecond to read in that schema. README.md's
  warning about 2^n is for answers that "can't be short".
- What it did: it gave those 15 alternatives after 351 s. It takes 14 s with 12 features and 69 s
  with 13. Listing the values as `no`, `yes`, or the backups before the disks, doesn't cure it.
- It also happens where the answer is one alternative. After `plan` come a0, b0, … a13, b13, each
  with `no` and `yes`, in that order. Rule out `aN is yes and bN is no`, and
  `plan is free and aN is yes and bN is yes`. Removing the plan from `plan is free` gives
  `a0 is no and … and a13 is no` after 197 s. With `yes`, `no` it takes under a millisecond.

**3. After a trial plan is added, moving `plan is free` takes four minutes.**
- Input: `plan` has `free` and `pro`, and `kind` has k0 to k14. After them come a0, b0, … a14, b14,
  each with `no` and `yes`, in that order. For each N, rule out
  `aN is yes and bN is no and kind is not kN`. Then for each N, rule out
  `plan is free and aN is yes and bN is yes`. The new schema is the same, except that `plan` gains
  `trial`. List no changes, and move `plan is free`.
- Right answer: at once. Narrow is `plan is free`. Wide also has the trial cases in which no aN and
  bN are both `yes`, which makes 16 alternatives. With the values listed as `yes`, `no`, it takes
  6 ms. README.md says that such a move is "quick if one of the values has none" of its own rules,
  and `pro` has none.
- What it did: it gave the right answer after 260 s in `apply`. It takes 4 s with 12 kinds, and 63 s
  with 14.

### For the owner to decide
- **Two rules for each value are enough to make adding a value take minutes.** README.md names this
  gap, but speaks of "many rules", such as ten each. Give `kind` 12 values, and rule out
  `kind is kN and aN is yes` and `kind is kN and bN is yes`. Add a kind, with nothing listed.
  `Move.new` takes 181 s. Then `gift is yes`, which no rule mentions, takes 40 s to move, and its
  wide form has 4,097 alternatives. That follows from the ticket's definition of origins, so I haven't
  counted it as a bug.
- **A rule for each of thousands of values slows every call, and README.md only says so of moves.**
  With a rule for each of 2,000 cities in 200 countries, reading 20 alternatives that each restrict
  the country takes 3 s. With 4,000 cities in 2,000 countries, five alternatives take 7 to 9 s to
  read. Declaring 10,000 such rules one by one takes over 20 s.
