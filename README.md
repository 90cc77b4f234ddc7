# conditions

This Stet package keeps filters short enough to read. A saved filter, such as "large orders that go
north", becomes a tangle after a few edits. Here it's simplified each time that it's combined,
negated or has an attribute removed. You can also compare two filters, and carry one over when the
things that it describes change.

## Terms
- An **attribute** has a name and a finite list of **values**. Size might be small, medium or large.
- A **case** has one value for each attribute, as a single order does.
- A **condition** is a filter, which matches some cases and not others.
- A **restriction** allows only some of one attribute's values, as `size is not small` does.
- An **alternative** is some restrictions joined by `and`. A condition is kept as a list of
  alternatives, and matches a case if any of them does.
- A **rule** says that some cases never happen, such as large orders that go south. Those cases are
  **impossible**, and all the others are **possible**. Conditions only answer for possible cases,
  which often lets them be shorter.
- A **schema** holds the attributes and the rules. Every condition belongs to one.

A condition is in its **simplest form** when no alternative can be removed. A shorter one that means
the same may exist, and finding the very shortest isn't promised.

## Simplifying and comparing
Add the package to a program with `stet add PATH/TO/THIS/FOLDER local/conditions`. This program then
declares a schema with one rule, reads a filter, edits it, and finds a case that the edit lost. The
comments show what it prints.

```stet
import local/conditions { Attribute, Schema }

fn main() {
  orders = Schema.new([
    Attribute { name: "size", values: ["small", "medium", "large"] },
    Attribute { name: "region", values: ["north", "south", "west"] },
  ])

  // Large orders only go north.
  shop = orders.ruling_out(orders.parse("size is large and region is not north"))

  filter = shop.parse("(size is large and region is north) or size is medium")
  Console.print("{filter}")  // size is not small

  edited = filter.and(shop.one_of("region", ["north", "south"]))
  Console.print("{edited.not()}")  // size is small or region is west

  if filter.compare(edited).only_first is some(case) {
    Console.print("lost: {case["size"]}, {case["region"]}")  // lost: medium, west
    Console.print("{filter.matches(case)} {edited.matches(case)}")  // true false
  }
}
```

demo/main.stet is a longer example.

## The calls
A case is a `Map<Text, Text>` from each attribute's name to its value.

| Call | What it returns |
|-|-|
| `Schema.new(attributes)` | A schema with no rules, in which every case is possible |
| `schema.ruling_out(condition)` | A new schema, with rules that make the condition's cases impossible too |
| `schema.parse(text)` | The condition that a text describes |
| `schema.one_of(attribute, values)`, `always()`, `never()` | A condition with one restriction, or one that matches every case or none |
| `schema.of_alternatives(lists)` | The condition for lists of `Restriction { attribute, values }` |
| `schema.adopt(condition)` | A condition from a schema that rules out less, simplified for this one |
| `a.and(b)`, `a.or(b)`, `a.not()` | The combined condition |
| `a.without(attribute)` | A condition that matches where `a` would with some possible value of that attribute |
| `a.compare(b)` | `only_first` and `only_second`, each a case that only that side matches, or none. `is_same()` says that both are none |
| `a.matches(case)` | The answer for one case. It fails for an impossible case |
| `a.example()` | A possible case that matches, if there is one |
| `a.alternatives()`, `"{a}"` | The simplified alternatives, as data or as text |
| `Move.new(from, to, changes)` | A move from an old schema to a new one. `changes` may be left out |
| `move.apply(a)` | `narrow` and `wide`, two conditions of the new schema |

Removing an attribute asks whether some possible value of it would have matched, and not whether
every value would.

`Schema.new` fails if it's given an attribute twice, one attribute's value twice, or an attribute
with no values. A schema may have no attributes. `ruling_out` fails if it would leave no possible
case.

`parse` fails with a `ParseError`, which has a line and a column. The other calls fail with a
`Problem`, such as an unknown name or two conditions whose schemas differ. Their messages are safe to
print: each name is in quotes, with the same escapes as in a condition's text. The names that a
`Problem` holds as data are exactly as they were given.

## The text
A condition's text is made of tests like these:

    size is small            size in (small, medium)        always
    size is not small        size not in (small, medium)    never
    hour in (9-17)           floor not in (1-3, 7, roof)

Join these with `not`, `and` and `or`, which bind in that order, and with parentheses. Put a name in
double quotes if it's one of these words, or has anything but letters, digits, `_`, `-` and `.`.
Inside quotes, write `\"`, `\\` or a code such as `\u{a}`.

In a list, an item may be a range: two whole numbers joined by `-`, with no spaces or quotes. A
whole number is ASCII digits, with no leading zero unless it's just `0`. A range stands for each
number from the first to the last, whatever order the schema has them in, and items may overlap.
It's refused if it runs backwards, or if one of its numbers isn't a value of the attribute. There
are no ranges after `is`, or in the calls that take or give values as data.

Values are written in the schema's order, and three or more neighbors in the list that count up by
one are written as a range, which counts as one item. `not` is used if that takes fewer items, or as
many items and fewer values. With the hours 0 to 23:

| You type | It's written |
|-|-|
| `hour in (9, 10, 11, 12, 13, 14, 15, 16, 17)` | `hour in (9-17)` |
| `hour in (9-17) and hour not in (12-13)` | `hour in (9-11, 14-17)` |
| `hour in (9-10)` | `hour in (9, 10)` |
| `hour in (22, 23, 0-5, 3-6)` | `hour not in (7-21)` |

**A value's name comes before a range.** If an attribute has a value called `18-25`, then `18-25`
means that value, and a run of the numbers 18 to 25 is written out one by one. So **adding a value
called `18-25` changes what a saved `age in (18-25)` selects,** unless you move the text. It still
loads, but it then matches the new value and none of those ages.

To save a condition, save its text. It only keeps its meaning for the cases that were possible when
it was written: `size is not small` will take in a size that you add later, and a restriction that
was dropped because of a rule doesn't come back if you lift that rule. So when a schema changes,
move its saved texts.

## Moving to a changed schema
A **move** carries conditions from an old schema to a new one. Some new cases may be doubtful, such
as those with a value that you've just added. So a move gives two conditions: the **narrow** one
leaves the doubtful cases out, and the **wide** one takes them in.

Describe the move once. Then read each saved text **with the old schema**, apply the move, and save
the text of the result. So keep the old schema until every text has been moved.

```stet
import local/conditions { Attribute, Changes, Move, Rename, Schema, Sources }

fn main() {
  before = Schema.new([
    Attribute { name: "plan", values: ["free", "pro", "team"] },
    Attribute { name: "region", values: ["north", "south"] },
  ])

  after = Schema.new([
    Attribute { name: "plan", values: ["free", "pro", "team", "trial"] },
    Attribute { name: "zone", values: ["north", "southeast", "southwest"] },
  ])

  move = Move.new(before, after, Changes {
    renamed: [Rename { from: "region", to: "zone" }],
    sources: [
      Sources { attribute: "zone", value: "southeast", from: ["south"] },
      Sources { attribute: "zone", value: "southwest", from: ["south"] },
    ],
  })

  for saved in ["region is south", "plan is not free"] {
    moved = move.apply(before.parse(saved))
    if moved.wide.compare(moved.narrow).only_first is some(case) {
      // ask about trial: plan in (pro, team), or plan is not free
      Console.print("ask about {case["plan"]}: {moved.narrow}, or {moved.wide}")
    } else {
      Console.print("save: {moved.narrow}")  // save: zone is not north
    }
  }
}
```

Attributes and values are matched by name, in any order. An old attribute with no match is retired,
and a new one with none is added. `Changes` has three lists, each of which may be left out:
- `renamed` has attributes' old and new names. Neither end is then matched by its name, so two can
  swap.
- `sources` has the old values that a new value comes from, which covers renaming, splitting and
  merging. It goes by the new names for the attribute and the value, and `from` may be empty. A
  value that isn't listed comes from the old one with its name, or if there's none, from them all.
- `loosened` has the old names of the attributes whose rules you lifted.

A possible new case's **origins** are the possible old cases that it could have been. In an origin,
each matched attribute has a source of the new case's value, and a retired one has any value. Added
attributes don't count. Only for a case that this leaves with no origin, all the loosened attributes
may have any value too. It may still have none.

| The old condition matched | `narrow` | `wide` |
|-|-|-|
| All of the case's origins | matches | matches |
| None of them | doesn't | doesn't |
| Only some, or the case has no origin | doesn't | matches |

If the two are the same, the filter needs no attention. Otherwise `compare` supplies a case to ask
its author about, and you keep either one.

**Only a condition's meaning counts,** never its wording, or how a schema's rules were declared. If
the rules tie countries to continents, a filter that listed every European country means the same as
`continent is europe`. So it takes in a new European country, in both forms, and nobody is asked. If
you want to be asked, give the new country an empty list of sources, which makes it doubtful for
every filter unless its attribute is loosened.

`Move.new` fails if the changes name an attribute or a value that the schema in question lacks, if
two renames share an old or a new name (even by being the very same), or if they list one value's
sources twice or list any for a value of an added attribute. Repeating a source or a loosened
attribute is harmless. `apply` only fails if the condition's schema isn't the same as the old one.

## Size and speed
### What's quick
Everyday filters usually take milliseconds. Nothing is limited, and nothing visits every case, so a
thousand attributes or ten thousand values are fine. Below, `CHECKS` stands for a list of checks,
such as `(a or b) and (c or d) and …`.

| Job | Time |
|-|-|
| Simplifying 100 alternatives | About 20 ms |
| Reading the range `100-8999`. Reading stops at the first number that's missing, however large the last is | Under 1 ms |
| Reading `not (CHECKS)` with 50 checks | About 10 ms |
| Moving a filter of 50 alternatives over 200 attributes | A few milliseconds |

Rules that differ in just one attribute are merged once there are more than 64, so a rule for each
city costs about as much as one for each country.

The rest of this section lists what's slow. At worst, comparing, simplifying, removing and moving
are as hard as SAT. So **if strangers write the conditions, give the calls a CPU limit** with
`tasks.isolated`.

### Slow: long conditions
| Input | Time |
|-|-|
| 1,000 alternatives | A second or more to simplify |
| Alternatives that each allow hundreds of values, as in "these two attributes differ" | A second with 250 values each, and a minute with 1,000 |
| `and` on two long conditions, even if the answer is short | `x.and(x)` takes 2 s with 100 alternatives, 30 s with 200 and three minutes with 300 |
| The opposite of n alternatives that each restrict two attributes of their own, or a list of n checks. Each has 2^n alternatives | Seconds with eleven |

### Slow: texts
These are slow even if their meaning is short, because a part of them is worked out by itself.

| Input | Example |
|-|-|
| Many long ranges that overlap | `100-8999` repeated 10,000 times takes about 3 s |
| Many checks with no `not` before them, that only a later part cuts down | `CHECKS and never` |
| Many checks on one side of an `or`, even under a `not` | `not (x or (CHECKS))` |
| `not` before many alternatives, when what cuts its answer down is outside the `not` | `a and b and not ((a and b) or (c and d) or …)` |
| `not` before a group of `and`s that's slow to negate both part by part and multiplied out | `not (CHECKS and a and b and ((a and b) or (c and d) or …))` |

A negated group is quick if either of those two ways is, and usually takes two to four times as long
as that way alone. To make a slow one quick, give the parts that cut each other down parentheses of
their own.

### Slow: many rules
| Input | Time |
|-|-|
| Rules that keep numbers in order, such as eight of 0 to 99 | About 0.1 s more for a call |
| `not`, `without` or a move whose answer is only short because of a rule or two for each kind or feature | Up to a second with 30 kinds, and several with 60. Other rules may defeat the search for that answer |
| Thousands of rules that can't be merged, such as 4,000 cities in 2,000 countries | Every call is slower. Five alternatives that restrict the country take about 4 s to read |
| Declaring 10,000 cities in 5,000 countries, one rule at a time | Over 20 s |

### Slow: moves
To describe a move is to call `Move.new`.

| Change | Time |
|-|-|
| Adding a city, where rules tie 2,000 cities to 200 countries | 10 ms to 2 s to describe, depending on how the rules were declared. As long again for a short filter that restricts the city, and up to 5 s for 50 alternatives |
| Putting one of 5,000 cities in another country | Half a second to describe, and as long for a short filter |
| Retiring the city from between 10,000 streets and 100 countries | 5 to 15 s |
| Merging thousands of values, such as the numbers 0 to 9,999 in pairs | 3 s for `n in (100-899)`. With 20,000 numbers it's 20 s, and over a minute for two alternatives |
| Lifting n separate rules on two attributes each. Narrow has 2^n alternatives (note 1) | Seconds with eleven |
| Retiring or loosening an attribute, or giving a value several sources, when each old value has several rules or alternatives of its own (note 2) | Minutes with two rules for each of 12 values |
| Making such changes to many attributes that the filter or the rules tie together | It can be slow even where the answer is short |

1. If the rules' attributes are loosened, this only happens to a filter that one of them bears on.
   But for that filter every lifted rule counts.
2. The old values' counts multiply, so ten for each of six values make 10^6 combinations. With two
   rules for each of 12 values, adding a value takes two or three minutes to describe. A filter that
   no rule mentions then takes half a minute, and wide has 4,097 alternatives. Describing is quick
   if one of the values has no rules, or if the new value keeps one's rules.

## What's proved
`stet prove` shows that these hold for every schema and condition, whenever a call ends. None says
how long that takes.
- Simplifying never changes the answer for a possible case, and never adds to the number of
  alternatives.
- No alternative can be removed from any condition without changing its answer for a possible case.
- `and`, `or`, `not`, `without`, `adopt`, `one_of` and `of_alternatives` give the right answer for
  every possible case, and fail only for different schemas or unknown names. `ruling_out` makes just
  the condition's cases impossible.
- The alternatives that `without` leaves don't mention the attribute.
- A case that `compare` supplies is possible, and only the stated side matches it. If it supplies
  none for a side, there is none. The same goes for `example`.
- `matches` answers for every possible case and no other, and `alternatives()` describes the same
  cases.
- `Schema.new` refuses a repeated name, a repeated value or an attribute with no values, and nothing
  else. Every schema has a possible case.
- `parse` accepts just the texts that follow the grammar and use the schema's names, however deeply
  they nest. Its result matches a possible case just when the text is true of that case.
- A range selects just what listing its numbers would, and is refused if it runs backwards or one of
  them is missing. But if a value has the range's name, it means that value.
- A condition's text follows the grammar, and is true of just the possible cases that the condition
  matches, whatever its names are.
- So a saved text always loads in its own schema, and `compare` calls the result the same. It also
  loads in a schema that differs only in what's ruled out, and gives the same answer for each case
  that's possible in both. If attributes or values have changed, use a move.
- `Move.new` refuses just the descriptions that are listed above, and `apply` just a condition whose
  schema differs. For every possible new case, narrow and wide give the answers in the table under
  "Moving to a changed schema". They're conditions of the new schema, so all of this list holds for
  them too.
- So narrow never matches a case that wide doesn't, and a case is outside a filter's narrow form
  just when it's in the wide form of the filter's opposite. A move that only changes the rules, and
  lists no renames or sources, keeps the answer for each case that's possible before and after it.
- A `Problem`'s message has no character that's unsafe to print, such as a control character, a line
  break or a mark that changes the text's direction, whatever names it holds.

What this list says about alternatives is proved of those that `alternatives()` returns. That a
condition's text shows just those alternatives is only tested.

The proofs rest on definitions that are written in code. text/grammar.stet is the grammar, and
text/spelling.stet defines quotes and escapes. origins.stet and the end of moves.stet define a valid
move and a case's origins. That these agree with the words on this page is only tested, and so is
which characters are whitespace or can be in a bare name. One check on the grammar is proved: a
single range, of numbers up to 2^56, agrees with `one_of` on those numbers.

## What's only tested
Most of these are tested on random conditions and texts, beside a model that tries every case.
- That a condition's text reads back as the very same alternatives, and not just the same meaning.
- How short a result is, beyond having no alternative to spare: that no whole restriction can be
  dropped either, and NOTES.md's rule on rewording and spare values.
- Which runs of numbers are written as ranges, and when `not` is written.
- Which `Problem` a refused call gives, how its message spells a name, and a `ParseError`'s message
  and position.
- That a condition's text, or a `ParseError`'s message, has no character that's unsafe to print.
- That reading keeps a run of `and`s small as it goes, that `without` isn't slowed by rules that
  don't bear on it, and that checking a condition's schema is quick, as are long ranges.
  test/large.stet runs these under a CPU limit. It checks the answers for other large conditions
  too, but only prints their times.
- That `not` before a group of `and`s is quick, which test/negated_groups.stet runs under a CPU limit.
- That moves between large schemas are quick, which test/large_moves.stet runs under a CPU limit.
- That rules don't make a short answer slow or long, for the kinds of rule under "Size and speed".
  test/declared_rules.stet runs examples under a CPU limit, and test/drawn_rules.stet draws their
  orders and wordings.
- That every call ends, and doesn't panic. Indexes are checked as the code runs.
