# conditions

Boolean conditions over attributes that have finite sets of values, such as size and region. A
condition is kept as a short list of alternatives, and is simplified each time that it's combined,
negated or has an attribute removed, so a saved filter stays readable however often it's edited.

Add it to a program with `stet add PATH/TO/THIS/FOLDER local/conditions`, and then:

```stet
import local/conditions { Attribute, Schema }

fn main() {
  orders = Schema.new([
    Attribute { name: "size", values: ["small", "medium", "large"] },
    Attribute { name: "region", values: ["north", "south", "west"] },
  ])

  // Large orders only go north.
  shop = orders.ruling_out(orders.parse("size is large and region is not north"))

  filter = shop.parse("(size is large and region is north) or size is medium")
  Console.print("{filter}")  // size is not small

  edited = filter.and(shop.one_of("region", ["north", "south"]))
  Console.print("{edited.not()}")  // size is small or region is west

  if filter.compare(edited).only_first is some(case) {
    Console.print("lost: {case["size"]}, {case["region"]}")  // lost: medium, west
    Console.print("{filter.matches(case)} {edited.matches(case)}")  // true false
  }
}
```

demo/main.stet is a longer example.

A condition is in its simplest form when no alternative can be removed. A shorter one that means
the same may exist, and finding the very shortest isn't promised.

## The calls
A case is a `Map<Text, Text>` from each attribute's name to its value.

| Call | What it returns |
|-|-|
| `Schema.new(attributes)` | A schema in which every combination is possible |
| `schema.ruling_out(condition)` | A new schema, in which the condition's cases are impossible too |
| `schema.parse(text)` | The condition that a text describes |
| `schema.one_of(attribute, values)`, `always()`, `never()` | The simplest conditions |
| `schema.of_alternatives(lists)` | The condition for lists of `Restriction { attribute, values }` |
| `schema.adopt(condition)` | A condition from a schema that rules out less, simplified for this one |
| `a.and(b)`, `a.or(b)`, `a.not()` | The combined condition |
| `a.without(attribute)` | A condition that matches where `a` would with some possible value of that attribute |
| `a.compare(b)` | `only_first` and `only_second`, each a case that only that side matches, or none. `is_same()` says that both are none |
| `a.matches(case)` | The answer for one case. It fails for an impossible case |
| `a.example()` | A possible case that matches, if there is one |
| `a.alternatives()`, `"{a}"` | The simplified alternatives, as data or as text |
| `Move.new(from, to, changes)` | A move from an old schema to a new one. `changes` may be left out |
| `move.apply(a)` | `narrow` and `wide`, two conditions of the new schema |

Removing an attribute asks whether some possible value of it would have matched, and not whether
every value would.

`Schema.new` fails if it's given an attribute twice, one attribute's value twice, or an attribute
with no values. A schema may have no attributes. `ruling_out` fails if it would leave no possible
case.

`parse` fails with a `ParseError`, which has a line and a column. The other calls fail with a
`Problem`, such as an unknown name or two conditions whose schemas differ. Their messages are safe to
print: each name is in quotes, with the same escapes as in a condition's text. The names that a
`Problem` holds as data are exactly as they were given.

## The text
    size is small            size in (small, medium)        always
    size is not small        size not in (small, medium)    never
    hour in (9-17)           floor not in (1-3, 7, roof)

Join these with `not`, `and` and `or`, which bind in that order, and with parentheses. Put a name in
double quotes if it's one of these words, or has anything but letters, digits, `_`, `-` and `.`.
Inside quotes, write `\"`, `\\` or a code such as `\u{a}`.

In a list, an item may be a range: two whole numbers joined by `-`, with no spaces or quotes. A
whole number is ASCII digits, with no leading zero unless it's just `0`. A range stands for each
number from the first to the last, whatever order the schema has them in, and items may overlap.
It's refused if it runs backwards, or if one of its numbers isn't a value of the attribute. There
are no ranges after `is`, or in the calls that take or give values as data.

Values are written in the schema's order, and three or more neighbors in the list that count up by
one are written as a range. `not` is used if that takes fewer items, or as many items and fewer
values. With the hours 0 to 23:

| You type | It's written |
|-|-|
| `hour in (9, 10, 11, 12, 13, 14, 15, 16, 17)` | `hour in (9-17)` |
| `hour in (9-17) and hour not in (12-13)` | `hour in (9-11, 14-17)` |
| `hour in (9-10)` | `hour in (9, 10)` |
| `hour in (22, 23, 0-5, 3-6)` | `hour not in (7-21)` |

**A value's name comes before a range.** If an attribute has a value called `18-25`, then `18-25`
means that value, and a run of the numbers 18 to 25 is written out one by one. So **adding a value
called `18-25` changes what a saved `age in (18-25)` selects,** unless you move the text. It still
loads, but it then matches the new value and none of those ages.

To save a condition, save its text. It only keeps its meaning for the cases that were possible when
it was written: `size is not small` will take in a size that you add later, and a restriction that
was dropped because of an impossible combination doesn't come back if you allow that combination.
So when a schema changes, move its saved texts.

## Moving to a changed schema
Describe the move once. Then read each saved text **with the old schema**, apply the move, and save
the text of the result. So keep the old schema until every text has been moved.

```stet
import local/conditions { Attribute, Changes, Move, Rename, Schema, Sources }

fn main() {
  before = Schema.new([
    Attribute { name: "plan", values: ["free", "pro", "team"] },
    Attribute { name: "region", values: ["north", "south"] },
  ])

  after = Schema.new([
    Attribute { name: "plan", values: ["free", "pro", "team", "trial"] },
    Attribute { name: "zone", values: ["north", "southeast", "southwest"] },
  ])

  move = Move.new(before, after, Changes {
    renamed: [Rename { from: "region", to: "zone" }],
    sources: [
      Sources { attribute: "zone", value: "southeast", from: ["south"] },
      Sources { attribute: "zone", value: "southwest", from: ["south"] },
    ],
  })

  for saved in ["region is south", "plan is not free"] {
    moved = move.apply(before.parse(saved))
    if moved.wide.compare(moved.narrow).only_first is some(case) {
      // ask about trial: plan in (pro, team), or plan is not free
      Console.print("ask about {case["plan"]}: {moved.narrow}, or {moved.wide}")
    } else {
      Console.print("save: {moved.narrow}")  // save: zone is not north
    }
  }
}
```

Attributes and values are matched by name, in any order. An old attribute with no match is retired,
and a new one with none is added. `Changes` has three lists, each of which may be left out:
- `renamed` has attributes' old and new names. Neither end is then matched by its name, so two can
  swap.
- `sources` has the old values that a new value comes from, which covers renaming, splitting and
  merging. It goes by the new names for the attribute and the value, and `from` may be empty. A
  value that isn't listed comes from the old one with its name, or if there's none, from them all.
- `loosened` has the old names of the attributes whose rules you lifted.

A possible new case's *origins* are the possible old cases that it could have been. In an origin,
each matched attribute has a source of the new case's value, and a retired one has any value. Added
attributes don't count. Only for a case that this leaves with no origin, all the loosened attributes
may have any value too. It may still have none.

| The old condition matched | `narrow` | `wide` |
|-|-|-|
| All of the case's origins | matches | matches |
| None of them | doesn't | doesn't |
| Only some, or the case has no origin | doesn't | matches |

If the two are the same, the filter needs no attention. Otherwise `compare` supplies a case to ask
its author about, and you keep either one.

**Only a condition's meaning counts,** never its wording, or how a schema's rules were declared. If
the rules tie countries to continents, a filter that listed every European country means the same as
`continent is europe`. So it takes in a new European country, in both forms, and nobody is asked. If
you want to be asked, give the new country an empty list of sources, which makes it doubtful for
every filter unless its attribute is loosened.

`Move.new` fails if the changes name an attribute or a value that the schema in question lacks, if
two renames share an old or a new name (even by being the very same), or if they list one value's
sources twice or list any for a value of an added attribute. Repeating a source or a loosened
attribute is harmless. `apply` only fails if the condition's schema isn't the same as the old one.

## Size and speed
Nothing is limited, and nothing visits every case, so a thousand attributes or ten thousand values
are fine. Simplifying takes about 20 ms for 100 alternatives, and a second or more for 1,000. It's
slower where they each allow hundreds of values: "these two attributes differ" takes about a second
if they have 250 values each, and a minute if they have 1,000.

A range is read by counting through its numbers, which for `100-8999` takes under a millisecond.
Counting stops at the first number that's missing, however large the last one is. Ranges that
overlap are each counted, so a list that repeats that one 10,000 times takes about 3 s.

Some answers can't be short: the opposite of n alternatives that each restrict two attributes of
their own has 2^n, and so does a list of n checks, `(a or b) and (c or d) and …`. With eleven, that
takes seconds.

Where rules make such an answer short, `not`, `without` and moves look for it, however the values
are ordered or the rules worded. With a rule or two for each of 30 kinds or features, that takes up
to about a second, and with 60 several seconds. It's a search for a good answer, so other rules may
still defeat it. Rules that keep numbers in order, such as eight of 0 to 99, add about 0.1 s to a
call.

Every call looks through all the rules, but once there are more than 64, those that differ in just
one attribute are merged. So a rule for each city costs about as much as one for each country.
Thousands of rules that can't be merged slow every call. With 4,000 cities in 2,000 countries, five
alternatives that restrict the country take about 4 s to read, and with 10,000 cities in 5,000,
declaring the rules one by one takes over 20 s.

`and` pairs each alternative of one side with each of the other before it simplifies, so it's slow
on two long conditions even if its answer is short. `x.and(x)` takes 2 s if `x` has 100
alternatives, 30 s with 200 and three minutes with 300.

`not` before a group of `and`s is quick if each part is quick to negate, or if the group is quick to
multiply out and then negate. It tries both, and usually takes two to four times as long as the
quicker one alone, so `not (CHECKS)` takes about 10 ms with 50 checks. These texts are still slow,
even if their meaning is short, because a part of them is worked out by itself:
- Many checks with no `not` before them, that only a later part cuts down: `CHECKS and never`.
- Many checks on one side of an `or`, even under a `not`: `not (x or (CHECKS))`.
- `not` before many alternatives, when what cuts its answer down is outside the `not`:
  `a and b and not ((a and b) or (c and d) or …)`.
- A negated group that's slow both ways: `not (CHECKS and a and b and ((a and b) or (c and d) or …))`.
  It's quick if the parts that cut each other down have parentheses of their own.

A move doesn't visit every case or work out a filter's opposite, so a filter of 50 alternatives over
200 attributes moves in a few milliseconds. Where rules tie 2,000 cities to 200 countries, adding a
city takes from 10 ms to 2 s to describe, depending on how the rules were declared. A short filter
that restricts the city takes about as long again, and one of 50 alternatives takes up to 5 s.
Putting one of 5,000 cities in another country takes about half a second to describe, and as long
for a short filter. It takes 5 to 15 s to retire the city from between 10,000 streets and 100
countries.

Describing a move finds the cases that have no origin. Applying it then only works through the rules
that are tied to the filter by attributes that are retired or loosened, or that have a value with
several sources. These moves are still slow, mostly because narrow or wide has to be long:
- Many separate rules are lifted, and their attributes aren't loosened. Narrow has to avoid them
  all, so n rules on two attributes each give it 2^n alternatives, and eleven take seconds. If they
  are loosened, that only happens to a filter that one of those attributes bears on. But there every
  lifted rule counts, since breaking any of them frees all the loosened attributes.
- An attribute is retired or loosened, or a value has several sources, and each of those old values
  has several rules or alternatives of its own. With ten for each of six values there are 10^6
  combinations. If rules alone do that, even describing the move is slow, whatever the filters are.
  Just two rules for each of 12 values make adding a value take two or three minutes to describe.
  A filter that no rule mentions then takes half a minute, and its wide form has 4,097
  alternatives. Describing is quick if one of the values has none, or if the new schema keeps one's
  rules for the new value.
- Thousands of values are merged. If the numbers 0 to 9,999 are merged in pairs, `n in (100-899)`
  takes 3 s to move. With 20,000 it takes 20 s, and a filter of two alternatives over a minute.
- Many such attributes are tied to each other, by the filter or by rules. They're worked through one
  at a time, so that can be slow even where the answer is short.

Comparing, simplifying, removing and moving are also as hard as SAT at worst. So if strangers write
the conditions, give the calls a CPU limit with `tasks.isolated`.

## What's proved
These hold for every schema and condition, whenever a call ends. None says how long that takes.
- Simplifying never changes the answer for a possible case, and never adds to the number of
  alternatives.
- No alternative can be removed from any condition without changing its answer for a possible case.
- `and`, `or`, `not`, `without`, `adopt`, `one_of` and `of_alternatives` give the right answer for
  every possible case, and fail only for different schemas or unknown names. `ruling_out` makes just
  the condition's cases impossible.
- The alternatives that `without` leaves don't mention the attribute.
- A case that `compare` supplies is possible, and only the stated side matches it. If it supplies
  none for a side, there is none. The same goes for `example`.
- `matches` answers for every possible case and no other, and `alternatives()` describes the same
  cases.
- `Schema.new` refuses a repeated name, a repeated value or an attribute with no values, and nothing
  else. Every schema has a possible case.
- `parse` accepts just the texts that follow the grammar and use the schema's names, however deeply
  they nest. Its result matches a possible case just when the text is true of that case.
- A range selects just what listing its numbers would, and is refused if it runs backwards or one of
  them is missing. But if a value has the range's name, it means that value.
- A condition's text follows the grammar, and is true of just the possible cases that the condition
  matches, whatever its names are.
- So a saved text always loads in its own schema, and `compare` calls the result the same. It also
  loads in a schema that differs only in what's ruled out, and gives the same answer for each case
  that's possible in both. If attributes or values have changed, use a move.
- `Move.new` refuses just the descriptions that are listed above, and `apply` just a condition whose
  schema differs. For every possible new case, narrow and wide give the answers in the table under
  "Moving to a changed schema". They're conditions of the new schema, so all of this list holds for
  them too.
- So narrow never matches a case that wide doesn't, and a case is outside a filter's narrow form
  just when it's in the wide form of the filter's opposite. A move that only changes the rules, and
  lists no renames or sources, keeps the answer for each case that's possible before and after it.
- A `Problem`'s message has no character that's unsafe to print, such as a control character, a line
  break or a mark that changes the text's direction, whatever names it holds.

What this list says about alternatives is proved of those that `alternatives()` returns. That a
condition's text shows just those alternatives is only tested.

The proofs rest on definitions that are written in code. text/grammar.stet is the grammar, and
text/spelling.stet defines quotes and escapes. origins.stet and the end of moves.stet define a valid
move and a case's origins. That these agree with the words on this page is only tested, and so is
which characters are whitespace or can be in a bare name. One check on the grammar is proved: a
single range, of numbers up to 2^56, agrees with `one_of` on those numbers.

## What's only tested
Most of these are tested on random conditions and texts, beside a model that tries every case.
- That a condition's text reads back as the very same alternatives, and not just the same meaning.
- How short a result is, beyond having no alternative to spare: that no whole restriction can be
  dropped either, and NOTES.md's rule on rewording and spare values.
- Which runs of numbers are written as ranges, and when `not` is written.
- Which `Problem` a refused call gives, how its message spells a name, and a `ParseError`'s message
  and position.
- That a condition's text, or a `ParseError`'s message, has no character that's unsafe to print.
- That reading keeps a run of `and`s small as it goes, that `without` isn't slowed by impossible
  combinations that don't bear on it, and that checking a condition's schema is quick, as are long
  ranges. test/large.stet runs these under a CPU limit. It checks the answers for other large
  conditions too, but only prints their times.
- That `not` before a group of `and`s is quick, which test/negated_groups.stet runs under a CPU limit.
- That moves between large schemas are quick, which test/large_moves.stet runs under a CPU limit.
- That rules don't make a short answer slow or long, for the kinds of rule under "Size and speed".
  test/declared_rules.stet runs examples under a CPU limit, and test/drawn_rules.stet draws their
  orders and wordings.
- That every call ends, and doesn't panic. Indexes are checked as the code runs.
