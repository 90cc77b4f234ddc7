# conditions

Boolean conditions over attributes that have finite sets of values, such as size and region. A
condition is kept as a short list of alternatives, and is simplified each time that it's combined,
negated or has an attribute removed, so a saved filter stays readable however often it's edited.

Add it to a program with `stet add PATH/TO/THIS/FOLDER local/conditions`, and then:

```stet
import local/conditions { Attribute, Schema }

fn main() {
  orders = Schema.new([
    Attribute { name: "size", values: ["small", "medium", "large"] },
    Attribute { name: "region", values: ["north", "south", "west"] },
  ])

  // Large orders only go north.
  shop = orders.ruling_out(orders.parse("size is large and region is not north"))

  filter = shop.parse("(size is large and region is north) or size is medium")
  Console.print("{filter}")  // size is not small

  edited = filter.and(shop.one_of("region", ["north", "south"]))
  Console.print("{edited.not()}")  // size is small or region is west

  if filter.compare(edited).only_first is some(case) {
    Console.print("lost: {case["size"]}, {case["region"]}")  // lost: medium, west
    Console.print("{filter.matches(case)} {edited.matches(case)}")  // true false
  }
}
```

demo/main.stet is a longer example.

A condition is in its simplest form when no alternative can be removed. A shorter one that means
the same may exist, and finding the very shortest isn't promised.

## The calls
A case is a `Map<Text, Text>` from each attribute's name to its value.

| Call | What it returns |
|-|-|
| `Schema.new(attributes)` | A schema in which every combination is possible |
| `schema.ruling_out(condition)` | A new schema, in which the condition's cases are impossible too |
| `schema.parse(text)` | The condition that a text describes |
| `schema.one_of(attribute, values)`, `always()`, `never()` | The simplest conditions |
| `schema.of_alternatives(lists)` | The condition for lists of `Restriction { attribute, values }` |
| `schema.adopt(condition)` | A condition from a schema that rules out less, simplified for this one |
| `a.and(b)`, `a.or(b)`, `a.not()` | The combined condition |
| `a.without(attribute)` | A condition that matches where `a` would with some possible value of that attribute |
| `a.compare(b)` | `only_first` and `only_second`, each a case that only that side matches, or none. `is_same()` says that both are none |
| `a.matches(case)` | The answer for one case. It fails for an impossible case |
| `a.example()` | A possible case that matches, if there is one |
| `a.alternatives()`, `"{a}"` | The simplified alternatives, as data or as text |

Removing an attribute asks whether some possible value of it would have matched, and not whether
every value would.

`parse` fails with a `ParseError`, which has a line and a column. The other calls fail with a
`Problem`, such as an unknown name or two conditions whose schemas differ. Their messages are safe to
print: each name is in quotes, with the same escapes as in a condition's text. The names that a
`Problem` holds as data are exactly as they were given.

## The text
    size is small            size in (small, medium)        always
    size is not small        size not in (small, medium)    never

Join these with `not`, `and` and `or`, which bind in that order, and with parentheses. Put a name in
double quotes if it's one of these words, or has anything but letters, digits, `_`, `-` and `.`.
Inside quotes, write `\"`, `\\` or a code such as `\u{a}`.

To save a condition, save its text. It only keeps its meaning for the cases that were possible when
it was written: `size is not small` will take in a size that you add later, and a restriction that
was dropped because of an impossible combination doesn't come back if you allow that combination.

## Size and speed
Nothing is limited, and nothing visits every case, so a thousand attributes or ten thousand values
are fine. Simplifying takes about 20 ms for 100 alternatives, and a second or more for 1,000. It's
slower where they each allow hundreds of values: "these two attributes differ" takes about a second
if they have 250 values each, and a minute if they have 1,000.

Some answers can't be short: the opposite of n alternatives that each restrict two attributes of
their own has 2^n, and so does a list of n checks, `(a or b) and (c or d) and …`. With eleven, that
takes seconds.

`not` before a group of `and`s is quick if each part is quick to negate, or if the group is quick to
multiply out and then negate. It tries both, and usually takes two to four times as long as the
quicker one alone, so `not (CHECKS)` takes about 10 ms with 50 checks. These texts are still slow,
even if their meaning is short, because a part of them is worked out by itself:
- Many checks with no `not` before them, that only a later part cuts down: `CHECKS and never`.
- Many checks on one side of an `or`, even under a `not`: `not (x or (CHECKS))`.
- `not` before many alternatives, when what cuts its answer down is outside the `not`:
  `a and b and not ((a and b) or (c and d) or …)`.
- A negated group that's slow both ways: `not (CHECKS and a and b and ((a and b) or (c and d) or …))`.
  It's quick if the parts that cut each other down have parentheses of their own.

Comparing, simplifying and removing are also as hard as SAT at worst. So if strangers write the
conditions, give the calls a CPU limit with `tasks.isolated`.

## What's proved
These hold for every schema and condition, on each call that returns.
- Simplifying never changes the answer for a possible case, and never adds to the number of
  alternatives.
- No alternative can be removed from any condition without changing its answer for a possible case.
- `and`, `or`, `not`, `without`, `adopt`, `one_of` and `of_alternatives` give the right answer for
  every possible case, and fail only for different schemas or unknown names. `ruling_out` makes just
  the condition's cases impossible.
- The alternatives that `without` leaves don't mention the attribute.
- A case that `compare` supplies is possible, and only the stated side matches it. If it supplies
  none for a side, there is none. The same goes for `example`.
- `matches` answers for every possible case and no other, and `alternatives()` describes the same
  cases.
- `Schema.new` refuses a repeated name, a repeated value or an attribute with no values, and nothing
  else. Every schema has a possible case.
- `parse` accepts just the texts in the grammar whose names are in the schema, however deeply they
  nest. Its result matches a possible case just when the text is true of that case.
- A condition's text is in that grammar, and is true of just the possible cases that it matches,
  whatever its names are.
- So a saved text always loads, and `compare` calls the result the same. In another schema with the
  same attributes, it gives the same answer for each case that's possible in both.
- A `Problem`'s message has no character that's unsafe to print, whatever names it holds.

The proofs about text stop at two definitions, which say what a text means: text/grammar.stet, and
text/spelling.stet for quotes and escapes. That those agree with "The text" above is only tested,
and so is which characters are whitespace or can be in a bare name.

## What's only tested
Most of these are tested on random conditions and texts, beside a model that tries every case.
- That a condition's text reads back as the very same alternatives, and not just the same meaning.
- How short a result is, beyond having no alternative to spare: that no whole restriction can be
  dropped either, and NOTES.md's rules on rewording, spare values and writing with `not`.
- Which `Problem` a refused call gives, how its message spells a name, and a `ParseError`'s message
  and position.
- That a condition's text, or a `ParseError`'s message, has no character that's unsafe to print.
- That reading keeps a run of `and`s small as it goes, that `without` isn't slowed by impossible
  combinations that don't bear on it, and that checking a condition's schema is quick.
  test/large.stet runs these under a CPU limit. It checks the answers for other large conditions
  too, but only prints their times.
- That `not` before a group of `and`s is quick, which test/negated_groups.stet runs under a CPU limit.
- That every call ends, and doesn't panic. Indexes are checked as the code runs.
