// Boolean conditions over attributes that have finite sets of values, such as size and region.
//
// A condition is a list of alternatives, each of which restricts some of the attributes. Every
// condition is simplified as it's made, so it stays short however often it's edited.

pub module

part moves

import ./core/alternative { Alternative, are_free_of, covers }
import ./core/comparison { only_in, rules_out }
import ./core/conjunction { conjunction }
import ./core/lineage { Lineage }
import ./core/migration { Migration }
import ./core/negation { negation }
import ./core/region { Region }
import ./core/removal { covers_a_neighbor, removal }
import ./core/search { find_gap }
import ./core/simplify
import ./core/space { Space }
import ./linking
import ./names { Names }
import ./origins
import ./problem
import ./text/grammar { Facts }
import ./text/reading
import ./text/tokens { split }
import ./text/writing

pub type Attribute = names.Attribute
pub type Restriction = names.Restriction
pub type Problem = problem.Problem
pub type ParseError = problem.ParseError

// A value for each attribute, by the attribute's name.
pub type Case = Map<Text, Text>

// The attributes that conditions may mention, and the rules that make some cases impossible. It's
// cheap to copy, and each condition has a copy.
pub type Schema { names: Frozen<Names>, space: Frozen<Space> }
  // The cases are all the combinations of the attributes' values.
  claim @space.cases.values.size == @names.attributes.size
    and every a, attribute in @names.attributes {
      every v: Size { @space.cases.values[a].has(v) == (v < attribute.values.size) }
    }

  // Some case is possible, so what's claimed of every possible case always says something.
  claim any case: List<Size> { @space.is_possible(case) }

pub type Condition { pub readonly schema: Schema, simplest: List<Alternative> }
  // No alternative can be removed without changing the answer for some possible case.
  claim simplify.all_needed(@schema.space, @simplest)

pub Condition is Shown {
  fn text(self) -> Text {
    // The text is in the grammar, and is true just where the condition matches.
    claim every case: List<Size> {
      if @schema.is_possible(case) {
        Facts.of(@schema.names, case).answer(split(result).tokens) == @accepts(case)
      }
    }

    writing.written(@schema.names, @simplest)
  }
}

// A possible case that only the first of two conditions matches, and one that only the second does.
// If `only_first` is none, the second matches everything that the first does, and vice versa.
pub data Comparison { only_first: Case?, only_second: Case? }

// Fails if an attribute has no values, or if a name or one attribute's value is given twice.
pub fn Schema.new(attributes: [Attribute]) -> Schema fails Problem {
  claim succeeds == names.are_valid(attributes)
  claim if succeeds {
    result.attributes() == attributes and result.space.rules.is_empty()
  }

  cases = Region.whole(attributes.map(attribute => attribute.values.size))
  known = Names.new(attributes)
  prove cases.has(attributes.map(_ => Size(0)))
  Schema { names: Frozen.of(known), space: Frozen.of(Space { cases, rules: [] }) }
}

pub fn Schema.attributes(self) -> [Attribute] { @names.attributes }

// Returns a schema in which the cases that the condition matches are impossible too, so that its
// conditions can be shorter. The condition has to be one that `adopt` accepts.
pub fn Schema.ruling_out(self, condition: Condition) -> Schema fails Problem {
  claim fails
    == (not @is_inside(condition.schema) or every case: List<Size> {
      if @is_possible(case) { condition.accepts(case) }
    })

  claim if succeeds {
    result.attributes() == @attributes() and every case: List<Size> {
      result.is_possible(case) == (@is_possible(case) and not condition.accepts(case))
    }
  }

  @check_inside(condition.schema)
  var space = Space { cases: copy @space.cases, rules: copy @space.rules }
  for rule in condition.simplest { space.rule_out(rule) }

  // Otherwise rules that contradict each other would quietly turn every condition to never.
  if find_gap(space, Alternative.anything(), [], []) is none { fail Problem.nothing_possible }
  Schema { names: @names, space: Frozen.of(space) }
}

// Moves a condition to this schema from one that rules out less, and simplifies it further. It
// can't go the other way, since it no longer knows its answer for the cases that were ruled out.
pub fn Schema.adopt(self, condition: Condition) -> Condition fails Problem {
  claim succeeds == @is_inside(condition.schema)
  claim if succeeds {
    identical(result.schema, self) and every case: List<Size> {
      if @is_possible(case) { result.accepts(case) == condition.accepts(case) }
    }
  }

  @check_inside(condition.schema)
  @simplified(condition.simplest)
}

// Returns the condition that matches every case.
pub fn Schema.always(self) -> Condition {
  claim identical(result.schema, self)
  claim every case: List<Size> {
    if @is_possible(case) { result.accepts(case) }
  }

  @simplified([Alternative.anything()])
}

// Returns the condition that matches no case.
pub fn Schema.never(self) -> Condition {
  claim identical(result.schema, self)
  claim every case: List<Size> {
    if @is_possible(case) { not result.accepts(case) }
  }

  @simplified([])
}

// Returns the condition that an attribute has one of these values.
pub fn Schema.one_of(self, attribute: Str, values: [Text]) -> Condition fails Problem {
  claim succeeds == any each in @attributes() {
    each.name == attribute and every value in values { each.values.has(value) }
  }

  claim if succeeds {
    identical(result.schema, self) and every number, each in @attributes() {
      if each.name == attribute {
        every case: List<Size> {
          if @is_possible(case) {
            result.accepts(case) == values.has(each.values[case[number]])
          }
        }
      }
    }
  }

  @of_alternatives([[Restriction { attribute, values }]])
}

// Returns the condition that a case meets all the restrictions of at least one alternative. It's
// simplified just once, so this is quicker than joining many conditions one by one.
pub fn Schema.of_alternatives(self, alternatives: [List<Restriction>]) -> Condition fails Problem {
  claim succeeds == every each in alternatives {
    every restriction in each { @names.knows(restriction) }
  }

  claim if succeeds {
    identical(result.schema, self) and every case: List<Size> {
      if @is_possible(case) {
        result.accepts(case) == any each in alternatives { @meets(case, each) }
      }
    }
  }

  var numbered = List<Alternative>()
  for at, restrictions in alternatives {
    invariant numbered.size == at
      and every i in 0..at { @names.is_named_by(numbered[i], alternatives[i]) }
    invariant every each in alternatives[..at] {
      every restriction in each { @names.knows(restriction) }
    }

    numbered.push(@names.numbered_alternative(restrictions))
  }

  @simplified(numbered)
}

// Reads a condition such as "size in (small, medium) and not (region is north or gift is yes)".
// This is also how to load a condition that was saved as its text.
pub fn Schema.parse(self, text: Str) -> Condition fails ParseError {
  // It accepts just what the grammar does, and the condition matches where the text is true.
  claim every case: List<Size> {
    if @is_possible(case) {
      Facts.of(@names, case).answer(split(text).tokens)
        == if succeeds { result.accepts(case) } else { none }
    }
  }

  claim if succeeds { identical(result.schema, self) }

  @simplified(reading.parsed(@names, @space, text))
}

fn Schema.simplified(self, alternatives: [Alternative]) -> Condition {
  claim identical(result.schema, self)
  claim every case: List<Size> {
    if @is_possible(case) { result.accepts(case) == covers(alternatives, case) }
  }

  claim simplify.mentions_no_more(result.simplest, alternatives)

  Condition { schema: self, simplest: simplify.simplified(@space, alternatives) }
}

// Fails unless the other schema has the same attributes, and every case that's possible here is
// possible there.
fn Schema.check_inside(self, other: Schema) {
  claim succeeds == @is_inside(other)

  if @names.attributes != other.names.attributes or not rules_out(@space, other.space.rules) {
    fail Problem.different_schemas
  }
}

fn Schema.check_same(self, other: Schema) {
  claim succeeds == @is_same(other)

  @check_inside(other)
  other.check_inside(self)
}

// The case needs a value for each of the schema's attributes. Any other keys are ignored. It fails
// for an impossible case, where simplifying may have changed the answer.
pub fn Condition.matches(self, case: Case) -> Bool fails Problem {
  claim every numbers: List<Size> {
    if @schema.names.is_numbering(case, numbers) {
      if @schema.is_possible(numbers) { succeeds and result == @accepts(numbers) } else { fails }
    }
  }

  claim if succeeds {
    any numbers: List<Size> { @schema.names.is_numbering(case, numbers) }
  }

  numbered = @schema.names.numbered_case(case)
  if @schema.space.rules.any(each => each.holds(numbered)) { fail Problem.impossible_case }
  @simplest.any(alternative => alternative.holds(numbered))
}

// Returns the simplified alternatives, with attributes and values in the schema's order. There are
// none if the condition never matches, and just an empty one if it always does.
pub fn Condition.alternatives(self) -> List<List<Restriction>> {
  claim result.size == @simplest.size
  claim every at, each in result {
    every case: List<Size> {
      if @schema.is_possible(case) { @schema.meets(case, each) == @simplest[at].accepts(case) }
    }
  }

  // It names only attributes that the condition restricts.
  claim every each in result {
    every restriction in each {
      any number, attribute in @schema.attributes() {
        attribute.name == restriction.attribute and @mentions(number)
      }
    }
  }

  @simplest.map(alternative => @schema.names.named_alternative(alternative))
}

// Fails if the two conditions have different schemas.
pub fn Condition.and(self, other: Condition) -> Condition fails Problem {
  claim succeeds == @schema.is_same(other.schema)
  claim if succeeds {
    identical(result.schema, @schema) and every case: List<Size> {
      if @schema.is_possible(case) {
        result.accepts(case) == (@accepts(case) and other.accepts(case))
      }
    }
  }

  @schema.check_same(other.schema)
  @schema.simplified(conjunction(@schema.space, @simplest, other.simplest))
}

// Fails if the two conditions have different schemas.
pub fn Condition.or(self, other: Condition) -> Condition fails Problem {
  claim succeeds == @schema.is_same(other.schema)
  claim if succeeds {
    identical(result.schema, @schema) and every case: List<Size> {
      if @schema.is_possible(case) {
        result.accepts(case) == (@accepts(case) or other.accepts(case))
      }
    }
  }

  @schema.check_same(other.schema)
  @schema.simplified(@simplest + other.simplest)
}

pub fn Condition.not(self) -> Condition {
  claim identical(result.schema, @schema)
  claim every case: List<Size> {
    if @schema.is_possible(case) { result.accepts(case) != @accepts(case) }
  }

  @schema.simplified(negation(@schema.space, @simplest))
}

// Removes an attribute. The result doesn't mention it, and matches a case if this condition would
// with some possible value for that attribute. The attribute stays in the schema.
pub fn Condition.without(self, attribute: Str) -> Condition fails Problem {
  claim succeeds == @schema.attributes().any(each => each.name == attribute)
  claim if succeeds {
    identical(result.schema, @schema) and every number, each in @schema.attributes() {
      if each.name == attribute {
        every case: List<Size> {
          if @schema.is_possible(case) {
            result.accepts(case) == covers_a_neighbor(@schema.space, @simplest, number, case)
          }
        }
      }
    }
  }

  claim if succeeds {
    every number, each in @schema.attributes() {
      if each.name == attribute { not result.mentions(number) }
    }
  }

  number = @schema.names.attribute_number(attribute)
  @schema.simplified(removal(@schema.space, @simplest, number))
}

// Compares what two conditions mean, however they're written. Fails if they have different schemas.
pub fn Condition.compare(self, other: Condition) -> Comparison fails Problem {
  claim succeeds == @schema.is_same(other.schema)
  claim if succeeds {
    @schema.is_only_in(result.only_first, @simplest, other.simplest)
      and @schema.is_only_in(result.only_second, other.simplest, @simplest)
  }

  @schema.check_same(other.schema)
  Comparison {
    only_first: @schema.only_in(@simplest, other.simplest),
    only_second: @schema.only_in(other.simplest, @simplest),
  }
}

// Whether the two conditions agree on every possible case.
pub fn Comparison.is_same(self) -> Bool { @only_first is none and @only_second is none }

// Returns a possible case that the condition matches, or none if it never does.
pub fn Condition.example(self) -> Case? {
  claim @schema.is_only_in(result, @simplest, [])

  @schema.only_in(@simplest, [])
}

fn Schema.only_in(self, left: [Alternative], right: [Alternative]) -> Case? {
  claim @is_only_in(result, left, right)

  @names.named_case(try only_in(@space, left, right))
}

// The claims above use these terms. In them a case is a list of numbers, as it is in core/.

pub spec fn Condition.accepts(self, case: [Size]) -> Bool { covers(@simplest, case) }

pub spec fn Condition.mentions(self, attribute: Int) -> Bool {
  not are_free_of(@simplest, attribute)
}

pub spec fn Schema.is_possible(self, case: [Size]) -> Bool { @space.is_possible(case) }

// The case's values meet all the restrictions.
spec fn Schema.meets(self, case: [Size], restrictions: [Restriction]) -> Bool {
  every a, attribute in @names.attributes {
    a < case.size
      and case[a] < attribute.values.size
      and names.all_allow(restrictions, attribute.name, attribute.values[case[a]])
  }
}

spec fn Schema.is_inside(self, other: Schema) -> Bool {
  @names.attributes == other.names.attributes and every case: List<Size> {
    if @is_possible(case) { other.is_possible(case) }
  }
}

spec fn Schema.is_same(self, other: Schema) -> Bool { @is_inside(other) and other.is_inside(self) }

// What was supplied is a possible case that's in `left` and not in `right`, or else there's none.
spec fn Schema.is_only_in(
  self,
  supplied: Case?,
  left: [Alternative],
  right: [Alternative],
) -> Bool {
  match supplied {
    some(case) => any numbers: List<Size> {
      @names.is_numbering(case, numbers)
        and @is_possible(numbers)
        and covers(left, numbers)
        and not covers(right, numbers)
    }
    none => every numbers: List<Size> {
      if @is_possible(numbers) and covers(left, numbers) { covers(right, numbers) }
    }
  }
}
