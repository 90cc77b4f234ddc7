// Boolean conditions over attributes that have finite sets of values, such as size and region.
//
// A condition is a list of alternatives, each of which restricts some of the attributes. Every
// condition is simplified as it's made, so it stays short however often it's edited.

pub module

import scan
import ./core/alternative { Alternative }
import ./core/logic
import ./core/region { Region }
import ./core/search { Space }
import ./core/simplify
import ./names { Names }
import ./problem
import ./text/reading
import ./text/writing

pub type Attribute = names.Attribute
pub type Restriction = names.Restriction
pub type Problem = problem.Problem
pub type ParseError = scan.ParseError

// One combination of values, which maps each attribute's name to its value.
pub type Case = Map<Text, Text>

// The attributes that conditions may mention, and the combinations that are impossible. It's cheap
// to copy, and each condition has a copy.
pub type Schema { names: Frozen<Names>, space: Frozen<Space> }

pub type Condition { pub readonly schema: Schema, simplest: List<Alternative> }

pub Condition is Shown {
  fn text(self) -> Text { writing.written(@schema.names, @simplest) }
}

// A possible case that only the first of two conditions matches, and one that only the second does.
// If `only_first` is none, the second matches everything that the first does, and vice versa.
pub data Comparison { only_first: Case?, only_second: Case? }

// Fails if an attribute has no values, or if a name or one attribute's value is given twice.
pub fn Schema.new(attributes: [Attribute]) -> Schema fails Problem {
  cases = Region.whole(attributes.map(attribute => attribute.values.size))
  Schema {
    names: Frozen.of(Names.new(attributes)),
    space: Frozen.of(Space { cases, impossible: [] }),
  }
}

pub fn Schema.attributes(self) -> [Attribute] { @names.attributes }

// Returns a schema in which the cases that the condition matches are impossible too, so that its
// conditions can be shorter. The condition has to be one that `adopt` accepts.
pub fn Schema.ruling_out(self, condition: Condition) -> Schema fails Problem {
  @check_inside(condition.schema)
  space = Space { cases: @space.cases, impossible: @space.impossible + condition.simplest }

  // Otherwise declarations that contradict each other would quietly turn every condition to never.
  if space.find_gap(Alternative.anything(), [], []) is none { fail Problem.nothing_possible }
  Schema { names: @names, space: Frozen.of(space) }
}

// Moves a condition to this schema from one that rules out less, and simplifies it further. It
// can't go the other way, since it no longer knows its answer for the cases that were ruled out.
pub fn Schema.adopt(self, condition: Condition) -> Condition fails Problem {
  @check_inside(condition.schema)
  @simplified(condition.simplest)
}

// Returns the condition that matches every case.
pub fn Schema.always(self) -> Condition { @simplified([Alternative.anything()]) }

// Returns the condition that matches no case.
pub fn Schema.never(self) -> Condition { @simplified([]) }

// Returns the condition that an attribute has one of these values.
pub fn Schema.one_of(self, attribute: Str, values: [Text]) -> Condition fails Problem {
  @of_alternatives([[Restriction { attribute, values }]])
}

// Returns the condition that a case meets all the restrictions of at least one alternative. It's
// simplified just once, so this is quicker than joining many conditions one by one.
pub fn Schema.of_alternatives(self, alternatives: [List<Restriction>]) -> Condition fails Problem {
  @simplified(alternatives.map(each => @names.numbered_alternative(each)))
}

// Reads a condition such as "size in (small, medium) and not (region is north or gift is yes)".
// This is also how to load a condition that was saved as its text.
pub fn Schema.parse(self, text: Str) -> Condition fails ParseError {
  @simplified(reading.parsed(@names, @space, text))
}

fn Schema.simplified(self, alternatives: [Alternative]) -> Condition {
  Condition { schema: self, simplest: simplify.simplified(@space, alternatives) }
}

// Fails unless the other schema has the same attributes, and every case that's possible here is
// possible there.
fn Schema.check_inside(self, other: Schema) {
  if @names.attributes != other.names.attributes
      or logic.only_in(@space, other.space.impossible, []) is not none {
    fail Problem.different_schemas
  }
}

fn Schema.check_same(self, other: Schema) {
  @check_inside(other)
  other.check_inside(self)
}

// The case needs a value for each of the schema's attributes. Any other keys are ignored. It fails
// for an impossible case, where simplifying may have changed the answer.
pub fn Condition.matches(self, case: Case) -> Bool fails Problem {
  numbered = @schema.names.numbered_case(case)
  if @schema.space.impossible.any(each => each.holds(numbered)) { fail Problem.impossible_case }
  @simplest.any(alternative => alternative.holds(numbered))
}

// Returns the simplified alternatives, with attributes and values in the schema's order. There are
// none if the condition never matches, and just an empty one if it always does.
pub fn Condition.alternatives(self) -> List<List<Restriction>> {
  @simplest.map(alternative => @schema.names.named_alternative(alternative))
}

// Fails if the two conditions have different schemas.
pub fn Condition.and(self, other: Condition) -> Condition fails Problem {
  @schema.check_same(other.schema)
  @schema.simplified(logic.conjunction(@schema.space, @simplest, other.simplest))
}

// Fails if the two conditions have different schemas.
pub fn Condition.or(self, other: Condition) -> Condition fails Problem {
  @schema.check_same(other.schema)
  @schema.simplified(@simplest + other.simplest)
}

pub fn Condition.not(self) -> Condition {
  @schema.simplified(logic.negation(@schema.space, @simplest))
}

// Removes an attribute. The result doesn't mention it, and matches a case if this condition would
// with some possible value for that attribute. The attribute stays in the schema.
pub fn Condition.without(self, attribute: Str) -> Condition fails Problem {
  number = @schema.names.attribute_number(attribute)
  @schema.simplified(logic.removal(@schema.space, @simplest, number))
}

// Compares what two conditions mean, however they're written. Fails if they have different schemas.
pub fn Condition.compare(self, other: Condition) -> Comparison fails Problem {
  @schema.check_same(other.schema)
  Comparison {
    only_first: @schema.only_in(@simplest, other.simplest),
    only_second: @schema.only_in(other.simplest, @simplest),
  }
}

// Whether the two conditions agree on every possible case.
pub fn Comparison.is_same(self) -> Bool { @only_first is none and @only_second is none }

// Returns a possible case that the condition matches, or none if it never does.
pub fn Condition.example(self) -> Case? { @schema.only_in(@simplest, []) }

fn Schema.only_in(self, left: [Alternative], right: [Alternative]) -> Case? {
  @names.named_case(try logic.only_in(@space, left, right))
}
