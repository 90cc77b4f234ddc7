// Carries conditions from one schema to another that has other attributes, values or rules.
part of conditions

pub type Changes = linking.Changes
pub type Rename = linking.Rename
pub type Sources = linking.Sources

// How an old schema became a new one. A new case's origins are the possible old cases that it could
// have been.
pub type Move { from: Schema, to: Schema, migration: Migration }

// Narrow matches a case that has origins, if the old condition matched them all. Wide matches a
// case if the old condition matched any of its origins, or if it has none.
pub data Moved { narrow: Condition, wide: Condition }

// Attributes and values are matched by name, unless the changes say otherwise. Fails if those name
// something that isn't there, rename to or from one name twice, list one value's sources twice, or
// list sources in an attribute that was added.
pub fn Move.new(from: Schema, to: Schema, changes: Changes = Changes {}) -> Move fails Problem {
  links = linking.links_of(changes, from.names, to.names)
  loosened = linking.loosened_numbers(changes, from.names)
  lineage = Lineage.new(from.space, to.space, links)
  Move { from, to, migration: Migration.new(lineage, loosened) }
}

// Fails unless the condition's schema is the same as the old one.
pub fn Move.apply(self, condition: Condition) -> Moved fails Problem {
  @from.check_same(condition.schema)
  bounds = @migration.bounds(condition.simplest)
  Moved { narrow: @to.simplified(bounds.narrow), wide: @to.simplified(bounds.wide) }
}
