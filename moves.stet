// Carries conditions from one schema to another that has other attributes, values or rules.
part of conditions

pub type Changes = linking.Changes
pub type Rename = linking.Rename
pub type Sources = linking.Sources

// How an old schema became a new one.
pub type Move { from: Schema, to: Schema, links: List<Link>, loosened: BitSet }

// Attributes and values are matched by name, unless the changes say otherwise. Fails if those name
// something that isn't there, rename to or from one name twice, list one value's sources twice, or
// list sources in an attribute that was added.
pub fn Move.new(from: Schema, to: Schema, changes: Changes = Changes {}) -> Move fails Problem {
  links = linking.links_of(changes, from.names, to.names)
  Move { from, to, links, loosened: linking.loosened_numbers(changes, from.names) }
}
