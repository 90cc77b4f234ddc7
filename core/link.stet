// What became of one attribute of an old schema in a new one.
import bitset { BitSet }
import ./alternative { Alternative }

// `to` is the attribute's number in the new schema, and `sources` has the old values that each of
// its new values comes from. A retired attribute counts as having one new value, which every case
// has.
pub type Link {
  pub readonly to: Size?,
  pub readonly sources: List<BitSet>,

  // The new values that have more than one source.
  pub readonly ambiguous: BitSet,
}

pub fn Link.new(to: Size?, take sources: List<BitSet>) -> Link {
  ambiguous = values_where(sources, each => has_several(each))
  Link { to, sources, ambiguous }
}

fn has_several(values: BitSet) -> Bool {
  values.first_from(0) is some(first) and values.first_from(first + 1) is not none
}

// Returns the value that a new case has.
pub fn Link.value_in(self, case: [Size]) -> Size { case[@to else return 0] }

pub fn Link.is_ambiguous(self) -> Bool { @ambiguous.first_from(0) is not none }

pub fn Link.sourceless(self) -> BitSet { @only_from(BitSet.new()) }

// Returns the new values whose sources are all among these old ones.
pub fn Link.only_from(self, old_values: BitSet) -> BitSet {
  values_where(@sources, each => old_values.has_all(each))
}

// Returns the new values that have a source among these old ones.
pub fn Link.partly_from(self, old_values: BitSet) -> BitSet {
  values_where(@sources, each => old_values.has_any(each))
}

// Returns the new values that have the same sources as this one.
pub fn Link.siblings(self, value: Size) -> BitSet {
  values_where(@sources, each => each == @sources[value])
}

fn values_where(sources: [BitSet], test: pure fn(BitSet) -> Bool) -> BitSet {
  var values = BitSet.new()
  for value, each in sources {
    if test(each) { values.add(value) }
  }

  values
}

// Restricts an alternative of the new schema to some new values. Returns none if there aren't any.
pub fn Link.restricted(self, take alternative: Alternative, values: BitSet) -> Alternative? {
  if values.first_from(0) is none { return none }
  if @to is some(attribute) { alternative.narrow(attribute, values) }
  alternative
}
