// One alternative of a condition, which restricts some attributes to some of their values.
//
// In this folder, attributes and values are numbered from 0, and a case is a list that has one
// value for each attribute.
import bitset { BitSet }

pub data Restriction { attribute: Size, values: BitSet }

// The restrictions are in the order of their attributes, and no attribute has two.
pub type Alternative { pub readonly restrictions: List<Restriction> }

// Returns the alternative that restricts nothing, and so holds in every case.
pub fn Alternative.anything() -> Alternative { Alternative { restrictions: [] } }

// Returns the values that an attribute is restricted to, or none if it isn't restricted.
pub fn Alternative.values_of(self, attribute: Size) -> read BitSet? {
  for restriction in @restrictions {
    if restriction.attribute == attribute { return restriction.values }
  }

  none
}

pub fn Alternative.allows(self, attribute: Size, value: Size) -> Bool {
  @values_of(attribute)?.has(value) else true
}

pub fn Alternative.holds(self, case: [Size]) -> Bool {
  @restrictions.all(restriction => restriction.values.has(case[restriction.attribute]))
}

// Stops allowing any value of the attribute that isn't one of these.
pub fn Alternative.narrow(edit self, attribute: Size, values: BitSet) {
  at = @restrictions.find_where(each => each.attribute >= attribute) else @restrictions.size
  if at < @restrictions.size and @restrictions[at].attribute == attribute {
    @restrictions[at].values.retain_all(values)
  } else {
    @restrictions.insert(at, Restriction { attribute, values })
  }
}

pub fn Alternative.narrowed(take self, attribute: Size, values: BitSet) -> Alternative {
  @narrow(attribute, values)
  self
}

// Stops allowing anything that the other alternative doesn't allow.
pub fn Alternative.intersect(edit self, other: Alternative) {
  for restriction in other.restrictions { @narrow(restriction.attribute, restriction.values) }
}

// Returns this alternative with every value of the attribute allowed.
pub fn Alternative.without(take self, attribute: Size) -> Alternative {
  if @restrictions.find_where(each => each.attribute == attribute) is some(at) {
    _ = @restrictions.remove(at)
  }

  self
}
