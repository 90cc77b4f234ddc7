// One alternative of a condition, which restricts some attributes to some of their values.
//
// In this folder, attributes and values are numbered from 0, and a case is a list that has one
// value for each attribute.
import bitset { BitSet }

pub data Restriction { attribute: Size, values: BitSet }

pub type Alternative { pub readonly restrictions: List<Restriction> }
  // The restrictions are in the order of their attributes, and no attribute has two.
  claim every j in 0..@restrictions.size {
    every i in 0..j { @restrictions[i].attribute < @restrictions[j].attribute }
  }

// Returns the alternative that restricts nothing, and so holds in every case.
pub fn Alternative.anything() -> Alternative {
  claim every a: Size {
    every v: Size { result.permits(a, v) }
  }

  Alternative { restrictions: [] }
}

// Returns the values that an attribute is restricted to, or none if it isn't restricted.
pub fn Alternative.values_of(self, attribute: Size) -> read BitSet? {
  claim every v: Size { @permits(attribute, v) == (result?.has(v) else true) }

  for restriction in @restrictions {
    if restriction.attribute == attribute { return restriction.values }
  }

  none
}

pub fn Alternative.allows(self, attribute: Size, value: Size) -> Bool {
  claim result == @permits(attribute, value)

  @values_of(attribute)?.has(value) else true
}

pub fn Alternative.holds(self, case: [Size]) -> Bool {
  claim result == @accepts(case)

  @restrictions.all(restriction => restriction.values.has(case[restriction.attribute]))
}

pub fn Alternative.mentions_any(self, attributes: BitSet) -> Bool {
  claim result == @involves(attributes)

  @restrictions.any(restriction => attributes.has(restriction.attribute))
}

// A quick test, which may return false for two that mean the same.
pub fn Alternative.is_copy_of(self, other: Alternative) -> Bool {
  claim every a: Size {
    every v: Size {
      if result { @permits(a, v) == other.permits(a, v) }
    }
  }

  self == other
}

// Returns one alternative that holds just where either does, if the two restrict the same
// attributes and differ in no more than one.
pub fn Alternative.merged_with(self, other: Alternative) -> Alternative? {
  claim if result is some(both) {
    every case: List<Size> {
      both.accepts(case) == (@accepts(case) or other.accepts(case))
    }
  }

  if @restrictions.size != other.restrictions.size { return none }
  var differing: Size? = none
  for at, mine in @restrictions {
    invariant every i in 0..at {
      @restrictions[i].attribute == other.restrictions[i].attribute
        and (differing == i or every v: Size {
          @restrictions[i].values.has(v) == other.restrictions[i].values.has(v)
        })
    }

    theirs = other.restrictions[at]
    if mine.attribute != theirs.attribute { return none }
    if mine.values.has_all(theirs.values) and theirs.values.has_all(mine.values) { continue }
    if differing is not none { return none }
    differing = at
  }

  var both = self
  if differing is some(at) {
    both.widen(@restrictions[at].attribute, other.restrictions[at].values)
  }

  both
}

// Stops allowing any value of the attribute that isn't one of these.
pub fn Alternative.narrow(edit self, attribute: Size, values: BitSet) {
  claim every a: Size {
    every v: Size {
      @permits(a, v) == ((old self).permits(a, v) and (a != attribute or values.has(v)))
    }
  }

  claim every a: Size { @mentions(a) == ((old self).mentions(a) or a == attribute) }

  at = @restrictions.find_where(each => each.attribute >= attribute) else @restrictions.size
  if at < @restrictions.size and @restrictions[at].attribute == attribute {
    @restrictions[at].values.retain_all(values)
  } else {
    @restrictions.insert(at, Restriction { attribute, values })
  }
}

pub fn Alternative.narrowed(take self, attribute: Size, values: BitSet) -> Alternative {
  claim every a: Size {
    every v: Size {
      result.permits(a, v) == ((old self).permits(a, v) and (a != attribute or values.has(v)))
    }
  }

  @narrow(attribute, values)
  self
}

// Allows these values of the attribute too.
pub fn Alternative.widen(edit self, attribute: Size, values: BitSet) {
  claim every a: Size {
    every v: Size {
      @permits(a, v) == ((old self).permits(a, v) or a == attribute and values.has(v))
    }
  }

  claim every a: Size { @mentions(a) == (old self).mentions(a) }

  if @restrictions.find_where(each => each.attribute == attribute) is some(at) {
    @restrictions[at].values.add_all(values)
  }
}

// Stops allowing anything that the other alternative doesn't allow.
pub fn Alternative.intersect(edit self, other: Alternative) {
  claim every a: Size {
    every v: Size {
      @permits(a, v) == ((old self).permits(a, v) and other.permits(a, v))
    }
  }

  for at, restriction in other.restrictions {
    invariant every a: Size {
      every v: Size {
        @permits(a, v) == ((old self).permits(a, v) and all_permit(other.restrictions[..at], a, v))
      }
    }

    @narrow(restriction.attribute, restriction.values)
  }
}

// Returns this alternative with every value of the attribute allowed.
pub fn Alternative.without(take self, attribute: Size) -> Alternative {
  claim every a: Size {
    every v: Size {
      result.permits(a, v) == (a == attribute or (old self).permits(a, v))
    }
  }

  claim every a: Size {
    result.mentions(a) == (a != attribute and (old self).mentions(a))
  }

  if @restrictions.find_where(each => each.attribute == attribute) is some(at) {
    _ = @restrictions.remove(at)
  }

  self
}

pub fn attributes_of(alternatives: [Alternative]) -> BitSet {
  claim every alternative in alternatives {
    every each in alternative.restrictions { result.has(each.attribute) }
  }

  claim every a: Size { not (result.has(a) and are_free_of(alternatives, a)) }

  var attributes = BitSet.new()
  for alternative in alternatives {
    for each in alternative.restrictions { attributes.add(each.attribute) }
  }

  attributes
}

// What alternatives mean. The claims in this package are written in these terms.

pub spec fn Alternative.permits(self, attribute: Int, value: Int) -> Bool {
  opaque
  all_permit(@restrictions, attribute, value)
}

pub spec fn all_permit(restrictions: [Restriction], attribute: Int, value: Int) -> Bool {
  every each in restrictions { each.attribute != attribute or each.values.has(value) }
}

pub spec fn Alternative.accepts(self, case: [Size]) -> Bool {
  every attribute in 0..case.size { @permits(attribute, case[attribute]) }
}

pub spec fn Alternative.accepts_apart_from(self, ignored: Int, case: [Size]) -> Bool {
  every attribute in 0..case.size { attribute == ignored or @permits(attribute, case[attribute]) }
}

pub spec fn Alternative.mentions(self, attribute: Int) -> Bool {
  any each in @restrictions { each.attribute == attribute }
}

pub spec fn Alternative.involves(self, attributes: BitSet) -> Bool {
  any each in @restrictions { attributes.has(each.attribute) }
}

pub spec fn are_free_of(alternatives: [Alternative], attribute: Int) -> Bool {
  every each in alternatives { not each.mentions(attribute) }
}

pub spec fn covers(alternatives: [Alternative], case: [Size]) -> Bool {
  any each in alternatives { each.accepts(case) }
}
