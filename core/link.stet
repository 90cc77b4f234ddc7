// What became of one attribute of an old schema in a new one.
import bitset { BitSet }
import ./alternative { Alternative, covers }
import ./region { Region }

// `to` is the attribute's number in the new schema, and `sources` has the old values that each of
// its new values comes from. A retired attribute counts as having one new value, which every case
// has.
pub type Link {
  pub readonly to: Size?,
  pub readonly sources: List<BitSet>,

  // The new values that have more than one source.
  pub readonly ambiguous: BitSet,
}
  claim every v, each in @sources { @ambiguous.has(v) or has_at_most_one(each) }

pub fn Link.new(to: Size?, take sources: List<BitSet>) -> Link {
  claim result.to == to and identical(result.sources, old sources)

  ambiguous = values_where(sources, each => has_several(each))
  Link { to, sources, ambiguous }
}

fn has_several(values: BitSet) -> Bool {
  claim result or has_at_most_one(values)

  values.first_from(0) is some(first) and values.first_from(first + 1) is not none
}

// Returns the value that a new case has.
pub fn Link.value_in(self, case: [Size]) -> Size {
  claim result == @value_of(case)

  case[@to else return 0]
}

pub fn Link.is_ambiguous(self) -> Bool {
  claim result or @is_certain()

  @ambiguous.first_from(0) is not none
}

pub fn Link.sourceless(self) -> BitSet {
  claim every v, each in @sources {
    result.has(v) == every s: Size { not each.has(s) }
  }

  @only_from(BitSet.new())
}

// Returns the new values whose sources are all among these old ones.
pub fn Link.only_from(self, old_values: BitSet) -> BitSet {
  claim every v, each in @sources {
    result.has(v) == every s: Size { old_values.has(s) or not each.has(s) }
  }

  values_where(@sources, each => old_values.has_all(each))
}

// Returns the new values that have a source among these old ones.
pub fn Link.partly_from(self, old_values: BitSet) -> BitSet {
  claim every v, each in @sources {
    every s: Size {
      if each.has(s) and old_values.has(s) { result.has(v) }
    }
  }

  values_where(@sources, each => old_values.has_any(each))
}

// Returns the new values that have the same sources as this one.
pub fn Link.siblings(self, value: Size) -> BitSet {
  require value < @sources.size
  claim every v, each in @sources {
    every s: Size {
      if result.has(v) { each.has(s) == @sources[value].has(s) }
    }
  }

  values_where(@sources, each => each.has_all(@sources[value]) and @sources[value].has_all(each))
}

inline fn values_where(sources: [BitSet], test: pure fn(BitSet) -> Bool) -> BitSet {
  var values = BitSet.new()
  for value, each in sources {
    invariant every v: Size { values.has(v) == (v < value and test(sources[v])) }

    if test(each) { values.add(value) }
  }

  values
}

// Restricts an alternative of the new schema to some new values. Returns none if there aren't any.
pub fn Link.restricted(self, take alternative: Alternative, values: BitSet) -> Alternative? {
  claim every case: List<Size> {
    if @fits(case) {
      (result is some(narrow) and narrow.accepts(case))
        == ((old alternative).accepts(case) and values.has(@value_of(case)))
    }
  }

  attribute = @to else return if values.has(0) { alternative } else { none }
  if values.first_from(0) is none { return none }
  alternative.narrowed(attribute, values)
}

pub spec fn Link.value_of(self, case: [Size]) -> Int {
  if @to is some(attribute) and attribute < case.size { case[attribute] } else { 0 }
}

// The new case has one of the link's new values.
pub spec fn Link.fits(self, case: [Size]) -> Bool {
  (@to is not some(attribute) or attribute < case.size) and @value_of(case) < @sources.size
}

// The old value is a source of the new case's value.
pub spec fn Link.comes_from(self, case: [Size], source: Int) -> Bool {
  @fits(case) and @sources[@value_of(case)].has(source)
}

pub spec fn Link.is_certain(self) -> Bool {
  every each in @sources { has_at_most_one(each) }
}

pub spec fn has_at_most_one(values: BitSet) -> Bool {
  every s: Size {
    every t: Size {
      if values.has(s) and values.has(t) { s == t }
    }
  }
}

// The old case has a source of each of the new case's values. It may be impossible.
pub spec fn is_linked(links: [Link], case: [Size], old_case: [Size]) -> Bool {
  old_case.size == links.size and every a, link in links { link.comes_from(case, old_case[a]) }
}

// The old alternatives hold in every old case that's linked to the new one.
pub spec fn covers_all_linked(links: [Link], alternatives: [Alternative], case: [Size]) -> Bool {
  every old_case: List<Size> {
    if is_linked(links, case, old_case) { covers(alternatives, old_case) }
  }
}

// Has the first case's values for these attributes, and the second's for the rest.
pub spec fn spliced(attributes: BitSet, first: [Size], second: [Size]) -> [Size] {
  claim result.size == second.size
  claim every a in 0..second.size {
    result[a] == if attributes.has(a) and a < first.size { first[a] } else { second[a] }
  }

  range_list(0, second.size)
    .map(a => if attributes.has(a) and a < first.size { first[a] } else { second[a] })
}

// There's a link for each old attribute, and its sources are values of that attribute.
pub spec fn are_within(links: [Link], old_cases: Region) -> Bool {
  links.size == old_cases.values.size and every a, link in links {
    every each in link.sources {
      every s: Size { old_cases.values[a].has(s) or not each.has(s) }
    }
  }
}
