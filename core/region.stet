// A set of cases that's given by a set of values for each attribute.
//
// An Alternative says the same in less memory. A Region finds an attribute's values in one step, so
// it suits being compared with many alternatives.
import bitset { BitSet }
import ./alternative { Alternative, Restriction }

pub data Region { values: List<BitSet> }

// Returns the region of all cases, for attributes that have these numbers of values.
pub fn Region.whole(value_counts: [Size]) -> Region {
  claim result.values.size == value_counts.size
  claim every a, count in value_counts {
    every v: Size { result.values[a].has(v) == (v < count) }
  }

  Region { values: value_counts.map(count => BitSet.new().complement(count)) }
}

// Returns the part of the region where the alternative holds.
pub fn Region.within(take self, alternative: Alternative) -> Region {
  claim result.values.size == old @values.size
  claim every case: List<Size> {
    result.has(case) == ((old self).has(case) and alternative.accepts(case))
  }

  for restriction in alternative.restrictions {
    invariant @values.size == old @values.size

    @values[restriction.attribute].retain_all(restriction.values)
  }

  self
}

// Returns false only if the alternative holds nowhere in the region.
pub fn Region.meets(self, alternative: Alternative) -> Bool {
  claim result or @is_clear_of(alternative)
  claim result == not @misses(alternative)

  alternative.restrictions.all(each => each.values.has_any(@values[each.attribute]))
}

// Whether the restriction allows all of the region's values for its attribute.
pub fn Region.satisfies(self, restriction: Restriction) -> Bool {
  restriction.values.has_all(@values[restriction.attribute])
}

// Shrinks the region so that the alternative holds nowhere in it. Returns false, and changes
// nothing, if the alternative holds all over it.
pub fn Region.avoid(edit self, alternative: Alternative) -> Bool {
  claim every case: List<Size> {
    if @has(case) { (old self).has(case) }
  }

  claim if result { @is_clear_of(alternative) }

  unmet = alternative.restrictions.first_where(each => not @satisfies(each)) else return false
  @values[unmet.attribute].remove_all(unmet.values)
  true
}

// Returns none if the region is empty.
pub fn Region.first_case(self) -> List<Size>? {
  claim if result is some(case) { @has(case) }

  var case = List<Size>()
  for values in @values { case.push(try values.first_from(0)) }
  case
}

pub spec fn Region.has(self, case: [Size]) -> Bool {
  case.size == @values.size and every a in 0..case.size { @values[a].has(case[a]) }
}

// The alternative holds nowhere in the region.
pub spec fn Region.is_clear_of(self, alternative: Alternative) -> Bool {
  every case: List<Size> {
    if @has(case) { not alternative.accepts(case) }
  }
}

// One of the alternative's restrictions allows none of the region's values.
pub spec fn Region.misses(self, alternative: Alternative) -> Bool {
  any each in alternative.restrictions {
    each.attribute < @values.size
      and every v: Size { not (each.values.has(v) and @values[each.attribute].has(v)) }
  }
}

// The alternative allows all of the region's values.
pub spec fn Region.is_inside(self, alternative: Alternative) -> Bool {
  every a in 0..@values.size {
    every v: Size {
      if @values[a].has(v) { alternative.permits(a, v) }
    }
  }
}

pub spec fn Region.differs_only_in(self, other: Region, attribute: Int) -> Bool {
  @values.size == other.values.size
    and every a in 0..@values.size { a == attribute or identical(@values[a], other.values[a]) }
}

pub proof fn missed_is_clear(region: Region, alternative: Alternative) {
  require region.misses(alternative)
  claim region.is_clear_of(alternative)

  prove every each in alternative.restrictions {
    every case: List<Size> {
      if alternative.accepts(case) and each.attribute < case.size {
        each.values.has(case[each.attribute])
      }
    }
  }
}
