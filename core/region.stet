// A set of cases that's given by a set of values for each attribute.
//
// An Alternative says the same in less memory. A Region finds an attribute's values in one step, so
// it suits being compared with many alternatives.
import bitset { BitSet }
import ./alternative { Alternative, Restriction }

pub data Region { values: List<BitSet> }

// Returns the region of all cases, for attributes that have these numbers of values.
pub fn Region.whole(value_counts: [Size]) -> Region {
  Region { values: value_counts.map(count => BitSet.new().complement(count)) }
}

// Returns the part of the region where the alternative holds.
pub fn Region.within(take self, alternative: Alternative) -> Region {
  for restriction in alternative.restrictions {
    @values[restriction.attribute].retain_all(restriction.values)
  }

  self
}

// Returns false only if the alternative holds nowhere in the region.
pub fn Region.meets(self, alternative: Alternative) -> Bool {
  alternative.restrictions.all(each => each.values.has_any(@values[each.attribute]))
}

// Whether the restriction allows all of the region's values for its attribute.
pub fn Region.satisfies(self, restriction: Restriction) -> Bool {
  restriction.values.has_all(@values[restriction.attribute])
}

// Shrinks the region so that the alternative holds nowhere in it. Returns false, and changes
// nothing, if the alternative holds all over it.
pub fn Region.avoid(edit self, alternative: Alternative) -> Bool {
  unmet = alternative.restrictions.first_where(each => not @satisfies(each)) else return false
  @values[unmet.attribute].remove_all(unmet.values)
  true
}

// Returns none if the region is empty.
pub fn Region.first_case(self) -> List<Size>? {
  var case = List<Size>()
  for values in @values { case.push(try values.first_from(0)) }
  case
}
