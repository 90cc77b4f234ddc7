// Finds a gap, which is a possible case that none of some alternatives holds in.
//
// Every other question comes down to this one: whether an alternative can be widened or dropped,
// what a negation still lacks, and where two conditions differ. It's as hard as SAT, so the search
// branches where it has the fewest choices, and skips the branches that would fail the same way, or
// that have failed before.
import bitset { BitSet }
import ./alternative { Alternative, Restriction, covers }
import ./dead_ends { DeadEnds }
import ./region { Region }
import ./space { Space }

// A region either has a gap or is covered. The reason that it's covered is an alternative that
// contains the region and is itself covered. That's often much wider than the region, and then
// saves searching the rest of it.
type Outcome = gap(List<Size>) | covered(Alternative)

// Returns a possible case where `within` holds and nothing in `cover` or `more_cover` does, or none
// if there's no such case. The cover comes in two parts so that a caller needn't join them.
pub fn find_gap(
  space: Space,
  within: Alternative,
  cover: [Alternative],
  more_cover: [Alternative],
) -> List<Size>? {
  claim if result is some(case) {
    space.is_possible(case)
      and within.accepts(case)
      and not covers(cover, case)
      and not covers(more_cover, case)
  } else {
    every case: List<Size> {
      if space.is_possible(case) and within.accepts(case) {
        covers(cover, case) or covers(more_cover, case)
      }
    }
  }

  region = space.cases.within(within)
  if region.values.any(values => values.first_from(0) is none) { return none }

  var live = List<read Alternative>()
  add_meeting(edit live, region, cover)
  add_meeting(edit live, region, more_cover)
  add_meeting(edit live, region, space.rules)

  if guess_gap(region, live) is some(case) { return case }

  // The guess used up the region. It usually succeeds, so making it again is cheaper than a copy.
  var whole = space.cases.within(within)
  var dead_ends = DeadEnds.new(proof_only(live.map(each => copy each)), whole.values.size)
  match take search(edit whole, live, edit dead_ends) {
    :gap(case) => case
    :covered(_) => none
  }
}

// Adds the alternatives that may hold somewhere in the region.
fn add_meeting(edit live: List<read Alternative>, region: Region, alternatives: [Alternative]) {
  from alternatives

  claim every case: List<Size> {
    if region.has(case) {
      is_covered(live, case) == (is_covered(old live, case) or covers(alternatives, case))
    }
  }

  for each in alternatives {
    if region.meets(each) { live.push(each) }
  }
}

// Shrinks the region away from each alternative in turn, and gives up where a search would go back.
// Most gaps are found this way, in two passes over the alternatives and not one for each attribute.
fn guess_gap(take region: Region, live: [read Alternative]) -> List<Size>? {
  claim if result is some(case) { (old region).has(case) and not is_covered(live, case) }

  // An alternative that leaves no choice goes first.
  for each in live {
    if region.meets(each) and unmet_count(region, each, 2) <= 1 and not region.avoid(each) {
      return none
    }
  }

  for at, each in live {
    invariant every case: List<Size> {
      if region.has(case) { (old region).has(case) and not is_covered(live[..at], case) }
    }

    if region.meets(each) and not region.avoid(each) { return none }
  }

  region.first_case()
}

// Counts the restrictions that the region doesn't satisfy, but stops at `most`.
fn unmet_count(region: Region, alternative: Alternative, most: Size) -> Size {
  var count: Size = 0
  for each in alternative.restrictions {
    if count == most { break }
    if not region.satisfies(each) { count += 1 }
  }

  count
}

// Returns the first of the alternatives that have the fewest unmet restrictions.
fn find_nearest(region: Region, live: [read Alternative]) -> Size? {
  claim if result is some(at) { at < live.size } else { live.size == 0 }

  var nearest: Size? = none, fewest: Size = region.values.size
  for at, each in live {
    count = unmet_count(region, each, fewest)
    if count < fewest or nearest is none {
      nearest = at
      fewest = count
    }
  }

  nearest
}

// Searches a region that isn't empty, and leaves it as it was. `live` has the alternatives that may
// still hold in it. Each level of recursion settles one attribute, so it goes no deeper than there
// are attributes.
fn search(edit region: Region, live: [read Alternative], edit dead_ends: DeadEnds) -> Outcome {
  proved require is_same_search(region, live, dead_ends)
  claim identical(region, old region) and dead_ends.has_same_cover(old dead_ends)
  claim is_right(result, region, live, dead_ends)

  nearest = find_nearest(region, live)
    else return :gap(region.first_case() else panic("only a region that has a case is searched"))

  unmet = busiest_unmet(region, live, live[nearest]) else return :covered(live[nearest])

  values = copy region.values[unmet.attribute]

  // allow(may-not-terminate): the attribute is left with one value, and so is never unmet again.
  outcome = branch_on(unmet, values, edit region, live, edit dead_ends)
  region.values[unmet.attribute] = values
  outcome
}

// Of the restrictions that the region doesn't satisfy, returns the one whose attribute the most
// alternatives restrict. Settling that first often makes the other attributes needless.
fn busiest_unmet(
  region: Region,
  live: [read Alternative],
  alternative: Alternative,
) -> read Restriction? {
  from alternative

  claim if result is some(unmet) {
    any each in alternative.restrictions { identical(each, unmet) }
  } else {
    every each in alternative.restrictions { region.satisfies(each) }
  }

  if unmet_count(region, alternative, 2) <= 1 {
    return alternative.restrictions.first_where(each => not region.satisfies(each))
  }

  alternative.restrictions.max_by(each => {
    if region.satisfies(each) { return 0 }
    live.count(other => other.values_of(each.attribute) is not none)
  })
}

// Gives the attribute that `unmet` restricts each of its values in turn, and searches what's left.
// The caller has to put those values back in the region.
fn branch_on(
  unmet: Restriction,
  values: BitSet,
  edit region: Region,
  live: [read Alternative],
  edit dead_ends: DeadEnds,
) -> Outcome {
  proved require unmet.attribute < region.values.size
    and identical(values, region.values[unmet.attribute])
  proved require is_same_search(region, live, dead_ends)
  claim region.differs_only_in(old region, unmet.attribute)
  claim dead_ends.has_same_cover(old dead_ends)
  claim is_right(result, old region, live, dead_ends)

  attribute = unmet.attribute
  var untried = copy values, settled = BitSet.new(), reason = Alternative.anything()
  while next_value(untried, unmet.values) is some(value) {
    invariant region.differs_only_in(old region, attribute)
    invariant every v: Size {
      if untried.has(v) { values.has(v) }
    }

    invariant every v: Size {
      if values.has(v) { untried.has(v) or settled.has(v) }
    }

    invariant (old region).is_inside(reason)
    invariant every case: List<Size> {
      if case.size == region.values.size and reason.accepts(case) and settled.has(case[attribute]) {
        covers(dead_ends.cover, case)
      }
    }

    region.values[attribute] = BitSet.of([value])
    found = dead_ends.recall(attribute, value, region) else {
      match take search(edit region, allowing(live, attribute, value), edit dead_ends) {
        :gap(case) => return :gap(case)
        :covered(fresh) => {
          dead_ends.remember(attribute, value, fresh)
          fresh
        }
      }
    }

    // A reason that holds for all the values makes the other branches needless.
    allowed = found.values_of(attribute) else return :covered(found)
    if allowed.has_all(values) { return :covered(found) }

    untried.remove_all(allowed)
    settled.add_all(allowed)
    reason.intersect(found.without(attribute))
  }

  :covered(reason.narrowed(attribute, settled))
}

// Prefers a value that the nearest alternative doesn't allow, since a gap is likelier there.
fn next_value(untried: BitSet, allowed: BitSet) -> Size? {
  claim if result is some(value) {
    untried.has(value)
  } else {
    every v: Size { not untried.has(v) }
  }

  untried.iter().first_where(value => not allowed.has(value)) else untried.first_from(0)
}

// Those that restrict the attribute come first, so that the search follows a chain of rules from
// one end. Working in from both ends would give it a dead end to remember for each pair of values.
fn allowing(live: [read Alternative], attribute: Size, value: Size) -> List<read Alternative> {
  claim every case: List<Size> {
    if is_covered(result, case) { is_covered(live, case) }
  }

  claim every case: List<Size> {
    if attribute < case.size and case[attribute] == value and is_covered(live, case) {
      is_covered(result, case)
    }
  }

  var tied = List<read Alternative>(), others = List<read Alternative>()
  for each in live {
    match each.values_of(attribute) {
      some(values) => if values.has(value) { tied.push(each) }
      none => others.push(each)
    }
  }

  tied.append(others)
  tied
}

spec fn is_covered(live: [read Alternative], case: [Size]) -> Bool {
  any each in live { each.accepts(case) }
}

spec fn is_right(
  outcome: Outcome,
  region: Region,
  live: [read Alternative],
  dead_ends: DeadEnds,
) -> Bool {
  match outcome {
    :gap(case) => region.has(case) and not is_covered(live, case)
    :covered(reason) => region.is_inside(reason) and dead_ends.is_reason(reason)
  }
}

// The region and the live alternatives come from the search that the dead ends were found in.
spec fn is_same_search(region: Region, live: [read Alternative], dead_ends: DeadEnds) -> Bool {
  region.values.size == dead_ends.attribute_count and every case: List<Size> {
    if is_covered(live, case) { covers(dead_ends.cover, case) }
  }
}
