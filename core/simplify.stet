// Shortens a list of alternatives without changing its answer for any possible case.
import bitset { BitSet }
import ./alternative { Alternative, are_free_of, covers }
import ./search { find_gap }
import ./space { Space }

// Returns alternatives that mean the same, none of which can be removed. The result is never longer
// than what was given, and simplifying it again leaves it as it is.
pub fn simplified(space: Space, alternatives: [Alternative]) -> List<Alternative> {
  claim mean_the_same(space, result, alternatives)
  claim all_needed(space, result)
  claim result.size <= alternatives.size
  claim mentions_no_more(result, alternatives)

  var best = drop_redundant(space, alternatives)
  loop {
    var wide = widen_all(space, best)
    wide.sort_by(each => each.restrictions.size)
    next = trim_all(space, drop_redundant(space, wide))
    if complexity(space, next) >= complexity(space, best) { return best }
    best = next
  }
}

// Whether the first list would be shorter than the second, once both were simplified.
pub fn comes_out_shorter(space: Space, first: [Alternative], second: [Alternative]) -> Bool {
  complexity(space, simplified(space, first)) < complexity(space, simplified(space, second))
}

// What simplifying tries to lower: the number of alternatives, then of their restrictions, then of
// values. Here that's what "shorter" means. It isn't the length of the text, which may have ranges.
fn complexity(space: Space, alternatives: [Alternative]) -> (Int, Int, Int) {
  var restrictions = 0, values = 0
  for alternative in alternatives {
    restrictions += alternative.restrictions.size
    values += alternative.restrictions.sum(each => smaller_side(space, each.attribute, each.values))
  }

  (alternatives.size, restrictions, values)
}

// Counts the values that a restriction allows or those that it doesn't, whichever are fewer.
fn smaller_side(space: Space, attribute: Size, values: BitSet) -> Int {
  allowed = values.count()
  min(allowed, space.cases.values[attribute].count() - allowed)
}

// Drops each alternative that the remaining ones cover. Those at the end are the first to go.
fn drop_redundant(space: Space, take alternatives: List<Alternative>) -> List<Alternative> {
  claim mean_the_same(space, result, old alternatives)
  claim all_needed(space, result)
  claim result.size <= old alternatives.size
  claim mentions_no_more(result, old alternatives)

  for at in reverse 0..alternatives.size {
    invariant every i in at..alternatives.size { is_needed(space, alternatives, i) }

    gap = find_gap(space, alternatives[at], alternatives[..at], alternatives[at + 1..])
    if gap is some(case) {
      prove is_only_one(space, alternatives, at, case)
    } else {
      _ = alternatives.remove(at)
    }
  }

  alternatives
}

// Widens each alternative, apart from those that the ones before it have grown to cover.
fn widen_all(space: Space, alternatives: [Alternative]) -> List<Alternative> {
  claim mean_the_same(space, result, alternatives)
  claim mentions_no_more(result, alternatives)

  var wide = List<Alternative>()
  for at, alternative in alternatives {
    invariant every case: List<Size> {
      if space.is_possible(case) {
        covers(alternatives, case) == (covers(wide, case) or covers(alternatives[at..], case))
      }
    }

    if find_gap(space, alternative, wide, []) is none { continue }
    wide.push(widened(space, alternative, wide, alternatives[at..]))
  }

  wide
}

// Widens an alternative for as long as it stays inside the cover. Whole restrictions go first,
// since adding a value to one restriction can make it impossible to drop another.
fn widened(
  space: Space,
  alternative: Alternative,
  cover: [Alternative],
  more_cover: [Alternative],
) -> Alternative {
  claim if is_within(space, alternative, cover, more_cover) {
    is_within(space, result, cover, more_cover) and contains(space, result, alternative)
  }

  claim every a: Size { alternative.mentions(a) or not result.mentions(a) }

  var wide = alternative
  for restriction in alternative.restrictions {
    invariant if is_within(space, alternative, cover, more_cover) {
      is_within(space, wide, cover, more_cover) and contains(space, wide, alternative)
    }

    wider = wide.without(restriction.attribute)
    if find_gap(space, wider, cover, more_cover) is none { wide = wider }
  }

  for restriction in copy wide.restrictions {
    attribute = restriction.attribute
    var missing = copy space.cases.values[attribute]
    missing.remove_all(restriction.values)

    // To add the only missing value would drop the restriction, which has been tried.
    if missing.count() <= 1 { continue }
    wide.widen(attribute, covered_values(space, wide, attribute, missing, cover, more_cover))
  }

  wide
}

// Widening leaves values in an alternative that add nothing, because they're impossible there or
// another alternative has them. This takes them out again, unless that raises the complexity.
fn trim_all(space: Space, take alternatives: List<Alternative>) -> List<Alternative> {
  claim mean_the_same(space, result, old alternatives)
  claim if all_needed(space, old alternatives) { all_needed(space, result) }
  claim mentions_no_more(result, old alternatives)

  for at in 0..alternatives.size {
    // A case that only one alternative holds in is never trimmed away, so each stays needed.
    invariant every i in 0..alternatives.size {
      every case: List<Size> {
        if is_only_one(space, old alternatives, i, case) {
          is_only_one(space, alternatives, i, case)
        }
      }
    }

    alternatives[at] = trimmed(space, alternatives[at], alternatives[..at], alternatives[at + 1..])
  }

  alternatives
}

fn trimmed(
  space: Space,
  alternative: Alternative,
  before: [Alternative],
  after: [Alternative],
) -> Alternative {
  claim contains(space, alternative, result)
  claim every case: List<Size> {
    if space.is_possible(case) and alternative.accepts(case) {
      result.accepts(case) or covers(before, case) or covers(after, case)
    }
  }

  claim every a: Size { alternative.mentions(a) or not result.mentions(a) }

  var narrow = alternative
  for restriction in alternative.restrictions {
    invariant contains(space, alternative, narrow)

    if restriction.values.count() == 1 { continue }
    attribute = restriction.attribute
    var needed = copy restriction.values
    needed.remove_all(covered_values(space, narrow, attribute, restriction.values, before, after))
    if smaller_side(space, attribute, needed)
        <= smaller_side(space, attribute, restriction.values) {
      narrow.narrow(attribute, needed)
    }
  }

  narrow
}

// Returns the candidates that would leave the alternative with no gap, if it restricted the
// attribute to them instead.
pub fn covered_values(
  space: Space,
  alternative: Alternative,
  attribute: Size,
  candidates: BitSet,
  cover: [Alternative],
  more_cover: [Alternative],
) -> BitSet {
  claim every case: List<Size> {
    if space.is_possible(case)
        and alternative.accepts_apart_from(attribute, case)
        and (attribute >= case.size or result.has(case[attribute])) {
      covers(cover, case) or covers(more_cover, case)
    }
  }

  var values = candidates
  loop {
    trial = (copy alternative).without(attribute).narrowed(attribute, values)
    gap = find_gap(space, trial, cover, more_cover) else return values

    // The same gap usually rules out many values, and each would otherwise take a search.
    var covered = BitSet.new()
    for part in [cover, more_cover, space.rules[..]] {
      for each in part { add_values_near(edit covered, each, gap, attribute) }
    }

    values.retain_all(covered)
  }
}

// Adds each value that would make the alternative hold, if the case had it for this attribute.
fn add_values_near(edit values: BitSet, alternative: Alternative, case: [Size], attribute: Size) {
  is_near = alternative.restrictions.all(each => {
    each.attribute == attribute or each.values.has(case[each.attribute])
  })

  if is_near and alternative.values_of(attribute) is some(allowed) { values.add_all(allowed) }
}

// The two lists give the same answer for every possible case.
pub spec fn mean_the_same(space: Space, first: [Alternative], second: [Alternative]) -> Bool {
  every case: List<Size> {
    if space.is_possible(case) { covers(first, case) == covers(second, case) }
  }
}

// The first list mentions no attribute that the second doesn't.
pub spec fn mentions_no_more(first: [Alternative], second: [Alternative]) -> Bool {
  every a: Size {
    if are_free_of(second, a) { are_free_of(first, a) }
  }
}

// Removing any one alternative would change the answer for some possible case.
pub spec fn all_needed(space: Space, alternatives: [Alternative]) -> Bool {
  every at in 0..alternatives.size { is_needed(space, alternatives, at) }
}

spec fn is_needed(space: Space, alternatives: [Alternative], at: Int) -> Bool {
  any case: List<Size> { is_only_one(space, alternatives, at, case) }
}

// The case is possible, and the alternative at this position is the only one that holds in it.
spec fn is_only_one(space: Space, alternatives: [Alternative], at: Int, case: [Size]) -> Bool {
  space.is_possible(case)
    and 0 <= at < alternatives.size
    and alternatives[at].accepts(case)
    and every other in 0..alternatives.size { other == at or not alternatives[other].accepts(case) }
}

spec fn contains(space: Space, outer: Alternative, inner: Alternative) -> Bool {
  every case: List<Size> {
    if space.is_possible(case) and inner.accepts(case) { outer.accepts(case) }
  }
}

spec fn is_within(
  space: Space,
  alternative: Alternative,
  cover: [Alternative],
  more_cover: [Alternative],
) -> Bool {
  every case: List<Size> {
    if space.is_possible(case) and alternative.accepts(case) {
      covers(cover, case) or covers(more_cover, case)
    }
  }
}
