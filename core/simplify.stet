// Shortens a list of alternatives without changing its answer for any possible case.
import bitset { BitSet }
import ./alternative { Alternative, Restriction }
import ./search { Space }

// Returns alternatives that mean the same, none of which can be removed. The result is never longer
// than what was given, and simplifying it again leaves it as it is.
pub fn simplified(space: Space, alternatives: [Alternative]) -> List<Alternative> {
  var best = drop_redundant(space, alternatives)
  loop {
    var wide = widen_all(space, best)
    wide.sort_by(each => each.restrictions.size)
    next = trim_all(space, drop_redundant(space, wide))
    if length(space, next) >= length(space, best) { return best }
    best = next
  }
}

// How much there is to read: the alternatives, then their restrictions, then the values listed.
fn length(space: Space, alternatives: [Alternative]) -> (Int, Int, Int) {
  var restrictions = 0, values = 0
  for alternative in alternatives {
    restrictions += alternative.restrictions.size
    values += alternative.restrictions.sum(each => listed_count(space, each.attribute, each.values))
  }

  (alternatives.size, restrictions, values)
}

// A restriction is written as the values that it allows or those that it doesn't, whichever are
// fewer.
fn listed_count(space: Space, attribute: Size, values: BitSet) -> Int {
  allowed = values.count()
  min(allowed, space.cases.values[attribute].count() - allowed)
}

// Drops each alternative that the remaining ones cover. Those at the end are the first to go.
fn drop_redundant(space: Space, alternatives: [Alternative]) -> List<Alternative> {
  var kept = List<Alternative>()
  for at in reverse 0..alternatives.size {
    if space.find_gap(alternatives[at], alternatives[..at], kept) is not none {
      kept.push(alternatives[at])
    }
  }

  kept.reverse()
  kept
}

// Widens each alternative, apart from those that the ones before it have grown to cover.
fn widen_all(space: Space, alternatives: [Alternative]) -> List<Alternative> {
  var wide = List<Alternative>()
  for at, alternative in alternatives {
    if space.find_gap(alternative, wide, []) is none { continue }
    wide.push(widened(space, alternative, wide, alternatives[at..]))
  }

  wide
}

// Widens an alternative for as long as it stays inside the cover. Whole restrictions go first,
// since adding a value to one restriction can make it impossible to drop another.
fn widened(
  space: Space,
  alternative: Alternative,
  cover: [Alternative],
  more_cover: [Alternative],
) -> Alternative {
  var wide = alternative
  for restriction in alternative.restrictions {
    wider = wide.without(restriction.attribute)
    if space.find_gap(wider, cover, more_cover) is none { wide = wider }
  }

  for restriction in copy wide.restrictions {
    attribute = restriction.attribute

    // To add the only missing value would drop the restriction, which has been tried.
    if restriction.values.count() + 1 >= space.cases.values[attribute].count() { continue }
    wider = wide.without(attribute)
    wide = wider.narrowed(attribute, covered_values(space, wider, attribute, cover, more_cover))
  }

  wide
}

// Widening leaves values in an alternative that add nothing, because they're impossible there or
// another alternative has them. This takes them out again, unless that would be longer to write.
fn trim_all(space: Space, take alternatives: List<Alternative>) -> List<Alternative> {
  for at in 0..alternatives.size {
    alternatives[at] = trimmed(space, alternatives[at], alternatives[..at], alternatives[at + 1..])
  }

  alternatives
}

fn trimmed(
  space: Space,
  alternative: Alternative,
  before: [Alternative],
  after: [Alternative],
) -> Alternative {
  var narrow = alternative
  for restriction in alternative.restrictions {
    if restriction.values.count() == 1 { continue }
    attribute = restriction.attribute
    var needed = copy restriction.values
    needed.remove_all(covered_values(space, narrow, attribute, before, after))
    if listed_count(space, attribute, needed)
        <= listed_count(space, attribute, restriction.values) {
      narrow.narrow(attribute, needed)
    }
  }

  narrow
}

// Returns the values of the attribute for which the alternative has no gap.
fn covered_values(
  space: Space,
  alternative: Alternative,
  attribute: Size,
  cover: [Alternative],
  more_cover: [Alternative],
) -> BitSet {
  var values = space.cases.values[attribute]
  while space.find_gap((copy alternative).narrowed(attribute, values), cover, more_cover)
      is some(gap) {
    // The same gap usually rules out many values, and each would otherwise take a search.
    var covered = BitSet.new()
    for part in [cover, more_cover, space.impossible[..]] {
      for each in part { add_values_near(edit covered, each, gap, attribute) }
    }

    values.retain_all(covered)
  }

  values
}

// Adds each value that would make the alternative hold, if the case had it for this attribute.
fn add_values_near(edit values: BitSet, alternative: Alternative, case: [Size], attribute: Size) {
  is_near = alternative.restrictions.all(each => {
    each.attribute == attribute or each.values.has(case[each.attribute])
  })

  if is_near and alternative.values_of(attribute) is some(allowed) { values.add_all(allowed) }
}
