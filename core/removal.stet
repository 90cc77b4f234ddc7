// Removes an attribute from a list of alternatives.
//
// The result isn't simplified, and may give any answer for an impossible case.
import ./alternative { Alternative, are_free_of, covers }
import ./race { Goal }
import ./search { find_gap }
import ./space { Space }

// The result holds in a case if some value of the attribute makes the case possible and makes one
// of the alternatives hold.
//
// Just deleting the attribute's restrictions would be wrong. A simplified alternative may take in
// impossible cases, and those would then count for their possible neighbors.
pub fn removal(space: Space, alternatives: [Alternative], attribute: Size) -> List<Alternative> {
  require attribute < space.cases.values.size
  claim every case: List<Size> {
    if space.is_possible(case) {
      covers(result, case) == covers_a_neighbor(space, alternatives, attribute, case)
    }
  }

  claim are_free_of(result, attribute)

  // There can be 2^n ways around n obstacles, so the alternatives that need none go first. They may
  // cover the rest.
  var found = List<Alternative>()
  for alternative in alternatives {
    if has_free_value(space, alternatives, alternative, attribute) {
      found.push(alternative.without(attribute))
    }
  }

  for at, alternative in alternatives {
    invariant every each: List<Size> {
      if space.is_possible(each) and covers(found, each) {
        covers_a_neighbor(space, alternatives, attribute, each)
      }
    }

    invariant every each: List<Size> {
      if space.is_possible(each) and covers(alternatives[..at], each) { covers(found, each) }
    }

    invariant are_free_of(found, attribute)

    if find_gap(space, alternative, found, []) is none { continue }
    found.append(removal_from(space, alternatives, alternative, attribute, found))
  }

  found
}

// Returns pieces of a removal that cover the rest of one alternative, beyond what's been found.
fn removal_from(
  space: Space,
  alternatives: [Alternative],
  alternative: Alternative,
  attribute: Size,
  found: [Alternative],
) -> List<Alternative> {
  proved require attribute < space.cases.values.size and every case: List<Size> {
    if alternative.accepts(case) { covers(alternatives, case) }
  }

  claim every each in result { is_removed_from(space, alternatives, attribute, each) }
  claim every case: List<Size> {
    if space.is_possible(case) and alternative.accepts(case) {
      covers(found, case) or covers(result, case)
    }
  }

  obstacles = obstacles_to(space, alternatives, alternative, attribute)
  goal = Goal { area: alternative, skipped: found, obstacles, removed: attribute }
  goal.pieces_within(space, Int.max_value()) else panic("no list is that long")
}

// Whether the alternative allows a value of the attribute that no obstacle involves.
fn has_free_value(
  space: Space,
  alternatives: [Alternative],
  alternative: Alternative,
  attribute: Size,
) -> Bool {
  proved require attribute < space.cases.values.size and every case: List<Size> {
    if alternative.accepts(case) { covers(alternatives, case) }
  }

  claim every case: List<Size> {
    if result and space.is_possible(case) and alternative.accepts_apart_from(attribute, case) {
      covers_a_neighbor(space, alternatives, attribute, case)
    }
  }

  var free = copy (alternative.values_of(attribute) else return true)
  free.retain_all(space.cases.values[attribute])
  obstacles = obstacles_to(space, alternatives, alternative, attribute)
  for at, obstacle in obstacles {
    invariant every v: Size {
      if free.has(v) {
        space.cases.values[attribute].has(v)
          and alternative.permits(attribute, v)
          and every each in obstacles[..at] { not each.permits(attribute, v) }
      }
    }

    free.remove_all(obstacle.values_of(attribute) else panic("an obstacle restricts the attribute"))
  }

  value = free.first_from(0) else return false
  prove every case: List<Size> {
    if space.is_possible(case) and alternative.accepts_apart_from(attribute, case) {
      covers_a_neighbor(space, alternatives, attribute, case)
    }
  } by {
    neighbor = case.with_item_at(attribute, value)
    prove are_neighbors(case, neighbor, attribute) and are_neighbors(case, case, attribute)
  }

  true
}

// Returns the rules that matter to removing the attribute from this alternative. Each rules out one
// of its cases that has a possible neighbor, which none of `alternatives` covers.
fn obstacles_to(
  space: Space,
  alternatives: [Alternative],
  alternative: Alternative,
  attribute: Size,
) -> List<Alternative> {
  proved require attribute < space.cases.values.size
  claim every case: List<Size> {
    if covers(result, case) { covers(space.rules, case) }
  }

  claim every case: List<Size> {
    if alternative.accepts(case) and has_uncovered_neighbor(space, alternatives, attribute, case) {
      covers(result, case) == covers(space.rules, case)
    }
  }

  var obstacles = List<Alternative>(), neighbor: List<Size>? = none
  for at, rule in space.rules {
    invariant every case: List<Size> {
      if alternative.accepts(case)
          and has_uncovered_neighbor(space, alternatives, attribute, case)
          and covers(space.rules[..at], case) {
        covers(obstacles, case)
      }
    }

    values = rule.values_of(attribute) else continue
    if not (alternative.values_of(attribute)?.has_any(values) else true) { continue }
    var near = alternative.without(attribute)
    near.intersect(rule.without(attribute))

    // The last neighbor often serves again, which saves a search.
    if not (neighbor is some(case) and near.holds(case)) {
      neighbor = find_gap(space, near, alternatives, []) else continue
    }

    obstacles.push(rule)
  }

  obstacles
}

// The alternatives hold in some possible case that's the same as this one, apart from the
// attribute.
pub spec fn covers_a_neighbor(
  space: Space,
  alternatives: [Alternative],
  attribute: Int,
  case: [Size],
) -> Bool {
  any neighbor: List<Size> {
    are_neighbors(case, neighbor, attribute)
      and space.is_possible(neighbor)
      and covers(alternatives, neighbor)
  }
}

// The piece doesn't restrict the attribute, and only holds where the removal should.
spec fn is_removed_from(
  space: Space,
  alternatives: [Alternative],
  attribute: Int,
  piece: Alternative,
) -> Bool {
  not piece.mentions(attribute) and every case: List<Size> {
    if space.is_possible(case) and piece.accepts(case) {
      covers_a_neighbor(space, alternatives, attribute, case)
    }
  }
}

spec fn has_uncovered_neighbor(
  space: Space,
  alternatives: [Alternative],
  attribute: Int,
  case: [Size],
) -> Bool {
  any neighbor: List<Size> {
    are_neighbors(neighbor, case, attribute)
      and space.is_possible(neighbor)
      and not covers(alternatives, neighbor)
  }
}

spec fn are_neighbors(first: [Size], second: [Size], attribute: Int) -> Bool {
  first.size == second.size and every a in 0..first.size { a == attribute or first[a] == second[a] }
}
