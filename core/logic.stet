// Not, and the removal of an attribute, on lists of alternatives.
//
// The results aren't simplified, and may give any answer for an impossible case.
import ./alternative { Alternative, all_permit, are_free_of, covers }
import ./clearing { clearing }
import ./search { find_gap }
import ./shortcut
import ./simplify
import ./space { Space }

pub fn negation(space: Space, alternatives: [Alternative]) -> List<Alternative> {
  claim every case: List<Size> {
    if space.is_possible(case) { covers(result, case) != covers(alternatives, case) }
  }

  negation_within(space, alternatives, Int.max_value()) else panic("no list is that long")
}

// Grows an alternative around each case that's still missing. De Morgan's laws would be shorter to
// write, but multiply out to a huge list even where the answer is small.
//
// Returns none if that takes more alternatives than the limit.
pub fn negation_within(
  space: Space,
  alternatives: [Alternative],
  limit: Int,
) -> List<Alternative>? {
  claim if result is some(found) {
    every case: List<Size> {
      if space.is_possible(case) { covers(found, case) != covers(alternatives, case) }
    }
  }

  var found = List<Alternative>(), unsearched: List<Alternative> = [Alternative.anything()]
  var short = List<Alternative>(), is_complete = false
  while unsearched.pop() is some(part) {
    invariant every each: List<Size> {
      if space.is_possible(each) {
        if covers(alternatives, each) {
          not covers(found, each)
        } else {
          covers(found, each) or covers(unsearched, each)
        }
      }
    }

    invariant every each in short { shortcut.avoids(space, each, alternatives) }
    invariant every each: List<Size> {
      if is_complete and space.is_possible(each) {
        covers(alternatives, each) or covers(short, each)
      }
    }

    case = find_gap(space, part, alternatives, found) else continue
    if found.size >= limit { return none }
    while not is_complete and short.size < shortcut.allowance(space, alternatives, found.size) {
      missing = find_gap(space, Alternative.anything(), alternatives, short) else {
        is_complete = true
        break
      }

      short.push(shortcut.piece(space, Alternative.anything(), missing, alternatives, short))
    }

    if is_complete and found.size >= shortcut.patience { return short }
    piece = clearing(space, case, alternatives)

    // Searching the whole part again would retrace all the ground that's been covered.
    unsearched.append(difference(space, part, piece))
    found.push(piece)
  }

  if is_complete and simplify.comes_out_shorter(space, short, found) { short } else { found }
}

// Splits the cases where `whole` holds and `piece` doesn't into alternatives that don't overlap.
fn difference(space: Space, whole: Alternative, piece: Alternative) -> List<Alternative> {
  claim every case: List<Size> {
    if space.cases.has(case) and whole.accepts(case) { piece.accepts(case) or covers(result, case) }
  }

  claim every case: List<Size> {
    if covers(result, case) { whole.accepts(case) }
  }

  var parts = List<Alternative>(), rest = whole
  for at, restriction in piece.restrictions {
    invariant every a: Size {
      every v: Size {
        rest.permits(a, v) == (whole.permits(a, v) and all_permit(piece.restrictions[..at], a, v))
      }
    }

    invariant every case: List<Size> {
      if space.cases.has(case) and whole.accepts(case) { rest.accepts(case) or covers(parts, case) }
    }

    var others = copy space.cases.values[restriction.attribute]
    others.remove_all(restriction.values)
    parts.push(rest.narrowed(restriction.attribute, others))
    rest.narrow(restriction.attribute, restriction.values)
  }

  parts
}

// The result holds in a case if some value of the attribute makes the case possible and makes one
// of the alternatives hold.
//
// Just deleting the attribute's restrictions would be wrong. A simplified alternative may take in
// impossible cases, and those would then count for their possible neighbors.
pub fn removal(space: Space, alternatives: [Alternative], attribute: Size) -> List<Alternative> {
  require attribute < space.cases.values.size
  claim every case: List<Size> {
    if space.is_possible(case) {
      covers(result, case) == covers_a_neighbor(space, alternatives, attribute, case)
    }
  }

  claim are_free_of(result, attribute)

  // There can be 2^n ways around n obstacles, so the alternatives that need none go first. They may
  // cover the rest.
  var found = List<Alternative>()
  for alternative in alternatives {
    if has_free_value(space, alternatives, alternative, attribute) {
      found.push(alternative.without(attribute))
    }
  }

  for at, alternative in alternatives {
    invariant every each: List<Size> {
      if space.is_possible(each) and covers(found, each) {
        covers_a_neighbor(space, alternatives, attribute, each)
      }
    }

    invariant every each: List<Size> {
      if space.is_possible(each) and covers(alternatives[..at], each) { covers(found, each) }
    }

    invariant are_free_of(found, attribute)

    if find_gap(space, alternative, found, []) is none { continue }
    found.append(removal_from(space, alternatives, alternative, attribute, found))
  }

  found
}

// Returns pieces of a removal that cover the rest of one alternative, beyond what's been found.
fn removal_from(
  space: Space,
  alternatives: [Alternative],
  alternative: Alternative,
  attribute: Size,
  found: [Alternative],
) -> List<Alternative> {
  proved require attribute < space.cases.values.size and every case: List<Size> {
    if alternative.accepts(case) { covers(alternatives, case) }
  }

  claim every each in result { is_removed_from(space, alternatives, attribute, each) }
  claim every case: List<Size> {
    if space.is_possible(case) and alternative.accepts(case) {
      covers(found, case) or covers(result, case)
    }
  }

  obstacles = obstacles_to(space, alternatives, alternative, attribute)
  var quick = List<Alternative>(), short = List<Alternative>(), is_complete = false
  var unsearched: List<Alternative> = [alternative]
  while unsearched.pop() is some(part) {
    // Both lists only ever hold right pieces, so either will do once it's complete.
    invariant every each in quick { is_removed_from(space, alternatives, attribute, each) }
    invariant every each in short { is_removed_from(space, alternatives, attribute, each) }
    invariant every each: List<Size> {
      if is_complete and space.is_possible(each) and alternative.accepts(each) {
        covers(found, each) or covers(short, each)
      }
    }

    invariant every each: List<Size> {
      if space.is_possible(each) {
        if covers(unsearched, each) {
          alternative.accepts(each)
        } else {
          not alternative.accepts(each) or covers(found, each) or covers(quick, each)
        }
      }
    }

    case = find_gap(space, part, found, quick) else continue
    while not is_complete and short.size < shortcut.allowance(space, obstacles, quick.size) {
      missing = find_gap(space, alternative, found, short) else {
        is_complete = true
        break
      }

      covered = copy found + short[..]
      piece = shortcut.removal_piece(space, obstacles, alternative, attribute, missing, covered)
      prove every each: List<Size> {
        if space.is_possible(each) and piece.accepts(each) {
          covers_a_neighbor(space, alternatives, attribute, each)
        }
      } by {
        neighbor = each.with_item_at(attribute, missing[attribute])
        prove are_neighbors(each, neighbor, attribute) and are_neighbors(each, each, attribute)
      }

      short.push(piece)
    }

    if is_complete and quick.size >= shortcut.patience { return short }
    var piece = clearing(space, case, obstacles)
    piece.intersect(alternative)
    prove every each: List<Size> {
      if space.is_possible(each) and piece.accepts_apart_from(attribute, each) {
        covers_a_neighbor(space, alternatives, attribute, each)
      }
    } by {
      neighbor = each.with_item_at(attribute, case[attribute])
      prove piece.accepts(neighbor)
    }

    freed = piece.without(attribute)
    unsearched.append(difference(space, part, freed))
    quick.push(freed)
  }

  if is_complete and simplify.comes_out_shorter(space, short, quick) { short } else { quick }
}

// Whether the alternative allows a value of the attribute that no obstacle involves.
fn has_free_value(
  space: Space,
  alternatives: [Alternative],
  alternative: Alternative,
  attribute: Size,
) -> Bool {
  proved require attribute < space.cases.values.size and every case: List<Size> {
    if alternative.accepts(case) { covers(alternatives, case) }
  }

  claim every case: List<Size> {
    if result and space.is_possible(case) and alternative.accepts_apart_from(attribute, case) {
      covers_a_neighbor(space, alternatives, attribute, case)
    }
  }

  var free = copy (alternative.values_of(attribute) else return true)
  free.retain_all(space.cases.values[attribute])
  obstacles = obstacles_to(space, alternatives, alternative, attribute)
  for at, obstacle in obstacles {
    invariant every v: Size {
      if free.has(v) {
        space.cases.values[attribute].has(v)
          and alternative.permits(attribute, v)
          and every each in obstacles[..at] { not each.permits(attribute, v) }
      }
    }

    free.remove_all(obstacle.values_of(attribute) else panic("an obstacle restricts the attribute"))
  }

  value = free.first_from(0) else return false
  prove every case: List<Size> {
    if space.is_possible(case) and alternative.accepts_apart_from(attribute, case) {
      covers_a_neighbor(space, alternatives, attribute, case)
    }
  } by {
    neighbor = case.with_item_at(attribute, value)
    prove are_neighbors(case, neighbor, attribute) and are_neighbors(case, case, attribute)
  }

  true
}

// Returns the rules that matter to removing the attribute from this alternative. Each rules out one
// of its cases that has a possible neighbor, which none of `alternatives` covers.
fn obstacles_to(
  space: Space,
  alternatives: [Alternative],
  alternative: Alternative,
  attribute: Size,
) -> List<Alternative> {
  proved require attribute < space.cases.values.size
  claim every case: List<Size> {
    if covers(result, case) { covers(space.rules, case) }
  }

  claim every case: List<Size> {
    if alternative.accepts(case) and has_uncovered_neighbor(space, alternatives, attribute, case) {
      covers(result, case) == covers(space.rules, case)
    }
  }

  var obstacles = List<Alternative>(), neighbor: List<Size>? = none
  for at, rule in space.rules {
    invariant every case: List<Size> {
      if alternative.accepts(case)
          and has_uncovered_neighbor(space, alternatives, attribute, case)
          and covers(space.rules[..at], case) {
        covers(obstacles, case)
      }
    }

    values = rule.values_of(attribute) else continue
    if not (alternative.values_of(attribute)?.has_any(values) else true) { continue }
    var near = alternative.without(attribute)
    near.intersect(rule.without(attribute))

    // The last neighbor often serves again, which saves a search.
    if not (neighbor is some(case) and near.holds(case)) {
      neighbor = find_gap(space, near, alternatives, []) else continue
    }

    obstacles.push(rule)
  }

  obstacles
}

// The alternatives hold in some possible case that's the same as this one, apart from the
// attribute.
pub spec fn covers_a_neighbor(
  space: Space,
  alternatives: [Alternative],
  attribute: Int,
  case: [Size],
) -> Bool {
  any neighbor: List<Size> {
    are_neighbors(case, neighbor, attribute)
      and space.is_possible(neighbor)
      and covers(alternatives, neighbor)
  }
}

// The piece doesn't restrict the attribute, and only holds where the removal should.
spec fn is_removed_from(
  space: Space,
  alternatives: [Alternative],
  attribute: Int,
  piece: Alternative,
) -> Bool {
  not piece.mentions(attribute) and every case: List<Size> {
    if space.is_possible(case) and piece.accepts(case) {
      covers_a_neighbor(space, alternatives, attribute, case)
    }
  }
}

spec fn has_uncovered_neighbor(
  space: Space,
  alternatives: [Alternative],
  attribute: Int,
  case: [Size],
) -> Bool {
  any neighbor: List<Size> {
    are_neighbors(neighbor, case, attribute)
      and space.is_possible(neighbor)
      and not covers(alternatives, neighbor)
  }
}

spec fn are_neighbors(first: [Size], second: [Size], attribute: Int) -> Bool {
  first.size == second.size and every a in 0..first.size { a == attribute or first[a] == second[a] }
}
