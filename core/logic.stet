// And, not, comparison and the removal of an attribute, on lists of alternatives. Or just joins two
// lists.
//
// The results aren't simplified, and may give any answer for an impossible case.
import bitset { BitSet }
import ./alternative { Alternative, all_permit, covers }
import ./region { Region, missed_is_clear }
import ./search { Space }

pub fn conjunction(space: Space, left: [Alternative], right: [Alternative]) -> List<Alternative> {
  claim every case: List<Size> {
    if space.is_possible(case) {
      covers(result, case) == (covers(left, case) and covers(right, case))
    }
  }

  var products = List<Alternative>()
  for i, first in left {
    region = (copy space.cases).within(first)
    for j, second in right {
      invariant every case: List<Size> {
        if space.is_possible(case) {
          covers(products, case)
            == (covers(left[..i], case) and covers(right, case)
              or first.accepts(case) and covers(right[..j], case))
        }
      }

      if not region.meets(second) { continue }
      var product = first
      product.intersect(second)
      products.push(product)
    }
  }

  products
}

// Grows an alternative around each case that's still missing. De Morgan's laws would be shorter to
// write, but multiply out to a huge list even where the answer is small.
pub fn negation(space: Space, alternatives: [Alternative]) -> List<Alternative> {
  claim every case: List<Size> {
    if space.is_possible(case) { covers(result, case) != covers(alternatives, case) }
  }

  var found = List<Alternative>(), unsearched: List<Alternative> = [Alternative.anything()]
  while unsearched.pop() is some(part) {
    invariant every each: List<Size> {
      if space.is_possible(each) {
        if covers(alternatives, each) {
          not covers(found, each)
        } else {
          covers(found, each) or covers(unsearched, each)
        }
      }
    }

    case = space.find_gap(part, alternatives, found) else continue
    piece = clearing(space, case, alternatives)

    // Searching the whole part again would retrace all the ground that's been covered.
    unsearched.append(difference(space, part, piece))
    found.push(piece)
  }

  found
}

// Splits the cases where `whole` holds and `piece` doesn't into alternatives that don't overlap.
fn difference(space: Space, whole: Alternative, piece: Alternative) -> List<Alternative> {
  claim every case: List<Size> {
    if space.cases.has(case) and whole.accepts(case) { piece.accepts(case) or covers(result, case) }
  }

  var parts = List<Alternative>(), rest = whole
  for at, restriction in piece.restrictions {
    invariant every a: Size {
      every v: Size {
        rest.permits(a, v) == (whole.permits(a, v) and all_permit(piece.restrictions[..at], a, v))
      }
    }

    invariant every case: List<Size> {
      if space.cases.has(case) and whole.accepts(case) { rest.accepts(case) or covers(parts, case) }
    }

    var others = copy space.cases.values[restriction.attribute]
    others.remove_all(restriction.values)
    parts.push(rest.narrowed(restriction.attribute, others))
    rest.narrow(restriction.attribute, restriction.values)
  }

  parts
}

// The result holds in a case if some value of the attribute makes the case possible and makes one
// of the alternatives hold.
//
// Just deleting the attribute's restrictions would be wrong. A simplified alternative may take in
// impossible cases, and those would then count for their possible neighbors.
pub fn removal(space: Space, alternatives: [Alternative], attribute: Size) -> List<Alternative> {
  require attribute < space.cases.values.size
  claim every case: List<Size> {
    if space.is_possible(case) {
      covers(result, case) == covers_a_neighbor(space, alternatives, attribute, case)
    }
  }

  // The other impossible combinations don't depend on the attribute, so they can't get in that way.
  obstacles = space.impossible.filter(each => each.values_of(attribute) is not none)

  var found = List<Alternative>()
  for at, alternative in alternatives {
    invariant every each: List<Size> {
      if space.is_possible(each) and covers(found, each) {
        covers_a_neighbor(space, alternatives, attribute, each)
      }
    }

    invariant every each: List<Size> {
      if space.is_possible(each) and covers(alternatives[..at], each) { covers(found, each) }
    }

    invariant every each in found {
      every v: Size { each.permits(attribute, v) }
    }

    while space.find_gap(alternative, found, []) is some(case) {
      var piece = clearing(space, case, obstacles)
      piece.intersect(alternative)
      prove every each: List<Size> {
        if space.is_possible(each) and piece.accepts_apart_from(attribute, each) {
          covers_a_neighbor(space, alternatives, attribute, each)
        }
      } by {
        neighbor = each.with_item_at(attribute, case[attribute])
        prove piece.accepts(neighbor)
      }

      found.push(piece.without(attribute))
    }
  }

  found
}

// Returns a possible case where `left` holds and `right` doesn't, or none if there isn't one.
pub fn only_in(space: Space, left: [Alternative], right: [Alternative]) -> List<Size>? {
  claim if result is some(case) {
    space.is_possible(case) and covers(left, case) and not covers(right, case)
  } else {
    every case: List<Size> {
      if space.is_possible(case) and covers(left, case) { covers(right, case) }
    }
  }

  for alternative in left {
    if space.find_gap(alternative, right, []) is some(case) { return case }
  }

  none
}

// Returns a wide alternative that holds in the case, and in no case where an obstacle does.
fn clearing(space: Space, case: [Size], obstacles: [Alternative]) -> Alternative {
  proved require space.cases.has(case) and not covers(obstacles, case)
  claim result.accepts(case)
  claim every each: List<Size> {
    if space.cases.has(each) and result.accepts(each) { not covers(obstacles, each) }
  }

  var region = Region { values: case.map(value => BitSet.of([value])) }

  // Whole attributes are freed first, since adding a value to one can stop another being freed.
  var is_restricted = List<Bool>()
  for attribute in 0..case.size {
    invariant region.has(case) and misses_all(region, obstacles)
    invariant is_restricted.size == attribute
    invariant every a in 0..attribute {
      is_restricted[a] or identical(region.values[a], space.cases.values[a])
    }

    narrow = replace(edit region.values[attribute], space.cases.values[attribute])
    is_blocked = obstacles.any(obstacle => region.meets(obstacle))
    if is_blocked { region.values[attribute] = narrow }
    is_restricted.push(is_blocked)
  }

  var clear = Alternative.anything()
  for attribute in 0..case.size {
    invariant region.has(case) and misses_all(region, obstacles)
    invariant every a in attribute..case.size {
      is_restricted[a] or identical(region.values[a], space.cases.values[a])
    }

    invariant every a in 0..attribute {
      every v: Size {
        if space.cases.values[a].has(v) and clear.permits(a, v) { region.values[a].has(v) }
      }
    }

    if not is_restricted[attribute] { continue }
    open_up(edit region, attribute, space.cases.values[attribute], obstacles)
    clear.narrow(attribute, region.values[attribute])
  }

  prove every obstacle in obstacles { region.is_clear_of(obstacle) } by {
    missed_is_clear(region, obstacle)
  }

  clear
}

// Gives the attribute all of these values that keep the region away from the obstacles.
fn open_up(edit region: Region, attribute: Size, values: BitSet, obstacles: [Alternative]) {
  proved require attribute < region.values.size and misses_all(region, obstacles)
  claim misses_all(region, obstacles)
  claim region.differs_only_in(old region, attribute)
  claim every v: Size {
    if (old region).values[attribute].has(v) and values.has(v) { region.values[attribute].has(v) }
  }

  region.values[attribute] = values
  for obstacle in obstacles {
    invariant region.differs_only_in(old region, attribute)

    if not region.meets(obstacle) { continue }
    blocking = obstacle.restrictions.first_where(each => each.attribute == attribute) else continue
    region.values[attribute].remove_all(blocking.values)
  }
}

// The alternatives hold in some possible case that's the same as this one, apart from the
// attribute.
pub spec fn covers_a_neighbor(
  space: Space,
  alternatives: [Alternative],
  attribute: Int,
  case: [Size],
) -> Bool {
  any neighbor: List<Size> {
    are_neighbors(case, neighbor, attribute)
      and space.is_possible(neighbor)
      and covers(alternatives, neighbor)
  }
}

spec fn are_neighbors(first: [Size], second: [Size], attribute: Int) -> Bool {
  first.size == second.size and every a in 0..first.size { a == attribute or first[a] == second[a] }
}

spec fn misses_all(region: Region, obstacles: [Alternative]) -> Bool {
  every obstacle in obstacles { region.misses(obstacle) }
}
