// And, not, comparison and the removal of an attribute, on lists of alternatives. Or just joins two
// lists.
//
// The results aren't simplified, and may give any answer for an impossible case.
import bitset { BitSet }
import ./alternative { Alternative }
import ./region { Region }
import ./search { Space }

pub fn conjunction(space: Space, left: [Alternative], right: [Alternative]) -> List<Alternative> {
  var products = List<Alternative>()
  for first in left {
    region = (copy space.cases).within(first)
    for second in right {
      if not region.meets(second) { continue }
      var product = first
      product.intersect(second)
      products.push(product)
    }
  }

  products
}

// Grows an alternative around each case that's still missing. De Morgan's laws would be shorter to
// write, but multiply out to a huge list even where the answer is small.
pub fn negation(space: Space, alternatives: [Alternative]) -> List<Alternative> {
  var found = List<Alternative>(), unsearched: List<Alternative> = [Alternative.anything()]
  while unsearched.pop() is some(part) {
    case = space.find_gap(part, alternatives, found) else continue
    piece = clearing(space, case, alternatives)

    // Searching the whole part again would retrace all the ground that's been covered.
    unsearched.append(difference(space, part, piece))
    found.push(piece)
  }

  found
}

// Splits the cases where `whole` holds and `piece` doesn't into alternatives that don't overlap.
fn difference(space: Space, whole: Alternative, piece: Alternative) -> List<Alternative> {
  var parts = List<Alternative>(), rest = whole
  for restriction in piece.restrictions {
    var others = copy space.cases.values[restriction.attribute]
    others.remove_all(restriction.values)
    parts.push(rest.narrowed(restriction.attribute, others))
    rest.narrow(restriction.attribute, restriction.values)
  }

  parts
}

// The result holds in a case if some value of the attribute makes the case possible and makes one
// of the alternatives hold.
//
// Just deleting the attribute's restrictions would be wrong. A simplified alternative may take in
// impossible cases, and those would then count for their possible neighbors.
pub fn removal(space: Space, alternatives: [Alternative], attribute: Size) -> List<Alternative> {
  // The other impossible combinations don't depend on the attribute, so they can't get in that way.
  obstacles = space.impossible.filter(each => each.values_of(attribute) is not none)

  var found = List<Alternative>()
  for alternative in alternatives {
    while space.find_gap(alternative, found, []) is some(case) {
      var piece = clearing(space, case, obstacles)
      piece.intersect(alternative)
      found.push(piece.without(attribute))
    }
  }

  found
}

// Returns a possible case where `left` holds and `right` doesn't, or none if there isn't one.
pub fn only_in(space: Space, left: [Alternative], right: [Alternative]) -> List<Size>? {
  for alternative in left {
    if space.find_gap(alternative, right, []) is some(case) { return case }
  }

  none
}

// Returns a wide alternative that holds in the case, and in no case where an obstacle does. No
// obstacle may hold in the case itself.
fn clearing(space: Space, case: [Size], obstacles: [Alternative]) -> Alternative {
  var region = Region { values: case.map(value => BitSet.of([value])) }

  // Whole attributes are freed first, since adding a value to one can stop another being freed.
  var restricted = List<Size>()
  for attribute, value in case {
    region.values[attribute] = space.cases.values[attribute]
    if obstacles.any(obstacle => region.meets(obstacle)) {
      region.values[attribute] = BitSet.of([value])
      restricted.push(attribute)
    }
  }

  var clear = Alternative.anything()
  for attribute in restricted {
    region.values[attribute] = space.cases.values[attribute]
    for obstacle in obstacles {
      if region.meets(obstacle) and obstacle.values_of(attribute) is some(blocked) {
        region.values[attribute].remove_all(blocked)
      }
    }

    clear.narrow(attribute, region.values[attribute])
  }

  clear
}
