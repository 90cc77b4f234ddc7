// Joins up alternatives that each have some cases cut out of them.
import ./alternative { Alternative }
import ./logic
import ./search { Space }

// The cases where `wanted` holds and no obstacle does.
pub data Difference { wanted: Alternative, obstacles: List<Alternative> }

// There can be 2^n ways around n obstacles, so this leaves out each one that would only cut out
// cases that are impossible, or that `known` has anyway.
pub fn Difference.new(
  space: Space,
  wanted: Alternative,
  unwanted: [Alternative],
  known: [Alternative],
) -> Difference {
  overlaps = logic.conjunction(space, [wanted], unwanted)
  Difference {
    wanted,
    obstacles: overlaps.filter(each => space.find_gap(each, known, []) is not none),
  }
}

// The result holds where one of the differences does, or one of the known alternatives.
pub fn union(space: Space, differences: [Difference], known: [Alternative]) -> List<Alternative> {
  // Those with no obstacles go first, since they may cover what the others would have to go around.
  var found = differences.filter(each => each.obstacles.is_empty()).map(each => each.wanted)
  for each in differences {
    if not each.obstacles.is_empty() { found.append(pieces(space, each, found + known)) }
  }

  found + known
}

// The result may give any answer for a case that's known.
fn pieces(space: Space, difference: Difference, known: [Alternative]) -> List<Alternative> {
  wanted = difference.wanted
  unknown = Space { cases: space.cases.within(wanted), impossible: copy space.impossible + known }
  obstacles = difference.obstacles.filter(each => unknown.find_gap(each, [], []) is not none)
  logic.conjunction(space, [wanted], logic.negation(unknown, obstacles))
}
