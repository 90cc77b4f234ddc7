// Joins up alternatives that each have some cases cut out of them.
import ./alternative { Alternative, covers }
import ./conjunction { conjunction }
import ./negation { negation }
import ./search { find_gap }
import ./simplify
import ./space { Space }

// The cases where a wanted alternative holds and no obstacle does.
pub data Difference { wanted: List<Alternative>, obstacles: List<Alternative> }

// Returns the cases of `whole` that are in `within` and not in `unwanted`.
//
// There can be 2^n ways around n obstacles, so this leaves out each one that would only cut out
// cases that are impossible, or that `known` has anyway.
pub fn Difference.new(
  space: Space,
  whole: Alternative,
  within: [Alternative],
  unwanted: [Alternative],
  known: [Alternative],
) -> Difference {
  claim every case: List<Size> {
    if space.is_possible(case) and not covers(known, case) {
      result.holds(case)
        == (whole.accepts(case) and covers(within, case) and not covers(unwanted, case))
    }
  }

  overlaps = conjunction(space, [whole], unwanted)
  Difference {
    wanted: conjunction(space, [whole], within),
    obstacles: overlaps.filter(each => find_gap(space, each, known, []) is not none),
  }
}

// The result holds where one of the differences does, or one of the known alternatives.
pub fn union(space: Space, differences: [Difference], known: [Alternative]) -> List<Alternative> {
  claim every case: List<Size> {
    if space.is_possible(case) {
      covers(result, case) == (covers(known, case) or any_holds(differences, case))
    }
  }

  // Those with no obstacles go first, since they may cover what the others would have to go around.
  var found = List<Alternative>()
  for each in differences {
    if each.obstacles.is_empty() { found.extend(each.wanted) }
  }

  for at, each in differences {
    invariant every case: List<Size> {
      if space.is_possible(case) and not covers(known, case) {
        covers(found, case) == any i, done in differences {
          (i < at or done.obstacles.size == 0) and done.holds(case)
        }
      }
    }

    if not each.obstacles.is_empty() { found.append(pieces(space, each, found, known)) }
  }

  found + known
}

// The result may give any answer for a case that's been found or is known.
fn pieces(
  space: Space,
  difference: Difference,
  found: [Alternative],
  known: [Alternative],
) -> List<Alternative> {
  claim every case: List<Size> {
    if space.is_possible(case) and not covers(found, case) and not covers(known, case) {
      covers(result, case) == difference.holds(case)
    }
  }

  var unknown = Space { cases: space.cases, rules: copy space.rules + found + known }
  var clear = List<Alternative>()
  for at, wanted in difference.wanted {
    invariant every case: List<Size> {
      if space.is_possible(case) and not covers(found, case) and not covers(known, case) {
        covers(clear, case)
          == (covers(difference.wanted[..at], case) and not covers(difference.obstacles, case))
      }
    }

    unknown.cases = space.cases.within(wanted)
    obstacles = difference.obstacles.filter(each => find_gap(unknown, each, [], []) is not none)
    clear.append(conjunction(space, [wanted], negation(unknown, obstacles)))
  }

  // Many pieces often come down to one, and that's far quicker to find before the others join them.
  if difference.wanted.size > 1 { simplify.simplified(space, clear) } else { clear }
}

pub spec fn Difference.holds(self, case: [Size]) -> Bool {
  covers(@wanted, case) and not covers(@obstacles, case)
}

pub spec fn any_holds(differences: [Difference], case: [Size]) -> Bool {
  any each in differences { each.holds(case) }
}
