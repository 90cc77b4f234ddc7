// Not, on lists of alternatives.
//
// The results aren't simplified, and may give any answer for an impossible case.
import ./alternative { Alternative, covers }
import ./race { Goal }
import ./space { Space }

pub fn negation(space: Space, alternatives: [Alternative]) -> List<Alternative> {
  claim every case: List<Size> {
    if space.is_possible(case) { covers(result, case) != covers(alternatives, case) }
  }

  negation_within(space, alternatives, Int.max_value()) else panic("no list is that long")
}

// Returns none if that takes more alternatives than the limit.
pub fn negation_within(
  space: Space,
  alternatives: [Alternative],
  limit: Int,
) -> List<Alternative>? {
  claim if result is some(found) {
    every case: List<Size> {
      if space.is_possible(case) { covers(found, case) != covers(alternatives, case) }
    }
  }

  anything = Alternative.anything()
  goal = Goal { area: anything, skipped: alternatives, obstacles: alternatives, removed: none }
  goal.pieces_within(space, limit)
}
