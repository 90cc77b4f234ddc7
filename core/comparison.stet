// Compares what lists of alternatives mean, however they're worded.
import ./alternative { Alternative, covers }
import ./search { find_gap }
import ./space { Space }

// Returns a possible case where `left` holds and `right` doesn't, or none if there isn't one.
pub fn only_in(space: Space, left: [Alternative], right: [Alternative]) -> List<Size>? {
  claim if result is some(case) {
    space.is_possible(case) and covers(left, case) and not covers(right, case)
  } else {
    every case: List<Size> {
      if space.is_possible(case) and covers(left, case) { covers(right, case) }
    }
  }

  for alternative in left {
    if find_gap(space, alternative, right, []) is some(case) { return case }
  }

  none
}

// Whether the alternatives hold in no possible case.
pub fn rules_out(space: Space, alternatives: [Alternative]) -> Bool {
  claim result == every case: List<Size> {
    if space.is_possible(case) { not covers(alternatives, case) }
  }

  for at, alternative in alternatives {
    // They're nearly always the space's own rules, and those need no search.
    if space.rules.get(at) is some(rule) and alternative.is_copy_of(rule) { continue }
    if find_gap(space, alternative, [], []) is not none { return false }
  }

  true
}
