// A rough limit on work, for trying a way to an answer that may take far too long. Its unit is a
// look at one attribute or alternative. It decides how long a call takes, and never what it means.
import ./alternative { Alternative, covers }
import ./conjunction { conjunction }
import ./negation { negation_within }
import ./search { find_gap }
import ./simplify
import ./space { Space }

pub data Budget { left: Int }

// A negation may have as many alternatives as the square root of the work that's left, divided by
// this, since each pair of them costs more than one look. It's a rough guess, and anything from 1
// to 16 is about as quick. But it decides which way of negating a term ends first, so changing it
// rewords some results.
const negation_size_divisor = 4

pub fn Budget.conjunction(
  edit self,
  space: Space,
  left: [Alternative],
  right: [Alternative],
) -> List<Alternative>? {
  claim if result is some(found) {
    every case: List<Size> {
      if space.is_possible(case) {
        covers(found, case) == (covers(left, case) and covers(right, case))
      }
    }
  }

  if not @spend(max(left.size, 1) * search_cost(space, right.size)) { return none }
  conjunction(space, left, right)
}

pub fn Budget.simplified(
  edit self,
  space: Space,
  alternatives: [Alternative],
) -> List<Alternative>? {
  claim if result is some(found) { simplify.mean_the_same(space, found, alternatives) }

  // A restriction takes a couple of searches, or at worst one for each value. This goes between.
  searches = alternatives.sum(alternative => {
    alternative.restrictions.sum(each => 1 + each.values.count().isqrt())
  })

  if not @spend(searches * search_cost(space, alternatives.size)) { return none }

  simplify.simplified(space, alternatives)
}

pub fn Budget.negation(edit self, space: Space, alternatives: [Alternative]) -> List<Alternative>? {
  claim if result is some(found) {
    every case: List<Size> {
      if space.is_possible(case) { covers(found, case) != covers(alternatives, case) }
    }
  }

  // Each new alternative is grown against all these restrictions. It also slows down the search for
  // every later one, so a very long answer costs the square of its size.
  each = (restriction_count(alternatives) + 1) * search_cost(space, 0)
  limit = min(@left / each, @left.isqrt() / negation_size_divisor)
  found = try negation_within(space, alternatives, limit)
  @left -= found.size * each
  found
}

// Leaves out those on the right that are covered already, since a long term may repeat itself.
pub fn Budget.union(
  edit self,
  space: Space,
  take left: List<Alternative>,
  right: [Alternative],
) -> List<Alternative>? {
  claim if result is some(found) {
    every case: List<Size> {
      if space.is_possible(case) {
        covers(found, case) == (covers(old left, case) or covers(right, case))
      }
    }
  }

  for alternative in right {
    // This pays for simplifying it later, too.
    searches = alternative.restrictions.size + 1
    if not @spend(searches * search_cost(space, left.size)) { return none }
    if find_gap(space, alternative, left, []) is not none { left.push(alternative) }
  }

  left
}

fn Budget.spend(edit self, cost: Int) -> Bool {
  if cost > @left { return false }
  @left -= cost
  true
}

// What it takes to look for a gap among this many alternatives, if the search needn't go back.
fn search_cost(space: Space, count: Size) -> Int {
  1 + space.cases.values.size + space.rules.size + count
}

fn restriction_count(alternatives: [Alternative]) -> Int {
  alternatives.sum(each => each.restrictions.size)
}
