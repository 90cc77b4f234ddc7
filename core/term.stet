// A run of "and"s, which is kept as it was written until it's known whether its own alternatives
// are wanted or those of its opposite. Either can be huge where the other is short.
import ./alternative { Alternative, covers }
import ./budget { Budget }
import ./simplify
import ./space { Space }

// The alternatives, or their opposite.
pub data Operand { alternatives: List<Alternative>, is_negated: Bool }

// A term holds where all its operands do. Its parentheses only say which to multiply first.
pub type Item = operand(Operand) | open | close

// Enough for a term of a few lines, and about half a millisecond's work.
const first_allowance = 16_384

pub fn product(space: Space, term: [Item]) -> List<Alternative> {
  claim every case: List<Size> {
    if space.is_possible(case) { covers(result, case) == all_hold(term, case) }
  }

  var budget = Budget { left: Int.max_value() }
  multiplied_out(space, term, edit budget) else panic("no call runs for that long")
}

// There are two ways to negate a term: multiply it out first, or negate each operand by itself.
// Each is quick on terms where the other would never end, so they take turns, with more work
// allowed each time.
//
// `is_inside_not` says that the result may be negated in its turn, and then the product will do.
pub fn opposite(space: Space, term: [Item], is_inside_not: Bool) -> Operand {
  claim every case: List<Size> {
    if space.is_possible(case) { result.holds(case) != all_hold(term, case) }
  }

  var allowance = first_allowance
  loop {
    var budget = Budget { left: allowance }
    whole = multiplied_out(space, term, edit budget)
    if whole is some(alternatives) and budget.negation(space, alternatives) is some(found) {
      return Operand { alternatives: found, is_negated: false }
    }

    if opposite_by_parts(space, term, allowance) is some(found) {
      // The parts may overlap a lot, which would slow down whatever is done with them next.
      return Operand { alternatives: simplify.simplified(space, found), is_negated: false }
    }

    if is_inside_not and whole is some(alternatives) {
      return Operand { alternatives, is_negated: true }
    }

    allowance *= 4
  }
}

// Multiplies from left to right, and what's in parentheses first.
fn multiplied_out(space: Space, term: [Item], edit budget: Budget) -> List<Alternative>? {
  claim if result is some(found) {
    every case: List<Size> {
      if space.is_possible(case) { covers(found, case) == all_hold(term, case) }
    }
  }

  var so_far: List<Alternative> = [Alternative.anything()], outer = List<List<Alternative>>()
  for at, item in term {
    invariant every case: List<Size> {
      if space.is_possible(case) {
        all_hold(term[..at], case)
          == (covers(so_far, case) and every each in outer { covers(each, case) })
      }
    }

    match item {
      :operand(operand) if operand.is_negated => {
        negated = try budget.negation(space, operand.alternatives)
        so_far = try multiplied(space, so_far, negated, edit budget)
      }
      :operand(operand) => so_far = try multiplied(space, so_far, operand.alternatives, edit budget)
      :open => outer.push(replace(edit so_far, [Alternative.anything()]))
      :close => {
        enclosing = outer.pop() else panic("a term's parentheses match")
        so_far = try multiplied(space, enclosing, so_far, edit budget)
      }
    }
  }

  if not outer.is_empty() { panic("a term's parentheses match") }
  so_far
}

fn multiplied(
  space: Space,
  left: [Alternative],
  right: [Alternative],
  edit budget: Budget,
) -> List<Alternative>? {
  claim if result is some(found) {
    every case: List<Size> {
      if space.is_possible(case) {
        covers(found, case) == (covers(left, case) and covers(right, case))
      }
    }
  }

  both = try budget.conjunction(space, left, right)

  // Simplifying any sooner could reword a text that's already in its simplest form.
  if left.size > 1 and right.size > 1 { budget.simplified(space, both) } else { both }
}

// Joins the opposites of the operands. Where one takes too long, the groups around it are
// multiplied out instead, from the innermost, since its neighbors may cut it down.
fn opposite_by_parts(space: Space, term: [Item], allowance: Int) -> List<Alternative>? {
  claim if result is some(found) {
    every case: List<Size> {
      if space.is_possible(case) { covers(found, case) != all_hold(term, case) }
    }
  }

  var budget = Budget { left: allowance }, found = List<Alternative>()
  var opens = List<Size>(), stuck_at: Size? = none, failed_groups = 0
  for at, item in term {
    invariant every case: List<Size> {
      if space.is_possible(case) {
        if covers(found, case) {
          not all_hold(term, case)
        } else {
          all_hold(term[..stuck_at else at], case)
        }
      }
    }

    match item {
      :operand(operand) => {
        if stuck_at is not none { continue }
        if operand.is_negated {
          found = try budget.union(space, found, operand.alternatives)
        } else if budget.negation(space, operand.alternatives) is some(negated) {
          found = try budget.union(space, found, negated)
        } else {
          stuck_at = at
        }
      }
      :open => opens.push(at)
      :close => {
        start = opens.pop() else panic("a term's parentheses match")
        if not (stuck_at is some(first) and start < first) { continue }

        // The shares shrink quickly enough that any number of groups take under twice the budget.
        var share = Budget { left: budget.left / (failed_groups + 1).pow(2) }
        group = try multiplied_out(space, term[start + 1..at], edit share)
        if share.negation(space, group) is some(negated) {
          found = try budget.union(space, found, negated)
          stuck_at = none
          failed_groups = 0
        } else {
          failed_groups += 1
        }
      }
    }
  }

  if stuck_at is none { found } else { none }
}

pub spec fn Operand.holds(self, case: [Size]) -> Bool { covers(@alternatives, case) != @is_negated }

pub spec fn all_hold(term: [Item], case: [Size]) -> Bool {
  every item in term { item is not :operand(operand) or operand.holds(case) }
}
