// The quick way to get around some obstacles, which is to grow an alternative outward from one case
// that's clear of them. It takes no search, and ignores the rules.
import bitset { BitSet }
import ./alternative { Alternative, are_free_of, attributes_of, covers }
import ./region { Region, missed_is_clear }
import ./space { Space }

// Returns a wide alternative that holds in the case, and in no case where an obstacle does.
pub fn clearing(space: Space, case: [Size], obstacles: [Alternative]) -> Alternative {
  proved require space.cases.has(case) and not covers(obstacles, case)
  claim result.accepts(case)
  claim every each: List<Size> {
    if space.cases.has(each) and result.accepts(each) { not covers(obstacles, each) }
  }

  claim every a: Size { not (are_free_of(obstacles, a) and result.mentions(a)) }

  var region = Region { values: case.map(value => BitSet.of([value])) }

  // Whole attributes are freed first, since adding a value to one can stop another being freed.
  mentioned = attributes_of(obstacles)
  var is_restricted = List<Bool>()
  for attribute in 0..case.size {
    invariant region.has(case) and misses_all(region, obstacles)
    invariant every a in 0..attribute { mentioned.has(a) or not is_restricted[a] }

    narrow = replace(edit region.values[attribute], space.cases.values[attribute])
    is_blocked = mentioned.has(attribute) and obstacles.any(obstacle => region.meets(obstacle))
    if is_blocked { region.values[attribute] = narrow }
    is_restricted.push(is_blocked)
  }

  var clear = Alternative.anything()
  for attribute in 0..case.size {
    invariant region.has(case) and misses_all(region, obstacles)
    invariant every a in attribute..case.size {
      is_restricted[a] or identical(region.values[a], space.cases.values[a])
    }

    invariant every a in 0..attribute {
      every v: Size {
        if space.cases.values[a].has(v) and clear.permits(a, v) { region.values[a].has(v) }
      }
    }

    if not is_restricted[attribute] { continue }
    open_up(edit region, attribute, space.cases.values[attribute], obstacles)
    clear.narrow(attribute, region.values[attribute])
  }

  prove every obstacle in obstacles { region.is_clear_of(obstacle) } by {
    missed_is_clear(region, obstacle)
  }

  clear
}

// Gives the attribute all of these values that keep the region away from the obstacles.
fn open_up(edit region: Region, attribute: Size, values: BitSet, obstacles: [Alternative]) {
  proved require attribute < region.values.size and misses_all(region, obstacles)
  claim misses_all(region, obstacles)
  claim region.differs_only_in(old region, attribute)
  claim every v: Size {
    if (old region).values[attribute].has(v) and values.has(v) { region.values[attribute].has(v) }
  }

  region.values[attribute] = values
  for obstacle in obstacles {
    invariant region.differs_only_in(old region, attribute)

    if not region.meets(obstacle) { continue }
    blocking = obstacle.restrictions.first_where(each => each.attribute == attribute) else continue
    region.values[attribute].remove_all(blocking.values)
  }
}

spec fn misses_all(region: Region, obstacles: [Alternative]) -> Bool {
  every obstacle in obstacles { region.misses(obstacle) }
}
