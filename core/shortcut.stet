// A second way to cover the cases that avoid some obstacles, for when the first is running long.
//
// clearing.stet grows a piece around any case, and ignores the rules. That's quick, but can take
// 2^n pieces where the rules allow n. This spends many searches on each piece, in the hope of
// needing few. race.stet works on both lists, and keeps whichever serves better.
import bitset { BitSet }
import ./alternative { Alternative, are_free_of, attributes_of, covers }
import ./clearing { clearing }
import ./comparison { only_in }
import ./conjunction { conjunction }
import ./search { find_gap }
import ./simplify
import ./space { Space }

// The quick way may have this many pieces even once this way is complete. That takes a small part
// of a second, and they may simplify to fewer.
pub const patience = 256

// A piece costs far more this way, so an answer that has to be long would take several times as
// long if the two ways kept in step. Anything from 4 to 16 is about as quick. But it decides
// whether this way is complete in time to be chosen, so changing it rewords some results.
const quick_pieces_per_piece = 8

// Returns how many pieces to try this way, once the quick way has this many. It's none until that's
// twice as many as the obstacles have restrictions, so most calls never come here. Then it starts
// at just over one for each restriction, which is enough for most short answers, and grows slowly.
pub fn allowance(space: Space, obstacles: [Alternative], quick_count: Size) -> Int {
  size = obstacles.sum(each => each.restrictions.size)
  if quick_count < 2 * size { return 0 }

  attributes = attributes_of(obstacles)
  if not space.rules.any(rule => rule.mentions_any(attributes)) { return 0 }
  size + 1 + (quick_count - 2 * size) / quick_pieces_per_piece
}

// Given a case in the area that's clear of the obstacles and isn't in `found`, returns a piece that
// holds in some such case, and in no possible case where an obstacle does. If an attribute is being
// removed, and the obstacles don't restrict it, then nor does the piece.
pub fn piece(
  space: Space,
  area: Alternative,
  case: [Size],
  obstacles: [Alternative],
  found: [Alternative],
  removed: Size? = none,
) -> Alternative {
  proved require space.cases.has(case) and not covers(obstacles, case)
  claim avoids(space, result, obstacles)
  claim if removed is some(a) and are_free_of(obstacles, a) { not result.mentions(a) }

  seed = hemmed_in(space, area, case, obstacles, found)
  quick = clearing(space, seed, obstacles)

  // With every other attribute pinned to the seed's value, the rules may keep out obstacles that
  // the quick piece had to go around. Then just the pins that they need are kept.
  pins =
    pinnable(space, obstacles).filter(each => each != removed and quick.values_of(each) is none)
  var short = quick
  for attribute in pins { short.narrow(attribute, BitSet.of([seed[attribute]])) }
  for each in quick.restrictions { try_freeing(edit short, each.attribute, space, obstacles) }
  if short.restrictions.size == quick.restrictions.size + pins.size { return quick }

  for attribute in pins { try_freeing(edit short, attribute, space, obstacles) }
  if short.restrictions.size >= quick.restrictions.size { return quick }

  for each in copy short.restrictions {
    short.widen(each.attribute, clear_values(space, short, each.attribute, obstacles))
  }

  short
}

// Returns a piece whose possible cases would be in the alternative, and clear of the obstacles, if
// they had this case's value for the attribute.
pub fn removal_piece(
  space: Space,
  obstacles: [Alternative],
  alternative: Alternative,
  attribute: Size,
  case: [Size],
  found: [Alternative],
) -> Alternative {
  proved require attribute < case.size and space.cases.has(case)
  proved require alternative.accepts(case) and not covers(obstacles, case)
  claim not result.mentions(attribute)
  claim every each: List<Size> {
    if space.is_possible(each) and result.accepts(each) {
      neighbor = each.with_item_at(attribute, case[attribute])
      alternative.accepts(neighbor) and not covers(obstacles, neighbor)
    }
  }

  area = alternative.narrowed(attribute, BitSet.of([case[attribute]]))
  walls = in_the_way(obstacles, alternative, attribute, case[attribute])
  var inside = piece(space, area, case, walls, found, attribute)
  inside.intersect(alternative)
  inside.without(attribute)
}

// Returns the cases that would be in the alternative and meet an obstacle, if they had this value.
fn in_the_way(
  obstacles: [Alternative],
  alternative: Alternative,
  attribute: Size,
  value: Size,
) -> List<Alternative> {
  proved require alternative.permits(attribute, value)
  claim are_free_of(result, attribute)
  claim every case: List<Size> {
    if attribute < case.size {
      neighbor = case.with_item_at(attribute, value)
      covers(result, case) == (alternative.accepts(neighbor) and covers(obstacles, neighbor))
    }
  }

  obstacles.filter(each => each.allows(attribute, value)).map(each => {
    var wall = each
    wall.intersect(alternative)
    wall.without(attribute)
  })
}

// Moves the case as close to the obstacles as it can go. Few pieces hold in such a case, so the one
// that's grown around it is likely to be needed, whatever order the values are in.
fn hemmed_in(
  space: Space,
  area: Alternative,
  take case: List<Size>,
  obstacles: [Alternative],
  found: [Alternative],
) -> List<Size> {
  claim result == old case or space.cases.has(result) and not covers(obstacles, result)

  restrictions = obstacles.flat_map(each => copy each.restrictions)
  var near = area
  for each in restrictions {
    if each.values.has(case[each.attribute]) { near.narrow(each.attribute, each.values) }
  }

  for each in restrictions {
    if not each.values.has(case[each.attribute]) {
      nearer = (copy near).narrowed(each.attribute, each.values)
      case = find_gap(space, nearer, obstacles, found) else continue
    }

    near.narrow(each.attribute, each.values)
  }

  case
}

// Returns the attributes that could keep an obstacle out. Those that are restricted most often
// could keep out the most, so they come last, and are the last to be freed.
fn pinnable(space: Space, obstacles: [Alternative]) -> List<Size> {
  var counts = List.filled(space.cases.values.size, 0)
  for part in [obstacles, space.rules[..]] {
    for alternative in part {
      for each in alternative.restrictions { counts[each.attribute] += 1 }
    }
  }

  attributes = List.filled_by(counts.size, each => Size(each))
  attributes.filter(each => counts[each] > 0).sorted_by(each => counts[each])
}

// Drops the piece's restriction on the attribute, unless that would let an obstacle in.
fn try_freeing(edit piece: Alternative, attribute: Size, space: Space, obstacles: [Alternative]) {
  claim if avoids(space, old piece, obstacles) { avoids(space, piece, obstacles) }
  claim every a: Size { (old piece).mentions(a) or not piece.mentions(a) }

  wider = (copy piece).without(attribute)
  if only_in(space, conjunction(space, [wider], obstacles), []) is none { piece = wider }
}

// Returns the values that the piece could allow for the attribute without letting an obstacle in.
fn clear_values(
  space: Space,
  piece: Alternative,
  attribute: Size,
  obstacles: [Alternative],
) -> BitSet {
  claim every case: List<Size> {
    if space.is_possible(case)
        and piece.accepts_apart_from(attribute, case)
        and attribute < case.size
        and result.has(case[attribute]) {
      not covers(obstacles, case)
    }
  }

  var values = copy space.cases.values[attribute]
  overlaps = conjunction(space, [piece.without(attribute)], obstacles)
  for at, overlap in overlaps {
    invariant every case: List<Size> {
      if space.is_possible(case) and attribute < case.size and values.has(case[attribute]) {
        not covers(overlaps[..at], case)
      }
    }

    var blocked = copy values
    if overlap.values_of(attribute) is some(allowed) { blocked.retain_all(allowed) }
    blocked.remove_all(simplify.covered_values(space, overlap, attribute, blocked, [], []))
    values.remove_all(blocked)
  }

  values
}

// The piece holds in no possible case where an obstacle does.
pub spec fn avoids(space: Space, piece: Alternative, obstacles: [Alternative]) -> Bool {
  every case: List<Size> {
    if space.is_possible(case) and piece.accepts(case) { not covers(obstacles, case) }
  }
}
