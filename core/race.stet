// Covers some cases with pieces that stay clear of obstacles, as negation and removal both have to.
//
// It grows a piece around each case that's still missing. De Morgan's laws would be shorter to
// write, but multiply out to a huge list even where the answer is small. There are two ways to grow
// a piece: the quick one in clearing.stet, and the slower one in shortcut.stet, which may need far
// fewer. Each way has its own list, and the shortcut's is only begun once the quick one runs long.
import ./alternative { Alternative, all_permit, covers }
import ./clearing { clearing }
import ./search { find_gap }
import ./shortcut
import ./simplify
import ./space { Space }

// The cases to cover are the possible ones that are in the area and aren't skipped.
//
// If an attribute is being removed, no piece restricts it. A piece may then hold wherever some
// value of it would put the case in the area and clear of the obstacles.
pub data Goal {
  area: read Alternative,
  skipped: [Alternative],
  obstacles: [Alternative],
  removed: Size?,
}

// Returns none if the quick way needs more pieces than the limit.
pub fn Goal.pieces_within(self, space: Space, limit: Int) -> List<Alternative>? {
  proved require @can_be_met(space)
  claim if result is some(pieces) { @admits_all(space, pieces) and @is_met_by(space, pieces) }

  var quick = List<Alternative>(), unsearched: List<Alternative> = [@area]
  var short = List<Alternative>(), is_short_complete = false
  while unsearched.pop() is some(part) {
    // Both lists only ever hold right pieces, so either will do once it's complete.
    invariant @admits_all(space, quick) and @admits_all(space, short)
    invariant if is_short_complete { @is_met_by(space, short) }
    invariant every each: List<Size> {
      if space.is_possible(each) {
        if covers(unsearched, each) {
          @area.accepts(each)
        } else {
          not @area.accepts(each) or covers(@skipped, each) or covers(quick, each)
        }
      }
    }

    case = find_gap(space, part, @skipped, quick) else continue
    if quick.size >= limit { return none }
    if not is_short_complete {
      is_short_complete = @advance_shortcut(space, edit short, quick.size)
    }

    if is_short_complete and quick.size >= shortcut.patience { return short }
    piece = @quick_piece(space, case)

    // Searching the whole part again would retrace all the ground that's been covered.
    unsearched.append(parts_outside(space, part, piece))
    quick.push(piece)
  }

  if is_short_complete and simplify.comes_out_shorter(space, short, quick) { short } else { quick }
}

fn Goal.quick_piece(self, space: Space, case: [Size]) -> Alternative {
  proved require @can_be_met(space) and @wants(space, case)
  claim @admits(space, result)

  var piece = clearing(space, case, @obstacles)
  attribute = @removed else return piece
  piece.intersect(@area)
  prove every each: List<Size> {
    if space.is_possible(each) and piece.accepts_apart_from(attribute, each) {
      @is_clear_with(space, each, attribute, case[attribute])
    }
  }

  piece.without(attribute)
}

// Adds as many pieces as the shortcut is allowed, now that the quick way has this many. Returns
// whether it found that no case is missing.
fn Goal.advance_shortcut(
  self,
  space: Space,
  edit short: List<Alternative>,
  quick_count: Size,
) -> Bool {
  proved require @can_be_met(space) and @admits_all(space, short)
  claim @admits_all(space, short)
  claim if result { @is_met_by(space, short) }

  while short.size < shortcut.allowance(space, @obstacles, quick_count) {
    case = find_gap(space, @area, @skipped, short) else return true
    short.push(@shortcut_piece(space, case, short))
  }

  false
}

fn Goal.shortcut_piece(self, space: Space, case: [Size], short: [Alternative]) -> Alternative {
  proved require @can_be_met(space) and @wants(space, case)
  claim @admits(space, result)

  attribute = @removed else return shortcut.piece(space, @area, case, @obstacles, short)
  shortcut.removal_piece(space, @obstacles, @area, attribute, case, copy @skipped + short)
}

// Splits the cases where `whole` holds and `piece` doesn't into alternatives that don't overlap.
fn parts_outside(space: Space, whole: Alternative, piece: Alternative) -> List<Alternative> {
  claim every case: List<Size> {
    if space.cases.has(case) and whole.accepts(case) { piece.accepts(case) or covers(result, case) }
  }

  claim every case: List<Size> {
    if covers(result, case) { whole.accepts(case) }
  }

  var parts = List<Alternative>(), rest = whole
  for at, restriction in piece.restrictions {
    invariant every a: Size {
      every v: Size {
        rest.permits(a, v) == (whole.permits(a, v) and all_permit(piece.restrictions[..at], a, v))
      }
    }

    invariant every case: List<Size> {
      if space.cases.has(case) and whole.accepts(case) { rest.accepts(case) or covers(parts, case) }
    }

    var others = copy space.cases.values[restriction.attribute]
    others.remove_all(restriction.values)
    parts.push(rest.narrowed(restriction.attribute, others))
    rest.narrow(restriction.attribute, restriction.values)
  }

  parts
}

spec fn Goal.wants(self, space: Space, case: [Size]) -> Bool {
  space.is_possible(case) and @area.accepts(case) and not covers(@skipped, case)
}

// No case that has to be covered is in an obstacle.
pub spec fn Goal.can_be_met(self, space: Space) -> Bool {
  (@removed is not some(attribute) or attribute < space.cases.values.size)
    and every case: List<Size> {
      if @wants(space, case) { not covers(@obstacles, case) }
    }
}

pub spec fn Goal.is_met_by(self, space: Space, pieces: [Alternative]) -> Bool {
  every case: List<Size> {
    if @wants(space, case) { covers(pieces, case) }
  }
}

pub spec fn Goal.admits_all(self, space: Space, pieces: [Alternative]) -> Bool {
  every piece in pieces { @admits(space, piece) }
}

// The piece only holds where one may.
spec fn Goal.admits(self, space: Space, piece: Alternative) -> Bool {
  attribute = @removed else return shortcut.avoids(space, piece, @obstacles)
  not piece.mentions(attribute) and every case: List<Size> {
    if space.is_possible(case) and piece.accepts(case) {
      any value: Size { @is_clear_with(space, case, attribute, value) }
    }
  }
}

// If it had this value, the case would be in the area and clear of the obstacles.
pub spec fn Goal.is_clear_with(
  self,
  space: Space,
  case: [Size],
  attribute: Size,
  value: Size,
) -> Bool {
  attribute < case.size
    and space.cases.has(case.with_item_at(attribute, value))
    and @area.accepts(case.with_item_at(attribute, value))
    and not covers(@obstacles, case.with_item_at(attribute, value))
}
