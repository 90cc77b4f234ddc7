// What one search for a gap remembers. Many ways can lead to one dead end, as they do along a chain
// of rules, and this saves searching it again.
//
// The reason for a dead end is an alternative that contains it, and that has no gap itself.
import ./alternative { Alternative, covers }
import ./region { Region }

pub type DeadEnds {
  // For an attribute and a value, the reason that was found when the search last tried them.
  reasons: Map<(Size, Size), Alternative>,

  // The alternatives that the search began with. A reason has to be covered by these, and not by
  // those that are still live where it's used, since it may come from another branch.
  pub readonly cover: ProofOnly<List<Alternative>>,
  pub readonly attribute_count: Size,
}
  claim every _, reason in @reasons { has_no_gap(reason, @cover, @attribute_count) }

pub fn DeadEnds.new(take cover: ProofOnly<List<Alternative>>, attribute_count: Size) -> DeadEnds {
  claim identical(result.cover, old cover) and result.attribute_count == attribute_count

  DeadEnds { reasons: Map(), cover, attribute_count }
}

// Returns the last reason for this attribute and value, if it contains this region too.
pub fn DeadEnds.recall(self, attribute: Size, value: Size, region: Region) -> read Alternative? {
  from self

  claim if result is some(reason) { region.is_inside(reason) and @is_reason(reason) }

  reason = try @reasons.get((attribute, value))
  if reason.restrictions.all(each => region.satisfies(each)) { reason } else { none }
}

pub fn DeadEnds.remember(edit self, attribute: Size, value: Size, reason: Alternative) {
  proved require @is_reason(reason)
  claim @has_same_cover(old self)

  @reasons[(attribute, value)] = reason
}

pub spec fn DeadEnds.is_reason(self, reason: Alternative) -> Bool {
  has_no_gap(reason, @cover, @attribute_count)
}

pub spec fn DeadEnds.has_same_cover(self, other: DeadEnds) -> Bool {
  identical(@cover, other.cover) and @attribute_count == other.attribute_count
}

spec fn has_no_gap(reason: Alternative, cover: [Alternative], attribute_count: Int) -> Bool {
  every case: List<Size> {
    if case.size == attribute_count and reason.accepts(case) { covers(cover, case) }
  }
}
