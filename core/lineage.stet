// Answers questions about the origins of a new schema's cases. An origin is a possible old case
// that has a source of each of the new case's values.
import bitset { BitSet }
import ./alternative { Alternative }
import ./difference { Difference, union }
import ./elimination
import ./link { Link }
import ./logic
import ./search { Space }
import ./simplify

// There's a link for each old attribute.
pub data Lineage { before: Frozen<Space>, after: Frozen<Space>, links: List<Link> }

// Returns the orphans, which are the cases that have no origin.
pub fn Lineage.orphans(self) -> List<Alternative> {
  sourceless = @links.filter_map(link => link.restricted(Alternative.anything(), link.sourceless()))
  simplify.simplified(@after, sourceless + @always_covered(@before.impossible))
}

// Adds to `known` the cases that have origins, if the old alternatives hold in them all.
pub fn Lineage.where_all_hold(
  self,
  alternatives: [Alternative],
  orphans: [Alternative],
  known: [Alternative],
) -> List<Alternative> {
  var differences = List<Difference>()
  for wanted in @always_covered(@rules_bearing_on(alternatives) + alternatives) {
    if @after.find_gap(wanted, orphans, []) is none { continue }
    differences.push(Difference.new(@after, wanted, [Alternative.anything()], orphans, known))
  }

  union(@after, differences, known)
}

// Adds to `known` the cases in `within` that have an origin where the old alternatives hold.
pub fn Lineage.where_any_holds(
  self,
  alternatives: [Alternative],
  orphans: [Alternative],
  within: [Alternative],
  known: [Alternative],
) -> List<Alternative> {
  var differences = List<Difference>()
  for alternative in alternatives {
    reach = @reach(alternative) else continue
    if @after.find_gap(reach, known, []) is none {
      // This adds nothing, but keeps the alternatives in the order that their author gave them.
      differences.push(Difference { wanted: [reach], obstacles: [] })
      continue
    }

    unwanted = @where_never_holds(alternative) + orphans
    differences.push(Difference.new(@after, reach, within, unwanted, known))
  }

  union(@after, differences, known)
}

// Returns where an old alternative could have held, if no old case had been impossible.
fn Lineage.reach(self, alternative: Alternative) -> Alternative? {
  var reach = Alternative.anything()
  for each in alternative.restrictions {
    link = @links[each.attribute]
    reach = try link.restricted(reach, link.partly_from(each.values))
  }

  reach
}

// Returns where an old alternative holds in no origin. It may give any answer for an orphan.
fn Lineage.where_never_holds(self, alternative: Alternative) -> List<Alternative> {
  region = @before.cases.within(alternative)
  outside = logic.negation(Space { cases: @before.cases, impossible: [] }, [alternative])
  @always_covered(@rules_bearing_on([alternative]).filter(each => region.meets(each)) + outside)
}

// The other impossible combinations only decide whether a case has origins at all.
fn Lineage.rules_bearing_on(self, alternatives: [Alternative]) -> List<Alternative> {
  tied = @tied_to(alternatives)
  @before.impossible.filter(rule => rule.mentions_any(tied))
}

// Returns the old attributes whose values differ among a case's origins, and that the alternatives
// restrict. It also has any such attribute that's in an impossible combination with one of those.
pub fn Lineage.tied_to(self, alternatives: [Alternative]) -> BitSet {
  var tied = BitSet.new()
  for alternative in alternatives { _ = @add_ambiguous(edit tied, alternative) }
  loop {
    var has_grown = false
    for rule in @before.impossible {
      if rule.mentions_any(tied) and @add_ambiguous(edit tied, rule) { has_grown = true }
    }

    if not has_grown { return tied }
  }
}

// Returns whether any of the attributes was new to the set.
fn Lineage.add_ambiguous(self, edit attributes: BitSet, alternative: Alternative) -> Bool {
  var has_grown = false
  for each in alternative.restrictions {
    if @links[each.attribute].is_ambiguous() and attributes.add(each.attribute) { has_grown = true }
  }

  has_grown
}

fn Lineage.always_covered(self, alternatives: [Alternative]) -> List<Alternative> {
  elimination.always_covered(@before.cases, @after, @links, alternatives)
}
