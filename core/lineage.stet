// Answers questions about the origins of a new schema's cases. An origin is a possible old case
// that has a source of each of the new case's values.
part lineage_lemmas

import bitset { BitSet }
import ./alternative { Alternative, Restriction, covers }
import ./difference { Difference, union }
import ./elimination
import ./link { Link, are_within, covers_all_linked, is_linked, spliced }
import ./negation { negation }
import ./search { find_gap }
import ./simplify
import ./space { Space }

// There's a link for each old attribute.
pub type Lineage {
  pub readonly before: Frozen<Space>,
  pub readonly after: Frozen<Space>,
  pub readonly links: List<Link>,
}
  claim are_between(@links, @before, @after)

pub fn Lineage.new(
  take before: Frozen<Space>,
  take after: Frozen<Space>,
  take links: List<Link>,
) -> Lineage {
  proved require are_between(links, before, after)
  claim identical(result.before, old before) and identical(result.after, old after)
  claim identical(result.links, old links)

  Lineage { before, after, links }
}

// Returns the orphans, which are the cases that have no origin.
pub fn Lineage.orphans(self) -> List<Alternative> {
  claim @are_orphans(result)

  ruled_out = @always_covered(@before.rules)
  simplify.simplified(@after, @sourceless() + ruled_out)
}

// Returns the cases that have a value with no source.
fn Lineage.sourceless(self) -> List<Alternative> {
  claim every case: List<Size> {
    if @after.is_possible(case) { covers(result, case) != has_linked(@links, case) }
  }

  var found = List<Alternative>()
  for at, link in @links {
    invariant every case: List<Size> {
      if @after.is_possible(case) { covers(found, case) != all_have_sources(@links[..at], case) }
    }

    if link.restricted(Alternative.anything(), link.sourceless()) is some(each) { found.push(each) }
  }

  prove every case: List<Size> { has_linked(@links, case) == all_have_sources(@links, case) } by {
    sources_make_a_case(@links, case)
  }

  found
}

// Adds to `known` the cases that have origins, if the old alternatives hold in them all.
pub fn Lineage.where_all_hold(
  self,
  alternatives: [Alternative],
  orphans: [Alternative],
  known: [Alternative],
) -> List<Alternative> {
  proved require @are_orphans(orphans)
  claim every case: List<Size> {
    if @after.is_possible(case) {
      covers(result, case)
        == (covers(known, case) or @has_origin(case) and @all_origins_in(alternatives, case))
    }
  }

  var differences = List<Difference>()
  covered = @where_always_holds(alternatives)
  for at, wanted in covered {
    invariant every case: List<Size> {
      if @after.is_possible(case) and not covers(known, case) {
        difference.any_holds(differences, case)
          == (covers(covered[..at], case) and not covers(orphans, case))
      }
    }

    if find_gap(@after, wanted, orphans, []) is none { continue }
    differences.push(Difference.new(@after, wanted, [Alternative.anything()], orphans, known))
  }

  union(@after, differences, known)
}

// Adds to `known` the cases in `within` that have an origin where the old alternatives hold.
pub fn Lineage.where_any_holds(
  self,
  alternatives: [Alternative],
  orphans: [Alternative],
  within: [Alternative],
  known: [Alternative],
) -> List<Alternative> {
  proved require @are_orphans(orphans)
  claim every case: List<Size> {
    if @after.is_possible(case) {
      covers(result, case)
        == (covers(known, case) or covers(within, case) and @any_origin_in(alternatives, case))
    }
  }

  var differences = List<Difference>()
  for at, alternative in alternatives {
    invariant every case: List<Size> {
      if @after.is_possible(case) and not covers(known, case) {
        difference.any_holds(differences, case)
          == (covers(within, case) and any each in alternatives[..at] { @reaches(each, case) })
      }
    }

    reach = @reach(alternative) else continue
    if find_gap(@after, reach, known, []) is none {
      // This adds nothing, but keeps the alternatives in the order that their author gave them.
      differences.push(Difference { wanted: [reach], obstacles: [] })
      continue
    }

    unwanted = @where_never_holds(alternative) + orphans
    differences.push(Difference.new(@after, reach, within, unwanted, known))
  }

  union(@after, differences, known)
}

// Returns where an old alternative could have held, if no old case had been impossible.
fn Lineage.reach(self, alternative: Alternative) -> Alternative? {
  claim every case: List<Size> {
    if @reaches(alternative, case) { result is some(reach) and reach.accepts(case) }
  }

  var reach = Alternative.anything()
  for each in alternative.restrictions {
    link = @links[each.attribute]
    reach = try link.restricted(reach, link.partly_from(each.values))
  }

  reach
}

// Returns where the old alternatives hold in every origin. It may give any answer for an orphan.
fn Lineage.where_always_holds(self, alternatives: [Alternative]) -> List<Alternative> {
  claim every case: List<Size> {
    if @after.is_possible(case) and @has_origin(case) {
      covers(result, case) == @all_origins_in(alternatives, case)
    }
  }

  @always_covered(@rules_bearing_on(alternatives) + alternatives)
}

// Returns where an old alternative holds in no origin. It may give any answer for an orphan.
fn Lineage.where_never_holds(self, alternative: Alternative) -> List<Alternative> {
  claim every case: List<Size> {
    if @after.is_possible(case) and @has_origin(case) {
      covers(result, case) != @reaches(alternative, case)
    }
  }

  region = @before.cases.within(alternative)
  outside = negation(Space { cases: @before.cases, rules: [] }, [alternative])
  rules = @rules_bearing_on([alternative])
  failing = rules.filter(each => region.meets(each)) + outside
  prove every old_case: List<Size> {
    if @before.cases.has(old_case) {
      covers(failing, old_case) == (covers(rules, old_case) or not alternative.accepts(old_case))
    }
  }

  prove every case: List<Size> {
    if @has_origin(case) {
      covers_all_linked(@links, failing, case) != @reaches(alternative, case)
    }
  } by {
    prove every old_case: List<Size> {
      if is_linked(@links, case, old_case) and not covers(failing, old_case) {
        @reaches(alternative, case)
      }
    }
  }

  @always_covered(failing)
}

// The other rules only decide whether a case has origins at all.
fn Lineage.rules_bearing_on(self, alternatives: [Alternative]) -> List<Alternative> {
  claim every old_case: List<Size> {
    if covers(result, old_case) { covers(@before.rules, old_case) }
  }

  claim every case: List<Size> {
    every old_case: List<Size> {
      if @has_origin(case) and is_linked(@links, case, old_case) and not covers(result, old_case) {
        @has_origin_like(alternatives, case, old_case)
      }
    }
  }

  tied = @tied_to(alternatives)
  rules = @before.rules.filter(rule => rule.mentions_any(tied))
  prove every case: List<Size> {
    every old_case: List<Size> {
      every origin: List<Size> {
        if @is_origin(case, origin)
            and is_linked(@links, case, old_case)
            and not covers(rules, old_case) {
          @has_origin_like(alternatives, case, old_case)
        }
      }
    }
  } by {
    splicing_gives_an_origin(self, alternatives, tied, case, old_case, origin)
  }

  rules
}

// Returns the old attributes whose values differ among a case's origins, and that the alternatives
// restrict. It also has any such attribute that's in a rule with one of those.
pub fn Lineage.tied_to(self, alternatives: [Alternative]) -> BitSet {
  claim @are_tied(alternatives, result)

  var tied = BitSet.new()
  for at, alternative in alternatives {
    invariant every each in alternatives[..at] { is_decided_by(@links, tied, each.restrictions) }

    _ = @add_ambiguous(edit tied, alternative)
  }

  loop {
    invariant every each in alternatives { is_decided_by(@links, tied, each.restrictions) }

    var has_grown = false
    for at, rule in @before.rules {
      invariant every each in alternatives { is_decided_by(@links, tied, each.restrictions) }
      invariant has_grown or every each in @before.rules[..at] {
        not each.involves(tied) or is_decided_by(@links, tied, each.restrictions)
      }

      if rule.mentions_any(tied) and @add_ambiguous(edit tied, rule) { has_grown = true }
    }

    if not has_grown { return tied }
  }
}

// Returns whether any of the attributes was new to the set.
fn Lineage.add_ambiguous(self, edit attributes: BitSet, alternative: Alternative) -> Bool {
  claim is_decided_by(@links, attributes, alternative.restrictions)
  claim every a: Size {
    if (old attributes).has(a) { attributes.has(a) } else { result or not attributes.has(a) }
  }

  var has_grown = false
  for each in alternative.restrictions {
    if @links[each.attribute].is_ambiguous() and attributes.add(each.attribute) { has_grown = true }
  }

  has_grown
}

fn Lineage.always_covered(self, alternatives: [Alternative]) -> List<Alternative> {
  claim every case: List<Size> {
    if @after.is_possible(case) and has_linked(@links, case) {
      covers(result, case) == covers_all_linked(@links, alternatives, case)
    }
  }

  elimination.always_covered(@before.cases, @after, @links, alternatives)
}

pub spec fn are_between(links: [Link], before: Space, after: Space) -> Bool {
  are_within(links, before.cases) and every link in links {
    every case: List<Size> {
      if after.cases.has(case) { link.fits(case) }
    }
  }
}

pub spec fn Lineage.is_origin(self, case: [Size], origin: [Size]) -> Bool {
  @before.is_possible(origin) and is_linked(@links, case, origin)
}

pub spec fn Lineage.has_origin(self, case: [Size]) -> Bool {
  any origin: List<Size> { @is_origin(case, origin) }
}

pub spec fn Lineage.all_origins_in(self, alternatives: [Alternative], case: [Size]) -> Bool {
  every origin: List<Size> {
    if @is_origin(case, origin) { covers(alternatives, origin) }
  }
}

pub spec fn Lineage.any_origin_in(self, alternatives: [Alternative], case: [Size]) -> Bool {
  any origin: List<Size> { @is_origin(case, origin) and covers(alternatives, origin) }
}

pub spec fn Lineage.are_orphans(self, alternatives: [Alternative]) -> Bool {
  every case: List<Size> {
    if @after.is_possible(case) { covers(alternatives, case) != @has_origin(case) }
  }
}

// The attributes decide the alternatives, and each rule that involves them.
pub spec fn Lineage.are_tied(self, alternatives: [Alternative], attributes: BitSet) -> Bool {
  (every each in alternatives { is_decided_by(@links, attributes, each.restrictions) })
    and every rule in @before.rules {
      not rule.involves(attributes) or is_decided_by(@links, attributes, rule.restrictions)
    }
}

// Any other attribute that's restricted has the same value in all of a case's origins.
pub spec fn is_decided_by(links: [Link], attributes: BitSet, restrictions: [Restriction]) -> Bool {
  every each in restrictions {
    attributes.has(each.attribute)
      or each.attribute < links.size and links[each.attribute].is_certain()
  }
}
