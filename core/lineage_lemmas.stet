// The terms that lineage.stet's own proofs use, and why it can leave some rules out.
part of lineage

// The old alternative holds in one of the case's origins.
spec fn Lineage.reaches(self, alternative: Alternative, case: [Size]) -> Bool {
  any origin: List<Size> { @is_origin(case, origin) and alternative.accepts(origin) }
}

// The alternatives give the same answer for one of the case's origins as for the old case.
spec fn Lineage.has_origin_like(
  self,
  alternatives: [Alternative],
  case: [Size],
  old_case: [Size],
) -> Bool {
  any origin: List<Size> {
    @is_origin(case, origin) and covers(alternatives, origin) == covers(alternatives, old_case)
  }
}

spec fn has_linked(links: [Link], case: [Size]) -> Bool {
  any old_case: List<Size> { is_linked(links, case, old_case) }
}

spec fn all_have_sources(links: [Link], case: [Size]) -> Bool {
  every link in links {
    any source: Size { link.comes_from(case, source) }
  }
}

proof fn sources_make_a_case(links: [Link], case: [Size]) {
  claim has_linked(links, case) == all_have_sources(links, case)

  if all_have_sources(links, case) {
    first = links.map(link => link.sources[link.value_of(case)].first_from(0) else 0)
    prove is_linked(links, case, first)
  }
}

// An old case that breaks no rule on the tied attributes can take the others from any origin.
pub proof fn splicing_gives_an_origin(
  lineage: Lineage,
  alternatives: [Alternative],
  tied: BitSet,
  case: [Size],
  old_case: [Size],
  origin: [Size],
) {
  require lineage.are_tied(alternatives, tied)
  require lineage.is_origin(case, origin), is_linked(lineage.links, case, old_case)
  require every rule in lineage.before.rules {
    not (rule.involves(tied) and rule.accepts(old_case))
  }

  claim lineage.is_origin(case, spliced(tied, old_case, origin))
  claim covers(alternatives, spliced(tied, old_case, origin)) == covers(alternatives, old_case)

  both = spliced(tied, old_case, origin)
  prove lineage.before.cases.has(both)
  prove every each in alternatives { each.accepts(both) == each.accepts(old_case) } by {
    decided_alike(lineage.links, tied, each, case, both, old_case)
  }

  prove every rule in lineage.before.rules { not rule.accepts(both) } by {
    if rule.involves(tied) {
      decided_alike(lineage.links, tied, rule, case, both, old_case)
    }
  }
}

proof fn decided_alike(
  links: [Link],
  tied: BitSet,
  alternative: Alternative,
  case: [Size],
  first: [Size],
  second: [Size],
) {
  require is_decided_by(links, tied, alternative.restrictions)
  require is_linked(links, case, first), is_linked(links, case, second)
  require every a in 0..links.size { first[a] == second[a] or not tied.has(a) }
  claim alternative.accepts(first) == alternative.accepts(second)
}
