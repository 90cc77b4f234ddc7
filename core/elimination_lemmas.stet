// The terms that the claims in elimination.stet use, and why its steps keep the answer.
part of elimination

// The alternatives hold in the new case joined to any old case that's linked to it.
spec fn covers_all_joint(links: [Link], alternatives: [Alternative], case: [Size]) -> Bool {
  every old_case: List<Size> {
    if is_linked(links, case, old_case) { covers(alternatives, case + old_case) }
  }
}

// The alternatives hold in the joint case, whichever source it's given for the old attribute.
spec fn covers_each_source(
  link: Link,
  alternatives: [Alternative],
  attribute: Int,
  case: [Size],
) -> Bool {
  0 <= attribute < case.size and every s: Size {
    if link.comes_from(case, s) { covers(alternatives, case.with_item_at(attribute, s)) }
  }
}

spec fn has_source(parts: [Part], source: Int, case: [Size]) -> Bool {
  any part in parts { part.values.has(source) and part.rest.accepts(case) }
}

spec fn has_sources(parts: [Part], sources: BitSet, case: [Size]) -> Bool {
  every s: Size {
    if sources.has(s) { has_source(parts, s, case) }
  }
}

spec fn has_own_sources(parts: [Part], link: Link, case: [Size]) -> Bool {
  link.fits(case) and has_sources(parts, link.sources[link.value_of(case)], case)
}

spec fn Part.has_all(self, sources: BitSet, case: [Size]) -> Bool {
  @rest.accepts(case) and every s: Size { @values.has(s) or not sources.has(s) }
}

spec fn one_has_all(parts: [Part], link: Link, case: [Size]) -> Bool {
  link.fits(case) and any part in parts { part.has_all(link.sources[link.value_of(case)], case) }
}

// The second list has every case of the first, and otherwise only cases that the parts cover.
spec fn adds_only_covered(
  joint: Space,
  link: Link,
  parts: [Part],
  before: [Alternative],
  after: [Alternative],
) -> Bool {
  every case: List<Size> {
    if joint.is_possible(case) and link.fits(case) {
      if covers(before, case) {
        covers(after, case)
      } else {
        has_own_sources(parts, link, case) or not covers(after, case)
      }
    }
  }
}

spec fn are_counted(restrictions: [Restriction], counts: [Size], offset: Int) -> Bool {
  every each in restrictions {
    each.attribute < offset
      or each.attribute - offset < counts.size and counts[each.attribute - offset] > 0
  }
}

// Each of these old attributes can have any value, whatever the new case is.
spec fn are_free(links: [Link], old_cases: Region, attributes: BitSet) -> Bool {
  links.size == old_cases.values.size and every a, link in links {
    if attributes.has(a) {
      every each in link.sources {
        every s: Size { each.has(s) or not old_cases.values[a].has(s) }
      }
    }
  }
}

// The alternative allows the case's values for these attributes.
spec fn holds_on(alternative: Alternative, attributes: BitSet, case: [Size]) -> Bool {
  every a in 0..case.size { alternative.permits(a, case[a]) or not attributes.has(a) }
}

proof fn a_step_keeps_the_answer(
  joint: Space,
  links: [Link],
  before: [Alternative],
  after: [Alternative],
  attribute: Int,
  case: [Size],
) {
  require 0 <= attribute < links.size
  require every old_case: List<Size> {
    if is_linked(links, case, old_case) { joint.is_possible(case + old_case) }
  }

  require every each: List<Size> {
    if joint.is_possible(each)
        and case.size + attribute < each.size
        and links[attribute].comes_from(each, each[case.size + attribute]) {
      covers(after, each)
        == covers_each_source(links[attribute], before, case.size + attribute, each)
    }
  }

  claim covers_all_joint(links, after, case) == covers_all_joint(links, before, case)

  link = links[attribute]
  at = case.size + attribute

  prove every old_case: List<Size> {
    if is_linked(links, case, old_case) and covers_all_joint(links, before, case) {
      covers(after, case + old_case)
    }
  } by {
    prove every s: Size {
      if link.comes_from(case + old_case, s) {
        covers(before, (case + old_case).with_item_at(at, s))
      }
    } by {
      other = old_case.with_item_at(attribute, s)
      prove is_linked(links, case, other)
    }
  }
}

proof fn avoided_ones_can_go(
  old_cases: Region,
  links: [Link],
  alternatives: [Alternative],
  kept: [Alternative],
  free: BitSet,
  choice: [Size],
  case: [Size],
) {
  require are_free(links, old_cases, free), old_cases.has(choice)
  require every each in alternatives {
    if each.involves(free) {
      not holds_on(each, free, choice)
    } else {
      any same in kept { identical(same, each) }
    }
  }

  require covers_all_linked(links, alternatives, case)
  claim covers_all_linked(links, kept, case)

  prove every old_case: List<Size> {
    if is_linked(links, case, old_case) { covers(kept, old_case) }
  } by {
    other = spliced(free, choice, old_case)
    prove is_linked(links, case, other)
    prove every each in alternatives {
      if each.accepts(other) { not each.involves(free) and each.accepts(old_case) }
    } by {
      prove holds_on(each, free, choice)
    }
  }
}
