// Finds the new cases where some alternatives hold, whichever sources their values came from.
//
// It works on joint cases, which have the new attributes and then the old ones, and takes the old
// attributes out of the alternatives one at a time. That never negates the alternatives, and only
// combines those that restrict the same old attribute.
part elimination_lemmas

import bitset { BitSet }
import ./alternative { Alternative, Restriction, all_permit, covers }
import ./clearing { clearing }
import ./comparison { only_in }
import ./conjunction { conjunction }
import ./link { Link, covers_all_linked, is_linked, spliced, are_within }
import ./region { Region }
import ./search { find_gap }
import ./simplify
import ./space { Space }

// An alternative that restricts the old attribute to these values, and its other restrictions.
// Where those hold, the part supplies each of the values as a source.
data Part { values: BitSet, rest: Alternative }

// The result holds in a possible new case if the old alternatives hold in every combination of its
// values' sources, even an impossible one. It may give any answer if a value has no source.
pub fn always_covered(
  old_cases: Region,
  space: Space,
  links: [Link],
  alternatives: [Alternative],
) -> List<Alternative> {
  proved require are_within(links, old_cases)
  claim every case: List<Size> {
    every old_case: List<Size> {
      if space.is_possible(case) and is_linked(links, case, old_case) {
        covers(result, case) == covers_all_linked(links, alternatives, case)
      }
    }
  }

  offset = space.cases.values.size
  joint = Space {
    cases: Region { values: copy space.cases.values + old_cases.values },
    rules: space.rules,
  }

  var left = all_shifted(unavoidable(old_cases, links, alternatives), offset)
  while next_attribute(links, left, offset) is some(attribute) {
    invariant every case: List<Size> {
      if space.is_possible(case) {
        covers_all_joint(links, left, case) == covers_all_linked(links, alternatives, case)
      }
    }

    spec before = left
    left = eliminated(joint, left, offset + attribute, links[attribute])
    prove every case: List<Size> {
      if space.is_possible(case) {
        covers_all_joint(links, left, case) == covers_all_joint(links, before, case)
      }
    } by {
      a_step_keeps_the_answer(joint, links, before, left, attribute, case)
    }
  }

  prove every case: List<Size> {
    every old_case: List<Size> {
      if case.size == offset { covers(left, case + old_case) == covers(left, case) }
    }
  }

  left
}

// Some old attributes, such as retired ones, can have any value whatever the new case is. If one
// choice of those values avoids every alternative that restricts them, it can drop all of those.
// A search finds that far sooner than taking the attributes out one at a time would.
fn unavoidable(old_cases: Region, links: [Link], alternatives: [Alternative]) -> List<Alternative> {
  proved require are_within(links, old_cases)
  claim every case: List<Size> {
    covers_all_linked(links, result, case) == covers_all_linked(links, alternatives, case)
  }

  var free = BitSet.new()
  for attribute, link in links {
    invariant are_free(links, old_cases, free)

    if link.sources.all(each => each.has_all(old_cases.values[attribute])) { free.add(attribute) }
  }

  space = Space { cases: old_cases, rules: [] }
  loop {
    to_avoid =
      alternatives.filter(each => each.mentions_any(free)).map(each => restrictions_on(each, free))
    if find_gap(space, Alternative.anything(), to_avoid, []) is some(choice) {
      kept = alternatives.filter(each => not each.mentions_any(free))
      prove every each in alternatives {
        if each.involves(free) {
          not holds_on(each, free, choice)
        } else {
          any same in kept { identical(same, each) }
        }
      }

      prove every case: List<Size> {
        if covers_all_linked(links, alternatives, case) { covers_all_linked(links, kept, case) }
      } by {
        avoided_ones_can_go(old_cases, links, alternatives, kept, free, choice, case)
      }

      return kept
    }

    // No choice avoids them all, so give up on some of the attributes and try again with the rest.
    for each in first_to_leave_no_gap(space, to_avoid).restrictions { free.remove(each.attribute) }
  }
}

// Keeps only the restrictions on these attributes.
fn restrictions_on(alternative: Alternative, attributes: BitSet) -> Alternative {
  claim every a: Size {
    every v: Size {
      result.permits(a, v) == (alternative.permits(a, v) or not attributes.has(a))
    }
  }

  var kept = Alternative.anything()
  for at, each in alternative.restrictions {
    invariant every a: Size {
      every v: Size {
        kept.permits(a, v)
          == (all_permit(alternative.restrictions[..at], a, v) or not attributes.has(a))
      }
    }

    if attributes.has(each.attribute) { kept.narrow(each.attribute, each.values) }
  }

  kept
}

// The alternatives leave no gap. Adding them one by one, shortest first, this returns the one that
// closes the last gap.
fn first_to_leave_no_gap(space: Space, take alternatives: List<Alternative>) -> Alternative {
  alternatives.sort_by(each => each.restrictions.size)
  at = List.filled_by(alternatives.size, i => i).partition_point(i => {
    find_gap(space, Alternative.anything(), alternatives[..i + 1], []) is not none
  })

  alternatives[at]
}

// Renumbers the old attributes as a joint case has them.
fn all_shifted(alternatives: [Alternative], offset: Size) -> List<Alternative> {
  claim every case: List<Size> {
    every old_case: List<Size> {
      if case.size == offset {
        covers(result, case + old_case) == covers(alternatives, old_case)
      }
    }
  }

  alternatives.map(each => shifted(each, offset))
}

fn shifted(alternative: Alternative, offset: Size) -> Alternative {
  claim every case: List<Size> {
    every old_case: List<Size> {
      if case.size == offset {
        result.accepts(case + old_case) == alternative.accepts(old_case)
      }
    }
  }

  var joint = Alternative.anything()
  for at, each in alternative.restrictions {
    invariant every a: Size {
      every v: Size {
        joint.permits(a, v) == all_permit(alternative.restrictions[..at], a - offset, v)
      }
    }

    joint.narrow(offset + each.attribute, each.values)
  }

  joint
}

// Returns an old attribute that's still restricted. Those that need no alternatives to be combined
// go first, so that the new schema's rules can cut down the combinations for the others.
fn next_attribute(links: [Link], alternatives: [Alternative], offset: Size) -> Size? {
  claim if result is some(attribute) {
    attribute < links.size
  } else {
    every alternative in alternatives {
      every each in alternative.restrictions { each.attribute < offset }
    }
  }

  var counts = List.filled(links.size, Size(0))
  for i, alternative in alternatives {
    invariant every done in alternatives[..i] { are_counted(done.restrictions, counts, offset) }

    for each in alternative.restrictions {
      if each.attribute >= offset { counts[each.attribute - offset] += 1 }
    }
  }

  var restricted = List<Size>()
  for a, count in counts {
    invariant restricted.size > 0 or every b in 0..a { counts[b] == 0 }

    if count > 0 { restricted.push(a) }
  }

  restricted.min_by(a => if links[a].is_ambiguous() { counts[a] } else { 0 })
}

// The result holds where the alternatives would with each source in turn for the old attribute.
fn eliminated(
  joint: Space,
  take alternatives: List<Alternative>,
  attribute: Size,
  link: Link,
) -> List<Alternative> {
  claim every case: List<Size> {
    if joint.is_possible(case)
        and attribute < case.size
        and link.comes_from(case, case[attribute]) {
      covers(result, case) == covers_each_source(link, old alternatives, attribute, case)
    }
  }

  var found = List<Alternative>(), parts = List<Part>()
  for at, alternative in take alternatives {
    invariant every case: List<Size> {
      every s: Size {
        if attribute < case.size {
          covers((old alternatives)[..at], case.with_item_at(attribute, s))
            == (covers(found, case) or has_source(parts, s, case))
        }
      }
    }

    if alternative.values_of(attribute) is some(values) {
      parts.push(Part { values, rest: alternative.without(attribute) })
    } else {
      found.push(alternative)
    }
  }

  add_covered(edit found, joint, link, parts)
  found
}

// Adds the cases where the parts that hold have all of the new value's sources between them.
fn add_covered(edit found: List<Alternative>, joint: Space, link: Link, parts: [Part]) {
  claim every case: List<Size> {
    every s: Size {
      if joint.is_possible(case) and link.comes_from(case, s) {
        covers(found, case) == (covers(old found, case) or has_own_sources(parts, link, case))
      }
    }
  }

  first_added = found.size
  add_covered_by_one(edit found, link, parts)
  first_combined = found.size
  add_covered_by_several(edit found, joint, link, parts)

  // A combination often just adds a value to an alternative. Left apart, the two would double again
  // for each of its other attributes.
  if found.size > first_combined { shorten_from(edit found, joint, first_added) }
}

// Adds the cases where a single part holds and has all of the new value's sources.
fn add_covered_by_one(edit found: List<Alternative>, link: Link, parts: [Part]) {
  claim every case: List<Size> {
    if link.fits(case) {
      covers(found, case) == (covers(old found, case) or one_has_all(parts, link, case))
    }
  }

  for part in parts {
    if link.restricted(part.rest, link.only_from(part.values)) is some(whole) { found.push(whole) }
  }
}

// Adds the cases where it takes several parts to have all of the new value's sources. New values
// that have the same sources are worked out together.
fn add_covered_by_several(edit found: List<Alternative>, joint: Space, link: Link, parts: [Part]) {
  proved require every case: List<Size> {
    if one_has_all(parts, link, case) { covers(found, case) }
  }

  claim adds_only_covered(joint, link, parts, old found, found)
  claim every case: List<Size> {
    if joint.is_possible(case) and has_own_sources(parts, link, case) {
      covers(found, case) or not link.ambiguous.has(link.value_of(case))
    }
  }

  var unsearched = copy link.ambiguous
  while unsearched.first_from(0) is some(value) {
    invariant every case: List<Size> {
      if joint.is_possible(case) and has_own_sources(parts, link, case) {
        covers(found, case)
          or unsearched.has(link.value_of(case))
          or not link.ambiguous.has(link.value_of(case))
      }
    }

    siblings = link.siblings(value)
    unsearched.remove_all(siblings)
    sources = link.sources[value]
    partial = parts_with_only_some(parts, sources)
    start = area_to_search(joint, found, link, siblings, sources, partial) else continue
    add_combined(edit found, joint, start, sources, partial)
  }
}

fn shorten_from(edit alternatives: List<Alternative>, joint: Space, at: Size) {
  require at <= alternatives.size
  claim simplify.mean_the_same(joint, alternatives, old alternatives)

  rest = alternatives.split_off(at)
  alternatives.append(simplify.simplified(joint, rest))
}

// Returns the parts that have some of the sources, but not all.
fn parts_with_only_some(parts: [Part], sources: BitSet) -> List<Part> {
  claim every case: List<Size> {
    if has_sources(result, sources, case) { has_sources(parts, sources, case) }
  }

  claim every case: List<Size> {
    if has_sources(parts, sources, case) {
      has_sources(result, sources, case) or any part in parts { part.has_all(sources, case) }
    }
  }

  parts.filter(each => each.values.has_any(sources) and not each.values.has_all(sources))
}

// Returns the area in which to search for combinations of parts, or none if there's no need to.
// The area is the cases that have one of these new values, apart from the hopeless values.
//
// A value is hopeless if it has a source that no part can supply in any case that's still missing.
// That's usual where the value keeps that source's rules, and a search would only find it out after
// trying every combination for the other sources. Testing thousands of values would be slow too, so
// this stops at the first that doesn't look hopeless.
fn area_to_search(
  joint: Space,
  found: [Alternative],
  link: Link,
  take values: BitSet,
  sources: BitSet,
  parts: [Part],
) -> Alternative? {
  claim every case: List<Size> {
    if joint.is_possible(case) and link.fits(case) {
      if result is some(start) and start.accepts(case) {
        (old values).has(link.value_of(case))
      } else {
        covers(found, case)
          or not (old values).has(link.value_of(case))
          or not has_sources(parts, sources, case)
      }
    }
  }

  loop {
    invariant every v: Size { (old values).has(v) or not values.has(v) }
    invariant every each: List<Size> {
      if joint.is_possible(each) and link.fits(each) and (old values).has(link.value_of(each)) {
        values.has(link.value_of(each))
          or covers(found, each)
          or not has_sources(parts, sources, each)
      }
    }

    start = try link.restricted(Alternative.anything(), values)
    case = try find_gap(joint, start, found, [])
    value = link.value_in(case)
    here = try link.restricted(Alternative.anything(), BitSet.of([value]))
    (_, missing) = combined_at(case, start, sources, parts)
    if not has_unsupplied_source(joint, found, here, missing, parts) { return start }
    values.remove(value)
  }
}

// Whether one of the sources is only supplied, within this area, in cases that are impossible or
// have been found.
fn has_unsupplied_source(
  joint: Space,
  found: [Alternative],
  area: Alternative,
  sources: BitSet,
  parts: [Part],
) -> Bool {
  claim every case: List<Size> {
    if result and joint.is_possible(case) and area.accepts(case) {
      covers(found, case) or not has_sources(parts, sources, case)
    }
  }

  areas = [area]
  for source in sources.list() {
    needed = conjunction(joint, areas, where_supplied(parts, source))
    if only_in(joint, needed, found) is none { return true }
  }

  false
}

// Adds the cases in `start` where the parts that hold have all the sources between them.
//
// Where a source is missing, the search goes on inside each part that has it, and also remembers
// the cases that lack it too. Either alone would take exponential time on some short answers.
fn add_combined(
  edit found: List<Alternative>,
  joint: Space,
  start: Alternative,
  sources: BitSet,
  parts: [Part],
) {
  claim every case: List<Size> {
    if joint.is_possible(case) {
      covers(found, case)
        == (covers(old found, case) or start.accepts(case) and has_sources(parts, sources, case))
    }
  }

  rarest_first = sources.list().sorted_by(source => parts.count(each => each.values.has(source)))
  var unsearched: List<Alternative> = [start], lacking = List<Alternative>()
  while unsearched.pop() is some(area) {
    invariant every each: List<Size> {
      if joint.is_possible(each) {
        if covers(old found, each) {
          covers(found, each)
        } else if start.accepts(each) and has_sources(parts, sources, each) {
          not covers(lacking, each) and (covers(found, each) or covers(unsearched, each))
        } else {
          not covers(found, each)
        }
      }
    }

    case = find_gap(joint, area, found, lacking) else continue
    (piece, missing) = combined_at(case, start, sources, parts)
    if rarest_first.first_where(each => missing.has(each)) is some(source) {
      needed = where_supplied(parts, source)
      lacking.push(clearing(joint, case, needed))
      unsearched.append(conjunction(joint, [area], needed))
    } else {
      found.push(piece)
      unsearched.push(area)
    }
  }
}

// Narrows `start` to parts that hold in the case, and returns the sources that none of those has.
fn combined_at(
  case: [Size],
  start: Alternative,
  sources: BitSet,
  parts: [Part],
) -> (Alternative, BitSet) {
  claim every s: Size {
    if result.1.has(s) { sources.has(s) and not has_source(parts, s, case) }
  }

  claim every each: List<Size> {
    if result.0.accepts(each) {
      start.accepts(each) and every s: Size {
        if sources.has(s) { result.1.has(s) or has_source(parts, s, each) }
      }
    }
  }

  var piece = start, missing = sources
  for part in parts {
    invariant every each: List<Size> {
      if piece.accepts(each) {
        start.accepts(each) and every s: Size {
          if sources.has(s) { missing.has(s) or has_source(parts, s, each) }
        }
      }
    }

    if not (part.values.has_any(missing) and part.rest.holds(case)) { continue }
    missing.remove_all(part.values)
    piece.intersect(part.rest)
  }

  (piece, missing)
}

// Returns where a part that has this source holds.
fn where_supplied(parts: [Part], source: Size) -> List<Alternative> {
  claim every case: List<Size> { covers(result, case) == has_source(parts, source, case) }

  parts.filter_map(each => if each.values.has(source) { each.rest } else { none })
}
