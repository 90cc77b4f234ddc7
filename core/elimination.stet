// Finds the new cases where some alternatives hold, whichever sources their values came from.
//
// It works on joint cases, which have the new attributes and then the old ones, and takes the old
// attributes out of the alternatives one at a time. That never negates the alternatives, and only
// combines those that restrict the same old attribute.
import bitset { BitSet }
import ./alternative { Alternative }
import ./link { Link }
import ./logic
import ./region { Region }
import ./search { Space }

// An alternative that restricts the old attribute to these values, and its other restrictions.
data Part { values: BitSet, rest: Alternative }

// The result holds in a possible new case if the old alternatives hold in every combination of its
// values' sources, even an impossible one. It may give any answer if a value has no source.
pub fn always_covered(
  old_cases: Region,
  space: Space,
  links: [Link],
  alternatives: [Alternative],
) -> List<Alternative> {
  offset = space.cases.values.size
  joint = Space {
    cases: Region { values: copy space.cases.values + old_cases.values },
    impossible: space.impossible,
  }

  var left = unavoidable(old_cases, links, alternatives).map(each => shifted(each, offset))
  while next_attribute(links, left, offset) is some(attribute) {
    left = eliminated(joint, left, offset + attribute, links[attribute])
  }

  left
}

// Some old attributes, such as retired ones, can have any value whatever the new case is. If one
// choice of those values avoids every alternative that restricts them, it can drop all of those.
// A search finds that far sooner than taking the attributes out one at a time would.
fn unavoidable(old_cases: Region, links: [Link], alternatives: [Alternative]) -> List<Alternative> {
  var free = BitSet.new()
  for attribute, link in links {
    if link.sources.all(each => each.has_all(old_cases.values[attribute])) { free.add(attribute) }
  }

  space = Space { cases: old_cases, impossible: [] }
  loop {
    shadows = alternatives.filter(each => each.mentions_any(free)).map(each => shadow(each, free))
    if space.find_gap(Alternative.anything(), shadows, []) is not none {
      return alternatives.filter(each => not each.mentions_any(free))
    }

    for each in last_straw(space, shadows).restrictions { free.remove(each.attribute) }
  }
}

// Keeps only the restrictions on these attributes.
fn shadow(alternative: Alternative, attributes: BitSet) -> Alternative {
  var kept = Alternative.anything()
  for each in alternative.restrictions {
    if attributes.has(each.attribute) { kept.narrow(each.attribute, each.values) }
  }

  kept
}

// Of some alternatives that leave no gap, returns the one that closes the last, shortest first.
fn last_straw(space: Space, take alternatives: List<Alternative>) -> Alternative {
  alternatives.sort_by(each => each.restrictions.size)
  at = List.filled_by(alternatives.size, i => i).partition_point(i => {
    space.find_gap(Alternative.anything(), alternatives[..i + 1], []) is not none
  })

  alternatives[at]
}

fn shifted(alternative: Alternative, offset: Size) -> Alternative {
  var joint = Alternative.anything()
  for each in alternative.restrictions { joint.narrow(offset + each.attribute, each.values) }
  joint
}

// Returns an old attribute that's still restricted. Those that need no alternatives to be combined
// go first, so that the new schema's rules can cut down the combinations for the others.
fn next_attribute(links: [Link], alternatives: [Alternative], offset: Size) -> Size? {
  var counts = List.filled(links.size, 0)
  for alternative in alternatives {
    for each in alternative.restrictions {
      if each.attribute >= offset { counts[each.attribute - offset] += 1 }
    }
  }

  restricted = List.filled_by(links.size, a => Size(a)).filter(a => counts[a] > 0)
  restricted.min_by(a => if links[a].is_ambiguous() { counts[a] } else { 0 })
}

// The result holds where the alternatives would with each source in turn for the old attribute.
fn eliminated(
  joint: Space,
  take alternatives: List<Alternative>,
  attribute: Size,
  link: Link,
) -> List<Alternative> {
  var found = List<Alternative>(), parts = List<Part>()
  for alternative in take alternatives {
    if alternative.values_of(attribute) is some(values) {
      part = Part { values, rest: alternative.without(attribute) }
      if link.restricted(part.rest, link.only_from(values)) is some(whole) { found.push(whole) }
      parts.push(part)
    } else {
      found.push(alternative)
    }
  }

  var ambiguous = copy link.ambiguous
  while ambiguous.first_from(0) is some(value) {
    siblings = link.siblings(value)
    ambiguous.remove_all(siblings)
    sources = link.sources[value]
    partial =
      parts.filter(each => each.values.has_any(sources) and not each.values.has_all(sources))
    start = worth_searching(joint, found, link, siblings, sources, partial) else continue
    add_combined(edit found, joint, start, sources, partial)
  }

  found
}

// Returns the cases that have these new values, less the first few values for which the new schema
// rules out every part that has some source. That's usual where a value keeps its source's rules,
// and a search would only find it out after trying every combination for the other sources.
fn worth_searching(
  joint: Space,
  found: [Alternative],
  link: Link,
  take values: BitSet,
  sources: BitSet,
  parts: [Part],
) -> Alternative? {
  loop {
    start = try link.restricted(Alternative.anything(), values)
    case = try joint.find_gap(start, found, [])
    value = link.value_in(case)
    here = try link.restricted(Alternative.anything(), BitSet.of([value]))
    (_, missing) = combined_at(case, start, sources, parts)
    is_hopeless = missing.list().any(source => {
      logic.only_in(joint, logic.conjunction(joint, [here], having(parts, source)), found) is none
    })

    if not is_hopeless { return start }
    values.remove(value)
  }
}

// Adds the cases in `start` where the parts that hold have all the sources between them.
//
// Where a source is missing, the search goes on inside each part that has it, and also remembers
// the cases that lack it too. Either alone would take exponential time on some short answers.
fn add_combined(
  edit found: List<Alternative>,
  joint: Space,
  start: Alternative,
  sources: BitSet,
  parts: [Part],
) {
  rarest_first = sources.list().sorted_by(source => parts.count(each => each.values.has(source)))
  var unsearched: List<Alternative> = [start], lacking = List<Alternative>()
  while unsearched.pop() is some(area) {
    case = joint.find_gap(area, found, lacking) else continue
    (piece, missing) = combined_at(case, start, sources, parts)
    if rarest_first.first_where(each => missing.has(each)) is some(source) {
      needed = having(parts, source)
      lacking.push(logic.clearing(joint, case, needed))
      unsearched.append(logic.conjunction(joint, [area], needed))
    } else {
      found.push(piece)
      unsearched.push(area)
    }
  }
}

// Narrows `start` to parts that hold in the case, and returns the sources that none of those has.
fn combined_at(
  case: [Size],
  start: Alternative,
  sources: BitSet,
  parts: [Part],
) -> (Alternative, BitSet) {
  var piece = start, missing = sources
  for part in parts {
    if not (part.values.has_any(missing) and part.rest.holds(case)) { continue }
    missing.remove_all(part.values)
    piece.intersect(part.rest)
  }

  (piece, missing)
}

fn having(parts: [Part], source: Size) -> List<Alternative> {
  parts.filter_map(each => if each.values.has(source) { each.rest } else { none })
}
