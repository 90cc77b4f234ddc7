// What changed between two schemas, as a user lists it, and the links in core/ that it stands for.
import bitset { BitSet }
import ./core/link { Link }
import ./names { Attribute, Names }
import ./origins {
  are_matched, has_name, has_valid_renames, has_valid_sources, is_source, is_valid_list,
}
import ./problem { Problem }

// An attribute's old and new names. Neither is then matched by its name, so two can swap.
pub data Rename { from: Text, to: Text }

// The old values that a value comes from. `attribute` and `value` are the new schema's names.
pub data Sources { attribute: Text, value: Text, from: List<Text> }

// `loosened` has the old names of the attributes whose rules were lifted.
pub data Changes {
  renamed: List<Rename> = [],
  sources: List<Sources> = [],
  loosened: List<Text> = [],
}

// Returns a link for each old attribute.
pub fn links_of(changes: Changes, before: Names, after: Names) -> List<Link> {
  claim succeeds
    == (has_valid_renames(changes, before.attributes, after.attributes)
      and has_valid_sources(changes, before.attributes, after.attributes))
  claim if succeeds {
    result.size == before.attributes.size and every a, link in result {
      is_link_of(changes, before.attributes[a], after.attributes, link)
    }
  }

  check_renames(changes, before, after)
  check_sources(changes, before, after)

  var links = List<Link>()
  for number in 0..before.attributes.size {
    invariant links.size == number and every a, link in links {
      is_link_of(changes, before.attributes[a], after.attributes, link)
    }

    links.push(link_of(changes, before, after, number))
  }

  links
}

pub fn loosened_numbers(changes: Changes, before: Names) -> BitSet {
  claim succeeds == every name in changes.loosened { has_name(before.attributes, name) }
  claim if succeeds {
    every a, attribute in before.attributes {
      result.has(a) == changes.loosened.has(attribute.name)
    }
  }

  var numbers = BitSet.new()
  for at, name in changes.loosened {
    invariant every a, attribute in before.attributes {
      numbers.has(a) == changes.loosened[..at].has(attribute.name)
    }

    numbers.add(before.attribute_number(name) catch _ { fail Problem.unknown_old_attribute(name) })
  }

  numbers
}

fn check_renames(changes: Changes, before: Names, after: Names) {
  claim succeeds == has_valid_renames(changes, before.attributes, after.attributes)

  for at, rename in changes.renamed {
    _ = before.attribute_number(rename.from) catch _ {
      fail Problem.unknown_old_attribute(rename.from)
    }

    _ = after.attribute_number(rename.to) catch _ { fail Problem.unknown_new_attribute(rename.to) }
    for earlier in changes.renamed[..at] {
      if earlier.from == rename.from { fail Problem.repeated_old_name(rename.from) }
      if earlier.to == rename.to { fail Problem.repeated_new_name(rename.to) }
    }
  }
}

fn check_sources(changes: Changes, before: Names, after: Names) {
  proved require has_valid_renames(changes, before.attributes, after.attributes)
  claim succeeds == has_valid_sources(changes, before.attributes, after.attributes)

  var seen = Set<(Text, Text)>()
  for at, listed in changes.sources {
    invariant every key in seen {
      any each in changes.sources[..at] { each.attribute == key.0 and each.value == key.1 }
    }

    invariant every j, each in changes.sources[..at] {
      seen.has((each.attribute, each.value))
        and is_valid_list(changes, each, before.attributes, after.attributes)
        and every i in 0..j {
          changes.sources[i].attribute != each.attribute or changes.sources[i].value != each.value
        }
    }

    check_list(changes, listed, before, after)
    if not seen.add((listed.attribute, listed.value)) {
      fail Problem.repeated_sources(listed.attribute, listed.value)
    }
  }
}

fn check_list(changes: Changes, listed: Sources, before: Names, after: Names) {
  proved require has_valid_renames(changes, before.attributes, after.attributes)
  claim succeeds == is_valid_list(changes, listed, before.attributes, after.attributes)

  attribute = after.attribute_number(listed.attribute) catch _ {
    fail Problem.unknown_new_attribute(listed.attribute)
  }

  _ = after.value_number(attribute, listed.value) catch _ {
    fail Problem.unknown_new_value(listed.attribute, listed.value)
  }

  old_attribute = old_number(changes, before, listed.attribute)
    else fail Problem.sources_in_added_attribute(listed.attribute, listed.value)

  for source in listed.from {
    _ = before.value_number(old_attribute, source) catch _ {
      fail Problem.unknown_old_value(before.attributes[old_attribute].name, source)
    }
  }
}

// Returns none for an attribute that was added.
fn old_number(changes: Changes, before: Names, new_name: Str) -> Size? {
  proved require are_one_to_one(changes.renamed)
  claim if result is some(a) { a < before.attributes.size }
  claim every a, was in before.attributes {
    are_matched(changes, was.name, new_name) == (result == a)
  }

  name = match changes.renamed.first_where(each => each.to == new_name) {
    some(rename) => rename.from[..]
    none if changes.renamed.any(each => each.from == new_name) => return none
    none => new_name
  }

  before.attribute_number(name) catch _ { return none }
}

// Returns none for an attribute that was retired.
fn new_number(changes: Changes, after: Names, old_name: Str) -> Size? {
  proved require are_one_to_one(changes.renamed)
  claim if result is some(n) { n < after.attributes.size }
  claim every n, now in after.attributes {
    are_matched(changes, old_name, now.name) == (result == n)
  }

  name = match changes.renamed.first_where(each => each.from == old_name) {
    some(rename) => rename.to[..]
    none if changes.renamed.any(each => each.to == old_name) => return none
    none => old_name
  }

  after.attribute_number(name) catch _ { return none }
}

fn link_of(changes: Changes, before: Names, after: Names, from: Size) -> Link {
  require from < before.attributes.size
  proved require has_valid_renames(changes, before.attributes, after.attributes)
    and has_valid_sources(changes, before.attributes, after.attributes)
  claim succeeds and is_link_of(changes, before.attributes[from], after.attributes, result)

  was = before.attributes[from]
  to = new_number(changes, after, was.name) else return Link.new(none, [all_values(was)])
  now = after.attributes[to]
  var sources = now.values.map(value => unlisted_sources(before, from, value))
  for at, listed in changes.sources {
    invariant sources.size == now.values.size and every v, value in now.values {
      are_sources(changes.sources[..at], was, now.name, value, sources[v])
    }

    if listed.attribute != now.name { continue }
    sources[after.value_number(to, listed.value)] = before.numbered_values(from, listed.from)
  }

  Link.new(to, sources)
}

fn unlisted_sources(before: Names, attribute: Size, value: Str) -> BitSet {
  require attribute < before.attributes.size
  claim every s: Size {
    result.has(s)
      == (s < before.attributes[attribute].values.size
        and (before.attributes[attribute].values[s] == value
          or not before.attributes[attribute].values.has(value)))
  }

  number = before.value_number(attribute, value) catch _ {
    return all_values(before.attributes[attribute])
  }

  BitSet.of([number])
}

fn all_values(attribute: Attribute) -> BitSet { BitSet.new().complement(attribute.values.size) }

spec fn are_one_to_one(renamed: [Rename]) -> Bool {
  every first in renamed {
    every second in renamed { (first.from == second.from) == (first.to == second.to) }
  }
}

// The link says what the changes do about the old attribute.
pub spec fn is_link_of(changes: Changes, was: Attribute, after: [Attribute], link: Link) -> Bool {
  (every n, now in after { are_matched(changes, was.name, now.name) == (link.to == n) })
    and match link.to {
      some(n) => n < after.size
        and link.sources.size == after[n].values.size
        and every v, value in after[n].values {
          are_sources(changes.sources, was, after[n].name, value, link.sources[v])
        }
      none => link.sources.size == 1
        and every s: Size { link.sources[0].has(s) == (s < was.values.size) }
    }
}

pub spec fn are_sources(
  lists: [Sources],
  was: Attribute,
  new_name: Str,
  new_value: Str,
  sources: BitSet,
) -> Bool {
  every s: Size {
    sources.has(s)
      == (s < was.values.size and is_source(lists, was, was.values[s], new_name, new_value))
  }
}
