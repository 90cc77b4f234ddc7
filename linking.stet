// What changed between two schemas, as a user lists it, and the links in core/ that it stands for.
import bitset { BitSet }
import ./core/link { Link }
import ./names { Names }
import ./problem { Problem }

// An attribute's old and new names. Neither is then matched by its name, so two can swap.
pub data Rename { from: Text, to: Text }

// The old values that a value comes from. `attribute` and `value` are the new schema's names.
pub data Sources { attribute: Text, value: Text, from: List<Text> }

// `loosened` has the old names of the attributes whose rules were lifted.
pub data Changes {
  renamed: List<Rename> = [],
  sources: List<Sources> = [],
  loosened: List<Text> = [],
}

// Returns a link for each old attribute.
pub fn links_of(changes: Changes, before: Names, after: Names) -> List<Link> {
  check_renames(changes, before, after)
  check_sources(changes, before, after)

  var links = List<Link>()
  for number in 0..before.attributes.size { links.push(link_of(changes, before, after, number)) }
  links
}

pub fn loosened_numbers(changes: Changes, before: Names) -> BitSet {
  var numbers = BitSet.new()
  for name in changes.loosened {
    numbers.add(before.attribute_number(name) catch _ { fail Problem.unknown_old_attribute(name) })
  }

  numbers
}

fn check_renames(changes: Changes, before: Names, after: Names) {
  for at, rename in changes.renamed {
    _ = before.attribute_number(rename.from) catch _ {
      fail Problem.unknown_old_attribute(rename.from)
    }

    _ = after.attribute_number(rename.to) catch _ { fail Problem.unknown_new_attribute(rename.to) }
    for earlier in changes.renamed[..at] {
      if earlier.from == rename.from { fail Problem.repeated_old_name(rename.from) }
      if earlier.to == rename.to { fail Problem.repeated_new_name(rename.to) }
    }
  }
}

fn check_sources(changes: Changes, before: Names, after: Names) {
  var seen = Set<(Size, Size)>()
  for listed in changes.sources {
    attribute = after.attribute_number(listed.attribute) catch _ {
      fail Problem.unknown_new_attribute(listed.attribute)
    }

    value = after.value_number(attribute, listed.value) catch _ {
      fail Problem.unknown_new_value(listed.attribute, listed.value)
    }

    if not seen.add((attribute, value)) {
      fail Problem.repeated_sources(listed.attribute, listed.value)
    }

    old_attribute = old_number(changes, before, listed.attribute)
      else fail Problem.sources_in_added_attribute(listed.attribute, listed.value)

    for source in listed.from {
      _ = before.value_number(old_attribute, source) catch _ {
        fail Problem.unknown_old_value(before.attributes[old_attribute].name, source)
      }
    }
  }
}

// Returns none for an attribute that was added.
fn old_number(changes: Changes, before: Names, new_name: Str) -> Size? {
  name = match changes.renamed.first_where(each => each.to == new_name) {
    some(rename) => rename.from[..]
    none if changes.renamed.any(each => each.from == new_name) => return none
    none => new_name
  }

  before.attribute_number(name) catch _ { return none }
}

// Returns none for an attribute that was retired.
fn new_number(changes: Changes, after: Names, old_name: Str) -> Size? {
  name = match changes.renamed.first_where(each => each.from == old_name) {
    some(rename) => rename.to[..]
    none if changes.renamed.any(each => each.to == old_name) => return none
    none => old_name
  }

  after.attribute_number(name) catch _ { return none }
}

fn link_of(changes: Changes, before: Names, after: Names, from: Size) -> Link {
  all = BitSet.new().complement(before.attributes[from].values.size)
  to = new_number(changes, after, before.attributes[from].name) else return Link.new(none, [all])

  var sources = after.attributes[to].values.map(value => {
    BitSet.of([before.value_number(from, value) catch _ { return copy all }])
  })

  for listed in changes.sources {
    if listed.attribute != after.attributes[to].name { continue }
    sources[after.value_number(to, listed.value)] = before.numbered_values(from, listed.from)
  }

  Link.new(to, sources)
}
