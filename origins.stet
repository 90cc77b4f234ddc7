// Defines, by names, which changes describe a move and what a case's origins are. Moves are proved
// against this, so it shares no code with linking.stet.
import ./linking { Changes, Sources }
import ./names { Attribute }

// The old and the new attribute are the same one.
pub spec fn are_matched(changes: Changes, old_name: Str, new_name: Str) -> Bool {
  (any rename in changes.renamed { rename.from == old_name and rename.to == new_name })
    or old_name == new_name
      and every rename in changes.renamed { rename.from != old_name and rename.to != new_name }
}

// A new value comes from the old ones that are listed for it. If it has no list, it comes from the
// one with its name, or else from them all.
pub spec fn is_source(
  lists: [Sources],
  old_attribute: Attribute,
  old_value: Str,
  new_name: Str,
  new_value: Str,
) -> Bool {
  if any listed in lists { listed.attribute == new_name and listed.value == new_value } {
    any listed in lists {
      listed.attribute == new_name and listed.value == new_value and listed.from.has(old_value)
    }
  } else {
    old_value == new_value or not old_attribute.values.has(new_value)
  }
}

// Each matched attribute of the old case has a source of the new case's value, unless it's free.
// The cases are lists of numbers, as they are in core/.
pub spec fn could_have_been(
  changes: Changes,
  free: [Text],
  before: [Attribute],
  after: [Attribute],
  case: [Size],
  old_case: [Size],
) -> Bool {
  old_case.size == before.size and every a, was in before {
    old_case[a] < was.values.size
      and (free.has(was.name) or is_from(changes, was, was.values[old_case[a]], after, case))
  }
}

pub spec fn is_from(
  changes: Changes,
  was: Attribute,
  old_value: Str,
  after: [Attribute],
  case: [Size],
) -> Bool {
  every n, now in after {
    if are_matched(changes, was.name, now.name) {
      n < case.size
        and case[n] < now.values.size
        and is_source(changes.sources, was, old_value, now.name, now.values[case[n]])
    }
  }
}

// Each rename is between names that exist, and shares neither with another.
pub spec fn has_valid_renames(changes: Changes, before: [Attribute], after: [Attribute]) -> Bool {
  every j, rename in changes.renamed {
    has_name(before, rename.from) and has_name(after, rename.to) and every i in 0..j {
      changes.renamed[i].from != rename.from and changes.renamed[i].to != rename.to
    }
  }
}

// Each list is for a different value.
pub spec fn has_valid_sources(changes: Changes, before: [Attribute], after: [Attribute]) -> Bool {
  every j, listed in changes.sources {
    is_valid_list(changes, listed, before, after) and every i in 0..j {
      changes.sources[i].attribute != listed.attribute or changes.sources[i].value != listed.value
    }
  }
}

// It's for a value that exists, of an attribute that's matched, and has only that one's old values.
pub spec fn is_valid_list(
  changes: Changes,
  listed: Sources,
  before: [Attribute],
  after: [Attribute],
) -> Bool {
  (any now in after {
    now.name == listed.attribute and now.values.has(listed.value)
  })
    and any was in before {
      are_matched(changes, was.name, listed.attribute)
        and every source in listed.from { was.values.has(source) }
    }
}

pub spec fn has_name(attributes: [Attribute], name: Str) -> Bool {
  any attribute in attributes { attribute.name == name }
}
