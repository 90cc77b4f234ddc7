// Writes alternatives as text for people, such as "(size is small and gift is no) or size is huge".
import ../core/alternative { Alternative, Restriction }
import ../names { Names }
import ./tokens { spelled }

pub fn written(names: Names, alternatives: [Alternative]) -> Text {
  if alternatives.is_empty() { return "never" }

  parts = alternatives.map(alternative => {
    restrictions = alternative.restrictions.map(each => written_restriction(names, each))
    if restrictions.is_empty() {
      "always"
    } else if restrictions.size > 1 and alternatives.size > 1 {
      "({restrictions.join(" and ")})"
    } else {
      restrictions.join(" and ")
    }
  })

  parts.join(" or ")
}

// Lists the values that aren't allowed, if there are fewer of those.
fn written_restriction(names: Names, restriction: Restriction) -> Text {
  attribute = names.attributes[restriction.attribute]
  allowed = restriction.values.list()
  others = restriction.values.complement(attribute.values.size).list()
  is_negated = 0 < others.size < allowed.size
  listed = (if is_negated { others } else { allowed }).map(each => spelled(attribute.values[each]))

  name = spelled(attribute.name)
  match listed {
    [value] => "{name} {if is_negated { "is not" } else { "is" }} {value}"
    else => "{name} {if is_negated { "not in" } else { "in" }} ({listed.join(", ")})"
  }
}
