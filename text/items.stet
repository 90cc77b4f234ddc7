// Groups the values in a list into the items that are written: single values, and ranges.
import ../names { Names }
import ./grammar { is_between, whole_number }
import ./numbers { count_up, is_whole, range_word }

// It holds positions among the attribute's values. A range has those of its first and last numbers.
pub type Item = value(Size) | range(Size, Size)

const shortest_range = 3

// `listed` has the positions of some of the attribute's values. It stops early once it has `limit`
// items or more.
pub fn items_of(
  names: Names,
  attribute: Size,
  listed: [Size],
  limit: Int = Int.max_value(),
) -> List<Item> {
  require attribute < names.attributes.size

  values = names.attributes[attribute].values
  var items = List<Item>(), start = 0
  while start < listed.size and items.size < limit {
    end = start + run_size(values, listed[start..])
    (first, last) = (listed[start], listed[end - 1])

    // If a value is named like the range, the word would be read back as that value.
    if end - start >= shortest_range
        and not names.has_value_called(attribute, range_word(values[first], values[last])) {
      items.push(:range(first, last))
    } else {
      for position in listed[start..end] { items.push(:value(position)) }
    }

    start = end
  }

  items
}

// How many of the listed values count up by one from the first, which needn't be a number itself.
fn run_size(values: [Text], listed: [Size]) -> Size {
  require listed.size > 0

  if not is_whole(values[listed[0]]) { return 1 }

  var number = values[listed[0]]
  for at in 1..listed.size {
    count_up(edit number)
    if values[listed[at]] != number { return at }
  }

  listed.size
}

// The item stands for the value at the position `actual`.
pub spec fn Item.selects(self, values: [Text], actual: Int) -> Bool {
  match self {
    :value(position) => position == actual
    :range(first, last) => first < values.size
      and last < values.size
      and whole_number(values[first]) is some(low)
      and whole_number(values[last]) is some(high)
      and is_between(values, actual, low, high)
  }
}

pub spec fn any_selects(values: [Text], items: [Item], actual: Int) -> Bool {
  any item in items { item.selects(values, actual) }
}
