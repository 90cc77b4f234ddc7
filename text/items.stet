// Chooses the items that a restriction is written with: single values, and ranges.
import ../names { Names, are_distinct }
import ./grammar { has_number, has_numbers, is_between, whole_number }
import ./numbers { a_number_has_one_name, count_up, is_whole, range_word }

// It holds positions among the attribute's values. A range has those of its first and last numbers.
pub type Item = value(Size) | range(Size, Size)

// The items stand for the values that are allowed, or if it's negated, for those that aren't.
pub data Listing { is_negated: Bool, items: List<Item> }

const shortest_range = 3

// Lists either the allowed values or the others, whichever takes fewer items. A tie goes to the
// side that has fewer values, and then to the allowed ones.
//
// It's inline only because that builds to slightly quicker code.
pub inline fn shorter_listing(
  names: Names,
  attribute: Size,
  allowed: [Size],
  others: [Size],
) -> Listing {
  require attribute < names.attributes.size

  spec all = names.attributes[attribute].values
  claim every item in result.items { item.is_valid(all) }
  claim every actual in 0..all.size {
    any_selects(all, result.items, actual)
      == if result.is_negated { others.has(actual) } else { allowed.has(actual) }
  }

  negated_wins_ties = others.size < allowed.size
  (first, second) = if negated_wins_ties { (others, allowed) } else { (allowed, others) }

  // The second may have thousands of values, so it's given up once it can't be shorter.
  first_items = items_of(names, attribute, first)
  second_items = items_of(names, attribute, second, limit: first_items.size)
  if first_items.size <= second_items.size {
    Listing { is_negated: negated_wins_ties, items: first_items }
  } else {
    Listing { is_negated: not negated_wins_ties, items: second_items }
  }
}

// `listed` has the positions of some of the attribute's values. It stops early once it has `limit`
// items or more.
fn items_of(
  names: Names,
  attribute: Size,
  listed: [Size],
  limit: Int = Int.max_value(),
) -> List<Item> {
  require attribute < names.attributes.size

  spec all = names.attributes[attribute].values
  claim every item in result { item.is_valid(all) }
  claim if result.size < limit {
    every actual in 0..all.size { any_selects(all, result, actual) == listed.has(actual) }
  }

  values = names.attributes[attribute].values
  var items = List<Item>(), start = 0
  while start < listed.size and items.size < limit {
    invariant every item in items { item.is_valid(values) }
    invariant every actual in 0..values.size {
      any_selects(values, items, actual) == listed[..start].has(actual)
    }

    end = start + run_size(values, listed[start..])
    (first, last) = (listed[start], listed[end - 1])

    // If a value is named like the range, the word would be read back as that value.
    if end - start >= shortest_range
        and not names.has_value_called(attribute, range_word(values[first], values[last])) {
      proof a_run_is_a_range(values, listed[start..end])
      items.push(:range(first, last))
    } else {
      for at in start..end {
        invariant every item in items { item.is_valid(values) }
        invariant every actual in 0..values.size {
          any_selects(values, items, actual) == listed[..at].has(actual)
        }

        items.push(:value(listed[at]))
      }
    }

    start = end
  }

  items
}

// How many of the listed values count up by one from the first, which needn't be a number itself.
fn run_size(values: [Text], listed: [Size]) -> Size {
  require listed.size > 0
  claim 1 <= result <= listed.size
  claim result == 1 or is_run(values, listed[..result])

  if not is_whole(values[listed[0]]) { return 1 }

  var number = values[listed[0]]
  for at in 1..listed.size {
    invariant is_run(values, listed[..at]) and number == values[listed[at - 1]]

    count_up(edit number)
    if values[listed[at]] != number { return at }
  }

  listed.size
}

proof fn a_run_is_a_range(values: [Text], run: [Size]) {
  require are_distinct(values), is_run(values, run)

  spec low = whole_number(values[run[0]]) else 0
  claim has_numbers(values, low, low + run.size - 1)
  claim every actual in 0..values.size {
    is_between(values, actual, low, low + run.size - 1) == run.has(actual)
  } by {
    if whole_number(values[actual]) is some(number) and low <= number < low + run.size {
      a_number_has_one_name(values[actual], values[run[number - low]])
    }
  }

  prove every number in low..low + run.size { has_number(values, number) } by {
    prove whole_number(values[run[number - low]]) == number
  }
}

// The values at these positions are whole numbers that count up by one.
spec fn is_run(values: [Text], run: [Size]) -> Bool {
  run.size > 0
    and run[0] < values.size
    and whole_number(values[run[0]]) is some(low)
    and every at, position in run {
      position < values.size and whole_number(values[position]) == low + at
    }
}

// A range has all its numbers, and no value is named like it.
pub spec fn Item.is_valid(self, values: [Text]) -> Bool {
  :range(first, last) = self else return true
  first < values.size
    and last < values.size
    and whole_number(values[first]) is some(low)
    and whole_number(values[last]) is some(high)
    and low <= high
    and has_numbers(values, low, high)
    and every each in values { each != values[first] + "-" + values[last] }
}

// The item stands for the value at the position `actual`.
pub spec fn Item.selects(self, values: [Text], actual: Int) -> Bool {
  match self {
    :value(position) => position == actual
    :range(first, last) => first < values.size
      and last < values.size
      and whole_number(values[first]) is some(low)
      and whole_number(values[last]) is some(high)
      and is_between(values, actual, low, high)
  }
}

pub spec fn any_selects(values: [Text], items: [Item], actual: Int) -> Bool {
  any item in items { item.selects(values, actual) }
}
