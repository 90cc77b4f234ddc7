// Translates between the names that users give attributes and values, and the numbers in core/.
import bitset { BitSet }
import ./core/alternative { Alternative, all_permit }
import ./problem { Problem }

pub data Attribute { name: Text, values: List<Text> }

// Says that an attribute has one of these values.
pub data Restriction { attribute: Text, values: List<Text> }

// An attribute's number is its position in the list, and so is a value's.
pub type Names {
  pub readonly attributes: List<Attribute>,
  attribute_numbers: Map<Text, Size>,
  value_numbers: List<Map<Text, Size>>,
}
  claim is_index_of_attributes(@attribute_numbers, @attributes)
  claim @value_numbers.size == @attributes.size
    and every a, attribute in @attributes { is_index(@value_numbers[a], attribute.values) }

pub fn Names.new(attributes: [Attribute]) -> Names {
  claim succeeds == are_valid(attributes)
  claim if succeeds { result.attributes == attributes }

  var attribute_numbers = Map<Text, Size>(), value_numbers = List<Map<Text, Size>>()
  for number, attribute in attributes {
    invariant value_numbers.size == number
      and every a in 0..number { is_index(value_numbers[a], attributes[a].values) }
    invariant is_index_of_attributes(attribute_numbers, attributes[..number])

    if attribute_numbers.has(attribute.name) { fail Problem.repeated_attribute(attribute.name) }
    attribute_numbers[attribute.name] = number
    value_numbers.push(number_values(attribute))
  }

  Names { attributes, attribute_numbers, value_numbers }
}

fn number_values(attribute: Attribute) -> Map<Text, Size> {
  claim succeeds == (attribute.values.size > 0 and are_distinct(attribute.values))
  claim if succeeds { is_index(result, attribute.values) }

  if attribute.values.is_empty() { fail Problem.no_values(attribute.name) }
  var numbers = Map<Text, Size>()
  for number, value in attribute.values {
    if numbers.has(value) { fail Problem.repeated_value(attribute.name, value) }
    numbers[value] = number
  }

  numbers
}

pub fn Names.attribute_number(self, name: Str) -> Size {
  claim fails == not @attributes.any(attribute => attribute.name == name)
  claim if succeeds {
    result < @attributes.size and @attributes[result].name == name
  }

  @attribute_numbers.get(name) else fail Problem.unknown_attribute(name)
}

pub fn Names.value_number(self, attribute: Size, value: Str) -> Size {
  require attribute < @attributes.size
  claim every v, each in @attributes[attribute].values {
    if each == value { succeeds and result == v }
  }

  claim if succeeds {
    result < @attributes[attribute].values.size and @attributes[attribute].values[result] == value
  }

  @value_numbers[attribute].get(value)
    else fail Problem.unknown_value(@attributes[attribute].name, value)
}

pub fn Names.has_value_called(self, attribute: Size, value: Str) -> Bool {
  require attribute < @attributes.size
  claim result == @attributes[attribute].values.has(value)

  @value_numbers[attribute].has(value)
}

pub fn Names.numbered_case(self, case: Map<Text, Text>) -> List<Size> {
  claim if succeeds { @is_numbering(case, result) }
  claim every numbers: List<Size> {
    if @is_numbering(case, numbers) { succeeds and result == numbers }
  }

  var numbered = List<Size>()
  for number, attribute in @attributes {
    invariant numbered.size == number and every a in 0..number { @has_value(case, a, numbered[a]) }

    value = case.get(attribute.name) else fail Problem.missing_attribute(attribute.name)
    numbered.push(@value_number(number, value))
  }

  numbered
}

pub fn Names.named_case(self, case: [Size]) -> Map<Text, Text> {
  require case.size == @attributes.size
  claim @is_numbering(result, case)

  var named = Map<Text, Text>()
  for number, attribute in @attributes {
    invariant every a in 0..number { @has_value(named, a, case[a]) }

    named[attribute.name] = attribute.values[case[number]]
  }

  named
}

pub fn Names.numbered_alternative(self, restrictions: [Restriction]) -> Alternative {
  claim if succeeds { @is_named_by(result, restrictions) }
  claim succeeds == every restriction in restrictions { @knows(restriction) }

  var alternative = Alternative.anything()
  for restriction in restrictions {
    attribute = @attribute_number(restriction.attribute)
    alternative.narrow(attribute, @numbered_values(attribute, restriction.values))
  }

  alternative
}

pub fn Names.numbered_values(self, attribute: Size, values: [Text]) -> BitSet {
  require attribute < @attributes.size
  claim succeeds == every value in values { @attributes[attribute].values.has(value) }
  claim if succeeds {
    every v, value in @attributes[attribute].values { result.has(v) == values.has(value) }
  }

  claim if succeeds {
    every v: Size { v < @attributes[attribute].values.size or not result.has(v) }
  }

  var numbers = BitSet.new()
  for at, value in values {
    invariant every v, each in @attributes[attribute].values {
      numbers.has(v) == values[..at].has(each)
    }

    numbers.add(@value_number(attribute, value))
  }

  numbers
}

pub fn Names.named_alternative(self, alternative: Alternative) -> List<Restriction> {
  claim @is_named_by(alternative, result)
  claim every each in result {
    any a, attribute in @attributes { attribute.name == each.attribute and alternative.mentions(a) }
  }

  var named = List<Restriction>()
  for at, restriction in alternative.restrictions {
    invariant every a, attribute in @attributes {
      every v, value in attribute.values {
        all_permit(alternative.restrictions[..at], a, v) == all_allow(named, attribute.name, value)
      }
    }

    values = @named_values(restriction.attribute, restriction.values)
    named.push(Restriction { attribute: @attributes[restriction.attribute].name, values })
  }

  named
}

fn Names.named_values(self, attribute: Size, numbers: BitSet) -> List<Text> {
  require attribute < @attributes.size
  claim every v, value in @attributes[attribute].values { result.has(value) == numbers.has(v) }

  numbers.list().map(number => @attributes[attribute].values[number])
}

// Each attribute has a name of its own, and some values, which are all different.
pub spec fn are_valid(attributes: [Attribute]) -> Bool {
  every j, attribute in attributes {
    attribute.values.size > 0
      and are_distinct(attribute.values)
      and every i in 0..j { attributes[i].name != attribute.name }
  }
}

pub spec fn are_distinct(values: [Text]) -> Bool {
  every j in 0..values.size {
    every i in 0..j { values[i] != values[j] }
  }
}

// The case has the number of a value for each attribute.
pub spec fn Names.has_case(self, case: [Size]) -> Bool {
  case.size == @attributes.size
    and every a, attribute in @attributes { case[a] < attribute.values.size }
}

// The numbers are those of the values that the case gives the attributes.
pub spec fn Names.is_numbering(self, case: Map<Text, Text>, numbers: [Size]) -> Bool {
  numbers.size == @attributes.size
    and every a in 0..numbers.size { @has_value(case, a, numbers[a]) }
}

spec fn Names.has_value(self, case: Map<Text, Text>, attribute: Int, value: Int) -> Bool {
  0 <= attribute < @attributes.size
    and 0 <= value < @attributes[attribute].values.size
    and case.get(@attributes[attribute].name) == @attributes[attribute].values[value]
}

// The alternative allows just the values that the restrictions do.
pub spec fn Names.is_named_by(self, alternative: Alternative, restrictions: [Restriction]) -> Bool {
  every a, attribute in @attributes {
    every v, value in attribute.values {
      alternative.permits(a, v) == all_allow(restrictions, attribute.name, value)
    }
  }
}

pub spec fn all_allow(restrictions: [Restriction], attribute: Str, value: Str) -> Bool {
  every each in restrictions { each.attribute != attribute or each.values.has(value) }
}

// The restriction names only an attribute and values that exist.
pub spec fn Names.knows(self, restriction: Restriction) -> Bool {
  any attribute in @attributes {
    attribute.name == restriction.attribute
      and every value in restriction.values { attribute.values.has(value) }
  }
}

// The map gives each text's position, and has nothing else.
spec fn is_index(numbers: Map<Text, Size>, texts: [Text]) -> Bool {
  (every at, text in texts { numbers.get(text) == at })
    and every text, at in numbers { at < texts.size and texts[at] == text }
}

spec fn is_index_of_attributes(numbers: Map<Text, Size>, attributes: [Attribute]) -> Bool {
  (every at, attribute in attributes { numbers.get(attribute.name) == at })
    and every name, at in numbers { at < attributes.size and attributes[at].name == name }
}
