// Translates between the names that users give attributes and values, and the numbers in core/.
import bitset { BitSet }
import ./core/alternative { Alternative }
import ./problem { Problem }

pub data Attribute { name: Text, values: List<Text> }

// Says that an attribute has one of these values.
pub data Restriction { attribute: Text, values: List<Text> }

// An attribute's number is its position in the list, and so is a value's.
pub type Names {
  pub readonly attributes: List<Attribute>,
  attribute_numbers: Map<Text, Size>,
  value_numbers: List<Map<Text, Size>>,
}

pub fn Names.new(attributes: [Attribute]) -> Names {
  var attribute_numbers = Map<Text, Size>(), value_numbers = List<Map<Text, Size>>()
  for number, attribute in attributes {
    if attribute_numbers.has(attribute.name) { fail Problem.repeated_attribute(attribute.name) }
    attribute_numbers[attribute.name] = number
    value_numbers.push(number_values(attribute))
  }

  Names { attributes, attribute_numbers, value_numbers }
}

fn number_values(attribute: Attribute) -> Map<Text, Size> {
  if attribute.values.is_empty() { fail Problem.no_values(attribute.name) }
  var numbers = Map<Text, Size>()
  for number, value in attribute.values {
    if numbers.has(value) { fail Problem.repeated_value(attribute.name, value) }
    numbers[value] = number
  }

  numbers
}

pub fn Names.attribute_number(self, name: Str) -> Size {
  @attribute_numbers.get(name) else fail Problem.unknown_attribute(name)
}

pub fn Names.value_number(self, attribute: Size, value: Str) -> Size {
  @value_numbers[attribute].get(value)
    else fail Problem.unknown_value(@attributes[attribute].name, value)
}

pub fn Names.numbered_case(self, case: Map<Text, Text>) -> List<Size> {
  var numbered = List<Size>()
  for number, attribute in @attributes {
    value = case.get(attribute.name) else fail Problem.missing_attribute(attribute.name)
    numbered.push(@value_number(number, value))
  }

  numbered
}

pub fn Names.named_case(self, case: [Size]) -> Map<Text, Text> {
  var named = Map<Text, Text>()
  for number, attribute in @attributes { named[attribute.name] = attribute.values[case[number]] }
  named
}

pub fn Names.numbered_alternative(self, restrictions: [Restriction]) -> Alternative {
  var alternative = Alternative.anything()
  for restriction in restrictions {
    attribute = @attribute_number(restriction.attribute)
    var values = BitSet.new()
    for value in restriction.values { values.add(@value_number(attribute, value)) }
    alternative.narrow(attribute, values)
  }

  alternative
}

pub fn Names.named_alternative(self, alternative: Alternative) -> List<Restriction> {
  alternative.restrictions.map(restriction => {
    attribute = @attributes[restriction.attribute]
    Restriction {
      attribute: attribute.name,
      values: restriction.values.list().map(value => attribute.values[value]),
    }
  })
}
