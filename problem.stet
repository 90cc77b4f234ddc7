import ./text/joining { quoted }
import ./text/spelling { chars_of }

// Why a call was refused. Where a case holds two texts, they're an attribute and a value.
pub type Problem =
  | repeated_attribute(Text)
  | repeated_value(Text, Text)
  | no_values(Text)
  | unknown_attribute(Text)
  | unknown_value(Text, Text)
  | missing_attribute(Text)
  | impossible_case
  | nothing_possible
  | different_schemas
  | unknown_old_attribute(Text)
  | unknown_new_attribute(Text)
  | unknown_old_value(Text, Text)
  | unknown_new_value(Text, Text)
  | repeated_old_name(Text)
  | repeated_new_name(Text)
  | repeated_sources(Text, Text)
  | sources_in_added_attribute(Text, Text)

pub Problem is Shown {
  fn text(self) -> Text {
    // Names may come from strangers, and messages get printed.
    claim every c in chars_of(result) { not c.is_unsafe_to_print() }

    match self {
      :repeated_attribute(name) => "there are two attributes called {quoted(name)}"
      :repeated_value(name, value) => "{quoted(name)} has the value {quoted(value)} twice"
      :no_values(name) => "{quoted(name)} has no values"
      :unknown_attribute(name) => "there's no attribute called {quoted(name)}"
      :unknown_value(name, value) => "{quoted(name)} has no value called {quoted(value)}"
      :missing_attribute(name) => "the case has no value for {quoted(name)}"
      :impossible_case => "the case was declared impossible"
      :nothing_possible => "that would make every case impossible"
      :different_schemas => "the schemas differ in their attributes or in what's impossible"
      :unknown_old_attribute(name) => "the old schema has no attribute called {quoted(name)}"
      :unknown_new_attribute(name) => "the new schema has no attribute called {quoted(name)}"
      :unknown_old_value(name, value) =>
        "the old schema's {quoted(name)} has no value called {quoted(value)}"
      :unknown_new_value(name, value) =>
        "the new schema's {quoted(name)} has no value called {quoted(value)}"
      :repeated_old_name(name) => "{quoted(name)} is renamed twice"
      :repeated_new_name(name) => "two attributes are renamed to {quoted(name)}"
      :repeated_sources(name, value) =>
        "{quoted(name)} has two lists of sources for {quoted(value)}"
      :sources_in_added_attribute(name, value) =>
        "{quoted(name)} was added, so its value {quoted(value)} can't have sources"
    }
  }
}

// Why a text was refused, and where. The offset counts bytes, and the column counts characters.
//
// `scan.ParseError` has the same fields, but printing it would escape a name's codes a second time.
pub data ParseError { message: Text, offset: Size, line: Int, column: Int }

pub ParseError is Shown {
  fn text(self) -> Text { "{@message}, on line {@line}, column {@column}" }
}
