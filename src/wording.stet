// How a shop's own words are shown in notes, in the log and by `status`.

// Quotes a shop's text for the operator, shortened and with nothing that a terminal would obey.
pub fn quote(text: Str) -> Text {
  var quoted = "\""
  for char in text.first_bytes(60).chars {
    quoted.push_char(if char.is_unsafe_to_print() or Int(char) < 32 { '?' } else { char })
  }

  quoted + if text.size > 60 { "...\"" } else { "\"" }
}

pub fn quote_all(names: [Text]) -> Text {
  shown = names.first_items(40).map(name => quote(name)).join(", ")
  "{shown}{if names.size > 40 { " and {names.size - 40} more" } else { "" }}"
}

pub fn column_label(names: [Text], column: Size) -> Text {
  if names[column].is_empty() { "column {column + 1}" } else { quote(names[column]) }
}

pub fn describe_columns(names: [Text]) -> Text {
  if names.all(name => name.is_empty()) { return "{names.size} columns with no header" }
  "the columns {quote_all(names)}"
}
