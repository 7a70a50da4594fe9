// Finds a column of one header in another. A file with no header has an empty name for each column.

// Returns whether a new file's column could be the known one. It goes by its name, or by its place
// if it has none. If the header repeats the name, each of those could be it, so a person is asked.
pub fn may_be_same(names: [Text], column: Size, known_names: [Text], known_column: Size) -> Bool {
  name = names[column]
  if name.is_empty() { return column == known_column and names == known_names }
  name.equals_no_case_ascii(known_names[known_column])
}

// Returns whether two files that have been read took the same column. Under one header that goes by
// place, since choosing the other of two columns with one name is a correction too.
pub fn is_same(names: [Text], column: Size, other_names: [Text], other_column: Size) -> Bool {
  if names == other_names { return column == other_column }
  may_be_same(names, column, other_names, other_column)
}

test "the two rules only differ for a name that's repeated under one header" {
  names: List<Text> = ["Sales", "Sales", "", ""]
  expect may_be_same(names, 0, names, 1) and not is_same(names, 0, names, 1)
  expect may_be_same(names, 2, names, 2) and is_same(names, 2, names, 2)
  expect not may_be_same(names, 2, names, 3) and not is_same(names, 2, names, 3)

  others: List<Text> = ["Date", "SALES", ""]
  expect may_be_same(names, 0, others, 1) and is_same(names, 0, others, 1)
  expect not may_be_same(names, 2, others, 2) and not is_same(names, 2, others, 2)
}
