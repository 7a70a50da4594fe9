import ./helpers { bakery }

fn shown(rows: Str, profile: Format? = none) -> Text {
  days = possible_days(sheet.parse("{rows}\n"), profile) else return "unknown"
  days.keys().sorted().map(day => "{day}").join(" ")
}

test "a file may have the days of any of its date columns, and the eve of its small hours" {
  expect shown("2027-01-02 06:00,1\n2027-01-04 20:00,n/a") == "2027-01-02 2027-01-04"
  expect shown("2027-01-02 05:59,2027-01-05,1") == "2027-01-01 2027-01-02 2027-01-05"
}

test "the days can't be told from a date that's missing, bad or in no established order" {
  expect shown(each("x,1", "2027-01-02,1\nsoon,1", "02/01/2027,1")) == "unknown"
  expect shown(each("Date,Sales\n02-01-2027,1", "Day,Sales\n02/01/2027,1"), bakery().format)
    == "unknown"
}

test "a person may still choose another order than the shop's" {
  expect shown("Date,Sales\n02/01/2027,1", bakery().format) == "2027-01-02 2027-02-01"
}
