fn shown(text: Str) -> Text? {
  parse(text).map(timed => "{timed.hour}:{timed.minute.zero_pad(2)}")
}

test "every minute of the day is read back from either clock" {
  for hour in 0..24 {
    for minute in 0..60 {
      (twelve, mm) = ((hour + 11) % 12 + 1, minute.zero_pad(2))
      half = if hour < 12 { "AM" } else { "PM" }
      written = [
        "{hour}:{mm}",
        "{hour.zero_pad(2)}:{mm}:59.999",
        "{twelve}:{mm} {half}",
        "{twelve.zero_pad(2)}:{mm}:30{half.lower_ascii()}",
      ]

      for text in written { expect shown(text) == "{hour}:{mm}" }
    }
  }
}

test "an hour alone needs AM or PM, and what isn't a time has no reading" {
  expect shown("9 PM") == "21:00" and shown("12am") == "0:00"
  expect parse(
    each(
      "",
      "9",
      "0930",
      "9:5",
      "24:00",
      "9:60",
      "13:00 PM",
      "0:30 AM",
      "PM",
      "-1:00",
      "22:30Z",
      "9:30:",
    )
  ) is none
}

fn timed(header: Str, cells: Str) -> Text? {
  file = sheet.parse("{header},Sales\n{cells},1\n")
  of_sale(file.rows[0], file.names, 0).map(found => "{found}")
}

test "the time is in the date's cell, or else in a column called Time" {
  expect timed(
    "Date,Time",
    "{each("2027-01-02 1:30 am", "2027-01-02T01:30", "Jan 2 2027 1:30")},9:00",
  ) == "01:30:00"
  expect timed("Date,{each("Time", "TIME")}", "2027-01-02,1:30") == "01:30:00"
  expect timed("Date,Opened", "2027-01-02,1:30") is none
  expect timed("Date,Time", "2027-01-02 25:00,1:30") is none
}

test "a readable time in a Time column outranks exactly midnight in Dubai" {
  midnight = each("2027-01-02 00:00:00", "2027-01-02 12:00 AM", "2027-01-01T20:00:00Z")
  expect timed("Date,Time", "{midnight},8 PM") == "20:00:00"
  expect timed("Date,Time", "{midnight},{each("", "late")}") == "00:00:00"
  expect timed("Date,Opened", "{midnight},20:00") == "00:00:00"
  expect timed("Date,Time", "2027-01-02 00:00:01,20:00") == "00:00:01"
  expect timed("Date,Time", "2027-01-02T00:00:00Z,20:00") == "04:00:00"
}

test "a timestamp with a zone has Dubai's time" {
  expect timed("Date", each("2027-01-02T22:30:00Z", "2027-01-03T04:00:00+05:30")) == "02:30:00"
}

test "no text makes the parser panic" (start: Text, end: Text) {
  cell = "{start}{each("", " 1:", "é:")}{end}{each("", "pm")}"
  _ = (parse(cell), of_sale(Row { line: 1, cells: [cell], labels: [] }, ["Time"], 0))
}

fn is_late(sales: [Str]) -> Bool {
  rows = sales.map(sale => "2027-01-0{sale.replace(" ", ",")},1\n").join("")
  late_night(sheet.parse("Date,Time,Sales\n{rows}"), 0, none) is not none
}

test "a late night is a last date with only small hours, after a date with sales" {
  expect is_late(["2 13:00", "3 00:40"]) and is_late(["3 05:59:59", "3 00:00", "2 ", "1 13:00"])
  expect not is_late(["2 13:00", "3 00:40", each("3 06:00", "3 ")])
  expect not is_late(["2 01:00", "3 00:00", "3 12:00:00AM"])
  expect not is_late([each("1 13:00", "3 01:00"), "3 00:40"])
  expect not is_late(["1 13:00", "2 00:40", "3 13:00"])
}
