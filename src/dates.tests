import ./helpers { date }

fn shown(cell: Str, order: Order) -> Text? { parse(cell, order).map(day => "{day}") }

fn column(cells: [Text], established: Order? = none) -> Text {
  found = read_column(cells, established)
  "{found.order?.label else "unknown"}: {found.days.map(day => "{day}").join(" ")}"
}

test "the usual styles are read" {
  sixth = "2027-01-06"
  expect shown(each("06/01/2027", "6.1.27", "06012027", "06-JAN-27", "6/1/27 9:05 PM"), :day_first)
    == sixth
  expect shown(each("1/6/2027", "Jan 6, 2027", "January 6 2027 23:59:59"), :month_first) == sixth
  expect shown(each("2027-01-06", "20270106", "27/01/06", "2027-01-06T23:00"), :year_first) == sixth
}

test "a timestamp with a zone falls on Dubai's day" {
  expect shown("2027-01-06T19:59:59Z", :year_first) == "2027-01-06"
  expect shown("2027-01-06T20:00:00Z", :year_first) == "2027-01-07"
  expect shown("2027-01-06T23:59:59+04:00", :year_first) == "2027-01-06"
  expect not is_date("2027-01-06 22:00 UTC")
}

test "years run from 2000 to 2099" {
  expect is_date(each("01/01/2000", "31/12/2099", "1999-12-31T20:00:00Z"))
  expect not is_date(
    each("31/12/1999", "01/01/2100", "1970-01-01T00:00:00Z", "2099-12-31T20:00:00Z")
  )
}

test "what isn't a date has no reading" {
  expect not is_date(
    each("", "Total", "29/02/2027", "13/13/2027", "1/2", "1/2/3/4", "12:30", "1250")
  )
}

test "two readings are refused unless an order is established" {
  expect column([each("06/01/2027", "06012027", "13/01/27", "06-Jan-27")]) fails :ambiguous
  expect column(["06/01/2027"], :day_first) == "day-first: 2027-01-06"
  expect column(["06/01/2027"], :month_first) == "month-first: 2027-06-01"
}

test "one telling date settles its whole column" {
  expect column(["12/01/2027", "13/01/2027"]) == "day-first: 2027-01-12 2027-01-13"
  expect column(["01/13/2027", "13/01/2027"]) fails :no_reading
  expect column(["13/01/2027"], :month_first) fails :no_reading
}

expect column(["01/01/2027"]) == "unknown: 2027-01-01"

expect style("6/1/2027") == "nn/nn/yyyy" and style("16/11/2027 10:30") == "nn/nn/yyyy"
expect style("Jan 6, 2027") == "mon nn, yyyy" and style("2027-01-06T20:00:00Z") == "yyyy-nn-nn"

test "a day is read back in its own order, and is never read as another without one" (
  offset: u16,
  order: Order,
  has_short_year: Bool,
) {
  day = Date.of(2000, 1, 1)?.plus_days(Int(offset) % 36_525) else panic("that's before 2100")
  year = if has_short_year { (day.year % 100).zero_pad(2) } else { "{day.year}" }
  cell = match order {
    :day_first => "{day.day}/{day.month}/{year}"
    :month_first => "{day.month}/{day.day}/{year}"
    :year_first => "{year}/{day.month}/{day.day}"
  }

  expect read_column([cell], order).days == [day]
  unaided = read_column([cell], none) catch :ambiguous { return }
  expect unaided.days == [day]
}

// Writes a date's parts in an order.
fn arranged(order: Order, day: Str, month: Str, year: Str, between: Str) -> Text {
  match order {
    :day_first => [day, month, year].join(between)
    :month_first => [month, day, year].join(between)
    :year_first => [year, month, day].join(between)
  }
}

test "every day of a leap year is read back in each style, and never as another" {
  order = each(Order.all)
  time_of_day = each("", " 23:59:59", " 9:05 pm")
  for day in date("2028-01-01").through(date("2028-12-31")) {
    (dd, mm) = (day.day.zero_pad(2), day.month.zero_pad(2))
    name = time.month_names[day.month - 1]
    cells = [
      arranged(order, "{day.day}", "{day.month}", "2028", "/"),
      arranged(order, dd, mm, "28", "."),
      arranged(order, dd, mm, "2028", ""),
      arranged(order, dd, name[..3], "28", "-"),
      arranged(order, dd, name, "2028", ", "),
    ]

    for cell in cells.map(written => written + time_of_day) {
      expect read_column([cell], order).days == [day]
      unaided = read_column([cell], none) catch :ambiguous { continue }
      expect unaided.days == [day]
    }
  }
}

test "no text makes the parser panic" (start: Text, end: Text) {
  cell = "{start}{each("", " 1:", "/")}{end}"
  _ = (is_date(cell), style(cell))
}
