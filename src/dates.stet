// Dates as registers write them. Nothing here guesses which part is the day.
import time { Date }

pub table Order | label: Str {
  day_first     | "day-first"
  month_first   | "month-first"
  year_first    | "year-first"
}

// A column of dates, read in one order throughout. `order` is none if the column doesn't show it,
// as when its only date is 01/01/2027.
pub data Column { order: Order?, days: List<Date> }

pub type ColumnError = ambiguous | no_reading

// Reads the cells in the established order. Without one, all the orders that can read every cell
// have to agree on the dates.
pub fn read_column(cells: [Text], established: Order?) -> Column {
  claim if established is some(order) {
    if read_all(cells, order) is some(days) {
      succeeds and result.days == days and result.order == order
    } else {
      fails
    }
  }

  // Whichever order the shop really meant, these are its dates, and no other order is learned.
  claim if established is none and succeeds {
    every meant: Order {
      if read_all(cells, meant) is some(days) {
        result.days == days and (result.order is none or result.order == meant)
      }
    }
  }

  // Some order does give these dates.
  claim if succeeds {
    any order in Order.all { read_all(cells, order) == result.days }
  }

  // A column with just one reading isn't refused.
  claim if established is none and fails {
    every meant: Order {
      if read_all(cells, meant) is some(days) {
        any other: Order { read_all(cells, other) is some(rival) and rival != days }
      }
    }
  }

  if established is some(order) {
    return Column { order, days: read_all(cells, order) else fail ColumnError.no_reading }
  }

  var column: Column? = none
  add_reading(edit column, cells, :day_first)
  add_reading(edit column, cells, :month_first)
  add_reading(edit column, cells, :year_first)
  column else fail ColumnError.no_reading
}

fn add_reading(edit column: Column?, cells: [Text], order: Order) {
  days = read_all(cells, order) else return
  if column is some(earlier) and earlier.days != days { fail ColumnError.ambiguous }
  column = Column { order: if column is none { order } else { none }, days }
}

pub fn read_all(cells: [Text], order: Order) -> List<Date>? {
  claim (result is none) == any cell in cells { parse(cell, order) is none }
  claim if result is some(days) {
    days.size == cells.size and every at, cell in cells { parse(cell, order) == days[at] }
  }

  var days = List<Date>()
  for cell in cells { days.push(try parse(cell, order)) }
  days
}

pub fn is_date(cell: Str) -> Bool { Order.all.any(order => parse(cell, order) is not none) }

// Reads a date such as 6/1/27, 2027-01-06, 20270106 or Jan 6, 2027, which a time may follow. Years
// run from 2000 to 2099.
pub fn parse(cell: Str, order: Order) -> Date? {
  // A timestamp falls on the day that it is in Dubai.
  claim if time.parse(cell) is some(moment) and result is some(date) {
    order is :year_first and date == time.date(moment + 4h)
  }

  // Otherwise the day, the month and the year are each taken from where the order has them.
  claim if time.parse(cell) is none and result is some(date) {
    without_time(cell) is some(text) and spells(split_parts(text, order), order, date, names: true)
  }

  // No order overlooks a date that's written in numbers, which would leave another to be guessed.
  claim if time.parse(cell) is none and without_time(cell) is some(text) {
    every date: Date {
      if spells(split_parts(text, order), order, date, names: false) { result == date }
    }
  }

  if time.parse(cell) is some(moment) {
    day = day_in_dubai(moment)
    return if order is :year_first and 2000 <= day.year <= 2099 { day } else { none }
  }

  [a, b, c] = split_parts(try without_time(cell), order) else return none
  (year, month, day) = match order {
    :day_first => (c, b, a)
    :month_first => (c, a, b)
    :year_first => (a, b, c)
  }

  Date.of(try parse_year(year), try parse_month(month), try parse_small(day))
}

// The parts are this date in this order. `names` allows a month's name in place of its number.
spec fn spells(parts: [Str], order: Order, date: Date, names: Bool) -> Bool {
  day_at = match order {
    :day_first => 0
    :month_first => 1
    :year_first => 2
  }

  month_at = if order is :month_first { 0 } else { 1 }
  year_at = if order is :year_first { 0 } else { 2 }
  parts.size == 3
    and is_small(parts[day_at], date.day)
    and (is_small(parts[month_at], date.month)
      or (names and is_month_name(parts[month_at], date.month)))
    and is_year(parts[year_at], date.year)
}

spec fn is_number(part: Str, number: Int) -> Bool {
  part.size > 0
    and value_of_digits(part, 10) == number
    and every byte in part.bytes { '0' <= byte <= '9' }
}

spec fn is_small(part: Str, number: Int) -> Bool { part.size <= 2 and is_number(part, number) }

spec fn is_year(part: Str, year: Int) -> Bool {
  2000 <= year <= 2099
    and ((part.size == 2 and is_number(part, year - 2000))
      or (part.size == 4 and is_number(part, year)))
}

spec fn is_month_name(part: Str, month: Int) -> Bool {
  part.size >= 3
    and time.month_names.get(month - 1) is some(name)
    and name.lower_ascii().starts_with(part.lower_ascii())
}

// Dubai is four hours ahead of UTC all year.
pub fn in_dubai(moment: Moment) -> Moment { moment + 4h }

pub fn day_in_dubai(moment: Moment) -> Date { time.date(in_dubai(moment)) }

// Describes how a date is written, whatever its order, as in nn/nn/yyyy or nn-mon-nn.
pub fn style(cell: Str) -> Text {
  date = without_time(cell) else cell
  var described = "", at = 0
  for part in date.split_in(separators) {
    described.add(style_of_part(part))
    at += part.size + 1
    if at <= date.size { described.add(date[at - 1..at]) }
  }

  described
}

fn style_of_part(part: Str) -> Str {
  if part.bytes.any(byte => byte.is_letter()) { return "mon" }
  match part.size {
    0 => ""
    1 | 2 => "nn"
    4 => "yyyy"
    else => "nnnnnnnn"
  }
}

const separators = ascii_set("/-., ")
const clock_signs = ascii_set("0123456789:.")

// Returns none for a time that isn't plainly local, since another zone may be on another day.
fn without_time(cell: Str) -> Str? {
  claim cell.has(':') or result == cell

  colon = cell.find(':') else return cell
  start = try cell.bytes[..colon].find_last_where(byte => byte is ' ' | 'T')
  rest = cell[cell.bytes.skip(start + 1, clock_signs)..].trim().lower_ascii()
  if rest is "" | "am" | "pm" or time.parse(cell) is not none { cell[..start].trim() } else { none }
}

fn split_parts(date: Str, order: Order) -> List<Str> {
  // Eight digits are cut where the order has its four-digit year.
  claim if date.size == 8 and date.bytes.all(byte => byte.is_digit()) {
    result.size == 3
      and result[0] + result[1] + result[2] == date
      and result[1].size == 2
      and result[if order is :year_first { 0 } else { 2 }].size == 4
  }

  if date.size == 8 and date.bytes.all(byte => byte.is_digit()) {
    first = if order is :year_first { 4 } else { 2 }
    return [date[..first], date[first..first + 2], date[first + 2..]]
  }

  date.split_in(separators).filter(part => not part.is_empty())
}

fn parse_small(part: Str) -> Int? {
  claim every number: Int { (result == number) == is_small(part, number) }

  if part.size <= 2 { part.parse_digits(10) } else { none }
}

fn parse_year(part: Str) -> Int? {
  claim every year: Int { (result == year) == is_year(part, year) }

  digits = if part.size == 4 { try part.strip_prefix("20") } else { part }
  if digits.size == 2 { 2000 + try parse_small(digits) } else { none }
}

fn parse_month(part: Str) -> Int? {
  claim if result is some(month) { is_small(part, month) or is_month_name(part, month) }
  claim every month: Int {
    if is_small(part, month) { result == month }
  }

  if part.size < 3 { return parse_small(part) }
  lower = part.lower_ascii()
  1 + try time.month_names.find_where(name => name.lower_ascii().starts_with(lower))
}
