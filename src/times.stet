// When a sale was made, and the day that it counts for if a shop's day ends after midnight.
import time { Date, TimeOfDay }
import ./dates { Order }
import ./sheet { Row, Sheet }

// A sale that's timed before this hour in Dubai counts for the day before.
pub type DayEnd = Int where 0 <= it <= 6

// Reads a time such as 21:05, 9:05:30.250 or 9:05 PM.
pub fn parse(text: Str) -> TimeOfDay? {
  lower = text.lower_ascii()
  twelve_hour = lower.strip_suffix("am") else lower.strip_suffix("pm")
  (digits, minutes) = (twelve_hour else lower[..]).trim().cut(':')
  if digits.size > 2 { return none }
  hour = try digits.parse_digits(10)
  if twelve_hour is none { return TimeOfDay.parse("{hour.zero_pad(2)}:{try minutes}") }
  if not (1 <= hour <= 12) { return none }
  noon = if lower.ends_with("pm") { 12 } else { 0 }
  TimeOfDay.parse("{(hour % 12 + noon).zero_pad(2)}:{minutes else "00"}")
}

// The time is in the date's cell, or else in a column called Time. That column also outranks
// midnight, which some registers write after every date.
pub fn of_sale(row: Row, names: [Text], date_column: Size) -> TimeOfDay? {
  cell = try row.cells.get(date_column)
  colon = cell.find(':') else return in_time_column(row, names)
  timed = try in_date_cell(cell, colon)
  if timed.ms_since_midnight() > 0 { timed } else { in_time_column(row, names) else timed }
}

fn in_date_cell(cell: Str, colon: Size) -> TimeOfDay? {
  if time.parse(cell) is some(moment) { return time.time_of_day(dates.in_dubai(moment)) }
  start = try cell.bytes[..colon].find_last_where(byte => byte is ' ' | 'T')
  parse(cell[start + 1..])
}

fn in_time_column(row: Row, names: [Text]) -> TimeOfDay? {
  parse(try row.cells.get(try names.find_where(name => name.equals_no_case_ascii("time"))))
}

// Where a file has its dates, and when its days end.
pub data Dating { column: Size, day_end: DayEnd }

// Returns the day that a sale with this date counts for, or none if it lacks a time that it needs.
pub fn Dating.day_of(self, date: Date, row: Row, names: [Text]) -> Date? {
  claim if @day_end == 0 { result == date }
  claim if @day_end > 0 {
    match of_sale(row, names, @column) {
      some(timed) if timed.ms_since_midnight() < @day_end * 3_600_000 =>
        result == date.plus_days(-1)
      some(_) => result == date
      none => result is none
    }
  }

  if @day_end == 0 { return date }
  if (try of_sale(row, names, @column)).hour < @day_end { date.plus_days(-1) } else { date }
}

// Returns the day that each row counts for, if its date is read in this order.
pub fn Dating.read_all(self, file: Sheet, order: Order) -> List<Date>? {
  claim (result is none) == any row in file.rows { @read_row(row, file.names, order) is none }
  claim if result is some(days) {
    days.size == file.rows.size
      and every at, row in file.rows { @read_row(row, file.names, order) == days[at] }
  }

  var days = List<Date>()
  for row in file.rows { days.push(try @read_row(row, file.names, order)) }
  days
}

pub fn Dating.read_row(self, row: Row, names: [Text], order: Order) -> Date? {
  @day_of(try dates.parse(try row.cells.get(@column), order), row, names)
}

// Returns the file's last date, if its sales look like the end of the night before. `order` is none
// if every order that can read the dates agrees.
pub fn late_night(file: Sheet, date_column: Size, order: Order?) -> Date? {
  // Most files have no sale in the small hours, and their dates needn't be read again.
  if not file.rows.any(
    row => of_sale(row, file.names, date_column) is some(timed) and is_after_midnight(timed)
  ) {
    return none
  }

  written = dates.read_column(file.column(date_column), order).days catch _ { return none }
  last = try written.max()
  if not written.has(try last.plus_days(-1)) { return none }
  var has_clock = false  // A register without one writes 00:00 for every sale.
  for at, row in file.rows {
    if written[at] != last { continue }
    timed = try of_sale(row, file.names, date_column)
    if timed.hour >= 6 { return none }
    if is_after_midnight(timed) { has_clock = true }
  }

  if has_clock { last } else { none }
}

fn is_after_midnight(timed: TimeOfDay) -> Bool { timed.ms_since_midnight() > 0 and timed.hour < 6 }
