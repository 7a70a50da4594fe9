// The days that a file may have, before a person has said how it's read.
import time { Date }
import ./accept
import ./dates { Order }
import ./reading { Format }
import ./sheet { Sheet }
import ./times { Dating }

// It's none if the days can't be told.
pub type Days = Set<Date>?

pub fn may_share(days: Days, others: Days) -> Bool {
  (days else return true).has_any(others else return true)
}

// Returns every day that any folder could give the file, whatever the profile would choose.
pub fn possible_days(file: Sheet, profile: Format?) -> Days {
  var days = Set<Date>()
  for column in accept.date_columns(file) {
    usual = accept.usual_order(file, column, profile)
    _ = dates.read_column(file.column(column), usual) catch _ { return none }
    for order in Order.all {
      // An end between these two gives each sale one of the same two days.
      for dating in [Dating { column, day_end: 0 }, Dating { column, day_end: 6 }] {
        if dating.read_all(file, order) is some(read) { days.extend(read) }
      }
    }
  }

  if days.is_empty() { none } else { days }
}
