import time { Date }
import ./ledger { Ledger }
import ./reading { Plan }
import ./sheet

pub fn date(text: Str) -> Date { Date.parse(text) else panic("that's a date") }

pub const day_first = Plan {
  date_column: 0,
  amount_column: 1,
  order: :day_first,
  mark: :point,
  unit: :dirhams,
}

// Accepts a file as a person would.
pub fn confirm(edit shop: Ledger, text: Str, plan: Plan = day_first) {
  shop.post(shop.issue_number(), reading.convert(sheet.parse(text), plan), by_person: true)
}

pub const by_till = Plan { ..day_first, amount_column: 2, tills: :column(1) }

// A shop whose till A takes about 8,000 dirhams a day, and whose till B takes about 300.
pub fn diner() -> Ledger {
  var shop = Ledger.new()
  rows = ["30/05/2027", "31/05/2027", "01/06/2027"].map(day => "{day},A,8000\n{day},B,300\n")
  confirm(edit shop, "Date,Till,Sales\n{rows.join("")}", by_till)
  shop
}

// A shop that writes the day first, and takes about 1,000 dirhams a day.
pub fn bakery() -> Ledger {
  var shop = Ledger.new()
  confirm(edit shop, "Date,Sales\n30/05/2027,900.00\n31/05/2027,1000.00\n01/06/2027,1100.00\n")
  shop
}
