// Describes each shop's profile, and how many of its files are held.
import ./delivery
import ./doubts
import ./judge
import ./ledger { Ledger }
import ./money
import ./note { column_label }
import ./sheet { quote }
import ./site { Site }

pub fn report(home: Site) -> Text {
  ledgers = home.load_ledgers()
  var text = ""
  for shop in ledgers.keys().sorted() {
    held = home.names("held/{shop}").count(name => delivery.parse(name) is not none)
    text.add("{quote(shop)}: {held} held\n{describe(ledgers[shop])}")
  }

  text
}

fn describe(shop: Ledger) -> Text {
  format = shop.format else return "  No file has been accepted yet.\n"
  plan = format.plan
  order = plan.order?.label else "in an order that isn't established"
  usual = doubts.norms(shop).of(none).usual.map(fils => money.show(fils)) else "unknown"
  last_day = shop.days().max().map(day => "{day}") else "none"
  lines: List<Text> = [
    "Files have {judge.describe_columns(format.names)}, separated by {format.separator.label}.",
    "Dates are in {column_label(format.names, plan.date_column)}, {format.date_style}, {order}.",
    "Amounts are in {column_label(format.names, plan.amount_column)}, in {plan.unit.name}.",
    "A usual day is {usual}, and the last day is {last_day}.",
  ]

  lines.map(line => "  {line}\n").join("")
}
