// Describes each shop's profile, and how many of its files are held or set aside.
import ./delivery
import ./doubts { Norms }
import ./ledger { Ledger }
import ./money
import ./reading { Format }
import ./site { Site }
import ./slots { Till }
import ./wording { column_label, describe_columns, quote }

pub fn report(home: Site) -> Text {
  ledgers = home.load_ledgers()
  var text = ""
  for shop in ledgers.keys().sorted() {
    text.add("{quote(shop)}: {count_deliveries(home, "held/{shop}")} held")
    set_aside = count_deliveries(home, "duplicates/{shop}")
    if set_aside > 0 { text.add(", {set_aside} set aside") }
    text.add("\n{describe(ledgers[shop])}")
  }

  text
}

fn count_deliveries(home: Site, folder: Str) -> Int {
  home.names(folder).count(name => delivery.parse(name) is not none)
}

fn describe(shop: Ledger) -> Text {
  format = shop.format else return "  No file has been accepted yet.\n"
  plan = format.plan
  order = plan.order?.label else "in an order that isn't established"
  norms = doubts.norms(shop)
  last_day = shop.days().max().map(day => "{day}") else "none"
  var lines: List<Text> = [
    "Files have {describe_columns(format.names)}, separated by {format.separator.label}.",
    "Dates are in {column_label(format.names, plan.date_column)}, {format.date_style}, {order}.",
    "Amounts are in {column_label(format.names, plan.amount_column)}, in {plan.unit.name}.",
    describe_tills(format),
    "Days end at 0{plan.end_hour()}:00 (day-ends-{plan.end_hour()}){if plan.day_end is none { unchosen } else { "" }}.",
    "A usual day is {usual_day(norms, none)}, and the last day is {last_day}.",
  ]

  for name in norms.by_till.keys().filter_map(till => till).sorted() {
    lines.push("A usual day for till {quote(name)} is {usual_day(norms, name)}.")
  }

  lines.map(line => "  {line}\n").join("")
}

const unchosen = ", until a person chooses"

fn describe_tills(format: Format) -> Text {
  match format.plan.tills {
    some(:column(column)) =>
      "Tills are in {column_label(format.names, column)} (till-column-{column + 1})."
    some(:no_tills) => "It has no tills (no-tills)."
    none => "It has no tills (no-tills){unchosen}."
  }
}

fn usual_day(norms: Norms, till: Till) -> Text {
  norms.of(till).usual.map(fils => money.show(fils)) else "unknown"
}
