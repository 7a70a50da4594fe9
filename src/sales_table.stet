// The common table, which has a row for each shop and day.
import csv
import ./ledger { Ledger }

pub fn write(ledgers: Map<Text, Ledger>) -> Text {
  var out = csv.Writer.for_people(',', line_ending: :lf)
  out.write_row(["shop", "date", "amount_fils", "delivery"])
  for shop in ledgers.keys().sorted() {
    for entry in ledgers[shop].days.entry_list().sorted_by(entry => entry.key) {
      out.write_row([shop, "{entry.key}", "{entry.value.fils}", "{entry.value.delivery}"])
    }
  }

  out.take_text()
}
