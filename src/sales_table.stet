// The common table, which has a row for each shop and day.
import csv
import time { Date }
import ./ledger { Ledger, Total }

pub fn write(ledgers: Map<Text, Ledger>) -> Text {
  // After the header, each row is the total for its shop and day.
  claim before csv.Writer.write_row(_, cells) {
    if csv.Writer.write_row called {
      any shop, ledger in ledgers {
        any day, total in ledger.totals() { shows(cells, shop, day, total) }
      }
    } else {
      cells == ["shop", "date", "amount_fils", "delivery"]
    }
  }

  // Every total has its row, and there are no more rows than totals.
  claim every shop, ledger in ledgers {
    every day, total in ledger.totals() { is_written(shop, day, total) }
  }

  claim if succeeds {
    csv.Writer.write_row.calls.size == 1 + count_totals(ledgers, ledgers.keys())
  }

  var out = csv.Writer.for_people(',', line_ending: :lf)
  out.write_row(["shop", "date", "amount_fils", "delivery"])
  shops = ledgers.keys().sorted()
  for at, shop in shops {
    invariant csv.Writer.write_row.calls.size == 1 + count_totals(ledgers, shops[..at])
    invariant every done in shops[..at] {
      every day, total in ledgers[done].totals() { is_written(done, day, total) }
    }

    write_shop(edit out, shop, ledgers[shop].totals())
  }

  out.take_text()
}

fn write_shop(edit out: csv.Writer, shop: Text, days: Map<Date, Total>) {
  claim before csv.Writer.write_row(_, cells) {
    any day, total in days { shows(cells, shop, day, total) }
  }

  claim every day, total in days { is_written(shop, day, total) }
  claim csv.Writer.write_row.calls.size == days.size

  for entry in days.entry_list().sorted_by(entry => entry.key) {
    out.write_row([shop, "{entry.key}", "{entry.value.fils}", "{entry.value.delivery}"])
  }
}

spec fn shows(cells: [Text], shop: Text, day: Date, total: Total) -> Bool {
  cells.size == 4
    and cells[0] == shop
    and cells[1] == "{day}"
    and cells[2] == "{total.fils}"
    and cells[3] == "{total.delivery}"
}

spec fn is_written(shop: Text, day: Date, total: Total) -> Bool {
  any csv.Writer.write_row(_, cells) returned _ { shows(cells, shop, day, total) }
}

spec fn count_totals(ledgers: Map<Text, Ledger>, shops: [Text]) -> Int {
  shops.sum(shop => ledgers.get(shop)?.totals().size else 0)
}
