// The common table, which has a row for each shop and day.
import csv
import ./ledger { Figure, Ledger }
import ./slots { Slot }

pub fn write(ledgers: Map<Text, Ledger>) -> Text {
  // After the header, each row is a figure that's recorded for its shop and day.
  claim before csv.Writer.write_row(_, cells) {
    if csv.Writer.write_row called {
      any shop, ledger in ledgers {
        any day, figure in ledger.latest { shows(cells, shop, day, figure) }
      }
    } else {
      cells == ["shop", "date", "amount_fils", "delivery"]
    }
  }

  // Every figure has its row, and there are no more rows than figures.
  claim every shop, ledger in ledgers {
    every day, figure in ledger.latest { is_written(shop, day, figure) }
  }

  claim if succeeds {
    csv.Writer.write_row.calls.size == 1 + count_figures(ledgers, ledgers.keys())
  }

  var out = csv.Writer.for_people(',', line_ending: :lf)
  out.write_row(["shop", "date", "amount_fils", "delivery"])
  shops = ledgers.keys().sorted()
  for at, shop in shops {
    invariant csv.Writer.write_row.calls.size == 1 + count_figures(ledgers, shops[..at])
    invariant every done in shops[..at] {
      every day, figure in ledgers[done].latest { is_written(done, day, figure) }
    }

    write_shop(edit out, shop, ledgers[shop].latest)
  }

  out.take_text()
}

fn write_shop(edit out: csv.Writer, shop: Text, days: Map<Slot, Figure>) {
  claim before csv.Writer.write_row(_, cells) {
    any day, figure in days { shows(cells, shop, day, figure) }
  }

  claim every day, figure in days { is_written(shop, day, figure) }
  claim csv.Writer.write_row.calls.size == days.size

  for entry in days.entry_list().sorted_by(entry => entry.key.day) {
    out.write_row([shop, "{entry.key}", "{entry.value.fils}", "{entry.value.delivery}"])
  }
}

spec fn shows(cells: [Text], shop: Text, day: Slot, figure: Figure) -> Bool {
  cells.size == 4
    and cells[0] == shop
    and cells[1] == "{day}"
    and cells[2] == "{figure.fils}"
    and cells[3] == "{figure.delivery}"
}

spec fn is_written(shop: Text, day: Slot, figure: Figure) -> Bool {
  any csv.Writer.write_row(_, cells) returned _ { shows(cells, shop, day, figure) }
}

spec fn count_figures(ledgers: Map<Text, Ledger>, shops: [Text]) -> Int {
  shops.sum(shop => ledgers.get(shop)?.latest.size else 0)
}
