// The table that has a row for each till's figure that counts.
import csv
import ./ledger { Figure, Ledger }
import ./slots { Slot }

pub fn write(ledgers: Map<Text, Ledger>) -> Text {
  // After the header, each row is a figure that counts for its shop, day and till.
  claim before csv.Writer.write_row(_, cells) {
    if csv.Writer.write_row called {
      any shop, ledger in ledgers {
        any slot, figure in ledger.till_figures() { shows(cells, shop, slot, figure) }
      }
    } else {
      cells == ["shop", "date", "till", "amount_fils", "delivery"]
    }
  }

  // Every such figure has its row, and there are no more rows than figures.
  claim every shop, ledger in ledgers {
    every slot, figure in ledger.till_figures() { is_written(shop, slot, figure) }
  }

  claim if succeeds {
    csv.Writer.write_row.calls.size == 1 + count_figures(ledgers, ledgers.keys())
  }

  var out = csv.Writer.for_people(',', line_ending: :lf)
  out.write_row(["shop", "date", "till", "amount_fils", "delivery"])
  shops = ledgers.keys().sorted()
  for at, shop in shops {
    invariant csv.Writer.write_row.calls.size == 1 + count_figures(ledgers, shops[..at])
    invariant every done in shops[..at] {
      every slot, figure in ledgers[done].till_figures() { is_written(done, slot, figure) }
    }

    write_shop(edit out, shop, ledgers[shop].till_figures())
  }

  out.take_text()
}

fn write_shop(edit out: csv.Writer, shop: Text, figures: Map<Slot, Figure>) {
  proved require every slot, _ in figures { slot.till is not none }

  claim before csv.Writer.write_row(_, cells) {
    any slot, figure in figures { shows(cells, shop, slot, figure) }
  }

  claim every slot, figure in figures { is_written(shop, slot, figure) }
  claim csv.Writer.write_row.calls.size == figures.size

  for entry in figures.entry_list().sorted_by(entry => (entry.key.day, till_of(entry.key))) {
    (slot, figure) = (entry.key, entry.value)
    out.write_row([shop, "{slot.day}", till_of(slot), "{figure.fils}", "{figure.delivery}"])
  }
}

fn till_of(slot: Slot) -> Text { slot.till else panic("no whole day is in this table") }

spec fn shows(cells: [Text], shop: Text, slot: Slot, figure: Figure) -> Bool {
  cells.size == 5
    and cells[0] == shop
    and cells[1] == "{slot.day}"
    and slot.till == cells[2]
    and cells[3] == "{figure.fils}"
    and cells[4] == "{figure.delivery}"
}

spec fn is_written(shop: Text, slot: Slot, figure: Figure) -> Bool {
  any csv.Writer.write_row(_, cells) returned _ { shows(cells, shop, slot, figure) }
}

spec fn count_figures(ledgers: Map<Text, Ledger>, shops: [Text]) -> Int {
  shops.sum(shop => ledgers.get(shop)?.till_figures().size else 0)
}
