import ./helpers { by_till, confirm }
import ./money { Fils }

type Day = Int where 1 <= it <= 3

// A shop chooses its tills' names, so they may have anything that CSV or a spreadsheet cares about.
const names: List<Text> = ["a", "a b", "10", "9", "=1+1", "-", "bar, \"top\"", "مقهى"]

test "the table reads back as each till's latest figures, in order" (
  sent: List<(u8, Day, u8, Fils)>,
) {
  var ledgers = Map<Text, Ledger>(), expected = Map<(Text, Day, Text), List<Text>>()
  for (shop_pick, day, till_pick, fils) in sent {
    (shop, till) = (names[Int(shop_pick) % 2], names[Int(till_pick) % names.size])
    edit ledger = ledgers.get_or_insert(shop, Ledger.new())
    row = "0{day}/01/2027;\"{till.replace("\"", "\"\"")}\";{money.show(fils)}"
    confirm(edit ledger, "Date;Till;Sales\n{row}\n", by_till)
    expected[(shop, day, till)] = [shop, "2027-01-0{day}", till, "{fils}", "{ledger.last_number}"]
  }

  rows = csv.rows(write(ledgers), ',')
  expect rows[0] == ["shop", "date", "till", "amount_fils", "delivery"]
  expect rows[1..].map(row => row.map(cell => csv.unescape_formula(cell)))
    == expected.keys().sorted().map(key => copy expected[key])
}
