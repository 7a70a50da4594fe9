import ./helpers { confirm }
import ./money { Fils }

type Day = Int where 1 <= it <= 3

// A shop's name is its folder's, so it may have anything that CSV or a spreadsheet cares about.
const shops: List<Text> = ["cafe", "=1+1", "'=1+1", "-", "H&M, \"Kids\"", "a\nb", "مقهى"]

test "the table reads back as each shop's latest figures, in order" (sent: List<(u8, Day, Fils)>) {
  var ledgers = Map<Text, Ledger>(), expected = Map<(Text, Day), List<Text>>()
  for (pick, day, fils) in sent {
    shop = shops[Int(pick) % shops.size]
    edit ledger = ledgers.get_or_insert(shop, Ledger.new())
    confirm(edit ledger, "Date;Sales\n0{day}/01/2027;{money.show(fils)}\n")
    expected[(shop, day)] = [shop, "2027-01-0{day}", "{fils}", "{ledger.last_number}"]
  }

  rows = csv.rows(write(ledgers), ',')
  expect rows[0] == ["shop", "date", "amount_fils", "delivery"]
  expect rows[1..].map(row => [csv.unescape_formula(row[0])] + row[1..])
    == expected.keys().sorted().map(key => copy expected[key])
}
