import ./helpers { confirm, date }

fn shop_with(days: [(Int, Int)]) -> Ledger {
  var shop = Ledger.new()
  for (offset, dirhams) in days {
    day = date("2027-01-01").plus_days(offset) else panic("that's a date")
    confirm(edit shop, "Date,Sales\n{day.day}/{day.month}/{day.year},{dirhams}\n")
  }

  shop
}

test "a usual day is the median of the 28 that were accepted last, whatever their dates" {
  // With one day more or less, or with the newest dates, the median would be another.
  amounts: List<Int> = [each(1, 3000)] + List.filled_by(28, at => 2000 - at)
  expect norms(shop_with(List.filled_by(29, at => (100 - at, amounts[at])))).of(none).usual
    == 198_700
}

test "an exception counts until 28 other days have been accepted" {
  since = each(27, 28)
  shop = shop_with([(0, 9000)] + List.filled_by(since, at => (at + 1, 1000)))
  expect norms(shop).of(none).allows(900_000) == (since == 27)
}

test "days without sales don't drag a usual day down" {
  expect norms(shop_with([(0, 0), (1, 0), (2, -50), (3, 1000)])).of(none).usual == 100_000
  expect norms(shop_with([(0, 0)])).of(none).usual is none
}
