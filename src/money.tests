fn fils(cell: Str, mark: Mark = :point, unit: Unit = :dirhams) -> Fils? {
  parse(cell, mark)?.to_fils(unit)
}

test "amounts are read as registers write them" {
  expect fils(each("1250.5", "1,250.50", "1 250.5000", "1'250.50", "+1250.50")) == 125_050
  expect fils(each("1250,5", "1.250,50", "1 250,50"), :comma) == 125_050
}

test "the currency and the sign can go on either side" {
  expect fils(each("AED 12", "12.00 aed", "Dhs. 12", "12 د.إ")) == 1200
  expect fils(each("-12", "12-", "(12.00)", "-AED 12", "AED -12", "(AED 12)")) == -1200
}

expect fils("1,25,000") == 12_500_000 and fils(".05") == 5 and fils("0.29") == 29
expect fils("1250", unit: :fils) == 1250 and fils("1250.00", unit: :fils) == 1250

test "what isn't plainly an amount in dirhams is refused" {
  cell = each("", "-", ".", "12.", "12,50", "0,125", ",125", "1.2.3", "1e3", "--1", "USD 5", "$5")
  expect parse(cell, :point) is none
}

test "a separator between groups is refused where a decimal mark may have been meant" {
  expect parse(each("1250,500", "1,2500", "1,25", "1,250,5", "1,,250", "1,250 000"), :point) is none
}

test "a point that touches the currency isn't taken for a decimal point" {
  expect parse(each("AED.500", "Dh.50", "-Dirhams.5", "Dhs..5"), each(Mark.all)) is none
  expect fils(each("Dhs.50", "د.إ.50", "AED 50.00")) == 5000
  expect fils(each("AED .50", "Dhs .50", ".50 AED", ".50AED", "AED-.50")).map(n => n.abs()) == 50
}

test "nothing is rounded, and nothing overflows" {
  expect fils(each("12.345", "0.30000000000000004", "10000000000000.01", "9".repeat(40))) is none
  expect fils("12.50", unit: :fils) is none
  expect fils("10000000000000.00") == max_fils
}

test "any amount reads back exactly, however it's written" (amount: Fils) {
  written = show(amount)
  expect fils(written) == amount
  expect fils(written.replace(",", "")) == amount
  expect fils(written.replace(",", " ").replace(".", ","), :comma) == amount
  expect fils("{amount}", unit: :fils) == amount
}

test "no text makes the parser panic" (cell: Text, mark: Mark, unit: Unit) {
  _ = fils(cell, mark, unit)
}
