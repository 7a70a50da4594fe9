import codec

fn shown(contents: [u8]) -> Text {
  sheet = parse(contents) catch e { return e.why }
  "{sheet.names.join("/")}: {sheet.rows.map(row => row.cells.join("/")).join(" ")}"
}

test "each separator and line ending is found" (separator: Separator) {
  text = "Date,Amount\n2027-01-06,12.50\n"
    .replace(",", "{Char(separator.sign)}")
    .replace("\n", each("\n", "\r\n", "\r"))
  expect parse(text).separator == separator and parse(text).ends_with_line_break
  expect shown(text) == "Date/Amount: 2027-01-06/12.50"
}

test "titles, blank rows, quotes and a byte-order mark are seen through" {
  expect shown("\u{feff}Daily report,\n\nDate, Amount\n,\n2027-01-06, \"1,250\"\n")
    == "Date/Amount: 2027-01-06/1,250"
}

test "each separator is found below titles, and beside others in the cells" {
  separator = each(Separator.all)
  sign = "{Char(separator.sign)}"
  title = each("", "Daily report\n", "Cafe\n\nDaily report\n", "Daily report{sign}{sign}\n")
  item = each("Tea", "Tea, hot", "Tea|Cake", "Tea;Cake").replace(sign, " ")
  rows = "2027-01-06{sign}{item}{sign}12.50\n".repeat(each(1, 30))
  sheet = parse("{title}Date{sign}Item{sign}Sales\n{rows}")
  expect sheet.separator == separator and sheet.names == ["Date", "Item", "Sales"]
}

test "a file without a header keeps its first row, even if that's damaged" {
  expect shown("06/01/2027;12,50\n") == "/: 06/01/2027/12,50"
  expect shown("05/01/2027,\n06/01/2027,7\n") == "/: 05/01/2027/ 06/01/2027/7"
}

test "a first row whose date is damaged isn't taken for a header" {
  expect shown("32/01/2027,5\n06/01/2027,7\n") == "/: 32/01/2027/5 06/01/2027/7"
}

test "UTF-16, older code pages and Arabic digits are read" {
  var little: List<u8> = [0xff, 0xfe], big: List<u8> = [0xfe, 0xff]
  for byte in "a\tb\n1\t2\n".bytes {
    little.put_le16(byte)
    big.put_be16(byte)
  }

  expect shown(little) == "a/b: 1/2" and shown(big) == "a/b: 1/2"
  expect shown(little[..little.size - 1]) == "Its UTF-16 text is cut off."
  expect shown(concat(["caf", [0xe9], ",b\n1,2\n"])) == "café/b: 1/2"
  expect shown("a,b\n\u{200f}٠٦/٠١/٢٠٢٧,١٬٢٥٠٫٥\n") == "a/b: 06/01/2027/1,250.5"
}

test "a typeset minus or space is read as a plain one" {
  expect shown("a;b\nx;\u{2212}1{each("\u{a0}", "\u{202f}")}250\n") == "a/b: x/-1 250"
}

test "a total is known in any column, and in Arabic" {
  var cells: List<Text> = ["", "", "", "", "3"]
  cells[each(0..4)] = each("Total", "المجموع", "الإجمالي:")
  expect shown("a,b,c,d,e\nw,x,y,z,3\n{cells.join(",")}\n") == "a/b/c/d/e: w/x/y/z/3"
}

test "the labels that README.md gives as sales aren't totals" {
  expect not is_total_label(each("Sum", "Total incl. VAT", "Till 1 Total", "Till Total"))
}

test "a total is kept apart from the sales" {
  expect shown("a,b\nx,1\ny,2\nTOTAL:,3\n") == "a/b: x/1 y/2"
  expect shown("a,b\nTotal,1\nTotal,2\n") == "a/b: Total/1 Total/2"
  expect shown("a,b\nx,1\nTotal,1\ny,2\n")
    == "Line 3 is a total among the sales, and would count twice."
}

test "among totals, one with a new label and no new day is kept apart" {
  days = "a,b,c\n13/01/2027,Daily Total,1\n14/01/2027,Daily Total,2\n"
  expect parse("{days}{each("", "14/01/2027")},Grand Total,3\n").footer?.line == 4
  expect parse("{days}15/01/2027,Total Sales,3\n").footer is none
  expect shown("{days}14/01/2027,Total,3\n15/01/2027,Daily Total,4\n")
    == "Line 4 is a total among the sales, and would count twice."
}

expect is_total_label("المجموع:") and is_total_label("*** Grand Total ***")
expect not is_total_label("") and not is_total_label("Today's Total")

test "a stray quote doesn't swallow the rows up to the next one" {
  expect shown("D,I,A\n2027-01-03,\"Big tea,50\n2027-01-03,Cake,70\n2027-01-03,Pizza 12\",60\n")
    == "On line 2, a quote runs on over other rows of sales."
}

test "a cell may still have several lines" {
  cell = each("Tea\nwith milk", "Flat 12, Marina\nDubai, 5", "Order\n03/01/2027\n2")
  expect shown("D,I,A\n2027-01-03,\"{cell}\",50\n") == "D/I/A: 2027-01-03/{cell}/50"
}

test "a broken file is explained" {
  expect shown("") == "It has no rows with both a date and an amount."
  expect shown("Date,Amount\n") == "It has no rows of sales."
  expect shown("Date,Amount\n06/01/2027,1,250\n") == "Line 2 has 3 cells, not 2."
  expect shown("Date,Amount\n06/01/2027,\"12\n") == "On line 2, a quote isn't closed."
  expect shown("1,".repeat(max_columns) + "1\n").starts_with("On line 1, ")
  expect shown("PK\u{3}\u{4}\u{0}") == "It isn't plain text. A workbook has to be sent as CSV."
}

expect quote("a\u{1b}[2J\nb") == `"a?[2J?b"`

test "no bytes make the parser panic" (contents: List<u8>) { _ = shown(contents) }

// Each label is in UTF-8, and then in Windows-1256.
fn any_label() -> List<u8> {
  (text, hex) = each(
    ("المجموع", "c7e1e3cce3e6da"),
    ("الإجمالي:", "c7e1c5cce3c7e1ed3a"),
    ("\u{200f}المجموع\u{a0}", "fec7e1e3cce3e6daa0"),
    ("Sub\u{2013}total\u{200e}", "53756296746f74616cfd"),
  )

  each(copy text.bytes, codec.from_hex(hex) else panic("that's hex"))
}

test "a total is known in either encoding, whatever byte any other cell has" {
  (label, damaged) = (any_label(), each(0..=5))
  for byte in u8(0x80)..=0xff {
    var cells = ["Report", "Item", "Note", "قهوة", "", ""].map(cell => copy cell.bytes)
    cells[damaged].push(byte)
    above = concat([cells[0], "\n", cells[1], ",", cells[2], ",Sales\n"])
    sale = concat([cells[3], ",", cells[4], ",5\n"])
    total = concat([cells[5], ",", label, ",5\n"])
    expect parse(concat([above, sale, total])).footer?.line == 4
    expect shown(concat([above, total, sale])).starts_with("Line 3 is a total among the sales")
  }
}

// Profiles and tills.csv already have these names.
test "columns and tills are still named in Latin-1 if the file isn't all UTF-8" {
  label = any_label()
  file = parse(concat([label, ",b\n", label, ",", [0xff], "\n"]))
  expect file.names[0] == clean(Text.from_latin1(label)) and file.rows[0].cells[0] == file.names[0]
}
