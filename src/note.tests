import ./helpers { bakery, date, diner }
import ./judge

fn note_for(text: Str, shop: Ledger = bakery(), number: Int = 2) -> Note {
  upload = Delivery { shop: "bakery", number, arrived: date("2027-06-03") }
  write(upload, ["It looks odd."], sheet.parse(text), shop)
}

test "a note shows the figures that each folder would give" {
  note = note_for("Date,Sales\n01/06/2027,105000\n")
  expect note.folders == ["accept/dirhams", "accept/fils"]
  expect note.text == """
    Delivery 2 from "bakery" arrived on 2027-06-03.

    Why it's held:
    - It looks odd.
    - Its amounts could be in dirhams or in fils.

    To accept it, drag it into the folder whose figures are right:

    accept/dirhams/
      Dates are in "Date", and dirhams in "Sales".
      2027-06-01  AED 105,000.00, in place of AED 1,100.00

    accept/fils/
      Dates are in "Date", and fils in "Sales".
      2027-06-01  AED 1,050.00, in place of AED 1,100.00

    """
}

test "one drag answers every question, and impossible readings aren't offered" {
  expect note_for("Date,Net,Gross\n02/06/2027,1.00,1.05\n", Ledger.new()).folders == [
    "accept/amount-column-2/day-first",
    "accept/amount-column-2/month-first",
    "accept/amount-column-3/day-first",
    "accept/amount-column-3/month-first",
  ]
}

test "a note says when a later delivery has the day" {
  expect note_for("Date;Sales\n01/06/2027;900\n", number: 0).text
    .contains("AED 900.00, not used, since delivery 1 is later")
}

test "a file with no reading offers no folder" {
  note = note_for("Date,Sales\n01/06/2027,900\n02/06/2027,n/a\n")
  expect note.folders.is_empty() and note.text.contains(`On line 3, "n/a" isn't an amount`)
  expect note.text.ends_with("Ask the shop to send it again.\n")
}

test "a wide file gets a short note" {
  note = note_for("2027-06-01{",1.00".repeat(500)}\n", Ledger.new())
  expect note.folders.size < max_trials and note.text.contains("It has more readings.")
}

test "a damaged file can be judged and explained" (position: u16, byte: u8?, is_new: Bool) {
  var contents = copy "Date,Sales\n01/06/2027 9:30,\"1,100.00\"\n02/06/2027,(5)\nTotal,1095\n".bytes
  at = Int(position) % contents.size
  if byte is some(changed) { contents[at] = changed } else { contents.truncate(at) }
  file = sheet.parse(contents) catch _ { return }
  shop = if is_new { Ledger.new() } else { bakery() }
  upload = Delivery { shop: "bakery", number: 2, arrived: date("2027-06-03") }
  if judge.judge(file, shop, upload.arrived) is :doubtful(reasons) {
    expect write(upload, reasons, file, shop).text.contains(reasons[0])
  }
}

test "a note names a new till, and shows what every one of its days would then total" {
  rows = List.filled_by(7, at => "{25 + at}/05/2027,C,100\n").join("")
  expect note_for("Date,Till,Sales\n{rows}", diner()).text.ends_with("""
      Tills are in "Till". New: "c".
      2027-05-25  AED 100.00
      2027-05-26  AED 100.00
      2027-05-27  AED 100.00
      2027-05-28  AED 100.00
      2027-05-29  AED 100.00
      2027-05-30  AED 100.00, and the day would total AED 8,400.00, in place of AED 8,300.00
      2027-05-31  AED 100.00, and the day would total AED 8,400.00, in place of AED 8,300.00

    """)
}

test "a note shows that an old file's till is used, though a later delivery has the day" {
  expect note_for("Date,Till,Sales\n01/06/2027,A,7000\n01/06/2027,C,100\n", diner(), number: 0).text
    .contains("AED 7,100.00, and the day would total AED 8,400.00")
}

test "a wide file's note offers both its till column and no-tills" {
  note =
    note_for("Date,Till{",Sales".repeat(50)}\n2027-06-01,A{",1.00".repeat(50)}\n", Ledger.new())
  expect note.folders.has("accept/amount-column-3/{each("till-column-2", "no-tills")}")
  expect note.folders.size < 2 * max_trials and note.text.contains("It has more readings.")
}
