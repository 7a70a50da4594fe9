import ./helpers { bakery, by_till, confirm, date, day_first, diner }

// Accepts a file by the folders in `path`, and describes the figures or the question.
fn accepted(text: Str, path: Str = "", shop: Ledger = Ledger.new()) -> Text {
  given = answers.parse(path.split('/').filter(name => name != "")) else panic("those are answers")
  found = resolve(sheet.parse(text), given, shop, date("2027-06-03")) catch e {
    return match e {
      Unreadable(problem) => problem.why
      Question(question) => question.choices.map(choice => choice.folders().join("/")).join(" or ")
    }
  }

  found.figures.map((day, fils) => "{day}={fils}").join(" ")
}

const any_order = "day-first or month-first or year-first"

test "a plain first file needs no answers" {
  expect accepted("Receipt No,Date,Qty,Sales\n71,31/05/2027,2,12.50\n") == "2027-05-31=1250"
  expect accepted("2027-05-31;12,50\n") == "2027-05-31=1250"
  expect accepted("Date,Sales (fils)\n2027-05-31,1250\n") == "2027-05-31=1250"
  expect accepted("Date,Sales\n2027-05-31,AED 1250\n") == "2027-05-31=125000"
}

test "acceptance alone doesn't settle a date with two readings" {
  text = "Date,Sales\n02/06/2027,12.50\n"
  expect accepted(text) == any_order
  expect accepted(text, "day-first") == "2027-06-02=1250"
  expect accepted(text, "month-first") == "2027-02-06=1250"
}

test "an open column, unit or mark is asked about" {
  expect accepted("Date,Net,Gross\n2027-05-31,10.00,10.50\n")
    == "amount-column-2 or amount-column-3"
  expect accepted("Sold,Sent,Net\n2027-05-30,2027-05-31,1.00\n") == "date-column-1 or date-column-2"
  expect accepted("Date,Sales\n2027-05-31,{each("1250", "\"1,250\"")}\n") == "dirhams or fils"
  expect accepted("Date;AED\n2027-05-31;1.250\n") == "decimal-point or decimal-comma"
  expect accepted(
    "Date;Net;Gross\n02/06/2027;1;1.250\n",
    "amount-column-3/day-first/decimal-comma/fils",
  ) == "2027-06-02=1250"
}

test "an answer can't force a reading that the file doesn't have" {
  expect accepted("Date,Sales\n31/05/2027,1.00\n", "month-first").ends_with("month-first date.")
  expect accepted("Date,Sales\n31/05/2027,1.50\n", "fils").contains("whole number of fils")
  expect accepted("Date,Sales\n31/05/2027,1.50\n", "amount-column-3") == "It has no column 3."
  expect accepted("Date,Sales\nsoon,1.50\n") == "Line 2 has no date."
  expect accepted("Date,Sales\n31/05/2027,none\n") == "Line 2 has no amount."
}

test "what hasn't changed carries over to a new layout" {
  expect accepted("VAT;Sales;Date\n50;1000;02/06/2027\n", shop: bakery()) == "2027-06-02=100000"
  expect accepted("Date;Sales\n02/06/2027;1.000,50\n", shop: bakery()) == "2027-06-02=100050"
}

test "the old order doesn't carry over to dates that have changed" {
  changed = each("Date,Sales\n06/02/2027", "Date,Sales\n02-06-2027", "Day,Sales\n02/06/2027")
  expect accepted("{changed},1000.00\n", shop: bakery()) == any_order
  expect accepted("Date,Sales\n05/31/2027,1000.00\n", shop: bakery()) == "2027-05-31=100000"
}

test "a hundredfold day is asked about, and a merely good or bad one isn't" {
  text = "Date,Sales\n02/06/2027,{each("105000", "105000.00")}\n"
  expect accepted(text, shop: bakery()) == "dirhams or fils"
  expect accepted(text, "fils", bakery()) == "2027-06-02=105000"
  expect accepted(text, "dirhams", bakery()) == "2027-06-02=10500000"
  expect accepted("Date,Sales\n02/06/2027,8000\n", shop: bakery()) == "2027-06-02=800000"
  expect accepted("Date,Sales\n02/06/2027,10\n", shop: bakery()) == "2027-06-02=1000"
}

test "a shop that leaves fils is asked about" {
  var shop = Ledger.new()
  confirm(edit shop, "Date,Sales\n01/06/2027,100000\n", Plan { ..day_first, unit: :fils })
  expect accepted("Date,Sales\n02/06/2027,{each("1000", "1000.50")}\n", shop: shop)
    == "dirhams or fils"
}

test "the shop's columns are known by their names, among others that could be meant" {
  expect accepted("Sent,VAT,DATE,sales\n03/06/2027,50.00,02/06/2027,1000.00\n", shop: bakery())
    == "2027-06-02=100000"
}

test "a count or a code isn't the amount, unless its name is about money too" {
  expect accepted("Date,Items,Receipt Total\n2027-05-31,3,12.50\n") == "2027-05-31=1250"
}

test "a column called Till Sales isn't passed over" {
  expect accepted("Date,Till Sales,VAT\n2027-05-31,1000.00,50.00\n")
    == "amount-column-2 or amount-column-3"
  expect accepted("Date,Till Sales\n2027-05-31,1000\n", "dirhams") == "2027-05-31=100000"
}

test "a column that's written as money is offered, whatever it's called" {
  word = count_words[each(0..count_words.size)]
  name = each("{word}", "{word} Turnover", "Takings per {word}")
  amount = each("1000.00", "AED 1000")
  (tills, after) = if name == "till" { ("no-tills", "/no-tills") } else { ("", "") }
  expect accepted("Date,{name}\n2027-05-31,{amount}\n", tills) == "2027-05-31=100000"
  expect accepted("Date,{name},VAT\n2027-05-31,{amount},50.00\n", tills)
    == "amount-column-2{after} or amount-column-3{after}"
}

test "the old unit doesn't carry over to a column with another name" {
  expect accepted("Date,Takings\n02/06/2027,1000\n", shop: bakery()) == "dirhams or fils"
  expect accepted("Date,Takings in fils\n02/06/2027,100000\n", shop: bakery())
    == "2027-06-02=100000"
}

test "a bad date or amount on any line never has another column read in its place" {
  header = each("Date,Printed,Sales,VAT\n", "")
  good: List<Text> = ["31/05/2027", "01/06/2027", "1000.00", "50.00"]
  var shop = Ledger.new()
  is_new = each(false, true)
  if not is_new {
    confirm(edit shop, "{header}{good.join(",")}\n", Plan { ..day_first, amount_column: 2 })
  }

  // A new shop's only row doesn't show that a column is damaged.
  var rows = List.filled(each(1..=3) + if is_new { 1 } else { 0 }, good)
  column = each(0, 2)
  rows[each(0..rows.size)][column] = each("", "n/a")
  text = header + rows.map(row => "{row.join(",")}\n").join("")
  expect not accepted(text, if column == 0 { "amount-column-3" } else { "date-column-1" }, shop)
    .starts_with("2027-")
}

test "columns that have changed places under the same header are asked about" {
  text = "Date,Sales\n1000.00,02/06/2027\n"
  expect accepted(text, shop: bakery()) == "date-column-2"
  expect accepted(text, "date-column-2", bakery()) == "date-column-2/amount-column-1"
  expect accepted(text, "date-column-2/amount-column-1/day-first", bakery()) == "2027-06-02=100000"
}

test "a till's column is asked about until a person has chosen" {
  text = "Date,Till,Sales\n31/05/2027,A,1000.00\n"
  expect accepted(text, shop: each(Ledger.new(), bakery())) == "till-column-2 or no-tills"
  expect accepted(text, "till-column-2") == "2027-05-31 a=100000"
}

test "no-tills only carries over to a till's column whose name the profile has" {
  (text, plan) = ("Date,Till,Sales\n31/05/2027,A,1000.00\n", Plan { ..day_first, tills: :no_tills })
  var shop = Ledger.new()
  confirm(edit shop, each("Date,Sales\n30/05/2027,1000\n", "30/05/2027,1000\n"), plan)
  expect accepted(text, shop: shop) == "till-column-2 or no-tills"
  expect accepted(text, "no-tills", shop) == "2027-05-31=100000"

  confirm(edit shop, "Date,Sales,TILL\n30/05/2027,1000,A\n", plan)
  expect accepted(text, shop: shop) == "2027-05-31=100000"
  expect accepted("Date,Lane,Sales\n31/05/2027,A,1000.00\n", shop: shop) == "2027-05-31=100000"
  expect accepted("Date,Till,POS,Sales\n31/05/2027,A,B,1000.00\n", shop: shop)
    == "till-column-2 or till-column-3 or no-tills"
}

test "the till's column carries over by name, or by place without a header" {
  expect accepted("TILL;POS;Date;Sales\nB;x;02/06/2027;300\n", shop: diner())
    == "2027-06-02 b=30000"
  expect accepted("Date,POS,Sales\n02/06/2027,B,300\n", shop: diner())
    == "till-column-2 or no-tills"
  expect accepted("Date,Sales\n02/06/2027,300\n", shop: diner()) == "no-tills"

  var shop = Ledger.new()
  confirm(edit shop, "01/06/2027,B,300\n", by_till)
  expect accepted("02/06/2027;B;300\n", shop: shop) == "2027-06-02 b=30000"
  expect accepted("02/06/2027,300\n", shop: shop) == "no-tills"
}

test "the till's column is never the date's or the amount's" {
  text = "Date,Terminal,Sales\n2027-05-31,20270101,12.50\n"
  expect accepted(text, "till-column-2") == "2027-05-31 20270101=1250"
  expect accepted(text, "till-column-2/{each("date", "amount")}-column-2")
    .contains("can't be the till")
  expect accepted(text, "till-column-4") == "It has no column 4."
}

test "the unit is asked about till by till" {
  expect accepted("Date,Till,Sales\n02/06/2027,A,8000\n02/06/2027,B,8000\n", shop: diner())
    == "dirhams or fils"
  expect accepted("Date,Till,Sales\n02/06/2027,C,90000\n", shop: diner()) == "2027-06-02 c=9000000"
}

test "a late night is asked about in the order that makes it one, until a person has chosen" {
  text = "Date,Sales\n01/06/2027 20:00,900.00\n02/06/2027 01:00,100.00\n"
  expect accepted(text, "day-first") == "day-first/day-ends-0 or day-first/day-ends-6"
  expect accepted(text, "month-first") == "2027-01-06=90000 2027-02-06=10000"

  var shop = Ledger.new()
  confirm(edit shop, "Date,Sales\n30/05/2027,1000\n", Plan { ..day_first, day_end: 0 })
  expect accepted(text, shop: shop) == "2027-06-01=90000 2027-06-02=10000"
}

test "the end of the day carries over to a new layout, but not over a sale that has no time" {
  var shop = Ledger.new()
  confirm(edit shop, "Date,Sales\n30/05/2027 20:00,1000\n", Plan { ..day_first, day_end: 3 })
  text = "Date,Time,Sales\n2027-06-02,02:00,900\n"
  expect accepted(text, shop: shop) == "2027-06-01=90000"
  expect accepted("{text}2027-06-02,,100\n", shop: shop).starts_with("Line 3 has no readable time")
}
