const unaided = Plan { date_column: 0, amount_column: 1, order: none, mark: none, unit: :dirhams }

fn shown(text: Str, plan: Plan = unaided) -> Text {
  reading = convert(sheet.parse(text), plan) catch e {
    return match e {
      Unreadable(problem) => problem.why
      Ambiguity(kind) => "which {kind.name}?"
    }
  }

  reading.figures.map((day, fils) => "{day}={fils}").join(" ")
}

test "rows add up by day, with refunds" {
  expect shown("D;A\n13/01/2027;0,10\n12/01/2027;1.000,00\n13/01/2027;0,20\n12/01/2027;(5,00)\n")
    == "2027-01-13=30 2027-01-12=99500"
}

test "the format has what the file showed" {
  format = convert(sheet.parse("D;A\n13.01.2027;0,10"), unaided).format
  expect format == Format {
    separator: :semicolon,
    names: ["D", "A"],
    date_style: "nn.nn.yyyy",
    ends_with_line_break: false,
    plan: Plan { ..unaided, order: :day_first, mark: :comma },
  }
}

test "neither an order nor a decimal mark is guessed" {
  text = "D;A\n06/01/2027;1.250\n"
  expect shown(text) == "which date_order?"
  expect shown(text, Plan { ..unaided, order: :day_first }) == "which decimal_mark?"
  expect shown(text, Plan { ..unaided, order: :day_first, mark: :comma }) == "2027-01-06=125000"
  expect shown(text, Plan { ..unaided, order: :month_first, mark: :point }) == "2027-06-01=125"
}

test "one bad date refuses the whole file" {
  expect shown("D,A\n13/01/2027,1\nsoon,2\n") == `On line 3, "soon" isn't a date.`
  expect shown("D,A\n13/01/2027,1\n01/14/2027,2\n") == "Its dates aren't all in one order."
  expect shown("D,A\n13/01/2027,1\n1/12/27,2\n")
    == `On line 3, "1/12/27" isn't written like the first date.`
  expect shown("D,A\n01/14/2027,2\n", Plan { ..unaided, order: :day_first })
    == `On line 2, "01/14/2027" isn't a day-first date.`
}

test "one bad amount refuses the whole file" {
  expect shown("D;A\n2027-01-06;1\n2027-01-06;\n") == `On line 3, "" isn't an amount in dirhams.`
  expect shown("D;A\n2027-01-06;1.5\n2027-01-06;1,5\n")
    == "Its amounts mix decimal points and commas."
  expect shown("D;A\n2027-01-06;1,5\n", Plan { ..unaided, mark: :point })
    == `On line 2, "1,5" isn't an amount with a decimal point.`
  expect shown("D;A\n2027-01-06;0.125\n")
    == `On line 2, "0.125" isn't a whole number of fils, or is too large.`
  expect shown("D;A\n" + "2027-01-06;9000000000000\n".repeat(2)) == "A day's total is too large."
}

test "a total has to match, and isn't counted" {
  expect shown("D,A\n2027-01-06,1\n2027-01-06,2\nTotal,3.00\n") == "2027-01-06=300"
  expect shown("D,A\n2027-01-06,1\nTotal,3\n")
    == `The total on line 3, "3", isn't the sum of the rows.`
}

test "another currency is refused" {
  expect shown("D,Sales (USD)\n2027-01-06,1\n") == `The column "Sales (USD)" isn't in dirhams.`
  expect shown("D,A,Currency\n2027-01-06,1,AED\n2027-01-06,1,USD\n")
    == `On line 3, "USD" is a currency other than dirhams.`
}

test "a currency is noticed however its column is headed" {
  code = each("EUR", "GBP", "SAR", "QAR", "OMR", "KWD", "BHD", "INR", "CNY", "$", "€", "£")
  expect shown("D,Sales {code}\n2027-01-06,1\n").ends_with("isn't in dirhams.")
  header = "D,A,{each("Currency", "currency code", "CCY")}\n"
  expect shown("{header}2027-01-06,1,{code}\n").ends_with("other than dirhams.")
  expect shown("{header}2027-01-06,1,784\n2027-01-06,1,\n2027-01-06,1,Dhs\n") == "2027-01-06=300"
}

test "dollars aren't read as dirhams under Currency_Code or US$" {
  expect shown("D,A,Currency_Code\n2027-01-06,280,USD\n").ends_with("other than dirhams.")
  expect shown("D,Sales (US$)\n2027-01-06,280\n").ends_with("isn't in dirhams.")
}

// Writes a column's name in each of the ways that registers do.
fn spelled(first: Str, second: Str) -> Text {
  name = each(
    "{first} {second}",
    "{first}_{second}",
    "{first}{second}",
    "{first} [{second}]",
    "{first}/{second}*",
    "{first}2{second}",
  )
  each(name, "{name} ", "#{name}")
}

test "another currency is noticed however its name is joined to the column's" {
  currency = each("USD", "JPY", "CHF", "PKR", "Euro", "Dollars", "Riyals", "US$", "€", "₹")
  expect shown("D;{spelled("Sales", currency)}\n2027-01-06;1\n").ends_with("isn't in dirhams.")
}

test "a currency column is noticed however it's spelled" {
  name = spelled(each("Currency", "currency", "Ccy"), each("Code", "CODE"))
  expect shown("D;A;{name}\n2027-01-06;1;AED\n") == "2027-01-06=100"
  expect shown("D;A;{name}\n2027-01-06;1;USD\n").ends_with("other than dirhams.")
}

test "an ordinary name isn't taken for a currency" {
  name = each("ALL SALES", "Top Line", "Europe Mall", "SalesAED", "Current Sales", "المبيعات")
  expect shown("D;{name};Payment Currency\n2027-01-06;1;USD\n") == "2027-01-06=100"
}

type Day = Int where 1 <= it <= 3

test "a written file converts to the totals that it was made from" (
  first: (Day, i32),
  rest: List<(Day, i32)>,
  separator: Separator,
  mark: Mark,
  is_day_first: Bool,
) {
  between = Char(separator.sign)
  var text = "Date{between}Amount\n", expected = Map<Slot, Fils>()
  for (day, fils) in [first] + rest {
    date = if is_day_first { "{day}/2/2027" } else { "2/{day}/2027" }
    pointed = money.show(fils)
    amount = if mark is :point { pointed } else { pointed.replace(",", " ").replace(".", ",") }
    text.add("{date}{between}\"{amount}\"\n")
    slot = slots.whole(Date.of(2027, 2, day) else panic("that's a date"))
    expected.get_or_insert(slot, 0) += fils
  }

  order: Order = if is_day_first { :day_first } else { :month_first }
  expect convert(sheet.parse(text), Plan { ..unaided, order }).figures == expected
}

// These are the words of README.md's rule.
type TotalWord = total | totals | subtotal

type OtherWord =
  | sales
  | sale
  | daily
  | day
  | grand
  | sub
  | net
  | gross
  | amount
  | value
  | of
  | the
  | today
  | aed
  | dhs

data Label { before: List<OtherWord>, word: TotalWord, after: List<OtherWord>, style: u8 }

fn Label.written(self) -> Text {
  words = @before.map(word => word.name) + [@word.name] + @after.map(word => word.name)
  signs = [" ", "-", " for ", ": ", "_", " \u{2013} ", "/", ", ", "*", "."]
  sign = signs[Int(@style) % signs.size]
  text = if @style % 3 == 0 { "({words.join(sign)}):" } else { words.join(sign) }
  if @style % 4 < 2 { text.upper_ascii() } else { text }
}

type Dirhams = Int where 1 <= it <= 9

// Converts a file that has these rows, each a day, an item and its dirhams.
fn shown_items(rows: [(Int, Text, Int)]) -> Text {
  lines = rows.map(((day, item, dirhams)) => "2027-01-0{day};{item};{dirhams}\n")
  text = "Date;Item;Amount\n{lines.join("")}"
  shown(text, Plan { ..unaided, amount_column: 2 }) catch Unreadable(problem) { problem.why }
}

test "however a total is worded and wherever it is, it isn't added to the sales" (
  label: Label,
  first: Dirhams,
  rest: List<Dirhams>,
  place: u8,
) {
  var rows = ([first] + rest).map(dirhams => (1, copy "Tea", Int(dirhams)))
  sum = rows.sum(row => row.2)
  at = rows.size - Int(place) % (rows.size + 1)
  rows.insert(at, (1, label.written(), sum))
  expect shown_items(rows)
    == if at == rows.size - 1 {
      "2027-01-01={sum * 100}"
    } else {
      "Line {at + 2} is a total among the sales, and would count twice."
    }
}

test "a label with any other word is a sale" (label: Label) {
  other = each("Colgate", "75", "totally", "معجون")
  item = each("{other} {label.written()}", "{label.written()} {other}", "Daily Sales")
  expect shown_items([(1, "Tea", 1), (1, item, 1)]) == "2027-01-01=200"
}

test "in a file of nothing but totals, each day counts once" (first: Label, second: Label) {
  (one, other) = (first.written(), second.written())
  expect shown_items([(1, one, 5), (2, other, 5)]) == "2027-01-01=500 2027-01-02=500"
  expect shown_items([(1, one, 5), (1, one, 3)]) == "2027-01-01=800"  // These are two tills.

  // The last row sums the others, so the file is either read without it or refused.
  summed = shown_items([(1, one, 5), (1, one, 3), (1, other, 8)])
  expect summed == "2027-01-01=800" or summed.ends_with("would count twice.")
}

test "a total below a subtotal isn't added to it" {
  expect shown_items([(1, "Total Sales", 8), (1, "Total", 8)]) == "2027-01-01=800"
  expect shown_items([(1, "Sub-total", 8), (1, "Total", 9)]).ends_with("isn't the sum of the rows.")
  expect shown_items([(1, "Total", 5), (1, "Total", 3), (1, "Total", 8), (2, "Total", 1)])
    == "Line 4 equals the other totals together, and would count twice."
  expect shown_items([(1, "Total", 5), (2, "Total", 3), (2, "Total", 8)])
    .starts_with("Line 4 equals")
}

test "among totals, one that sums the others is refused wherever it is" (
  first: Dirhams,
  rest: List<Dirhams>,
  place: u8,
) {
  var rows = ([first] + rest).map(dirhams => (1, copy "Total", Int(dirhams)))
  rows.insert(Int(place) % (rows.size + 1), (1, "Total", rows.sum(row => row.2)))
  expect shown_items(rows).ends_with("would count twice.")
}

test "a file's total isn't added to a last day with no sales" {
  expect shown_items([(1, "Total", 8), (2, "Total", 0), (2, "Total", 8)])
    .starts_with("Line 4 equals")
  expect shown_items([(1, "Total", 0), (1, "Total", 0)]) == "2027-01-01=0"
  expect shown_items([(1, "Total", 8), (1, "Total", 0)]) == "2027-01-01=800"
}

type Item = plain | opens_quote | closes_quote | ditto

test "whatever quotes its items have, a file is refused or counts every line" (
  first: Item,
  rest: List<Item>,
  separator: Separator,
) {
  item_at = each(0..=2)
  var text = ""
  for item in [first] + rest {
    var cells: List<Text> = ["2027-01-03", "1"]
    cells.insert(item_at, match item {
      :plain => "Tea"
      :opens_quote => `"Big tea`
      :closes_quote => `Pizza 12"`
      :ditto => `"`
    })

    text.add(cells.join("{Char(separator.sign)}") + "\n")
  }

  plan = Plan {
    ..unaided,
    date_column: if item_at == 0 { 1 } else { 0 },
    amount_column: if item_at == 2 { 1 } else { 2 },
  }

  header = ["A", "B", "C"].join("{Char(separator.sign)}")
  found = convert(sheet.parse("{header}\n{text}"), plan) catch Unreadable(_) { return }
  expect found.figures.values() == [100 * (1 + rest.size)]
}

const by_till = Plan { ..unaided, amount_column: 2, tills: :column(1) }

test "rows add up by till, whose names are trimmed and put in lower case" {
  expect shown(
    "D,T,A\n2027-01-06,A,1\n2027-01-06,CAFÉ 2,2\n2027-01-06,\" a\u{3000}\",4\n2027-01-07,a,8\n",
    by_till,
  ) == "2027-01-06 a=500 2027-01-06 café 2=200 2027-01-07 a=800"
}

test "a sale with a blank till refuses the whole file, but a total needs none" {
  text = "D,T,A\n2027-01-06,A,1\n2027-01-06,{each("", " ", "\u{3000}")},2\n"
  expect shown(text, by_till) == "On line 3, the till is blank."
  expect shown(text, Plan { ..by_till, tills: :no_tills }) == "2027-01-06=300"
  expect shown("D,T,A\n2027-01-06,A,1\n2027-01-06,B,2\nTotal,,3\n", by_till)
    == "2027-01-06 a=100 2027-01-06 b=200"
}

test "a total of the tills' totals isn't taken for another till" {
  rows = ["A,1", "B,2", "All,3"].map(row => "2027-01-06,{row},Total\n").join("")
  expect shown("D,T,A,Label\n{rows}", by_till).ends_with("would count twice.")
}

test "a sale with no readable time refuses the whole file, unless days end at midnight" {
  text = "D,A,Time\n2027-01-06,1,13:00\n2027-01-06,2,{each("", "late", "25:00")}\n"
  expect shown(text, Plan { ..unaided, day_end: each(1..=6) })
    .starts_with("Line 3 has no readable time")
  expect shown(text, Plan { ..unaided, day_end: 0 }) == "2027-01-06=300"
}

type Minute = Int where 0 <= it < 3 * 24 * 60

test "each sale counts for the day that had last begun, wherever the day ends" (
  first: (Minute, i32),
  rest: List<(Minute, i32)>,
  day_end: DayEnd,
) {
  var text = "Date,Amount\n", expected = Map<Slot, Fils>()
  new_year = Date { year: 2027, month: 1, day: 1 }.start_of_day()
  for (minute, fils) in [first] + rest {
    local = new_year + 1m * minute
    text.add("{time.date(local)} {time.time_of_day(local)},{fils}\n")
    expected.get_or_insert(slots.whole(time.date(local - 1h * day_end)), 0) += fils
  }

  expect convert(sheet.parse(text), Plan { ..unaided, unit: :fils, day_end }).figures == expected
}

// The places put the rows in any order.
data Closing { day: Day, dirhams: Dirhams, places: (u8, u8), is_printed_late: Bool }

test "in whatever order they come, totals with VAT are refused beside their sub-totals" (
  first: Closing,
  rest: List<Closing>,
  has_tills: Bool,
) {
  var rows = List<(u8, Text)>()
  for Closing { day, dirhams, places, is_printed_late } in [first] + rest {
    printed = if is_printed_late { "{day + 1} 00:30" } else { "{day} 23:30" }
    rows.push((places.0, "2027-01-0{day} 23:00,A,{dirhams * 1000},Sub-total\n"))
    rows.push((places.1, "2027-01-0{printed},All,{dirhams * 1050},Total\n"))
  }

  text = "Date,Till,Amount,Item\n" + rows.sorted().map(row => copy row.1).join("")
  plan = Plan { ..by_till, tills: if has_tills { by_till.tills } else { :no_tills }, day_end: 6 }
  refusal = shown(text, plan) catch Unreadable(problem) { problem.why }
  expect refusal.ends_with("would count twice.") or refusal.ends_with("isn't the sum of the rows.")
}
