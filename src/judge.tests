import ./accept
import ./answers { Answers }
import ./delivery { Delivery }
import ./helpers { bakery, by_till, confirm, date, day_first, diner }
import ./reading { Plan }

fn verdict(text: Str, shop: Ledger = bakery(), arrived: Str = "2027-06-03") -> Text {
  match judge(sheet.parse(text), shop, date(arrived)) {
    :fits(found) => found.figures.map((day, fils) => "{day}={fils}").join(" ")
    :doubtful(reasons) => reasons.join(" ")
  }
}

// Reads the shop's next delivery as if a person had accepted it.
fn accept_new(file: Sheet, given: Answers, shop: Ledger) -> Reading {
  upload = Delivery { shop: "bakery", number: shop.last_number + 1, arrived: date("2027-06-03") }
  accept.resolve_delivery(file, given, shop, upload)
}

test "a file like the others fits, and its date is read in the established order" {
  expect verdict("Date,Sales\n02/06/2027,1250.5\n") == "2027-06-02=125050"
}

test "a shop's first file is held" {
  expect verdict("Date,Sales\n2027-06-02,1.00\n", Ledger.new())
    == "This shop has no accepted file to compare it with."
}

test "a change of layout is held" {
  expect verdict("Date;Sales\n02/06/2027;1000\n")
    == "It's separated by semicolons, and not by commas."
  expect verdict("Sales,Date\n1000,02/06/2027\n")
    == `It has the columns "Sales", "Date", where it used to have the columns "Date", "Sales".`
  expect verdict("02/06/2027,1000\n").starts_with("It has 2 columns with no header, where")
  expect verdict("Date,Sales\n02-06-2027,1000\n")
    == "Its dates are written nn-nn-yyyy, and not nn/nn/yyyy."
  expect verdict("Date,Sales\n02/06/2027,\"1000,50\"\n").ends_with("with a decimal point.")
  expect verdict("Date,Sales\n02/06/2027,1000").contains("cut off")
}

test "a switch of decimal mark is held, though only a thousands separator shows it" {
  text = "Date,Sales\n02/06/2027,1.250\n02/06/2027,900\n"
  expect verdict(text).ends_with("The decimal mark may have changed.")
}

test "a register that always writes three decimal places fits" {
  expect verdict("Date,Sales\n02/06/2027,12.500\n02/06/2027,900.000\n02/06/2027,0\n")
    == "2027-06-02=91250"
}

type Dirhams = Int where 1 <= it <= 2500

test "whole amounts go in as themselves or are held, whichever mark groups their thousands" (
  first: Dirhams,
  rest: List<Dirhams>,
  usual: money.Mark,
  used: money.Mark,
) {
  amounts = ([first] + rest).map(dirhams => Int(dirhams) / 10 * 10 + 10)
  total = amounts.sum()
  var shop = Ledger.new()
  confirm(edit shop, "Date;Sales\n01/06/2027;{total}\n", Plan { ..day_first, mark: usual })
  cells = amounts.map(dirhams => dirhams.with_commas().replace(",", "{Char(used.grouping)}"))
  file = sheet.parse("Date;Sales\n" + cells.map(cell => "02/06/2027;{cell}\n").join(""))
  match judge(file, shop, date("2027-06-03")) {
    :fits(found) => expect found.figures.values() == [total * 100]
    :doubtful(_) => {
      expect used != usual

      // Accepting it doesn't settle the mark either.
      expect accept_new(file, Answers {}, shop) fails accept.Question { .. }
    }
  }
}

test "a silent switch to month-first is held on every day of the year that it matters" {
  day = date("2028-01-01").plus_days(each(0..366)) else panic("that's a date")
  eve = day.plus_days(-1) else panic("that's a date")
  var shop = bakery()
  confirm(edit shop, "Date,Sales\n{eve.day}/{eve.month}/{eve.year},1000\n")
  arrived = "{day.plus_days(1) else panic("that's a date")}"
  expect verdict("Date,Sales\n{day.day}/{day.month}/2028,900\n", shop, arrived) == "{day}=90000"
  switched = verdict("Date,Sales\n{day.month}/{day.day}/2028,900\n", shop, arrived)
  if day.day == day.month {
    expect switched == "{day}=90000"
  } else {
    expect switched.ends_with(if day.day > 12 { "day-first date." } else { "may have changed." })
  }
}

fn written(day: Date, order: dates.Order, has_short_year: Bool) -> Text {
  year = if has_short_year { day.year % 100 } else { day.year }
  match order {
    :day_first => "{day.day}/{day.month}/{year}"
    :month_first => "{day.month}/{day.day}/{year}"
    :year_first => "{year}/{day.month}/{day.day}"
  }
}

test "several days in a row go in as themselves or are held, in whichever order they're written" {
  (usual, used) = (each(dates.Order.all), each(dates.Order.all))
  has_short_year = each(false, true)
  var shop = Ledger.new()
  opening = written(date("2026-12-31"), usual, has_short_year)
  confirm(edit shop, "Date,Sales\n{opening},1000\n", Plan { ..day_first, order: usual })
  for last in date("2027-01-02").through(date("2027-12-31")) {
    for (earlier, late) in [(1, 0), (6, 1), (max(last.day - 1, 1), 1), (3, 14), (11, 270)] {
      days = (last.plus_days(-earlier) else panic("that's a date")).through(last)
      rows = days.map(day => "{written(day, used, has_short_year)},900\n").join("")
      arrived = last.plus_days(late) else panic("that's a date")
      match judge(sheet.parse("Date,Sales\n{rows}"), shop, arrived) {
        :fits(found) => expect found.days() == days
        :doubtful(_) => expect used != usual or late > 14
      }
    }
  }
}

test "a backlog fits, unless it has switched" {
  expect verdict("Date,Sales\n02/06/2027,900\n", arrived: "2028-03-01") == "2027-06-02=90000"
  expect verdict("Date,Sales\n06/02/2027,900\n", arrived: "2028-03-01").ends_with("changed.")
}

test "a wrong clock is held" {
  expect verdict("Date,Sales\n04/06/2027,900\n")
    == "It has sales for 2027-06-04, but it arrived on 2027-06-03."
  expect verdict("Date,Sales\n01/01/2000,900\n").ends_with("The clock may be wrong.")
}

test "a clock that's reset partway through the day is held" {
  expect verdict("Date,Sales\n31/05/2027,500\n01/01/2000,450\n")
    .ends_with("The clock may be wrong.")
}

test "an order that no file has shown isn't guessed, and is learned from one that shows it" {
  var shop = Ledger.new()
  confirm(edit shop, "Date,Sales\n05/05/2027,1000\n", Plan { ..day_first, order: none })
  expect verdict("Date,Sales\n02/06/2027,900\n", shop) == Ambiguity.date_order.why
  expect judge(sheet.parse("Date,Sales\n05/31/2027,900\n"), shop, date("2027-06-01"))
      is :fits(found)
    and found.format.plan.order == :month_first
}

test "a day has to be within a factor of five of the usual one" {
  expect verdict("Date,Sales\n02/06/2027,{each("200.00", "5000.00")}\n").starts_with("2027-06-02=")
  expect verdict("Date,Sales\n02/06/2027,{each("199.99", "5000.01", "0", "-1000")}\n")
    .ends_with("but a usual day is AED 1,000.00.")
  expect verdict("Date,Sales\n01/06/2027,1100\n02/06/2027,105000\n")
    == "The total for 2027-06-02 is AED 105,000.00, but a usual day is AED 1,000.00. "
      + "The register may have switched from dirhams to fils. "
      + "Read in fils, the total for 2027-06-02 is AED 1,050.00, which is usual. "
      + "The unit may have changed."
}

test "an accepted exception lets its like through for a while" {
  var shop = bakery()
  confirm(edit shop, "Date,Sales\n02/06/2027,9000\n")
  expect verdict("Date,Sales\n03/06/2027,9500\n", shop) == "2027-06-03=950000"
  for day in 3..=30 { confirm(edit shop, "Date,Sales\n{day}/06/2027,1000\n") }
  expect verdict("Date,Sales\n30/06/2027,9500\n", shop, "2027-07-01").starts_with("The total")

  // A month-to-date file repeats the figure, which is no news.
  expect verdict("Date,Sales\n02/06/2027,9000\n30/06/2027,900\n", shop, "2027-07-01")
    == "2027-06-02=900000 2027-06-30=90000"
}

type Level = Int where 1 <= it <= 10_000

// The day that's meant is from a fifth of a usual one to five times it, and so is the accepted odd
// day of the number that's sent.
test "whatever has been accepted, a day that's usual in the other unit is held and asked about" (
  level: Level,
  share: u16,
  odd_percent: u16,
) {
  unit = each(money.Unit.all)
  usual = level * 500  // This is in fils.
  meant = (level + Int(share) % (24 * level + 1)) * 100
  sent = if unit is :dirhams { meant } else { meant / 100 }
  plan = Plan { ..day_first, unit }
  var shop = Ledger.new()
  for day in 20..=24 {
    confirm(edit shop, "Date,Sales\n{day}/05/2027,{usual / unit.in_fils}\n", plan)
  }

  odd = sent * (20 + Int(odd_percent) % 481) / 100
  confirm(edit shop, "Date,Sales\n25/05/2027,{odd}\n", plan)
  text = "Date,Sales\n02/06/2027,{sent}\n"
  expect judge(sheet.parse(text), shop, date("2027-06-03")) is :doubtful(_)
  expect accept_new(sheet.parse(text), Answers {}, shop) fails accept.Question { .. }

  // A month-to-date file repeats the odd day, which neither holds it nor hides the new one.
  repeat = "25/05/2027,{odd}\n"
  expect verdict("Date,Sales\n{repeat}", shop) == "2027-05-25={odd * unit.in_fils}"
  both = each(text + repeat, "Date,Sales\n{repeat}02/06/2027,{sent}\n")
  expect judge(sheet.parse(both), shop, date("2027-06-03")) is :doubtful(_)
}

fn till_verdict(rows: Str, shop: Ledger = diner()) -> Text {
  verdict("Date,Till,Sales\n{rows}\n", shop)
}

test "a till that isn't in the table is held, and named" {
  expect till_verdict("02/06/2027,A,8000\n02/06/2027,Bar,300")
    .starts_with(`It has a new till, "bar".`)

  // Whole days have replaced all that till B had.
  var shop = diner()
  confirm(edit shop, "Date,Sales\n30/05/2027,8300\n31/05/2027,8300\n01/06/2027,8300\n")
  confirm(edit shop, "Date,Till,Sales\n01/06/2027,A,8000\n", by_till)
  expect till_verdict("02/06/2027,B,300", shop).starts_with(`It has a new till, "b".`)
}

test "each till has its own usual day, exceptions and repeated figures" {
  expect till_verdict("02/06/2027,B,250") == "2027-06-02 b=25000"
  expect till_verdict("02/06/2027,A,8000\n02/06/2027,B,3000")
    == `The total for 2027-06-02 at till "b" is AED 3,000.00, but a usual day is AED 300.00.`

  var shop = diner()
  confirm(edit shop, "Date,Till,Sales\n02/06/2027,B,0\n", by_till)
  expect till_verdict("03/06/2027,B,0", shop) == "2027-06-03 b=0"
  expect till_verdict("0{each(2, 3)}/06/2027,A,0", shop).starts_with("The total")
}

test "a busy till doesn't push a quiet one's usual day out" {
  var shop = diner()
  for day in 2..=30 {
    confirm(edit shop, "Date,Till,Sales\n{day}/06/2027,A,8000\n", by_till)
  }

  expect verdict("Date,Till,Sales\n30/06/2027,B,250\n", shop, "2027-07-01") == "2027-06-30 b=25000"
}

test "a till's day that's usual for it in the other unit is held" {
  var shop = diner()
  confirm(edit shop, "Date,Till,Sales\n02/06/2027,B,7000\n", by_till)
  expect till_verdict("03/06/2027,A,30000", shop) == "2027-06-03 a=3000000"
  expect till_verdict("02/06/2027,B,7000", shop) == "2027-06-02 b=700000"
  expect till_verdict("03/06/2027,B,30000", shop).ends_with("The unit may have changed.")
}

test "a whole day is compared with the sum of its tills" {
  var shop = diner()
  confirm(edit shop, "Date,Sales\n02/06/2027,9000\n")
  expect verdict("Date,Sales\n03/06/2027,1600\n", shop).ends_with("a usual day is AED 8,300.00.")
}

test "the rules about days go by the day that a sale counts for" {
  var shop = Ledger.new()
  confirm(edit shop, "Date,Sales\n01/06/2027 20:00,1000\n", Plan { ..day_first, day_end: 6 })

  // Neither is the last sale in the future, nor too small for a day.
  expect verdict("Date,Sales\n03/06/2027 20:00,900\n04/06/2027 00:30,10\n", shop)
    == "2027-06-03=91000"
  expect verdict("Date,Sales\n04/06/2027 06:00,900\n", shop).ends_with("it arrived on 2027-06-03.")

  // One date that has two days doesn't seem to be scattered, and a switch of order is still seen.
  expect verdict("Date,Sales\n02/06/2027 01:00,800\n02/06/2027 20:00,900\n", shop)
    == "2027-06-01=80000 2027-06-02=90000"
  expect verdict("Date,Sales\n06/04/2027 01:00,900\n", shop)
    .contains("it's 2027-06-03, which is likelier")
}

type Places = Int where 1 <= it <= 4

test "however they're written, decimal places don't pass for whole fils until a person says so" (
  level: Level,
  places: Places,
  mark: money.Mark,
  whole_rows: (Bool, Bool),
  is_resend: Bool,
) {
  var shop = Ledger.new()
  in_fils = Plan { ..day_first, mark: none, unit: :fils }
  confirm(edit shop, "Date;Sales\n01/06/2027;{level}\n", in_fils)
  whole = "31/05/2027;{level}\n"
  expect verdict("Date;Sales\n{whole}", shop) == "2027-05-31={level}"

  amount = "{level}{Char(mark.sign)}{"0".repeat(places)}"
  var text = "Date;Sales\n"
  if whole_rows.0 { text.add(whole) }
  text.add("0{if is_resend { 1 } else { 2 }}/06/2027;{amount}\n")
  if whole_rows.1 { text.add(whole) }
  (file, arrived) = (sheet.parse(text), date("2027-06-03"))
  expect judge(file, shop, arrived) is :doubtful(_)
  for given in [Answers {}, Answers { mark }] {
    expect accept_new(file, given, shop) fails accept.Question { .. }
  }

  found = accept_new(file, Answers { mark, unit: :fils }, shop)
  shop.post(shop.issue_number(), found, by_person: true)
  expect verdict("Date;Sales\n03/06/2027;{amount}\n", shop) == "2027-06-03={level}"
}
