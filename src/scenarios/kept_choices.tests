// What a correction leaves alone: the other choices of each file, and of the shop.
import server/scenarios { power_loss, run_command, wait }
import ../main {
  accept_held, amounts, comes_back, correct, drag, figures, logged, mistake_column, net_and_gross,
  note_of, once, rows, send, send_file, till_rows, with_mall, with_tills, with_times,
}

// Each of these days of January has AED 11,500.
fn full_nights(days: [Int]) -> List<Text> { days.map(day => "cafe,2027-01-0{day},1150000") }

fn send_night_in_fils(day: Int) {
  send(["2027-01-0{day} 20:00,900000", "2027-01-0{day + 1} 00:40,250000"])
}

// Fils are taken for dirhams, and then the shop begins to stay open late.
fn mistake_unit_before_late_nights() {
  send(["2026-12-30,1100000"])
  accept_held(1, "dirhams")
  for day in 1..=3 { send_night_in_fils(day) }
  accept_held(2, "day-ends-6")
}

test "correcting an old file's unit keeps its end of day, and the new register's" with scenarios {
  with_mall(() => {
    for day in 1..=3 {
      send(["2027-01-0{day},00:40,250000", "2027-01-0{day},20:00,900000"], with_times)
    }

    accept_held(1, "dirhams/day-ends-0")
    send(["2027-01-05,20:00,9000.00", "2027-01-06,00:40,2500.00"], "Date,Time,Amount")
    accept_held(4, "dirhams/day-ends-6")
    _ = correct(1, "fils")
    expect figures() == full_nights([1, 2, 3, 5])
    send(["2027-01-06,20:00,9000.00", "2027-01-07,00:40,2500.00"], "Date,Time,Amount")
    expect rows()[4..] == ["cafe,2027-01-06,1150000,5"]
  })
}

test "files that are judged again keep a later end of day" with scenarios {
  (first, second) = each(("fils", "fils"), ("fils/day-ends-0", "fils/day-ends-6"))
  with_mall(() => {
    mistake_unit_before_late_nights()
    expect logged(correct(1, first), "look at") == [2]
    _ = correct(2, second)
    expect figures() == ["cafe,2026-12-30,1100000"] + full_nights([1, 2, 3])
  })
}

test "files that are judged again keep later tills" with scenarios {
  with_mall(() => {
    for day in 1..=2 {
      send(["2027-01-0{day},A,800000", "2027-01-0{day},B,300000"], with_tills)
    }

    accept_held(1, "dirhams/no-tills")
    _ = correct(2, "till-column-2")
    for row in ["2027-01-03,A,800000", "2027-01-03,B,300000"] { send([row], with_tills) }
    _ = correct(1, "fils/no-tills")
    _ = correct(2, "fils/till-column-2")
    expect rows().last() == "cafe,2027-01-03,1100000,4"
  })
}

test "correcting an old file's date order keeps its amount column, and the shop's" with scenarios {
  with_mall(() => {
    send(["01/12/2026,8400.00,8000.00"], "Date,Gross,Net")
    accept_held(1, "amount-column-2/month-first")
    send(["13/12/2026,8400.00,8000.00"], "Date,Gross,Net")
    accept_held(2, "amount-column-3/day-first")
    _ = correct(1, "day-first")
    send(["14/12/2026,8400.00,8000.00"], "Date,Gross,Net")
    expect rows()
      == ["cafe,2026-12-01,840000,1", "cafe,2026-12-13,800000,2", "cafe,2026-12-14,800000,3"]
  })
}

test "a correction needs the order or the unit too, if its column is written in another way"
    with scenarios {
  (column, answer, row) = each(
    ("date-column-2", "day-first", "cafe,2027-02-01,800000,1"),
    ("amount-column-4", "fils", "cafe,2027-01-01,760000,1"),
  )

  with_mall(() => {
    send(["2027-01-01,01/02/27,8000.00,760000"], "Date,Sold,Gross,Net fils")
    accept_held(1, "date-column-1/amount-column-3")
    expect correct(1, column).contains("keeps its earlier reading")
    _ = correct(1, "{column}/{answer}")
    expect rows() == [row]
  })
}

test "a file that a correction has held is accepted with its own choices, and leaves the shop's"
    with scenarios {
  with_mall(() => {
    send(["2027-01-01 01:00,1150000"])
    accept_held(1, "dirhams/day-ends-0")
    send(["2027-01-02 01:00,1150000.00"])
    send(["2027-01-04 01:00,9000000"])
    accept_held(3, "day-ends-6")
    _ = correct(1, "fils")
    expect note_of("cafe", 2).contains("2027-01-02  AED 11,500.00") and comes_back(2)
    accept_held(2, "fils")
    send_night_in_fils(5)
    expect figures() == full_nights([1, 2]) + ["cafe,2027-01-03,900000000"] + full_nights([5])
  })
}

test "the files that a correction has held follow a person who chooses otherwise" with scenarios {
  with_mall(() => {
    mistake_column()
    send(["2027-01-03,,1260.00"], net_and_gross)
    _ = correct(1, "amount-column-2")
    send(["2027-01-04,,1365.00"], net_and_gross)
    accept_held(each(3, 5), "amount-column-3")
    expect amounts() == [115_500, 200_000, 126_000, 136_500]
  })
}

test "a later layout with the mistake is held until one of its own files is accepted"
    with scenarios {
  (header, column) = ("Gross,Date,Net", each(1, 3))
  with_mall(() => {
    send(["2027-01-01,1000.00,1050.00"], net_and_gross)
    accept_held(1, "amount-column-3")
    for day in 3..=4 { send(["1050.00,2027-01-0{day} 01:00,1000.00"], header) }
    accept_held(2, "day-ends-6")
    _ = correct(1, "amount-column-2")
    send(["1050.00,2027-01-05 01:00,1000.00"], header)
    expect [3, 4].all(number => note_of("cafe", number).contains("another layout was corrected"))
    _ = correct(2, "amount-column-{column}")
    fils = if column == 1 { 105_000 } else { 100_000 }
    expect figures()[1..] == [2, 3, 4].map(day => "cafe,2027-01-0{day},{fils}")
  })
}

test "a file that's accepted again unchanged only gives the shop the choices that are named"
    with scenarios {
  (folder, next) = each(("dirhams", 100_000), ("amount-column-3", 105_000))
  with_mall(() => {
    send(["2027-01-01,1000.00,1050.00"], net_and_gross)
    accept_held(1, "amount-column-3")
    send(["2027-01-02,1000.00,"], net_and_gross)
    accept_held(2, "amount-column-2")
    _ = correct(1, folder)
    send(["2027-01-03,1000.00,1050.00"], net_and_gross)
    expect amounts() == [105_000, 100_000, next]
  })
}

test "whatever fails during a correction, the next night keeps the later end of day"
    with scenarios {
  set_time_limit(120s)
  with_mall(() => {
    mistake_unit_before_late_nights()
    drag("cafe", 1, "accept/fils/day-ends-0", "archive")
    wait(5s)
    simulate(() => { _ = run_command("once mall") })
    _ = once()
    power_loss()
    _ = correct(2, "fils")
    send_night_in_fils(4)
    expect figures()[1..] == full_nights([1, 2, 3, 4])
  })
}

// Each of the seven choices can be made in two ways, and the way shows in the file's row.
table Part      | usual: Str        | other: Str {
  date_column   | "date-column-1"   | "date-column-2"
  order         | "day-first"       | "month-first"
  amount_column | "amount-column-4" | "amount-column-5"
  mark          | "decimal-point"   | "decimal-comma"
  unit          | "fils"            | "dirhams"
  tills         | "no-tills"        | "till-column-3"
  day_end       | "day-ends-0"      | "day-ends-6"
}

fn all_folders(others: [Part]) -> Text {
  Part.all.map(part => if others.has(part) { part.other } else { part.usual }).join("/")
}

// Sends a file whose day is of a usual size with these choices, and returns its gross amount.
fn send_two_way(number: Int, others: [Part]) -> Int {
  gross = if others.has(:mark) { 1 } else if others.has(:unit) { 4 } else { 400 }
  year = 2020 + number
  row = "03/06/{year} 01:00;04/07/{year} 01:00;A;{gross}.000;{2 * gross}.000"
  end = if number == 3 { "" } else { "\n" }  // This has delivery 3 held.
  _ = send_file("Sold;Sent;Lane;Gross;Net\n{row}{end}")
  gross
}

fn has_two_way(number: Int, gross: Int, others: [Part]) -> Bool {
  (first, second) = if others.has(:date_column) { (4, 7) } else { (3, 6) }
  (day, month) = if others.has(:order) { (second, first) } else { (first, second) }
  date = "{2020 + number}-0{month}-0{if others.has(:day_end) { day - 1 } else { day }}"
  var fils = gross
  for (part, factor) in [(Part.amount_column, 2), (Part.mark, 1000), (Part.unit, 100)] {
    if others.has(part) { fils *= factor }
  }

  rows().has("cafe,{date},{fils},{number}")
    and till_rows().has("cafe,{date},a,{fils},{number}") == others.has(:tills)
}

test "whichever choice is corrected, and whichever was made later, each file changes in just the one"
    with scenarios {
  set_time_limit(120s)
  (corrected, later, names_all) = (each(Part.all), each(Part.all), each(false, true))
  if corrected == later { return }
  with_mall(() => {
    // A person accepts 1 and 3, which 2 and 4 follow. 5 comes after the correction.
    choices: List<List<Part>> = [[], [], [later], [later], [later]]
    var sent = List<Int>()
    for at, own in choices {
      if at == 4 {
        _ = correct(1, if names_all { all_folders([corrected]) } else { copy corrected.other })
      }

      sent.push(send_two_way(at + 1, own))
      if at is 0 | 2 { accept_held(at + 1, "{all_folders(own)}") }
    }

    _ = correct(3, corrected.other)
    for at, own in choices { expect has_two_way(at + 1, sent[at], own + [corrected]) }
  })
}
