import ./reading { Plan }

type Day = Int where 1 <= it <= 4

fn reading_of(totals: [(Day, Fils)]) -> Reading {
  plan = Plan { date_column: 0, amount_column: 1, order: none, mark: none, unit: :fils }
  Reading {
    format: Format {
      separator: :comma,
      names: ["Date", "Sales"],
      date_style: "",
      ends_with_line_break: true,
      plan,
    },
    figures: Map.of(
      totals,
      ((day, fils)) => (slots.whole(Date.of(2027, 1, day) else panic("that's a date")), fils),
    ),
  }
}

fn Ledger.shown(self) -> Text {
  @latest.map((slot, figure) => "{slot.day.day}={figure.fils}").sorted().join(" ")
}

test "a resent day replaces the earlier figure, and leaves the other days" {
  var ledger = Ledger.new()
  ledger.post(1, reading_of([(1, 100), (2, 200)]), by_person: true)
  ledger.post(2, reading_of([(2, 150), (3, 300)]), by_person: false)
  expect ledger.shown() == "1=100 2=150 3=300"
  expect ledger.recent_figures(2)[none].map(figure => figure.fils) == [150, 300]
}

test "reading a delivery again withdraws its mistaken days" {
  var ledger = Ledger.new()
  ledger.post(1, reading_of([(1, 100)]), by_person: true)
  ledger.post(1, reading_of([(2, 100)]), by_person: true)
  expect ledger.shown() == "2=100"
}

test "a confirmed figure stays so until its amount changes" {
  var ledger = Ledger.new()
  ledger.post(1, reading_of([(1, 100), (2, 200)]), by_person: true)
  ledger.post(2, reading_of([(1, 100), (2, 201)]), by_person: false)
  expect ledger.recent_figures(2)[none].map(figure => figure.is_confirmed) == [true, false]
}

test "the figures don't depend on the order of acceptance, and survive saving" (
  deliveries: List<(u8, List<(Day, Fils)>)>,
) {
  var in_order = Ledger.new(), shuffled = Ledger.new()
  for index, delivery in deliveries { in_order.post(index + 1, reading_of(delivery.1), false) }
  indexes = List.filled_by(deliveries.size, index => index)
  for index in indexes.sorted_by(at => deliveries[at].0) {
    shuffled.post(index + 1, reading_of(deliveries[index].1), true)
  }

  expect shuffled.shown() == in_order.shown()
  expect json.decode_saved<Ledger>(json.encode(shuffled)) == shuffled
}

test "a saved profile that points past its columns is refused" {
  var ledger = Ledger.new()
  ledger.post(1, reading_of([(1, 100)]), by_person: true)
  expect json.decode_saved<Ledger>(json.encode(ledger).replace(`,"Sales"`, "")) fails json.Error {
    ..,
  }
}

// With so few amounts, a delivery often repeats the one before, as month-to-date files do.
type Amount = Int where 1 <= it <= 2

// A delivery arrives, or a person has an earlier one read as other days.
data Step { totals: List<(Day, Amount)>, rereads: u8? }

test "each day always has the figure of the latest delivery that stands for it" (
  steps: List<Step>,
) {
  var ledger = Ledger.new(), standing = List<Reading>()
  for step in steps {
    found = reading_of(step.totals.map(((day, amount)) => (day, Fils(amount))))
    if step.rereads is some(pick) and not standing.is_empty() {
      at = Int(pick) % standing.size
      standing[at] = found
      ledger.post(at + 1, found, by_person: true)
    } else {
      standing.push(found)
      ledger.post(standing.size, found, by_person: false)
    }

    var expected = Map<Slot, (Fils, Int)>()
    for at, each_reading in standing {
      for slot, fils in each_reading.figures { expected[slot] = (fils, at + 1) }
    }

    expect Map.of_pairs(ledger.latest.map((slot, figure) => (slot, (figure.fils, figure.delivery))))
      == expected
    ledger = json.decode_saved<Ledger>(json.encode(ledger))
  }
}

test "a day can go back to an old file that was accepted after its resend" {
  var ledger = Ledger.new()
  ledger.post(2, reading_of([(1, 200)]), by_person: true)
  ledger.post(1, reading_of([(1, 100)]), by_person: true)
  expect ledger.shown() == "1=200"
  ledger.post(2, reading_of([(2, 200)]), by_person: true)
  expect ledger.shown() == "1=100 2=200"
}

test "a figure isn't confirmed by being repeated" {
  var ledger = Ledger.new()
  for number in 1..=2 {
    ledger.post(number, reading_of([(1, 100)]), by_person: false)
  }

  expect not ledger.recent_figures(1)[none][0].is_confirmed
}

// Delivery 2 has replaced delivery 1's day.
test "a record from before there were tills is read, and saved again with all that it had" {
  saved = `{"last_number":0,"days":{"2027-01-01":{"fils":200,"delivery":2,"posting":2,`
    + `"is_confirmed":false}},"accepted":[1,2],"must_reopen":false,"recalled":[],"suspects":[],`
    + `"forerunners":[],"postings":2,"history":{"batches":[]},"replaced":{"2027-01-01":[`
    + `{"first":1,"last":{"fils":100,"delivery":1,"posting":1,"is_confirmed":true}}]}}`
  var ledger = json.decode_saved<Ledger>(saved)
  expect json.encode(ledger).replace(`,"withdrawn":[]`, "") == saved and ledger.shown() == "1=200"
  ledger.post(2, reading_of([(2, 200)]), by_person: true)
  expect ledger.shown() == "1=100 2=200"
}

type Lane = a | b

// A delivery has either whole days or tills.
type Sent = whole(List<(Day, Amount)>) | by_till(List<(Day, Lane, Amount)>)

fn Sent.reading(self) -> Reading {
  match self {
    :whole(totals) => reading_of(totals.map(((day, amount)) => (day, Fils(amount))))
    :by_till(totals) => Reading {
      ..reading_of([]),
      figures: Map.of(totals, ((day, lane, amount)) => (at_till(day, lane.name), Fils(amount))),
    }
  }
}

fn at_till(day: Day, till: Str) -> Slot {
  Slot { day: Date.of(2027, 1, day) else panic("that's a date"), till: copy till }
}

// Enters the deliveries in order of arrival. A till replaces its own figure and the whole day's,
// and a whole day replaces them all. Each row has fils and a delivery.
fn replay(deliveries: Map<Int, Sent>) -> Map<Slot, (Int, Int)> {
  var rows = Map<Slot, (Int, Int)>()
  for number in deliveries.keys().sorted() {
    for slot, fils in deliveries[number].reading().figures {
      rows.retain(
        (other, _) => other.day != slot.day or (other.till is not none and slot.till is not none)
      )
      rows[slot] = (fils, number)
    }
  }

  rows
}

test "each till counts once with its latest figure, in whatever order deliveries go in or are reread" (
  steps: List<(u8, Sent)>,
) {
  var ledger = Ledger.new(), standing = Map<Int, Sent>()
  for (pick, sent) in steps {
    number = 1 + Int(pick) % 6
    standing[number] = sent
    ledger.post(number, sent.reading(), by_person: true)
    ledger = json.decode_saved<Ledger>(json.encode(ledger))

    var rows = replay(standing), days = Map<Date, (i128, Int)>()
    for slot, (fils, delivery) in rows {
      (sum, highest) = days.get(slot.day) else (0, 0)
      days[slot.day] = (sum + fils, max(highest, delivery))
    }

    rows.retain((slot, _) => slot.till is not none)
    expect Map.of_pairs(
      ledger.till_figures().map((slot, row) => (slot, (Int(row.fils), row.delivery)))
    ) == rows
    expect Map.of_pairs(ledger.totals().map((day, row) => (day, (row.fils, row.delivery)))) == days
  }
}

test "a day's tills add up exactly, however large and many they are" {
  figures =
    Map.of(List.filled_by(10_000, at => at), at => (at_till(1, "{at}"), Fils(money.max_fils)))
  var ledger = Ledger.new()
  ledger.post(1, Reading { ..reading_of([]), figures }, by_person: true)
  expect ledger.totals().values().map(total => "{total.fils}") == ["10000000000000000000"]
}

// The amounts in sales.csv, and those in tills.csv.
fn amounts_in(rows: Map<Slot, (Int, Int)>) -> (Map<Date, Int>, Map<Slot, Int>) {
  var days = Map<Date, Int>(), tills = Map<Slot, Int>()
  for slot, (fils, _) in rows {
    days.get_or_insert(slot.day, 0) += fils
    if slot.till is not none { tills[slot] = fils }
  }

  (days, tills)
}

test "a delivery has been replaced just if sending it again would put an amount back" (
  steps: List<(u8, Sent)>,
) {
  var ledger = Ledger.new(), standing = Map<Int, Sent>()
  for (pick, sent) in steps {
    standing[1 + Int(pick) % 6] = sent
    ledger.post(1 + Int(pick) % 6, sent.reading(), by_person: true)
  }

  (days, tills) = amounts_in(replay(standing))
  for number, sent in standing {
    figures = sent.reading().figures
    expect ledger.figures_of(number) == figures

    var resent = copy standing
    resent[7] = sent
    (new_days, new_tills) = amounts_in(replay(resent))
    is_same = new_days == days and new_tills.all((slot, fils) => tills.get(slot) == fils)
    expect ledger.has_replaced(number, figures) == not is_same
  }

  expect ledger.figures_of(7) is none
}
