import ./helpers { day_first }

fn format_of(plan: Plan, header: Str = "Date,Net,Gross,Sent") -> Format {
  names = header.split(',').map(name => copy name)
  Format { separator: :comma, names, date_style: "", ends_with_line_break: true, plan }
}

// A person accepts delivery 1, and 2 follows it.
fn begun(plan: Plan = day_first) -> History {
  var history = History.new()
  history.record(1, format_of(plan), by_person: true)
  history.record(2, format_of(plan), by_person: false)
  history
}

fn History.shown(self, number: Int, corrected: Plan) -> Text {
  found = @followers(number, format_of(corrected))
  "{found.by_itself.keys()} {found.by_person.keys()}"
}

const in_fils = Plan { ..day_first, unit: :fils }

test "a change to any part of a reading is a correction" {
  corrected = each(
    Plan { ..day_first, date_column: 3 },
    Plan { ..day_first, amount_column: 2 },
    Plan { ..day_first, order: :month_first },
    Plan { ..day_first, mark: :comma },
    in_fils,
    Plan { ..day_first, tills: :column(2) },
    Plan { ..day_first, day_end: 4 },
  )

  expect begun().shown(1, corrected) == "[2] []" and begun().shown(2, corrected) == "[] [1]"
}

test "an order or a mark that a file doesn't need is no correction" {
  open = Plan { ..day_first, order: none, mark: none }
  expect begun().shown(1, open) == "[] []" and begun(open).shown(1, day_first) == "[] []"

  var history = begun()
  history.record(1, format_of(open), by_person: true)
  expect history.shown(1, Plan { ..day_first, order: :month_first }) == "[2] []"
}

test "a mistake is followed into a new layout only if its column is there" {
  var history = begun()
  history.record(
    3,
    format_of(Plan { ..day_first, amount_column: 2 }, "Day,VAT,NET"),
    by_person: true,
  )
  history.record(4, format_of(day_first, "Date,Takings"), by_person: true)
  history.record(5, format_of(day_first, "Date,Takings"), by_person: false)
  expect history.shown(1, in_fils) == "[2] [3]"
  expect history.shown(1, Plan { ..day_first, order: :month_first }) == "[2, 5] [4]"
}

test "what went in before the mistaken acceptance is left alone" {
  var history = begun()
  history.record(3, format_of(day_first), by_person: true)
  history.record(4, format_of(day_first), by_person: false)
  expect history.shown(3, in_fils) == "[4] []" and history.shown(1, in_fils) == "[2, 4] [3]"
}

test "a correction leaves the other choices as old as they were" {
  var history = begun()
  history.record(3, format_of(day_first, "Date,Takings"), by_person: true)
  history.record(4, format_of(day_first, "Date,Takings"), by_person: false)
  history.forget(history.followers(1, format_of(in_fils)).by_itself)
  history.record(1, format_of(in_fils), by_person: true)
  history.record(2, format_of(in_fils), by_person: false)
  expect history.shown(1, Plan { ..in_fils, order: :month_first }) == "[4, 2] [3]"
  expect history.shown(2, Plan { ..in_fils, order: :month_first }) == "[4] [3, 1]"
}

test "a corrected column's order and unit date from the correction" {
  other = Plan { ..day_first, date_column: 3, amount_column: 2 }
  var history = begun()
  history.record(3, format_of(other), by_person: true)
  history.record(4, format_of(other), by_person: false)
  history.record(1, format_of(other), by_person: true)
  expect history.shown(
    1,
    each(Plan { ..other, order: :month_first }, Plan { ..other, unit: :fils }),
  ) == "[] []"
}

test "the first older file with a mistake is found, even if it has been accepted again since" {
  var history = begun()
  history.record(3, format_of(day_first), by_person: true)
  history.record(1, format_of(Plan { ..day_first, order: :month_first }), by_person: true)
  history.record(4, format_of(day_first), by_person: true)
  expect history.first_forerunner(4, format_of(in_fils)) == 1
  expect history.first_forerunner(4, format_of(Plan { ..day_first, order: :month_first })) == 2
  expect history.first_forerunner(4, format_of(day_first)) is none
  expect history.first_forerunner(2, format_of(in_fils)) is none
}

test "the first to go in isn't always the first to arrive" {
  var history = History.new()
  for number in [3, 1, 2] {
    history.record(number, format_of(day_first), by_person: number != 1)
  }

  expect history.first_forerunner(2, format_of(in_fils)) == 3
}

test "choosing what a shop starts with is no correction, but choosing it back is" {
  chosen = Plan { ..day_first, tills: :no_tills, day_end: 0 }
  expect begun().shown(1, chosen) == "[] []"
  mistaken = each(Plan { ..chosen, tills: :column(2) }, Plan { ..chosen, day_end: 6 })
  expect begun(mistaken).shown(1, chosen) == "[2] []"
}

test "a mistake about tills is followed into a new layout only if it has that column" {
  by_gross = Plan { ..day_first, tills: :column(2) }
  var history = begun()
  history.record(3, format_of(day_first, "Date,Net,Sent,GROSS"), by_person: true)
  history.record(4, format_of(day_first, "Date,Net"), by_person: true)
  history.record(5, format_of(by_gross), by_person: true)
  history.record(
    6,
    format_of(Plan { ..day_first, tills: :column(3) }, "Date,Net,Sent,GROSS"),
    by_person: true,
  )
  history.record(7, format_of(by_gross, "Date,Net,Sent,GROSS"), by_person: true)
  expect history.shown(1, by_gross) == "[2] [3]"
  expect history.shown(5, Plan { ..day_first, tills: :no_tills }) == "[] [6]"
}

test "a correction of tills or of the day's end reaches back past an earlier release's acceptance" {
  var history = begun()
  history.forget(Set.of([1]))
  history.batches.push(Batch.upgrade(BatchV1 {
    format: format_of(day_first),
    by_person: true,
    origin: 2,
    numbers: [1],
    kept_since: Map.of(
      Choice.all.filter(choice => choice is not :tills | :day_end),
      choice => (choice, 0),
    ),
    first_at: 0,
  }))

  expect history.shown(
    1,
    each(Plan { ..day_first, tills: :column(2) }, Plan { ..day_first, day_end: 4 }),
  ) == "[2] []"
}

test "tills that a correction chose date from it" {
  by_gross = Plan { ..day_first, tills: :column(2) }
  var history = begun()
  history.record(3, format_of(by_gross), by_person: true)
  history.record(4, format_of(by_gross), by_person: false)
  history.record(1, format_of(by_gross), by_person: true)
  expect history.shown(1, Plan { ..day_first, tills: :no_tills }) == "[] []"
}

test "the first file that was read the old way has the new file's layout, and the profile's choice" {
  (late, later) = (Plan { ..day_first, day_end: 4 }, Plan { ..day_first, day_end: 6 })
  var history = History.new()
  history.record(1, format_of(day_first, "Date,Net"), by_person: true)
  history.record(2, Format { ..format_of(day_first), separator: :tab }, by_person: true)
  history.record(3, format_of(day_first), by_person: true)
  history.record(4, format_of(day_first), by_person: false)
  history.record(5, format_of(late), by_person: true)
  history.record(3, format_of(in_fils), by_person: true)
  expect history.first_read_as(format_of(day_first), format_of(late)) == 3
  expect history.first_read_as(format_of(late), format_of(later)) == 5
  expect history.first_read_as(format_of(late), format_of(Plan { ..late, tills: :column(2) })) == 3
  expect history.first_read_as(
    format_of(late),
    format_of(Plan { ..late, tills: :no_tills, unit: :fils }),
  ) is none
  expect history.first_read_as(format_of(late), format_of(later, "Date,Takings")) is none
}

test "a choice that has outlasted a correction still dates from the acceptance that made it" {
  late = Plan { ..day_first, day_end: 6 }
  var history = begun()
  history.record(3, format_of(late), by_person: true)
  history.record(4, format_of(late), by_person: false)
  history.record(1, format_of(Plan { ..day_first, day_end: 2 }), by_person: true)
  history.record(5, format_of(late), by_person: false)
  expect history.shown(5, Plan { ..day_first, day_end: 4 }) == "[4] [3]"
}
