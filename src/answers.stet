// What the operator says about a file, by the folder below accept/ that it's dragged into. Folders
// nest, as in accept/day-first/fils.
import ./dates { Order }
import ./money { Mark, Unit }
import ./reading { Tills }
import ./times { DayEnd }

pub data Answers {
  date_column: Size? = none,  // These count from 0, and their folders' names count from 1.
  amount_column: Size? = none,
  order: Order? = none,
  mark: Mark? = none,
  unit: Unit? = none,
  tills: Tills? = none,
  day_end: DayEnd? = none,
}

pub fn Answers.folders(self) -> List<Text> {
  var names = List<Text>()
  if @date_column is some(column) { names.push("date-column-{column + 1}") }
  if @amount_column is some(column) { names.push("amount-column-{column + 1}") }
  if @order is some(order) { names.push(copy order.label) }
  if @mark is some(mark) { names.push("decimal-{mark.name}") }
  if @unit is some(unit) { names.push(copy unit.name) }
  match @tills {
    some(:column(column)) => names.push("till-column-{column + 1}")
    some(:no_tills) => names.push("no-tills")
    none => {}
  }

  if @day_end is some(hour) { names.push("day-ends-{hour}") }
  names
}

// Takes the other answer to each question that these leave open.
pub fn Answers.or_else(self, others: Answers) -> Answers {
  Answers {
    date_column: @date_column else others.date_column,
    amount_column: @amount_column else others.amount_column,
    order: @order else others.order,
    mark: @mark else others.mark,
    unit: @unit else others.unit,
    tills: @tills else others.tills,
    day_end: @day_end else others.day_end,
  }
}

// The folder for these answers, below the top one.
pub fn Answers.path(self) -> Text { (["accept"] + @folders()).join("/") }

// Returns none if a name isn't an answer, or answers the same question as another.
pub fn parse(folders: [Str]) -> Answers? {
  var answers = Answers {}
  for name in folders {
    if name.strip_prefix("date-column-") is some(number) {
      answers.date_column = try parse_column(number)
    } else if name.strip_prefix("amount-column-") is some(number) {
      answers.amount_column = try parse_column(number)
    } else if name.strip_prefix("till-column-") is some(number) {
      answers.tills = :column(try parse_column(number))
    } else if name == "no-tills" {
      answers.tills = :no_tills
    } else if name.strip_prefix("day-ends-") is some(hour) {
      answers.day_end = try DayEnd.of(try hour.parse_digits(10))
    } else if name.strip_prefix("decimal-") is some(mark) {
      answers.mark = try Mark.from_name(mark)
    } else if Unit.from_name(name) is some(unit) {
      answers.unit = unit
    } else {
      answers.order = try Order.all.first_where(order => order.label == name)
    }
  }

  if answers.folders().size == folders.size { answers } else { none }
}

fn parse_column(number: Str) -> Size? { Size.of((try number.parse_digits(10)) - 1) }

test "answers are read back from their folders" (answers: Answers) {
  names = answers.folders()
  expect parse(names.map(name => name[..])) == answers
}

expect parse(["fils", "day-first"])?.path() == "accept/day-first/fils"
expect parse(["day-first", "month-first"]) is none
expect parse(["till-column-2", "no-tills"]) is none and parse(["day-ends-7"]) is none
expect parse(["later"]) is none and parse(["amount-column-0"]) is none
