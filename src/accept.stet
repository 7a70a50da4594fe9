// Works out how to read a file that a person has accepted. What the file, the profile and the
// person's answers leave open becomes a question.
part accept_rules

import time { Date }
import ./answers { Answers }
import ./columns
import ./dates { Order }
import ./delivery { Delivery }
import ./doubts
import ./ledger { Ledger }
import ./money { Mark, Unit }
import ./reading { Ambiguity, Format, Plan, Reading, Tills }
import ./sheet { Sheet, Unreadable }
import ./slots
import ./times { Dating, DayEnd }

// Each choice is the answers so far, and one more.
pub data Question { why: Text, choices: List<Answers> }

// Both an acceptance and a note read a file through this. One that has never gone in goes by the
// shop's profile. Any other has its own format for a profile, and if it still stands, its own
// choices answer all that the folders don't.
pub fn resolve_delivery(file: Sheet, given: Answers, shop: Ledger, upload: Delivery) -> Reading {
  claim if succeeds { follows_answers(result.format.plan, given) }
  claim if succeeds {
    last resolve(file) returned found and identical(found, result)
  }

  claim if succeeds and shop.accepted.has(upload.number) {
    if shop.format_of(upload.number) is some(was) and was.names == file.names {
      keeps_unanswered(result.format.plan, was.plan, given)
    }
  }

  claim if succeeds { shop.leaves_nothing_open(upload.number, result.format) }

  number = upload.number
  if shop.is_fresh(number) { return resolve(file, given, shop, upload.arrived) }
  var answered = given
  if shop.accepted.has(number) {
    recorded = shop.format_of(number)
    was = if recorded?.names == file.names { recorded } else { none }  // Its header may be edited.
    if was is some(own) { check_chosen_columns(file, given, own) }
    answered = given.or_else(own_choices(file, was?.plan, shop.format))
  }

  resolve(file, answered, shop.for_delivery(number), upload.arrived)
}

// Returns the choices that an archived file has gone in with, as far as they're known. One from
// before the shop chose its tills or its end of day had neither, and needn't be asked about them.
fn own_choices(file: Sheet, was: Plan?, profile: Format?) -> Answers {
  had_no_tills =
    profile is some(known) and known.plan.tills is not none and not has_new_till_column(file, known)
  Answers {
    date_column: was?.date_column,
    amount_column: was?.amount_column,
    order: was?.order,
    mark: was?.mark,
    unit: was?.unit,
    tills: was?.tills else if had_no_tills { :no_tills } else { none },
    day_end: was?.day_end else if profile?.plan.day_end is none { none } else { 0 },
  }
}

// A file's own order or unit can't be kept for another column that's written in another way.
fn check_chosen_columns(file: Sheet, given: Answers, was: Format) {
  if given.order is none and given.date_column is some(column) {
    if dates.style(file.rows[0].cells[existing_column(file, column)]) != was.date_style {
      fail Unreadable { why: "That column's dates are in another style. Choose their order too." }
    }
  }

  if given.unit is none and given.amount_column is some(column) {
    shown = evident_unit(file, existing_column(file, column))
    if shown == was.plan.unit.other() and shown != evident_unit(file, was.plan.amount_column) {
      fail Unreadable { why: "That column's amounts may be in another unit. Choose that too." }
    }
  }
}

fn resolve(file: Sheet, given: Answers, shop: Ledger, arrived: Date) -> Reading {
  claim if succeeds { follows_answers(result.format.plan, given) }

  // An order that nobody gave, and that doesn't carry over, is left open, as is such a mark. The
  // figures then have to be the same whichever was meant.
  claim if succeeds {
    used = result.format.plan
    order = given.order else carried_order(file, used.dating(), shop, arrived)
    is_read_with(result, file, Plan { ..used, order, mark: given.mark }, shop)
  }

  claim if succeeds and given.unit is none { has_plain_unit(result, file, shop) }
  claim if succeeds and given.unit is none {
    not doubts.has_new_decimal_places(file, result.format.plan, shop)
  }

  // Only a person moves a shop to another column, while its files still have the old one.
  claim if succeeds and shop.format is some(known) {
    used = result.format.plan
    (given.date_column is not none
        or stays_with(file, used.date_column, known, known.plan.date_column))
      and (given.amount_column is not none
        or stays_with(file, used.amount_column, known, known.plan.amount_column))
  }

  claim if succeeds and given.tills is none { keeps_tills(result.format.plan.tills, file, shop) }
  claim if succeeds {
    result.format.plan.day_end == (given.day_end else shop.format?.plan.day_end)
  }

  // A late night isn't accepted until a person has said when the day ends.
  claim if succeeds and result.format.plan.day_end is none {
    doubts.about_late_night(file, result.format.plan) is none
  }

  tills = choose_tills(file, given, shop)
  date_column = choose_date_column(file, given, shop, tills)
  amount_column = choose_amount_column(file, given, shop, date_column, tills)
  if tills is some(:column(column)) and (column == date_column or column == amount_column) {
    fail Unreadable { why: "Column {column + 1} can't be the till as well as the date or amount." }
  }

  day_end = choose_day_end(file, given, shop, date_column)
  dating = Dating { column: date_column, day_end: day_end else 0 }
  order = established_order(file, dating, given, shop, arrived)
  plan = Plan {
    date_column,
    amount_column,
    order,
    mark: given.mark,
    unit: given.unit else :dirhams,
    tills,
    day_end,
  }

  found = read_amounts(file, plan, given, shop) catch Ambiguity(kind) {
    choices = match kind {
      :date_order => Order.all.map(each_order => Answers { ..given, order: each_order })
      :decimal_mark => Mark.all.map(mark => Answers { ..given, mark })
    }

    fail Question { why: kind.why, choices }
  }

  if given.unit is none and doubts.about_decimal_places(file, found.format.plan, shop) is not none {
    fail which_unit(given)
  }

  if doubts.about_late_night(file, found.format.plan) is some(why) {
    fail Question {
      why,
      choices: [Answers { ..given, day_end: 0 }, Answers { ..given, day_end: 6 }],
    }
  }

  found
}

fn choose_tills(file: Sheet, given: Answers, shop: Ledger) -> Tills? {
  claim if succeeds {
    if given.tills is none { keeps_tills(result, file, shop) } else { result == given.tills }
  }

  if given.tills is some(:column(column)) { return :column(existing_column(file, column)) }
  if given.tills is some(:no_tills) { return :no_tills }
  if shop.format is some(known)
      and known.plan.tills is some(:no_tills)
      and not has_new_till_column(file, known) {
    return :no_tills
  }

  var candidates = slots.till_columns(file.names)
  why = if shop.format is some(known) and known.plan.till_column() is some(usual) {
    same = same_columns(file, known, usual).keys()
    if same is [only] { return :column(only) }
    if not same.is_empty() { candidates = same }
    "It doesn't show which column is this shop's till. Choose till-column-N or no-tills."
  } else {
    try doubts.about_till_column(file, chosen: none)
  }

  choices = candidates.map(column => Answers { ..given, tills: :column(column) })
  fail Question { why, choices: choices + [Answers { ..given, tills: :no_tills }] }
}

// `no-tills` was only an answer about the columns that the profile has.
fn has_new_till_column(file: Sheet, known: Format) -> Bool {
  file.names.any(
    name => slots.is_till_column(name)
      and not known.names.any(known_name => name.equals_no_case_ascii(known_name))
  )
}

fn choose_date_column(file: Sheet, given: Answers, shop: Ledger, tills: Tills?) -> Size {
  claim if succeeds and given.date_column is some(column) { result == column }
  claim if succeeds and given.date_column is none and shop.format is some(known) {
    stays_with(file, result, known, known.plan.date_column)
  }

  if given.date_column is some(column) { return existing_column(file, column) }
  candidates = date_columns(file).filter(at => tills != :column(at))
  usual = if shop.format is some(known) {
    same_columns(file, known, known.plan.date_column)
  } else {
    Set()
  }

  if candidates.filter(at => usual.has(at)) is [same] { return same }
  if usual.is_empty() and candidates is [only] { return only }
  if candidates.is_empty() {
    fail Unreadable { why: "Line {file.rows[0].line} has no date." }
  }

  fail Question {
    why: which_column("date", candidates),
    choices: candidates.map(column => Answers { ..given, date_column: column }),
  }
}

pub fn date_columns(file: Sheet) -> List<Size> { columns_where(file, cell => dates.is_date(cell)) }

fn choose_amount_column(
  file: Sheet,
  given: Answers,
  shop: Ledger,
  date_column: Size,
  tills: Tills?,
) -> Size {
  claim if succeeds and given.amount_column is some(column) { result == column }
  claim if succeeds and given.amount_column is none and shop.format is some(known) {
    stays_with(file, result, known, known.plan.amount_column)
  }

  if given.amount_column is some(column) { return existing_column(file, column) }
  numeric = columns_where(file, cell => money.is_amount(cell))
    .filter(at => at != date_column and tills != :column(at))
  usual = if shop.format is some(known) {
    same_columns(file, known, known.plan.amount_column)
  } else {
    Set()
  }

  if numeric.filter(at => usual.has(at)) is [same] { return same }
  priced =
    Set.of(columns_where(file, cell => money.is_amount(cell) and money.looks_like_dirhams(cell)))
  candidates = numeric.filter(at => priced.has(at) or not is_count_or_code(file.names[at]))
  if usual.is_empty() and candidates is [only] { return only }
  if candidates.is_empty() {
    fail Unreadable { why: "Line {file.rows[0].line} has no amount." }
  }

  fail Question {
    why: which_column("amount", candidates),
    choices: candidates.map(column => Answers { ..given, amount_column: column }),
  }
}

fn choose_day_end(file: Sheet, given: Answers, shop: Ledger, date_column: Size) -> DayEnd? {
  claim if succeeds { result == (given.day_end else shop.format?.plan.day_end) }

  if given.day_end is some(hour) { return hour }
  hour = try shop.format?.plan.day_end
  if hour > 0 and file.rows.all(row => times.of_sale(row, file.names, date_column) is none) {
    fail Question {
      why: "This shop's days end at 0{hour}:00, but its sales have no times. Choose day-ends-0.",
      choices: [Answers { ..given, day_end: 0 }],
    }
  }

  hour
}

fn which_column(part: Str, candidates: [Size]) -> Text {
  if candidates.size > 1 { return "More than one column could be the {part}." }
  "The {part} is missing from this shop's usual column, but another column has one."
}

fn existing_column(file: Sheet, column: Size) -> Size {
  if column >= file.names.size { fail Unreadable { why: "It has no column {column + 1}." } }
  column
}

// One bad cell mustn't hide a column, but searching every row for every reading would be slow.
const sampled_rows = 20

fn columns_where(file: Sheet, suits: fn(Str) -> Bool) -> List<Size> {
  sample = file.rows.first_items(sampled_rows)
  var found = List<Size>()
  for column in 0..file.names.size {
    if sample.any(row => suits(row.cells[column])) { found.push(column) }
  }

  found
}

// There can be several, if the header repeats a name.
fn same_columns(file: Sheet, known: Format, known_column: Size) -> Set<Size> {
  claim every column: Size {
    result.has(column) == is_known_column(file, column, known, known_column)
  }

  var found = Set<Size>()
  for column in 0..file.names.size {
    if columns.may_be_same(file.names, column, known.names, known_column) { found.add(column) }
  }

  found
}

// Returns whether a column's name has one of these lower-case words.
fn mentions(name: Str, words: [Text]) -> Bool {
  breaks = ascii_set(" _-/.:()[]")
  name.lower_ascii().split_in(breaks).any(word => words.any(listed => listed == word))
}

const money_words: List<Text> = [
  "amount", "amt", "sales", "total", "value", "net", "gross", "price", "aed", "fils",
]

const count_words: List<Text> = [
  "qty", "quantity", "count", "items", "transactions", "no", "number", "id", "code", "sku",
  "receipt", "invoice", "till",
]

fn is_count_or_code(name: Str) -> Bool {
  mentions(name, count_words) and not mentions(name, money_words)
}

// The shop's order only carries over to dates that look as they did, and that it reads without a
// doubt. Otherwise the order may be the very thing that has changed.
fn established_order(
  file: Sheet,
  dating: Dating,
  given: Answers,
  shop: Ledger,
  arrived: Date,
) -> Order? {
  claim result == (given.order else carried_order(file, dating, shop, arrived))

  if given.order is some(order) { return order }
  order = try usual_order(file, dating.column, shop.format)
  days = try dating.read_all(file, order)
  if doubts.about_dates(file, dating, days, shop, arrived) is none { order } else { none }
}

// Returns the profile's order, if this column has the name and the style of its dates.
pub fn usual_order(file: Sheet, column: Size, profile: Format?) -> Order? {
  known = try profile
  is_unchanged = columns.may_be_same(file.names, column, known.names, known.plan.date_column)
    and dates.style(file.rows[0].cells[column]) == known.date_style
  if is_unchanged { known.plan.order } else { none }
}

// Settles the plan's mark and unit. The shop's own carry over if they give typical amounts.
fn read_amounts(file: Sheet, plan: Plan, given: Answers, shop: Ledger) -> Reading {
  proved require plan.mark == given.mark and plan.unit == (given.unit else :dirhams)

  claim if succeeds {
    used = result.format.plan
    used.date_column == plan.date_column
      and used.amount_column == plan.amount_column
      and used.tills == plan.tills
      and used.day_end == plan.day_end
      and (plan.order is none or used.order == plan.order)
      and (given.mark is none or used.mark == given.mark)
      and if given.unit is some(unit) {
        used.unit == unit
      } else {
        has_plain_unit(result, file, shop)
      }
  }

  claim if succeeds {
    is_read_with(result, file, Plan { ..plan, unit: result.format.plan.unit }, shop)
  }

  var unit: Unit? = none
  if shop.format is some(known)
      and columns.may_be_same(
        file.names, plan.amount_column, known.names, known.plan.amount_column,
      ) {
    unit = known.plan.unit
    as_before = Plan {
      ..plan,
      mark: given.mark else known.plan.mark,
      unit: given.unit else known.plan.unit,
    }

    if try_convert(file, as_before) is some(found)
        and doubts.about_amounts(found.figures, shop) is none
        and (given.unit is not none or doubts.about_unit(file, as_before, found, shop) is none)
        and not money.seems_to_group(file.column(plan.amount_column), as_before.mark) {
      return found
    }
  }

  if given.unit is not none { return reading.convert(file, plan) }
  question = which_unit(given)
  likely = unit else evident_unit(file, plan.amount_column) else fail question
  found = reading.convert(file, Plan { ..plan, unit: likely }) catch Unreadable(problem) {
    if likely is :fils { fail question }  // 12.50 can't be fils, but it can be dirhams.
    fail problem
  }

  if suits_other_unit(found, shop) { fail question }
  found
}

fn which_unit(given: Answers) -> Question {
  Question {
    why: "Its amounts could be in dirhams or in fils.",
    choices: Unit.all.map(unit => Answers { ..given, unit }),
  }
}

fn try_convert(file: Sheet, plan: Plan) -> Reading? {
  reading.convert(file, plan) catch _ { none }
}

fn evident_unit(file: Sheet, column: Size) -> Unit? {
  name = file.names[column]
  if mentions(name, ["fils"]) { return :fils }
  shows_dirhams = mentions(name, money.dirham_names)
    or file.rows.any(row => money.looks_like_dirhams(row.cells[column]))
  if shows_dirhams { :dirhams } else { none }
}

// The units differ by a factor of 100, so the other is nearer to a usual day beyond a factor of 10.
fn suits_other_unit(found: Reading, shop: Ledger) -> Bool {
  claim result == not is_in_scale(found, shop)

  known = doubts.norms(shop)
  found.by_till().any((till, totals) => {
    usual = known.of(till).usual else return false
    level = doubts.median_sales(totals) else return false
    match found.format.plan.unit {
      :dirhams => level >= usual * 10
      :fils => level * 10 <= usual
    }
  })
}
