// Converts a sheet to a total for each day, or each till of each day, given a plan for how to read
// it.
part reading_rules

import time { Date }
import ./currency
import ./dates { Order }
import ./money { Fils, Mark, Unit }
import ./sheet { Row, Separator, Sheet, Unreadable }
import ./slots { Slot, Till }
import ./times { Dating, DayEnd }
import ./wording { quote }

// An order or a mark of none isn't established, and has to be plain from the file itself.
pub data Plan {
  date_column: Size,
  amount_column: Size,
  order: Order?,
  mark: Mark?,
  unit: Unit,
  tills: Tills? = none,     // Until a person has chosen, there are no tills.
  day_end: DayEnd? = none,  // And days end at midnight.
}

pub type Tills = no_tills | column(Size)

pub fn Plan.till_column(self) -> Size? {
  if @tills is some(:column(column)) { column } else { none }
}

pub fn Plan.end_hour(self) -> DayEnd { @day_end else 0 }

pub fn Plan.dating(self) -> Dating { Dating { column: @date_column, day_end: @end_hour() } }

// How a file is written.
pub data Format {
  separator: Separator,
  names: List<Text>,
  date_style: Text,
  ends_with_line_break: Bool,
  plan: Plan,
  is_in_doubt: Bool = false,  // The plan has a correction that was made for another layout.
}
  where plan.date_column < names.size
    and plan.amount_column < names.size
    and (if plan.tills is some(:column(column)) { column < names.size })

pub data Reading { format: Format, figures: Map<Slot, Fils> }

// A day is listed again for each of its tills.
pub fn Reading.days(self) -> List<Date> { @figures.keys().map(slot => slot.day) }

pub fn Reading.by_till(self) -> Map<Till, List<Fils>> {
  claim every till: Till {
    (result.get(till) else []) == figures_of(till, @figures.entry_list())
  }

  var totals = Map<Till, List<Fils>>()
  entries = @figures.entry_list()
  for at, entry in entries {
    invariant every till: Till {
      (totals.get(till) else []) == figures_of(till, entries[..at])
    }

    totals.get_or_insert(entry.key.till, []).push(entry.value)
  }

  totals
}

// The file has more than one reading.
pub table Ambiguity | why: Str {
  date_order        | "Its dates can be read in more than one order, and none is established for them."
  decimal_mark      | "Its amounts can be read with a decimal point or a decimal comma."
}

// The plan's columns have to be in the sheet. The result's plan has any order or mark that the
// file itself has shown.
pub fn convert(file: Sheet, plan: Plan) -> Reading {
  // No figure lands on a day that the shop didn't mean, in any order that it could have meant.
  claim if succeeds {
    every meant: Order {
      if (plan.order is none or plan.order == meant)
          and plan.dating().read_all(file, meant) is some(days) {
        every slot, _ in result.figures { days.has(slot.day) }
      }
    }
  }

  // The figures are the sums of the file's own cells, in any order and with any mark that the plan
  // allows and that can read them all. There is such a way to read them.
  claim if succeeds { result.is_of(file, plan) and result.figures.size > 0 }

  // Whichever days and tills they go to, the figures add up to the file's sales.
  claim if succeeds {
    every order: Order, mark: Mark {
      if can_read(file, plan, order, mark) {
        result.figures.values().sum() == sum_of(file.rows, plan, mark)
      }
    }
  }

  // A total below the sales is their sum. If the rows are all totals, none is the sum of the
  // others.
  claim if succeeds {
    every order: Order, mark: Mark {
      if can_read(file, plan, order, mark) {
        has_right_total(file, plan, mark)
          and (not file.has_only_totals() or are_separate(file.rows, file.names, plan, order, mark))
      }
    }
  }

  // Wherever they are in the file, a total and its sub-total aren't added, whatever their amounts.
  claim if succeeds {
    every order: Order, mark: Mark {
      if can_read(file, plan, order, mark) { has_one_label_a_day(file, plan, order) }
    }
  }

  // The format is the file's own. It keeps all that the plan has settled, and only learns an order
  // or a mark if no other can read the file.
  claim if succeeds {
    describes(result.format, file) and is_learned(result.format.plan, plan, file)
  }

  check_currency(file, plan.amount_column)
  date_style = sole_date_style(file, plan.date_column)
  (sales, learned) = read_sales(file, plan)
  if file.footer is some(footer) { check_total(footer, sales, learned) }
  if file.has_only_totals() {
    check_separate_totals(file.rows, sales)
    check_labels(file.rows, sales)
  }

  figures = total_by_slot(sales) else fail Unreadable { why: "A day's total is too large." }
  prove figures.has(sales[0].slot)
  proof sums_agree(figures, sales, file.rows, file.names, plan)
  proof totals_agree(sales, file.rows, file.names, plan)
  Reading {
    format: Format {
      separator: file.separator,
      names: file.names,
      date_style,
      ends_with_line_break: file.ends_with_line_break,
      plan: learned,
    },
    figures,
  }
}

// Returns a sale for each row, and the plan with any order or mark that the rows have shown.
fn read_sales(file: Sheet, plan: Plan) -> (List<Sale>, Plan) {
  claim if succeeds { has_reading(file, plan) and is_learned(result.1, plan, file) }
  claim if succeeds {
    every order: Order, mark: Mark {
      if can_read(file, plan, order, mark) {
        are_sales_of(result.0, file.rows, file.names, plan, order, mark)
      }
    }
  }

  claim if succeeds {
    every meant: Order {
      if (plan.order is none or plan.order == meant)
          and plan.dating().read_all(file, meant) is some(days) {
        every sale in result.0 { days.has(sale.slot.day) }
      }
    }
  }

  dated = read_dates(file, plan)
  priced = read_numbers(file, plan)

  var sales = List<Sale>()
  for index, row in file.rows {
    invariant sales.size == index and every at, sale in sales {
      slot_on(dated.days[at], file.rows[at], file.names, plan) == sale.slot
        and priced.numbers[at].to_fils(plan.unit) == sale.fils
    }

    fils = priced.numbers[index].to_fils(plan.unit)
      else fail bad_cell(row, plan.amount_column, "isn't a whole number of fils, or is too large")
    sales.push(Sale { slot: read_slot(dated.days[index], row, file.names, plan), fils })
  }

  (sales, Plan { ..plan, order: dated.order, mark: priced.mark })
}

fn read_slot(date: Date, row: Row, names: [Text], plan: Plan) -> Slot {
  claim if succeeds { slot_on(date, row, names, plan) == result }

  day = plan.dating().day_of(date, row, names) else fail Unreadable {
    why: "Line {row.line} has no readable time, to tell which day it counts for.",
  }

  column = plan.till_column() else return slots.whole(day)
  till = slots.till_named(row.cells[column])
    else fail Unreadable { why: "On line {row.line}, the till is blank." }
  Slot { day, till }
}

fn bad_cell(row: Row, column: Size, complaint: Str) -> Unreadable {
  Unreadable { why: "On line {row.line}, {quote(row.cells[column])} {complaint}." }
}

// A spreadsheet that has swapped some days and months usually leaves those dates in another style.
fn sole_date_style(file: Sheet, column: Size) -> Text {
  claim if succeeds {
    every row in file.rows { dates.style(row.cells[column]) == result }
  }

  style = dates.style(file.rows[0].cells[column])
  for row in file.rows {
    cell = row.cells[column]
    if not dates.is_date(cell) { fail bad_cell(row, column, "isn't a date") }
    if dates.style(cell) != style {
      fail bad_cell(row, column, "isn't written like the first date")
    }
  }

  style
}

fn read_dates(file: Sheet, plan: Plan) -> dates.Column {
  column = plan.date_column
  dates.read_column(file.column(column), plan.order) catch e {
    if e is :ambiguous { fail Ambiguity.date_order }
    order = plan.order else fail Unreadable { why: "Its dates aren't all in one order." }
    row = file.rows.first_where(row => dates.parse(row.cells[column], order) is none)
      else panic("some cell had no reading")
    fail bad_cell(row, column, "isn't a {order.label} date")
  }
}

fn read_numbers(file: Sheet, plan: Plan) -> money.Column {
  column = plan.amount_column
  money.read_column(file.column(column), plan.mark) catch e {
    if e is :ambiguous { fail Ambiguity.decimal_mark }
    if file.rows.first_where(row => not money.is_amount(row.cells[column])) is some(row) {
      fail bad_cell(row, column, "isn't an amount in dirhams")
    }

    mark = plan.mark else fail Unreadable { why: "Its amounts mix decimal points and commas." }
    row = file.rows.first_where(row => money.parse(row.cells[column], mark) is none)
      else panic("some cell had no reading")
    fail bad_cell(row, column, "isn't an amount with a decimal {mark.name}")
  }
}

fn check_currency(file: Sheet, amount_column: Size) {
  name = file.names[amount_column]
  if currency.names_another(name) {
    fail Unreadable { why: "The column {quote(name)} isn't in dirhams." }
  }

  for column, other in file.names {
    if not currency.is_currency_column(other) { continue }
    for row in file.rows {
      named = row.cells[column].lower_ascii()
      if not (named is "" | "784" or money.dirham_names.has(named)) {
        fail bad_cell(row, column, "is a currency other than dirhams")
      }
    }
  }
}

fn check_total(footer: Row, sales: [Sale], plan: Plan) {
  claim if succeeds { states(footer, plan, sales.sum(sale => sale.fils)) }

  cell = footer.cells.get(plan.amount_column) else ""
  sum = sales.sum(sale => i128(sale.fils))
  marks = Mark.all.filter(mark => plan.mark is none or plan.mark == mark)
  if not marks.any(
    mark => money.parse(cell, mark)?.to_fils(plan.unit) is some(fils) and fils == sum
  ) {
    fail Unreadable {
      why: "The total on line {footer.line}, {quote(cell)}, isn't the sum of the rows.",
    }
  }
}

// A day's totals are added up, as for several tills. But if one equals the rest of the day or of
// the file, it may well be their sum, and nothing tells which.
fn check_separate_totals(rows: [Row], sales: [Sale]) {
  claim succeeds == every sale in sales { not sums_others(sale, sales) }

  var sums = Map<Date, i128>(), counts = Map<Date, Int>()
  for at, sale in sales {
    invariant every day: Date {
      (sums.get(day) else 0)
          == sales[..at].sum(other => if other.slot.day == day { other.fils } else { 0 })
        and (counts.get(day) else 0) == sales[..at].count(other => other.slot.day == day)
    }

    sums.get_or_insert(sale.slot.day, 0) += sale.fils
    counts.get_or_insert(sale.slot.day, 0) += 1
  }

  whole = sales.sum(sale => i128(sale.fils))
  for index, sale in reverse sales {
    invariant every later in sales[index..] { not sums_others(later, sales) }

    if sale.fils == 0 or counts[sale.slot.day] == 1 { continue }
    if sums[sale.slot.day] == 2 * sale.fils or whole == 2 * sale.fils {
      fail Unreadable {
        why: "Line {rows[index].line} equals the other totals together, and would count twice.",
      }
    }
  }
}

// A day's "Total" may be its "Sub-total" with VAT, so their amounts needn't show that one sums the
// other.
fn check_labels(rows: [Row], sales: [Sale]) {
  require rows.size == sales.size

  claim if succeeds {
    every at, sale in sales {
      every other_at, other in sales {
        if sale.slot.day == other.slot.day { rows[at].labels == rows[other_at].labels }
      }
    }
  }

  var labels = Map<Date, List<Text>>()
  for at, row in rows {
    invariant every done in 0..at { labels.get(sales[done].slot.day) == rows[done].labels }

    day = sales[at].slot.day
    if labels.get_or_insert(day, row.labels) != row.labels {
      fail Unreadable {
        why: "Line {row.line} is another kind of total for {day}, and would count twice.",
      }
    }
  }
}

data Sale { slot: Slot, fils: Fils }

// Returns none if a total leaves the range of Fils.
fn total_by_slot(sales: [Sale]) -> Map<Slot, Fils>? {
  claim if result is some(totals) { are_totals_of(totals, sales) }
  claim if result is some(totals) { totals.values().sum() == sales.sum(sale => sale.fils) }

  var totals = Map<Slot, Fils>()
  for index, sale in sales {
    // Each slot has its own sales so far, and between them the slots have them all.
    invariant are_totals_of(totals, sales[..index])
    invariant totals.values().sum() == sales[..index].sum(earlier => earlier.fils)

    totals[sale.slot] = try Fils.of((totals.get(sale.slot) else 0) + sale.fils)
  }

  totals
}

spec fn are_totals_of(totals: Map<Slot, Fils>, sales: [Sale]) -> Bool {
  every slot: Slot {
    totals.has(slot) == sales.any(sale => sale.slot == slot)
      and (totals.get(slot) else 0)
        == sales.sum(sale => if sale.slot == slot { sale.fils } else { 0 })
  }
}
