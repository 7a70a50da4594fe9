// What a file's cells come to, as the claims on `convert` state it.
part of reading

spec fn day_in(row: Row, plan: Plan, order: Order) -> Date? {
  dates.parse(try row.cells.get(plan.date_column), order)
}

spec fn number_in(row: Row, plan: Plan, mark: Mark) -> money.Number? {
  money.parse(try row.cells.get(plan.amount_column), mark)
}

spec fn fils_in(row: Row, plan: Plan, mark: Mark) -> Fils? {
  number_in(row, plan, mark)?.to_fils(plan.unit)
}

// The plan allows this order and mark, and every row has a date and a number in them.
pub spec fn can_read(file: Sheet, plan: Plan, order: Order, mark: Mark) -> Bool {
  (plan.order is none or plan.order == order)
    and (plan.mark is none or plan.mark == mark)
    and every row in file.rows {
      day_in(row, plan, order) is not none and number_in(row, plan, mark) is not none
    }
}

// Every row is a whole number of fils, and is counted once, for its own day.
pub spec fn are_sums(
  days: Map<Date, Fils>,
  rows: [Row],
  plan: Plan,
  order: Order,
  mark: Mark,
) -> Bool {
  are_whole = every row in rows { fils_in(row, plan, mark) is not none }
  are_whole and every day: Date {
    days.has(day) == rows.any(row => day_in(row, plan, order) == day)
      and (days.get(day) else 0) == rows.sum(row => if day_in(row, plan, order) == day {
        fils_in(row, plan, mark) else 0
      } else {
        0
      })
  }
}

pub spec fn describes(format: Format, file: Sheet) -> Bool {
  format.separator == file.separator
    and format.names == file.names
    and format.ends_with_line_break == file.ends_with_line_break
    and every row in file.rows {
      row.cells.get(format.plan.date_column) is some(cell)
        and dates.style(cell) == format.date_style
    }
}

// It's the same plan, except that it may settle an order or a mark that was open.
pub spec fn is_within(learned: Plan, plan: Plan) -> Bool {
  learned.date_column == plan.date_column
    and learned.amount_column == plan.amount_column
    and learned.unit == plan.unit
    and (plan.order is none or learned.order == plan.order)
    and (plan.mark is none or learned.mark == plan.mark)
}

spec fn are_sales_of(sales: [Sale], rows: [Row], plan: Plan, order: Order, mark: Mark) -> Bool {
  sales.size == rows.size and every at, row in rows {
    day_in(row, plan, order) == sales[at].day and fils_in(row, plan, mark) == sales[at].fils
  }
}

proof fn sums_agree(
  days: Map<Date, Fils>,
  sales: [Sale],
  rows: [Row],
  plan: Plan,
  order: Order,
  mark: Mark,
) {
  require are_totals_of(days, sales), are_sales_of(sales, rows, plan, order, mark)

  claim are_sums(days, rows, plan, order, mark)
}
