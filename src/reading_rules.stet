// What a file's cells come to, as the claims on `convert` state it.
part of reading

spec fn date_in(row: Row, plan: Plan, order: Order) -> Date? {
  dates.parse(try row.cells.get(plan.date_column), order)
}

spec fn slot_in(row: Row, names: [Text], plan: Plan, order: Order) -> Slot? {
  slot_on(try date_in(row, plan, order), row, names, plan)
}

// The slot of a row whose cell has this date.
spec fn slot_on(date: Date, row: Row, names: [Text], plan: Plan) -> Slot? {
  day = try plan.dating().day_of(date, row, names)
  some(:column(column)) = plan.tills else return Slot { day, till: none }
  till = try slots.till_named(try row.cells.get(column))
  Slot { day, till }
}

// The day that the row counts for.
spec fn day_in(row: Row, names: [Text], plan: Plan, order: Order) -> Date? {
  slot_in(row, names, plan, order)?.day
}

spec fn number_in(row: Row, plan: Plan, mark: Mark) -> money.Number? {
  money.parse(row.cells.get(plan.amount_column) else "", mark)
}

spec fn fils_in(row: Row, plan: Plan, mark: Mark) -> Fils? {
  number_in(row, plan, mark)?.to_fils(plan.unit)
}

// The plan allows this order and mark, and every row has a date and a number in them.
spec fn can_read(file: Sheet, plan: Plan, order: Order, mark: Mark) -> Bool {
  (plan.order is none or plan.order == order)
    and (plan.mark is none or plan.mark == mark)
    and every row in file.rows {
      date_in(row, plan, order) is not none and number_in(row, plan, mark) is not none
    }
}

spec fn has_reading(file: Sheet, plan: Plan) -> Bool {
  any order in Order.all {
    any mark in Mark.all { can_read(file, plan, order, mark) }
  }
}

// The figures are what the file's cells come to, in every way that the plan allows them to be read.
pub spec fn Reading.is_of(self, file: Sheet, plan: Plan) -> Bool {
  opaque
  has_reading(file, plan)
    and is_learned(@format.plan, plan, file)
    and every order: Order, mark: Mark {
      if can_read(file, plan, order, mark) {
        are_sums(@figures, file.rows, file.names, plan, order, mark)
      }
    }
}

// Every row is a whole number of fils, and is counted once, in its own slot.
spec fn are_sums(
  figures: Map<Slot, Fils>,
  rows: [Row],
  names: [Text],
  plan: Plan,
  order: Order,
  mark: Mark,
) -> Bool {
  are_whole = every row in rows {
    fils_in(row, plan, mark) is not none and slot_in(row, names, plan, order) is not none
  }

  are_whole and every slot: Slot {
    figures.has(slot) == rows.any(row => slot_in(row, names, plan, order) == slot)
      and (figures.get(slot) else 0) == sum_in(slot, rows, names, plan, order, mark)
  }
}

spec fn figures_of(till: Till, entries: [MapEntry<Slot, Fils>]) -> [Fils] {
  entries.filter(entry => entry.key.till == till).map(entry => entry.value)
}

spec fn sum_in(
  slot: Slot,
  rows: [Row],
  names: [Text],
  plan: Plan,
  order: Order,
  mark: Mark,
) -> Int {
  rows.sum(row => if slot_in(row, names, plan, order) == slot {
    fils_in(row, plan, mark) else 0
  } else {
    0
  })
}

spec fn sum_on(day: Date, rows: [Row], names: [Text], plan: Plan, order: Order, mark: Mark) -> Int {
  rows.sum(row => if day_in(row, names, plan, order) == day {
    fils_in(row, plan, mark) else 0
  } else {
    0
  })
}

spec fn sum_of(rows: [Row], plan: Plan, mark: Mark) -> Int {
  rows.sum(row => fils_in(row, plan, mark) else 0)
}

spec fn has_right_total(file: Sheet, plan: Plan, mark: Mark) -> Bool {
  footer = file.footer else return true
  states(footer, plan, sum_of(file.rows, plan, mark))
}

spec fn states(footer: Row, plan: Plan, sum: Int) -> Bool {
  any mark in Mark.all {
    (plan.mark is none or plan.mark == mark)
      and fils_in(footer, plan, mark) is some(fils)
      and fils == sum
  }
}

// No row that's added to another of its day equals the rest of that day, or of the file.
spec fn are_separate(rows: [Row], names: [Text], plan: Plan, order: Order, mark: Mark) -> Bool {
  every row in rows {
    if day_in(row, names, plan, order) is some(day)
        and fils_in(row, plan, mark) is some(fils)
        and fils != 0
        and rows.count(other => day_in(other, names, plan, order) == day) != 1 {
      fils != sum_on(day, rows, names, plan, order, mark) - fils
        and fils != sum_of(rows, plan, mark) - fils
    }
  }
}

// Any two rows that count for one day say "Total" in the same words, or else neither says it.
spec fn has_one_label_a_day(file: Sheet, plan: Plan, order: Order) -> Bool {
  every row in file.rows {
    every other in file.rows {
      if day_in(row, file.names, plan, order) == day_in(other, file.names, plan, order) {
        row.labels == other.labels
      }
    }
  }
}

spec fn sums_others(sale: Sale, sales: [Sale]) -> Bool {
  rest_of_day =
    sales.sum(other => if other.slot.day == sale.slot.day { other.fils } else { 0 }) - sale.fils
  rest_of_file = sales.sum(other => other.fils) - sale.fils
  sale.fils != 0
    and sales.count(other => other.slot.day == sale.slot.day) != 1
    and (sale.fils == rest_of_day or sale.fils == rest_of_file)
}

spec fn describes(format: Format, file: Sheet) -> Bool {
  format.separator == file.separator
    and format.names == file.names
    and format.ends_with_line_break == file.ends_with_line_break
    and every row in file.rows {
      row.cells.get(format.plan.date_column) is some(cell)
        and dates.style(cell) == format.date_style
    }
}

// It's the same plan, except that it may settle an order or a mark that was open.
spec fn is_within(learned: Plan, plan: Plan) -> Bool {
  learned.date_column == plan.date_column
    and learned.amount_column == plan.amount_column
    and learned.unit == plan.unit
    and learned.tills == plan.tills
    and learned.day_end == plan.day_end
    and (plan.order is none or learned.order == plan.order)
    and (plan.mark is none or learned.mark == plan.mark)
}

// What it settles rules out no way to read the file.
spec fn is_learned(learned: Plan, plan: Plan, file: Sheet) -> Bool {
  is_within(learned, plan) and every order: Order, mark: Mark {
    if can_read(file, plan, order, mark) {
      (learned.order is none or learned.order == order)
        and (learned.mark is none or learned.mark == mark)
    }
  }
}

spec fn are_sales_of(
  sales: [Sale],
  rows: [Row],
  names: [Text],
  plan: Plan,
  order: Order,
  mark: Mark,
) -> Bool {
  sales.size == rows.size and every at, row in rows {
    slot_in(row, names, plan, order) == sales[at].slot
      and fils_in(row, plan, mark) == sales[at].fils
  }
}

proof fn sums_agree(
  figures: Map<Slot, Fils>,
  sales: [Sale],
  rows: [Row],
  names: [Text],
  plan: Plan,
) {
  require are_totals_of(figures, sales)

  claim every order: Order, mark: Mark {
    if are_sales_of(sales, rows, names, plan, order, mark) {
      are_sums(figures, rows, names, plan, order, mark)
    }
  }
}

// Moving the end of the day never changes what a file's sales add up to.
pub proof fn day_end_keeps_sum(file: Sheet, plan: Plan, day_end: DayEnd) {
  claim if convert(file, plan) returns found
      and convert(file, Plan { ..plan, day_end }) returns moved {
    moved.figures.values().sum() == found.figures.values().sum()
  }
}

// A day that's read in dirhams is a hundred times what it is in fils.
pub proof fn units_scale(
  file: Sheet,
  large: Plan,
  small: Plan,
  in_dirhams: Reading,
  in_fils: Reading,
) {
  require large.unit is :dirhams, small == Plan { ..large, unit: :fils }
  require in_dirhams.is_of(file, large), in_fils.is_of(file, small)

  claim every slot: Slot {
    in_dirhams.figures.has(slot) == in_fils.figures.has(slot)
      and (in_dirhams.figures.get(slot) else 0) == 100 * (in_fils.figures.get(slot) else 0)
  }

  // Some order and mark read the file in both units, and each row then differs a hundredfold.
  prove has_reading(file, large)
  prove every order: Order, mark: Mark {
    if can_read(file, large, order, mark) {
      are_sums(in_dirhams.figures, file.rows, file.names, large, order, mark)
        and are_sums(in_fils.figures, file.rows, file.names, small, order, mark)
    }
  }

  prove every order: Order, mark: Mark, slot: Slot {
    if can_read(file, large, order, mark) {
      sum_in(slot, file.rows, file.names, large, order, mark)
        == 100 * sum_in(slot, file.rows, file.names, small, order, mark)
    }
  } by {
    sums_scale(slot, file.rows, file.names, large, small, order, mark)
  }
}

proof fn sums_scale(
  slot: Slot,
  rows: [Row],
  names: [Text],
  large: Plan,
  small: Plan,
  order: Order,
  mark: Mark,
) {
  require large.unit is :dirhams, small == Plan { ..large, unit: :fils }
  require every row in rows {
    fils_in(row, large, mark) is not none and fils_in(row, small, mark) is not none
  }

  claim sum_in(slot, rows, names, large, order, mark)
    == 100 * sum_in(slot, rows, names, small, order, mark)

  if rows.last() is some(last) {
    prove (fils_in(last, large, mark) else 0) == 100 * (fils_in(last, small, mark) else 0)
    sums_scale(slot, rows[..rows.size - 1], names, large, small, order, mark)
  }
}

proof fn totals_agree(sales: [Sale], rows: [Row], names: [Text], plan: Plan) {
  claim every order: Order, mark: Mark {
    if are_sales_of(sales, rows, names, plan, order, mark) {
      sum_of(rows, plan, mark) == sales.sum(sale => sale.fils)
    }
  }

  claim every order: Order, mark: Mark {
    if are_sales_of(sales, rows, names, plan, order, mark)
        and every sale in sales { not sums_others(sale, sales) } {
      are_separate(rows, names, plan, order, mark)
    }
  } by {
    prove sum_of(rows, plan, mark) == sales.sum(sale => sale.fils)
    prove every day: Date {
      sum_on(day, rows, names, plan, order, mark)
        == sales.sum(other => if other.slot.day == day { other.fils } else { 0 })
    }

    prove every day: Date {
      rows.count(other => day_in(other, names, plan, order) == day)
        == sales.count(other => other.slot.day == day)
    }
  }
}
