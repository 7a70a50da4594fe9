// NOTES.md's rules for what an accepted file may take from its shop's profile, as the claims on
// `resolve` state them.
part of accept

spec fn follows_answers(used: Plan, given: Answers) -> Bool {
  (given.date_column is none or given.date_column == used.date_column)
    and (given.amount_column is none or given.amount_column == used.amount_column)
    and (given.order is none or given.order == used.order)
    and (given.mark is none or given.mark == used.mark)
    and (given.unit is none or given.unit == used.unit)
    and (given.tills is none or given.tills == used.tills)
    and (given.day_end is none or given.day_end == used.day_end)
}

// Each choice that no folder names is as it was. An order or a mark that was open may be settled.
spec fn keeps_unanswered(used: Plan, was: Plan, given: Answers) -> Bool {
  (given.date_column is not none or used.date_column == was.date_column)
    and (given.amount_column is not none or used.amount_column == was.amount_column)
    and (given.order is not none or was.order is none or used.order == was.order)
    and (given.mark is not none or was.mark is none or used.mark == was.mark)
    and (given.unit is not none or used.unit == was.unit)
    and (given.tills is not none or used.till_column() == was.till_column())
    and (given.day_end is not none or used.end_hour() == was.end_hour())
}

// The shop's choice of tills carries over, but `no-tills` only past till's columns that the profile
// has. If it has made none, the file has no column for them.
spec fn keeps_tills(used: Tills?, file: Sheet, shop: Ledger) -> Bool {
  if shop.format is some(known) and known.plan.tills is some(chosen) {
    match chosen {
      :no_tills => used == :no_tills and every name in file.names {
        if slots.is_till_column(name) {
          any known_name in known.names { name.equals_no_case_ascii(known_name) }
        }
      }
      :column(usual) =>
        used is some(:column(column)) and is_known_column(file, column, known, usual)
    }
  } else {
    used is none and every name in file.names { not slots.is_till_column(name) }
  }
}

spec fn is_known_column(file: Sheet, column: Int, known: Format, known_column: Int) -> Bool {
  file.names.get(column) is some(name)
    and if name == "" {
      file.names == known.names and column == known_column
    } else {
      known.names.get(known_column) is some(known_name) and name.equals_no_case_ascii(known_name)
    }
}

// This is the column that the profile knows, unless the file has no such column.
spec fn stays_with(file: Sheet, column: Int, known: Format, known_column: Int) -> Bool {
  is_known_column(file, column, known, known_column)
    or every other in 0..file.names.size { not is_known_column(file, other, known, known_column) }
}

// The shop's order carries over if the date column has the same name and style, and raises no
// doubt.
spec fn carried_order(file: Sheet, dating: Dating, shop: Ledger, arrived: Date) -> Order? {
  known = try shop.format
  order = try known.plan.order
  if not is_known_column(file, dating.column, known, known.plan.date_column) { return none }
  if dates.style(try file.rows.first()?.cells.get(dating.column)) != known.date_style {
    return none
  }

  days = try dating.read_all(file, order)
  if doubts.about_dates(file, dating, days, shop, arrived) is none { order } else { none }
}

// The profile's plan, if this is the column that it has for amounts.
spec fn earlier_plan(file: Sheet, amount_column: Size, shop: Ledger) -> Plan? {
  known = try shop.format
  if is_known_column(file, amount_column, known, known.plan.amount_column) {
    known.plan
  } else {
    none
  }
}

// The shop's mark may fill an open one, for the same column, if the amounts are then typical, and
// it doesn't seem to group them.
spec fn is_read_with(found: Reading, file: Sheet, plan: Plan, shop: Ledger) -> Bool {
  found.is_of(file, plan)
    or (plan.mark is none
      and earlier_plan(file, plan.amount_column, shop) is some(earlier)
      and found.is_of(file, Plan { ..plan, mark: earlier.mark })
      and doubts.about_amounts(found.figures, shop) is none
      and not money.seems_to_group(file.column(plan.amount_column), earlier.mark))
}

// The shop's unit only carries over to the same column, and a new column has to show its own.
// Either way the other unit isn't nearer to a usual day, unless the same column's amounts are all
// typical.
spec fn has_plain_unit(found: Reading, file: Sheet, shop: Ledger) -> Bool {
  used = found.format.plan
  if earlier_plan(file, used.amount_column, shop) is some(earlier) {
    used.unit == earlier.unit
      and (doubts.about_amounts(found.figures, shop) is none or is_in_scale(found, shop))
  } else {
    shows_unit(file, used.amount_column, used.unit) and is_in_scale(found, shop)
  }
}

spec fn shows_unit(file: Sheet, column: Size, unit: Unit) -> Bool {
  file.names.get(column) is some(name) and match unit {
    :fils => mentions(name, ["fils"])
    :dirhams => not mentions(name, ["fils"])
      and (mentions(name, money.dirham_names) or any row in file.rows {
        row.cells.get(column) is some(cell) and money.looks_like_dirhams(cell)
      })
  }
}

// By ratio, each till's middle day is nearer to its usual one than it would be in the other unit.
spec fn is_in_scale(found: Reading, shop: Ledger) -> Bool {
  every till, totals in found.by_till() {
    if doubts.norms(shop).of(till).usual is some(usual)
        and doubts.median_sales(totals) is some(middle) {
      if found.format.plan.unit is :dirhams { middle < 10 * usual } else { usual < 10 * middle }
    }
  }
}
