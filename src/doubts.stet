// The signs that a file's layout, dates or units have changed. Each `about_` function returns a
// sentence for the operator, or none if it has no doubt.
import time { Date }
import ./dates { Order }
import ./ledger { Figure, Ledger }
import ./money { Fils }
import ./reading { Format, Plan, Reading, Tills }
import ./sheet { Sheet }
import ./slots { Slot, Till }
import ./times { Dating }
import ./wording { describe_columns, quote, quote_all }

const remembered_days = 28

// A good weekend is within this factor of a usual day, and a switch to fils is far beyond it.
const tolerance = 5

// `usual` is the median recent day with sales. `exceptions` are the recent days far from it that a
// person accepted, so that a real change of level only has to be accepted once.
pub data Typical { usual: Fils?, exceptions: List<Fils> }

// What's typical of each till, and of a whole day.
pub data Norms { by_till: Map<Till, Typical> }

pub fn Norms.of(self, till: Till) -> Typical {
  @by_till.get(till) else Typical { usual: none, exceptions: [] }
}

pub fn norms(shop: Ledger) -> Norms {
  // A till's come from its own rows, and no exception was let in without a person.
  claim every till, known in result.by_till {
    if known.usual is some(usual) {
      usual > 0 and any slot, figure in shop.rows() { slot.till == till and figure.fils == usual }
    }
  }

  claim every till, known in result.by_till {
    every fils in known.exceptions {
      any slot, figure in shop.rows() {
        slot.till == till and figure.fils == fils and figure.is_confirmed
      }
    }
  }

  var by_till = Map<Till, Typical>()
  for till, recent in shop.recent_figures(remembered_days) { by_till[till] = typical(recent) }
  Norms { by_till }
}

fn typical(recent: [Figure]) -> Typical {
  claim if result.usual is some(usual) {
    usual > 0 and any figure in recent { figure.fils == usual }
  }

  claim every fils in result.exceptions {
    any figure in recent { figure.fils == fils and figure.is_confirmed }
  }

  usual = median_sales(recent.map(figure => figure.fils))
  exceptions = recent.filter(figure => figure.is_confirmed and not is_near(figure.fils, usual))
  Typical { usual, exceptions: exceptions.map(figure => figure.fils) }
}

pub fn median_sales(totals: [Fils]) -> Fils? {
  claim (result is none) == every fils in totals { fils <= 0 }
  claim if result is some(median) { median > 0 and totals.has(median) }
  claim if result is some(median) {
    half = totals.count(fils => fils > 0) / 2
    totals.count(fils => 0 < fils < median) <= half and totals.count(fils => fils > median) <= half
  }

  sales = totals.filter(fils => fils > 0).sorted()
  proof middle_is_median(sales)
  sales.get(sales.size / 2)
}

proof fn middle_is_median(sales: [Fils]) {
  require sales.is_sorted()

  claim if sales.get(sales.size / 2) is some(median) {
    sales.count(fils => fils < median) <= sales.size / 2
      and sales.count(fils => fils > median) <= sales.size / 2
  }
}

fn is_near(fils: Fils, other: Fils?) -> Bool {
  level = other else return false
  fils.sign() == level.sign()
    and fils.abs() <= level.abs() * tolerance
    and level.abs() <= fils.abs() * tolerance
}

pub fn Typical.allows(self, fils: Fils) -> Bool {
  claim result
    == ((@usual is some(usual) and is_like(fils, usual))
      or any level in @exceptions { is_like(fils, level) })

  is_near(fils, @usual) or @exceptions.any(exception => is_near(fils, exception))
}

// Neither is more than five times the other, and both are sales, refunds or zero.
pub spec fn is_like(fils: Int, level: Int) -> Bool {
  if level < 0 {
    5 * level <= fils and 5 * fils <= level
  } else {
    fils <= 5 * level and level <= 5 * fils
  }
}

pub fn about_separator(file: Sheet, known: Format) -> Text? {
  if file.separator == known.separator { return none }
  "It's separated by {file.separator.label}, and not by {known.separator.label}."
}

pub fn about_columns(file: Sheet, known: Format) -> Text? {
  if file.names == known.names { return none }
  "It has {describe_columns(file.names)}, where it used to have {describe_columns(known.names)}."
}

pub fn about_correction(known: Format) -> Text? {
  if not known.is_in_doubt { return none }
  "A file in another layout was corrected, and this one may have the same mistake."
}

pub fn about_date_style(found: Format, known: Format) -> Text? {
  if found.date_style == known.date_style { return none }
  "Its dates are written {found.date_style}, and not {known.date_style}."
}

pub fn about_last_line(file: Sheet, known: Format) -> Text? {
  if file.ends_with_line_break or not known.ends_with_line_break { return none }
  "Its last line isn't finished, so the upload may have been cut off."
}

pub fn about_mark(file: Sheet, plan: Plan) -> Text? {
  if not money.seems_to_group(file.column(plan.amount_column), plan.mark) { return none }
  "Some of its amounts would have three decimal places and some none. "
    + "The decimal mark may have changed."
}

pub fn about_amounts(figures: Map<Slot, Fils>, shop: Ledger) -> Text? {
  claim (result is none) == every slot, fils in figures {
    shop.rows().get(slot)?.fils == fils or norms(shop).of(slot.till).allows(fils)
  }

  // So no day passes that's unlike every figure that its till has.
  claim if result is none {
    every slot, fils in figures {
      any other, figure in shop.rows() { other.till == slot.till and is_like(fils, figure.fils) }
    }
  }

  (rows, known) = (shop.rows(), norms(shop))
  var example: (Slot, Fils)? = none
  for slot, fils in figures {
    if rows.get(slot)?.fils != fils and not known.of(slot.till).allows(fils) {
      example = (slot, fils)
      break
    }
  }

  (slot, fils) = try example
  total = "The total for {describe(slot)} is {money.show(fils)}"
  owner = if slot.till is none { "this shop" } else { "that till" }
  usual = known.of(slot.till).usual
    else return "{total}, and {owner} has no usual day to compare it with."
  hint = if fils >= usual * 20 {
    " The register may have switched from dirhams to fils."
  } else if 0 < fils * 20 <= usual {
    " The unit may have changed, or most of the day may be missing."
  } else {
    ""
  }

  "{total}, but a usual day is {money.show(usual)}.{hint}"
}

fn describe(slot: Slot) -> Text {
  if slot.till is some(name) { "{slot.day} at till {quote(name)}" } else { "{slot.day}" }
}

// This is only a doubt until a person has chosen whether the shop has tills.
pub fn about_till_column(file: Sheet, chosen: Tills?) -> Text? {
  claim (result is none)
    == (chosen is not none or every name in file.names { not slots.is_till_column(name) })

  if chosen is not none { return none }
  column = try slots.till_columns(file.names).first()
  "The column {quote(file.names[column])} may name tills, whose figures would be added up. "
    + "Choose till-column-{column + 1} or no-tills."
}

// This is only a doubt until a person has chosen when the shop's days end.
pub fn about_late_night(file: Sheet, plan: Plan) -> Text? {
  claim (result is none)
    == (plan.day_end is not none or times.late_night(file, plan.date_column, plan.order) is none)

  if plan.day_end is not none { return none }
  last = try times.late_night(file, plan.date_column, plan.order)
  "Its sales on {last} are all before 06:00, and may belong to the day before. "
    + "Choose day-ends-0 or day-ends-6."
}

pub fn about_new_tills(figures: Map<Slot, Fils>, shop: Ledger) -> Text? {
  tills = new_tills(figures, shop)
  if tills.is_empty() { return none }
  "It has {if tills.size == 1 { "a new till" } else { "new tills" }}, {quote_all(tills)}. "
    + "A till that has only been renamed would count twice."
}

// Returns the tills of these figures that aren't in the shop's rows of tills.csv.
pub fn new_tills(figures: Map<Slot, Fils>, shop: Ledger) -> List<Text> {
  claim result.is_empty() == every slot, _ in figures {
    slot.till is none or any other, _ in shop.till_figures() { other.till == slot.till }
  }

  known = Set.of(shop.till_figures().keys().map(slot => slot.till))
  var tills = Set<Text>()
  for slot, _ in figures {
    invariant tills.is_empty()
      == every done, _ in figures { _rest.has(done) or done.till is none or known.has(done.till) }

    if slot.till is some(name) and not known.has(slot.till) { tills.add(name) }
  }

  tills.keys()
}

// An accepted exception may be near a usual day in the wrong unit, so none counts here. `found` is
// the file as the plan reads it.
pub fn about_unit(file: Sheet, plan: Plan, found: Reading, shop: Ledger) -> Text? {
  proved require found.is_of(file, plan)

  claim if reading.convert(file, Plan { ..plan, unit: plan.unit.other() }) returns rival {
    (result is none) == every slot, fils in rival.figures {
      shop.rows().get(slot)?.fils == found.figures.get(slot) or not is_usual(fils, slot.till, shop)
    }
  }

  claim if reading.convert(file, Plan { ..plan, unit: plan.unit.other() }) fails _ {
    result is none
  }

  known = norms(shop)

  // No day is usual in both units, so most files needn't be read again.
  proof usual_in_one_unit(file, plan, found)
  if found.figures.all(
    (slot, fils) => known.of(slot.till).usual is none or is_near(fils, known.of(slot.till).usual)
  ) {
    return none
  }

  unit = plan.unit.other()
  rival = reading.convert(file, Plan { ..plan, unit }) catch _ { return none }
  slot = try first_usual(rival.figures, found.figures, shop)
  "Read in {unit.name}, the total for {describe(slot)} is {money.show(rival.figures[slot])}, "
    + "which is usual. The unit may have changed."
}

// A very good day in dirhams is a usual one in fils, so only its decimal places may show the unit.
// `used` is the plan that has read the file.
pub fn about_decimal_places(file: Sheet, used: Plan, shop: Ledger) -> Text? {
  claim (result is none) == not has_new_decimal_places(file, used, shop)

  known = try shop.format?.plan
  if known.unit is :dirhams or known.mark is not none { return none }
  mark = used.mark else :point  // If it's still open, both marks give the same numbers.
  row = try file.rows.first_where(
    row => money.parse(row.cells[used.amount_column], mark) is some(number) and number.scale > 1
  )

  "Line {row.line} has decimal places, but this shop writes whole fils. The unit may have changed."
}

pub spec fn has_new_decimal_places(file: Sheet, used: Plan, shop: Ledger) -> Bool {
  shop.format is some(known)
    and known.plan.unit is :fils
    and known.plan.mark is none
    and any row in file.rows {
      row.cells.get(used.amount_column) is some(cell)
        and money.parse(cell, used.mark else :point) is some(number)
        and number.scale != 1
    }
}

// Finds a rival figure that's usual, where the file's own doesn't repeat the table's.
fn first_usual(rivals: Map<Slot, Fils>, own: Map<Slot, Fils>, shop: Ledger) -> Slot? {
  claim (result is none) == every slot, fils in rivals {
    shop.rows().get(slot)?.fils == own.get(slot) or not is_usual(fils, slot.till, shop)
  }

  (rows, known) = (shop.rows(), norms(shop))
  for slot, fils in rivals {
    if is_near(fils, known.of(slot.till).usual) and rows.get(slot)?.fils != own.get(slot) {
      return slot
    }
  }

  none
}

proof fn usual_in_one_unit(file: Sheet, plan: Plan, found: Reading) {
  require found.is_of(file, plan)

  claim every rival: Reading, usual: Int {
    if usual > 0 and rival.is_of(file, Plan { ..plan, unit: plan.unit.other() }) {
      every slot, fils in rival.figures {
        found.figures.get(slot) is some(own) and not (is_like(fils, usual) and is_like(own, usual))
      }
    }
  } by {
    other = Plan { ..plan, unit: plan.unit.other() }
    if plan.unit is :dirhams {
      reading.units_scale(file, plan, other, found, rival)
    } else {
      reading.units_scale(file, other, plan, rival, found)
    }
  }
}

spec fn is_usual(fils: Int, till: Till, shop: Ledger) -> Bool {
  norms(shop).of(till).usual is some(usual) and is_like(fils, usual)
}

// `days` are those that the file's sales count for as it was read, and there's at least one.
pub fn about_dates(
  file: Sheet,
  dating: Dating,
  days: [Date],
  shop: Ledger,
  arrived: Date,
) -> Text? {
  claim (result is none) == are_believable(days, file, dating, shop, arrived)

  // So no day is in the future, and no file passes for an old one if another order makes it recent.
  claim if result is none {
    every day in days { day <= arrived }
  }

  claim every order: Order {
    if result is none
        and dating.read_all(file, order)?.max() is some(rival)
        and is_recent(rival, arrived) {
      any day in days { is_recent(day, arrived) }
    }
  }

  // Nor are days that belong together in the past scattered over other months or years.
  claim every order: Order {
    if result is none and dating.read_all(file, order) is some(rivals) {
      span(days) <= span(rivals) or any rival in rivals { rival > arrived }
    }
  }

  latest = days.max() else panic("a sheet has rows")
  known = shop.days()
  for order in Order.all {
    rivals = dating.read_all(file, order) else continue
    rival = rivals.max() else panic("a sheet has rows")
    if timeliness(rival, arrived, known.max()) > timeliness(latest, arrived, known.max()) {
      return "Its last day would be {latest}, but read {order.label} it's {rival}, which is likelier. "
        + "The date order may have changed."
    }

    if rival <= arrived and span(rivals) < span(days) {
      return "Its days would run over {span(days) + 1} days, but read {order.label} they run over "
        + "{span(rivals) + 1}, which is likelier. The date order may have changed."
    }
  }

  if latest > arrived {
    return "It has sales for {latest}, but it arrived on {arrived}."
  }

  earliest = days.min() else panic("a sheet has rows")
  if known.min() is some(first) and time.days_between(earliest, first) > 366 {
    return "It has sales for {earliest}, over a year before this shop's first day. "
      + "The clock may be wrong."
  }

  none
}

// The number of days from the first to the last.
fn span(days: [Date]) -> Int {
  claim every day in days {
    every other in days { time.days_between(day, other) <= result }
  }

  claim days.is_empty() or any day in days {
    any other in days { time.days_between(day, other) == result }
  }

  if days.min() is some(first) and days.max() is some(last) {
    time.days_between(first, last)
  } else {
    0
  }
}

// These are NOTES.md's rules for a file's days.
spec fn are_believable(
  days: [Date],
  file: Sheet,
  dating: Dating,
  shop: Ledger,
  arrived: Date,
) -> Bool {
  latest = days.max() else return false
  known = shop.days()
  has_rival = any order in Order.all {
    dating.read_all(file, order) is some(rivals)
      and rivals.max() is some(rival)
      and (is_likelier(rival, latest, arrived, known.max())
        or (rival <= arrived and span(rivals) < span(days)))
  }

  is_too_old = known.min() is some(first)
    and any day in days { time.days_between(day, first) > 366 }
  latest <= arrived and not has_rival and not is_too_old
}

spec fn is_likelier(day: Date, other: Date, arrived: Date, newest: Date?) -> Bool {
  not is_recent(other, arrived)
    and (is_recent(day, arrived)
      or (is_backlog(day, arrived, newest) and not is_backlog(other, arrived, newest)))
}

pub spec fn is_recent(day: Date, arrived: Date) -> Bool {
  day <= arrived and time.days_between(day, arrived) <= 14
}

spec fn is_backlog(day: Date, arrived: Date, newest: Date?) -> Bool {
  day <= arrived and newest is some(last) and -14 <= time.days_between(day, last) <= 14
}

// Ranks how well a day suits a daily file. It's usually just before the file's arrival, and in a
// backlog it's close to the newest day that the shop has sent.
fn timeliness(day: Date, arrived: Date, newest: Date?) -> Int {
  fortnight = 14
  if day > arrived { return 0 }
  if time.days_between(day, arrived) <= fortnight { return 2 }
  if newest is some(last) and time.days_between(day, last).abs() <= fortnight { 1 } else { 0 }
}
