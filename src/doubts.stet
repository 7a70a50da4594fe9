// The signs that a file's dates or units have changed, although it can still be read. Each doubt is
// a sentence for the operator.
import time { Date }
import ./dates { Order }
import ./ledger { Ledger }
import ./money { Fils }
import ./reading { Plan, Reading }
import ./sheet { Sheet }
import ./slots { Slot }

const remembered_days = 28

// A good weekend is within this factor of a usual day, and a switch to fils is far beyond it.
const tolerance = 5

// `usual` is the median recent day with sales. `exceptions` are the recent days far from it that a
// person accepted, so that a real change of level only has to be accepted once.
pub data Typical { usual: Fils?, exceptions: List<Fils> }

pub fn typical(shop: Ledger) -> Typical {
  // Both come from the shop's own table, and no exception was let in without a person.
  claim if result.usual is some(usual) {
    usual > 0 and any _, figure in shop.latest { figure.fils == usual }
  }

  claim every fils in result.exceptions {
    any _, figure in shop.latest { figure.fils == fils and figure.is_confirmed }
  }

  recent = shop.recent_figures(remembered_days)
  usual = median_sales(recent.map(figure => figure.fils))
  exceptions = recent.filter(figure => figure.is_confirmed and not is_near(figure.fils, usual))
  Typical { usual, exceptions: exceptions.map(figure => figure.fils) }
}

pub fn median_sales(totals: [Fils]) -> Fils? {
  claim (result is none) == every fils in totals { fils <= 0 }
  claim if result is some(median) { median > 0 and totals.has(median) }
  claim if result is some(median) {
    half = totals.count(fils => fils > 0) / 2
    totals.count(fils => 0 < fils < median) <= half and totals.count(fils => fils > median) <= half
  }

  sales = totals.filter(fils => fils > 0).sorted()
  proof middle_is_median(sales)
  sales.get(sales.size / 2)
}

proof fn middle_is_median(sales: [Fils]) {
  require sales.is_sorted()

  claim if sales.get(sales.size / 2) is some(median) {
    sales.count(fils => fils < median) <= sales.size / 2
      and sales.count(fils => fils > median) <= sales.size / 2
  }
}

fn is_near(fils: Fils, other: Fils?) -> Bool {
  level = other else return false
  fils.sign() == level.sign()
    and fils.abs() <= level.abs() * tolerance
    and level.abs() <= fils.abs() * tolerance
}

pub fn Typical.allows(self, fils: Fils) -> Bool {
  claim result
    == ((@usual is some(usual) and is_like(fils, usual))
      or any level in @exceptions { is_like(fils, level) })

  is_near(fils, @usual) or @exceptions.any(exception => is_near(fils, exception))
}

// Neither is more than five times the other, and both are sales, refunds or zero.
pub spec fn is_like(fils: Int, level: Int) -> Bool {
  if level < 0 {
    5 * level <= fils and 5 * fils <= level
  } else {
    fils <= 5 * level and level <= 5 * fils
  }
}

// If a day would pass, the same day in the wrong unit wouldn't, unless a person has lately accepted
// an exception.
pub proof fn wrong_unit_is_noticed(known: Typical, fils: Fils, inflated: Fils) {
  require known.exceptions.is_empty(), fils != 0, inflated == fils * 100

  claim not (known.allows(fils) and known.allows(inflated))
}

pub fn about_amounts(figures: Map<Slot, Fils>, shop: Ledger) -> Text? {
  claim (result is none) == every slot, fils in figures {
    shop.latest.get(slot)?.fils == fils or typical(shop).allows(fils)
  }

  // So no day passes that's unlike every figure that the shop has.
  claim if result is none {
    every _, fils in figures {
      any _, figure in shop.latest { is_like(fils, figure.fils) }
    }
  }

  known = typical(shop)
  var example: (Slot, Fils)? = none
  for slot, fils in figures {
    if shop.latest.get(slot)?.fils != fils and not known.allows(fils) {
      example = (slot, fils)
      break
    }
  }

  (slot, fils) = try example
  total = "The total for {slot.day} is {money.show(fils)}"
  usual = known.usual else return "{total}, and this shop has no usual day to compare it with."
  hint = if fils >= usual * 20 {
    " The register may have switched from dirhams to fils."
  } else if 0 < fils * 20 <= usual {
    " The unit may have changed, or most of the day may be missing."
  } else {
    ""
  }

  "{total}, but a usual day is {money.show(usual)}.{hint}"
}

// An accepted exception may be near a usual day in the wrong unit, so none counts here. `found` is
// the file as the plan reads it.
pub fn about_unit(file: Sheet, plan: Plan, found: Reading, shop: Ledger) -> Text? {
  proved require found.is_of(file, plan)

  claim if reading.convert(file, Plan { ..plan, unit: plan.unit.other() }) returns rival {
    (result is none) == every slot, fils in rival.figures {
      shop.latest.get(slot)?.fils == found.figures.get(slot) or not is_usual(fils, shop)
    }
  }

  claim if reading.convert(file, Plan { ..plan, unit: plan.unit.other() }) fails _ {
    result is none
  }

  usual = try typical(shop).usual

  // No day is usual in both units, so most files needn't be read again.
  proof usual_in_one_unit(file, plan, found, usual)
  if found.figures.all((_, fils) => is_near(fils, usual)) { return none }

  unit = plan.unit.other()
  rival = reading.convert(file, Plan { ..plan, unit }) catch _ { return none }
  for slot, fils in rival.figures {
    if is_near(fils, usual) and shop.latest.get(slot)?.fils != found.figures.get(slot) {
      return "Read in {unit.name}, the total for {slot.day} is {money.show(fils)}, which is usual. "
        + "The unit may have changed."
    }
  }

  none
}

proof fn usual_in_one_unit(file: Sheet, plan: Plan, found: Reading, usual: Int) {
  require found.is_of(file, plan), usual > 0

  claim every rival: Reading {
    if rival.is_of(file, Plan { ..plan, unit: plan.unit.other() }) {
      every slot, fils in rival.figures {
        found.figures.get(slot) is some(own) and not (is_like(fils, usual) and is_like(own, usual))
      }
    }
  } by {
    other = Plan { ..plan, unit: plan.unit.other() }
    if plan.unit is :dirhams {
      reading.units_scale(file, plan, other, found, rival)
    } else {
      reading.units_scale(file, other, plan, rival, found)
    }
  }
}

spec fn is_usual(fils: Int, shop: Ledger) -> Bool {
  typical(shop).usual is some(usual) and is_like(fils, usual)
}

// `days` are the `cells` as they were read, and there's at least one.
pub fn about_dates(cells: [Text], days: [Date], shop: Ledger, arrived: Date) -> Text? {
  claim (result is none) == are_believable(days, cells, shop, arrived)

  // So no day is in the future, and no file passes for an old one if another order makes it recent.
  claim if result is none {
    every day in days { day <= arrived }
  }

  claim every order: Order {
    if result is none
        and dates.read_all(cells, order)?.max() is some(rival)
        and is_recent(rival, arrived) {
      any day in days { is_recent(day, arrived) }
    }
  }

  // Nor are days that belong together in the past scattered over other months or years.
  claim every order: Order {
    if result is none and cells.size > 0 and dates.read_all(cells, order) is some(rivals) {
      span(days) <= span(rivals) or any rival in rivals { rival > arrived }
    }
  }

  latest = days.max() else panic("a sheet has rows")
  known = shop.days()
  for order in Order.all {
    rivals = dates.read_all(cells, order) else continue
    rival = rivals.max() else panic("a sheet has rows")
    if timeliness(rival, arrived, known.max()) > timeliness(latest, arrived, known.max()) {
      return "Its last day would be {latest}, but read {order.label} it's {rival}, which is likelier. "
        + "The date order may have changed."
    }

    if rival <= arrived and span(rivals) < span(days) {
      return "Its days would run over {span(days) + 1} days, but read {order.label} they run over "
        + "{span(rivals) + 1}, which is likelier. The date order may have changed."
    }
  }

  if latest > arrived {
    return "It has sales for {latest}, but it arrived on {arrived}."
  }

  earliest = days.min() else panic("a sheet has rows")
  if known.min() is some(first) and time.days_between(earliest, first) > 366 {
    return "It has sales for {earliest}, over a year before this shop's first day. "
      + "The clock may be wrong."
  }

  none
}

// The number of days from the first to the last.
fn span(days: [Date]) -> Int {
  claim every day in days {
    every other in days { time.days_between(day, other) <= result }
  }

  claim days.is_empty() or any day in days {
    any other in days { time.days_between(day, other) == result }
  }

  if days.min() is some(first) and days.max() is some(last) {
    time.days_between(first, last)
  } else {
    0
  }
}

// These are NOTES.md's rules for a file's days.
spec fn are_believable(days: [Date], cells: [Text], shop: Ledger, arrived: Date) -> Bool {
  latest = days.max() else return false
  known = shop.days()
  has_rival = any order in Order.all {
    dates.read_all(cells, order) is some(rivals)
      and rivals.max() is some(rival)
      and (is_likelier(rival, latest, arrived, known.max())
        or (rival <= arrived and span(rivals) < span(days)))
  }

  is_too_old = known.min() is some(first)
    and any day in days { time.days_between(day, first) > 366 }
  latest <= arrived and not has_rival and not is_too_old
}

spec fn is_likelier(day: Date, other: Date, arrived: Date, newest: Date?) -> Bool {
  not is_recent(other, arrived)
    and (is_recent(day, arrived)
      or (is_backlog(day, arrived, newest) and not is_backlog(other, arrived, newest)))
}

pub spec fn is_recent(day: Date, arrived: Date) -> Bool {
  day <= arrived and time.days_between(day, arrived) <= 14
}

spec fn is_backlog(day: Date, arrived: Date, newest: Date?) -> Bool {
  day <= arrived and newest is some(last) and -14 <= time.days_between(day, last) <= 14
}

// Ranks how well a day suits a daily file. It's usually just before the file's arrival, and in a
// backlog it's close to the newest day that the shop has sent.
fn timeliness(day: Date, arrived: Date, newest: Date?) -> Int {
  fortnight = 14
  if day > arrived { return 0 }
  if time.days_between(day, arrived) <= fortnight { return 2 }
  if newest is some(last) and time.days_between(day, last).abs() <= fortnight { 1 } else { 0 }
}
