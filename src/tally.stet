// Which of a shop's standing figures count, and what each day then comes to. It's worked out from
// the deliveries' numbers, so the order in which they went in plays no part.
part of ledger

// A day's row of sales.csv. Its tills may add up to more than one figure can hold.
pub data Total { fils: i128, delivery: Int, posting: Int, is_confirmed: Bool }

// Returns the shop's rows of tills.csv.
pub fn Ledger.till_figures(self) -> Map<Slot, Figure> {
  claim every slot: Slot {
    result.get(slot) == if @till_counts(slot) { @latest.get(slot) } else { none }
  }

  // No figure counts once its till, or its whole day, has been sent again.
  claim every slot, figure in result {
    @stands(slot, figure) and every other: Figure {
      if @stands(slot, other) or @stands(slots.whole(slot.day), other) {
        other.delivery <= figure.delivery
      }
    }
  }

  // And a till is only left out for a whole day that's at least as late.
  claim every slot: Slot, figure: Figure {
    if slot.till is not none and @stands(slot, figure) and not result.has(slot) {
      @latest.get(slots.whole(slot.day)) is some(whole) and whole.delivery >= figure.delivery
    }
  }

  var counted = Map<Slot, Figure>()
  for slot, figure in @latest {
    invariant every other: Slot {
      counted.get(other)
        == if @till_counts(other) and not _rest.has(other) { @latest.get(other) } else { none }
    }

    if slot.till is not none and not @is_covered(slot.day, figure) { counted[slot] = figure }
  }

  counted
}

fn Ledger.is_covered(self, day: Date, figure: Figure) -> Bool {
  @latest.get(slots.whole(day)) is some(whole) and whole.delivery >= figure.delivery
}

spec fn Ledger.till_counts(self, slot: Slot) -> Bool {
  slot.till is not none and @latest.get(slot) is some(figure) and every other, whole in @latest {
    if other.day == slot.day and other.till is none { whole.delivery < figure.delivery }
  }
}

// Returns the shop's rows of sales.csv.
pub fn Ledger.totals(self) -> Map<Date, Total> {
  // A day is the sum of its tills that count. If none does, it's the figure for the whole day.
  claim every day: Date {
    tills = @till_figures().entry_list()
    if tills.any(entry => entry.key.day == day) {
      result.get(day) is some(total) and adds_up(total, day, tills)
    } else {
      result.get(day) == @latest.get(slots.whole(day)).map(figure => alone(figure))
    }
  }

  var totals = add_by_day(@till_figures().entry_list())
  spec added = totals
  for slot, figure in @latest {
    invariant every day: Date {
      totals.get(day)
        == if added.has(day) or _rest.has(slots.whole(day)) {
          added.get(day)
        } else {
          @latest.get(slots.whole(day)).map(whole => alone(whole))
        }
    }

    if slot.till is none and not totals.has(slot.day) { totals[slot.day] = alone(figure) }
  }

  totals
}

// Returns the totals that there would be if this held delivery were accepted.
pub fn Ledger.totals_with(self, number: Int, found: Reading) -> Map<Date, Total> {
  var trial = copy self
  trial.accepted.add(number)
  for slot, fils in found.figures {
    trial.enter(slot, Figure { fils, delivery: number, posting: @postings, is_confirmed: true })
  }

  trial.totals()
}

fn alone(figure: Figure) -> Total {
  claim result.fils == figure.fils and result.delivery == figure.delivery

  Figure { fils, delivery, posting, is_confirmed } = figure
  Total { fils, delivery, posting, is_confirmed }
}

fn add_by_day(tills: [MapEntry<Slot, Figure>]) -> Map<Date, Total> {
  claim are_added(result, tills)

  var totals = Map<Date, Total>()
  for at, entry in tills {
    invariant are_added(totals, tills[..at])

    (day, figure) = (entry.key.day, entry.value)
    totals[day] = match totals.get(day) {
      none => alone(figure)
      some(total) => Total {
        fils: total.fils + figure.fils,
        delivery: max(total.delivery, figure.delivery),
        posting: max(total.posting, figure.posting),
        is_confirmed: total.is_confirmed and figure.is_confirmed,
      }
    }
  }

  totals
}

spec fn are_added(totals: Map<Date, Total>, tills: [MapEntry<Slot, Figure>]) -> Bool {
  every day: Date {
    if totals.get(day) is some(total) {
      adds_up(total, day, tills)
    } else {
      not tills.any(entry => entry.key.day == day) and sum_on(day, tills) == 0
    }
  }
}

// Each of the day's tills is in the total once, and its delivery is the highest of theirs.
spec fn adds_up(total: Total, day: Date, tills: [MapEntry<Slot, Figure>]) -> Bool {
  total.fils == sum_on(day, tills)
    and tills.any(entry => entry.key.day == day and entry.value.delivery == total.delivery)
    and tills.all(entry => entry.key.day != day or entry.value.delivery <= total.delivery)
}

spec fn sum_on(day: Date, tills: [MapEntry<Slot, Figure>]) -> Int {
  tills.sum(entry => if entry.key.day == day { entry.value.fils } else { 0 })
}

// Returns the rows of both tables, which a new figure is compared with. A total that no file could
// repeat is left out.
pub fn Ledger.rows(self) -> Map<Slot, Figure> {
  claim every slot: Slot {
    result.get(slot)
      == if slot.till is none {
        as_figure(@totals().get(slot.day))
      } else {
        @till_figures().get(slot)
      }
  }

  var rows = @till_figures()
  totals = @totals()
  for day, total in totals {
    invariant every slot: Slot {
      rows.get(slot)
        == if slot.till is none and not _rest.has(slot.day) {
          as_figure(totals.get(slot.day))
        } else {
          @till_figures().get(slot)
        }
    }

    if as_figure(total) is some(figure) { rows[slots.whole(day)] = figure }
  }

  rows
}

// Returns the amounts that a delivery stands for, even those that have been replaced. They aren't
// on record if it's held, or went in under a release from before corrections.
pub fn Ledger.figures_of(self, number: Int) -> Map<Slot, Fils>? {
  if not @history.has(number) { return none }
  var figures = Map<Slot, Fils>()
  for slot, figure in @latest {
    if figure.delivery == number { figures[slot] = figure.fils }
  }

  for slot, earlier in @replaced {
    if earlier.first_where(run => run.first <= number <= run.last.delivery) is some(run) {
      figures[slot] = run.last.fils
    }
  }

  figures
}

// Returns whether a delivery later than `number` has put another amount in place of one of these.
pub fn Ledger.has_replaced(self, number: Int, figures: Map<Slot, Fils>) -> Bool {
  rows = @rows()
  figures.any((slot, fils) => match rows.get(slot) {
    some(row) => row.delivery > number and row.fils != fils
    none => @latest.get(slots.whole(slot.day)) is some(whole) and whole.delivery > number
  })
}

fn as_figure(total: Total?) -> Figure? {
  Total { fils, delivery, posting, is_confirmed } = try total
  Figure { fils: try Fils.of(try Int.of(fils)), delivery, posting, is_confirmed }
}

// Returns the rows that were accepted last, oldest first, for each till and for whole days.
pub fn Ledger.recent_figures(self, count: Size) -> Map<Till, List<Figure>> {
  claim every till: Till {
    (result.get(till)?.size else 0)
      == min(count, @rows().entry_list().count(entry => entry.key.till == till))
  }

  claim every till, figures in result {
    every figure in figures {
      any slot, row in @rows() { slot.till == till and row == figure }
    }
  }

  entries = @rows().entry_list().sorted_by(entry => (entry.value.posting, entry.key.day))
  var recent = Map<Till, List<Figure>>()
  for at, entry in reverse entries {
    invariant every till: Till {
      (recent.get(till)?.size else 0)
        == min(count, entries[at..].count(later => later.key.till == till))
    }

    invariant every till, figures in recent {
      every figure in figures {
        any slot, row in @rows() { slot.till == till and row == figure }
      }
    }

    edit figures = recent.get_or_insert(entry.key.till, [])
    if figures.size < count { figures.insert(0, entry.value) }
  }

  recent
}
