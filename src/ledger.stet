// All that's kept about one shop: how it writes its files, and its figure for each day. Only `post`
// changes either of those.
import json { Json }
import time { Date }
import ./money { Fils }
import ./reading { Format, Reading }

pub data Figure {
  fils: Fils,
  delivery: Int,       // The number of the delivery that it came from.
  posting: Int,        // This orders figures by when they were accepted.
  is_confirmed: Bool,  // A person accepted this amount.
}

pub type Ledger {
  pub readonly last_number: Int = 0,  // Deliveries are numbered from 1, in order of arrival.
  pub readonly format: Format? = none,
  pub readonly days: Map<Date, Figure> = Map(),
  pub readonly accepted: Set<Int> = Set(),
  // A person has accepted a file, and the other held files haven't all been judged again yet.
  pub readonly must_reopen: Bool = false,
  postings: Int = 0,
}

pub Ledger is Json { is_saved = true }

pub fn Ledger.new() -> Ledger { Ledger {} }

pub fn Ledger.issue_number(edit self) -> Int {
  claim result > old @last_number and identical(self, Ledger { ..old self, last_number: result })

  @last_number += 1
  @last_number
}

pub fn Ledger.finish_reopening(edit self) {
  claim identical(self, Ledger { ..old self, must_reopen: false })

  @must_reopen = false
}

// Enters an accepted delivery. Posting one again replaces its earlier reading, which is how a
// mistaken acceptance is corrected.
pub fn Ledger.post(edit self, number: Int, accepted: Reading, by_person: Bool) {
  // Each of its days gets exactly its figure, unless a later delivery has already given that day.
  claim every day, fils in accepted.days {
    if not is_superseded(old @days, day, number) { has_figure(@days, day, fils, number) }
  }

  // Another delivery's figure is lost only to a later delivery of that same day.
  claim every day, was in old @days {
    if was.delivery > number or (was.delivery < number and not accepted.days.has(day)) {
      @days.get(day) == was
    }
  }

  // No day appears from nowhere, or stays from an earlier reading of this delivery.
  claim every day, now in @days {
    accepted.days.has(day) or (now.delivery != number and (old @days).get(day) == now)
  }

  @postings += 1
  @days = merged(@days, accepted.days, number, @postings, by_person)
  @format = accepted.format
  @accepted.add(number)
  if by_person { @must_reopen = true }
}

spec fn is_superseded(figures: Map<Date, Figure>, day: Date, number: Int) -> Bool {
  figures.get(day) is some(figure) and figure.delivery > number
}

spec fn has_figure(figures: Map<Date, Figure>, day: Date, fils: Fils, number: Int) -> Bool {
  figures.get(day) is some(figure) and figure.fils == fils and figure.delivery == number
}

fn merged(
  figures: Map<Date, Figure>,
  totals: Map<Date, Fils>,
  number: Int,
  posting: Int,
  by_person: Bool,
) -> Map<Date, Figure> {
  var kept = copy figures
  kept.retain((_, figure) => figure.delivery != number)
  for day, fils in totals {
    invariant every done, total in totals {
      _rest.has(done)
        or is_superseded(figures, done, number)
        or has_figure(kept, done, total, number)
    }

    was = figures.get(day)
    if was is some(figure) and figure.delivery > number { continue }
    is_confirmed =
      by_person or (was is some(figure) and figure.is_confirmed and figure.fils == fils)
    kept[day] = Figure { fils, delivery: number, posting, is_confirmed }
  }

  kept
}

// Returns the figures that were accepted last, oldest first.
pub fn Ledger.recent_figures(self, count: Size) -> List<Figure> {
  entries = @days.entry_list().sorted_by(entry => (entry.value.posting, entry.key))
  entries.last_items(count).map(entry => entry.value)
}
