// All that's kept about one shop: how it writes its files, and its figures for each day.
part correcting, tally

import json { Json }
import time { Date }
import ./answers { Answers }
import ./history { Amendment, History, KeptFormat }
import ./money { Fils }
import ./reading { Format, Plan, Reading }
import ./runs { Run }
import ./sheet { Sheet }
import ./slots { Slot, Till }

pub data Figure {
  fils: Fils,
  delivery: Int,       // The number of the delivery that it came from.
  posting: Int,        // This orders figures by when they were accepted.
  is_confirmed: Bool,  // A person accepted this amount.
}

pub type Ledger {
  pub readonly last_number: Int = 0,  // Deliveries are numbered from 1, in order of arrival.
  pub readonly format: Format? = none,
  pub readonly latest: Map<Slot, Figure> = Map(),  // tally.stet says which of these count.
  pub readonly accepted: Set<Int> = Set(),
  // A person has accepted a file, and the other held files haven't all been judged again yet.
  pub readonly must_reopen: Bool = false,
  // A correction has withdrawn these. Each waits in archive/ for one verdict, whichever it is.
  pub readonly to_judge_again: Set<Int> = Set(),
  // A person accepted these with a reading that has since been corrected. They're listed until the
  // reopening is finished.
  pub readonly suspects: Set<Int> = Set(),
  // Each of these is the first of the older files that have such a reading, or the tills or end of
  // day that a held file has changed. That may be right for them. They're listed for as long.
  pub readonly forerunners: Set<Int> = Set(),
  postings: Int = 0,
  history: History = History.new(),
  // A slot goes back to one of these if its figure is withdrawn.
  replaced: Map<Slot, List<Run>> = Map(),
  // A withdrawn delivery goes by one of these until it's back in, however long it's held.
  kept_formats: List<KeptFormat> = [],
}
  // Each slot has the latest delivery that stands for it.
  claim every slot, earlier in @replaced {
    @latest.get(slot) is some(now) and every run in earlier { run.last.delivery <= now.delivery }
  }

  // Only an accepted delivery has figures.
  claim every _, figure in @latest { @accepted.has(figure.delivery) }
  claim every _, earlier in @replaced {
    every run in earlier {
      every number in run.first..=run.last.delivery { @accepted.has(number) }
    }
  }

  // Only these two change a figure or the profile.
  claim every pub method except [post, accept] {
    identical(@latest, old @latest)
      and identical(@replaced, old @replaced)
      and identical(@format, old @format)
  }

  // No number is ever given out again.
  claim every pub method { @last_number >= old @last_number }

pub Ledger is Json {
  is_saved = true
  latest as "days"
  to_judge_again as "recalled"
  kept_formats as "withdrawn"
}

pub fn Ledger.new() -> Ledger { Ledger {} }

// The days that have figures. One is listed again for each of its tills.
pub fn Ledger.days(self) -> List<Date> { @latest.keys().map(slot => slot.day) }

pub fn Ledger.issue_number(edit self) -> Int {
  claim result > old @last_number and identical(self, Ledger { ..old self, last_number: result })

  @last_number += 1
  @last_number
}

pub fn Ledger.skip_numbers(edit self, through: Int) {
  claim identical(self, Ledger { ..old self, last_number: max(old @last_number, through) })

  @last_number = max(@last_number, through)
}

pub fn Ledger.finish_reopening(edit self) {
  claim identical(self, Ledger {
    ..old self,
    must_reopen: false,
    suspects: @suspects,
    forerunners: @forerunners,
  })

  claim @suspects.is_empty() and @forerunners.is_empty()

  @must_reopen = false
  @suspects.clear()
  @forerunners.clear()
}

pub fn Ledger.finish_judging_again(edit self) {
  claim identical(self, Ledger { ..old self, to_judge_again: @to_judge_again })
  claim @to_judge_again.is_empty()

  @to_judge_again.clear()
}

// The delivery has never gone in.
pub fn Ledger.is_fresh(self, number: Int) -> Bool {
  not @accepted.has(number) and not @kept_formats.any(group => group.numbers.has(number))
}

// Returns how a delivery that stands was read, if that's on record.
pub fn Ledger.format_of(self, number: Int) -> Format? { @history.format_of(number) }

// A delivery that has gone in before goes by its own format, or by none if that isn't on record.
pub fn Ledger.profile_for(self, number: Int) -> Format? {
  if @accepted.has(number) { return @format_of(number) }
  @kept_formats.first_where(group => group.numbers.has(number))?.format else @format
}

// Returns the ledger with the profile that this delivery goes by.
pub fn Ledger.for_delivery(take self, number: Int) -> Ledger {
  claim identical(result, Ledger { ..self, format: @profile_for(number) })

  @format = @profile_for(number)
  self
}

// Returns the ledger that files are judged against.
pub fn Ledger.without_suspects(take self) -> Ledger {
  claim identical(result.format, @format)
  claim every _, figure in result.latest { not @suspects.has(figure.delivery) }
  claim every slot, figure in @latest {
    @suspects.has(figure.delivery) or result.latest.get(slot) == figure
  }

  if not @suspects.is_empty() { @withdraw(@suspects) }
  self
}

// Enters an accepted delivery. Posting one again replaces its earlier reading.
pub fn Ledger.post(edit self, number: Int, accepted: Reading, by_person: Bool) {
  // Each of its slots gets exactly its figure, unless a later delivery has already filled it.
  claim every slot, fils in accepted.figures {
    if not is_superseded(old @latest, slot, number) { has_figure(@latest, slot, fils, number) }
  }

  // Even then its figure stands, for the slot to go back to.
  claim every slot, fils in accepted.figures { @has_standing(slot, fils, number) }

  // Another delivery's figure is lost only to a later delivery of that same slot.
  claim every slot, was in old @latest {
    if was.delivery > number or (was.delivery < number and not accepted.figures.has(slot)) {
      @latest.get(slot) == was
    }
  }

  // One that's replaced still stands too. And none appears from nowhere.
  claim every slot: Slot, figure: Figure {
    if figure.delivery != number { @stands(slot, figure) == (old self).stands(slot, figure) }
  }

  // Nothing stays from an earlier reading of this delivery.
  claim every slot: Slot, figure: Figure {
    if figure.delivery == number and @stands(slot, figure) {
      accepted.figures.get(slot) == figure.fils
    }
  }

  // It's counted, and sets the profile unless it has gone in before. Only a person's acceptance has
  // the held files reopened.
  claim every other: Int {
    @accepted.has(other) == (other == number or (old @accepted).has(other))
  }

  claim if (old self).is_fresh(number) {
    @format == accepted.format
  } else {
    identical(@format, old @format)
  }

  claim @last_number == old @last_number
  claim @must_reopen == (by_person or old @must_reopen)
  claim every other: Int {
    @to_judge_again.has(other) == (other != number and (old @to_judge_again).has(other))
  }

  claim every other: Int {
    @suspects.has(other) == (other != number and (old @suspects).has(other))
  }

  claim every other: Int {
    @forerunners.has(other) == (other != number and (old @forerunners).has(other))
  }

  // How it was read is recorded, for a correction to find.
  claim @history.has_recorded(old @history, number, accepted.format, by_person)

  if @is_fresh(number) { @format = accepted.format }
  for edit group in @kept_formats { group.numbers.retain(other => other != number) }
  @kept_formats.retain(group => not group.numbers.is_empty())
  if @accepted.has(number) { @withdraw(Set.of([number])) }
  @accepted.add(number)
  @postings += 1
  spec start = self
  for slot, fils in accepted.figures {
    invariant every any_slot: Slot, figure: Figure {
      if figure.delivery != number {
        @stands(any_slot, figure) == start.stands(any_slot, figure)
      } else {
        if @stands(any_slot, figure) {
          accepted.figures.get(any_slot) == figure.fils and not _rest.has(any_slot)
        }
      }
    }

    invariant every any_slot, was in start.latest {
      if was.delivery > number or not accepted.figures.has(any_slot) {
        @latest.get(any_slot) == was
      }
    }

    invariant every done, total in accepted.figures {
      _rest.has(done)
        or is_superseded(start.latest, done, number)
        or has_figure(@latest, done, total, number)
    }

    invariant every done, total in accepted.figures {
      _rest.has(done) or @has_standing(done, total, number)
    }

    is_confirmed =
      by_person or (@latest.get(slot) is some(was) and was.is_confirmed and was.fils == fils)
    @enter(slot, Figure { fils, delivery: number, posting: @postings, is_confirmed })
  }

  @history.record(number, accepted.format, by_person)
  _ = @to_judge_again.swap_remove(number)
  _ = @suspects.swap_remove(number)
  _ = @forerunners.swap_remove(number)
  if by_person { @must_reopen = true }
}

// This is `earlier`, after a delivery has gone in by itself.
pub spec fn Ledger.has_converted(self, earlier: Ledger, number: Int, found: Reading) -> Bool {
  sets_profile = not earlier.is_fresh(number) or @format == found.format
  sets_profile and @has_entered(number, found) and every slot: Slot, figure: Figure {
    figure.delivery == number or @stands(slot, figure) == earlier.stands(slot, figure)
  }
}

// The delivery stands for just the figures that were found in it.
spec fn Ledger.has_entered(self, number: Int, found: Reading) -> Bool {
  has_all = every slot, fils in found.figures { @has_standing(slot, fils, number) }
  has_no_more = every slot: Slot, figure: Figure {
    if figure.delivery == number and @stands(slot, figure) {
      found.figures.get(slot) == figure.fils
    }
  }

  has_all and has_no_more and @accepted.has(number)
}

// The figure is its slot's latest, or would be but for a later delivery.
spec fn Ledger.stands(self, slot: Slot, figure: Figure) -> Bool {
  @latest.get(slot) == figure
    or (@replaced.get(slot) is some(earlier) and runs.has(earlier, figure))
}

// This amount stands for the slot, from the delivery that was posted last.
spec fn Ledger.has_standing(self, slot: Slot, fils: Fils, delivery: Int) -> Bool {
  @stands(slot, Figure { fils, delivery, posting: @postings, is_confirmed: true })
    or @stands(slot, Figure { fils, delivery, posting: @postings, is_confirmed: false })
}

spec fn is_superseded(figures: Map<Slot, Figure>, slot: Slot, number: Int) -> Bool {
  figures.get(slot) is some(figure) and figure.delivery > number
}

spec fn has_figure(figures: Map<Slot, Figure>, slot: Slot, fils: Fils, number: Int) -> Bool {
  figures.get(slot) is some(figure) and figure.fils == fils and figure.delivery == number
}

// Of this figure and the one that the slot has, the later delivery's is kept as the latest.
fn Ledger.enter(edit self, slot: Slot, figure: Figure) {
  proved require @accepted.has(figure.delivery)

  claim every any_slot: Slot, other: Figure {
    @stands(any_slot, other)
      == ((any_slot == slot and other == figure) or (old self).stands(any_slot, other))
  }

  claim every any_slot, was in old @latest {
    if any_slot != slot or was.delivery >= figure.delivery { @latest.get(any_slot) == was }
  }

  match @latest.get(slot) {
    none => @latest[slot] = figure
    some(was) if was.delivery >= figure.delivery =>
      runs.add(edit @replaced.get_or_insert(slot, []), figure)
    some(was) => {
      runs.add(edit @replaced.get_or_insert(slot, []), was)
      @latest[slot] = figure
    }
  }
}

// Takes these deliveries out. Each of their slots goes back to the latest one that still stands.
fn Ledger.withdraw(edit self, numbers: Set<Int>) {
  claim every slot: Slot, figure: Figure {
    @stands(slot, figure) == ((old self).stands(slot, figure) and not numbers.has(figure.delivery))
  }

  claim every slot, was in old @latest { numbers.has(was.delivery) or @latest.get(slot) == was }
  claim every number: Int {
    @accepted.has(number) == ((old @accepted).has(number) and not numbers.has(number))
  }

  kept = @replaced_figures().filter(((_, figure)) => not numbers.has(figure.delivery))
  @replaced = Map()
  @latest.retain((_, figure) => not numbers.has(figure.delivery))
  @accepted.retain(number => not numbers.has(number))
  @put_back(kept)
}

fn Ledger.put_back(edit self, figures: [(Slot, Figure)]) {
  proved require every (_, figure) in figures { @accepted.has(figure.delivery) }
  proved require every (slot, figure) in figures {
    if @latest.get(slot) is some(now) { figure.delivery <= now.delivery }
  }

  claim every slot: Slot, figure: Figure {
    @stands(slot, figure) == (figures.has((slot, figure)) or (old self).stands(slot, figure))
  }

  claim every slot, was in old @latest { @latest.get(slot) == was }

  for (slot, figure) in figures { @enter(slot, figure) }
}

fn Ledger.replaced_figures(self) -> List<(Slot, Figure)> {
  claim every slot: Slot, figure: Figure {
    result.has((slot, figure))
      == (@replaced.get(slot) is some(earlier) and runs.has(earlier, figure))
  }

  claim every (slot, figure) in result {
    @latest.get(slot) is some(now)
      and figure.delivery <= now.delivery
      and @accepted.has(figure.delivery)
  }

  @replaced.entry_list()
    .flat_map(entry => runs.figures(entry.value).map(figure => (entry.key, figure)))
}
