// How each of a shop's accepted deliveries was read, so that a correction can find the others that
// share its mistake.
part amending, history_rules, old_batches

import json { Json }
import ./answers { Answers }
import ./columns
import ./reading { Format, Plan }

// The parts of a reading that a correction can change. Origins are saved in this order.
type Choice = date_column | order | amount_column | mark | unit | tills | day_end

// The choice of the column that each is about.
table column_of(choice: Choice) -> Choice {
  :date_column or :order or :day_end => :date_column
  :amount_column or :mark or :unit   => :amount_column
  :tills                             => :tills
}

// For each choice, the position of the batch whose acceptance made it.
type Origins = [Size; 7]

fn origins_by(origin_of: fn(Choice) -> Size) -> Origins {
  var origins: Origins = [0; 7]
  for choice in Choice.all { origins[Int(choice)] = origin_of(choice) }
  origins
}

// Deliveries that went in one after another with one format. One that a person accepted has a batch
// of its own.
data Batch {
  format: Format,
  by_person: Bool,
  numbers: List<Int>,
  origins: Origins,
  // If a person has accepted its file again, this is the position at which that first went in.
  first_at: Size? = none,
}

Batch is Json {
  version = 2
  fn upgrade(take old: BatchV1) -> Batch {
    origins = origins_by(choice => old.origin_of(choice))
    BatchV1 { format, by_person, numbers, first_at, .. } = take old
    Batch { format, by_person, numbers, origins, first_at }
  }
}

fn Batch.origin_of(self, choice: Choice) -> Size { @origins[Int(choice)] }

// The position at which the files of this batch, which is at `at`, first went in with the choice.
fn Batch.first_with(self, choice: Choice, at: Size) -> Size {
  max(@first_at else at, @origin_of(choice))
}

// The oldest batch is first. Empty ones are kept, so that positions don't change.
pub type History { batches: List<Batch> = [] }
  // No batch's reading was chosen after it went in.
  claim every at, batch in @batches {
    every origin in batch.origins { origin <= at }
  }

pub History is Json

pub fn History.new() -> History { History {} }

pub fn History.record(edit self, number: Int, format: Format, by_person: Bool) {
  claim @has_recorded(old self, number, format, by_person)
  claim every choice in Choice.all {
    @batches.last()?.origin_of(choice) is some(since)
      and since == (old self).origin_for(choice, number, format, by_person)
  }

  if edit @batches.last() is some(last) {
    if not by_person and not last.by_person and last.format == format {
      last.numbers.push(number)
      return
    }
  }

  batch = if by_person { @accepted_batch(number, format) } else { @following_batch(number, format) }
  @forget(Set.of([number]))
  @batches.push(batch)
}

// A person makes every choice anew. But accepting a file again doesn't make the choices that it
// keeps any newer, or undo them.
fn History.accepted_batch(self, number: Int, format: Format) -> Batch {
  var batch = Batch { format, by_person: true, numbers: [number], origins: [@batches.size; 7] }
  earlier = @batch_of(number) else return batch
  (was, now) = (earlier.format.plan, format.plan)
  batch.origins = origins_by(choice => if is_kept(choice, was, now) {
    earlier.origin_of(choice)
  } else {
    @batches.size
  })

  batch.first_at = earlier.first_at else @batches.find_where(other => other.numbers.has(number))
  if is_kept(:order, was, now) { batch.format.plan.order = now.order else was.order }
  if is_kept(:mark, was, now) { batch.format.plan.mark = now.mark else was.mark }
  batch
}

fn History.following_batch(self, number: Int, format: Format) -> Batch {
  origins = origins_by(choice => @inherited_origin(choice, format))
  Batch { format, by_person: false, numbers: [number], origins }
}

// A file that goes in by itself has each choice from the last batch that made it so. After a
// correction, that may not be the last of all.
fn History.inherited_origin(self, choice: Choice, format: Format) -> Size {
  claim result <= @batches.size and result == @last_made(choice, column_of(choice), format)

  source = @batches.last_where(
    batch => has_choice(column_of(choice), format, batch.format)
      and has_choice(choice, format, batch.format)
  )

  source?.origin_of(choice) else @batches.last()?.origin_of(choice) else 0
}

pub fn History.forget(edit self, numbers: Set<Int>) {
  claim @has_forgotten(old self, numbers)

  for edit batch in @batches { batch.numbers.retain(number => not numbers.has(number)) }
}

pub fn History.has(self, number: Int) -> Bool { @batch_of(number) is not none }

pub fn History.format_of(self, number: Int) -> Format? { @batch_of(number)?.format }

pub fn History.first_format(self) -> Format? { @batches.first()?.format }

// Adds a delivery that was accepted before the history began. `first` is its first format, if it
// has one yet.
pub fn History.backdate(edit self, number: Int, first: Format) {
  if @batches.is_empty() {
    @batches.push(Batch { format: first, by_person: false, numbers: [], origins: [0; 7] })
  }

  @batches[0].numbers.push(number)
}

fn History.batch_of(self, number: Int) -> read Batch? {
  @batches.first_where(batch => batch.numbers.has(number))
}

pub data Followers { by_itself: Set<Int> = Set(), by_person: Set<Int> = Set() }

// Returns the other deliveries that have gone in, since a choice was made for this one, with
// that choice, if `corrected` puts it right.
pub fn History.followers(self, number: Int, corrected: Format) -> Followers {
  claim every other: Int, by_person: Bool {
    result.has(other, by_person) == @followed(other, number, corrected, by_person)
  }

  var found = Followers {}
  was = @batch_of(number) else return found
  prove identical(@batch_with(number), some(was))
  for at, batch in @batches {
    invariant every other: Int, by_person: Bool {
      found.has(other, by_person)
        == (other != number and has_follower(@batches[..at], was, other, corrected, by_person))
    }

    if not is_follower(batch.format, at, was, corrected) { continue }
    edit numbers = if batch.by_person { found.by_person } else { found.by_itself }
    numbers.extend(batch.numbers.filter(other => other != number))
  }

  found
}

fn is_follower(format: Format, at: Size, mistaken: Batch, corrected: Format) -> Bool {
  claim result == follows(format, at, mistaken, corrected)

  Choice.all.any(
    choice => at >= mistaken.origin_of(choice)
      and has_mistake(choice, format, mistaken.format, corrected)
  )
}

// A forerunner shares a mistake that `corrected` puts right in this delivery, but went in before
// that choice was made for it. Returns the one that went in first with the mistake.
pub fn History.first_forerunner(self, number: Int, corrected: Format) -> Int? {
  claim if result is some(first) { first != number and @preceded(first, number, corrected) }
  claim if result is none {
    every other: Int { not @preceded(other, number, corrected) }
  }

  was = try @batch_of(number)
  prove identical(@batch_with(number), some(was))
  var found = List<(Size, Int)>()  // Each has the position at which it went in with the mistake.
  for at, batch in @batches {
    invariant every (_, other) in found {
      other != number and has_forerunner(@batches[..at], was, other, corrected)
    }

    invariant every other: Int {
      if has_forerunner(@batches[..at], was, other, corrected) { found.size > 0 }
    }

    if is_follower(batch.format, at, was, corrected) { continue }
    other = batch.numbers.first() else continue
    for choice in Choice.all {
      if has_mistake(choice, batch.format, was.format, corrected) {
        found.push((batch.first_with(choice, at), other))
      }
    }
  }

  found.min_by(entry => entry)?.1
}

// If `chosen` changes the profile's tills or the end of its day, returns the first delivery in that
// layout that was read the profile's way.
pub fn History.first_read_as(self, profile: Format, chosen: Format) -> Int? {
  claim if result is some(first) { @was_read_as(first, profile, chosen) }
  claim if result is none {
    every other: Int { not @was_read_as(other, profile, chosen) }
  }

  var found = List<(Size, Int)>()  // Each has the position at which it went in that way.
  for at, batch in @batches {
    invariant every (_, other) in found { has_old_way(@batches[..at], other, profile, chosen) }
    invariant every other: Int {
      if has_old_way(@batches[..at], other, profile, chosen) { found.size > 0 }
    }

    (format, hour) = (batch.format, profile.plan.end_hour())
    if format.separator != chosen.separator or format.names != chosen.names { continue }
    other = batch.numbers.first() else continue
    if has_same_tills(format, profile) and not has_same_tills(chosen, profile) {
      found.push((batch.first_with(:tills, at), other))
    }

    if format.plan.end_hour() == hour and chosen.plan.end_hour() != hour {
      found.push((batch.first_with(:day_end, at), other))
    }
  }

  found.min_by(entry => entry)?.1
}

// Choosing another column chooses afresh how it's read.
fn is_kept(choice: Choice, was: Plan, now: Plan) -> Bool {
  not is_changed(column_of(choice), was, now) and not is_changed(choice, was, now)
}

// Returns whether reading a file as `now`, and no longer as `was`, corrects this choice.
fn is_changed(choice: Choice, was: Plan, now: Plan) -> Bool {
  claim result == changes(choice, was, now)

  match choice {
    :date_column => was.date_column != now.date_column
    :order => is_overruled(was.order, now.order)
    :amount_column => was.amount_column != now.amount_column
    :mark => is_overruled(was.mark, now.mark)
    :unit => was.unit != now.unit
    :tills => was.till_column() != now.till_column()
    :day_end => was.end_hour() != now.end_hour()
  }
}

// An order or a mark of none means that the file reads the same with any, so it's no mistake.
fn is_overruled<T: Equal>(was: T?, now: T?) -> Bool {
  was is not none and now is not none and was != now
}

// Returns whether `format` has the choice that `corrected` puts right in `mistaken`. A choice
// carries over to a new layout whose column has the same name, and so does a mistake.
fn has_mistake(choice: Choice, format: Format, mistaken: Format, corrected: Format) -> Bool {
  claim result == shares_mistake(choice, format, mistaken, corrected)

  (plan, was) = (format.plan, mistaken.plan)
  is_alike = match choice {
    :order => plan.order == was.order
    :mark => plan.mark == was.mark
    :unit => plan.unit == was.unit
    :day_end => plan.end_hour() == was.end_hour()
    :date_column | :amount_column | :tills => true  // The columns are compared below.
  }

  if not is_alike or not is_changed(choice, was, corrected.plan) { return false }
  match column_of(choice) {
    :date_column => columns.is_same(format.names, plan.date_column, mistaken.names, was.date_column)
    :amount_column =>
      columns.is_same(format.names, plan.amount_column, mistaken.names, was.amount_column)
    else => has_same_tills(format, mistaken)
      and (was.till_column() is not none
        or format.names == mistaken.names
        or has_tills_of(format, corrected))
  }
}

fn has_same_tills(format: Format, other: Format) -> Bool {
  claim result == share_tills(format, other)

  match (format.plan.till_column(), other.plan.till_column()) {
    (some(column), some(other_column)) =>
      columns.is_same(format.names, column, other.names, other_column)
    (none, none) => true
    else => false
  }
}

// Reading a file without tills is no mistake if it lacks the column that names them.
fn has_tills_of(format: Format, other: Format) -> Bool {
  name = other.names[other.plan.till_column() else return false]
  not name.is_empty() and format.names.any(own => own.equals_no_case_ascii(name))
}
