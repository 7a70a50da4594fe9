// README.md's rules for a correction, as the claims on History state them.
part of history

// The other delivery shares a mistake that `corrected` puts right in this one, and went in since
// that mistake was made.
pub spec fn History.followed(
  self,
  other: Int,
  number: Int,
  corrected: Format,
  by_person: Bool,
) -> Bool {
  other != number
    and @batch_with(number) is some(mistaken)
    and has_follower(@batches, mistaken, other, corrected, by_person)
}

// The other delivery shares such a mistake, and went in before that mistake was made for this one.
pub spec fn History.preceded(self, other: Int, number: Int, corrected: Format) -> Bool {
  @batch_with(number) is some(mistaken) and has_forerunner(@batches, mistaken, other, corrected)
}

spec fn has_forerunner(batches: [Batch], mistaken: Batch, other: Int, corrected: Format) -> Bool {
  any at, batch in batches {
    batch.numbers.has(other)
      and not follows(batch.format, at, mistaken, corrected)
      and any choice in Choice.all {
        shares_mistake(choice, batch.format, mistaken.format, corrected)
      }
  }
}

// The delivery has the chosen layout, and was read with tills or an end of day that the profile has
// and `chosen` changes.
pub spec fn History.was_read_as(self, number: Int, profile: Format, chosen: Format) -> Bool {
  has_old_way(@batches, number, profile, chosen)
}

spec fn has_old_way(batches: [Batch], number: Int, profile: Format, chosen: Format) -> Bool {
  any batch in batches {
    batch.numbers.has(number) and is_old_way(batch.format, profile, chosen)
  }
}

spec fn is_old_way(format: Format, profile: Format, chosen: Format) -> Bool {
  hour = profile.plan.day_end else 0
  format.separator == chosen.separator
    and format.names == chosen.names
    and ((share_tills(format, profile) and not share_tills(chosen, profile))
      or ((format.plan.day_end else 0) == hour and (chosen.plan.day_end else 0) != hour))
}

spec fn History.batch_with(self, number: Int) -> Batch? {
  @batches[try @batches.find_where(batch => batch.numbers.has(number))]
}

spec fn has_follower(
  batches: [Batch],
  mistaken: Batch,
  other: Int,
  corrected: Format,
  by_person: Bool,
) -> Bool {
  any at, batch in batches {
    batch.numbers.has(other)
      and batch.by_person == by_person
      and follows(batch.format, at, mistaken, corrected)
  }
}

spec fn follows(format: Format, at: Int, mistaken: Batch, corrected: Format) -> Bool {
  opaque
  any choice in Choice.all {
    at >= mistaken.origin_of(choice) and shares_mistake(choice, format, mistaken.format, corrected)
  }
}

// The correction changes this choice, and `format` made it in the same way for the same column.
spec fn shares_mistake(
  choice: Choice,
  format: Format,
  mistaken: Format,
  corrected: Format,
) -> Bool {
  (used, was, now) = (format.plan, mistaken.plan, corrected.plan)
  same_dates = is_known_as(format, used.date_column, mistaken, was.date_column)
  same_amounts = is_known_as(format, used.amount_column, mistaken, was.amount_column)
  changes(choice, was, now) and match choice {
    :date_column => same_dates
    :order => same_dates and used.order == was.order
    :amount_column => same_amounts
    :mark => same_amounts and used.mark == was.mark
    :unit => same_amounts and used.unit == was.unit
    :day_end => same_dates and (used.day_end else 0) == (was.day_end else 0)
    :tills => share_tills(format, mistaken)
      and (was.tills is some(:column(_))
        or format.names == mistaken.names
        or (now.tills is some(:column(column))
          and corrected.names.get(column) is some(name)
          and name != ""
          and any own in format.names { own.equals_no_case_ascii(name) }))
  }
}

// Neither has tills, or both have them in the same column.
spec fn share_tills(format: Format, other: Format) -> Bool {
  if format.plan.tills is some(:column(column)) {
    other.plan.tills is some(:column(other_column))
      and is_known_as(format, column, other, other_column)
  } else {
    other.plan.tills is not some(:column(_))
  }
}

spec fn changes(choice: Choice, was: Plan, now: Plan) -> Bool {
  match choice {
    :date_column => now.date_column != was.date_column
    :order => was.order is some(order) and now.order is some(other) and other != order
    :amount_column => now.amount_column != was.amount_column
    :mark => was.mark is some(mark) and now.mark is some(other) and other != mark
    :unit => now.unit != was.unit
    :tills => now.till_column() != was.till_column()
    :day_end => (now.day_end else 0) != (was.day_end else 0)
  }
}

spec fn is_known_as(format: Format, column: Int, other: Format, other_column: Int) -> Bool {
  if format.names == other.names { return column == other_column }
  format.names.get(column) is some(name)
    and other.names.get(other_column) is some(other_name)
    and name != ""
    and name.equals_no_case_ascii(other_name)
}

spec fn Amendment.corrects(self, choice: Choice, format: Format) -> Bool {
  @was is some(was) and shares_mistake(choice, format, was, @now)
}

// If reading a file as `now` corrects it, a profile only changes in the choices that are corrected.
pub spec fn undoes_nothing(was: Format, now: Format, before: Format, after: Format) -> Bool {
  if any choice in Choice.all { changes(choice, was.plan, now.plan) } {
    every choice in Choice.all {
      changes(choice, was.plan, now.plan) or is_carried(choice, before, after)
    }
  }
}

// If a profile has a mistake that reading a file as `now` puts right, it comes to make that choice
// as `now` does. Or else it's in doubt, and `judge` lets no file in by it.
pub spec fn takes_correction(was: Format, now: Format, before: Format, after: Format) -> Bool {
  after.is_in_doubt or every choice in Choice.all {
    if shares_mistake(choice, before, was, now) { is_repeated(choice, now, after) }
  }
}

// Once they're chosen, the tills and the end of the day may change, but they aren't left open
// again.
pub spec fn stays_chosen(was: Plan, now: Plan) -> Bool {
  (was.tills is none or now.tills is not none) and (was.day_end is none or now.day_end is not none)
}

// Only a mark is ever left open again, when dirhams become fils.
spec fn is_carried(choice: Choice, before: Format, after: Format) -> Bool {
  is_repeated(choice, before, after)
    or (choice is :mark
      and after.plan.mark is none
      and before.plan.unit is :dirhams
      and after.plan.unit is :fils)
}

// `after` reads a file with the choice that `before` has made, if it has made one.
spec fn is_repeated(choice: Choice, before: Format, after: Format) -> Bool {
  (was, now) = (before.plan, after.plan)
  match choice {
    :date_column => is_known_as(after, now.date_column, before, was.date_column)
    :order => was.order is none or now.order == was.order
    :amount_column => is_known_as(after, now.amount_column, before, was.amount_column)
    :mark => was.mark is none or now.mark == was.mark
    :unit => now.unit == was.unit
    :tills => share_tills(after, before) and (was.tills is none or now.tills is not none)
    :day_end =>
      now.end_hour() == was.end_hour() and (was.day_end is none or now.day_end is not none)
  }
}

pub spec fn Followers.has(self, number: Int, by_person: Bool) -> Bool {
  if by_person { @by_person.has(number) } else { @by_itself.has(number) }
}

// This is `earlier` with one more delivery, which comes last. The others are as they were.
pub spec fn History.has_recorded(
  self,
  earlier: History,
  number: Int,
  format: Format,
  by_person: Bool,
) -> Bool {
  @batches.last() is some(last)
    and last.numbers.has(number)
    and last.by_person == by_person
    and is_filled_in(last.format, format)
    and (by_person or last.format == format)
    and @keeps_all_but(earlier, number)
}

// A choice is inherited if the file goes in by itself. A person makes it anew, unless this file
// already had it for the same column.
spec fn History.origin_for(
  self,
  choice: Choice,
  number: Int,
  format: Format,
  by_person: Bool,
) -> Int {
  column: Choice = match choice {
    :date_column | :order | :day_end => :date_column
    :amount_column | :mark | :unit => :amount_column
    :tills => :tills
  }

  if not by_person { return @last_made(choice, column, format) }
  was = @batch_with(number) else return @batches.size
  is_new =
    changes(choice, was.format.plan, format.plan) or changes(column, was.format.plan, format.plan)
  if is_new { @batches.size } else { was.origin_of(choice) }
}

// The choice's origin in the last batch that has it for the same column, or else in the last of
// all.
spec fn History.last_made(self, choice: Choice, column: Choice, format: Format) -> Int {
  found = @batches.find_last_where(
    batch => is_repeated(column, batch.format, format) and is_repeated(choice, batch.format, format)
  )

  @batches.get(found else (@batches.size - 1))?.origin_of(choice) else 0
}

// An earlier reading may supply an order or a mark that this one didn't need.
spec fn is_filled_in(kept: Format, given: Format) -> Bool {
  kept.names == given.names
    and kept.plan.date_column == given.plan.date_column
    and kept.plan.amount_column == given.plan.amount_column
    and kept.plan.unit == given.plan.unit
    and kept.plan.tills == given.plan.tills
    and kept.plan.day_end == given.plan.day_end
    and (given.plan.order is none or kept.plan.order == given.plan.order)
    and (given.plan.mark is none or kept.plan.mark == given.plan.mark)
}

spec fn History.keeps_all_but(self, earlier: History, number: Int) -> Bool {
  earlier.batches.size <= @batches.size and every at, batch in @batches {
    if earlier.batches.get(at) is some(was) {
      is_read_alike(batch, was) and every other: Int {
        other == number or batch.numbers.has(other) == was.numbers.has(other)
      }
    } else {
      batch.numbers == [number]
    }
  }
}

pub spec fn History.has_forgotten(self, earlier: History, numbers: Set<Int>) -> Bool {
  @batches.size == earlier.batches.size and every at, batch in @batches {
    is_read_alike(batch, earlier.batches[at]) and every other: Int {
      batch.numbers.has(other)
        == (earlier.batches[at].numbers.has(other) and not numbers.has(other))
    }
  }
}

spec fn is_read_alike(batch: Batch, other: Batch) -> Bool {
  identical(batch.format, other.format)
    and batch.by_person == other.by_person
    and batch.origins == other.origins
}

// No file slips past a correction. If one goes in by itself, read just as an earlier one was, then
// any correction of the earlier one finds it.
pub proof fn follower_is_found(
  before: History,
  after: History,
  first: Int,
  follower: Int,
  format: Format,
  corrected: Format,
) {
  require follower != first, before.batch_with(first)?.format == format
  require after.has_recorded(before, follower, format, by_person: false)
  require any choice in Choice.all { changes(choice, format.plan, corrected.plan) }

  claim after.followed(follower, first, corrected, by_person: false)
}

// It's still found after any other file has gone in.
pub proof fn follower_stays_found(
  before: History,
  after: History,
  first: Int,
  follower: Int,
  other: Int,
  corrected: Format,
) {
  require other != first, other != follower, after.keeps_all_but(before, other)
  require before.followed(follower, first, corrected, by_person: false)

  claim after.followed(follower, first, corrected, by_person: false)
}
