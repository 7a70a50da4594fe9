// A person's acceptance of a delivery. If that corrects how it was read, the correction also
// reaches the profile, and the other deliveries that share the mistake.
part of ledger

pub fn Ledger.accept(edit self, number: Int, found: Reading, given: Answers) {
  proved require @leaves_nothing_open(number, found.format)

  claim @has_accepted(old self, number, found)
  claim if (old self).is_fresh(number) { @format == found.format }
  claim every other in (old self).forerunners_of(number, found.format) {
    other == number or @forerunners.has(other)
  }

  // A correction leaves the shop's next files every choice but those that it corrects.
  claim if (old @accepted).has(number) and (old self).format_of(number) is some(was) {
    if old @format is some(before) {
      @format is some(after) and history.undoes_nothing(was, found.format, before, after)
    }
  }

  claim @has_taken_correction(old self, number, found.format)

  // Both of these go by the history as it is, before any delivery leaves it.
  amendment = @amendment(number, found.format, given)
  forerunners = @forerunners_of(number, found.format)

  @withdraw_followers(number, found.format)
  @forerunners.add_all(forerunners)
  @amend_formats(amendment)
  @post(number, found, by_person: true)
}

fn Ledger.amendment(self, number: Int, now: Format, given: Answers) -> Amendment {
  if @is_fresh(number) { return Amendment.first(now) }
  own = @profile_for(number)
  was = if own?.names == now.names { own } else { none }
  @history.amendment(number, was, now, given)
}

// Returns the older deliveries that a person should look at, once this one is read as `now`.
fn Ledger.forerunners_of(self, number: Int, now: Format) -> Set<Int> {
  // If older files have a mistake that it puts right, one of them is listed.
  claim @is_named_in(result, number, now)

  // So is one that was read the old way, if a held file changes the tills or the end of the day.
  claim every older: Int {
    if not @accepted.has(number)
        and @profile_for(number) is some(profile)
        and @history.was_read_as(older, profile, now) {
      any other in result { @history.was_read_as(other, profile, now) }
    }
  }

  var found = Set<Int>()
  if @history.first_forerunner(number, now) is some(first) { found.add(first) }
  if not @accepted.has(number)
      and @profile_for(number) is some(profile)
      and @history.first_read_as(profile, now) is some(first) {
    found.add(first)
  }

  found
}

// Withdraws the deliveries that followed a mistake in this one, if `corrected` puts any right.
// Those that a person accepted only become suspects.
fn Ledger.withdraw_followers(edit self, number: Int, corrected: Format) {
  // None of their figures stays, even for a slot to go back to. Every other figure does.
  claim every slot: Slot, figure: Figure {
    @stands(slot, figure)
      == ((old self).stands(slot, figure)
        and not (old self).is_misled(figure.delivery, number, corrected))
  }

  // None is forgotten before it has been judged again, or passed over as if it were still accepted.
  claim every other: Int {
    is_misled = (old self).is_misled(other, number, corrected)
    @to_judge_again.has(other) == ((old @to_judge_again).has(other) or is_misled)
      and @accepted.has(other) == ((old @accepted).has(other) and not is_misled)
  }

  // Those that a person accepted with the mistake are listed.
  claim every other: Int {
    @suspects.has(other)
      == ((old @suspects).has(other)
        or (old @history).followed(other, number, corrected, by_person: true))
  }

  // Every other delivery stays in the history, for a later correction to find.
  claim @history.has_forgotten(old @history, (old @history).followers(number, corrected).by_itself)

  claim if (old self).is_fresh(number) { @is_fresh(number) }

  found = @history.followers(number, corrected)
  @kept_formats.append(@history.formats_of(found.by_itself))
  @withdraw(found.by_itself)
  @history.forget(found.by_itself)
  @to_judge_again.add_all(found.by_itself)
  @forerunners.retain(other => not found.by_itself.has(other))
  @suspects.add_all(found.by_person)
}

// Changes the formats that files are still to be judged by.
fn Ledger.amend_formats(edit self, amendment: Amendment) {
  @kept_formats = @kept_formats.map(kept => kept.amended(amendment))
  @format = @format.map(profile => amendment.profile_after(profile))
}

// Earlier releases kept no history, but files that have gone in since may follow one of their
// acceptances. They do if reading its file as they were read gives the figures that it has.
pub fn Ledger.recover_reading(edit self, number: Int, file: Sheet) {
  claim @has_recovered(old self, number)

  if not @accepted.has(number) or @history.has(number) { return }
  format = @history.first_format() else @format else return
  if file.names != format.names { return }
  if format.plan.end_hour() > 0 { return }  // Their days all ended at midnight.
  found = reading.convert(file, format.plan) catch _ { return }
  all = @latest.map((slot, figure) => (slot, figure)) + @replaced_figures()
  own = all.filter(((_, figure)) => figure.delivery == number)
  if not own.is_empty() and own.all(((slot, figure)) => found.figures.get(slot) == figure.fils) {
    @history.backdate(number, format)
  }
}

// This is `earlier`, though its history may have gained a reading that it lacked for this delivery.
pub spec fn Ledger.has_recovered(self, earlier: Ledger, number: Int) -> Bool {
  identical(self, Ledger { ..earlier, history: @history })
    and (not earlier.knows_reading(number) or identical(self, earlier))
}

// This is only false of a delivery that an earlier release accepted.
spec fn Ledger.knows_reading(self, number: Int) -> Bool {
  @history.has(number) or not @accepted.has(number)
}

// This is `earlier`, after a person has accepted a delivery. No other delivery gains a figure, or
// loses one without being listed to be judged again.
pub spec fn Ledger.has_accepted(self, earlier: Ledger, number: Int, found: Reading) -> Bool {
  keeps_others = every slot: Slot, figure: Figure {
    figure.delivery == number
      or @stands(slot, figure) == earlier.stands(slot, figure)
      or (earlier.stands(slot, figure) and @to_judge_again.has(figure.delivery))
  }

  @has_entered(number, found)
    and @must_reopen
    and keeps_others
    and @has_withdrawn_followers(earlier, number, found.format)
}

// If `now` corrects a delivery whose header is as it was, and the earlier profile had the mistake,
// this one has the corrected choice or is in doubt.
pub spec fn Ledger.has_taken_correction(self, earlier: Ledger, number: Int, now: Format) -> Bool {
  if not earlier.is_fresh(number)
      and earlier.profile_for(number) is some(was)
      and was.names == now.names
      and earlier.format is some(before) {
    @format is some(after) and history.takes_correction(was, now, before, after)
  }
}

// Reading the delivery as `now` leaves neither its tills nor its end of day open, once they're
// chosen.
pub spec fn Ledger.leaves_nothing_open(self, number: Int, now: Format) -> Bool {
  if @profile_for(number) is some(was) { history.stays_chosen(was.plan, now.plan) }
}

// Just the deliveries that followed a mistake in this one are withdrawn, and wait to be judged. If
// older ones have it too, one of them is listed.
spec fn Ledger.has_withdrawn_followers(
  self,
  earlier: Ledger,
  number: Int,
  corrected: Format,
) -> Bool {
  are_withdrawn = every slot: Slot, figure: Figure {
    if figure.delivery != number and earlier.stands(slot, figure) {
      @stands(slot, figure) != earlier.is_misled(figure.delivery, number, corrected)
    }
  }

  are_withdrawn and earlier.is_named_in(@forerunners, number, corrected) and every other: Int {
    if earlier.is_misled(other, number, corrected) {
      @to_judge_again.has(other) and not @accepted.has(other)
    }
  }
}

// The other delivery went in by itself, with a mistake that `corrected` puts right in this one.
spec fn Ledger.is_misled(self, other: Int, number: Int, corrected: Format) -> Bool {
  @history.followed(other, number, corrected, by_person: false)
}

spec fn Ledger.is_named_in(self, named: Set<Int>, number: Int, corrected: Format) -> Bool {
  every older: Int {
    if @history.preceded(older, number, corrected) {
      any other in named {
        other != number and @history.preceded(other, number, corrected)
      }
    }
  }
}
