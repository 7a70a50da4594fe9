// Decides whether an upload fits its shop's profile.
import time { Date }
import ./dates
import ./doubts
import ./ledger { Ledger }
import ./money
import ./reading { Ambiguity, Format, Reading }
import ./sheet { Sheet, Unreadable }
import ./wording { describe_columns, quote_all }

// The reasons are sentences for the operator.
pub type Verdict = fits(Reading) | doubtful(reasons: List<Text>)

pub fn judge(file: Sheet, shop: Ledger, arrived: Date) -> Verdict {
  // Without a person, a shop gets no profile, and what its profile has established doesn't change.
  claim if result is :fits(found) { shop.format is some(known) and keeps(found.format, known) }
  claim if result is :fits(_) {
    shop.format is some(known) and file.separator == known.separator and file.names == known.names
  }

  // Its figures are its own cells', read as the profile says, and its dates are in the profile's
  // style.
  claim if result is :fits(found) {
    shop.format is some(known)
      and reading.convert(file, known.plan) returns converted
      and identical(converted, found)
      and every row in file.rows {
        dates.style(row.cells[known.plan.date_column]) == known.date_style
      }
  }

  // A file in the profile's layout that can be read is held if it raises a doubt, and only then.
  claim if shop.format is some(known)
      and file.separator == known.separator
      and file.names == known.names {
    if reading.convert(file, known.plan) returns found {
      (result is :fits(_)) == raises_no_doubt(file, found, known, shop, arrived)
    }
  }

  // No day goes in by itself that's in the future, or over five times off every figure of its
  // till's, or of the shop's days if it has no till.
  claim if result is :fits(found) {
    every slot, fils in found.figures {
      slot.day <= arrived and any other, figure in shop.rows() {
        other.till == slot.till and doubts.is_like(fils, figure.fils)
      }
    }
  }

  // Nor does a till that isn't in tills.csv, since it may be another one renamed.
  claim if result is :fits(found) {
    every slot, _ in found.figures {
      slot.till is none or any other, _ in shop.till_figures() { other.till == slot.till }
    }
  }

  // Nor does a day that would be usual in the other unit, unless it repeats the table's figure.
  claim every unit: money.Unit {
    if result is :fits(found) and shop.format is some(known) and unit != known.plan.unit {
      if reading.convert(file, reading.Plan { ..known.plan, unit }) returns rival {
        every slot, fils in rival.figures {
          if doubts.norms(shop).of(slot.till).usual is some(usual) and doubts.is_like(fils, usual) {
            shop.rows().get(slot)?.fils == found.figures.get(slot)
          }
        }
      }
    }
  }

  // Nor does one from long before all that the shop has sent.
  claim if result is :fits(found) and shop.days().min() is some(first) {
    every day in found.days() { time.days_between(day, first) <= 366 }
  }

  claim if result is :doubtful(reasons) { reasons.size > 0 }

  known = shop.format else return :doubtful(["This shop has no accepted file to compare it with."])
  changes = layout_changes(file, known)
  if not changes.is_empty() { return :doubtful(changes) }

  found = reading.convert(file, known.plan) catch e {
    return match e {
      Unreadable(problem) => :doubtful([problem.why])
      Ambiguity(kind) => :doubtful([copy kind.why])
    }
  }

  var reasons = List<Text>()
  if known.is_in_doubt {
    reasons.push("A file in another layout was corrected, and this one may have the same mistake.")
  }

  if found.format.date_style != known.date_style {
    reasons.push("Its dates are written {found.format.date_style}, and not {known.date_style}.")
  }

  if known.ends_with_line_break and not file.ends_with_line_break {
    reasons.push("Its last line isn't finished, so the upload may have been cut off.")
  }

  if money.seems_to_group(file.column(known.plan.amount_column), known.plan.mark) {
    reasons.push(
      "Some of its amounts would have three decimal places and some none. "
        + "The decimal mark may have changed."
    )
  }

  if known.plan.tills is none and doubts.about_till_column(file) is some(doubt) {
    reasons.push(doubt)
  }

  if known.plan.day_end is none
      and doubts.about_late_night(file, found.format.plan) is some(doubt) {
    reasons.push(doubt)
  }

  new_tills = doubts.new_tills(found.figures, shop)
  if not new_tills.is_empty() {
    reasons.push(
      "It has {if new_tills.size == 1 { "a new till" } else { "new tills" }}, {quote_all(new_tills)}. "
        + "A till that has only been renamed would count twice."
    )
  }

  if doubts.about_dates(file, known.plan.dating(), found.days(), shop, arrived) is some(doubt) {
    reasons.push(doubt)
  }

  if doubts.about_amounts(found.figures, shop) is some(doubt) { reasons.push(doubt) }
  if doubts.about_unit(file, known.plan, found, shop) is some(doubt) { reasons.push(doubt) }
  if doubts.about_decimal_places(file, found.format.plan, shop) is some(doubt) {
    reasons.push(doubt)
  }

  if reasons.is_empty() { :fits(found) } else { :doubtful(reasons) }
}

spec fn raises_no_doubt(
  file: Sheet,
  found: Reading,
  known: Format,
  shop: Ledger,
  arrived: Date,
) -> Bool {
  not known.is_in_doubt
    and found.format.date_style == known.date_style
    and (file.ends_with_line_break or not known.ends_with_line_break)
    and not money.seems_to_group(file.column(known.plan.amount_column), known.plan.mark)
    and doubts.about_dates(file, known.plan.dating(), found.days(), shop, arrived) is none
    and (known.plan.tills is not none or doubts.about_till_column(file) is none)
    and (known.plan.day_end is not none or doubts.about_late_night(file, found.format.plan) is none)
    and doubts.new_tills(found.figures, shop).is_empty()
    and doubts.about_amounts(found.figures, shop) is none
    and doubts.about_unit(file, known.plan, found, shop) is none
    and not doubts.has_new_decimal_places(file, found.format.plan, shop)
}

spec fn keeps(now: Format, was: Format) -> Bool {
  (now.separator == was.separator and now.names == was.names and now.date_style == was.date_style)
    and now.plan.date_column == was.plan.date_column
    and now.plan.amount_column == was.plan.amount_column
    and now.plan.unit == was.plan.unit
    and now.plan.tills == was.plan.tills
    and now.plan.day_end == was.plan.day_end
    and (was.plan.order is none or now.plan.order == was.plan.order)
    and (was.plan.mark is none or now.plan.mark == was.plan.mark)
}

fn layout_changes(file: Sheet, known: Format) -> List<Text> {
  var changes = List<Text>()
  if file.separator != known.separator {
    changes.push("It's separated by {file.separator.label}, and not by {known.separator.label}.")
  }

  if file.names != known.names {
    changes.push(
      "It has {describe_columns(file.names)}, where it used to have {describe_columns(known.names)}."
    )
  }

  changes
}
