// Decides whether an upload fits its shop's profile.
import time { Date }
import ./dates
import ./doubts
import ./ledger { Ledger }
import ./money
import ./reading { Ambiguity, Format, Reading }
import ./sheet { Sheet, Unreadable }

// The reasons are sentences for the operator.
pub type Verdict = fits(Reading) | doubtful(reasons: List<Text>)

pub fn judge(file: Sheet, shop: Ledger, arrived: Date) -> Verdict {
  // Without a person, a shop gets no profile, and what its profile has established doesn't change.
  claim if result is :fits(found) { shop.format is some(known) and keeps(found.format, known) }
  claim if result is :fits(_) {
    shop.format is some(known) and file.separator == known.separator and file.names == known.names
  }

  // No file goes in by a profile that a correction has left in doubt.
  claim if shop.format is some(known) and known.is_in_doubt { result is :doubtful(_) }

  // Its figures are its own cells', read as the profile says, and its dates are in the profile's
  // style.
  claim if result is :fits(found) {
    shop.format is some(known)
      and reading.convert(file, known.plan) returns converted
      and identical(converted, found)
      and every row in file.rows {
        dates.style(row.cells[known.plan.date_column]) == known.date_style
      }
  }

  // A file in the profile's layout that can be read is held if it raises a doubt, and only then.
  claim if shop.format is some(known)
      and file.separator == known.separator
      and file.names == known.names {
    if reading.convert(file, known.plan) returns found {
      (result is :fits(_)) == raises_no_doubt(file, found, known, shop, arrived)
    }
  }

  // No day goes in by itself that's in the future, or over five times off every figure of its
  // till's, or of the shop's days if it has no till.
  claim if result is :fits(found) {
    every slot, fils in found.figures {
      slot.day <= arrived and any other, figure in shop.rows() {
        other.till == slot.till and doubts.is_like(fils, figure.fils)
      }
    }
  }

  // Nor does a till that isn't in tills.csv, since it may be another one renamed.
  claim if result is :fits(found) {
    every slot, _ in found.figures {
      slot.till is none or any other, _ in shop.till_figures() { other.till == slot.till }
    }
  }

  // Nor does a day that would be usual in the other unit, unless it repeats the table's figure.
  claim every unit: money.Unit {
    if result is :fits(found) and shop.format is some(known) and unit != known.plan.unit {
      if reading.convert(file, reading.Plan { ..known.plan, unit }) returns rival {
        every slot, fils in rival.figures {
          if doubts.norms(shop).of(slot.till).usual is some(usual) and doubts.is_like(fils, usual) {
            shop.rows().get(slot)?.fils == found.figures.get(slot)
          }
        }
      }
    }
  }

  // Nor does one from long before all that the shop has sent.
  claim if result is :fits(found) and shop.days().min() is some(first) {
    every day in found.days() { time.days_between(day, first) <= 366 }
  }

  claim if result is :doubtful(reasons) { reasons.size > 0 }

  known = shop.format else return :doubtful(["This shop has no accepted file to compare it with."])
  changes = raised([doubts.about_separator(file, known), doubts.about_columns(file, known)])
  if not changes.is_empty() { return :doubtful(changes) }

  found = reading.convert(file, known.plan) catch e {
    return match e {
      Unreadable(problem) => :doubtful([problem.why])
      Ambiguity(kind) => :doubtful([copy kind.why])
    }
  }

  reasons = raised([
    doubts.about_correction(known),
    doubts.about_date_style(found.format, known),
    doubts.about_last_line(file, known),
    doubts.about_mark(file, known.plan),
    doubts.about_till_column(file, known.plan.tills),
    doubts.about_late_night(file, found.format.plan),
    doubts.about_new_tills(found.figures, shop),
    doubts.about_dates(file, known.plan.dating(), found.days(), shop, arrived),
    doubts.about_amounts(found.figures, shop),
    doubts.about_unit(file, known.plan, found, shop),
    doubts.about_decimal_places(file, found.format.plan, shop),
  ])

  if reasons.is_empty() { :fits(found) } else { :doubtful(reasons) }
}

fn raised(checks: [Text?]) -> List<Text> {
  claim result.is_empty() == every doubt in checks { doubt is none }

  checks.filter_map(doubt => doubt)
}

spec fn raises_no_doubt(
  file: Sheet,
  found: Reading,
  known: Format,
  shop: Ledger,
  arrived: Date,
) -> Bool {
  not known.is_in_doubt
    and found.format.date_style == known.date_style
    and (file.ends_with_line_break or not known.ends_with_line_break)
    and not money.seems_to_group(file.column(known.plan.amount_column), known.plan.mark)
    and doubts.about_dates(file, known.plan.dating(), found.days(), shop, arrived) is none
    and (known.plan.tills is not none or doubts.about_till_column(file, chosen: none) is none)
    and (known.plan.day_end is not none or doubts.about_late_night(file, found.format.plan) is none)
    and doubts.new_tills(found.figures, shop).is_empty()
    and doubts.about_amounts(found.figures, shop) is none
    and doubts.about_unit(file, known.plan, found, shop) is none
    and not doubts.has_new_decimal_places(file, found.format.plan, shop)
}

spec fn keeps(now: Format, was: Format) -> Bool {
  (now.separator == was.separator and now.names == was.names and now.date_style == was.date_style)
    and now.plan.date_column == was.plan.date_column
    and now.plan.amount_column == was.plan.amount_column
    and now.plan.unit == was.plan.unit
    and now.plan.tills == was.plan.tills
    and now.plan.day_end == was.plan.day_end
    and (was.plan.order is none or now.plan.order == was.plan.order)
    and (was.plan.mark is none or now.plan.mark == was.plan.mark)
}
