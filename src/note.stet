// The note that's kept beside a held file. It says why the file is held, and shows what each way of
// accepting it would put in the table.
import time { Date }
import ./accept { Question }
import ./answers { Answers }
import ./delivery { Delivery }
import ./doubts
import ./ledger { Ledger }
import ./money
import ./reading { Reading, Tills }
import ./sheet { Sheet, Unreadable }
import ./wording { column_label, quote, quote_all }

// A file with many columns has too many readings to try or to list. Each answer about tills gets
// this many trials, so that one doesn't crowd out the others.
const max_trials = 24
const max_trials_in_all = 3 * max_trials
const days_shown = 5

// `folders` are those that the text tells the operator to drag the file into.
pub data Note { text: Text, folders: List<Text> }

// `file` is none if it couldn't be split into rows.
pub fn write(upload: Delivery, reasons: [Text], file: read Sheet?, shop: Ledger) -> Note {
  var text = "Delivery {upload.number} from {quote(upload.shop)} arrived on {upload.arrived}.\n\n"
  text.add("Why it's held:\n")
  for reason in reasons { text.add("- {reason}\n") }

  outlook = if file is some(rows) { explore(rows, upload, shop) } else { Outlook {} }
  for question in outlook.questions.filter(question => not is_given(question, reasons)) {
    text.add("- {question}\n")
  }

  if outlook.choices.is_empty() and not outlook.is_partial {
    if outlook.obstacle is some(why) and not is_given(why, reasons) { text.add("- {why}\n") }
    text.add("\nIt can't be accepted as it is. Ask the shop to send it again.\n")
    return Note { text, folders: [] }
  }

  text.add("\nTo accept it, drag it into the folder whose figures are right:\n")
  for (given, found) in outlook.choices {
    text.add("\n{given.path()}/\n{preview(found, upload, shop)}")
  }

  if outlook.is_partial {
    text.add("\nIt has more readings. To choose one, make a folder such as ")
    text.add("accept/date-column-1/amount-column-2/.\n")
  }

  Note { text, folders: outlook.choices.map(((given, _)) => given.path()) }
}

fn is_given(why: Str, reasons: [Text]) -> Bool { reasons.any(reason => reason.ends_with(why)) }

data Outlook {
  choices: List<(Answers, Reading)> = [],
  questions: List<Text> = [],
  obstacle: Text? = none,  // Why the first reading that failed did so.
  is_partial: Bool = false,
}

// Tries accepting the file, with each answer to each question that comes up.
fn explore(file: Sheet, upload: Delivery, shop: Ledger) -> Outlook {
  var outlook = Outlook {}, untried: List<Answers> = [Answers {}], trials = Map<Tills?, Int>()
  while untried.pop() is some(given) {
    if trials.get(given.tills) == max_trials or trials.values().sum() == max_trials_in_all {
      outlook.is_partial = true
      continue
    }

    trials.increment(given.tills)
    found = accept.resolve_delivery(file, given, shop, upload) catch e {
      match e {
        Unreadable(problem) => if outlook.obstacle is none { outlook.obstacle = problem.why }
        Question(question) => {
          _ = outlook.questions.push_unique(question.why)
          untried.append(question.choices.reversed())
        }
      }

      continue
    }

    outlook.choices.push((given, found))
  }

  outlook
}

fn preview(found: Reading, upload: Delivery, shop: Ledger) -> Text {
  plan = found.format.plan
  var text = "  Dates are in {column_label(found.format.names, plan.date_column)}, "
  text.add("and {plan.unit.name} in {column_label(found.format.names, plan.amount_column)}.\n")
  new_tills = doubts.new_tills(found.figures, shop)
  if plan.till_column() is some(column) {
    text.add("  Tills are in {column_label(found.format.names, column)}")
    text.add(if new_tills.is_empty() { ".\n" } else { ". New: {quote_all(new_tills)}.\n" })
  }

  var sent = Map<Date, i128>()
  for slot, fils in found.figures { sent.get_or_insert(slot.day, 0) += fils }
  (before, after) = (shop.totals(), shop.totals_with(upload.number, found))

  // Any one of the days may show that a new till is counted twice.
  days = sent.keys().sorted()
  shown = if new_tills.is_empty() { days_shown } else { days.size }
  for day in days.first_items(shown) {
    total = after[day].fils
    effect = match before.get(day) {
      some(was) if was.delivery > upload.number and was.fils == total =>
        ", not used, since delivery {was.delivery} is later"
      some(was) if total != sent[day] =>
        ", and the day would total {money.show(total)}, in place of {money.show(was.fils)}"
      some(was) => ", in place of {money.show(was.fils)}"
      none => ""
    }

    text.add("  {day}  {money.show(sent[day])}{effect}\n")
  }

  if days.size > shown {
    text.add("  and {days.size - shown} more, up to {days[days.size - 1]}\n")
  }

  text
}
