// What a person's acceptance changes in the shop's other readings: its profile, and those of the
// files that a correction has withdrawn.
part of history

pub type Amendment {
  was: Format?,  // This is how the accepted file had been read.
  now: Format,
  affirmed: List<Choice>,  // The person chose these for the shop, and not to correct the file.
}

// How some deliveries that a correction has withdrawn are to be read, until they go in again.
pub type KeptFormat {
  pub readonly format: Format,
  pub numbers: List<Int>,
  corrected: List<Choice> = [],  // Corrections have changed these choices in the format.
}

pub KeptFormat is Json

// A file that has never gone in makes every choice anew.
pub fn Amendment.first(now: Format) -> Amendment {
  Amendment { was: none, now, affirmed: Choice.all }
}

// The folders that name a file's own choices only affirm them if it stands, and isn't corrected.
// The file that was accepted last affirms nothing, since a pass that's cut off accepts it again.
pub fn History.amendment(
  self,
  number: Int,
  was: Format?,
  now: Format,
  given: Answers,
) -> Amendment {
  claim result.was == was and result.now == now
  claim if was is some(own) and any choice in Choice.all { changes(choice, own.plan, now.plan) } {
    result.affirmed.is_empty()
  }

  affirms = @has(number)
    and @batches.last_where(batch => batch.by_person)?.numbers.has(number) != true
    and was is some(own)
    and not Choice.all.any(choice => is_changed(choice, own.plan, now.plan))
  Amendment { was, now, affirmed: Choice.all.filter(choice => affirms and is_named(choice, given)) }
}

fn is_named(choice: Choice, given: Answers) -> Bool {
  match choice {
    :date_column => given.date_column is not none
    :order => given.order is not none
    :amount_column => given.amount_column is not none
    :mark => given.mark is not none
    :unit => given.unit is not none
    :tills => given.tills is not none
    :day_end => given.day_end is not none
  }
}

// Returns the formats that these deliveries have, to keep when they leave the history.
pub fn History.formats_of(self, numbers: Set<Int>) -> List<KeptFormat> {
  all = @batches.map(batch => KeptFormat {
    format: batch.format,
    numbers: batch.numbers.filter(number => numbers.has(number)),
  })

  all.filter(group => not group.numbers.is_empty())
}

// The accepted file sets the profile, unless that would undo another choice.
pub fn Amendment.profile_after(self, profile: Format) -> Format {
  claim every choice: Choice {
    @corrects(choice, profile) or @affirmed.has(choice) or is_carried(choice, profile, result)
  }

  claim if @was is some(was) and was.names == @now.names and stays_chosen(was.plan, @now.plan) {
    takes_correction(was, @now, profile, result)
  }

  mistakes = @mistakes_in(profile)
  if Choice.all.all(
    choice => mistakes.has(choice) or @affirmed.has(choice) or has_choice(choice, @now, profile)
  ) {
    return @now
  }

  @apply(profile, mistakes, @affirmed)
}

// A later acceptance may settle a corrected choice in another way, as for any held file.
pub fn KeptFormat.amended(self, amendment: Amendment) -> KeptFormat {
  claim result.numbers == @numbers
  claim every choice: Choice {
    result.corrected.has(choice) == (@corrected.has(choice) or amendment.corrects(choice, @format))
  }

  claim every choice: Choice {
    result.corrected.has(choice) or is_carried(choice, @format, result.format)
  }

  mistakes = amendment.mistakes_in(@format)
  settled = amendment.affirmed.filter(choice => @corrected.has(choice))
  KeptFormat {
    format: amendment.apply(@format, mistakes, settled),
    numbers: @numbers,
    corrected: Choice.all.filter(choice => @corrected.has(choice) or mistakes.has(choice)),
  }
}

fn Amendment.mistakes_in(self, format: Format) -> List<Choice> {
  claim every choice: Choice { result.has(choice) == @corrects(choice, format) }

  was = @was else return []
  Choice.all.filter(choice => has_mistake(choice, format, was, @now))
}

// A mistake is followed into another layout, which is then in doubt until one of its own files is
// accepted with the same choices.
fn Amendment.apply(self, format: Format, mistakes: [Choice], affirmed: [Choice]) -> Format {
  claim every choice: Choice {
    mistakes.has(choice) or affirmed.has(choice) or is_carried(choice, format, result)
  }

  has_layout = format.separator == @now.separator
    and format.names == @now.names
    and (format.date_style == @now.date_style or @was?.date_style == format.date_style)
  if not has_layout {
    is_in_doubt = format.is_in_doubt or not mistakes.is_empty()
    return Format { ..with_choices(format, mistakes, @now), is_in_doubt }
  }

  taken = with_choices(format, mistakes + affirmed, @now)
  filled = Format { ..taken, plan: @fill(taken.plan) }
  agrees =
    Choice.all.all(choice => has_choice(choice, filled, @now) or has_choice(choice, @now, filled))
  Format { ..filled, is_in_doubt: format.is_in_doubt and not agrees }
}

// Settles what a plan for the accepted file's layout has left open.
fn Amendment.fill(self, take plan: Plan) -> Plan {
  now = @now.plan
  if plan.date_column == now.date_column { plan.order = plan.order else now.order }
  if plan.amount_column == now.amount_column and plan.unit == now.unit {
    plan.mark = plan.mark else now.mark
  }

  if now.tills == :no_tills { plan.tills = plan.tills else now.tills }
  if now.day_end == 0 { plan.day_end = plan.day_end else now.day_end }
  plan
}

// Makes these choices as `source` does. A column stays if the format has none of the other's name.
fn with_choices(format: Format, choices: [Choice], source: Format) -> Format {
  chosen = source.plan
  var plan = format.plan, date_style = format.date_style
  if choices.has(:date_column) and find_column(format, source, chosen.date_column) is some(column) {
    plan.date_column = column
    date_style = source.date_style
  }

  if choices.has(:amount_column) {
    plan.amount_column = find_column(format, source, chosen.amount_column) else plan.amount_column
  }

  if choices.has(:tills) {
    match chosen.tills {
      some(:column(till)) => if find_column(format, source, till) is some(column) {
        plan.tills = :column(column)
      }
      some(:no_tills) => plan.tills = :no_tills
      none => {}
    }
  }

  if choices.has(:order) { plan.order = chosen.order else plan.order }
  if choices.has(:mark) { plan.mark = chosen.mark else plan.mark }
  if choices.has(:day_end) { plan.day_end = chosen.day_end else plan.day_end }
  if choices.has(:unit) and plan.unit != chosen.unit {
    plan.unit = chosen.unit

    // A mark that was only seen in dirhams would let 30000.00 pass for fils.
    if chosen.unit is :fils and chosen.mark is none { plan.mark = none }
  }

  Format { ..format, plan, date_style }
}

fn find_column(format: Format, other: Format, other_column: Size) -> Size? {
  if format.names == other.names { return other_column }
  name = other.names[other_column]
  format.names.find_where(own => not own.is_empty() and own.equals_no_case_ascii(name))
}

// Returns whether `format` makes this choice as `other` does, if that has made it.
fn has_choice(choice: Choice, format: Format, other: Format) -> Bool {
  claim result == is_repeated(choice, other, format)

  (plan, made) = (format.plan, other.plan)
  match choice {
    :date_column => columns.is_same(format.names, plan.date_column, other.names, made.date_column)
    :order => made.order is none or plan.order == made.order
    :amount_column =>
      columns.is_same(format.names, plan.amount_column, other.names, made.amount_column)
    :mark => made.mark is none or plan.mark == made.mark
    :unit => plan.unit == made.unit
    :tills => has_same_tills(format, other) and (made.tills is none or plan.tills is not none)
    :day_end => plan.day_end == made.day_end or (made.day_end is none and plan.day_end == 0)
  }
}
