// What follows an acceptance: the files that it has withdrawn and the held ones are judged again,
// and the log names those that a person should look at.
part of intake

// Judges a shop's held files again, if a person has accepted one since they were last judged.
fn Intake.reopen(edit self, shop: Str) {
  if not @ledgers[shop].must_reopen { return }
  @judge_again(shop)

  // One that's let in may show the date order that an earlier one was waiting for.
  loop {
    accepted_before = @ledgers[shop].accepted.size
    for (name, upload) in @deliveries_in("held", shop) { @review("held/{shop}", name, upload) }
    if @ledgers[shop].accepted.size == accepted_before { break }
  }

  @name_suspects(shop)
  var reopened = @ledger_of(shop)
  reopened.finish_reopening()
  @save(shop, reopened)
}

// Judges the files whose figures a correction has withdrawn. Those that fit stay in the archive.
fn Intake.judge_again(edit self, shop: Str) {
  if @ledgers[shop].to_judge_again.is_empty() { return }
  if @has_failed { @site.sync_folders() }  // An earlier try may have left a move unfinished.
  for (name, upload) in @deliveries_in("archive", shop) {
    if not @ledgers[shop].to_judge_again.has(upload.number) { continue }
    Log.line("judging {name} again")
    @review("archive/{shop}", name, upload)
  }

  held = Set.of(@deliveries_in("held", shop).map(((_, upload)) => upload.number))
  for number in @ledgers[shop].to_judge_again.difference(held) {
    Log.line("withdrew delivery {number} from {shop}, whose file isn't in archive/ to be judged")
  }

  var judged = @ledger_of(shop)
  judged.finish_judging_again()
  @save(shop, judged)
}

fn Intake.name_suspects(self, shop: Str) {
  (forerunners, suspects) = (@ledgers[shop].forerunners, @ledgers[shop].suspects)
  if forerunners.is_empty() and suspects.is_empty() { return }
  names = Map.of(@deliveries_in("archive", shop), ((name, upload)) => (upload.number, name))
  for number in forerunners.keys().sorted() + suspects.difference(forerunners).keys().sorted() {
    name = names.get(number) else "delivery {number} from {shop}"
    why: LogLine = if forerunners.has(number) {
      "it's the first of the older files with the mistaken reading, and the file to correct if they're wrong too"
    } else {
      "a person accepted it with the mistaken reading, which it keeps"
    }

    Log.line("look at {name}: {why}")
  }
}
