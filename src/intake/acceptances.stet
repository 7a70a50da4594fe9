// Takes the files that a person has dragged into accept/, from held/, duplicates/ or archive/.
part of intake

// Takes the files in the order they were dragged, whichever folders they're in, since each may
// change the profile that the next goes by.
fn Intake.take_acceptances(edit self) {
  for (file, given) in @dragged_into([]).sorted_by(((file, _)) => file.arrival) {
    path = "{file.folder}/{file.name}"
    {
      if delivery.parse(file.name) is some(named) {
        if @behind.has(named.shop) { continue }
        @reserve_numbers(named.shop, named.number)  // It may have been outside FOLDER at the start.
      }

      if @readiness(path) != :ready { continue }
      if @recognize(file.name) is some(upload) {
        @accept_file(file.folder, file.name, upload, given)
      } else if delivery.is_note(file.name) {
        @site.top.remove(path)  // It was dragged along with its file.
      } else {
        @complain("{path} is ignored: it hasn't the name of a held file")
      }
    } catch e {
      @report(e)
    }
  }
}

// Lists the files in one folder below accept/, and in the folders inside it.
fn Intake.dragged_into(edit self, below: [Text]) -> List<(Waiting, Answers)> {
  folder = (["accept"] + below).join("/")
  given = answers.parse(below.map(name => name[..])) else {
    @complain("{folder} is ignored: it isn't named for an answer")
    return []
  }

  var files = @files_in(folder).map(file => (file, given))
  for entry in @site.top.list(folder) {
    if entry.stat.kind is :folder {
      files.append(@dragged_into(below + [entry.name])) catch e { @report(e) }
    }
  }

  files
}

fn Intake.accept_file(edit self, folder: Str, name: Str, upload: Delivery, given: Answers) {
  proved require not @behind.has(upload.shop)

  // What's posted is the reading of this very file, with the person's answers.
  claim never uses Ledger.post except [Intake.post_accepted, Intake.judge_again]
  claim before Intake.post_accepted(_, _, posted, found) {
    posted == upload
      and last Site.read_sheet(_, path) returned read
      and path == "{folder}/{name}"
      and last accept.resolve_delivery(read, given, _, upload) returned resolved
      and identical(resolved, found)
  }

  // A correction that was cut off is finished before the profile can change again.
  claim before Intake.post_accepted { Intake.judge_again(_, upload.shop) returned _ }

  @judge_again(upload.shop)
  file = @site.read_sheet("{folder}/{name}", @max_bytes) catch Unreadable(problem) {
    return @send_back(folder, name, upload, problem.why, none)
  }

  var shop = @ledger_of(upload.shop)
  shop.recover_reading(upload.number, file)
  found = accept.resolve_delivery(file, given, shop, upload) catch e {
    why = match e {
      Unreadable(problem) => problem.why
      Question(question) => question.why
    }

    return @send_back(folder, name, upload, why, file)
  }

  earlier_days = Set.of(@ledgers[upload.shop].days())
  @post_accepted(shop, upload, found, given)
  Log.line("accepted {name}")
  @archive(folder, name, upload)
  @judge_again(upload.shop)
  for day in earlier_days.difference(Set.of(@ledgers[upload.shop].days())) {
    Log.line("withdrew {day}, for which {upload.shop} now has no figure")
  }
}

// One save has both the new reading and the withdrawal of all that followed the old one.
fn Intake.post_accepted(
  edit self,
  take shop: Ledger,
  upload: Delivery,
  found: Reading,
  given: Answers,
) {
  proved require shop.has_recovered(@ledger_of(upload.shop), upload.number)
  proved require shop.leaves_nothing_open(upload.number, found.format)

  claim never uses Ledger.post except [Ledger.accept]
  claim before Site.save_ledger(_, name, saved) {
    name == upload.shop and saved.has_accepted(old shop, upload.number, found)
  }

  claim before Site.save_ledger(_, _, saved) {
    if (old self).ledger_of(upload.shop).is_fresh(upload.number) { saved.format == found.format }
  }

  // The shop's next files take a correction, or none goes in by itself.
  claim before Site.save_ledger(_, _, saved) {
    saved.has_taken_correction(old shop, upload.number, found.format)
  }

  claim if succeeds { Site.save_ledger returned _ }

  shop.accept(upload.number, found, given)
  @save_figures(upload.shop, shop)
}

// Returns a file that couldn't be accepted to where it came from.
fn Intake.send_back(self, folder: Str, name: Str, upload: Delivery, why: Str, file: read Sheet?) {
  if @is_accepted(upload) {
    Log.line("{name} keeps its earlier reading: {system.unquoted_line(why)}")
    @archive(folder, name, upload)
  } else {
    @hold(folder, name, upload, ["It came back from {folder}/. {why}"], file)
  }
}
