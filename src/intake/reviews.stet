// Judges a delivery that no person has accepted, and moves it to archive/ or held/.
part of intake

fn Intake.review(edit self, folder: Str, name: Str, upload: Delivery) {
  claim before Ledger.post(_, number, posted, by_person) {
    last judge.judge returned :fits(posted) and number == upload.number and not by_person
  }

  // It's this file that's judged, and just its figures are added to what's saved.
  claim before judge.judge(file, shop, arrived) {
    last Site.read_sheet(_, path) returned read
      and read == file
      and path == "{folder}/{name}"
      and identical(
        shop,
        (old self).ledger_of(upload.shop).without_suspects().for_delivery(upload.number),
      )
      and arrived == upload.arrived
  }

  claim before Site.save_ledger(_, shop, saved) {
    last judge.judge returned :fits(found)
      and shop == upload.shop
      and saved.has_converted((old self).ledger_of(shop), upload.number, found)
  }

  // It's only archived once its figures are saved, and not entered again after that.
  claim before Intake.archive {
    (old self).is_accepted(upload) or Site.save_ledger returned _
  }

  claim if (old self).is_accepted(upload) { Site.save_ledger never called }

  claim if judge.judge returned :doubtful(_) { Site.save_ledger never called }

  if @is_accepted(upload) { return @archive(folder, name, upload) }
  file = @site.read_sheet("{folder}/{name}", @max_bytes) catch Unreadable(problem) {
    return @hold(folder, name, upload, [problem.why], none)
  }

  match @verdict_on(file, upload) {
    :doubtful(reasons) => @hold(folder, name, upload, reasons, file)
    :fits(found) => {
      var shop = @ledger_of(upload.shop)
      shop.post(upload.number, found, by_person: false)
      @save_figures(upload.shop, shop)
      Log.line("converted {name}")
      @archive(folder, name, upload)
    }
  }
}

// A mistaken figure mustn't help a file to fit, so the suspects' are left out. And a file that a
// correction has withdrawn is judged by its own format.
fn Intake.verdict_on(self, file: Sheet, upload: Delivery) -> Verdict {
  shop = @ledger_of(upload.shop).without_suspects().for_delivery(upload.number)
  judge.judge(file, shop, upload.arrived)
}

fn Intake.archive(self, folder: Str, name: Str, upload: Delivery) {
  note_path = "held/{upload.shop}/{upload.note_name()}"
  if @site.top.exists(note_path) { @site.top.remove(note_path) }
  archived = "archive/{upload.shop}"
  if folder != archived { @site.move("{folder}/{name}", archived, name) }
}

fn Intake.hold(self, folder: Str, name: Str, upload: Delivery, reasons: [Text], file: read Sheet?) {
  // No file reaches held/ before its note.
  claim before Site.move { io.Folder.save returned _ }

  // The note shows what accepting the file would do to the table, so the suspects' figures stay in.
  written = note.write(upload, reasons, file, @ledgers[upload.shop])
  held = "held/{upload.shop}"
  for needed in written.folders + [held] { @site.top.make_folders(needed) }
  @site.top.save("{held}/{upload.note_name()}", written.text)
  if folder == held { return }
  @site.move("{folder}/{name}", held, name)
  Log.line("held {name}: {system.unquoted_line(reasons.join(" "))}")
}
