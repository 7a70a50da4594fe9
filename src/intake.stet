// One pass over the folders, which deals with every file that's waiting. Each step saves what it
// has decided before it moves the file, so a pass can be cut off anywhere and run again.
import file_details
import io
import system
import tasks
import unix
import ./dates
import ./delivery { Delivery }
import ./judge
import ./ledger { Ledger }
import ./note
import ./sheet { Sheet, Unreadable }
import ./site { Site }

pub data Options { max_bytes: Size }

pub type Intake {
  site: Site,
  options: Options,
  ledgers: Map<Text, Ledger>,  // These are as they were last saved.
  // A complaint is logged once for as long as it lasts, and not in every pass.
  complaints: Set<Text> = Set(),
  earlier_complaints: Set<Text> = Set(),
  pub readonly has_failed: Bool = false,  // Something in the last pass has to be tried again.
}

pub fn Intake.new(take home: Site, options: Options) -> Intake {
  ledgers = home.load_ledgers()
  Intake { site: home, options, ledgers }
}

pub fn Intake.run_pass(edit self) {
  @earlier_complaints = replace(edit @complaints, Set())
  @has_failed = false
  @site.make_folders() catch e { @report(e) }
  @resume_working() catch e { @report(e) }
  @take_all_uploads() catch e { @report(e) }
}

fn Intake.complain(edit self, message: LogLine) {
  text = "{message}"
  if not @earlier_complaints.has(text) and not @complaints.has(text) { Log.line(message) }
  _ = @complaints.add(text)
}

// Trouble with one file or shop doesn't stop the others.
fn Intake.report(edit self, failure: io.Error) {
  if tasks.is_canceled() { return }
  @has_failed = true
  @complain("{failure}")
}

fn Intake.ledger_of(self, shop: Str) -> Ledger { @ledgers.get(shop) else Ledger.new() }

fn Intake.save(edit self, shop: Str, take changed: Ledger) {
  @site.save_ledger(shop, changed)
  @ledgers[shop] = changed
}

// Returns the delivery that a file's name stands for, if this watcher gave that name.
fn Intake.recognize(self, name: Str) -> Delivery? {
  upload = try delivery.parse(name)
  shop = try @ledgers.get(upload.shop)
  if 1 <= upload.number <= shop.last_number { upload } else { none }
}

fn Intake.resume_working(edit self) {
  for name in @site.names("working") {
    upload = @recognize(name) else continue
    @review("working", name, upload) catch e { @report(e) }
  }
}

fn Intake.take_all_uploads(edit self) {
  for shop in @site.names("inbox") {
    if tasks.is_canceled() { return }
    @take_uploads(shop) catch e { @report(e) }
  }
}

fn Intake.take_uploads(edit self, shop: Str) {
  folder = "inbox/{shop}"
  if not delivery.is_shop_name(shop) or @site.top.stat(folder)?.kind != :folder {
    return @complain("{folder} is ignored: it isn't a shop's folder")
  }

  for (name, _) in @files_by_arrival(folder) {
    var numbered = @ledger_of(shop)
    upload = Delivery {
      shop,
      number: numbered.issue_number(),
      arrived: dates.day_in_dubai(Clock.now()),
    }

    @save(shop, numbered)
    new_name = upload.file_name(name)
    @site.move("{folder}/{name}", "working", new_name)
    @review("working", new_name, upload)
  }
}

// A sender can set a file's modification time, but not the time of its last change.
fn Intake.files_by_arrival(edit self, folder: Str) -> List<(Text, unix.Metadata)> {
  var files = List<(Text, unix.Metadata)>()
  for name in @site.names(folder) {
    path = "{folder}/{name}"
    metadata = file_details.metadata_in(@site.top, path) else continue
    if metadata.kind is :file {
      files.push((name, metadata))
    } else {
      @complain("{path} is ignored: it isn't a regular file")
    }
  }

  files.sorted_by(((_, metadata)) => (metadata.changed, metadata.modified))
}

fn Intake.read_sheet(self, path: Str) -> Sheet {
  contents = @site.top.read(path, @options.max_bytes) catch e {
    match e.reason {
      :too_large => fail Unreadable { why: "It's larger than --max-megabytes allows." }
      :denied => fail Unreadable { why: "The watcher has no permission to read it." }
      else => fail e
    }
  }

  sheet.parse(contents)
}

// Judges a delivery that nobody has accepted.
fn Intake.review(edit self, folder: Str, name: Str, upload: Delivery) {
  file = @read_sheet("{folder}/{name}") catch Unreadable(problem) {
    return @hold(folder, name, upload, [problem.why], none)
  }

  if judge.judge(file, @ledger_of(upload.shop), upload.arrived) is :doubtful(reasons) {
    @hold(folder, name, upload, reasons, file)
  }
}

fn Intake.hold(self, folder: Str, name: Str, upload: Delivery, reasons: [Text], file: read Sheet?) {
  held = "held/{upload.shop}"
  written = note.write(upload, reasons, file, @ledger_of(upload.shop))
  @site.top.make_folders(held)
  @site.top.save("{held}/{upload.note_name()}", written.text)
  @site.move("{folder}/{name}", held, name)
  Log.line("held {name}: {system.unquoted_line(reasons.join(" "))}")
}
