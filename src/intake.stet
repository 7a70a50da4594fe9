// One pass over the folders, which deals with every file that's waiting. Each step saves what it
// has decided before it moves the file, so a pass can be cut off anywhere and run again.
part intake/acceptances, intake/reopening, intake/restores, intake/reviews, intake/uploads

import file_details
import io
import system
import tasks
import unix
import ./accept { Question }
import ./answers { Answers }
import ./dates
import ./delivery { Delivery }
import ./duplicates { Index }
import ./judge { Verdict }
import ./ledger { Ledger }
import ./note
import ./reading { Reading }
import ./settling { Readiness, Signs }
import ./sheet { Sheet, Unreadable }
import ./site { Site }
import ./sales_table
import ./slots { Slot }
import ./tills_table

pub type Intake {
  site: Site,
  max_bytes: Size,
  ledgers: Map<Text, Ledger>,  // These are as they were last saved.
  // state/ may have been restored from a backup. Nothing else is done for these shops until their
  // records have caught up with their files, whose highest numbers these are.
  behind: Map<Text, Int>,
  are_tables_stale: Bool = true,  // An earlier run may have stopped before it wrote them.
  // A complaint is logged once for as long as it lasts, and not in every pass.
  complaints: Set<Text> = Set(),
  earlier_complaints: Set<Text> = Set(),
  pub readonly has_failed: Bool = false,  // Something in the last pass has to be tried again.
  pub readonly next_due: Duration? = none,  // How soon a file that the last pass left may be ready.
  finished: Set<Text> = Set(),  // The paths of files that were seen to be closed or renamed.
  put_back: Set<Text> = Set(),  // The watcher renamed these itself, which doesn't finish them.
  pass_began: MonotonicTime,
  published: ProofOnly<Map<Text, Ledger>> = proof_only(Map()),  // The tables show these.
  numbers_at_start: ProofOnly<Map<Text, Int>>,  // The highest that each shop's files had.
}
  // No figure changes without the tables being due to be written again.
  claim @are_tables_stale or have_same_figures(@published, @ledgers)

  // A shop is behind until its record has passed the numbers of all its files.
  claim every shop, number in @numbers_at_start {
    @behind.get(shop) == number or number <= last_number_of(@ledgers, shop)
  }

  // And no record goes back to a lower number.
  claim every method {
    every shop: Text {
      last_number_of(@ledgers, shop) >= last_number_of(old @ledgers, shop)
    }
  }

spec fn last_number_of(ledgers: Map<Text, Ledger>, shop: Text) -> Int {
  ledgers.get(shop)?.last_number else 0
}

spec fn have_same_figures(ledgers: Map<Text, Ledger>, others: Map<Text, Ledger>) -> Bool {
  every shop: Text, slot: Slot {
    ledgers.get(shop)?.latest.get(slot) == others.get(shop)?.latest.get(slot)
  }
}

pub fn Intake.new(take home: Site, max_bytes: Size) -> Intake {
  ledgers = home.load_ledgers()
  behind = home.highest_numbers()
  Intake {
    site: home,
    max_bytes,
    ledgers,
    numbers_at_start: proof_only(behind),
    behind,
    pass_began: Clock.monotonic(),
  }
}

pub fn Intake.run_pass(edit self) {
  // A profile and its figures only change for a file that fits, or one that's in accept/.
  claim never uses Ledger.post except [Intake.review, Intake.accept_file]
  claim never uses Ledger.accept except [Intake.accept_file]
  claim never uses Site.save_ledger except [Intake.save]
  claim never uses Intake.accept_file except [Intake.take_acceptances]

  // It tries to bring the tables up to date, unless an earlier pass's failure is still in the way.
  claim Intake.publish called or Site.sync_folders failed _

  @earlier_complaints = replace(edit @complaints, Set())
  @next_due = none
  @pass_began = Clock.monotonic()
  if @has_failed {
    @site.sync_folders() catch e { return @report(e) }
  }

  @has_failed = false
  @site.make_folders() catch e { @report(e) }
  for shop in @behind.keys() {
    @catch_up(shop) catch e { @report(e) }
  }

  @resume_working() catch e { @report(e) }
  @take_acceptances() catch e { @report(e) }
  for shop in @ledgers.keys() {
    if @behind.has(shop) { continue }
    @reopen(shop) catch e { @report(e) }
  }

  @take_all_uploads() catch e { @report(e) }
  as_cleanup(() => @publish()) catch e { @report(e) }
}

// Keeps track of which files are complete, for when the system can't be asked.
pub fn Intake.notice(edit self, path: Str, change: unix.Change) {
  claim if change.kind is :created | :written | :events_lost { not @finished.has(path) }

  match change.kind {
    :moved_here if @put_back.has(path) => _ = @put_back.swap_remove(path)
    :closed_after_write | :moved_here => if not change.was_listed { _ = @finished.add(path) }
    :created | :written | :removed | :moved_away => _ = @finished.swap_remove(path)
    :events_lost | :watch_ended => @finished.clear()
    :metadata_changed | :unreadable => {}
  }
}

// Returns none if the file is gone.
fn Intake.readiness(edit self, path: Str) -> Readiness? {
  metadata = try file_details.metadata_in(@site.top, path)
  now = Clock.now()
  state = settling.readiness(Signs {
    since_changed: now - metadata.changed.moment(),
    since_written: now - metadata.modified.moment(),
    since_pass_began: Clock.monotonic() - @pass_began,
    is_open: @site.top.is_open_for_writing(path),
    was_finished: @finished.has(path),
  })

  if state is :wait(left) { @next_due = min(left, @next_due else left) }
  state
}

fn Intake.publish(edit self) {
  claim before sales_table.write(ledgers) { identical(ledgers, old @ledgers) }
  claim before tills_table.write(ledgers) { identical(ledgers, old @ledgers) }
  claim before io.Folder.save(_, path, contents) {
    (path == "sales.csv" and last sales_table.write returned sales and contents == sales.bytes)
      or (path == "tills.csv" and last tills_table.write returned tills and contents == tills.bytes)
  }

  claim if succeeds {
    not @are_tables_stale
      and (not old @are_tables_stale
        or (io.Folder.save(_, "sales.csv") returned _
          and io.Folder.save(_, "tills.csv") returned _))
  }

  // Whatever has become of the tables, they're there afterwards.
  claim if succeeds {
    (io.Folder.save(_, "sales.csv") returned _ or io.Folder.exists(_, "sales.csv") returned true)
      and (io.Folder.save(_, "tills.csv") returned _
        or io.Folder.exists(_, "tills.csv") returned true)
  }

  if not @are_tables_stale and @site.top.exists("sales.csv") and @site.top.exists("tills.csv") {
    return
  }

  @site.top.save("sales.csv", sales_table.write(@ledgers))
  @site.top.save("tills.csv", tills_table.write(@ledgers))
  @published = proof_only(@ledgers)
  @are_tables_stale = false
}

fn Intake.complain(edit self, message: LogLine) {
  text = "{message}"
  if not @earlier_complaints.has(text) and not @complaints.has(text) { Log.line(message) }
  _ = @complaints.add(text)
}

// Trouble with one file or shop doesn't stop the others.
fn Intake.report(edit self, failure: io.Error) {
  if tasks.is_canceled() { return }
  @has_failed = true
  @complain("{failure}")
}

fn Intake.ledger_of(self, shop: Str) -> Ledger {
  claim if @ledgers.get(shop) is some(known) {
    identical(result, known)
  } else {
    result.format is none and result.latest.is_empty() and result.last_number == 0
  }

  @ledgers.get(shop) else Ledger.new()
}

fn Intake.save(edit self, shop: Str, take changed: Ledger) {
  proved require @are_tables_stale or identical(changed.latest, @ledger_of(shop).latest)
  proved require changed.last_number >= @ledger_of(shop).last_number

  claim before Site.save_ledger(_, name, saved) { name == shop and identical(saved, changed) }
  claim if succeeds {
    identical(@ledgers.get(shop), some(changed))
  } else {
    identical(@ledgers, old @ledgers)
  }

  claim every other: Text {
    other == shop or identical(@ledgers.get(other), (old @ledgers).get(other))
  }

  @site.save_ledger(shop, changed)
  @ledgers[shop] = changed
}

// Saves a record whose figures may have changed.
fn Intake.save_figures(edit self, shop: Str, take changed: Ledger) {
  proved require changed.last_number >= @ledger_of(shop).last_number

  @are_tables_stale = true
  @save(shop, changed)
}

// Returns the delivery that a file's name stands for, if its number has been given out.
fn Intake.recognize(self, name: Str) -> Delivery? {
  upload = try delivery.parse(name)
  shop = try @ledgers.get(upload.shop)
  if 1 <= upload.number <= shop.last_number { upload } else { none }
}

fn Intake.deliveries_in(self, stage: Str, shop: Str) -> List<(Text, Delivery)> {
  @site.names("{stage}/{shop}").filter_map(name => {
    upload = try @recognize(name)
    if upload.shop == shop { (name, upload) } else { none }
  })
}

fn Intake.reserve_numbers(edit self, shop: Str, through: Int) {
  claim if succeeds { @ledger_of(shop).last_number >= through }

  if through <= (@ledgers.get(shop)?.last_number else 0) { return }
  var numbered = @ledger_of(shop)
  numbered.skip_numbers(through)
  @save(shop, numbered)
}

data Waiting { folder: Text, name: Text, arrival: (system.FileTime, system.FileTime) }

fn Intake.files_in(edit self, folder: Str) -> List<Waiting> {
  var files = List<Waiting>()
  for name in @site.names(folder) {
    path = "{folder}/{name}"
    metadata = file_details.metadata_in(@site.top, path) else continue
    if metadata.kind is :file {
      // A sender can set a file's modification time, but not the time of its last change.
      files.push(Waiting { folder, name, arrival: (metadata.changed, metadata.modified) })
    } else if metadata.kind is not :folder or folder.starts_with("inbox/") {
      @complain("{path} is ignored: it isn't a regular file")
    }
  }

  files
}

fn Intake.is_accepted(self, upload: Delivery) -> Bool {
  @ledgers.get(upload.shop) is some(shop) and shop.accepted.has(upload.number)
}
