// Decides when to run a pass. A pass looks at every folder, so a missed event only delays a file.
import file_watch
import io
import system
import tasks
import ./intake { Intake }
import ./settling { settle_time }

// This catches what Linux doesn't report, as on a network disk, and retries what has failed.
const sweep_interval = 1m

// Deals with what's there, and gives files that have only just arrived time to settle.
pub fn run_once(edit work: Intake) {
  work.run_pass()
  if work.next_due is not none and tasks.sleep(settle_time) is :woke { work.run_pass() }
}

// Linux allows only so many watches, and no shop may use them up.
fn is_shops_subfolder(path: [u8], is_folder: Bool) -> Bool {
  is_folder and path.starts_with("inbox/") and path.count(byte => byte == '/') > 1
}

// Runs until the task is canceled.
pub fn watch(edit work: Intake, path: Path) {
  // The watch begins before the first pass, so that no file can arrive unseen between the two.
  var tree = file_watch.watch_tree_filtered(
    path,
    ["/working", "/held", "/archive", "/duplicates", "/state"],
    is_shops_subfolder,
  )
  Log.line("watching {path.display()}")
  while not tasks.is_canceled() {
    work.run_pass()

    // Hundreds of shops may upload at closing time, and they share passes and writes of the table.
    pause = min(max(work.next_due else sweep_interval, settle_time / 2), sweep_interval)
    var due = Clock.monotonic() + pause
    while not tasks.is_canceled() and Clock.monotonic() < due {
      changes = tasks.limit_waits(
        due - Clock.monotonic(),
        () => tree.next_skipping(is_shops_subfolder),
      ) else continue
      for change in changes {
        if change.kind is :watch_ended { fail io.error(path, :missing) }
        name = system.decode_file_name(change.name)
        if change.kind is :events_lost or name.starts_with("inbox") or name.starts_with("accept") {
          work.notice(name, change)
          due = min(due, Clock.monotonic() + settle_time)
        }
      }
    }
  }
}
