// sales-intake (watch | once | status) FOLDER
//
// Takes shops' sales files from FOLDER/inbox. Those that fit their shop's profile go into
// FOLDER/sales.csv, and the others are held until someone drags them into FOLDER/accept.
import cli
import io
import sockets
import tasks
import ./intake { Intake }
import ./site { DamagedLedger, Site }
import ./status
import ./watcher

// No other command or helper changes a shop's record, so the claims on a pass cover them all.
claim never uses Site.save_ledger except [Intake.run_pass]

// Converts shops' daily sales files to one table, and holds those that have changed shape.
data Options {
  max_megabytes: Megabytes = 16,  // hold a larger file without reading it
  command: Command,
}

type Command =
  | watch(folder: cli.File)   // deal with files as they arrive
  | once(folder: cli.File)    // deal with the files that are waiting, and exit
  | status(folder: cli.File)  // show each shop's profile, even while a watcher runs

type Megabytes = Int where 1 <= it <= 1_000_000

Options is cli.Cli { command as "COMMAND" }

fn with_intake<E>(path: Path, options: Options, run: fn(edit Intake) fails E) -> u8 {
  home = Site.open(path)

  // The system releases the lock however this process ends.
  _lock = home.top.lock(0s) catch io.Error { reason: :busy, .. } {
    return io.report(1, "sales-intake: another copy is using {path.display()}")
  }

  home.recover(path)
  var work = Intake.new(home, max_bytes: options.max_megabytes * 1_000_000)
  run(edit work)
  if work.has_failed { 1 } else { 0 }
}

fn dispatch(options: Options) -> u8 {
  match options.command {
    :watch(folder) =>
      with_intake(folder.path(), options, (edit work) => watcher.watch(edit work, folder.path()))
    :once(folder) => with_intake(folder.path(), options, (edit work) => watcher.run_once(edit work))
    :status(folder) => {
      io.write_stdout(status.report(Site.open_to_read(folder.path())))
      0
    }
  }
}

fn main() -> u8 {
  options = cli.read<Options>("sales-intake") catch e { return cli.report(e) }
  (exit_code, received) = sockets.until_signal([:int, :term, :hup], 10s, () => {
    dispatch(options) catch e {
      if tasks.is_canceled() { return 1 }  // A signal makes file calls fail, which isn't news.
      match e {
        io.Error(failure) => io.report(1, "sales-intake: {failure}")
        DamagedLedger(damage) =>
          io.report(1, "sales-intake: state/{damage.name} is damaged: {damage.why}")
      }
    }
  })

  if received is some(signal) { Signals.exit_with_signal(signal) }
  exit_code
}
