// sales-intake once FOLDER
//
// Takes shops' sales files from FOLDER/inbox. Those that fit their shop's profile go into
// FOLDER/sales.csv, and the others are held until someone drags them into FOLDER/accept.
import cli
import io
import ./intake { Intake }
import ./site { DamagedLedger, Site }

// Converts shops' daily sales files to one table, and holds those that have changed shape.
data Options {
  max_megabytes: Megabytes = 16,  // hold a larger file without reading it
  command: Command,
}

type Command =
  | once(folder: cli.File)  // deal with the files that are waiting, and exit

type Megabytes = Int where 1 <= it <= 1_000_000

Options is cli.Cli { command as "COMMAND" }

fn run_once(path: Path, options: intake.Options) -> u8 {
  home = Site.open(path)

  // The system releases the lock however this process ends.
  _lock = home.top.lock(0s) catch io.Error { reason: :busy, .. } {
    return io.report(1, "sales-intake: another copy is using {path.display()}")
  }

  home.recover(path)
  var work = Intake.new(home, options)
  work.run_pass()
  if work.has_failed { 1 } else { 0 }
}

fn main() -> u8 {
  options = cli.read<Options>("sales-intake") catch e { return cli.report(e) }
  limits = intake.Options { max_bytes: options.max_megabytes * 1_000_000 }
  match options.command {
    :once(folder) => run_once(folder.path(), limits)
  } catch e {
    match e {
      io.Error(failure) => io.report(1, "sales-intake: {failure}")
      DamagedLedger(damage) =>
        io.report(1, "sales-intake: state/{damage.name} is damaged: {damage.why}")
    }
  }
}
