// Decides whether a file is complete. Half of a sales file often reads as a smaller day.

// A sender may close a file and open it again, or rename it, so every file gets this long.
pub const settle_time = 2s

// An upload can stall for a while without being over.
const stall_time = 5m

pub data Signs {
  since_changed: Duration,  // Any change counts here, including a rename.
  since_written: Duration,
  // A pass knows the order of the files, and which were finished, only as of its start.
  since_pass_began: Duration,
  // Linux only tells the file's owner and root whether it's open for writing.
  is_open: Bool?,
  // It has been seen to be closed or renamed into place, and not written since.
  was_finished: Bool,
}

pub type Readiness = ready | still_open | wait(Duration)

pub fn readiness(signs: Signs) -> Readiness {
  claim if signs.is_open == true { result is :still_open }

  // A file that has changed during this pass is left for the next.
  claim if 0s <= signs.since_changed <= signs.since_pass_began { result is not :ready }

  if signs.is_open == true { return :still_open }
  if time_left(signs.since_changed, settle_time) is some(left) { return :wait(left) }
  if 0s <= signs.since_changed - settle_time < signs.since_pass_began { return :wait(0s) }
  if signs.is_open == false or signs.was_finished { return :ready }
  if time_left(signs.since_written, stall_time) is some(left) { :wait(left) } else { :ready }
}

// A time far in the future comes from a wrong clock, and isn't waited for.
fn time_left(age: Duration, needed: Duration) -> Duration? {
  if 0s - needed < age < needed { needed - age } else { none }
}

const quiet = Signs {
  since_changed: 1m,
  since_written: 1m,
  since_pass_began: 0s,
  is_open: false,
  was_finished: false,
}

expect readiness(quiet) == :ready
expect readiness(Signs { ..quiet, since_changed: 500ms }) == :wait(1500ms)
expect readiness(Signs { ..quiet, since_changed: 0s - 1h }) == :ready
expect readiness(Signs { ..quiet, since_pass_began: 59s }) == :wait(0s)
expect readiness(Signs { ..quiet, is_open: none }) == :wait(4m)
expect readiness(Signs { ..quiet, is_open: none, was_finished: true }) == :ready
expect readiness(Signs { ..quiet, is_open: none, since_written: 5m }) == :ready
