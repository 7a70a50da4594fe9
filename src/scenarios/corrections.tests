// Which files a correction reaches, and which it names in the log.
import server/scenarios { power_loss, run_command, wait }
import ../main {
  Day, accept_held, amounts, correct, deliveries_in, drag, files_in, logged, mistake_column,
  mistake_unit, net_and_gross, note_of, once, path_of, rows, rows_in_dirhams, send, upload,
  with_mall,
}

// Gross is chosen for Net, a big day is accepted without noticing, and one more file goes in.
fn carry_mistake_over() {
  send(["2027-01-01,1000.00,1050.00"], net_and_gross)
  accept_held(1, "amount-column-3")
  send(["2027-01-02,1100.00,1155.00"], net_and_gross)
  send(["2027-01-03,8000.00,8400.00"], net_and_gross)
  accept_held(3)
  send(["2027-01-04,1200.00,1260.00"], net_and_gross)
}

test "a mistaken acceptance is corrected from the archive" with scenarios {
  with_mall(() => {
    upload("cafe/sales.csv", "Date,Sales\n02/01/2027,1000.00\n")
    _ = once()
    drag("cafe", 1, "accept/day-first")
    _ = once()
    drag("cafe", 1, "accept/year-first", "archive")
    expect once().contains("keeps its earlier reading") and rows() == ["cafe,2027-01-02,100000,1"]
    drag("cafe", 1, "accept/month-first", "archive")
    expect once().contains("withdrew 2027-01-02")
    expect rows() == ["cafe,2027-02-01,100000,1"] and files_in("archive").size == 1
  })
}

test "a withdrawn day goes back to the delivery that it had replaced" with scenarios {
  with_mall(() => {
    upload("cafe/a.csv", "Date,Sales\n01/12/2026,1000.00\n")
    _ = once()
    drag("cafe", 1, "accept/day-first")
    upload("cafe/b.csv", "Day,Sales\n12/01/2026,900.00\n")
    _ = once()
    drag("cafe", 2, "accept/month-first")
    _ = once()
    expect rows() == ["cafe,2026-12-01,90000,2"]
    expect not correct(2, "day-first").contains("withdrew")
    expect rows() == ["cafe,2026-01-12,90000,2", "cafe,2026-12-01,100000,1"]
  })
}

test "a correction reaches the files that followed the mistake" with scenarios {
  with_mall(() => {
    mistake_unit()
    log = correct(1, "dirhams")
    expect rows() == rows_in_dirhams()
    expect logged(log, "judging") == [2, 3, 4] and not log.contains("withdrew")
    expect files_in("held").is_empty() and files_in("archive").size == 4
    expect run_command("status mall").stdout.contains("A usual day is AED 1,003.00")
  })
}

test "a file that no longer fits is held, and its day goes back" with scenarios {
  with_mall(() => {
    mistake_column()
    _ = correct(1, "amount-column-2")
    expect rows() == ["cafe,2027-01-01,100000,1", "cafe,2027-01-02,200000,2"]
    expect path_of("held", "cafe", 3) is not none and files_in("archive").size == 2
    expect note_of("cafe", 3).contains(`On line 2, "" isn't an amount`)
  })
}

test "a file that a person accepted keeps its reading, and is named" with scenarios {
  with_mall(() => {
    mistake_column()
    send(["2027-01-03,15000.00,15750.00"], net_and_gross)
    drag("cafe", 4, "accept/amount-column-3")
    _ = once()
    expect logged(correct(1, "amount-column-2"), "look at") == [4]
    others: List<Text> = ["cafe,2027-01-01,100000,1", "cafe,2027-01-02,200000,2"]
    expect rows() == others + ["cafe,2027-01-03,1575000,4"]
    expect not correct(4, "amount-column-2").contains("look at")
    expect rows() == others + ["cafe,2027-01-03,1500000,4"]
  })
}

test "accepting a file again with the same reading changes no figure" with scenarios {
  with_mall(() => {
    mistake_unit()
    before = rows()
    expect correct(each(1, 3), "fils/decimal-point").lines().size == 1 and rows() == before
  })
}

test "a file that has left the archive loses its mistaken figures, and is logged" with scenarios {
  with_mall(() => {
    mistake_unit()
    drag("cafe", 4, "elsewhere", "archive")
    log = correct(1, "dirhams")
    expect log.contains("withdrew delivery 4 from cafe") and log.contains("withdrew 2027-01-04")
    expect rows() == rows_in_dirhams()[..3]
  })
}

test "several files can be dragged to their correction at once" with scenarios {
  with_mall(() => {
    mistake_unit()
    for number in each([1, 2], [3, 1]) { drag("cafe", number, "accept/dirhams", "archive") }
    _ = once()
    expect rows() == rows_in_dirhams() and files_in("archive").size == 4
  })
}

test "a mistaken figure that a person accepted doesn't help a file to fit" with scenarios {
  with_mall(() => {
    mistake_unit()
    upload("cafe/small.csv", "Date,Sales\n2027-01-05,12\n")
    _ = correct(2, "fils")
    _ = correct(1, "dirhams")
    expect note_of("cafe", 5).contains("AED 12.00, but a usual day is AED 1,003.00")
  })
}

test "a file's second correction reaches what followed its first acceptance" with scenarios {
  with_mall(() => {
    send(["01/02/2026,1000.00,1050.00"], net_and_gross)
    drag("cafe", 1, "accept/amount-column-3/day-first")
    send(["02/02/2026,1100.00,"], net_and_gross)
    drag("cafe", 2, "accept/amount-column-2/day-first")
    send(["03/02/2026,1200.00,1260.00"], net_and_gross)
    _ = correct(1, "amount-column-2/day-first")
    expect rows()[2] == "cafe,2026-02-03,120000,3"
    expect logged(correct(1, "amount-column-2/month-first"), "judging") == [3]
    expect not rows().has("cafe,2026-02-03,120000,3")
  })
}

test "a correction names the first of the older files that have the same mistake" with scenarios {
  with_mall(() => {
    carry_mistake_over()
    log = correct(4, "amount-column-2")
    expect amounts() == [105_000, 115_500, 840_000, 120_000]
    expect logged(log, "look at") == [1, 3]
    expect logged(log, "the file to correct if they're wrong too") == [1]
    expect logged(correct(1, "amount-column-2"), "look at") == [3]
    expect amounts() == [100_000, 110_000, 840_000, 120_000]
  })
}

test "whichever file is corrected, following the log leaves no mistaken figure" with scenarios {
  set_time_limit(120s)
  (accepted_again, noticed) = (each(0..=4), each(1..=6))
  with_mall(() => {
    carry_mistake_over()
    if accepted_again > 0 { _ = correct(accepted_again, "amount-column-3") }
    send(["2027-01-05,50000.00,52500.00"], net_and_gross)
    accept_held(5, "amount-column-3/dirhams")
    send(["2027-01-06,1300.00,1365.00"], net_and_gross)

    var log = correct(noticed, "amount-column-2/dirhams")
    if noticed >= 5 { expect logged(log, "the file to correct") == [1] }
    var corrected = Set.of([noticed])
    while logged(log, "look at").first_where(number => not corrected.has(number)) is some(number) {
      log.add(correct(number, "amount-column-2/dirhams"))
      corrected.add(number)
    }

    expect amounts() == [100_000, 110_000, 800_000, 120_000, 5_000_000, 130_000]
  })
}

test "whatever fails during a correction, it's finished and no file is lost" with scenarios {
  set_time_limit(120s)
  with_mall(() => {
    mistake_unit()
    drag("cafe", 1, "accept/dirhams", "archive")
    wait(5s)
    simulate(() => { _ = run_command("once mall") })
    _ = once()
    power_loss()
    expect rows() == rows_in_dirhams()
    expect deliveries_in("archive").size == 4 and files_in("archive").size == 4
    expect files_in("held").is_empty() and files_in("accept").is_empty()
  })
}

test "whatever fails as a correction holds a file, it ends in one place" with scenarios {
  set_time_limit(120s)
  with_mall(() => {
    mistake_column()
    drag("cafe", 1, "accept/amount-column-2", "archive")
    wait(5s)
    simulate(() => { _ = run_command("once mall") })

    // The table has either all of the mistake or none of it.
    mistaken = rows().count(row => row.contains(",115500,") or row.contains(",210000,"))
    expect mistaken == 0 or rows() == ["cafe,2027-01-01,115500,3", "cafe,2027-01-02,210000,2"]
    _ = once()
    power_loss()
    expect rows() == ["cafe,2027-01-01,100000,1", "cafe,2027-01-02,200000,2"]
    expect deliveries_in("held") == ["Date,Net,Gross\n2027-01-01,,1155.00\n"]
    expect files_in("archive").size == 2 and note_of("cafe", 3).contains("isn't an amount")
  })
}

test "whatever fails during a correction, the first older file is named" with scenarios {
  set_time_limit(120s)
  with_mall(() => {
    carry_mistake_over()
    drag("cafe", 4, "accept/amount-column-2", "archive")
    wait(5s)
    log = simulate(() => run_command("once mall").stderr) + once()
    expect Set.of(logged(log, "look at")) == Set.of([1, 3]) and once() == ""
  })
}

table Column | number: Int | base: Int {
  net        | 2           | 1000
  gross      | 3           | 1100
}

// `pick` chooses any delivery so far, whether it's held or in the archive.
type Action = send(Day, blank: Column?) | accept(pick: u8, Column)
type Actions = List<Action> where it.size <= 8

// The times are positions in the list of actions. `since` is that of the acceptance behind it.
// `first` is when it first went in with this column, and whether that was by itself.
data Entered { column: Column, by_person: Bool, at: Int, since: Int, first: (Int, Bool) }
data Sent { day: Day, blank: Column?, entered: Entered? = none }

// README.md's rules for corrections, in a shop whose files only fail to fit for a blank amount.
data Model { files: List<Sent> = [], profile: Entered? = none }

// Returns the numbers that the log has to name for a person to look at.
fn Model.accept(edit self, index: Size, column: Column, now: Int) -> List<Int> {
  var named = List<Int>(), since = now, first = (now, false)
  if @files[index].blank == column { return named }
  if @files[index].entered is some(was) {
    if was.column == column { (since, first) = (was.since, was.first) }
    var older = List<((Int, Bool), Int)>()
    for at in 0..@files.size {
      other = @files[at].entered else continue
      is_mistaken = was.column != column and other.column == was.column
      if is_mistaken and at != index and other.at >= was.since {
        if other.by_person { named.push(at + 1) } else { @files[at].entered = none }
      }

      if is_mistaken and other.at < was.since { older.push((other.first, at + 1)) }
    }

    if older.sorted().first() is some((_, number)) { named.insert(0, number) }
  }

  @profile = Entered { column, by_person: true, at: now, since, first }
  @files[index].entered = @profile
  for at in 0..@files.size { @judge(at, now) }
  named
}

fn Model.judge(edit self, index: Size, now: Int) {
  known = @profile else return
  edit file = @files[index]
  if file.entered is none and file.blank != known.column {
    file.entered = Entered { ..known, by_person: false, at: now, first: (now, true) }
  }
}

fn Model.rows(self) -> List<Text> {
  var latest = Map<Day, Text>()
  for index, file in @files {
    if file.entered is some(entered) {
      latest[file.day] = "cafe,2027-01-0{file.day},{entered.column.base + index}00,{index + 1}"
    }
  }

  latest.values().sorted()
}

test "after any uploads, acceptances and corrections, the table is as the rules say" (
  actions: Actions,
) with scenarios {
  set_time_limit(120s)
  with_mall(() => {
    var model = Model {}
    opening: List<Action> = [:send(1, none), :accept(0, :gross), :send(2, none)]
    for now, action in opening + actions {
      match action {
        :send(day, blank) => {
          index = model.files.size
          cells =
            Column.all.map(column => if blank == column { "" } else { "{column.base + index}.00" })
          send(["2027-01-0{day},{cells.join(",")}"], net_and_gross)
          model.files.push(Sent { day, blank })
          model.judge(index, now)
        }
        :accept(pick, column) => {
          index = Int(pick) % model.files.size
          stage = if model.files[index].entered is none { "held" } else { "archive" }
          drag("cafe", index + 1, "accept/amount-column-{column.number}", stage)
          expect logged(once(), "look at") == model.accept(index, column, now)
        }
      }

      expect rows() == model.rows()
      for index, file in model.files {
        expect (path_of("held", "cafe", index + 1) is none) == (file.entered is not none)
      }

      expect deliveries_in("held").size + deliveries_in("archive").size == model.files.size
    }
  })
}
