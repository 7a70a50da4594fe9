// Starting with a state/ that has been restored from a backup, or lost.
import sim
import server/scenarios { power_loss, remove_file, run_command, start_command, wait, write_file }
import ../main {
  Day, accept_held, back_up, correct, drag, figures, files_in, logged, mistake_unit, note_of,
  numbers_in, once, open_cafe, path_of, restore, rows, rows_in_dirhams, send, set_mode, upload,
  with_mall,
}

// Delivery 1 is accepted and state/ is backed up. Then 2 and 3 go in. Returns the backup.
fn outgrow_backup() -> List<(Text, Text)> {
  send(["2027-01-01,1000.00"])
  accept_held(1)
  backup = back_up()
  send(["2027-01-02,1100.00"])
  send(["2027-01-01,900.00"])
  backup
}

const caught_up: List<Text> = ["cafe,2027-01-01,90000,3", "cafe,2027-01-02,110000,2"]

// Delivery 2 is held when state/ is backed up. It's then accepted, and 3 goes in.
fn restore_to_before_big_day() {
  send(["2027-01-01,1000.00"])
  accept_held(1)
  send(["2027-01-02,8000.00"])
  backup = back_up()
  accept_held(2)
  send(["2027-01-03,1100.00"])
  restore(backup)
}

fn is_held_for_restore(number: Int) -> Bool {
  path_of("held", "cafe", number) is not none and note_of("cafe", number).contains("restore")
}

test "after a restore, the next upload doesn't get the number of a file in the archive"
    with scenarios {
  with_mall(() => {
    restore(outgrow_backup())
    send(["2027-01-04,1200.00"])
    expect rows().last() == "cafe,2027-01-04,120000,4"
  })
}

test "wherever a shop's last file is when state/ is restored, the next gets a higher number"
    with scenarios {
  set_time_limit(120s)
  folder = each(
    "held/cafe",
    "held/toys",
    "working",
    "accept",
    "accept/day-first/dirhams",
    "accept/later",
    "archive/cafe",
    "archive/cafe/2026",
    "duplicates/cafe",
    "rejected",
  )

  is_missing = each(false, true)
  with_mall(() => {
    open_cafe()
    backup = back_up()
    for number in 2..=3 { send(["21/02/2027,900{number}.00"]) }
    drag("cafe", 3, folder)
    remove_file("mall/held/cafe/cafe~000003.why.txt")
    restore(if is_missing { [] } else { backup })
    upload("cafe/new.csv", "Day,Sales\n22/02/2027,1000.00\n")
    _ = once()
    expect path_of("held", "cafe", 4)?.ends_with("new.csv") == true
  })
}

test "the note of a file that has been taken away keeps its number in use" with scenarios {
  with_mall(() => {
    send(["2027-01-01,1000.00"])
    remove_file("mall/{path_of("held", "cafe", 1) else panic("it's a first file")}")
    restore([])
    send(["2027-01-02,1000.00"])
    expect path_of("held", "cafe", 2) is not none
  })
}

test "a file that was away at the start keeps its number once it's in accept/" with scenarios {
  with_mall(() => {
    open_cafe()
    _ = start_command("watch mall")
    wait(5s)
    write_file("mall/inbox/cafe/b.csv", "Date,Sales\n22/02/2027,900.00\n")
    write_file("mall/accept/cafe~000002~2027-03-01~a.csv", "Date,Sales\n21/02/2027,800.00\n")
    wait(10s)
    expect rows()[1..] == ["cafe,2027-02-21,80000,2", "cafe,2027-02-22,90000,3"]
  })
}

test "after a restore, the files that went in since the backup get their figures back"
    with scenarios {
  with_mall(() => {
    restore(outgrow_backup())
    upload("cafe/sales.csv", "Date,Sales\n2027-01-04,1200.00\n")
    log = once()
    expect rows() == caught_up + ["cafe,2027-01-04,120000,4"] and files_in("held").is_empty()
    expect logged(log, "catching up") == [2, 3] and logged(log, "converted") == [2, 3, 4]
  })
}

test "after a restore, the first file that doesn't fit is held, and so are the later ones"
    with scenarios {
  with_mall(() => {
    restore_to_before_big_day()
    _ = once()
    expect rows() == ["cafe,2027-01-01,100000,1"] and [2, 3].all(is_held_for_restore)
    expect note_of("cafe", 2).contains("but a usual day is AED 1,000.00")
    accept_held(2)
    expect rows()[1..] == ["cafe,2027-01-02,800000,2", "cafe,2027-01-03,110000,3"]
  })
}

test "without state/, every file is held until the first is accepted again" with scenarios {
  with_mall(() => {
    _ = outgrow_backup()
    if each(true, false) { restore([]) } else { remove_file("mall/state/cafe.json") }
    _ = once()
    expect rows().is_empty() and [1, 2, 3].all(is_held_for_restore)
    accept_held(1)
    expect rows() == caught_up
  })
}

test "a file that's caught up with is judged by its own day of arrival" with scenarios {
  with_mall(() => {
    open_cafe()
    write_file("mall/archive/cafe/cafe~000002~2027-02-21~a.csv", "Date,Sales\n22/02/2027,900.00\n")
    _ = once()
    expect note_of("cafe", 2).contains("but it arrived on 2027-02-21")
  })
}

test "catching up goes by number, even past six digits, and counts a second copy once"
    with scenarios {
  with_mall(() => {
    open_cafe()
    for name in ["999999~2027-03-01~a.csv", "999999~2027-03-01~a.csv.2"] {
      write_file("mall/archive/cafe/cafe~{name}", "Date,Sales\n21/02/2027,900.00\n")
    }

    write_file("mall/archive/cafe/cafe~1000000~2027-03-01~b.csv", "Day,Sales\n")
    expect logged(once(), "converted") == [999_999] and numbers_in("held") == [1_000_000]
  })
}

test "a held file that's dragged into archive/ goes back, though it would fit by now"
    with scenarios {
  with_mall(() => {
    open_cafe()
    send(["21/02/2027,6000.00"])
    send(["22/02/2027,4000.00", "23/02/2027,4000.00"])
    drag("cafe", 2, "archive/cafe")
    _ = once()
    expect numbers_in("held") == [2] and rows().size == 3
  })
}

test "a shop that can't catch up waits with its uploads and acceptances, and the others go on"
    with scenarios {
  mode = each(0, 0o400)
  with_mall(() => {
    backup = outgrow_backup()
    send(["2027-01-03,9000.00"])
    restore(backup)
    drag("cafe", 4, "accept")
    for shop in ["cafe", "toys"] { upload("{shop}/a.csv", "Date,Sales\n2027-01-04,1200.00\n") }
    set_mode("mall/archive/cafe", mode)
    process = start_command("watch mall")
    wait(10s)
    expect rows() == ["cafe,2027-01-01,100000,1"] and path_of("held", "toys", 1) is not none
    set_mode("mall/archive/cafe", 0o700)
    wait(2m)
    expect rows() == caught_up + ["cafe,2027-01-03,900000,4", "cafe,2027-01-04,120000,5"]

    // A file that's listed but can't be read gets a note, and is then held until 4 is accepted.
    expect logged(process.stderr(), `ed "cafe~`)
      == if mode == 0 { [2, 3, 4, 5] } else { [2, 4, 3, 5] }
  })
}

test "a backup from partway through a correction is finished, and then caught up" with scenarios {
  set_time_limit(120s)
  operation = each(1..=40) * 10
  with_mall(() => {
    mistake_unit()
    drag("cafe", 1, "accept/dirhams", "archive")
    wait(5s)
    (_, backup) = sim.pause_at_file_operation(operation, 1m, () => once(), _ => back_up())
    if operation == 400 { expect backup is none }  // So no part of it was left out.
    send(["2027-01-05,9000"])
    accept_held(5)
    send(["2027-01-06,1006"])
    restore(backup else return)
    _ = once()
    expect [5, 6].all(is_held_for_restore)
    if rows()[0] != rows_in_dirhams()[0] { _ = correct(1, "dirhams") }
    expect rows()[..4] == rows_in_dirhams()
  })
}

test "whatever fails after a restore, the files that fit get their figures back" with scenarios {
  set_time_limit(120s)
  with_mall(() => {
    restore(outgrow_backup())
    upload("cafe/sales.csv", "Date,Sales\n2027-01-04,1200.00\n")
    wait(5s)
    simulate(() => { _ = run_command("once mall") })
    _ = once()
    power_loss()
    expect rows()[..2] == caught_up and figures()[2..] == ["cafe,2027-01-04,120000"]
    expect numbers_in("archive") is [1, 2, 3, _] and files_in("held").is_empty()
  })
}

test "whatever fails after a restore, no file goes in behind one that doesn't fit" with scenarios {
  set_time_limit(120s)
  with_mall(() => {
    restore_to_before_big_day()
    simulate(() => { _ = run_command("once mall") })
    _ = once()
    power_loss()
    expect rows() == ["cafe,2027-01-01,100000,1"] and [2, 3].all(is_held_for_restore)
    expect numbers_in("archive") == [1] and numbers_in("held") == [2, 3]
  })
}

type Takings = usual | big | new_layout
type Event = send(Day, Takings) | accept(pick: u8)
type Events = List<Event> where it.size <= 4

// `sent` has each delivery's row of the table.
fn play(events: [Event], edit sent: List<Text>) {
  for event in events {
    match event {
      :send(day, takings) => {
        dirhams = sent.size + if takings is :big { 8000 } else { 1000 }
        column = if takings is :new_layout { "Takings" } else { "Sales" }
        upload("cafe/sales.csv", "Date,{column}\n2027-01-0{day},{dirhams}.50\n")
        _ = once()
        sent.push("cafe,2027-01-0{day},{dirhams}50,{sent.size + 1}")
      }
      :accept(pick) => {
        held = numbers_in("held")
        if not held.is_empty() { accept_held(held[Int(pick) % held.size], "dirhams") }
      }
    }
  }
}

// Each day has the figure of the latest of these deliveries.
fn rows_from(numbers: [Int], sent: [Text]) -> List<Text> {
  latest = Map.of(numbers.sorted(), number => (copy sent[number - 1][..15], sent[number - 1]))
  latest.values().sorted()
}

test "whenever the backup was made, each archived file has gone in or is held after a restore" (
  earlier: Events,
  later: Events,
  is_lost: Bool,
) with scenarios {
  set_time_limit(120s)
  with_mall(() => {
    var sent = List<Text>()
    play([:send(1, :usual), :accept(0)] + earlier, edit sent)
    backup = if is_lost { [] } else { back_up() }
    known = if is_lost { [] } else { numbers_in("archive") }
    play(later + [:send(2, :usual)], edit sent)
    missing = numbers_in("archive").filter(number => not known.has(number))
    were_held = numbers_in("held")

    restore(backup)
    log = once()
    expect rows() == rows_from(numbers_in("archive"), sent)
    expect logged(log, "catching up") == missing
    returned = missing.last_items(numbers_in("held").size - were_held.size)
    expect numbers_in("held") == (were_held + returned).sorted()
    expect returned.all(is_held_for_restore) and once() == ""

    while numbers_in("held").first() is some(number) { accept_held(number, "dirhams") }
    expect rows() == rows_from(List.filled_by(sent.size, at => at + 1), sent)
  })
}
