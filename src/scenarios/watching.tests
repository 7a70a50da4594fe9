// The watcher as it runs, and what it does about trouble.
import tasks
import server/scenarios {
  CommandResult, main_host, read_file, remove_file, run_command, start_command, wait, write_file,
}
import ../main {
  drag, figures, files_in, once, open_cafe, path_of, rows, till_rows, upload, with_mall,
}

test "the watcher deals with uploads and drags as they happen, until it's stopped" with scenarios {
  with_mall(() => {
    process = start_command("watch mall")
    wait(5s)
    upload("cafe/a.csv", "Date,Sales\n20/02/2027,1000.00\n")
    upload("stray.csv", "")
    wait(4s)
    drag("cafe", 1, "accept")
    wait(4s)
    expect rows() == ["cafe,2027-02-20,100000,1"]
    wait(5m)
    expect process.stderr().count("stray.csv") == 1
    expect run_command("once mall")
      == CommandResult { exit_code: 1, stderr: "sales-intake: another copy is using mall\n" }
    process.signal(:term)
    expect process.wait_for_exit(5s) == 143
  })
}

test "whatever folders a shop makes, and whenever, the watcher carries on" with scenarios {
  is_running = each(true, false)
  (prefix, is_nested) = (each("", ".", "inbox", "accept"), each(false, true))
  with_mall(() => {
    open_cafe()
    main_host().edit_disk(disk => disk.max_watches = 20)
    if is_running { _ = start_command("watch mall") }
    for count in 1..=30 {
      upload(
        "toys/{if is_nested { "{prefix}a/".repeat(count) } else { "{prefix}{count}/" }}a.csv",
        "",
      )
    }

    if not is_running { _ = start_command("watch mall") }
    wait(5s)
    upload("cafe/a.csv", "Date,Sales\n21/02/2027,800.00\n")
    wait(5s)
    expect figures()[1..] == ["cafe,2027-02-21,80000"]
  })
}

test "shops that upload at the same time each end with their last figure" with scenarios {
  with_mall(() => {
    _ = start_command("watch mall")
    _ = tasks.map_index(3, shop => upload("s{shop}/first", "D,AED\n2027-02-20,1000\n"))
    wait(5s)
    _ = tasks.map_index(3, shop => {
      drag("s{shop}", 1, "accept")
      for turn in 1..=4 {
        upload("s{shop}/{9 - turn}", "D,AED\n2027-02-20,1{shop}0{turn}\n")
      }
    })

    wait(5s)
    expect rows() == ["s0,2027-02-20,100400,5", "s1,2027-02-20,110400,5", "s2,2027-02-20,120400,5"]
  })
}

test "one shop's trouble doesn't stop the others, and is tried again" with scenarios {
  with_mall(() => {
    write_file("mall/held/cafe", "This is in the way of a folder.")
    for shop in ["cafe", "toys"] { upload("{shop}/a.csv", "Date,Sales\n20/02/2027,1.00\n") }
    expect run_command("once mall").exit_code == 1 and path_of("held", "toys", 1) is not none
    remove_file("mall/held/cafe")
    _ = once()
    expect path_of("held", "cafe", 1) is not none
  })
}

test "a damaged ledger stops the program, and isn't overwritten" with scenarios {
  with_mall(() => {
    write_file("mall/state/cafe.json", "\{")
    upload("cafe/sales.csv", "a,b\n")
    ran = run_command("once mall")
    expect ran.exit_code == 1 and ran.stderr.contains("state/cafe.json is damaged")
    expect read_file("mall/state/cafe.json") == "\{" and files_in("inbox") == ["cafe/sales.csv"]
  })
}

test "a table that's deleted while nothing arrives is back after the next look" with scenarios {
  with_mall(() => {
    open_cafe()
    _ = start_command("watch mall")
    wait(5s)
    remove_file("mall/sales.csv")
    wait(1m)
    expect rows() == ["cafe,2027-02-20,100000,1"]
  })
}

test "tills.csv has no whole days, and is back after the next look if it's deleted" with scenarios {
  with_mall(() => {
    open_cafe()
    _ = start_command("watch mall")
    wait(5s)
    remove_file("mall/tills.csv")
    wait(1m)
    expect till_rows().is_empty() and rows().size == 1
  })
}
