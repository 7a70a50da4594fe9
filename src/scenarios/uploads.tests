// Taking files from inbox/: which are taken, when, and in what order.
import file_details
import io
import sim
import system
import server/scenarios {
  main_host, move_clock, power_loss, read_file, run_command, start_command, wait, write_file,
}
import ../main {
  deliveries_in, figures, files_in, logged, note_of, once, open_cafe, path_of, rows, upload,
  with_mall,
}

// Begins a day's file over any that's there, and stalls where what has come so far would fit.
fn begin_writing(path: Str) -> io.File {
  main_host().run_function(() => {
    {
      file = io.Folder.open_to_edit("mall").open_to_write(path)
      file.resize(0)
      file.add("Date,Sales\n21/02/2027,400.00\n")
      file
    } catch e {
      panic("{e}")
    }
  })
}

fn finish_writing(take file: io.File) {
  wait(10m)
  var open: io.File? = file
  main_host().run_function(() => {
    closing = open.take() else panic("it's only finished once")
    closing.add("21/02/2027,500.00\n") catch e { panic("{e}") }
  })

  wait(5s)
}

fn give_to_another_user(path: Str) {
  main_host().edit_disk(disk => disk.user = 0)
  main_host().run_function(() => {
    {
      mall = io.Folder.open_to_edit("mall")
      file_details.set_metadata(mall, path, user: 2000)
    } catch e {
      panic("{e}")
    }
  })

  main_host().edit_disk(disk => disk.user = 1000)
}

test "a shop's first file is held untouched, with a note" with scenarios {
  with_mall(() => {
    upload("cafe/sales.csv", "Date,Sales\n27/02/2027,1000.00\n")
    expect once().starts_with(`held "cafe~000001~2027-03-01~sales.csv": This shop has no accepted`)
    expect files_in("inbox").is_empty()
    expect read_file("mall/held/cafe/cafe~000001~2027-03-01~sales.csv")
      == "Date,Sales\n27/02/2027,1000.00\n"
    expect note_of("cafe", 1).contains("2027-02-27  AED 1,000.00")
  })
}

test "deliveries are numbered in order of arrival, and none replaces another" with scenarios {
  with_mall(() => {
    upload("cafe/z.csv", "first")
    upload("cafe/a.csv", "second")
    _ = once()
    upload("cafe/a.csv", "third")
    _ = once()
    held = files_in("held").filter(path => path.ends_with(".csv"))
    expect held.map(path => read_file("mall/held/{path}") else "") == ["first", "second", "third"]
  })
}

test "links, unfinished files and strays are left alone" with scenarios {
  with_mall(() => {
    write_file("secret", "a,b\n")
    for path in ["stray.csv", "a~b/x.csv", "cafe/.x.csv", "cafe/x.part", "cafe/old/x.csv"] {
      upload(path, "a,b\n")
    }

    main_host().run_function(() => {
      file_details.make_symlink("/here/secret", "mall/inbox/cafe/link.csv") catch e { panic("{e}") }
    })

    log = once()
    expect log.count("is ignored") == 4 and files_in("held").is_empty()
  })
}

test "an oversized file is held" with scenarios {
  with_mall(() => {
    upload("cafe/big.csv", "x".repeat(1_000_001))
    expect run_command("--max-megabytes 1 once mall").exit_code == 0
    expect note_of("cafe", 1).contains("larger than --max-megabytes")
  })
}

test "a file that the watcher may not read is held, and doesn't hold up the next" with scenarios {
  with_mall(() => {
    open_cafe()
    upload("cafe/a.csv", "Date,Sales\n21/02/2027,800.00\n")
    main_host().run_function(() => {
      file_details.chmod("mall/inbox/cafe/a.csv", 0) catch e { panic("{e}") }
    })

    upload("cafe/b.csv", "Date,Sales\n22/02/2027,900.00\n")
    wait(10m)
    _ = once()
    expect note_of("cafe", 2).contains("no permission")
      and rows()[1..] == ["cafe,2027-02-22,90000,3"]
  })
}

test "an upload's own name doesn't use up any shop's numbers" with scenarios {
  with_mall(() => {
    upload("{each("cafe", "toys")}/cafe~{Int.max_value()}~2027-03-01~a.csv", "")
    upload("cafe/b.csv", "other")
    expect logged(once(), "held").all(number => number <= 2) and files_in("held").size == 4
  })
}

test "a file arrives on the day that it is in Dubai" with scenarios {
  with_mall(() => {
    open_cafe()
    move_clock(12h)  // It's then just past one in the morning there.
    upload("cafe/a.csv", "Date,Sales\n02/03/2027,900.00\n")
    _ = once()
    expect rows()[1..] == ["cafe,2027-03-02,90000,2"]
  })
}

test "a resend that carries an old modification time is still the later one" with scenarios {
  with_mall(() => {
    open_cafe()
    upload("cafe/b.csv", "Date,Sales\n21/02/2027,800.00\n")
    upload("cafe/a.csv", "Date,Sales\n21/02/2027,900.00\n")
    main_host().run_function(() => {
      long_ago = system.FileTime.of(Clock.now() - 24h)
      file_details.set_times("mall/inbox/cafe/a.csv", long_ago, long_ago) catch e { panic("{e}") }
    })

    _ = once()
    expect rows()[1..] == ["cafe,2027-02-21,90000,3"]
  })
}

test "a later upload doesn't overtake one that may be complete" with scenarios {
  with_mall(() => {
    upload("cafe/b.csv", "first")
    main_host().run_function(() => {
      file_details.chown("mall/inbox/cafe/b.csv", 2000, none) catch e { panic("{e}") }
    })

    main_host().edit_disk(disk => disk.user = 1000)
    wait(1s)
    upload("cafe/a.csv", "second")
    _ = start_command("watch mall")
    wait(6m)
    expect [1, 2].map(
      number => read_file("mall/{path_of("held", "cafe", number) else "none"}") else ""
    ) == ["first", "second"]
  })
}

test "another user's file is taken once it's seen to be finished, or has long been quiet"
    with scenarios {
  with_mall(() => {
    main_host().edit_disk(disk => disk.user = 1000)
    for name in ["old.csv", ".new"] {
      upload("cafe/{name}", "Date,Sales\n20/02/2027,1000.00\n")
      main_host().edit_disk(disk => disk.user = 0)
      main_host().run_function(() => {
        file_details.chown("mall/inbox/cafe/{name}", 2000, none) catch e { panic("{e}") }
      })

      main_host().edit_disk(disk => disk.user = 1000)
    }

    _ = start_command("watch mall")
    wait(4m)
    expect files_in("held").is_empty()
    wait(1m)
    expect path_of("held", "cafe", 1) is not none
    write_file("mall/inbox/cafe/.new", "Date,Sales\n21/02/2027,1000.00\n")
    main_host().run_function(() => {
      io.rename("mall/inbox/cafe/.new", "mall/inbox/cafe/new.csv") catch e { panic("{e}") }
    })

    wait(5s)
    expect path_of("held", "cafe", 2) is not none
  })
}

test "a file that's sent again just as it's taken isn't read until it's whole" with scenarios {
  set_time_limit(120s)
  operation = each(1..=200)
  with_mall(() => {
    open_cafe()
    upload("cafe/a.csv", "Date,Sales\n21/02/2027,800.00\n")
    wait(5s)
    (_, begun) = sim.pause_at_file_operation(
      operation,
      1m,
      () => once(),
      _ => begin_writing("inbox/cafe/a.csv"),
    )
    if operation == 200 { expect begun is none }  // So no operation was left out.
    file = take begun else return
    _ = once()
    expect not figures().has("cafe,2027-02-21,40000")
    finish_writing(file)
    _ = once()
    expect figures()[1..] == ["cafe,2027-02-21,90000"]
  })
}

test "whenever in a pass a day is sent again, it ends with its last figure" with scenarios {
  set_time_limit(120s)
  operation = each(1..=300)
  with_mall(() => {
    open_cafe()
    upload("cafe/a.csv", "Date,Sales\n21/02/2027,700.00\n")
    upload("cafe/b.csv", "Date,Sales\n21/02/2027,800.00\n")
    wait(5s)
    (_, resent) = sim.pause_at_file_operation(
      operation,
      1m,
      () => once(),
      _ => {
        upload("cafe/a.csv", "Date,Sales\n21/02/2027,900.00\n")
        wait(5s)
      },
    )

    if operation == 300 { expect resent is none }  // So no operation was left out.
    _ = once()
    expect figures()[1..] == ["cafe,2027-02-21,{if resent is none { 800 } else { 900 }}00"]
    expect files_in("inbox").is_empty() and files_in("working").is_empty()
  })
}

test "whenever in a pass another user's upload starts over and stalls, half of it isn't read"
    with scenarios {
  set_time_limit(120s)
  operation = each(1..=200)
  with_mall(() => {
    open_cafe()
    _ = start_command("watch mall")
    wait(5s)
    write_file("mall/inbox/cafe/a.csv", "Date,Sales\n21/02/2027,800.00\n")
    give_to_another_user("inbox/cafe/a.csv")
    (_, begun) = sim.pause_at_file_operation(
      operation,
      1m,
      () => wait(10s),
      _ => {
        file = begin_writing("inbox/cafe/a.csv")
        wait(5s)
        file
      },
    )

    if operation == 200 { expect begun is none }  // So no operation was left out.
    wait(1m)
    expect not figures().has("cafe,2027-02-21,40000")
    _ = begun
  })
}

test "whatever fails during intake, each upload ends in one place and counts once" with scenarios {
  set_time_limit(120s)
  with_mall(() => {
    open_cafe()
    sent = ["Date,Sales\n21/02/2027,800.00\n", "Date,Sales\n21/02/2027,900.00\n", "Date;Sales\n"]
    for index, text in sent { upload("cafe/{9 - index}.csv", text) }
    wait(5s)
    simulate(() => { _ = run_command("once mall") })
    _ = once()
    power_loss()
    expect figures() == ["cafe,2027-02-20,100000", "cafe,2027-02-21,90000"]
    expect deliveries_in("archive")[1..] == [sent[0], sent[1]]
      and deliveries_in("held") == [sent[2]]
    expect files_in("inbox").is_empty() and files_in("working").is_empty()
  })
}

test "a file that's being copied into accept/ isn't read until it's whole" with scenarios {
  with_mall(() => {
    upload("cafe/a.csv", "Date,Sales\n21/02/2027,400.00\n21/02/2027,500.00\n")
    _ = once()
    _ = start_command("watch mall")
    finish_writing(begin_writing("accept/cafe~000001~2027-03-01~a.csv"))
    wait(2m)
    expect rows() == ["cafe,2027-02-21,90000,1"]
  })
}
