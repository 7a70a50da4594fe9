// These tests run the real main on a simulated machine, whose date is 1 March 2027.
import file_details
import server/scenarios { CommandResult, main_host, read_file, run_command, wait, write_file }

fn with_mall(scene: fn()) { scenarios.run(main, autostart: false, scene) }

fn upload(path: Str, text: Str) {
  write_file("mall/inbox/{path}", text)
  wait(1s)
}

// Runs one pass, and returns its log.
fn once() -> Text {
  ran = run_command("once mall")
  expect ran.exit_code == 0
  ran.stderr
}

// The paths of the files below a folder.
fn files_in(folder: Str) -> List<Text> {
  paths = main_host().edit_disk(disk => disk.files.keys())
  paths.filter_map(path => path.strip_prefix("mall/{folder}/").map(rest => copy rest)).sorted()
}

fn note_of(shop: Str, number: Int) -> Text {
  read_file("mall/held/{shop}/{shop}~{number.zero_pad(6)}.why.txt") else "there's no note"
}

test "a shop's first file is held untouched, with a note" with scenarios {
  with_mall(() => {
    upload("cafe/sales.csv", "Date,Sales\n27/02/2027,1000.00\n")
    expect once().starts_with(`held "cafe~000001~2027-03-01~sales.csv": This shop has no accepted`)
    expect files_in("inbox").is_empty()
    expect read_file("mall/held/cafe/cafe~000001~2027-03-01~sales.csv")
      == "Date,Sales\n27/02/2027,1000.00\n"
    expect note_of("cafe", 1).contains("2027-02-27  AED 1,000.00")
  })
}

test "deliveries are numbered in order of arrival, and none replaces another" with scenarios {
  with_mall(() => {
    upload("cafe/z.csv", "first")
    upload("cafe/a.csv", "second")
    _ = once()
    upload("cafe/a.csv", "third")
    _ = once()
    held = files_in("held").filter(path => path.ends_with(".csv"))
    expect held.map(path => read_file("mall/held/{path}") else "") == ["first", "second", "third"]
  })
}

test "links, unfinished files and strays are left alone" with scenarios {
  with_mall(() => {
    write_file("secret", "a,b\n")
    for path in ["stray.csv", "a~b/x.csv", "cafe/.x.csv", "cafe/x.part", "cafe/old/x.csv"] {
      upload(path, "a,b\n")
    }

    main_host().run_function(() => {
      file_details.make_symlink("/here/secret", "mall/inbox/cafe/link.csv") catch e { panic("{e}") }
    })

    log = once()
    expect log.count("is ignored") == 4 and files_in("held").is_empty()
  })
}

test "an oversized file is held" with scenarios {
  with_mall(() => {
    upload("cafe/big.csv", "x".repeat(1_000_001))
    expect run_command("--max-megabytes 1 once mall").exit_code == 0
    expect note_of("cafe", 1).contains("larger than --max-megabytes")
  })
}

test "a damaged ledger stops the program, and isn't overwritten" with scenarios {
  with_mall(() => {
    write_file("mall/state/cafe.json", "\{")
    upload("cafe/sales.csv", "a,b\n")
    ran = run_command("once mall")
    expect ran.exit_code == 1 and ran.stderr.contains("state/cafe.json is damaged")
    expect read_file("mall/state/cafe.json") == "\{" and files_in("inbox") == ["cafe/sales.csv"]
  })
}
