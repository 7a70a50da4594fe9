// Folders that earlier releases have left.
import server/scenarios { power_loss, read_file, run_command, wait, write_file }
import ../main {
  accept_held, back_up, correct, deliveries_in, drag, duplicates_in, files_in, first_sales, logged,
  mistake_unit, note_of, numbers_in, offers, once, rows, rows_in_dirhams, send, send_file,
  till_rows, upload, with_mall, with_tills,
}

// Each is named for what it didn't have yet, and old_folders/ has a folder as it left one.
type Release =
  | before_corrections  // Two files were read as fils.
  | before_tills        // A person accepted one file, which has a column called Till.
  | before_duplicates   // A copy of the first file went in as delivery 2.
  | before_versions     // Correcting Gross to Net has let delivery 2 in again, and held 3.

const old_folders = embed "old_folders/"

fn open_old_folder(release: Release) {
  for (path, contents) in old_folders {
    if path.strip_prefix("{release.name}/") is some(rest) { write_file("mall/{rest}", contents) }
  }
}

test "a start changes nothing if state/ is up to date, whichever release wrote it" with scenarios {
  with_mall(() => {
    if each(true, false) { open_old_folder(:before_corrections) } else { mistake_unit() }
    before = (back_up(), files_in("archive"))
    expect once() == "" and (back_up(), files_in("archive")) == before
  })
}

test "correcting an earlier release's acceptance reaches what has gone in since" with scenarios {
  with_mall(() => {
    open_old_folder(:before_corrections)
    upload("cafe/3.csv", "Date,Sales\n2027-01-03,1003\n")
    _ = once()
    expect rows() == ["cafe,2027-01-01,1001,1", "cafe,2027-01-02,1002,2", "cafe,2027-01-03,1003,3"]
    expect logged(correct(1, "dirhams"), "judging") == [3]
    _ = correct(2, "dirhams")
    expect rows() == rows_in_dirhams()[..3]
  })
}

test "an earlier release's file that keeps its reading corrects nothing" with scenarios {
  with_mall(() => {
    open_old_folder(:before_corrections)
    for day in 3..=4 {
      upload("cafe/{day}.csv", "Date,Sales\n2027-01-0{day},10.0{day}\n")
    }

    _ = once()
    drag("cafe", 3, "accept/dirhams")
    _ = once()
    before = rows()
    expect before.size == 4 and correct(1, "fils").lines().size == 1 and rows() == before
  })
}

test "an earlier release's file can be corrected after the layout has changed" with scenarios {
  with_mall(() => {
    open_old_folder(:before_corrections)
    upload("cafe/3.csv", "Date,Till,Takings\n2027-01-03,1,1003\n")
    _ = once()
    drag("cafe", 3, "accept/fils/no-tills")
    _ = once()
    _ = correct(1, "dirhams")
    expect rows()
      == ["cafe,2027-01-01,100100,1", "cafe,2027-01-02,1002,2", "cafe,2027-01-03,1003,3"]
  })
}

test "an earlier release's file whose day was resent can't show what followed it" with scenarios {
  with_mall(() => {
    open_old_folder(:before_corrections)
    saved = read_file("mall/state/cafe.json") else panic("it was just written")
    write_file("mall/state/cafe.json", saved.replace(`1001,"delivery":1`, `1001,"delivery":2`))
    write_file(
      "mall/archive/cafe/cafe~000002~2027-01-07~2.csv",
      "Date,Sales\n2027-01-01,1001\n2027-01-02,1002\n",
    )
    upload("cafe/3.csv", "Date,Sales\n2027-01-03,1003\n")
    _ = once()
    expect logged(correct(1, "dirhams"), "judging").is_empty()
    expect logged(correct(2, "dirhams"), "judging") == [3]
    expect rows()[2] == rows_in_dirhams()[2]
  })
}

test "an earlier release's file doesn't take the choices that were made since" with scenarios {
  is_followed = each(true, false)  // Only a file that followed it shows how it was read.
  with_mall(() => {
    open_old_folder(:before_corrections)
    if is_followed { send(["2027-01-03,1003"]) }
    send(["2027-01-04 20:00,1004.50", "2027-01-05 20:00,1005.50"])
    accept_held(numbers_in("held")[0], "dirhams/day-ends-6")
    before = rows()
    outcome = if is_followed { "accepted" } else { "could be in dirhams or in fils" }
    expect logged(correct(1, "year-first"), outcome) == [1] and rows() == before
  })
}

test "a copy of an earlier release's file is only a resend once its day has another amount"
    with scenarios {
  with_mall(() => {
    open_old_folder(:before_corrections)
    text = "Date,Sales\n2027-01-01,1001\n"
    expect duplicates_in(send_file(text)) == [(3, 1)]
    send(["2027-01-01,1100"])
    _ = send_file(text)
    expect rows() == ["cafe,2027-01-01,1001,5", "cafe,2027-01-02,1002,2"]
  })
}

test "a shop that we already have is asked about its tills, and keeps its figures meanwhile"
    with scenarios {
  with_mall(() => {
    open_old_folder(:before_tills)
    send(["2027-01-02,A,8100.00"], with_tills)
    expect rows() == ["cafe,2027-01-01,800000,1"] and offers(2, ["till-column-2", "no-tills"])
    drag("cafe", 2, "accept/no-tills")
    expect logged(once(), "look at").is_empty() and rows()[1..] == ["cafe,2027-01-02,810000,2"]
    send(["2027-01-02,B,6000.00"], with_tills)
    expect rows()[1..] == ["cafe,2027-01-02,600000,3"] and till_rows().is_empty()
  })
}

test "whatever fails as a held file brings tills, the older file keeps its figure and is named"
    with scenarios {
  set_time_limit(120s)
  with_mall(() => {
    open_old_folder(:before_tills)
    send(["2027-01-02,A,8100.00"], with_tills)
    drag("cafe", 2, "accept/till-column-2")
    wait(5s)
    log = simulate(() => run_command("once mall").stderr) + once()
    expect Set.of(logged(log, "look at")) == Set.of([1]) and once() == ""
    expect rows() == ["cafe,2027-01-01,800000,1", "cafe,2027-01-02,810000,2"]
    expect till_rows() == ["cafe,2027-01-02,a,810000,2"]
    expect logged(correct(1, "till-column-2"), "look at").is_empty() and till_rows().size == 2
  })
}

test "whatever fails, a third copy is set aside once, and an earlier release's two stay"
    with scenarios {
  set_time_limit(120s)
  is_failing = each(false, true)
  with_mall(() => {
    open_old_folder(:before_duplicates)
    upload("cafe/again.csv", first_sales)
    wait(5s)
    if is_failing {
      simulate(() => { _ = run_command("once mall") })
    }

    log = once()
    power_loss()
    expect is_failing or duplicates_in(log) == [(3, 2)]
    expect rows() == ["cafe,2027-01-01,800000,2"] and numbers_in("archive") == [1, 2]
    expect files_in("duplicates").size == 1 and deliveries_in("duplicates") == [first_sales]
    expect ["inbox", "working", "held"].all(folder => files_in(folder).is_empty())
  })
}

test "a second correction reaches the files that an earlier release judged again or held"
    with scenarios {
  with_mall(() => {
    open_old_folder(:before_versions)
    log = correct(1, "dirhams")
    expect logged(log, "judging") == [2] and not log.contains("look at")
    expect rows() == ["cafe,2027-01-01,100000,1", "cafe,2027-01-02,200000,2"]

    // Delivery 3 is still judged by its own layout, once the shop has another.
    send(["2027-01-04,1200.00"])
    accept_held(4)
    expect note_of("cafe", 3).lines()[3].starts_with(`- On line 2, "" isn't an amount`)
  })
}
