// Accepting a held file, and what the shop's other files then go by.
import server/scenarios { power_loss, run_command, wait, write_file }
import ../main {
  deliveries_in, drag, figures, files_in, logged, note_of, once, open_cafe, path_of, rows, upload,
  with_mall,
}

test "after an acceptance, files that fit are converted, and a resent day is replaced"
    with scenarios {
  with_mall(() => {
    open_cafe()
    upload("cafe/sales.csv", "Date,Sales\n21/02/2027,600.10\n21/02/2027,600.20\n12/02/2027,900\n")
    upload("cafe/again.csv", "Date,Sales\n20/02/2027,1100.00\n")
    _ = once()
    expect rows()
      == ["cafe,2027-02-12,90000,2", "cafe,2027-02-20,110000,3", "cafe,2027-02-21,120030,2"]
    expect files_in("held").is_empty() and files_in("archive").size == 3
  })
}

test "an ambiguous file comes back until its order is given" with scenarios {
  with_mall(() => {
    upload("cafe/sales.csv", "Date,Sales\n02/01/2027,1000.00\n")
    _ = once()
    drag("cafe", 1, "accept")
    _ = once()
    expect rows().is_empty() and note_of("cafe", 1).contains("It came back from accept/. Its dates")
    drag("cafe", 1, "accept/month-first")
    _ = once()
    expect rows() == ["cafe,2027-02-01,100000,1"]
  })
}

test "a month-to-date file that switches order on 2 February doesn't overwrite 2 January"
    with scenarios {
  with_mall(() => {
    upload("cafe/a.csv", "Date,Sales\n02/01/2027,1000.00\n31/01/2027,1100.00\n")
    _ = once()
    drag("cafe", 1, "accept")
    upload("cafe/b.csv", "Date,Sales\n02/01/2027,800.00\n02/02/2027,900.00\n")
    _ = once()
    expect figures() == ["cafe,2027-01-02,100000", "cafe,2027-01-31,110000"]
    expect note_of("cafe", 2).contains("accept/month-first/")
  })
}

test "held files teach the profile nothing, however many there are" with scenarios {
  with_mall(() => {
    open_cafe()
    for day in 21..=25 {
      upload("cafe/{day}.csv", "Date,Sales\n{day}/02/2027,100000\n")
    }

    upload("cafe/26.csv", "Date,Sales\n26/02/2027,950.00\n")
    expect once().count("held") == 5
    expect rows() == ["cafe,2027-02-20,100000,1", "cafe,2027-02-26,95000,7"]
  })
}

test "an old file that's accepted late doesn't overwrite a resend" with scenarios {
  with_mall(() => {
    open_cafe()
    upload("cafe/a.csv", "Date,Sales\n21/02/2027,7000.00\n22/02/2027,800.00\n")
    upload("cafe/b.csv", "Date,Sales\n21/02/2027,700.00\n")
    _ = once()
    drag("cafe", 2, "accept")
    _ = once()
    expect rows()[1..] == ["cafe,2027-02-21,70000,3", "cafe,2027-02-22,80000,2"]
  })
}

test "a blank amount on the first line doesn't turn the VAT into the shop's sales" with scenarios {
  with_mall(() => {
    upload("cafe/a.csv", "Date,Sales,VAT\n2027-02-20,1000.00,50.00\n")
    upload("cafe/b.csv", "Date,Sales,VAT\n2027-02-21,,25.00\n2027-02-21,500.00,25.00\n")
    _ = once()
    drag("cafe", 1, "accept/amount-column-2")
    _ = once()
    drag("cafe", 2, "accept")
    upload("cafe/c.csv", "Date,Sales,VAT\n2027-02-22,900.00,45.00\n")
    _ = once()
    expect figures() == ["cafe,2027-02-20,100000", "cafe,2027-02-22,90000"]
    expect note_of("cafe", 2).contains("It can't be accepted")
  })
}

test "only a held file in a folder that's an answer is accepted" with scenarios {
  with_mall(() => {
    upload("cafe/sales.csv", "Date,Sales\n20/02/2027,1000.00\n")
    _ = once()
    drag("cafe", 1, "accept/later")
    for name in ["sales.csv", "cafe~000000~2027-03-01~a.csv", "cafe~000001.why.txt"] {
      write_file("mall/accept/{name}", "Date,Sales\n20/02/2027,1000.00\n")
    }

    expect once().count("is ignored") == 3 and files_in("accept").size == 3 and rows().is_empty()
  })
}

test "a held file that was copied into accept/ is counted once" with scenarios {
  with_mall(() => {
    text = "Date,Sales\n20/02/2027,1000.00\n"
    upload("cafe/a.csv", text)
    _ = once()
    write_file("mall/accept/cafe~000001~2027-03-01~a.csv", text)
    _ = once()
    expect rows() == ["cafe,2027-02-20,100000,1"]
    expect files_in("held").is_empty() and files_in("archive").size == 2
  })
}

test "the file that's dragged last sets the profile, though one pass takes both" with scenarios {
  with_mall(() => {
    upload("cafe/a.csv", "Date,Sales\n2027-02-20,1000.00\n")
    upload("cafe/b.csv", "Date;Sales\n2027-02-21;110000\n")
    upload("cafe/c.csv", "Date;Sales\n2027-02-22;120000\n")
    _ = once()
    drag("cafe", 1, "accept/dirhams")
    drag("cafe", 2, "accept/decimal-point/fils")
    wait(5s)
    _ = once()
    expect files_in("held").is_empty() and rows().size == 3
  })
}

test "files are accepted in the order they were dragged, whatever their folders" with scenarios {
  folders = ["accept", "accept/dirhams", "accept/dirhams/year-first", "accept/year-first"]
  (first, second) = each((1, 2), (2, 1))
  (one, other) = (folders[each(0..4)], folders[each(0..4)])
  with_mall(() => {
    for day in 1..=2 {
      upload("cafe/{day}.csv", "Date,Sales\n2027-02-0{day},1000.00\n")
    }

    _ = once()
    drag("cafe", first, one)
    drag("cafe", second, other)
    wait(5s)
    expect logged(once(), "accepted") == [first, second]
  })
}

test "an acceptance reopens that shop's other held files, and no other shop's" with scenarios {
  with_mall(() => {
    open_cafe()
    upload("cafe/a.csv", "Date;Sales\n21/02/2027;110000\n")
    upload("cafe/b.csv", "Date;Sales\n22/02/2027;120000\n")
    upload("cafe/c.csv", "Date|Sales\n23/02/2027|130000\n")
    upload("toys/a.csv", "Date;Sales\n21/02/2027;110000\n")
    _ = once()
    drag("cafe", 3, "accept/fils")
    _ = once()
    expect rows()[1..] == ["cafe,2027-02-21,110000,2", "cafe,2027-02-22,120000,3"]
    expect files_in("held").size == 4 and note_of("cafe", 4).contains("bars, and not by semicolons")
  })
}

test "a reopened file can establish the order that an earlier one needs" with scenarios {
  with_mall(() => {
    for day in ["02/02", "12/02", "13/02"] { upload("cafe/{day[..2]}", "D,AED\n{day}/2027,900\n") }
    _ = once()
    drag("cafe", 1, "accept")
    _ = once()
    expect rows()
      == ["cafe,2027-02-02,90000,1", "cafe,2027-02-12,90000,2", "cafe,2027-02-13,90000,3"]
  })
}

test "a held file isn't let in by later uploads or a restart" with scenarios {
  with_mall(() => {
    open_cafe()
    upload("cafe/a.csv", "Date,Sales\n21/02/2027,6000.00\n")
    upload("cafe/b.csv", "Date,Sales\n22/02/2027,4000.00\n23/02/2027,4000.00\n")
    _ = once()
    _ = once()
    expect path_of("held", "cafe", 2) is not none and rows().size == 3
  })
}

test "an acceptance doesn't reopen another shop's file that has strayed into its folder"
    with scenarios {
  with_mall(() => {
    open_cafe()
    upload("cafe/a.csv", "Date,Sales\n21/02/2027,6000.00\n")
    upload("cafe/b.csv", "Date,Sales\n22/02/2027,4000.00\n23/02/2027,4000.00\n")
    upload("toys/a.csv", "Date,Sales\n21/02/2027,10.00\n")
    _ = once()
    drag("cafe", 2, "held/toys")
    drag("toys", 1, "accept")
    _ = once()
    expect rows().size == 4 and not rows().has("cafe,2027-02-21,600000,2")
  })
}

test "whatever fails during an acceptance, the other files are reopened" with scenarios {
  set_time_limit(120s)
  with_mall(() => {
    open_cafe()
    sent = ["Date;Sales\n21/02/2027;80000\n", "Date;Sales\n22/02/2027;90000\n"]
    for text in sent { upload("cafe/{text[11..13]}.csv", text) }
    _ = once()
    drag("cafe", 3, "accept/fils")
    wait(5s)
    simulate(() => { _ = run_command("once mall") })
    _ = once()
    power_loss()
    expect rows()
      == ["cafe,2027-02-20,100000,1", "cafe,2027-02-21,80000,2", "cafe,2027-02-22,90000,3"]
    expect deliveries_in("archive")[1..] == [sent[0], sent[1]]
    expect files_in("held").is_empty() and files_in("accept").is_empty()
  })
}
