// What `status` shows.
import server/scenarios { run_command }
import ../main {
  accept_first_sales, accept_held, big_sales, empty_duplicates, first_sales, open_cafe, send,
  send_file, upload, with_mall, with_tills,
}

test "status shows each shop's profile" with scenarios {
  with_mall(() => {
    expect run_command("status mall").exit_code == 1
    upload("toys/a.csv", "Date,Sales\n20/02/2027,1.00\n")
    open_cafe()
    expect run_command("status mall").stdout == """
      "cafe": 0 held
        Files have the columns "Date", "Sales", separated by commas.
        Dates are in "Date", nn/nn/yyyy, day-first.
        Amounts are in "Sales", in dirhams.
        It has no tills (no-tills), until a person chooses.
        Days end at 00:00 (day-ends-0), until a person chooses.
        A usual day is AED 1,000.00, and the last day is 2027-02-20.
      "toys": 1 held
        No file has been accepted yet.

      """
  })
}

test "status shows both choices, and each till's usual day" with scenarios {
  with_mall(() => {
    send(["2027-01-01 20:00,B,300.00", "2027-01-01 21:00,A,8000.00"], with_tills)
    accept_held(1, "till-column-2/day-ends-4")
    expect run_command("status mall").stdout.ends_with("""
        Tills are in "Till" (till-column-2).
        Days end at 04:00 (day-ends-4).
        A usual day is AED 8,300.00, and the last day is 2027-01-01.
        A usual day for till "a" is AED 8,000.00.
        A usual day for till "b" is AED 300.00.

      """)
  })
}

test "status counts the files that are set aside, until duplicates/ is emptied" with scenarios {
  with_mall(() => {
    accept_first_sales()
    _ = send_file(first_sales)
    send(["2027-01-02,8100.00"])
    _ = send_file(first_sales)
    expect run_command("status mall").stdout.lines()[0] == `"cafe": 0 held, 2 set aside`
    empty_duplicates()
    expect run_command("status mall").stdout.lines()[0] == `"cafe": 0 held`
    for _ in 5..=6 { _ = send_file(big_sales) }
    expect run_command("status mall").stdout.lines()[0] == `"cafe": 1 held, 1 set aside`
  })
}
