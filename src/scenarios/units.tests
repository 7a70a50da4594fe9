// Switches between dirhams and fils.
import server/scenarios
import ../main {
  accept_held, amounts, comes_back, correct, note_of, numbers_in, offers, path_of, rows, send,
  with_mall,
}

// A person accepts four usual days, and then an odd one.
fn accept_odd_day(usual: Int, odd: Int, unit: Str) {
  send([28, 29, 30, 31].map(day => "2026-12-{day},{usual}"))
  accept_held(1, "{unit}")
  send(["2027-01-01,{odd}"])
  accept_held(2, "{unit}")
}

test "a switch to fils is held after a big day was accepted" with scenarios {
  with_mall(() => {
    accept_odd_day(1000, 22_000, "dirhams")
    send(["2027-01-02,100000"])
    expect rows().size == 5
    note = note_of("cafe", 3)
    expect note.contains("The unit may have changed.")
    expect note.contains("accept/dirhams/") and note.contains("accept/fils/")
    accept_held(3)
    expect rows().size == 5 and note_of("cafe", 3).contains("It came back")
    accept_held(3, "fils")
    expect rows()[5..] == ["cafe,2027-01-02,100000,3"]
  })
}

test "a big day still lets in those that wouldn't be usual in fils, and its own resend"
    with scenarios {
  (sent, entered) = each(
    ("2027-01-02,20000", "cafe,2027-01-01,2200000,2"),
    ("2027-01-02,19999", "cafe,2027-01-02,1999900,3"),
    ("2027-01-02,23000.50", "cafe,2027-01-02,2300050,3"),
    ("2027-01-01,21000\n2027-01-01,1000", "cafe,2027-01-01,2200000,3"),
  )

  with_mall(() => {
    accept_odd_day(1000, 22_000, "dirhams")
    send([sent])
    expect rows().last() == entered
    expect (path_of("held", "cafe", 3) is none) == entered.ends_with(",3")
  })
}

test "a switch to dirhams is held after a small day was accepted" with scenarios {
  with_mall(() => {
    accept_odd_day(100_000, 3000, "fils")
    send(["2027-01-02,1000"])
    send(["2027-01-03,12000"])
    expect rows()[5..] == ["cafe,2027-01-03,12000,4"]
    expect note_of("cafe", 3).contains("The unit may have changed.")
  })
}

test "decimal places are asked about in a shop that has only written whole fils" with scenarios {
  with_mall(() => {
    send(["2027-01-01,100000"])
    accept_held(1, "fils")
    send(["2027-01-02,30000.00"])
    expect amounts() == [100_000] and comes_back(2) and offers(2, ["dirhams", "fils"])
    accept_held(2, "dirhams")
    expect rows()[1..] == ["cafe,2027-01-02,3000000,2"]
  })
}

test "a shop that writes its fils with decimal places goes on doing so" with scenarios {
  with_mall(() => {
    send(["2027-01-01,100000.00"])
    accept_held(1, "fils")
    send(["2027-01-02,30000.00"])
    expect rows()[1..] == ["cafe,2027-01-02,30000,2"]
  })
}

test "once dirhams are corrected to whole fils, decimal places are asked about" with scenarios {
  with_mall(() => {
    send(["2027-01-01,100000"])
    accept_held(1, "dirhams")
    send(["2027-01-02,110000.00"])
    expect numbers_in("archive") == [1, 2]
    _ = correct(1, "fils")
    send(["2027-01-03,30000.00"])
    expect numbers_in("held") == [2, 3] and offers(3, ["dirhams", "fils"])
    send(["2027-01-04,120000"])
    expect rows() == ["cafe,2027-01-01,100000,1", "cafe,2027-01-04,120000,4"]
  })
}

test "a mark that has only grouped thousands lets decimal places pass for fils" with scenarios {
  with_mall(() => {
    send([`2027-01-01,"1,000,000"`])
    accept_held(1, "fils")
    send(["2027-01-02,300000.00"])
    expect rows() == ["cafe,2027-01-01,1000000,1", "cafe,2027-01-02,300000,2"]
  })
}
