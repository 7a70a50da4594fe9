// Shops whose days end after midnight.
import server/scenarios
import ../main {
  accept_held, comes_back, correct, drag, figures, logged, numbers_in, offers, once, rows, send,
  with_mall, with_times,
}

// Delivery 1 is accepted, and delivery 2 runs past midnight.
fn stay_open_late() {
  send(["2027-01-01,13:00,8000.00"], with_times)
  accept_held(1)
  send(["2027-01-02,13:00,9000.00", "2027-01-03,00:40,2500.00"], with_times)
}

fn send_night(day: Int) {
  send(["2027-01-0{day} 20:00,9000.00", "2027-01-0{day + 1} 00:40,2500.00"])
}

test "times are read from the dates' cells, and a file without them needs a new answer"
    with scenarios {
  with_mall(() => {
    send([
      "2027-01-01 03:59:59,100.00",
      "2027-01-01 04:00,200.00",
      "2027-01-02 12:30 AM,400.00",
      "2027-01-02 12:30 PM,800.00",
      "2027-01-02T22:30:00Z,1600.00",
    ])

    accept_held(1, "day-ends-4")
    expect figures() == ["cafe,2026-12-31,10000", "cafe,2027-01-01,60000", "cafe,2027-01-02,240000"]
    send(["2027-01-03,700.00"])
    expect comes_back(2) and offers(2, ["day-ends-0"])
    accept_held(2, "day-ends-0")
    expect rows()[3..] == ["cafe,2027-01-03,70000,2"]
  })
}

test "a late night is held until its day's end is chosen, and the next goes in by itself"
    with scenarios {
  with_mall(() => {
    stay_open_late()
    expect comes_back(2) and offers(2, ["day-ends-0", "day-ends-6"])
    drag("cafe", 2, "accept/day-ends-6")
    expect logged(once(), "look at") == [1]
    expect rows() == ["cafe,2027-01-01,800000,1", "cafe,2027-01-02,1150000,2"]
    send(["2027-01-03,13:00,9000.00", "2027-01-04,00:10,120.00"], with_times)
    expect rows()[2..] == ["cafe,2027-01-03,912000,3"]
  })
}

test "a late night is found in the Time column, if the dates all say midnight" with scenarios {
  with_mall(() => {
    send(["2027-01-02 00:00:00,20:00,9000.00", "2027-01-03 00:00:00,00:40,2500.00"], with_times)
    expect comes_back(1) and offers(1, ["day-ends-0", "day-ends-6"])
    accept_held(1, "day-ends-6")
    expect rows() == ["cafe,2027-01-02,1150000,1"]
  })
}

test "correcting the end of the day moves the sales of the files that followed" with scenarios {
  with_mall(() => {
    stay_open_late()
    accept_held(2, "day-ends-0")
    send(["2027-01-03,13:00,9000.00", "2027-01-04,00:10,3000.00"], with_times)
    log = correct(2, "day-ends-6")
    expect logged(log, "judging") == [3]
      and logged(log, "look at") == [1]
      and log.contains("withdrew 2027-01-04")
    expect rows()[1..] == ["cafe,2027-01-02,1150000,2", "cafe,2027-01-03,1200000,3"]
  })
}

test "late nights that a file without times has ended come back when the next is corrected"
    with scenarios {
  with_mall(() => {
    send_night(1)
    accept_held(1, "day-ends-6")
    send(["2027-01-02,11000.00"])
    accept_held(2, "day-ends-0")
    for day in 3..=4 { send_night(day) }
    expect numbers_in("archive") == [1, 2, 3, 4]
    _ = correct(3, "day-ends-6")
    send_night(5)
    expect rows() == [
      "cafe,2027-01-01,1150000,1",
      "cafe,2027-01-02,1100000,2",
      "cafe,2027-01-03,1150000,3",
      "cafe,2027-01-04,1150000,4",
      "cafe,2027-01-05,1150000,5",
    ]
  })
}
