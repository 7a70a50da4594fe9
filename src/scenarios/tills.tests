// Shops that have several tills.
import server/scenarios { power_loss, run_command, wait }
import ../main {
  Day, accept_held, back_up, comes_back, drag, files_in, logged, note_of, numbers_in, offers, once,
  restore, rows, send, send_file, till_rows, with_mall, with_tills,
}

fn open_two_tills() {
  send(["2027-01-01,A,8000.00"], with_tills)
  expect comes_back(1) and offers(1, ["till-column-2", "no-tills"])
  accept_held(1, "till-column-2")
  send(["2027-01-01,B,6000.00"], with_tills)
  expect note_of("cafe", 2).contains(`a new till, "b"`)
    and note_of("cafe", 2).contains("would total AED 14,000.00")
  accept_held(2)
  expect rows() == ["cafe,2027-01-01,1400000,2"]
  send(["2027-01-01, a ,7000.00"], with_tills)
}

const with_lanes = "Date,Lane,Sales"

// Nothing is asked about a column called Lane, so each day's second till replaces its first.
fn mistake_lanes() {
  send(["2027-01-01,A,8000.00"], with_lanes)
  accept_held(1)
  for row in ["2027-01-01,B,6000.00", "2027-01-02,A,8100.00", "2027-01-02,B,6100.00"] {
    send([row], with_lanes)
  }

  expect rows() == ["cafe,2027-01-01,600000,2", "cafe,2027-01-02,610000,4"]
}

fn expect_first_lane() {
  expect rows() == ["cafe,2027-01-01,800000,1", "cafe,2027-01-02,810000,3"]
  expect till_rows() == ["cafe,2027-01-01,a,800000,1", "cafe,2027-01-02,a,810000,3"]
  expect numbers_in("held") == [2, 4] and numbers_in("archive") == [1, 3]
}

fn expect_both_lanes() {
  expect rows() == ["cafe,2027-01-01,1400000,2", "cafe,2027-01-02,1420000,4"]
  expect till_rows() == [
    "cafe,2027-01-01,a,800000,1",
    "cafe,2027-01-01,b,600000,2",
    "cafe,2027-01-02,a,810000,3",
    "cafe,2027-01-02,b,610000,4",
  ]

  expect files_in("held").is_empty() and numbers_in("archive") == [1, 2, 3, 4]
}

test "a day's tills are added up, and a file replaces only its own" with scenarios {
  with_mall(() => {
    open_two_tills()
    expect rows() == ["cafe,2027-01-01,1300000,3"]
    expect till_rows() == ["cafe,2027-01-01,a,700000,3", "cafe,2027-01-01,b,600000,2"]
  })
}

test "a late acceptance only adds the tills that weren't resent, and a whole day replaces them all"
    with scenarios {
  with_mall(() => {
    open_two_tills()
    send(["2027-01-02,A,50000.00", "2027-01-02,B,6100.00"], with_tills)
    send(["2027-01-02,A,7500.00"], with_tills)
    expect numbers_in("held") == [4]
    accept_held(4, "dirhams")
    expect rows()[1..] == ["cafe,2027-01-02,1360000,5"]
    send(["2027-01-01,12500.00"])
    expect comes_back(6) and offers(6, ["no-tills"])
    accept_held(6, "no-tills")
    expect rows() == ["cafe,2027-01-01,1250000,6", "cafe,2027-01-02,1360000,5"]
    expect till_rows() == ["cafe,2027-01-02,a,750000,5", "cafe,2027-01-02,b,610000,4"]
  })
}

test "a small till has its own usual day, and a blank one can't be accepted" with scenarios {
  with_mall(() => {
    send(["2027-01-01,A,8000.00", "2027-01-01,B,300.00"], with_tills)
    accept_held(1, "till-column-2")
    for row in ["2027-01-02,B,250.00", "2027-01-03,B,8000.00", "2027-01-04,,8000.00"] {
      send([row], with_tills)
    }

    expect numbers_in("held") == [3, 4] and comes_back(4, "till-column-2")
    expect rows() == ["cafe,2027-01-01,830000,1", "cafe,2027-01-02,25000,2"]
  })
}

test "a shop is asked again when its till's column comes back" with scenarios {
  with_mall(() => {
    send(["2027-01-01,A,8000.00", "2027-01-01,B,6000.00"], with_tills)
    accept_held(1, "till-column-2")
    send(["2027-01-02,14100.00"])
    accept_held(2, "no-tills")
    for row in ["2027-01-03,A,8000.00", "2027-01-03,B,6000.00"] { send([row], with_tills) }
    expect numbers_in("held") == [3, 4]
    expect comes_back(3) and offers(3, ["till-column-2", "no-tills"])
    accept_held(3, "till-column-2")
    expect rows()[2..] == ["cafe,2027-01-03,1400000,4"] and files_in("held").is_empty()
  })
}

test "a till's column that isn't asked about again can still be chosen again" with scenarios {
  with_mall(() => {
    send(["2027-01-01,A,8000.00", "2027-01-01,B,6000.00"], with_lanes)
    accept_held(1, "till-column-2")
    send(["2027-01-02,14100.00"])
    accept_held(2, "no-tills")
    for row in ["2027-01-03,A,8000.00", "2027-01-03,B,6000.00"] { send([row], with_lanes) }
    expect numbers_in("held") == [3, 4]
    accept_held(3, "till-column-2")
    expect rows().last() == "cafe,2027-01-03,1400000,4" and files_in("held").is_empty()
  })
}

test "a renamed till counts twice, until 0 is accepted for its old name" with scenarios {
  with_mall(() => {
    send(["2027-01-01,01,8000.00"], with_tills)
    accept_held(1, "till-column-2")
    send(["2027-01-02,1,8100.00"], with_tills)
    expect note_of("cafe", 2).contains(`a new till, "1"`)
    accept_held(2)
    send(["2027-01-01,1,8050.00"], with_tills)
    expect rows()[0] == "cafe,2027-01-01,1605000,3"
    send(["2027-01-01,01,0.00"], with_tills)
    expect numbers_in("held") == [4]
    accept_held(4)
    expect rows()[0] == "cafe,2027-01-01,805000,4"
  })
}

test "tills and late nights are chosen together, and come back after a restore" with scenarios {
  header = "Date,POS ID,Sales"
  with_mall(() => {
    send(["2027-01-01 20:00,P1,5000.00", "2027-01-02 01:00,P1,1000.00"], header)
    send(["2027-01-01 21:00,P2,3000.00", "2027-01-02 02:00,P2,500.00"], header)
    expect comes_back(1, "till-column-2")
    accept_held(1, "till-column-2/day-ends-6")
    accept_held(2)
    backup = back_up()
    send(["2027-01-01 20:00,P1,5200.00"], header)
    expect rows() == ["cafe,2027-01-01,870000,3"]
    restore(backup)
    _ = once()
    expect rows() == ["cafe,2027-01-01,870000,3"]
    expect till_rows() == ["cafe,2027-01-01,p1,520000,3", "cafe,2027-01-01,p2,350000,2"]
  })
}

test "whatever fails as tills are corrected, or as the second is accepted, each counts once"
    with scenarios {
  set_time_limit(120s)
  failing = each(1, 2)
  with_mall(() => {
    mistake_lanes()
    for number in [1, 2] {
      if number == 1 {
        drag("cafe", 1, "accept/till-column-2", "archive")
      } else {
        drag("cafe", 2, "accept")
      }

      wait(5s)
      if number == failing {
        simulate(() => { _ = run_command("once mall") })
      }

      _ = once()
      power_loss()
      if number == 1 { expect_first_lane() } else { expect_both_lanes() }
    }
  })
}

type Lane = a | b
data Sale { date: Day, is_after_midnight: Bool, lane: Lane }
type Sales = List<Sale> where 1 <= it.size <= 3
type Choices = [Bool; 2]  // Whether it has tills, and whether its days end late.
type Move = send(Sales) | accept(pick: u8, Choices)
type Moves = List<Move> where it.size <= 7

fn dirhams_in(number: Int) -> Int { 1000 + number }

// README.md's rules for both tables, given each file and how those that stand were read.
fn tables_from(files: [Sales], read: Map<Int, Choices>) -> (List<Text>, List<Text>) {
  var counted = Map<(Int, Text), (Int, Int)>()  // A day and a till have dirhams and a delivery.
  for number in read.keys().sorted() {
    [has_tills, is_late] = read[number]
    for sale in files[number - 1] {
      day = 10 + sale.date - if is_late and sale.is_after_midnight { 1 } else { 0 }
      till: Text = if has_tills { sale.lane.name } else { "" }
      counted.retain(
        (key, row) => key.0 != day
          or row.1 == number
          or (till != "" and key.1 != "" and key.1 != till)
      )
      counted.get_or_insert((day, till), (0, number)).0 += dirhams_in(number)
    }
  }

  var days = Map<Int, (Int, Int)>(), tills = List<Text>()
  for (day, till), (dirhams, number) in counted {
    (sum, highest) = days.get(day) else (0, 0)
    days[day] = (sum + dirhams, max(highest, number))
    if till != "" { tills.push("cafe,2027-01-{day},{till},{dirhams}00,{number}") }
  }

  (days.map((day, row) => "cafe,2027-01-{day},{row.0}00,{row.1}").sorted(), tills.sorted())
}

test "after any uploads, acceptances and corrections, each till counts once with its latest figure" (
  moves: Moves,
) with scenarios {
  set_time_limit(120s)
  with_mall(() => {
    var files = List<Sales>(), read = Map<Int, Choices>()
    var profile: Choices = [true, false], last_accepted = 0
    var withdrawn = Map<Int, Choices>(), corrected = Set<(Int, Int)>()  // A delivery and a choice.
    opening: List<Move> = [
      :send([Sale { date: 1, is_after_midnight: false, lane: :a }]),
      :accept(0, profile),
    ]

    for move in opening + moves {
      log = match move {
        :send(sales) => {
          files.push(sales)
          lines = sales.map(sale => {
            clock = if sale.is_after_midnight { "01:00" } else { "20:00" }
            "2027-01-1{sale.date},{sale.lane.name},{clock},{dirhams_in(files.size)}.00"
          })

          send_file("Date,Till,Time,Sales\n{lines.join("\n")}\n")
        }
        :accept(pick, chosen) => {
          number = 1 + Int(pick) % files.size
          [has_tills, is_late] = chosen
          tills = if has_tills { "till-column-2" } else { "no-tills" }
          folder = "accept/dirhams/{tills}/day-ends-{if is_late { 6 } else { 0 }}"
          drag("cafe", number, folder, if read.has(number) { "archive" } else { "held" })
          was = read.get(number) else withdrawn.swap_remove(number)
          is_for_shop = was is none or (read.get(number) == chosen and number != last_accepted)
          (read[number], last_accepted) = (chosen, number)
          ran = once()
          for other in logged(ran, "judging") {
            withdrawn[other] = read.swap_remove(other) else panic("it had gone in")
          }

          for part, way in chosen {
            is_changed = was is some(own) and own[part] != way
            if is_changed or is_for_shop { profile[part] = way }
            for other in withdrawn.keys() {
              if is_changed and withdrawn[other][part] != way { corrected.add((other, part)) }
              if (is_changed or is_for_shop) and corrected.has((other, part)) {
                withdrawn[other][part] = way
              }
            }
          }

          ran
        }
      }

      for number in logged(log, "converted") {
        read[number] = withdrawn.swap_remove(number) else profile
      }

      expect (rows(), till_rows()) == tables_from(files, read)
      expect numbers_in("archive") == read.keys().sorted()
      expect numbers_in("held").size == files.size - read.size
    }
  })
}
