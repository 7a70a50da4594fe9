// Copies that are set aside.
import sim
import server/scenarios { power_loss, read_file, run_command, wait, write_file }
import ../main {
  Day, accept_first_sales, accept_held, big_sales, correct, deliveries_in, drag, duplicates_in,
  empty_duplicates, files_in, first_sales, logged, note_of, numbers_in, once, reject, rows, send,
  send_file, set_mode, upload, with_mall,
}

test "a copy of an archived file is set aside, and the table stays as it is" with scenarios {
  with_mall(() => {
    accept_first_sales()
    expect send_file(first_sales)
      == `duplicate "cafe~000002~2027-03-01~again.csv" of "cafe~000001~2027-03-01~sales.csv"` + "\n"
    send(["2027-01-02,8100.00"])
    expect duplicates_in(send_file(first_sales)) == [(4, 1)]
    expect rows() == ["cafe,2027-01-01,800000,1", "cafe,2027-01-02,810000,3"]
    expect numbers_in("duplicates") == [2, 4] and files_in("held").is_empty()
    expect read_file("mall/duplicates/cafe/cafe~000002~2027-03-01~again.csv") == first_sales
  })
}

test "three copies of a doubtful file get one note, and a duplicate can be accepted"
    with scenarios {
  with_mall(() => {
    accept_first_sales()
    for name in ["a", "b", "c"] { upload("cafe/{name}.csv", big_sales) }
    wait(5s)
    expect duplicates_in(once()) == [(3, 2), (4, 2)]
    expect numbers_in("held") == [2] and files_in("held").size == 2
    accept_held(2, "dirhams")
    expect rows()[1..] == ["cafe,2027-01-02,9000000,2"] and numbers_in("duplicates") == [3, 4]
    drag("cafe", 4, "accept/dirhams", "duplicates")
    _ = once()
    expect rows()[1..] == ["cafe,2027-01-02,9000000,4"] and numbers_in("archive") == [1, 2, 4]

    // One that needs an answer comes back to held/, as a held file would.
    drag("cafe", 3, "accept/month-first", "duplicates")
    _ = once()
    expect numbers_in("held") == [3] and note_of("cafe", 3).contains("It came back")
  })
}

test "a duplicate that's accepted in another order counts twice, until its match is corrected"
    with scenarios {
  with_mall(() => {
    send(["01/12/2026,8000.00"])
    accept_held(1, "month-first")
    send(["01/12/2026,8000.00"])
    drag("cafe", 2, "accept/day-first", "duplicates")
    _ = once()
    expect rows() == ["cafe,2026-01-12,800000,1", "cafe,2026-12-01,800000,2"]
    _ = correct(1, "day-first")
    expect rows() == ["cafe,2026-12-01,800000,2"]
  })
}

test "a copy of a rejected file is held again" with scenarios {
  with_mall(() => {
    accept_first_sales()
    for _ in 2..=3 { _ = send_file(big_sales) }
    reject(2)
    _ = send_file(big_sales)
    expect numbers_in("duplicates") == [3] and numbers_in("held") == [4]
    expect note_of("cafe", 4).contains("AED 90,000.00")
  })
}

test "other line breaks, or another shop's file, don't make a duplicate" with scenarios {
  with_mall(() => {
    accept_first_sales()
    _ = send_file(first_sales.replace("\n", "\r\n"))
    write_file("mall/held/bakery/cafe~000000~2027-03-01~strayed.csv", first_sales)
    upload("bakery/sales.csv", first_sales)
    _ = once()
    expect rows() == ["cafe,2027-01-01,800000,2"] and files_in("duplicates").is_empty()
    expect note_of("bakery", 1).contains("no accepted file")
  })
}

test "a file that's empty or over the size limit is compared to its last byte" with scenarios {
  with_mall(() => {
    for at, end in ["a", "b", "b", "a"] { upload("cafe/{at}.csv", "x".repeat(1_000_000) + end) }
    for name in ["d", "e"] { upload("cafe/{name}.csv", "") }
    wait(5s)
    expect duplicates_in(run_command("--max-megabytes 1 once mall").stderr) == [(3, 2), (6, 5)]
    expect numbers_in("held") == [1, 2, 4, 5]  // Nothing tells whether 2 has one of 4's days.
  })
}

test "a file that the watcher may not read isn't taken for a match" with scenarios {
  with_mall(() => {
    accept_first_sales()
    set_mode("mall/archive/cafe/cafe~000001~2027-03-01~sales.csv", 0)
    expect logged(send_file(first_sales), "converted") == [2]
  })
}

test "whatever fails as a copy is set aside, it ends in one place though its match is rejected"
    with scenarios {
  set_time_limit(120s)
  with_mall(() => {
    accept_first_sales()
    _ = send_file(big_sales)
    upload("cafe/again.csv", big_sales)
    wait(5s)
    simulate(() => { _ = run_command("once mall") })
    reject(2)
    _ = once()
    power_loss()
    expect deliveries_in("held") + deliveries_in("duplicates") == [big_sales]
    expect ["inbox", "working"].all(folder => files_in(folder).is_empty())
  })
}

test "whatever fails as a copy is judged, it ends in one place though its match comes back"
    with scenarios {
  set_time_limit(120s)
  (text, number, stage) = each((first_sales, 1, "archive"), (big_sales, 2, "held"))
  with_mall(() => {
    accept_first_sales()
    _ = send_file(big_sales)
    drag("cafe", number, "away/cafe", stage)
    upload("cafe/again.csv", text)
    wait(5s)
    simulate(() => { _ = run_command("once mall") })
    drag("cafe", number, "{stage}/cafe", "away")
    _ = once()
    power_loss()
    everything = ["archive", "held", "duplicates"].flat_map(folder => deliveries_in(folder))
    expect everything.sorted() == [first_sales, big_sales, text].map(sent => copy sent).sorted()
    expect ["inbox", "working"].all(folder => files_in(folder).is_empty())
    for aside in numbers_in("duplicates") {
      expect rows() == ["cafe,2027-01-01,800000,1"] and note_of("cafe", aside) == "there's no note"
    }
  })
}

test "whenever in a pass duplicates/ is emptied or a match is rejected, nothing is left waiting"
    with scenarios {
  set_time_limit(120s)
  (operation, is_rejected) = (each(1..=200), each(false, true))
  with_mall(() => {
    for _ in 1..=2 { _ = send_file(big_sales) }
    upload("cafe/again.csv", big_sales)
    wait(5s)
    (ran, done) = sim.pause_at_file_operation(
      operation,
      1m,
      () => run_command("once mall"),
      _ => if is_rejected { reject(1) } else { empty_duplicates() },
    )

    if operation == 200 { expect done is none }  // So no operation was left out.
    if done is none { return }
    expect ran.exit_code == 0
    expect ["inbox", "working"].all(folder => files_in(folder).is_empty())
    if is_rejected {
      expect numbers_in("duplicates") + numbers_in("held") == [2, 3]
    } else {
      expect numbers_in("duplicates") is [] | [3] and numbers_in("held") == [1]
    }
  })
}

// The first two always fit, and the last never does.
table Amount | cell: Str {
  low        | "8000.00"
  high       | "9000.00"
  blank      | ""
}

type Turn = send(Day, Amount) | reject(pick: u8) | empty | pass
type Turns = List<Turn> where it.size <= 12

// The rules for duplicates, for a shop whose first file has been accepted.
data Shelves {
  kept: Map<Int, (Day, Amount)>,  // These are in archive/ or held/.
  latest: Map<Day, (Amount, Int)>,
  aside: List<Int> = [],
  unlogged: List<(Int, Int)> = [],
  last_number: Int = 1,
}

fn Shelves.receive(edit self, day: Day, amount: Amount) {
  @last_number += 1
  earlier = @kept.keys().filter(number => @kept[number] == (day, amount)).max()
  if earlier is some(number)
      and (amount is :blank or @latest[day].0 == amount)
      and not @kept.any(
        (other, sent) => other > number and sent.0 == day and (amount is :blank or sent.1 is :blank)
      ) {
    @aside.push(@last_number)
    @unlogged.push((@last_number, number))
    return
  }

  @kept[@last_number] = (day, amount)
  if amount is not :blank { @latest[day] = (amount, @last_number) }
}

fn Shelves.numbers(self, is_held: Bool) -> List<Int> {
  @kept.keys().filter(number => (@kept[number].1 is :blank) == is_held).sorted()
}

test "however files are repeated, each day has the amount that was sent last, and copies are set aside" (
  turns: Turns,
) with scenarios {
  set_time_limit(120s)
  with_mall(() => {
    accept_first_sales()
    var model = Shelves { kept: Map(), latest: Map() }
    model.kept[1] = (1, :low)
    model.latest[1] = (:low, 1)
    for at, turn in turns + [:pass] {
      if turn is :send(day, amount) {
        upload("cafe/{at}.csv", "Date,Sales\n2027-01-0{day},{amount.cell}\n")
        model.receive(day, amount)
        continue
      }

      expect duplicates_in(once()) == replace(edit model.unlogged, [])
      expect rows()
        == model.latest
          .map((day, row) => "cafe,2027-01-0{day},{row.0.cell.replace(".", "")},{row.1}")
          .sorted()
      held = model.numbers(is_held: true)
      expect numbers_in("held") == held and files_in("held").size == 2 * held.size
      expect numbers_in("archive") == model.numbers(is_held: false)
      expect numbers_in("duplicates") == model.aside
      if turn is :reject(pick) and not held.is_empty() {
        number = held[Int(pick) % held.size]
        reject(number)
        _ = model.kept.swap_remove(number)
      } else if turn is :empty {
        empty_duplicates()
        model.aside.clear()
      }
    }
  })
}
