// Copies that are judged, since they put back an amount or may be the shop's last word.
import server/scenarios
import ../main {
  Day, accept_first_sales, accept_held, below_accept, big_sales, drag, duplicates_in, figures,
  first_sales, logged, note_of, numbers_in, once, rows, send, send_file, upload, with_mall,
  with_tills,
}

test "a copy that puts back a replaced amount is a resend, and one that wouldn't isn't"
    with scenarios {
  with_mall(() => {
    accept_first_sales()
    send(["2027-01-01,8000.00", "2027-01-02,8100.00"])
    expect duplicates_in(send_file(first_sales)) == [(3, 1)]
    send(["2027-01-01,9000.00"])
    expect logged(send_file(first_sales), "converted") == [5]
    expect duplicates_in(send_file(first_sales)) == [(6, 5)]
    expect rows() == ["cafe,2027-01-01,800000,5", "cafe,2027-01-02,810000,2"]
  })
}

test "a copy that's a resend is held if it no longer fits, but only once" with scenarios {
  with_mall(() => {
    accept_first_sales()
    send(["2027-01-01,90000.00"])
    accept_held(2, "dirhams")
    expect logged(send_file(first_sales), "held") == [3]
    expect duplicates_in(send_file(first_sales)) == [(4, 3)]
    accept_held(3, "dirhams")
    expect rows() == ["cafe,2027-01-01,800000,3"]
  })
}

test "a copy of one till's file replaces a whole day, and a copy of the other's completes it"
    with scenarios {
  with_mall(() => {
    send(["2027-01-01,A,8000.00"], with_tills)
    accept_held(1, "till-column-2")
    send(["2027-01-01,B,6000.00"], with_tills)
    accept_held(2)
    send(["2027-01-01,14000.00"])
    accept_held(3, "no-tills")
    send(["2027-01-02,A,8100.00"], with_tills)
    accept_held(4, "till-column-2")

    send(["2027-01-01,A,8000.00"], with_tills)
    expect rows()[0] == "cafe,2027-01-01,800000,5"
    send(["2027-01-01,B,6000.00"], with_tills)
    expect note_of("cafe", 6).contains(`a new till, "b"`)
    accept_held(6)
    expect rows()[0] == "cafe,2027-01-01,1400000,6"
  })
}

test "a copy of a held file is only judged if its day has been sent since" with scenarios {
  (since, outcome) = each(
    ("2027-01-02,8100.00", "held"),
    ("2027-01-03,39000.00\n2027-01-04,39000.00", "duplicate"),
    ("2027-01-02,39000.00\n2027-01-04,39000.00", "converted"),
  )

  with_mall(() => {
    accept_first_sales()
    _ = send_file(big_sales)
    send([since])
    expect logged(send_file(big_sales), outcome) == [4]
    expect rows().has("cafe,2027-01-02,9000000,4") == (outcome == "converted")
    expect numbers_in("held") == if outcome == "held" { [2, 4] } else { [2] }
  })
}

test "a new shop's copy is its last word, unless the file in between is for another day"
    with scenarios {
  is_same_day = each(true, false)
  with_mall(() => {
    _ = send_file(first_sales)
    send(["2027-01-0{if is_same_day { 1 } else { 2 }},9000.00"])
    _ = send_file(first_sales)
    expect numbers_in(if is_same_day { "held" } else { "duplicates" }).has(3)
    accept_held(1)
    expect rows()[0] == "cafe,2027-01-01,800000,{if is_same_day { 3 } else { 1 }}"
  })
}

test "a held file doesn't overwrite a day that a copy has sent again" with scenarios {
  with_mall(() => {
    accept_first_sales()
    send(["2027-01-01,80000.00"])
    expect logged(send_file(first_sales), "converted") == [3]
    expect duplicates_in(send_file(first_sales)) == [(4, 3)]
    accept_held(2, "dirhams")
    expect rows() == ["cafe,2027-01-01,800000,3"]
  })
}

test "a copy of a held file is held too, if its day has gone in since" with scenarios {
  with_mall(() => {
    accept_first_sales()
    for dirhams in [50_000, 9000, 50_000] { send(["2027-01-02,{dirhams}.00"]) }
    expect numbers_in("held") == [2, 4] and note_of("cafe", 4).contains("AED 50,000.00")
    accept_held(4, "dirhams")
    expect rows()[1..] == ["cafe,2027-01-02,5000000,4"]
  })
}

// These all give a figure for the same day, each in a way that the others' profile would hold.
table Version | header: Str  | row: Str           | dirhams: Int {
  plain       | "Date,Sales" | "0D/01/2027 20:00" | 8000
  big         | "Date,Sales" | "0D/01/2027 20:00" | 90_000
  late        | "Day,Sales"  | "0N/01/2027 00:40" | 9000
}

type Step = send(is_next_day: Bool, Version) | drag(pick: u8) | pass
type Steps = List<Step> where it.size <= 4

// `steps` may leave an upload and a dragged file waiting together.
fn expect_last_word(steps: [Step]) {
  folders = "day-first/dirhams/day-ends-6"
  var last_word = Map<Int, Text>()
  for at, step in steps + [:pass] {
    match step {
      :send(is_next_day, version) => {
        day = if is_next_day { 3 } else { 2 }
        date = version.row.replace("D", "{day}").replace("N", "{day + 1}")
        upload("cafe/{at}.csv", "{version.header}\n{date},{version.dirhams}.50\n")
        last_word[day] = "cafe,2027-01-0{day},{version.dirhams}50"
      }
      :drag(pick) => {
        held = numbers_in("held")
        if not held.is_empty() {
          drag("cafe", held[Int(pick) % held.size], below_accept(folders))
        }
      }
      :pass => _ = once()
    }
  }

  while numbers_in("held").last() is some(number) { accept_held(number, folders) }
  expect figures() == last_word.values().sorted()
}

test "whatever was held or repeated, each day ends with the amount that was sent last" (
  first: Version,
  between: (Steps, Steps),
  after: Steps,
) with scenarios {
  set_time_limit(120s)
  second = Version.all[(Int(first) + 1) % Version.all.size]
  var steps: List<Step> = [:send(false, first), :pass]
  steps += between.0 + [:send(false, second)] + between.1 + [:send(false, first)] + after
  with_mall(() => expect_last_word(steps))
}

test "a copy is the last word while the file in between is waiting in accept/" with scenarios {
  with_mall(() => expect_last_word([
    :send(false, :plain),
    :send(false, :big),
    :pass,
    :send(false, :plain),
    :drag(1),
  ]))
}
